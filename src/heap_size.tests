import server/scenarios
import ./testing/command { gba }

with scenarios

fn bytes_of(text: Str) -> Int? { HeapSize.read(text)?.bytes }

test bytes_of {
  "1"                   => 1
  "010"                 => 10
  "64K"                 => 65_536
  "3M"                  => 3_145_728
  "9223372036854775807" => Int.max_value()
  "9007199254740991K"   => 9_223_372_036_854_774_784
  "8796093022207M"      => 9_223_372_036_853_727_232
}

test "anything else is refused" {
  too_large = ["9223372036854775808", "9007199254740992K", "8796093022208M", "17592186044417M"]
  for text in too_large { expect bytes_of(text) is none }
  for text in ["", "0", "0K", "K", "-1", "+1", " 1", "1 K", "1k", "1m", "1G", "1KB", "1MK", "1KM"] {
    expect bytes_of(text) is none
  }

  for text in ["1.5M", "1,024", "1_024", "1e3", "0x10"] { expect bytes_of(text) is none }
}

test "a heap's size that isn't allowed exits with 2" {
  size = each("8796093022208M", "0", "-1", "1k", "")
  result = gba("--heap {size}", "a = new 1\n")
  expect result.exit_code == 2 and result.stdout == "" and result.stderr.contains("--heap")
}
