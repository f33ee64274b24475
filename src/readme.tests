// README.md's examples have to run as shown.
import server/scenarios
import ./testing/command { gba, output }

with scenarios

const readme: [u8] = embed "../README.md"
pub const example: [u8] = embed "../examples/server.trace"

test "README.md shows the example, and what it prints" {
  expect readme.contains("```\n{example.utf8_lossy()}```")
  expect readme.contains("out/gba examples/server.trace\n")
  printed = output("", example.utf8_lossy())
  expect readme.contains("```\n{printed}```")
}

test "README.md shows what its example of --heap prints" {
  request = "call handle\nlog = new 100\nlog.up = global\ntmp = new 900\nreturn\n"
  expect readme.contains("printf '{request.replace("\n", "\\n")}'\n")
  printed = output("--heap 4K", request.repeat(100))
  section = printed.split_text("\n\n").first_where(part => part.starts_with("Marking"))
    else panic("the report has the section")
  expect readme.contains("```\n{section}\n```")

  refusal = gba("--heap 900", request.repeat(100))
  expect refusal.exit_code == 4 and readme.contains("\n    {refusal.stderr}")
}

test "README.md shows what its example of --skip-older prints" {
  expect readme.contains("out/gba --skip-older examples/server.trace\n")
  printed = output("--skip-older", example.utf8_lossy())
  expect readme.contains("```\n{printed}```")
}
