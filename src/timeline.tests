import server/scenarios
import ./testing/command { output, printed_rows }
import ./testing/model_report
import ./testing/random_traces { random_run }

with scenarios

test "--timeline lists the bytes after each statement" {
  input = "call f\n\n  a = new 10  # \u{1b}\n  a = new 5\nreturn\n"
  expect output("--timeline", input).lines() == [
    "     step      freed       live       kept  allocated  statement",
    "        1          0          0          0          0  call f",
    "        2          0         10          0         10    a = new 10",
    "        3          0          5         10         15    a = new 5",
    "        4         15          0          0         15  return",
  ]
}

test "the timeline keeps a line's indent, drops its comment and CR, and ignores --top and --by" {
  input = "a = new 1\r\nb = new 20   # a comment\r\na = call return a=b b=a\r\n\ta.new = b\r\n"
    + "\tb = new 300\r\n\tb = b.null\r\nreturn\r\nb = null\r\n"
  expect output("--timeline --top 1 --by site -", input) == """
         step      freed       live       kept  allocated  statement
            1          0          1          0          1  a = new 1
            2          0         21          0         21  b = new 20
            3          0         21          0         21  a = call return a=b b=a
            4          0         21          0         21  \ta.new = b
            5          0        321          0        321  \tb = new 300
            6          0         21        300        321  \tb = b.null
            7        300         21          0        321  return
            8        300          0         21        321  b = null

    """
}

test "the timeline matches the model's count at every step" (seed: u64, length: u8) {
  run = random_run(seed, length)
  expect printed_rows(run, "--timeline") == model_report.timeline(run)
}
