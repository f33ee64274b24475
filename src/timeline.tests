import server/scenarios
import ./testing/command { output, printed_rows }
import ./testing/model
import ./testing/model_report

with scenarios

test "--timeline lists the bytes after each statement" {
  input = "call f\n\n  a = new 10  # \u{1b}\n  a = new 5\nreturn\n"
  expect output("--timeline", input).lines() == [
    "     step      freed       live       kept  allocated  statement",
    "        1          0          0          0          0  call f",
    "        2          0         10          0         10    a = new 10",
    "        3          0          5         10         15    a = new 5",
    "        4         15          0          0         15  return",
  ]
}

test "the timeline matches the model's count at every step" (seed: u64, length: u8) {
  run = model.random_run(seed, length)
  expect printed_rows(run, "--timeline") == model_report.timeline(run)
}
