// Runs the real main on a simulated machine. A file that uses this has to say `with scenarios`.
import server/scenarios { CommandResult, run_command }
import ../main
import ./model { Model }

// `input` is the command's standard input, and `files` are on its disk.
pub fn gba(arguments: Str, input: Str = "", files: [(Str, [u8])] = []) -> CommandResult {
  var result = CommandResult {}
  scenarios.run(main.main, autostart: false, files: files, () => {
    result = run_command(arguments, input: input)
  })

  result
}

// Returns what the command prints, and expects it to succeed without a message.
pub fn output(arguments: Str, input: Str = "", files: [(Str, [u8])] = []) -> Text {
  result = gba(arguments, input, files)
  expect result.exit_code == 0 and result.stderr == ""
  result.stdout
}

// Returns the lines of that output, without blank ones or the spaces that line up its columns.
pub fn output_rows(arguments: Str, input: Str) -> List<Text> {
  output(arguments, input).lines().filter(row => row != "").map(row => row.words().list().join(" "))
}

// Returns those rows for the model's trace, with the options that the model ran with and any
// others.
pub fn printed_rows(run: Model, other_options: Str = "") -> List<Text> {
  heap = if run.heap_size is some(size) { "--heap {size}" } else { "" }
  skip_older = if run.skips_older { "--skip-older" } else { "" }
  output_rows("{heap} {skip_older} {other_options}", run.lines.join("\n"))
}
