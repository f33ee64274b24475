// Runs the real main on a simulated machine. A file that uses this has to say `with scenarios`.
import server/scenarios { CommandResult, run_command }
import ../main

// `input` is the command's standard input, and `files` are on its disk.
pub fn gba(arguments: Str, input: Str = "", files: [(Str, [u8])] = []) -> CommandResult {
  var result = CommandResult {}
  scenarios.run(main.main, autostart: false, files: files, () => {
    result = run_command(arguments, input: input)
  })

  result
}

// Returns what the command prints, and expects it to succeed without a message.
pub fn output(arguments: Str, input: Str = "", files: [(Str, [u8])] = []) -> Text {
  result = gba(arguments, input, files)
  expect result.exit_code == 0 and result.stderr == ""
  result.stdout
}

// Returns the lines of that output, without blank ones or the spaces that line up its columns.
pub fn output_rows(arguments: Str, input: Str) -> List<Text> {
  output(arguments, input).lines().filter(row => row != "").map(row => row.words().list().join(" "))
}
