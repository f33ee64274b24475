// How the command takes a trace's lines, and how it refuses a mistake.
import server/scenarios { CommandResult }
import ./readme { example }
import ./testing/command { gba, output_rows }
import ./testing/model_report
import ./testing/random_traces { random_run }

with scenarios

test "a mistake is refused with its line, and gets no report" {
  (input, message) = each(
    ("# first\n\na = new\n", "line 3: expected a size in bytes, from 0 to 9223372036854775807"),
    ("a = new 8\ncall f\nreturn a\n", "line 3: `a` hasn't been set in this call"),
    ("a = null\na.x = a\n", "line 2: `a` is null, so it has no fields"),
    ("call f a=null a=null\n", "line 1: the parameter `a` is given twice"),
    ("return\n", "line 1: there's no call to return from"),
    (
      "a = new 9223372036854775807\nb = new 1\n",
      "line 2: more than 9223372036854775807 bytes have been allocated in all",
    ),
  )

  expect gba("", input) == CommandResult { exit_code: 1, stderr: "gba: {message}\n" }
}

test "a comment doesn't hide the statements after a carriage return" {
  (input, line) = each(
    (example.utf8_lossy().replace("\n", "\r"), 1),
    ("a = new 5\nb = new 6  # why\rc = new 7\n", 2),
  )

  stderr = "gba: line {line}: expected a line feed after the carriage return\n"
  expect gba("", input) == CommandResult { exit_code: 1, stderr }
}

test "a carriage return is refused with --skip-older too, and a blank line before it counts" {
  stderr = "gba: line 3: expected a line feed after the carriage return\n"
  expect gba("--skip-older", "a = new 5\n\nb = new 6  # why\rc = new 7\n")
    == CommandResult { exit_code: 1, stderr }
}

test "a late mistake is refused with its line, whatever the options" (seed: u64, length: u8) {
  valid = random_run(seed, length).lines.map(line => "{line}\n\n# a comment\n").join("")
  line = 3 * Int(length) + 1
  for options in [
    "",
    "--timeline",
    "--by site",
    "--heap 1",
    "--heap 1M --timeline",
    "--skip-older",
  ] {
    for (mistake, message) in [
      ("a b", "expected `=`"),
      ("a = z", "`z` hasn't been set in this call"),
    ] {
      expect gba(options, "{valid}{mistake}\na = new 1\nanother mistake\n")
        == CommandResult { exit_code: 1, stderr: "gba: line {line}: {message}\n" }
    }
  }
}

table Ending | text: Str {
  lf         | "\n"
  crlf       | "\r\n"
  cr         | "\r"
}

// How someone might type a line, and whether it has a statement.
data Layout { is_indented: Bool, has_statement: Bool, comment: Text?, ending: Ending }

// Puts the statements on the lines that have one. The line endings that aren't allowed become LF.
fn typed(statements: [Text], layouts: [Layout], allowed: [Ending]) -> Text {
  var text = "", next = 0
  for layout in layouts {
    if layout.is_indented { text.add(" \t") }
    if layout.has_statement {
      text.add(statements[next])
      next += 1
    }

    if layout.comment is some(words) { text.add("#" + words.replace("\r", "").replace("\n", "")) }
    text.add(if allowed.has(layout.ending) { layout.ending.text } else { "\n" })
  }

  text
}

test "however a trace is typed, no statement is lost" (seed: u64, layouts: List<Layout>) {
  run = random_run(seed, layouts.count(layout => layout.has_statement))
  usual = typed(run.lines, layouts, [:lf, :crlf])
  expect output_rows("--timeline", usual) == model_report.timeline(run)

  // Other line endings may be refused, but they never change the answer.
  odd = gba("--timeline", typed(run.lines, layouts, Ending.all))
  expect odd == gba("--timeline", usual) or (odd.exit_code == 1 and odd.stdout == "")
}
