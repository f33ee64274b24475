// These tests run the real main on a simulated machine.
import server/scenarios { CommandResult, start_command }
import ./testing/model
import ./testing/model_report
import ./testing/command { gba, output, output_rows, printed_rows }

with scenarios

const leak = """
  call main
    cache = new 100
    call handle cache
      request = new 1000
      request.cache = cache  # This points up, and still keeps the request.
    return
    call handle cache
      request = new 500
    return
  """

test "the report on a small trace, from a file or from standard input" {
  stdout = """
    9 steps, 3 objects, 1 call still running

    Bytes at the end
      freed              500   31.2%
      live               100    6.2%
      needlessly kept  1,000   62.5%
      allocated        1,600  100.0%

    Most bytes held at once
      exact collection  1,100  after step 4
      contaminated      1,600  after step 8  1.45x as much

    Garbage waited, in byte-steps
      for its own call to return      0    0.0%
      because of writes           4,000  100.0%

    Writes that kept the most bytes waiting longest
      byte-steps   share  most bytes  steps  line  in      write
           4,000  100.0%       1,000      4     5  handle  request.cache = cache

    """
  expect output("leak", files: [("leak", leak)]) == stdout
  expect output("", leak) == stdout
  expect output("-", leak.replace("\n", "\r\n")) == stdout
}

const readme: [u8] = embed "../README.md"
const example: [u8] = embed "../examples/server.trace"

test "README.md shows what the example prints" {
  printed = output("", example.utf8_lossy())
  expect readme.contains("```\n{printed}```")
}

test "README.md shows what its example of --skip-older prints" {
  expect readme.contains("out/gba --skip-older examples/server.trace\n")
  printed = output("--skip-older", example.utf8_lossy())
  expect readme.contains("```\n{printed}```")
}

test "README.md shows what its example of --heap prints" {
  request = "call handle\nlog = new 100\nlog.up = global\ntmp = new 900\nreturn\n"
  expect readme.contains("printf '{request.replace("\n", "\\n")}'\n")
  printed = output("--heap 4K", request.repeat(100))
  section = printed.split_text("\n\n").first_where(part => part.starts_with("Marking"))
    else panic("the report has the section")
  expect readme.contains("```\n{section}\n```")

  refusal = gba("--heap 900", request.repeat(100))
  expect refusal.exit_code == 4 and readme.contains("\n    {refusal.stderr}")
}

table Ending | text: Str {
  lf         | "\n"
  crlf       | "\r\n"
  cr         | "\r"
}

// How someone might type a line, and whether it has a statement.
data Layout { is_indented: Bool, has_statement: Bool, comment: Text?, ending: Ending }

// Puts the statements on the lines that have one. The line endings that aren't allowed become LF.
fn typed(statements: [Text], layouts: [Layout], allowed: [Ending]) -> Text {
  var text = "", next = 0
  for layout in layouts {
    if layout.is_indented { text.add(" \t") }
    if layout.has_statement {
      text.add(statements[next])
      next += 1
    }

    if layout.comment is some(words) { text.add("#" + words.replace("\r", "").replace("\n", "")) }
    text.add(if allowed.has(layout.ending) { layout.ending.text } else { "\n" })
  }

  text
}

test "however a trace is typed, no statement is lost" (seed: u64, layouts: List<Layout>) {
  run = model.random_run(seed, layouts.count(layout => layout.has_statement))
  usual = typed(run.lines, layouts, [:lf, :crlf])
  expect output_rows("--timeline", usual) == model_report.timeline(run)

  // Other line endings may be refused, but they never change the answer.
  odd = gba("--timeline", typed(run.lines, layouts, Ending.all))
  expect odd == gba("--timeline", usual) or (odd.exit_code == 1 and odd.stdout == "")
}

test "a mistake is refused with its line, and gets no report" {
  (input, message) = each(
    ("# first\n\na = new\n", "line 3: expected a size in bytes, from 0 to 9223372036854775807"),
    ("a = new 8\ncall f\nreturn a\n", "line 3: `a` hasn't been set in this call"),
    ("a = null\na.x = a\n", "line 2: `a` is null, so it has no fields"),
    ("call f a=null a=null\n", "line 1: the parameter `a` is given twice"),
    ("return\n", "line 1: there's no call to return from"),
    (
      "a = new 9223372036854775807\nb = new 1\n",
      "line 2: more than 9223372036854775807 bytes have been allocated in all",
    ),
  )

  expect gba("", input) == CommandResult { exit_code: 1, stderr: "gba: {message}\n" }
}

test "a comment doesn't hide the statements after a carriage return" {
  (input, line) = each(
    (example.utf8_lossy().replace("\n", "\r"), 1),
    ("a = new 5\nb = new 6  # why\rc = new 7\n", 2),
  )

  stderr = "gba: line {line}: expected a line feed after the carriage return\n"
  expect gba("", input) == CommandResult { exit_code: 1, stderr }
}

test "a late mistake is refused with its line, whatever the options" (seed: u64, length: u8) {
  valid = model.random_run(seed, length).lines.map(line => "{line}\n\n# a comment\n").join("")
  line = 3 * Int(length) + 1
  for options in [
    "",
    "--timeline",
    "--by site",
    "--heap 1",
    "--heap 1M --timeline",
    "--skip-older",
  ] {
    for (mistake, message) in [
      ("a b", "expected `=`"),
      ("a = z", "`z` hasn't been set in this call"),
    ] {
      expect gba(options, "{valid}{mistake}\na = new 1\nanother mistake\n")
        == CommandResult { exit_code: 1, stderr: "gba: line {line}: {message}\n" }
    }
  }
}

test "a missing file or a wrong option exits with 2" {
  expect gba("x") == CommandResult { exit_code: 2, stderr: "gba: \"x\": no such file or folder\n" }
  expect gba(each("--nonsense", "--top 0", "--by size")).exit_code == 2
  expect output("--help").contains("usage")
}

// Changes one byte of a valid trace, or cuts it short there.
test "a damaged trace is replayed or refused" (position: u16, new_byte: u8?, skip_older: Bool) {
  var input = copy leak.bytes, replay = Replay(skip_older)
  index = Int(position) % input.size
  if new_byte is some(byte) { input[index] = byte } else { input.truncate(index) }
  for line in input.split('\n') {
    _ = replay.add_line(line) catch _ { return }
  }

  (history, names) = replay.finish()
  options = Options { trace: none, timeline: false, heap: none, skip_older }
  print_report(history, names, none, options, _ => {})
}

test "a reader that goes away ends the tool with 141" {
  scenarios.run(main, autostart: false, files: [("leak", leak)], () => {
    process = start_command("leak")
    process.close_output()
    expect process.wait_for_exit(1m) == 141
  })
}
