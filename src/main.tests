// These tests run the real main on a simulated machine.
import server/scenarios { CommandResult, start_command }
import ./testing/model
import ./testing/model_report
import ./testing/command { gba, output, output_rows, printed_rows }

with scenarios

const leak = """
  call main
    cache = new 100
    call handle cache
      request = new 1000
      request.cache = cache  # This points up, and still keeps the request.
    return
    call handle cache
      request = new 500
    return
  """

test "the report on a small trace, from a file or from standard input" {
  stdout = """
    9 steps, 3 objects, 1 call still running

    Bytes at the end
      freed              500   31.2%
      live               100    6.2%
      needlessly kept  1,000   62.5%
      allocated        1,600  100.0%

    Most bytes held at once
      exact collection  1,100  after step 4
      contaminated      1,600  after step 8  1.45x as much

    Garbage waited, in byte-steps
      for its own call to return      0    0.0%
      because of writes           4,000  100.0%

    Writes that kept the most bytes waiting longest
      byte-steps   share  most bytes  steps  line  in      write
           4,000  100.0%       1,000      4     5  handle  request.cache = cache

    """
  expect output("leak", files: [("leak", leak)]) == stdout
  expect output("", leak) == stdout
  expect output("-", leak.replace("\n", "\r\n")) == stdout
}

// Three calls each leave something in a global variable, which is later overwritten.
const three_leaks = """
  call keep
    a = new 100
    global.last = a
  return
  # A comment is a line, but not a step.
  call keep
    a = new 700
    global.last = a
  return
  call other
    b = new 5
    global.last = b
  return
  global.last = null
  """

// Returns the lines of the report that follow the ranking's title.
fn ranking(arguments: Str, input: Str) -> List<Text> {
  (_, some(rest)) = output(arguments, input).cut_text("longest\n") else return []
  rest.lines().map(line => "{line}")
}

test "the writes are ranked by cost, and --top cuts the list short" {
  expect ranking("--top 3", three_leaks) == [
    "  byte-steps  share  most bytes  steps  line  in     write",
    "       2,100  74.9%         700      3     8  keep   global.last = a",
    "         700  25.0%         100      7     3  keep   global.last = a",
    "           5   0.2%           5      1    12  other  global.last = b",
  ]
  expect ranking("--top 1", three_leaks)[2..] == ["  and 2 more"]
}

const readme: [u8] = embed "../README.md"
const example: [u8] = embed "../examples/server.trace"

test "README.md shows what the example prints" {
  printed = output("", example.utf8_lossy())
  expect readme.contains("```\n{printed}```")
}

test "README.md shows what its example of --skip-older prints" {
  expect readme.contains("out/gba --skip-older examples/server.trace\n")
  printed = output("--skip-older", example.utf8_lossy())
  expect readme.contains("```\n{printed}```")
}

test "README.md shows what its example of --heap prints" {
  request = "call handle\nlog = new 100\nlog.up = global\ntmp = new 900\nreturn\n"
  expect readme.contains("printf '{request.replace("\n", "\\n")}'\n")
  printed = output("--heap 4K", request.repeat(100))
  section = printed.split_text("\n\n").first_where(part => part.starts_with("Marking"))
    else panic("the report has the section")
  expect readme.contains("```\n{section}\n```")

  refusal = gba("--heap 900", request.repeat(100))
  expect refusal.exit_code == 4 and readme.contains("\n    {refusal.stderr}")
}

test "--by site adds up a function's repeats of a write" {
  expect ranking("--by site", three_leaks) == [
    "  byte-steps  share  most bytes  steps  merges  in     write",
    "       2,800  99.8%         800      7       2  keep   global.last = a",
    "           5   0.2%           5      1       1  other  global.last = b",
  ]
}

test "a count of merges has commas, and a line number has none" {
  leak_of_nothing = "call f\na = new 0\na.up = global\nreturn\n"
  input = leak_of_nothing.repeat(1199) + leak_of_nothing.replace("0", "7")
  expect ranking("--by site", input) == [
    "  byte-steps   share  most bytes  steps  merges  in  write",
    "           7  100.0%           7      1   1,200  f   a.up = global",
  ]
  expect ranking("--by line", input) == [
    "  byte-steps   share  most bytes  steps  line  in  write",
    "           7  100.0%           7      1  4799  f   a.up = global",
  ]
}

test "--timeline lists the bytes after each statement" {
  input = "call f\n\n  a = new 10  # \u{1b}\n  a = new 5\nreturn\n"
  expect output("--timeline", input).lines() == [
    "     step      freed       live       kept  allocated  statement",
    "        1          0          0          0          0  call f",
    "        2          0         10          0         10    a = new 10",
    "        3          0          5         10         15    a = new 5",
    "        4         15          0          0         15  return",
  ]
}

test "the timeline matches the model's count at every step" (seed: u64, length: u8) {
  run = model.random_run(seed, length)
  expect printed_rows(run, "--timeline") == model_report.timeline(run)
}

test "every number in the report matches the model's" (seed: u64, length: u8) {
  run = model.random_run(seed, length)
  expect printed_rows(run) == model_report.report(run, by_site: false, top: 10)
  expect printed_rows(run, "--top 2") == model_report.report(run, by_site: false, top: 2)
  expect printed_rows(run, "--by site") == model_report.report(run, by_site: true, top: 10)
}

table Ending | text: Str {
  lf         | "\n"
  crlf       | "\r\n"
  cr         | "\r"
}

// How someone might type a line, and whether it has a statement.
data Layout { is_indented: Bool, has_statement: Bool, comment: Text?, ending: Ending }

// Puts the statements on the lines that have one. The line endings that aren't allowed become LF.
fn typed(statements: [Text], layouts: [Layout], allowed: [Ending]) -> Text {
  var text = "", next = 0
  for layout in layouts {
    if layout.is_indented { text.add(" \t") }
    if layout.has_statement {
      text.add(statements[next])
      next += 1
    }

    if layout.comment is some(words) { text.add("#" + words.replace("\r", "").replace("\n", "")) }
    text.add(if allowed.has(layout.ending) { layout.ending.text } else { "\n" })
  }

  text
}

test "however a trace is typed, no statement is lost" (seed: u64, layouts: List<Layout>) {
  run = model.random_run(seed, layouts.count(layout => layout.has_statement))
  usual = typed(run.lines, layouts, [:lf, :crlf])
  expect output_rows("--timeline", usual) == model_report.timeline(run)

  // Other line endings may be refused, but they never change the answer.
  odd = gba("--timeline", typed(run.lines, layouts, Ending.all))
  expect odd == gba("--timeline", usual) or (odd.exit_code == 1 and odd.stdout == "")
}

// Some bytes are freed before either peak, and some garbage waits only for its own call.
const mixed_waits = """
  call early
    a = new 300
  return
  call outer
    call inner
      a = new 200
      a.up = global
      b = new 150
      b = null
    return
    c = new 250
    c = null
  return
  """

test "a peak leaves out what was freed, and a share is of all the waiting" {
  expect output("", mixed_waits) == """
    13 steps, 4 objects

    Bytes at the end
      freed            700   77.8%
      live               0    0.0%
      needlessly kept  200   22.2%
      allocated        900  100.0%

    Most bytes held at once
      exact collection  350  after step 8
      contaminated      450  after step 11  1.29x as much

    Garbage waited, in byte-steps
      for its own call to return  400  33.3%
      because of writes           800  66.7%

    Writes that kept the most bytes waiting longest
      byte-steps  share  most bytes  steps  line  in     write
             800  66.7%         200      4     7  inner  a.up = global

    """
}

test "a getter doesn't hide the write that cached its object" {
  input = """
    call put
      item = new 100
      global.cached = item
    return
    x = call get
      item = global.cached
    return item
    x = null
    global.cached = null
    x = null
    """
  expect output("", input) == """
    10 steps, 1 object

    Bytes at the end
      freed              0    0.0%
      live               0    0.0%
      needlessly kept  100  100.0%
      allocated        100  100.0%

    Most bytes held at once
      exact collection  100  after step 2
      contaminated      100  after step 2  1.00x as much

    Garbage waited, in byte-steps
      for its own call to return    0    0.0%
      because of writes           200  100.0%

    Writes that kept the most bytes waiting longest
      byte-steps   share  most bytes  steps  line  in   write
             200  100.0%         100      2     3  put  global.cached = item

    """
}

test "the return that moves a group gives its object to the caller, and no other member" {
  input = """
    call outer
      r = call first
        box = call make
          box = new 16
          item = new 100
          box.item = item
        return box
        item = box.item
      return item   # This return is what moves the group.
      r = null
      r = null
    return
    """
  expect output("", input) == """
    12 steps, 2 objects

    Bytes at the end
      freed            116  100.0%
      live               0    0.0%
      needlessly kept    0    0.0%
      allocated        116  100.0%

    Most bytes held at once
      exact collection  116  after step 5
      contaminated      116  after step 5  1.00x as much

    Garbage waited, in byte-steps
      for its own call to return  200  80.6%
      because of writes            48  19.4%

    Writes that kept the most bytes waiting longest
      byte-steps  share  most bytes  steps  line  in    write
              48  19.4%          16      3     6  make  box.item = item

    """
}

test "an object that its own call returns goes to the caller, though its group is older" {
  input = """
    call handle
      page = call render
        html = new 300
        html.settings = global
      return html   # Its own call returns it, though its group is older.
      page = null
      page = null
    return
    x = null
    x = null
    """
  expect output("", input) == """
    10 steps, 1 object

    Bytes at the end
      freed              0    0.0%
      live               0    0.0%
      needlessly kept  300  100.0%
      allocated        300  100.0%

    Most bytes held at once
      exact collection  300  after step 3
      contaminated      300  after step 3  1.00x as much

    Garbage waited, in byte-steps
      for its own call to return  600  40.0%
      because of writes           900  60.0%

    Writes that kept the most bytes waiting longest
      byte-steps  share  most bytes  steps  line  in      write
             900  60.0%         300      3     4  render  html.settings = global

    """
}

test "a ratio of exactly 1.015 goes up to the even hundredth" {
  input = """
    a = new 200
    a = null
    b = new 3
    """
  expect output("", input) == """
    3 steps, 2 objects

    Bytes at the end
      freed              0    0.0%
      live               3    1.5%
      needlessly kept  200   98.5%
      allocated        203  100.0%

    Most bytes held at once
      exact collection  200  after step 1
      contaminated      203  after step 3  1.02x as much

    Garbage waited, in byte-steps
      for its own call to return  400  100.0%
      because of writes             0    0.0%

    No write kept any bytes waiting.

    """
}

test "a ratio of exactly 1.125 goes down to the even hundredth" {
  input = """
    a = new 8
    a = null
    b = new 1
    """
  expect output("", input) == """
    3 steps, 2 objects

    Bytes at the end
      freed            0    0.0%
      live             1   11.1%
      needlessly kept  8   88.9%
      allocated        9  100.0%

    Most bytes held at once
      exact collection  8  after step 1
      contaminated      9  after step 3  1.12x as much

    Garbage waited, in byte-steps
      for its own call to return  16  100.0%
      because of writes            0    0.0%

    No write kept any bytes waiting.

    """
}

test "a ratio that's a hair over 1.125 is no tie" {
  input = """
    a = new 8000000000000000000
    a = null
    b = new 1000000000000000001
    """
  expect output("", input) == """
    3 steps, 2 objects

    Bytes at the end
      freed                                    0    0.0%
      live             1,000,000,000,000,000,001   11.1%
      needlessly kept  8,000,000,000,000,000,000   88.9%
      allocated        9,000,000,000,000,000,001  100.0%

    Most bytes held at once
      exact collection  8,000,000,000,000,000,000  after step 1
      contaminated      9,000,000,000,000,000,001  after step 3  1.13x as much

    Garbage waited, in byte-steps
      for its own call to return  16,000,000,000,000,000,000  100.0%
      because of writes                                    0    0.0%

    No write kept any bytes waiting.

    """
}

// Returns a trace with these peaks. It drops each object before it allocates the next.
fn trace_with_peaks(exact: Int, contaminated: Int) -> Text {
  "a = new {exact}\na = null\n".repeat(contaminated / exact) + "a = new {contaminated % exact}\n"
}

type Hundredths = Int where 100 <= it <= 20_000

test "a ratio is rounded exactly on both sides of a tie, for peaks of any size" (
  below: Hundredths,
  size: u64,
) {
  // Peaks of 200 units and of 2 * below + 1 units are halfway from `below` to the next hundredth.
  largest_unit = Int.max_value() / (2 * below + 2)
  unit = each(1 + Int(size % u64(largest_unit)), largest_unit)
  for (extra_bytes, nearest) in [(-1, below), (0, below + below % 2), (1, below + 1)] {
    input = trace_with_peaks(200 * unit, (2 * below + 1) * unit + extra_bytes)
    expect output("", input).contains("  {nearest / 100}.{(nearest % 100).zero_pad(2)}x as much\n")
  }
}

test "the first line says how many calls were still running" {
  input = """
    call main
      call work
        a = new 50
        a = null
        call inner
        return
    """
  expect output("", input) == """
    6 steps, 1 object, 2 calls still running

    Bytes at the end
      freed             0    0.0%
      live              0    0.0%
      needlessly kept  50  100.0%
      allocated        50  100.0%

    Most bytes held at once
      exact collection  50  after step 3
      contaminated      50  after step 3  1.00x as much

    Garbage waited, in byte-steps
      for its own call to return  150  100.0%
      because of writes             0    0.0%

    No write kept any bytes waiting.

    """
}

test "a loop that's cut short, and reads its cache through two getters" {
  input = """
    call main
      cache = new 64
      call refresh cache
        page = new 4000
        cache.latest = page
      return
      p = call fetch cache
        r = call get cache
          page = cache.latest
        return page
      return r
      p = null
      call refresh cache
        page = new 4000
        cache.latest = page
      return
      p = call fetch cache
        r = call get cache
          page = cache.latest
        return page
      return r
      p = null
      call refresh cache
        page = new 4000
        cache.latest = page
      return
      p = call fetch cache
        r = call get cache
          page = cache.latest
        return page
      return r
      p = null
    """
  expect output("--by site", input) == """
    32 steps, 4 objects, 1 call still running

    Bytes at the end
      freed                 0    0.0%
      live              4,064   33.7%
      needlessly kept   8,000   66.3%
      allocated        12,064  100.0%

    Most bytes held at once
      exact collection   8,064  after step 14
      contaminated      12,064  after step 24  1.50x as much

    Garbage waited, in byte-steps
      for its own call to return        0    0.0%
      because of writes           104,000  100.0%

    Writes that kept the most bytes waiting longest
      byte-steps   share  most bytes  steps  merges  in       write
         104,000  100.0%       8,000     18       3  refresh  cache.latest = page

    """
}

test "calls that are still running are counted like steps and objects" {
  (calls, returns, heading) = each(
    (1, 0, "1 step, 0 objects, 1 call still running"),
    (1201, 1, "1,202 steps, 0 objects, 1,200 calls still running"),
    (2, 2, "4 steps, 0 objects"),
  )

  expect output("", "call f\n".repeat(calls) + "return\n".repeat(returns)).lines()[0] == heading
}

test "an object that was collected still links its neighbors for blame" {
  input = """
    call f
      a = new 20
      m = new 100
      b = new 30
      global.a = a
      a.m = m
      m.b = b
      global.b = b
      a.m = null
      m = null
      t = new 60
    return
    global.b = null
    global.a = null
    x = null
    """
  expect output("--heap 200", input) == """
    15 steps, 4 objects

    Bytes at the end
      freed            160   76.2%
      live               0    0.0%
      needlessly kept   50   23.8%
      allocated        210  100.0%

    Most bytes held at once
      exact collection  150  after step 4
      contaminated      150  after step 4  1.00x as much

    Marking in a heap of 200 bytes
                     collections  marked  most marked  collected  shortest gap
      contaminated             1     110          110        100
      tracing alone            1     110          110        100
      No marking is needed in a heap of 210 bytes or more.

    Garbage waited, in byte-steps
      for its own call to return  100  43.5%
      because of writes           130  56.5%

    Writes that kept the most bytes waiting longest
      byte-steps  share  most bytes  steps  line  in  write
             100  43.5%          50      2     5  f   global.a = a
              30  13.0%          30      1     6  f   a.m = m

    """
}

test "an empty trace has nothing to report" {
  printed = output("", "# nothing\n")
  expect printed.starts_with("0 steps, 0 objects\n")
  expect printed.ends_with("No write kept any bytes waiting.\n")
}

test "a mistake is refused with its line, and gets no report" {
  (input, message) = each(
    ("# first\n\na = new\n", "line 3: expected a size in bytes, from 0 to 9223372036854775807"),
    ("a = new 8\ncall f\nreturn a\n", "line 3: `a` hasn't been set in this call"),
    ("a = null\na.x = a\n", "line 2: `a` is null, so it has no fields"),
    ("call f a=null a=null\n", "line 1: the parameter `a` is given twice"),
    ("return\n", "line 1: there's no call to return from"),
    (
      "a = new 9223372036854775807\nb = new 1\n",
      "line 2: more than 9223372036854775807 bytes have been allocated in all",
    ),
  )

  expect gba("", input) == CommandResult { exit_code: 1, stderr: "gba: {message}\n" }
}

test "a comment doesn't hide the statements after a carriage return" {
  (input, line) = each(
    (example.utf8_lossy().replace("\n", "\r"), 1),
    ("a = new 5\nb = new 6  # why\rc = new 7\n", 2),
  )

  stderr = "gba: line {line}: expected a line feed after the carriage return\n"
  expect gba("", input) == CommandResult { exit_code: 1, stderr }
}

test "a late mistake is refused with its line, whatever the options" (seed: u64, length: u8) {
  valid = model.random_run(seed, length).lines.map(line => "{line}\n\n# a comment\n").join("")
  line = 3 * Int(length) + 1
  for options in [
    "",
    "--timeline",
    "--by site",
    "--heap 1",
    "--heap 1M --timeline",
    "--skip-older",
  ] {
    for (mistake, message) in [
      ("a b", "expected `=`"),
      ("a = z", "`z` hasn't been set in this call"),
    ] {
      expect gba(options, "{valid}{mistake}\na = new 1\nanother mistake\n")
        == CommandResult { exit_code: 1, stderr: "gba: line {line}: {message}\n" }
    }
  }
}

test "a missing file or a wrong option exits with 2" {
  expect gba("x") == CommandResult { exit_code: 2, stderr: "gba: \"x\": no such file or folder\n" }
  expect gba(each("--nonsense", "--top 0", "--by size")).exit_code == 2
  expect output("--help").contains("usage")
}

// Changes one byte of a valid trace, or cuts it short there.
test "a damaged trace is replayed or refused" (position: u16, new_byte: u8?, skip_older: Bool) {
  var input = copy leak.bytes, replay = Replay(skip_older)
  index = Int(position) % input.size
  if new_byte is some(byte) { input[index] = byte } else { input.truncate(index) }
  for line in input.split('\n') {
    _ = replay.add_line(line) catch _ { return }
  }

  (history, names) = replay.finish()
  options = Options { trace: none, timeline: false, heap: none, skip_older }
  print_report(history, names, none, options, _ => {})
}

test "a reader that goes away ends the tool with 141" {
  scenarios.run(main, autostart: false, files: [("leak", leak)], () => {
    process = start_command("leak")
    process.close_output()
    expect process.wait_for_exit(1m) == 141
  })
}
