// The report's first line, its peaks and its ranking, as the command prints them.
import server/scenarios
import ./testing/command { output, printed_rows }
import ./testing/model_report
import ./testing/random_traces { random_run }

with scenarios

test "an empty trace has nothing to report" {
  printed = output("", "# nothing\n")
  expect printed.starts_with("0 steps, 0 objects\n")
  expect printed.ends_with("No write kept any bytes waiting.\n")
}

test "with every section, an empty trace has no percentages, ratio or gap" {
  input = "# Nothing happened.\n\n"
  expect output("--heap 1 --skip-older", input) == """
    0 steps, 0 objects, 0 merges skipped

    Bytes at the end
      freed            0
      live             0
      needlessly kept  0
      allocated        0

    Most bytes held at once
      exact collection  0  after step 0
      contaminated      0  after step 0

    Marking in a heap of 1 byte
                     collections  marked  most marked  collected  shortest gap
      contaminated             0       0            0          0
      tracing alone            0       0            0          0
      No marking is needed in a heap of 0 bytes or more.

    Garbage waited, in byte-steps
      for its own call to return  0
      because of writes           0

    No write kept any bytes waiting.

    """
}

test "the first line says how many calls were still running" {
  input = """
    call main
      call work
        a = new 50
        a = null
        call inner
        return
    """
  expect output("", input) == """
    6 steps, 1 object, 2 calls still running

    Bytes at the end
      freed             0    0.0%
      live              0    0.0%
      needlessly kept  50  100.0%
      allocated        50  100.0%

    Most bytes held at once
      exact collection  50  after step 3
      contaminated      50  after step 3  1.00x as much

    Garbage waited, in byte-steps
      for its own call to return  150  100.0%
      because of writes             0    0.0%

    No write kept any bytes waiting.

    """
}

test "calls that are still running are counted like steps and objects" {
  (calls, returns, heading) = each(
    (1, 0, "1 step, 0 objects, 1 call still running"),
    (1201, 1, "1,202 steps, 0 objects, 1,200 calls still running"),
    (2, 2, "4 steps, 0 objects"),
  )

  expect output("", "call f\n".repeat(calls) + "return\n".repeat(returns)).lines()[0] == heading
}

// Some bytes are freed before either peak, and some garbage waits only for its own call.
const mixed_waits = """
  call early
    a = new 300
  return
  call outer
    call inner
      a = new 200
      a.up = global
      b = new 150
      b = null
    return
    c = new 250
    c = null
  return
  """

test "a peak leaves out what was freed, and a share is of all the waiting" {
  expect output("", mixed_waits) == """
    13 steps, 4 objects

    Bytes at the end
      freed            700   77.8%
      live               0    0.0%
      needlessly kept  200   22.2%
      allocated        900  100.0%

    Most bytes held at once
      exact collection  350  after step 8
      contaminated      450  after step 11  1.29x as much

    Garbage waited, in byte-steps
      for its own call to return  400  33.3%
      because of writes           800  66.7%

    Writes that kept the most bytes waiting longest
      byte-steps  share  most bytes  steps  line  in     write
             800  66.7%         200      4     7  inner  a.up = global

    """
}

test "a ratio of exactly 1.015 goes up to the even hundredth" {
  input = """
    a = new 200
    a = null
    b = new 3
    """
  expect output("", input) == """
    3 steps, 2 objects

    Bytes at the end
      freed              0    0.0%
      live               3    1.5%
      needlessly kept  200   98.5%
      allocated        203  100.0%

    Most bytes held at once
      exact collection  200  after step 1
      contaminated      203  after step 3  1.02x as much

    Garbage waited, in byte-steps
      for its own call to return  400  100.0%
      because of writes             0    0.0%

    No write kept any bytes waiting.

    """
}

test "a ratio of exactly 1.125 goes down to the even hundredth" {
  input = """
    a = new 8
    a = null
    b = new 1
    """
  expect output("", input) == """
    3 steps, 2 objects

    Bytes at the end
      freed            0    0.0%
      live             1   11.1%
      needlessly kept  8   88.9%
      allocated        9  100.0%

    Most bytes held at once
      exact collection  8  after step 1
      contaminated      9  after step 3  1.12x as much

    Garbage waited, in byte-steps
      for its own call to return  16  100.0%
      because of writes            0    0.0%

    No write kept any bytes waiting.

    """
}

test "a ratio that's a hair over 1.125 is no tie" {
  input = """
    a = new 8000000000000000000
    a = null
    b = new 1000000000000000001
    """
  expect output("", input) == """
    3 steps, 2 objects

    Bytes at the end
      freed                                    0    0.0%
      live             1,000,000,000,000,000,001   11.1%
      needlessly kept  8,000,000,000,000,000,000   88.9%
      allocated        9,000,000,000,000,000,001  100.0%

    Most bytes held at once
      exact collection  8,000,000,000,000,000,000  after step 1
      contaminated      9,000,000,000,000,000,001  after step 3  1.13x as much

    Garbage waited, in byte-steps
      for its own call to return  16,000,000,000,000,000,000  100.0%
      because of writes                                    0    0.0%

    No write kept any bytes waiting.

    """
}

// Returns a trace with these peaks. It drops each object before it allocates the next.
fn trace_with_peaks(exact: Int, contaminated: Int) -> Text {
  "a = new {exact}\na = null\n".repeat(contaminated / exact) + "a = new {contaminated % exact}\n"
}

type Hundredths = Int where 100 <= it <= 20_000

test "a ratio is rounded exactly on both sides of a tie, for peaks of any size" (
  below: Hundredths,
  size: u64,
) {
  // Peaks of 200 units and of 2 * below + 1 units are halfway from `below` to the next hundredth.
  largest_unit = Int.max_value() / (2 * below + 2)
  unit = each(1 + Int(size % u64(largest_unit)), largest_unit)
  for (extra_bytes, nearest) in [(-1, below), (0, below + below % 2), (1, below + 1)] {
    input = trace_with_peaks(200 * unit, (2 * below + 1) * unit + extra_bytes)
    expect output("", input).contains("  {nearest / 100}.{(nearest % 100).zero_pad(2)}x as much\n")
  }
}

// Three calls each leave something in a global variable, which is later overwritten.
const three_leaks = """
  call keep
    a = new 100
    global.last = a
  return
  # A comment is a line, but not a step.
  call keep
    a = new 700
    global.last = a
  return
  call other
    b = new 5
    global.last = b
  return
  global.last = null
  """

// Returns the lines of the report that follow the ranking's title.
fn ranking(arguments: Str, input: Str) -> List<Text> {
  (_, some(rest)) = output(arguments, input).cut_text("longest\n") else return []
  rest.lines().map(line => "{line}")
}

test "the writes are ranked by cost, and --top cuts the list short" {
  expect ranking("--top 3", three_leaks) == [
    "  byte-steps  share  most bytes  steps  line  in     write",
    "       2,100  74.9%         700      3     8  keep   global.last = a",
    "         700  25.0%         100      7     3  keep   global.last = a",
    "           5   0.2%           5      1    12  other  global.last = b",
  ]
  expect ranking("--top 1", three_leaks)[2..] == ["  and 2 more"]
}

test "of two writes that cost the same, --top keeps the earlier" {
  input = """
    # The two cheaper writes cost the same, so the earlier one is listed.
    keep = new 1
    pair = call make
      a = new 8
      b = new 100
      a.next = b
    return b
    box = new 2
    box.item = pair
    call f keep
      c = new 24
      c.up = keep
    return
    call g
      d = new 88
      d.up = global
    return
    """
  expect output("--top 2 run.trace", files: [("run.trace", input)]) == """
    16 steps, 6 objects

    Bytes at the end
      freed              0    0.0%
      live             103   46.2%
      needlessly kept  120   53.8%
      allocated        223  100.0%

    Most bytes held at once
      exact collection  191  after step 14
      contaminated      223  after step 14  1.17x as much

    Garbage waited, in byte-steps
      for its own call to return    0    0.0%
      because of writes           296  100.0%

    Writes that kept the most bytes waiting longest
      byte-steps  share  most bytes  steps  line  in    write
             120  40.5%          24      5    12  f     c.up = keep
              88  29.7%           8     11     6  make  a.next = b
      and 1 more

    """
}

test "--by site adds up a function's repeats of a write" {
  expect ranking("--by site", three_leaks) == [
    "  byte-steps  share  most bytes  steps  merges  in     write",
    "       2,800  99.8%         800      7       2  keep   global.last = a",
    "           5   0.2%           5      1       1  other  global.last = b",
  ]
}

test "a count of merges has commas, and a line number has none" {
  leak_of_nothing = "call f\na = new 0\na.up = global\nreturn\n"
  input = leak_of_nothing.repeat(1199) + leak_of_nothing.replace("0", "7")
  expect ranking("--by site", input) == [
    "  byte-steps   share  most bytes  steps  merges  in  write",
    "           7  100.0%           7      1   1,200  f   a.up = global",
  ]
  expect ranking("--by line", input) == [
    "  byte-steps   share  most bytes  steps  line  in  write",
    "           7  100.0%           7      1  4799  f   a.up = global",
  ]
}

test "every number in the report matches the model's" (seed: u64, length: u8) {
  run = random_run(seed, length)
  expect printed_rows(run) == model_report.report(run, by_site: false, top: 10)
  expect printed_rows(run, "--top 2") == model_report.report(run, by_site: false, top: 2)
  expect printed_rows(run, "--by site") == model_report.report(run, by_site: true, top: 10)
}
