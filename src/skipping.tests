// With `--skip-older`: which writes are skipped, and what that frees. late_merges.tests has the
// rest.
import server/scenarios { CommandResult }
import ./ledger
import ./testing/command { gba, output, printed_rows }
import ./testing/histories { expect_same_blame, expect_same_history, freeing_steps, history_of }
import ./testing/model_report
import ./testing/random_traces { random_run, tight_run }

with scenarios

pub data Outcome { skipped: Int, merged_lines: List<Int>, freed: List<Int> }

// Runs statements that are separated by semicolons, with `--skip-older`.
pub fn outcome(statements: Str) -> Outcome {
  history = history_of(statements.split(';').map(line => "{line}"), skips_older: true)
  Outcome {
    skipped: history.skips?.skipped else panic("the merges were counted"),
    merged_lines: history.links.map(link => Int(link.line)),
    freed: freeing_steps(history),
  }
}

test "only a write that points at an older group is skipped" {
  (write, expected) = each(
    ("b.x = a", Outcome { skipped: 1, merged_lines: [], freed: [8, 7, 7] }),
    ("b.x = global", Outcome { skipped: 1, merged_lines: [], freed: [8, 7, 7] }),
    ("a.x = b", Outcome { skipped: 0, merged_lines: [6], freed: [8, 8, 7] }),
    ("b.x = c", Outcome { skipped: 0, merged_lines: [6], freed: [8, 7, 7] }),
    ("b.x = b", Outcome { skipped: 0, merged_lines: [], freed: [8, 7, 7] }),
    ("b.x = null", Outcome { skipped: 0, merged_lines: [], freed: [8, 7, 7] }),
  )

  expect outcome("call f; a = new 1; call g a; b = new 1; c = new 1; {write}; return; return")
    == expected
}

test "what counts is each group's tie, and not the call that allocated the object" {
  start = "call f; a = new 1; call g a; b = new 1; global.b = b"
  expect outcome("{start}; a.x = b; return; return")
    == Outcome { skipped: 1, merged_lines: [5], freed: [8, 0] }
  expect outcome("{start}; b.x = a; return; return")
    == Outcome { skipped: 0, merged_lines: [5, 6], freed: [0, 0] }
}

test "a write that was skipped merges if it's repeated once the ties are the same" {
  expect outcome("call f; a = new 1; b = call g a; b = new 1; b.x = a; return b; b.x = a; return")
    == Outcome { skipped: 1, merged_lines: [7], freed: [8, 8] }
}

test "with --skip-older, a request that points at the settings is freed on time" {
  input = """
    cfg = new 256
    global.cfg = cfg
    call handle
      req = new 2000
      cfg = global.cfg
      req.cfg = cfg
      page = call render
        html = new 300
        tmp = new 4000
        tmp.out = html
      return html
      global.latest = page
    return
    call handle
      req = new 2000
      cfg = global.cfg
      req.cfg = cfg
      page = call render
        html = new 300
        tmp = new 4000
        tmp.out = html
      return html
    return
    call handle
      req = new 2000
      cfg = global.cfg
      req.cfg = cfg
      page = call render
        html = new 300
        tmp = new 4000
        tmp.out = html
      return html
      global.latest = page
    return
    cfg = null
    """
  expect output("--skip-older --by site", input) == """
    35 steps, 10 objects, 3 merges skipped

    Bytes at the end
      freed            10,300   53.8%
      live                556    2.9%
      needlessly kept   8,300   43.3%
      allocated        19,156  100.0%

    Most bytes held at once
      exact collection   6,856  after step 20
      contaminated      10,856  after step 20  1.58x as much

    Garbage waited, in byte-steps
      for its own call to return        0    0.0%
      because of writes           120,900  100.0%

    Writes that kept the most bytes waiting longest
      byte-steps  share  most bytes  steps  merges  in      write
         108,000  89.3%       8,000     25       3  render  tmp.out = html
          12,900  10.7%       4,300      3       2  handle  global.latest = page

    """
}

test "with --skip-older, garbage that only a freed group pointed at is kept until its own return" {
  input = """
    call main
    box = new 1
    cfg = new 10
    box.cfg = cfg
    cfg = null
    call handle box
    req = new 100
    c = box.cfg
    req.cfg = c
    box.cfg = null
    c = null
    return
    return
    """
  expect output("--skip-older --timeline", input) == """
         step      freed       live       kept  allocated  statement
            1          0          0          0          0  call main
            2          0          1          0          1  box = new 1
            3          0         11          0         11  cfg = new 10
            4          0         11          0         11  box.cfg = cfg
            5          0         11          0         11  cfg = null
            6          0         11          0         11  call handle box
            7          0        111          0        111  req = new 100
            8          0        111          0        111  c = box.cfg
            9          0        111          0        111  req.cfg = c
           10          0        111          0        111  box.cfg = null
           11          0        111          0        111  c = null
           12        100          1         10        111  return
           13        111          0          0        111  return

    """
}

test "with --skip-older, a write between equal ties or from the older one merges" {
  input = """
    call main
      cache = new 10
      call handle cache
        a = new 100
        b = new 1000
        a.next = b
        cache.x = a
        cache.x = null
      return
      cache = null
    """
  expect output("--skip-older", input) == """
    10 steps, 3 objects, 1 call still running, 0 merges skipped

    Bytes at the end
      freed                0    0.0%
      live                 0    0.0%
      needlessly kept  1,110  100.0%
      allocated        1,110  100.0%

    Most bytes held at once
      exact collection  1,110  after step 5
      contaminated      1,110  after step 5  1.00x as much

    Garbage waited, in byte-steps
      for its own call to return     10   0.5%
      because of writes           2,200  99.5%

    Writes that kept the most bytes waiting longest
      byte-steps  share  most bytes  steps  line  in      write
           2,200  99.5%       1,100      2     7  handle  cache.x = a

    """
}

test "every skipped write counts, even a repeat, and ties decide which are skipped" {
  input = """
    call main
      old = new 1
      call work old
        kept = new 10
        global.kept = kept
        tmp = new 100
        tmp.x = kept
        tmp.x = kept
        tmp.up = global
        old.x = kept
        late = new 1000
        old.y = late
        late.back = old
      return
    return
    """
  expect output("--skip-older", input) == """
    15 steps, 4 objects, 4 merges skipped

    Bytes at the end
      freed            1,101   99.1%
      live                10    0.9%
      needlessly kept      0    0.0%
      allocated        1,111  100.0%

    Most bytes held at once
      exact collection  1,111  after step 11
      contaminated      1,111  after step 11  1.00x as much

    Garbage waited, in byte-steps
      for its own call to return  0
      because of writes           0

    No write kept any bytes waiting.

    """
}

test "a skip compares the groups' ties, whichever call makes the write" {
  input = """
    call main
      state = new 8
      call handle state
        a = new 100
        b = new 200
        a.next = b
        call link child=b parent=state
          child.up = parent
        return
      return
      state = state
    """
  expect output("--skip-older", input) == """
    11 steps, 3 objects, 1 call still running, 1 merge skipped

    Bytes at the end
      freed            300   97.4%
      live               8    2.6%
      needlessly kept    0    0.0%
      allocated        308  100.0%

    Most bytes held at once
      exact collection  308  after step 5
      contaminated      308  after step 5  1.00x as much

    Garbage waited, in byte-steps
      for its own call to return  0
      because of writes           0

    No write kept any bytes waiting.

    """
}

test "with --skip-older, the contaminated row and the heap that needs no marking follow the option" {
  input = """
    call handle
      log = new 100
      log.up = global
      tmp = new 900
    return
    call handle
      log = new 100
      log.up = global
      tmp = new 900
    return
    call handle
      log = new 100
      log.up = global
      tmp = new 900
    return
    call handle
      log = new 100
      log.up = global
      tmp = new 900
    return
    """
  expect output("--heap 1200 --skip-older", input) == """
    20 steps, 8 objects, 4 merges skipped

    Bytes at the end
      freed            4,000  100.0%
      live                 0    0.0%
      needlessly kept      0    0.0%
      allocated        4,000  100.0%

    Most bytes held at once
      exact collection  1,000  after step 4
      contaminated      1,000  after step 4  1.00x as much

    Marking in a heap of 1,200 bytes
                     collections  marked  most marked  collected  shortest gap
      contaminated             0       0            0          0
      tracing alone            3   3,000        1,000      3,000             5
      No marking is needed in a heap of 1,000 bytes or more.

    Garbage waited, in byte-steps
      for its own call to return  0
      because of writes           0

    No write kept any bytes waiting.

    """
}

test "with --skip-older, memory runs out just as it does without" {
  input = """
    call main
      cfg = new 60
      call handle cfg
        req = new 50
        req.cfg = cfg
      return
    """
  stderr = "gba: line 4: out of memory: 110 bytes are live, and the trace needs a heap of 110\n"
  expect gba("--skip-older --heap 100", input) == CommandResult { exit_code: 4, stderr }
}

test "with --skip-older, a return passes on an own call by the usual rule" {
  input = """
    call outer
      cfg = new 5
      r = call first cfg
        box = call make cfg
          box = new 16
          item = new 100
          box.item = item
          item.cfg = cfg
        return box
        item = box.item
      return item
      r = call put
        page = new 2000
        global.page = page
      return
      p = call get
        page = global.page
      return page
      global.page = null
      p = null
    return
    """
  expect output("--skip-older", input) == """
    21 steps, 4 objects, 1 merge skipped

    Bytes at the end
      freed              121    5.7%
      live                 0    0.0%
      needlessly kept  2,000   94.3%
      allocated        2,121  100.0%

    Most bytes held at once
      exact collection  2,105  after step 13
      contaminated      2,121  after step 13  1.01x as much

    Garbage waited, in byte-steps
      for its own call to return    600  12.6%
      because of writes           4,160  87.4%

    Writes that kept the most bytes waiting longest
      byte-steps  share  most bytes  steps  line  in    write
           4,000  84.0%       2,000      2    14  put   global.page = page
             160   3.4%          16     10     7  make  box.item = item

    """
}

test "the count of skipped merges has commas, and --skip-older takes no value" {
  input = "call f\na = new 1\n" + "a.x = global\n".repeat(1200)
  expect output("--skip-older", input).lines()[0]
    == "1,202 steps, 1 object, 1 call still running, 1,200 merges skipped"
  expect output("--skip-older", "").lines()[0] == "0 steps, 0 objects, 0 merges skipped"
  expect gba("--skip-older trace", files: [("trace", input)]).exit_code == 0
  expect gba("--skip-older=yes trace", files: [("trace", input)]).exit_code == 2
}

test "every object is freed, and every write merges, when the model says" (seed: u64, length: u8) {
  run = random_run(seed, length, skips_older: true)
  expect_same_history(run)
  expect_same_blame(run)
}

test "with --skip-older, the report and the timeline match the model's" (seed: u64, length: u8) {
  run = random_run(seed, length, skips_older: true)
  expect printed_rows(run, "--timeline") == model_report.timeline(run)
  expect printed_rows(run) == model_report.report(run, by_site: false, top: 10)
  expect printed_rows(run, "--by site --top 2") == model_report.report(run, by_site: true, top: 2)
}

test "with --skip-older in a heap, they match the model's too" (seed: u64, length: u8, spare: u8) {
  run = tight_run(seed, length, spare, skips_older: true)
  expect printed_rows(run, "--timeline") == model_report.timeline(run)
  expect printed_rows(run) == model_report.report(run, by_site: false, top: 10)
}

// This doesn't rely on the model's rules for skipping, or for merging late.
test "skipping changes no live or allocated bytes, and never holds more" (seed: u64, length: u8) {
  lines = random_run(seed, length, skips_older: true).lines
  plain = ledger.balances(history_of(lines))
  skipping = ledger.balances(history_of(lines, skips_older: true))
  expect skipping.size == plain.size
  for step, balance in skipping {
    expect balance.live == plain[step].live and balance.allocated == plain[step].allocated
    expect 0 <= balance.kept <= plain[step].kept
  }
}
