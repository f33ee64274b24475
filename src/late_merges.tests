// With `--skip-older`: which skipped writes merge late, and what the report says of them.
import server/scenarios
import ./history { History }
import ./skipping { Outcome, outcome }
import ./testing/command { output, output_rows, printed_rows }
import ./testing/histories { expect_same_blame, expect_same_history, history_of }
import ./testing/random_traces { random_run }
import ./testing/situations { Choice, Fate, reached_by }

with scenarios

// `req` points at `cfg` on line 5, and then joins a group that's older than `cfg`'s.
const escape = "call main; cfg = new 10; call handle cfg; req = new 100; req.cfg = cfg; "
  + "global.last = req; return"

// Two skipped writes point at `cfg`. One's holder ends up in `global`, and the other's in `big`.
const two_holders = """
  call main
    big = new 1000000
    call setup big
      cfg = new 10
      call handle big cfg
        a = new 1
        a.cfg = cfg
        global.last = a
        b = new 1
        b.cfg = cfg
        big.b = b
      return
    return
  return

  """

test "a skipped write merges late, rather than let a return free what's reachable" {
  expect outcome("{escape}; return") == Outcome { skipped: 1, merged_lines: [5, 6], freed: [0, 0] }
  expect outcome("{escape}; return; req = global.last; cfg = req.cfg; cfg.x = req").freed == [0, 0]
}

test "a skip stands if its holder dies or its field changes in time" {
  (rest, freed_at) = each(
    ("global.last = null; return", 9),
    ("req = global.last; global.last = null; return", 10),
    ("req = global.last; req.cfg = null; return", 10),
    ("req = global.last; req.cfg = req; return", 10),
    ("a = null", 0),
  )

  expect outcome("{escape}; {rest}")
    == Outcome { skipped: 1, merged_lines: [6], freed: [freed_at, 0] }
}

test "a holder that dies as the return sets its caller's variable needs no merge" {
  expect outcome(
    "box = new 1; box = call main box; cfg = new 1; call handle cfg box; req = new 1; "
      + "req.cfg = cfg; box.req = req; return; return"
  ) == Outcome { skipped: 1, merged_lines: [7], freed: [0, 9, 0] }
}

test "a target that's returned needs no merge until the next return" {
  expect outcome("call outer; {escape}; return cfg").merged_lines == [7]
  expect outcome("call outer; {escape}; return cfg; return").merged_lines == [6, 7]
  expect outcome("call outer; {escape}; return cfg; global.last = null; return")
    == Outcome { skipped: 1, merged_lines: [7], freed: [11, 0] }
}

test "of two writes to one field, only the one that's still there merges late" {
  expect outcome(
    "call f; a = new 1; b = new 1; call g a b; c = new 1; c.x = a; c.x = b; global.c = c; return; "
      + "return"
  ) == Outcome { skipped: 2, merged_lines: [7, 8], freed: [10, 0, 0] }
}

test "of two writes of one object, the first merges late unless the field changed in between" {
  (between, skipped, line) =
    each(("c.y = null", 2, 5), ("c.x = null", 2, 7), ("c.x = c", 2, 7), ("c.x = global", 3, 7))

  expect outcome(
    "call f; a = new 1; call g a; c = new 1; c.x = a; {between}; c.x = a; global.c = c; return; return"
  ) == Outcome { skipped, merged_lines: [line, 8], freed: [0, 0] }
}

test "a chain of skipped writes is kept, whether its groups have one call or several" {
  expect outcome(
    "call f; a = new 1; call g a; b = new 1; b.x = a; call h b; c = new 1; c.x = b; global.c = c; "
      + "return; return; return"
  ) == Outcome { skipped: 2, merged_lines: [5, 8, 9], freed: [0, 0, 0] }
  expect outcome(
    "call f; a = new 1; b = call g a; b = new 1; b.x = a; return b; call h b; c = new 1; c.x = b; "
      + "global.c = c; return; return"
  ) == Outcome { skipped: 2, merged_lines: [5, 9, 10], freed: [0, 0, 0] }
}

test "a late merge keeps its target only as long as its holder" {
  expect outcome(
    "call outer; box = new 1; call main box; cfg = new 1; call handle cfg box; req = new 1; "
      + "req.cfg = cfg; box.req = req; return; return; return"
  ) == Outcome { skipped: 1, merged_lines: [7, 8], freed: [11, 11, 11] }
}

test "of several writes between two groups, the earliest that still threatens merges late" {
  start =
    "call f; a = new 1; b = new 1; a.x = b; call g a b; c = new 1; d = new 1; c.d = d; d.x = a; "
      + "c.x = b; c.y = a; global.c = c; return; c = global.c"
  (lapse, line) =
    each(("a = a; a = a", 9), ("c.d = null; a = a", 10), ("c.d = null; c.x = null", 11))

  expect outcome("{start}; {lapse}; return")
    == Outcome { skipped: 3, merged_lines: [4, 8, line, 12], freed: [0, 0, 0, 0] }
}

test "a write that had to merge late still counts as skipped, and can be blamed" {
  input = """
    call main
      cfg = new 10
      call handle cfg
        req = new 100
        req.cfg = cfg
        global.last = req
      return
    return
    req = global.last
    req.cfg = null
    """
  rows = output_rows("--skip-older", input)
  expect rows[..5] == [
    "10 steps, 2 objects, 1 merge skipped, 1 merged late",
    "Bytes at the end",
    "freed 0 0.0%",
    "live 100 90.9%",
    "needlessly kept 10 9.1%",
  ]
  expect rows.last() == "10 100.0% 10 1 5 handle req.cfg = cfg"
}

test "the first line says how many writes merged late" {
  input = """
    call main
      cfg = new 10
      call handle cfg
        req = new 100
        req.cfg = cfg
        global.last = req
      return
    return
    call idle
    """
  expect output("--skip-older", input) == """
    9 steps, 2 objects, 1 call still running, 1 merge skipped, 1 merged late

    Bytes at the end
      freed              0    0.0%
      live             110  100.0%
      needlessly kept    0    0.0%
      allocated        110  100.0%

    Most bytes held at once
      exact collection  110  after step 4
      contaminated      110  after step 4  1.00x as much

    Garbage waited, in byte-steps
      for its own call to return  0
      because of writes           0

    No write kept any bytes waiting.

    """
}

test "the count of late merges has commas, and the timeline leaves it out" {
  input = "call main\ncfg = new 1\ncall handle cfg\nr = new 1\nr.cfg = cfg\nglobal.r = r\nreturn\nreturn\n"
  expect output("--skip-older", input.repeat(1200)).lines()[0]
    == "9,600 steps, 2,400 objects, 1,200 merges skipped, 1,200 merged late"
  expect output("--skip-older --timeline", input) == output("--timeline", input)
}

test "a write whose target another merge keeps stays skipped, in either order" {
  reordered = """
    call main
      big = new 1000000
      call setup big
        cfg = new 10
        call handle big cfg
          b = new 1
          b.cfg = cfg
          big.b = b
          a = new 1
          a.cfg = cfg
          global.last = a
        return
      return
    return
    """
  stdout = """
    14 steps, 4 objects, 2 merges skipped, 1 merged late

    Bytes at the end
      freed            1,000,001  100.0%
      live                    11    0.0%
      needlessly kept          0    0.0%
      allocated        1,000,012  100.0%

    Most bytes held at once
      exact collection  1,000,012  after step 9
      contaminated      1,000,012  after step 9  1.00x as much

    Garbage waited, in byte-steps
      for its own call to return  0
      because of writes           0

    No write kept any bytes waiting.

    """
  expect output("--skip-older", two_holders) == stdout
  expect output("--skip-older", reordered) == stdout
}

test "writes that stay skipped spare a heap its collections" {
  expect output("--skip-older --heap 1100000", two_holders.repeat(3)) == """
    42 steps, 12 objects, 6 merges skipped, 3 merged late

    Bytes at the end
      freed            3,000,003  100.0%
      live                    11    0.0%
      needlessly kept         22    0.0%
      allocated        3,000,036  100.0%

    Most bytes held at once
      exact collection  1,000,022  after step 20
      contaminated      1,000,034  after step 37  1.00x as much

    Marking in a heap of 1,100,000 bytes
                     collections     marked  most marked  collected  shortest gap
      contaminated             0          0            0          0
      tracing alone            2  2,000,022    1,000,011  2,000,013            14
      No marking is needed in a heap of 1,000,034 bytes or more.

    Garbage waited, in byte-steps
      for its own call to return    0    0.0%
      because of writes           308  100.0%

    Writes that kept the most bytes waiting longest
      byte-steps  share  most bytes  steps  line  in      write
             231  75.0%          11     21     8  handle  global.last = a
              77  25.0%          11      7    22  handle  global.last = a

    """
}

test "a late merge gives its target's own skipped writes an older holder" {
  input = """
    call main
      big = new 1000
      call setup big
        q = new 10
        p = call make q
          p = new 20
          p.q = q
        return p
        call handle big p q
          b = new 1
          b.q = q
          big.b = b
          a = new 2
          a.p = p
          global.last = a
        return
      return
    return
    """
  expect output("--skip-older", input) == """
    18 steps, 5 objects, 3 merges skipped, 2 merged late

    Bytes at the end
      freed            1,001   96.9%
      live                32    3.1%
      needlessly kept      0    0.0%
      allocated        1,033  100.0%

    Most bytes held at once
      exact collection  1,033  after step 13
      contaminated      1,033  after step 13  1.00x as much

    Garbage waited, in byte-steps
      for its own call to return  0
      because of writes           0

    No write kept any bytes waiting.

    """
}

test "a returned holder counts as tied to the caller, and a tie goes to the earliest" {
  input = """
    call main
      box = new 1
      r = call setup box
        cfg = new 10
        r = call handle box cfg
          r = new 100
          r.cfg = cfg
          h = new 1000
          h.cfg = cfg
          box.h = h
        return r
      return r
      global.r = r
    return
    """
  expect output("--skip-older", input) == """
    14 steps, 4 objects, 2 merges skipped, 1 merged late

    Bytes at the end
      freed            1,001   90.1%
      live               110    9.9%
      needlessly kept      0    0.0%
      allocated        1,111  100.0%

    Most bytes held at once
      exact collection  1,111  after step 8
      contaminated      1,111  after step 8  1.00x as much

    Garbage waited, in byte-steps
      for its own call to return  0
      because of writes           0

    No write kept any bytes waiting.

    """
}

test "a write that stayed skipped may merge at a later return" {
  input = """
    call main
      box = new 1
      b = call setup box
        cfg = new 10
        call handle box cfg
          a = new 100
          a.cfg = cfg
          box.a = a
        return
        b = call make cfg
          b = new 1000
          b.cfg = cfg
        return b
      return b
      global.b = b
    return
    """
  expect output("--skip-older", input) == """
    16 steps, 4 objects, 2 merges skipped, 2 merged late

    Bytes at the end
      freed                0    0.0%
      live             1,010   90.9%
      needlessly kept    101    9.1%
      allocated        1,111  100.0%

    Most bytes held at once
      exact collection  1,111  after step 11
      contaminated      1,111  after step 11  1.00x as much

    Garbage waited, in byte-steps
      for its own call to return    0    0.0%
      because of writes           101  100.0%

    Writes that kept the most bytes waiting longest
      byte-steps   share  most bytes  steps  line  in      write
             101  100.0%         101      1     7  handle  a.cfg = cfg

    """
}

test "a repeated write takes no blame from the first, unless the field changed in between" {
  input = """
    call main
      cfg = new 10
      opt = new 20
      call handle cfg opt
        req = new 100
        req.cfg = cfg
        req.cfg = cfg
        req.opt = opt
        req.opt = null
        req.opt = opt
        global.last = req
      return
    return
    req = global.last
    req.cfg = null
    req.opt = null
    """
  expect output("--skip-older", input) == """
    16 steps, 3 objects, 4 merges skipped, 2 merged late

    Bytes at the end
      freed              0    0.0%
      live             100   76.9%
      needlessly kept   30   23.1%
      allocated        130  100.0%

    Most bytes held at once
      exact collection  130  after step 5
      contaminated      130  after step 5  1.00x as much

    Garbage waited, in byte-steps
      for its own call to return   0    0.0%
      because of writes           40  100.0%

    Writes that kept the most bytes waiting longest
      byte-steps  share  most bytes  steps  line  in      write
              20  50.0%          10      2     6  handle  req.cfg = cfg
              20  50.0%          20      1    10  handle  req.opt = opt

    """
}

// A runtime that never marks would merge `d.cfg = cfg` too, then skip `big.cfg = cfg`, and keep 3.
test "no write merges late for a holder that's garbage, even if that would keep less" {
  input = """
    call outer
      box = new 1
      call main box
        cfg = new 10
        call handle box cfg
          d = new 1
          d.cfg = cfg
          global.d = d
          global.d = null
          a = new 1
          a.cfg = cfg
          box.a = a
        return
      return
      a = box.a
      cfg = a.cfg
      big = new 1000000
      big.cfg = cfg
      global.cfg = cfg
    return
    """
  expect output("--skip-older", input) == """
    20 steps, 5 objects, 2 merges skipped, 1 merged late

    Bytes at the end
      freed                    0    0.0%
      live                    10    0.0%
      needlessly kept  1,000,003  100.0%
      allocated        1,000,013  100.0%

    Most bytes held at once
      exact collection  1,000,012  after step 17
      contaminated      1,000,013  after step 17  1.00x as much

    Garbage waited, in byte-steps
      for its own call to return          0    0.0%
      because of writes           1,000,010  100.0%

    Writes that kept the most bytes waiting longest
      byte-steps   share  most bytes  steps  line  in      write
       1,000,000  100.0%   1,000,000      1    18  outer   big.cfg = cfg
               8    0.0%           1      8     8  handle  global.d = d
               2    0.0%           2      1    11  handle  a.cfg = cfg

    """
}

test "a site that merged late is ranked by its write's place in the trace" {
  input = """
    call main
      cfg = new 10
      call handle cfg
        req = new 100
        req.up = global
        req.cfg = cfg
      return
      call handle cfg
        req = new 100
        req.cfg = cfg
        tmp = new 2
        global.tmp = tmp
        global.last = req
      return
    return
    global.tmp = null
    req = global.last
    req = req
    req = req
    req.cfg = null
    """
  expect output("--skip-older --by site", input) == """
    20 steps, 4 objects, 3 merges skipped, 1 merged late

    Bytes at the end
      freed            100   47.2%
      live             100   47.2%
      needlessly kept   12    5.7%
      allocated        212  100.0%

    Most bytes held at once
      exact collection  112  after step 11
      contaminated      112  after step 11  1.00x as much

    Garbage waited, in byte-steps
      for its own call to return   0    0.0%
      because of writes           20  100.0%

    Writes that kept the most bytes waiting longest
      byte-steps  share  most bytes  steps  merges  in      write
              10  50.0%          10      1       1  handle  req.cfg = cfg
              10  50.0%           2      5       1  handle  global.tmp = tmp

    """
}

test "a collection frees the target of a late merge once its field is cleared" {
  input = """
    call main
      cfg = new 10
      call handle cfg
        req = new 100
        req.cfg = cfg
        global.last = req
        tmp = new 5
        tmp.cfg = cfg
      return
    return
    req = global.last
    req.cfg = null
    a = new 15
    """
  expect output("--skip-older --heap 120 --timeline", input) == """
         step      freed       live       kept  allocated  collected  statement
            1          0          0          0          0          0  call main
            2          0         10          0         10          0    cfg = new 10
            3          0         10          0         10          0    call handle cfg
            4          0        110          0        110          0      req = new 100
            5          0        110          0        110          0      req.cfg = cfg
            6          0        110          0        110          0      global.last = req
            7          0        115          0        115          0      tmp = new 5
            8          0        115          0        115          0      tmp.cfg = cfg
            9          5        110          0        115          0    return
           10          5        110          0        115          0  return
           11          5        110          0        115          0  req = global.last
           12          5        100         10        115          0  req.cfg = null
           13         15        115          0        130         10  a = new 15

    """
}

// The model tells this by marking, and not by its rule for merging late.
test "the report warns exactly when skipping alone would free a reachable object" (
  seed: u64,
  length: u8,
) {
  run = random_run(seed, length, skips_older: true)
  expect printed_rows(run)[0].ends_with(" merged late") == reached_by(run).is_skipping_unsafe
}

// This doesn't rely on the model's rule for merging late. A write that stores what's there already
// should be no more than a step that passes.
test "repeating every write changes no lifetime and no link" (seed: u64, length: u8) {
  // Names are numbered as they first appear, so both traces begin with this one.
  var repeating: List<Text> = ["idle = null"], idling: List<Text> = ["idle = null"]
  for line in random_run(seed, length, skips_older: true).lines {
    is_write = line.cut(' ').0.has('.')
    repeating.append([line, if is_write { line } else { "idle = null" }])
    idling.append([line, "idle = null"])
  }

  repeated = history_of(repeating, skips_older: true)
  idle = history_of(idling, skips_older: true)
  expect History { ..repeated, skips: idle.skips } == idle
  expect repeated.skips?.merged_late == idle.skips?.merged_late
}

// The tests against the model can only judge the skips that its traces reach.
test "every fate of a skipped write is in at least a fifth of the model's traces" {
  runs = List.filled_by(200, seed => reached_by(random_run(u64(seed), 100, skips_older: true)))
  reached = Fate.all.map(fate => runs.count(run => run.fates.has(fate)))
  expect reached.filter(count => count < runs.size / 5) == []
}

test "late merges are chosen as the model says, each way in at least a twentieth of its traces" {
  runs = List.filled_by(200, seed => random_run(u64(seed), 200, skips_older: true))
  choices = runs.map(run => reached_by(run).choices)
  reached = Choice.all.map(choice => choices.count(made => made.has(choice)))
  expect reached.filter(count => count < runs.size / 20) == []
  for run in runs {
    expect_same_history(run)
    expect_same_blame(run)
  }
}
