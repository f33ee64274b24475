import ./testing/histories { expect_same_blame, history_of }
import ./testing/model

// Returns the line and the byte-steps of each link.
fn charges(text: Str, heap_size: Int? = none) -> List<(Int, i128)> {
  history = history_of(text.lines().map(line => "{line}"), heap_size)
  costs = assign(history, :line).costs
  List.filled_by(costs.size, number => (Int(history.links[number].line), costs[number].byte_steps))
}

test "garbage that waits only for its own call is no write's fault" {
  blame = assign(history_of(["call f", "a = new 10", "a = null", "a = null", "return"]), :line)
  expect blame == Blame { grouping: :line, own_calls: 20, writes: 0, costs: [] }
}

test "a dead structure is charged to the write that ties it down, and not to those inside it" {
  expect charges("""
    call handle
      request = new 10
      body = new 100
      request.body = body
      global.last = request
    return
    global.last = null
    a = null
    """)
    == [(4, 0), (5, 220)]
}

test "scratch that points at a result is charged to that write, and not to the result's" {
  expect charges("""
    call build
      result = new 1
      scratch = new 100
      scratch.owner = result
      global.result = result
    return
    """)
    == [(4, 100), (5, 0)]
}

test "a write within one call is charged when a return drags its garbage along" {
  expect charges("""
    call outer
      call inner
        result = new 1
        scratch = new 100
        scratch.owner = result
      return result
      a = null
    return
    """)
    == [(5, 200)]
}

test "an object that's read back and returned is still charged to the write that cached it" {
  last_return = each("return", "return item")
  expect charges("""
    call put
      item = new 100
      global.cached = item
    return
    call get
      item = global.cached
    {last_return}
    global.cached = null
    a = null
    """)
    == [(3, 200)]
}

test "of two writes that hold the same garbage, the earlier pays while its object stays" {
  expect charges("""
    call outer
      near = new 1
      call inner near
        scratch = new 100
        scratch.near = near
        scratch.far = global
      return
      a = null
    return
    """)
    == [(5, 200), (6, 101)]
}

test "a write that merged nothing isn't charged, though it would be without the one before it" {
  expect charges("call f\na = new 10\na.x = global\na.y = global\nreturn") == [(3, 10)]
  expect charges("call f\na = new 10\n# removed\na.y = global\nreturn") == [(4, 10)]
}

test "a cost can pass what an Int holds" {
  expect charges("call f\na = new {Int.max_value()}\na.x = global\nreturn\na = null\na = null")
    == [(3, i128(Int.max_value()) * 3)]
}

test "an object that was collected is a reason to stay until its own call returns" {
  text = """
    call outer
      near = new 50
      call inner near
        item = new 10
        item.near = near
        global.item = item
      return
      item = global.item
      item.near = null
      near = null
      item = new 45       # A heap of 100 bytes collects `near` here.
      global.item = null
      item = null
    return
    """
  expect charges(text) == [(5, 20), (6, 60)]
  expect charges(text, heap_size: 100) == [(5, 20), (6, 10)]
}

test "each write and site costs what the model says" (seed: u64, length: u8) {
  expect_same_blame(model.random_run(seed, length))
}

test "in a heap, each write and site costs what the model says" (seed: u64, length: u8, spare: u8) {
  expect_same_blame(model.tight_run(seed, length, spare))
}

// This doesn't rely on the model's rule for blame. Giving an object no bytes takes its wait off
// whichever write it was charged to, and cutting a trace short ends every wait there.
test "until it's freed, a byte is charged as it would be with no heap" (seed: u64, length: u8) {
  run = model.tight_run(seed, length, spare: 0)
  (whole, fitted) = (history_of(run.lines), history_of(run.lines, run.heap_size))
  var expected = List.filled(whole.links.size, i128(0))
  for end in Set.of(fitted.lifetimes.map(life => life.freed)) {
    var part = copy whole
    for object, edit life in part.lifetimes {
      life = Lifetime {
        bytes: if fitted.lifetimes[object].freed == end { life.bytes } else { 0 },
        born: min(life.born, end),
        died: min(life.died, end),
        orphaned: min(life.orphaned, end),
        freed: min(life.freed, end),
      }
    }

    for link, cost in assign(part, :line).costs { expected[link] += cost.byte_steps }
  }

  expect assign(fitted, :line).costs.map(cost => cost.byte_steps) == expected
}

// Rewrites each `a = b.field` to go through that many nested getters, or else to idle for as long.
fn with_slow_reads(lines: [Text], depth: Int, uses_getters: Bool) -> List<Text> {
  lines.flat_map(line => {
    (variable, some(value)) = line.cut_text(" = ") else return [line]
    (holder, some(field)) = value.cut('.') else return [line]
    if not uses_getters { return List<Text>.filled(2 * depth, "idle = null") + [line] }

    var steps: List<Text> = ["{variable} = call get from={holder}"]
    steps.grow_by(depth - 1, "item = call get from")
    steps.push("item = from.{field}")
    steps.grow_by(depth, "return item")
    steps
  })
}

// This doesn't rely on the model's rule for own calls, or on the program's.
test "reading a field through getters moves no blame" (seed: u64, length: u8) {
  (lines, depth) = (model.random_run(seed, length).lines, each(1, 3))
  direct = history_of(with_slow_reads(lines, depth, uses_getters: false))
  indirect = history_of(with_slow_reads(lines, depth, uses_getters: true))
  expect assign(indirect, :line) == assign(direct, :line)
  expect assign(indirect, :site) == assign(direct, :site)
}

// The tests against the model can only judge the returns that its traces reach.
test "every kind of return is followed by a drop in at least a fifth of the model's traces" {
  runs = List.filled_by(200, seed => model.random_run(u64(seed), 100))
  kinds: List<(model.OwnCall, Bool)> = [
    (:returning, true),
    (:returning, false),
    (:ended, true),
    (:ended, false),
    (:older, false),
  ]
  for kind in kinds {
    reached = runs.count(
      run => run.dropped_returns.any(dropped => (dropped.own_call, dropped.moves_group) == kind)
    )
    expect reached >= runs.size / 5
  }
}

test "the dearest comes first, ties stay in order, and what cost nothing is left out" {
  expect rank([5, 0, 9, 5, 1].map(byte_steps => Cost { byte_steps })) == [2, 0, 3, 4]
  expect rank([]).is_empty()
}
