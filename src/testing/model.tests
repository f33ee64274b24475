// A slow, plain version of the whole replay, which calls nothing of the program's. It makes up a
// random trace as it goes. Groups are labels, frames are depths, and it marks after every step.
import random

pub data Object {
  bytes: Int,
  fields: Map<Text, Int?> = Map(),
  group: Int,
  depth: Int,      // of the frame that its group is tied to
  own_depth: Int,  // of its own call, until that returns and it's orphaned
  orphaned: Int? = none,
  died: Int? = none,
  freed: Int? = none,
  is_collected: Bool = false,
  is_freed_by_tracing_alone: Bool = false,
}

pub data Link {
  holder: Size,
  target: Size,
  line: Size,
  function: Text,
  kept: Map<Int, Int> = Map(),  // by step, the bytes that were charged to it
}

// What became of a skipped write whose holder then outlasted its target's call.
pub type Fate = merged_late | overwritten | holder_died | target_returned | target_kept_by_another

// What set a late merge apart from another threat to the same group, or let it come about.
pub type Choice = older_holder | earlier_write | returned_holder | rescued_holder | second_threat

pub data Skip { link: Link, field: Text, is_overwritten: Bool = false, fates: List<Fate> = [] }

pub data Balance { freed: Int, live: Int, kept: Int, allocated: Int }

pub data Collection { step: Int, marked: Int, collected: Int }

pub data Cost { byte_steps: Int, most_bytes: Int, steps: Int }

// Which call an object's own call was when it was returned, and whether that moved its group.
pub type OwnCall = returning | older | ended
pub data Return { object: Int, own_call: OwnCall, moves_group: Bool }

data Frame {
  function: Text,
  variables: Map<Text, Int?>,
  destination: Text? = none,
  received: List<Return> = [],
}

data Value { object: Int? }

type Statement =
  | allocate(variable: Text)
  | assign(variable: Text, value: Text)
  | load(variable: Text, holder: Text, field: Text)
  | store(holder: Text, field: Text, value: Text)
  | call(destination: Text?, a: Text, b: Text)
  | leave(value: Text)

pub type Model {
  pub lines: List<Text> = [],
  pub objects: List<Object>,
  pub links: List<Link> = [],
  pub balances: List<Balance> = [Balance { freed: 0, live: 0, kept: 0, allocated: 0 }],  // by step
  pub own_call_waits: Int = 0,
  // The returns whose objects then died while the caller was still running.
  pub dropped_returns: List<Return> = [],
  seed: u64,
  has_buffers: Bool,
  pub heap_size: Int?,
  pub skips_older: Bool,
  pub skips: List<Skip> = [],
  pub choices: List<Choice> = [],
  // Whether a runtime that never merges late would have freed a reachable object.
  pub is_skipping_unsafe: Bool = false,
  pub collections: List<Collection> = [],
  pub tracing_alone: List<Collection> = [],
  frames: List<Frame>,
  planned: List<Statement> = [],
  is_plan_long: Bool = false,
  rng: random.Rng,
}

// The trace is the same for any heap. If memory runs out, the run
// goes on regardless.
pub fn random_run(
  seed: u64,
  length: Int,
  has_buffers: Bool = false,
  heap_size: Int? = none,
  skips_older: Bool = false,
) -> Model {
  var model = Model {
    seed,
    has_buffers,
    heap_size,
    skips_older,
    objects: [Object { bytes: 0, group: 0, depth: 0, own_depth: 0 }],
    frames: [Frame { function: "(top level)", variables: Map() }],
    rng: random.new(seed),
  }

  idiom_percent = 15 * model.rng.below(3)
  while model.lines.size < length {
    if skips_older and model.planned.is_empty() and model.rng.below(8) == 0 {
      if model.rng.below(3) == 0 { model.plan_rivals() } else { model.plan_escape() }
    }

    buffer = if has_buffers { model.buffer_statement() } else { none }
    statement = buffer else model.next_statement(idiom_percent)
    if model.act(statement) is some(line) {
      model.lines.push(line)
      model.mark()
      if heap_size is some(size) {
        model.collect_if_over(size)
        model.trace_alone_if_over(size)
      }

      model.note_drops()
      model.charge()
      model.count_bytes()
    }
  }

  model
}

// Runs a trace in a heap that has this many bytes more than the smallest that it fits in.
pub fn tight_run(seed: u64, length: Int, spare: Int, skips_older: Bool = false) -> Model {
  has_buffers = seed % 4 != 0
  smallest = max(random_run(seed, length, has_buffers, none, skips_older).exact_peak(), 1)
  random_run(seed, length, has_buffers, smallest + spare, skips_older)
}

pub fn Model.without_heap(self) -> Model {
  random_run(@seed, @lines.size, @has_buffers, skips_older: @skips_older)
}

pub fn Model.exact_peak(self) -> Int {
  @balances.map(balance => balance.live).max() else panic("there's a balance before step 1")
}

// Returns the links of each write that one function repeats, in the order of their first.
pub fn Model.sites(self) -> List<List<Link>> {
  @links.group_by(link => "{link.function} {@lines[link.line - 1]}").values()
}

pub fn cost_of(links: [Link]) -> Cost {
  var kept = Map<Int, Int>()
  for link in links {
    for step, bytes in link.kept { kept.get_or_insert(step, 0) += bytes }
  }

  Cost {
    byte_steps: kept.values().sum(),
    most_bytes: kept.values().max() else 0,
    steps: kept.count((_, bytes) => bytes > 0),
  }
}

// Counts the skipped writes that joined two groups after all.
pub fn Model.late_merges(self) -> Int {
  @skips.count(skip => @links.any(link => link.line == skip.link.line))
}

pub fn Model.depth(self) -> Int { @frames.size - 1 }

fn Model.step(self) -> Int { @lines.size + 1 }

fn Model.pick(edit self, names: [Str]) -> Text { names[@rng.below(names.size)] }

fn Model.set(edit self, name: Str, object: Int?) { @frames[@depth()].variables[name] = object }

// Returns the spelling of an operand. Most are variables.
fn Model.operand(edit self) -> Text {
  variables = @frames[@depth()].variables.keys()
  if @rng.below(20) == 0 { return "global" }
  if variables.is_empty() or @rng.below(10) == 0 { return "null" }
  variables[@rng.below(variables.size)]
}

fn Model.random_statement(edit self) -> Statement {
  variable = @pick(["a", "b", "c", "d"])
  field = @pick(["x", "y"])
  (first, second) = (@operand(), @operand())
  match @rng.below(16) {
    0..=4 => :allocate(variable)
    5 => :assign(variable, first)
    6 => :load(variable, first, field)
    7..=11 => :store(first, field, second)
    12..=13 => :call(if @rng.below(2) == 0 { some(variable) } else { none }, first, second)
    else => :leave(first)
  }
}

// Returns statements that real programs run together, and that chance seldom puts in a row.
fn Model.random_idiom(edit self) -> List<Statement> {
  (cache, field) = (@operand(), @pick(["x", "y"]))
  put: List<Statement> = [
    :call(none, cache, "null"),
    :allocate("b"),
    :store("a", field, "b"),
    :leave("null"),
  ]
  put_and_return = put[..3] + [Statement.leave("b")]
  get: List<Statement> = [:call("c", cache, "null"), :load("b", "a", field), :leave("b")]
  nested_get: List<Statement> = [
    :call("c", cache, "null"),
    :call("c", "a", "null"),
    :load("b", "a", field),
    :leave("b"),
    :leave("c"),
  ]
  unbox: List<Statement> = [
    :call("c", "null", "null"),
    :call("c", "null", "null"),
    :allocate("c"),
    :allocate("b"),
    :store("c", field, "b"),
    :leave("c"),
    :load("b", "c", field),
    :leave("b"),
  ]
  evict: List<Statement> = [:assign("c", "null"), :store(cache, field, "null")]
  match @rng.below(6) {
    0 => put
    1 => get + evict
    2 => put + get + evict
    3 => put + nested_get + evict
    4 => put_and_return + evict
    else => unbox + evict
  }
}

// Each of some nested calls points a new object at its caller's, and the last one is stored in `a`.
// So the chain outlasts those calls, unless it's cut as they return. Chance all but never does
// this.
fn Model.plan_escape(edit self) {
  (cache, calls) = (if @rng.below(2) == 0 { "global" } else { @operand() }, 1 + @rng.below(3))
  @planned = [:call(none, cache, "null"), :allocate("b")]
  for _ in 0..calls {
    destination = @pick(["b", "d"])
    @planned.append([:call(destination, "a", "b"), :allocate("c"), :store("c", "x", "b")])
    if @rng.below(4) == 0 {
      @planned.append([
        :store("c", "x", @pick(["b", "null", "global", "c"])),
        :store("c", "x", "b"),
      ])
    }

    @planned.push(:assign("b", "c"))
  }

  @planned.push(:store("a", "y", "c"))
  for _ in 0..=calls {
    match @rng.below(8) {
      0 => @planned.push(:store("a", "y", "null"))
      1 => @planned.append([:load("d", "a", "y"), :store("d", "x", @pick(["null", "b", "d"]))])
      2 => @planned.append([:allocate("d"), :store("d", "y", "b")])
      else => {}
    }

    @planned.push(:leave(@pick(["null", "null", "b"])))
  }
}

// Each of some nested calls has a box `a` that points at its caller's. In the last, several holders
// point at one object or at each other, and some are stored in older boxes. As the calls return,
// some holders and boxes move on to older calls.
fn Model.plan_rivals(edit self) {
  calls = 2 + @rng.below(2)
  (@planned, @is_plan_long) = ([:assign("a", "global")], true)
  for _ in 0..calls {
    @planned.append([:call("c", "null", "a"), :allocate("a"), :store("a", "x", "b")])
  }

  @planned.append([:allocate("c"), :assign("d", "c")])
  for field in ["p", "q", "r", "s"] {
    is_stored = @rng.below(3) > 0
    destination = if is_stored { "b" } else { "c" }
    @planned.append([:call(destination, "a", @pick(["c", "d"])), :allocate("c")])
    @planned.push(:store("c", "x", "b"))
    if is_stored {
      for _ in 0..1 + @rng.below(2) { @planned.push(:load("a", "a", "x")) }
      @planned.push(:store("a", field, "c"))
    }

    @planned.push(:leave("c"))
  }

  for _ in 0..calls {
    @planned.push(:leave(@pick(["null", "c", "c"])))
    if @rng.below(2) == 0 { @planned.push(:store("global", "z", "a")) }
  }
}

// Chance may interrupt an idiom, or less often a long plan. A run whose `idiom_percent` is 0 has no
// idioms.
fn Model.next_statement(edit self, idiom_percent: Int) -> Statement {
  if @planned.is_empty() and @rng.below(100) < idiom_percent { @planned = @random_idiom() }
  odds = if @is_plan_long { 50 } else { 10 }
  if @planned.is_empty() or @rng.below(odds) == 0 { return @random_statement() }
  if @planned.size == 1 { @is_plan_long = false }
  @planned.remove(0)
}

// Now and then, allocates a large buffer and drops it at once. Without those, a trace's live bytes
// peak late, and even the smallest heap seldom collects before then.
fn Model.buffer_statement(edit self) -> Statement? {
  if @read("buffer")?.object is not none { return :assign("buffer", "null") }
  if @planned.is_empty() and @rng.below(30) == 0 {
    // The second buffer forces a collection, which takes half of a group before its call returns.
    @planned = [
      :call(none, "null", "null"),
      :allocate("a"),
      :allocate("b"),
      :store("b", "x", "a"),
      :assign("b", "null"),
      :allocate("buffer"),
      :allocate("buffer"),
      :leave("null"),
    ]
  }

  if @rng.below(15) == 0 { :allocate("buffer") } else { none }
}

// Returns what an operand holds, or none if it hasn't been set.
fn Model.read(self, operand: Str) -> Value? {
  if operand == "null" { return Value { object: none } }
  if operand == "global" { return Value { object: 0 } }
  Value { object: try @frames[@depth()].variables.get(operand) }
}

// Carries out a statement and returns its line, or returns none if it would be a mistake.
fn Model.act(edit self, statement: Statement) -> Text? {
  match statement {
    :allocate(variable) => {
      bytes = @rng.below(100) + if variable == "buffer" { 2000 } else { 0 }
      @objects.push(Object { bytes, group: @objects.size, depth: @depth(), own_depth: @depth() })
      @set(variable, @objects.size - 1)
      "{variable} = new {bytes}"
    }
    :assign(variable, value) => {
      @set(variable, (try @read(value)).object)
      "{variable} = {value}"
    }
    :load(variable, holder, field) => {
      @set(variable, @objects[try @read(holder)?.object].fields.get(field) else none)
      "{variable} = {holder}.{field}"
    }
    :store(holder, field, value) => {
      (from, to) = (try @read(holder)?.object, (try @read(value)).object)
      @objects[from].fields[field] = to
      for edit skip in @skips {
        is_same_field = skip.link.holder == from and skip.field == field
        if is_same_field and to != Int(skip.link.target) { skip.is_overwritten = true }
      }

      if to is some(target) { @point(from, field, target) }
      "{holder}.{field} = {value}"
    }
    :call(destination, first, second) => {
      (a, b) = (try @read(first), try @read(second))
      function = @pick(["f", "g"])
      variables: Map<Text, Int?> = Map.of_pairs([("a", a.object), ("b", b.object)])
      @frames.push(Frame { function, variables, destination })
      prefix = if destination is some(name) { "{name} = " } else { "" }
      "{prefix}call {function} a={first} b={second}"
    }
    :leave(value) => {
      if @depth() == 0 { return none }
      @leave((try @read(value)).object)
      "return {value}"
    }
  }
}

fn Model.point(edit self, holder: Int, field: Text, target: Int) {
  link = Link { holder, target, line: @step(), function: @frames[@depth()].function }
  if @skips_older and @objects[target].depth < @objects[holder].depth {
    @skips.push(Skip { link, field })
  } else {
    @merge(link)
  }
}

fn Model.merge(edit self, link: Link) {
  (holder, target) = (link.holder, link.target)
  groups = [@objects[holder].group, @objects[target].group]
  if groups[0] != groups[1] {
    @links.insert(@links.count(other => other.line < link.line), link)
  }

  depth = min(@objects[holder].depth, @objects[target].depth)
  for edit object in @objects {
    if groups.has(object.group) { (object.group, object.depth) = (groups[0], depth) }
  }
}

// The depth of the call that the object's group is tied to, once the value's has gone to the
// caller.
fn Model.depth_after_return(self, object: Int, value: Int?) -> Int {
  is_returned = value is some(index) and @objects[index].group == @objects[object].group
  if is_returned { min(@objects[object].depth, @depth() - 1) } else { @objects[object].depth }
}

fn Model.would_free(self, object: Int, value: Int?) -> Bool {
  @objects[object].freed is none and @depth_after_return(object, value) == @depth()
}

// Merges one write that threatens the coming return, and looks again, until none does.
fn Model.keep_reachable(edit self, value: Int?) {
  depth = @depth()
  var frames = copy @frames[..depth]
  if @frames[depth].destination is some(name) { frames[depth - 1].variables[name] = value }
  marked = @reachable(frames)
  if marked.any(object => @would_free(object, value)) { @is_skipping_unsafe = true }
  @note_fates(value, marked)

  doomed = @objects.map(object => object.depth == depth)
  loop {
    threats = @skips.filter(
      skip => not skip.is_overwritten
        and marked.has(skip.link.holder)
        and @would_free(skip.link.target, value)
    )
    chosen = threats.min_by(skip => (@depth_after_return(skip.link.holder, value), skip.link.line))
      else return
    @note_choice(chosen, threats, value, doomed[chosen.link.holder])
    @merge(chosen.link)
  }
}

fn Model.note_fates(edit self, value: Int?, marked: Set<Int>) {
  for index in 0..@skips.size {
    link = @skips[index].link
    (holder, target) = (@objects[link.holder], @objects[link.target])
    if target.freed is not none or target.depth < @depth() or holder.depth == @depth() { continue }
    if holder.freed is not none { continue }
    if not @would_free(link.target, value) {
      @skips[index].fates.push(:target_returned)
    } else if @skips[index].is_overwritten {
      @skips[index].fates.push(:overwritten)
    } else if not marked.has(link.holder) {
      @skips[index].fates.push(:holder_died)
    }
  }
}

fn Model.note_choice(edit self, chosen: Skip, threats: [Skip], value: Int?, was_doomed: Bool) {
  (holder, target) = (@objects[chosen.link.holder], @objects[chosen.link.target])
  depth = @depth_after_return(chosen.link.holder, value)
  rivals = threats
    .map(skip => skip.link)
    .filter(
      link => @objects[link.target].group == target.group
        and @objects[link.holder].group != holder.group
    )
  for rival in rivals {
    if rival.line < chosen.link.line { @choices.push(:older_holder) }
    if @depth_after_return(rival.holder, value) == depth { @choices.push(:earlier_write) }
    if depth < holder.depth { @choices.push(:returned_holder) }
    if was_doomed and holder.depth < @depth() { @choices.push(:rescued_holder) }
  }

  if chosen.fates.has(:target_kept_by_another) { @choices.push(:second_threat) }
  for edit skip in @skips {
    if skip.link.line == chosen.link.line { skip.fates.push(:merged_late) }
    if rivals.any(rival => rival.line == skip.link.line) {
      skip.fates.push(:target_kept_by_another)
    }
  }
}

fn Model.leave(edit self, value: Int?) {
  (depth, step) = (@depth(), @step())
  if @skips_older { @keep_reachable(value) }
  if value is some(index) { @note_return(index) }
  returned_group = value.map(object => @objects[object].group)
  moves_group = value.map(object => @objects[object].depth) == depth
  for edit object in @objects {
    if object.freed is not none or object.depth < depth { continue }
    if object.group == returned_group { object.depth -= 1 } else { object.freed = step }
  }

  for index, edit object in @objects {
    is_own_call = object.orphaned is none and object.own_depth == depth
    if index == value and (is_own_call or moves_group) {
      (object.own_depth, object.orphaned) = (depth - 1, none)
    } else if is_own_call {
      object.orphaned = step
    }
  }

  frame = @frames.pop() else panic("there's a call to leave")
  if frame.destination is some(name) { @set(name, value) }
}

fn Model.reachable(self, frames: [Frame]) -> Set<Int> {
  var marked = Set<Int>(), pending: List<Int?> = [0]
  for frame in frames { pending.append(frame.variables.values()) }
  while pending.pop() is some(reference) {
    object = reference else continue
    if marked.has(object) { continue }
    marked.add(object)
    pending.append(@objects[object].fields.values())
  }

  marked
}

fn Model.mark(edit self) {
  (marked, step) = (@reachable(@frames), @lines.size)
  for index, edit object in @objects {
    if marked.has(index) and object.freed is not none { panic("a reachable object was freed") }
    if object.died is none and not marked.has(index) { object.died = step }
  }
}

fn Model.bytes_where(self, counts: fn(Object) -> Bool) -> Int {
  @objects.filter(counts).sum(object => object.bytes)
}

fn Model.collect_if_over(edit self, size: Int) {
  if @bytes_where(object => object.freed is none) <= size { return }
  var step = @lines.size, collected = 0
  for edit object in @objects {
    if object.died is not none and object.freed is none {
      (object.freed, object.is_collected) = (step, true)
      collected += object.bytes
    }
  }

  marked = @bytes_where(object => object.died is none)
  @collections.push(Collection { step, marked, collected })
}

// A second runtime, in which no return frees anything.
fn Model.trace_alone_if_over(edit self, size: Int) {
  if @bytes_where(object => not object.is_freed_by_tracing_alone) <= size { return }
  var collected = 0
  for edit object in @objects {
    if object.died is not none and not object.is_freed_by_tracing_alone {
      object.is_freed_by_tracing_alone = true
      collected += object.bytes
    }
  }

  marked = @bytes_where(object => object.died is none)
  @tracing_alone.push(Collection { step: @lines.size, marked, collected })
}

fn Model.note_return(edit self, index: Int) {
  (object, depth) = (@objects[index], @depth())
  own_call: OwnCall = if object.orphaned is not none {
    :ended
  } else if object.own_depth == depth {
    :returning
  } else {
    :older
  }

  received = Return { object: index, own_call, moves_group: object.depth == depth }
  @frames[depth - 1].received.push(received)
}

fn Model.note_drops(edit self) {
  for frame in @frames {
    for received in frame.received {
      if @objects[received.object].died == @lines.size { @dropped_returns.push(received) }
    }
  }
}

fn Model.count_bytes(edit self) {
  freed = @objects.filter(object => object.freed is not none).sum(object => object.bytes)
  live = @objects.filter(object => object.died is none).sum(object => object.bytes)
  kept = @objects
    .filter(object => object.died is not none and object.freed is none)
    .sum(object => object.bytes)
  allocated = @objects.sum(object => object.bytes)
  @balances.push(Balance { freed, live, kept, allocated })
}

fn Object.is_stranded(self) -> Bool { @died is not none and @orphaned is not none }

// Charges one step's wait for each object that's dead and not yet freed.
fn Model.charge(edit self) {
  var charged = Set<Int>()
  for index in 0..@objects.size {
    object = @objects[index]
    if object.died is none or object.freed is not none or charged.has(index) { continue }
    if not object.is_stranded() {
      @own_call_waits += object.bytes
      continue
    }

    clump = @clump_of(index)
    charged.add_all(clump)

    // An object that was collected is still in its clump, but no longer waits.
    waiting = clump.keys().filter(member => not @objects[member].is_collected)
    bytes = waiting.sum(member => @objects[member].bytes)
    earliest = @links.find_where(link => clump.has(link.holder) != clump.has(link.target))
      else panic("something holds an object that isn't freed")
    @links[earliest].kept.get_or_insert(@lines.size, 0) += bytes
  }
}

fn Model.clump_of(self, start: Int) -> Set<Int> {
  var clump = Set.of([start]), size = 0
  while clump.size > size {
    size = clump.size
    for link in @links {
      for (from, to) in [(link.holder, link.target), (link.target, link.holder)] {
        if clump.has(from) and @objects[to].is_stranded() { clump.add(to) }
      }
    }
  }

  clump
}
