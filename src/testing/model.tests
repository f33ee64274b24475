// A slow, plain version of the whole replay, which calls nothing of the program's. Groups are
// labels, frames are depths, and it marks after every step.

pub data Object {
  bytes: Int,
  fields: Map<Text, Int?> = Map(),
  group: Int,
  depth: Int,      // of the frame that its group is tied to
  own_depth: Int,  // of its own call, until that returns and it's orphaned
  orphaned: Int? = none,
  died: Int? = none,
  freed: Int? = none,
  is_collected: Bool = false,
  is_freed_by_tracing_alone: Bool = false,
}

pub data Link {
  holder: Size,
  target: Size,
  line: Size,
  function: Text,
  kept: Map<Int, Int> = Map(),  // by step, the bytes that were charged to it
}

pub data Skip { link: Link, field: Text, is_overwritten: Bool = false }

pub data Balance { freed: Int, live: Int, kept: Int, allocated: Int }

pub data Collection { step: Int, marked: Int, collected: Int }

pub data Cost { byte_steps: Int, most_bytes: Int, steps: Int }

data Frame { function: Text, variables: Map<Text, Int?>, destination: Text? = none }

pub type Model {
  pub heap_size: Int?,
  pub skips_older: Bool,
  pub lines: List<Text> = [],
  pub objects: List<Object>,
  frames: List<Frame>,
  pub links: List<Link> = [],  // in the trace's order
  pub skips: List<Skip> = [],
  pub balances: List<Balance> = [Balance { freed: 0, live: 0, kept: 0, allocated: 0 }],  // by step
  pub own_call_waits: Int = 0,
  pub collections: List<Collection> = [],
  pub tracing_alone: List<Collection> = [],
}

pub fn Model.new(heap_size: Int? = none, skips_older: Bool = false) -> Model {
  Model {
    heap_size,
    skips_older,
    objects: [Object { bytes: 0, group: 0, depth: 0, own_depth: 0 }],  // the one behind `global`
    frames: [Frame { function: "(top level)", variables: Map() }],
  }
}

pub fn replay(lines: [Text], heap_size: Int? = none, skips_older: Bool = false) -> Model {
  var model = Model(heap_size, skips_older)
  for line in lines { model.run(line) }
  model
}

// Runs one step. The line has to be a statement with no mistake, spaced as README.md's are. If
// memory runs out, the run goes on regardless.
pub fn Model.run(edit self, line: Str) {
  @lines.push(line)
  @act(line.words().list())
  @mark()
  if @heap_size is some(size) {
    @collect_if_over(size)
    @trace_alone_if_over(size)
  }

  @charge()
  @count_bytes()
}

pub fn Model.depth(self) -> Int { @frames.size - 1 }

fn Model.step(self) -> Int { @lines.size }

// The names of the current call's variables.
pub fn Model.variables(self) -> List<Text> { @frames[@depth()].variables.keys() }

pub fn Model.value_of(self, operand: Str) -> Int? {
  if operand == "null" { return none }
  if operand == "global" { return 0 }
  @frames[@depth()].variables.get(operand) else panic("the variable has been set")
}

fn Model.object_in(self, holder: Str) -> Int { @value_of(holder) else panic("it isn't null") }

fn Model.set(edit self, name: Str, object: Int?) { @frames[@depth()].variables[name] = object }

fn Model.act(edit self, words: [Str]) {
  match words {
    ["call", function, ..] => @call(function, words[2..], none)
    [destination, "=", "call", function, ..] => @call(function, words[4..], "{destination}")
    ["return", value] => @leave(@value_of(value))
    [variable, "=", "new", size] => @allocate(variable, size.to_int() else panic("it's a size"))
    [left, "=", right] => if left.cut('.') is (holder, some(field)) {
      @store(@object_in(holder), field, @value_of(right))
    } else if right.cut('.') is (holder, some(field)) {
      @set(left, @objects[@object_in(holder)].fields.get(field) else none)
    } else {
      @set(left, @value_of(right))
    }
    else => panic("it's a statement")
  }
}

fn Model.allocate(edit self, variable: Str, bytes: Int) {
  @objects.push(Object { bytes, group: @objects.size, depth: @depth(), own_depth: @depth() })
  @set(variable, @objects.size - 1)
}

fn Model.call(edit self, function: Str, arguments: [Str], destination: Text?) {
  var variables = Map<Text, Int?>()
  for argument in arguments {
    (parameter, value) = argument.cut('=')
    variables[parameter] = @value_of(value else parameter)
  }

  @frames.push(Frame { function, variables, destination })
}

fn Model.store(edit self, holder: Int, field: Str, value: Int?) {
  @objects[holder].fields[field] = value
  for edit skip in @skips {
    is_same_field = skip.link.holder == holder and skip.field == field
    if is_same_field and value != Int(skip.link.target) { skip.is_overwritten = true }
  }

  target = value else return
  link = Link { holder, target, line: @step(), function: @frames[@depth()].function }
  if @skips_older and @objects[target].depth < @objects[holder].depth {
    @skips.push(Skip { link, field })
  } else {
    @merge(link)
  }
}

pub fn Model.merge(edit self, link: Link) {
  (holder, target) = (link.holder, link.target)
  groups = [@objects[holder].group, @objects[target].group]
  if groups[0] != groups[1] {
    @links.insert(@links.count(other => other.line < link.line), link)
  }

  depth = min(@objects[holder].depth, @objects[target].depth)
  for edit object in @objects {
    if groups.has(object.group) { (object.group, object.depth) = (groups[0], depth) }
  }
}

fn Model.leave(edit self, value: Int?) {
  (depth, step) = (@depth(), @step())
  while @first_threat(value) is some(threat) { @merge(threat) }

  returned_group = value.map(object => @objects[object].group)
  moves_group = value.map(object => @objects[object].depth) == depth
  for edit object in @objects {
    if object.freed is not none or object.depth < depth { continue }
    if object.group == returned_group { object.depth -= 1 } else { object.freed = step }
  }

  for index, edit object in @objects {
    is_own_call = object.orphaned is none and object.own_depth == depth
    if index == value and (is_own_call or moves_group) {
      (object.own_depth, object.orphaned) = (depth - 1, none)
    } else if is_own_call {
      object.orphaned = step
    }
  }

  frame = @frames.pop() else panic("there's a call to leave")
  if frame.destination is some(name) { @set(name, value) }
}

// The oldest holder comes first, and then the earliest write.
pub fn Model.first_threat(self, value: Int?) -> Link? {
  @threats(value).min_by(link => (@depth_after_return(link.holder, value), link.line))
}

// Returns the skipped writes that threaten a return of this value.
pub fn Model.threats(self, value: Int?) -> List<Link> {
  marked = @reachable_after_return(value)
  @skips
    .filter(skip => not skip.is_overwritten)
    .map(skip => skip.link)
    .filter(link => marked.has(link.holder) and @would_free(link.target, value))
}

// The depth of the call that the object's group is tied to, once the value's has gone to the
// caller.
pub fn Model.depth_after_return(self, object: Int, value: Int?) -> Int {
  is_returned = value is some(index) and @objects[index].group == @objects[object].group
  if is_returned { min(@objects[object].depth, @depth() - 1) } else { @objects[object].depth }
}

pub fn Model.would_free(self, object: Int, value: Int?) -> Bool {
  @objects[object].freed is none and @depth_after_return(object, value) == @depth()
}

pub fn Model.reachable_after_return(self, value: Int?) -> Set<Int> {
  depth = @depth()
  var frames = copy @frames[..depth]
  if @frames[depth].destination is some(name) { frames[depth - 1].variables[name] = value }
  @reachable(frames)
}

fn Model.reachable(self, frames: [Frame]) -> Set<Int> {
  var marked = Set<Int>(), pending: List<Int?> = [0]
  for frame in frames { pending.append(frame.variables.values()) }
  while pending.pop() is some(reference) {
    object = reference else continue
    if marked.has(object) { continue }
    marked.add(object)
    pending.append(@objects[object].fields.values())
  }

  marked
}

fn Model.mark(edit self) {
  (marked, step) = (@reachable(@frames), @step())
  for index, edit object in @objects {
    if marked.has(index) and object.freed is not none { panic("a reachable object was freed") }
    if object.died is none and not marked.has(index) { object.died = step }
  }
}

fn Model.bytes_where(self, counts: fn(Object) -> Bool) -> Int {
  @objects.filter(counts).sum(object => object.bytes)
}

fn Model.collect_if_over(edit self, size: Int) {
  if @bytes_where(object => object.freed is none) <= size { return }
  var step = @step(), collected = 0
  for edit object in @objects {
    if object.died is not none and object.freed is none {
      (object.freed, object.is_collected) = (step, true)
      collected += object.bytes
    }
  }

  marked = @bytes_where(object => object.died is none)
  @collections.push(Collection { step, marked, collected })
}

// A second runtime, in which no return frees anything.
fn Model.trace_alone_if_over(edit self, size: Int) {
  if @bytes_where(object => not object.is_freed_by_tracing_alone) <= size { return }
  var collected = 0
  for edit object in @objects {
    if object.died is not none and not object.is_freed_by_tracing_alone {
      object.is_freed_by_tracing_alone = true
      collected += object.bytes
    }
  }

  marked = @bytes_where(object => object.died is none)
  @tracing_alone.push(Collection { step: @step(), marked, collected })
}

fn Model.count_bytes(edit self) {
  freed = @bytes_where(object => object.freed is not none)
  live = @bytes_where(object => object.died is none)
  kept = @bytes_where(object => object.died is not none and object.freed is none)
  allocated = @objects.sum(object => object.bytes)
  @balances.push(Balance { freed, live, kept, allocated })
}

fn Object.is_stranded(self) -> Bool { @died is not none and @orphaned is not none }

// Charges one step's wait for each object that's dead and not yet freed.
fn Model.charge(edit self) {
  var charged = Set<Int>()
  for index in 0..@objects.size {
    object = @objects[index]
    if object.died is none or object.freed is not none or charged.has(index) { continue }
    if not object.is_stranded() {
      @own_call_waits += object.bytes
      continue
    }

    clump = @clump_of(index)
    charged.add_all(clump)

    // An object that was collected is still in its clump, but no longer waits.
    waiting = clump.keys().filter(member => not @objects[member].is_collected)
    bytes = waiting.sum(member => @objects[member].bytes)
    earliest = @links.find_where(link => clump.has(link.holder) != clump.has(link.target))
      else panic("something holds an object that isn't freed")
    @links[earliest].kept.get_or_insert(@step(), 0) += bytes
  }
}

fn Model.clump_of(self, start: Int) -> Set<Int> {
  var clump = Set.of([start]), size = 0
  while clump.size > size {
    size = clump.size
    for link in @links {
      for (from, to) in [(link.holder, link.target), (link.target, link.holder)] {
        if clump.has(from) and @objects[to].is_stranded() { clump.add(to) }
      }
    }
  }

  clump
}

pub fn Model.exact_peak(self) -> Int {
  @balances.map(balance => balance.live).max() else panic("there's a balance before step 1")
}

// Returns the links of each write that one function repeats, in the order of their first.
pub fn Model.sites(self) -> List<List<Link>> {
  @links.group_by(link => "{link.function} {@lines[link.line - 1]}").values()
}

pub fn cost_of(links: [Link]) -> Cost {
  var kept = Map<Int, Int>()
  for link in links {
    for step, bytes in link.kept { kept.get_or_insert(step, 0) += bytes }
  }

  Cost {
    byte_steps: kept.values().sum(),
    most_bytes: kept.values().max() else 0,
    steps: kept.count((_, bytes) => bytes > 0),
  }
}

// Counts the skipped writes that joined two groups after all.
pub fn Model.late_merges(self) -> Int {
  @skips.count(skip => @links.any(link => link.line == skip.link.line))
}
