// A slow, plain version of the whole replay, which calls nothing of the program's. It makes up a
// random trace as it goes. Groups are labels, frames are depths, and it marks after every step.
import random

pub data Object {
  bytes: Int,
  fields: Map<Text, Int?> = Map(),
  group: Int,
  depth: Int,      // of the frame that its group is tied to
  own_depth: Int,  // of the frame that it would be tied to if there were no writes
  orphaned: Int? = none,
  died: Int? = none,
  freed: Int? = none,
}

pub data Link {
  holder: Size,
  target: Size,
  line: Size,
  function: Text,
  kept: Map<Int, Int> = Map(),  // by step, the bytes that were charged to it
}

pub data Balance { freed: Int, live: Int, kept: Int, allocated: Int }

pub data Cost { byte_steps: Int, most_bytes: Int, steps: Int }

data Frame { function: Text, variables: Map<Text, Int?>, destination: Text? = none }

pub type Model {
  pub lines: List<Text> = [],
  pub objects: List<Object>,
  pub links: List<Link> = [],
  pub balances: List<Balance> = [Balance { freed: 0, live: 0, kept: 0, allocated: 0 }],  // by step
  pub own_call_waits: Int = 0,
  frames: List<Frame>,
  rng: random.Rng,
}

pub fn random_run(seed: u64, length: Int) -> Model {
  var model = Model {
    objects: [Object { bytes: 0, group: 0, depth: 0, own_depth: 0 }],
    frames: [Frame { function: "(top level)", variables: Map() }],
    rng: random.new(seed),
  }

  while model.lines.size < length {
    if model.act() is some(line) {
      model.lines.push(line)
      model.mark()
      model.charge()
      model.count_bytes()
    }
  }

  model
}

// Returns the links of each write that one function repeats, in the order of their first.
pub fn Model.sites(self) -> List<List<Link>> {
  @links.group_by(link => "{link.function} {@lines[link.line - 1]}").values()
}

pub fn cost_of(links: [Link]) -> Cost {
  var kept = Map<Int, Int>()
  for link in links {
    for step, bytes in link.kept { kept.get_or_insert(step, 0) += bytes }
  }

  Cost {
    byte_steps: kept.values().sum(),
    most_bytes: kept.values().max() else 0,
    steps: kept.count((_, bytes) => bytes > 0),
  }
}

fn Model.depth(self) -> Int { @frames.size - 1 }

fn Model.step(self) -> Int { @lines.size + 1 }

fn Model.pick(edit self, names: [Str]) -> Text { names[@rng.below(names.size)] }

fn Model.set(edit self, name: Str, object: Int?) { @frames[@depth()].variables[name] = object }

// Returns the spelling and the value of an operand. Most are variables.
fn Model.operand(edit self) -> (Text, Int?) {
  variables = @frames[@depth()].variables.entry_list()
  if @rng.below(20) == 0 { return ("global", 0) }
  if variables.is_empty() or @rng.below(10) == 0 { return ("null", none) }
  chosen = variables[@rng.below(variables.size)]
  (chosen.key, chosen.value)
}

// Carries out a random statement and returns it, or returns none if it would be a mistake.
fn Model.act(edit self) -> Text? {
  variable = @pick(["a", "b", "c", "d"])
  field = @pick(["x", "y"])
  (first_name, first) = @operand()
  (second_name, second) = @operand()
  match @rng.below(16) {
    0..=4 => {
      bytes = @rng.below(100)
      @objects.push(Object { bytes, group: @objects.size, depth: @depth(), own_depth: @depth() })
      @set(variable, @objects.size - 1)
      "{variable} = new {bytes}"
    }
    5 => {
      @set(variable, first)
      "{variable} = {first_name}"
    }
    6 => {
      @set(variable, @objects[try first].fields.get(field) else none)
      "{variable} = {first_name}.{field}"
    }
    7..=11 => {
      holder = try first
      @objects[holder].fields[field] = second
      if second is some(target) { @merge(holder, target) }
      "{first_name}.{field} = {second_name}"
    }
    12..=13 => {
      destination = if @rng.below(2) == 0 { some(variable) } else { none }
      function = @pick(["f", "g"])
      variables: Map<Text, Int?> = Map.of_pairs([("a", first), ("b", second)])
      @frames.push(Frame { function, variables, destination })
      prefix = if destination is some(name) { "{name} = " } else { "" }
      "{prefix}call {function} a={first_name} b={second_name}"
    }
    else => {
      if @depth() == 0 { return none }
      @leave(first)
      "return {first_name}"
    }
  }
}

fn Model.merge(edit self, holder: Int, target: Int) {
  groups = [@objects[holder].group, @objects[target].group]
  if groups[0] != groups[1] {
    @links.push(Link { holder, target, line: @step(), function: @frames[@depth()].function })
  }

  depth = min(@objects[holder].depth, @objects[target].depth)
  for edit object in @objects {
    if groups.has(object.group) { (object.group, object.depth) = (groups[0], depth) }
  }
}

fn Model.leave(edit self, value: Int?) {
  (depth, step) = (@depth(), @step())
  returned_group = value.map(object => @objects[object].group)
  for edit object in @objects {
    if object.freed is not none or object.depth < depth { continue }
    if object.group == returned_group { object.depth -= 1 } else { object.freed = step }
  }

  for index, edit object in @objects {
    if index == value and (object.orphaned is not none or object.own_depth == depth) {
      (object.own_depth, object.orphaned) = (depth - 1, none)
    } else if object.orphaned is none and object.own_depth == depth {
      object.orphaned = step
    }
  }

  frame = @frames.pop() else panic("there's a call to leave")
  if frame.destination is some(name) { @set(name, value) }
}

fn Model.mark(edit self) {
  var marked = Set<Int>(), pending: List<Int?> = [0]
  for frame in @frames { pending.append(frame.variables.values()) }
  while pending.pop() is some(reference) {
    object = reference else continue
    if marked.has(object) { continue }
    marked.add(object)
    pending.append(@objects[object].fields.values())
  }

  step = @lines.size
  for index, edit object in @objects {
    if object.died is none and not marked.has(index) { object.died = step }
  }
}

fn Model.count_bytes(edit self) {
  freed = @objects.filter(object => object.freed is not none).sum(object => object.bytes)
  live = @objects.filter(object => object.died is none).sum(object => object.bytes)
  kept = @objects
    .filter(object => object.died is not none and object.freed is none)
    .sum(object => object.bytes)
  allocated = @objects.sum(object => object.bytes)
  @balances.push(Balance { freed, live, kept, allocated })
}

fn Object.is_stranded(self) -> Bool { @died is not none and @orphaned is not none }

// Charges one step's wait for each object that's dead and not yet freed.
fn Model.charge(edit self) {
  var charged = Set<Int>()
  for index in 0..@objects.size {
    object = @objects[index]
    if object.died is none or object.freed is not none or charged.has(index) { continue }
    if not object.is_stranded() {
      @own_call_waits += object.bytes
      continue
    }

    clump = @clump_of(index)
    charged.add_all(clump)
    bytes = clump.keys().sum(member => @objects[member].bytes)
    earliest = @links.find_where(link => clump.has(link.holder) != clump.has(link.target))
      else panic("something holds an object that isn't freed")
    @links[earliest].kept.get_or_insert(@lines.size, 0) += bytes
  }
}

fn Model.clump_of(self, start: Int) -> Set<Int> {
  var clump = Set.of([start]), size = 0
  while clump.size > size {
    size = clump.size
    for link in @links {
      for (from, to) in [(link.holder, link.target), (link.target, link.holder)] {
        if clump.has(from) and @objects[to].is_stranded() { clump.add(to) }
      }
    }
  }

  clump
}
