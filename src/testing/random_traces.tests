// Makes up traces that have no mistakes, and runs them on the model.
import random
import ./model { Model }

// A statement that may be written next. Its size or its function is only drawn then.
type Statement =
  | allocate(variable: Text)
  | assign(variable: Text, value: Text)
  | load(variable: Text, holder: Text, field: Text)
  | store(holder: Text, field: Text, value: Text)
  | call(destination: Text?, a: Text, b: Text)
  | leave(value: Text)

type Author {
  model: Model,  // It has run the trace so far, and so knows what each variable holds.
  rng: random.Rng,
  planned: List<Statement> = [],
  is_plan_long: Bool = false,
}

// Makes up a trace of this many steps, and returns the model that has run it with no heap limit.
// With `skips_older`, the trace also has the shapes that lead to late merges.
pub fn random_run(
  seed: u64,
  length: Int,
  skips_older: Bool = false,
  has_buffers: Bool = false,
) -> Model {
  var author = Author { model: Model(skips_older: skips_older), rng: random.new(seed) }
  idiom_percent = 15 * author.rng.below(3)
  while author.model.lines.size < length {
    if skips_older and author.planned.is_empty() and author.rng.below(8) == 0 {
      if author.rng.below(3) == 0 { author.plan_rivals() } else { author.plan_escape() }
    }

    buffer = if has_buffers { author.buffer_statement() } else { none }
    statement = buffer else author.next_statement(idiom_percent)
    if author.spell(statement) is some(line) { author.model.run(line) }
  }

  author.model
}

// Runs a random trace in a heap that has `spare` bytes more than the smallest that it fits in.
pub fn tight_run(seed: u64, length: Int, spare: Int, skips_older: Bool = false) -> Model {
  // Buffers bring collections early, but a heap with room for one dwarfs the ordinary objects. So
  // one run in four has none, and tries a heap that those alone fill.
  has_buffers = seed % 4 != 0
  unlimited = random_run(seed, length, skips_older, has_buffers)
  model.replay(unlimited.lines, max(unlimited.exact_peak(), 1) + spare, skips_older)
}

// Chance may interrupt an idiom, or less often a long plan. A run whose `idiom_percent` is 0 has no
// idioms.
fn Author.next_statement(edit self, idiom_percent: Int) -> Statement {
  if @planned.is_empty() and @rng.below(100) < idiom_percent { @planned = @random_idiom() }
  odds = if @is_plan_long { 50 } else { 10 }
  if @planned.is_empty() or @rng.below(odds) == 0 { return @random_statement() }
  if @planned.size == 1 { @is_plan_long = false }
  @planned.remove(0)
}

fn Author.random_statement(edit self) -> Statement {
  variable = @pick(["a", "b", "c", "d"])
  field = @pick(["x", "y"])
  (first, second) = (@operand(), @operand())
  match @rng.below(16) {
    0..=4 => :allocate(variable)
    5 => :assign(variable, first)
    6 => :load(variable, first, field)
    7..=11 => :store(first, field, second)
    12..=13 => :call(if @rng.below(2) == 0 { some(variable) } else { none }, first, second)
    else => :leave(first)
  }
}

// Returns statements that real programs run together, and that chance seldom puts in a row.
fn Author.random_idiom(edit self) -> List<Statement> {
  (cache, field) = (@operand(), @pick(["x", "y"]))
  put: List<Statement> = [
    :call(none, cache, "null"),
    :allocate("b"),
    :store("a", field, "b"),
    :leave("null"),
  ]
  put_and_return = put[..3] + [Statement.leave("b")]
  get: List<Statement> = [:call("c", cache, "null"), :load("b", "a", field), :leave("b")]
  nested_get: List<Statement> = [
    :call("c", cache, "null"),
    :call("c", "a", "null"),
    :load("b", "a", field),
    :leave("b"),
    :leave("c"),
  ]
  unbox: List<Statement> = [
    :call("c", "null", "null"),
    :call("c", "null", "null"),
    :allocate("c"),
    :allocate("b"),
    :store("c", field, "b"),
    :leave("c"),
    :load("b", "c", field),
    :leave("b"),
  ]
  evict: List<Statement> = [:assign("c", "null"), :store(cache, field, "null")]
  match @rng.below(6) {
    0 => put
    1 => get + evict
    2 => put + get + evict
    3 => put + nested_get + evict
    4 => put_and_return + evict
    else => unbox + evict
  }
}

// Each of some nested calls points a new object at its caller's, and the last one is stored in `a`.
// So the chain outlasts those calls, unless it's cut as they return. Chance all but never does
// this.
fn Author.plan_escape(edit self) {
  (cache, calls) = (if @rng.below(2) == 0 { "global" } else { @operand() }, 1 + @rng.below(3))
  @planned = [:call(none, cache, "null"), :allocate("b")]
  for _ in 0..calls {
    destination = @pick(["b", "d"])
    @planned.append([:call(destination, "a", "b"), :allocate("c"), :store("c", "x", "b")])
    if @rng.below(4) == 0 {
      @planned.append([
        :store("c", "x", @pick(["b", "null", "global", "c"])),
        :store("c", "x", "b"),
      ])
    }

    @planned.push(:assign("b", "c"))
  }

  @planned.push(:store("a", "y", "c"))
  for _ in 0..=calls {
    match @rng.below(8) {
      0 => @planned.push(:store("a", "y", "null"))
      1 => @planned.append([:load("d", "a", "y"), :store("d", "x", @pick(["null", "b", "d"]))])
      2 => @planned.append([:allocate("d"), :store("d", "y", "b")])
      else => {}
    }

    @planned.push(:leave(@pick(["null", "null", "b"])))
  }
}

// Each of some nested calls has a box `a` that points at its caller's. In the last, several holders
// point at one object or at each other, and some are stored in older boxes. As the calls return,
// some holders and boxes move on to older calls.
fn Author.plan_rivals(edit self) {
  calls = 2 + @rng.below(2)
  (@planned, @is_plan_long) = ([:assign("a", "global")], true)
  for _ in 0..calls {
    @planned.append([:call("c", "null", "a"), :allocate("a"), :store("a", "x", "b")])
  }

  @planned.append([:allocate("c"), :assign("d", "c")])
  for field in ["p", "q", "r", "s"] {
    is_stored = @rng.below(3) > 0
    destination = if is_stored { "b" } else { "c" }
    @planned.append([:call(destination, "a", @pick(["c", "d"])), :allocate("c")])
    @planned.push(:store("c", "x", "b"))
    if is_stored {
      for _ in 0..1 + @rng.below(2) { @planned.push(:load("a", "a", "x")) }
      @planned.push(:store("a", field, "c"))
    }

    @planned.push(:leave("c"))
  }

  for _ in 0..calls {
    @planned.push(:leave(@pick(["null", "c", "c"])))
    if @rng.below(2) == 0 { @planned.push(:store("global", "z", "a")) }
  }
}

// Now and then, allocates a large buffer and drops it at once. Without those, a trace's live bytes
// peak late, and even the smallest heap seldom collects before then.
fn Author.buffer_statement(edit self) -> Statement? {
  if @has_object("buffer") { return :assign("buffer", "null") }
  if @planned.is_empty() and @rng.below(30) == 0 {
    // The second buffer forces a collection, which takes half of a group before its call returns.
    @planned = [
      :call(none, "null", "null"),
      :allocate("a"),
      :allocate("b"),
      :store("b", "x", "a"),
      :assign("b", "null"),
      :allocate("buffer"),
      :allocate("buffer"),
      :leave("null"),
    ]
  }

  if @rng.below(15) == 0 { :allocate("buffer") } else { none }
}

// Returns the spelling of an operand. Most are variables.
fn Author.operand(edit self) -> Text {
  variables = @model.variables()
  if @rng.below(20) == 0 { return "global" }
  if variables.is_empty() or @rng.below(10) == 0 { return "null" }
  variables[@rng.below(variables.size)]
}

fn Author.pick(edit self, names: [Str]) -> Text { names[@rng.below(names.size)] }

// Returns the statement's line, or none if it would be a mistake.
fn Author.spell(edit self, statement: Statement) -> Text? {
  match statement {
    :allocate(variable) => {
      bytes = @rng.below(100) + if variable == "buffer" { 2000 } else { 0 }
      "{variable} = new {bytes}"
    }
    :assign(variable, value) if @is_set(value) => "{variable} = {value}"
    :load(variable, holder, field) if @has_object(holder) => "{variable} = {holder}.{field}"
    :store(holder, field, value) if @has_object(holder) and @is_set(value) =>
      "{holder}.{field} = {value}"
    :call(destination, a, b) if @is_set(a) and @is_set(b) => {
      prefix = if destination is some(name) { "{name} = " } else { "" }
      "{prefix}call {@pick(["f", "g"])} a={a} b={b}"
    }
    :leave(value) if @model.depth() > 0 and @is_set(value) => "return {value}"
    else => none
  }
}

fn Author.is_set(self, operand: Str) -> Bool {
  operand == "null" or operand == "global" or @model.variables().has(operand)
}

fn Author.has_object(self, operand: Str) -> Bool {
  @is_set(operand) and @model.value_of(operand) is not none
}
