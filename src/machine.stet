// Runs a trace's statements. It keeps the variables and fields, and tells the collector about each
// allocation, write, call and return.
import ./collector { Call, Collector, Object, Step, top_level }
import ./history { History, Lifetime, Link, Site }
import ./reachability { Fields, death_steps }
import ./scopes { Scopes }
import ./trace { Amount, Argument, Name, Operand, Statement, Write, global }

pub type RunError =
  | unknown_variable(Name)
  | null_holder(Name)
  | repeated_parameter(Name)
  | return_outside_call
  | too_many_bytes

// The object behind `global`. It has no bytes, and belongs to the top level.
const global_object: Object = 0

data Allocation {
  bytes: Amount,
  born: Step,
  own_call: Call,  // the last to return of its allocator and the calls that it was returned to
}

// A call that's running. What it returns goes into its caller's variable `destination`.
data Frame { function: Name, destination: Name? }

pub type Machine {
  collector: Collector,
  scopes: Scopes,
  fields: Fields = Map(),  // A null field has no entry.
  stack: List<Frame> = [],
  allocations: List<Allocation> = [],  // by object
  stamps: List<Step> = [],             // by object, the last step at which it lost a reference
  links: List<Link> = [],
  sites: Map<Site, ()> = Map(),
  allocated: Amount = 0,
  now: Step = 0,
}
  // These are why nothing reachable is ever freed. A variable's group lasts as long as its call,
  // and a field never leads out of its group.
  claim every variable in @scopes.variables {
    @collector.is_running(variable.call) and outlasts(@collector, variable.object, variable.call)
  }

  claim every (holder, _), target in @fields {
    holder < @collector.object_count()
      and target < @collector.object_count()
      and @collector.group(holder) == @collector.group(target)
  }

  claim outlasts(@collector, global_object, top_level)

// Says whether the object, if there is one, will be held for as long as the call is running.
spec fn outlasts(collector: Collector, value: Object?, call: Int) -> Bool {
  if value is some(object) {
    collector.holds(object) and collector.tie(object) <= call
  } else {
    true
  }
}

// Says whether following some fields, one after another, leads from one object to another.
spec fn Machine.leads(self, from: Object, path: [Name], to: Object) -> Bool {
  decreases path.size

  field = path.first() else return from == to
  @fields.get((from, field)) is some(next) and @leads(next, path[1..], to)
}

// A group is never freed while any member is reachable from a variable or from `global`.
pub proof fn reachable_groups_are_held(
  machine: Machine,
  root: Object,
  path: [Name],
  reached: Object,
) {
  require root == global_object
    or any variable in machine.scopes.variables { variable.object == root }
  require machine.leads(root, path, reached)
  claim machine.collector.holds(reached)
  claim every member in 0..machine.collector.object_count() {
    if machine.collector.group(member) == machine.collector.group(reached) {
      machine.collector.holds(member)
    }
  }

  fields_lead_to_held(machine, root, path, reached)
}

proof fn fields_lead_to_held(machine: Machine, from: Object, path: [Name], to: Object) {
  require machine.collector.holds(from) and machine.leads(from, path, to)
  claim machine.collector.holds(to)
  decreases path.size

  if path.first() is some(field) and machine.fields.get((from, field)) is some(next) {
    fields_lead_to_held(machine, next, path[1..], to)
  }
}

pub fn Machine.new() -> Machine {
  var collector = Collector(), scopes = Scopes()
  _ = scopes.set(top_level, global, collector.allocate())
  allocations: List<Allocation> = [Allocation { bytes: 0, born: 0, own_call: top_level }]
  Machine { collector, scopes, allocations, stamps: [0] }
}

pub fn Machine.run(edit self, statement: Statement, line: Size) {
  @now += 1
  match statement {
    :allocate(variable, bytes) => {
      @allocated = @allocated.checked_add(bytes) else fail RunError.too_many_bytes
      @allocate(variable, bytes)
    }
    :assign(variable, value) => @set(variable, @evaluate(value))
    :load(variable, holder, field) => @set(variable, @fields.get((@dereference(holder), field)))
    :store(write) => @store(write, line)
    :call(function, arguments, destination) => @call(Frame { function, destination }, arguments)
    :leave(value) => @leave(value)
  }
}

// Ends the trace. Any calls that haven't returned are taken to be still running.
pub fn Machine.finish(take self) -> History {
  after_end = @now + 1
  for variable in @scopes.variables {
    if variable.object is some(object) { @stamps[object] = after_end }
  }

  deaths = death_steps(replace(edit @stamps, []), @fields)
  var lifetimes = List<Lifetime>()
  for object, allocation in @allocations {
    lifetimes.push(Lifetime {
      bytes: allocation.bytes,
      born: allocation.born,
      died: deaths[object],
      orphaned: @collector.returned_at(allocation.own_call) else after_end,
      freed: @collector.freed_at(object) else after_end,
    })
  }

  History { steps: @now, lifetimes, links: replace(edit @links, []), sites: @sites.keys() }
}

fn Machine.evaluate(self, operand: Operand) -> Object? {
  claim if succeeds { outlasts(@collector, result, @collector.current) }

  name = try operand
  if name == global { return global_object }
  position = @scopes.find(@collector.current, name) else fail RunError.unknown_variable(name)
  @scopes.variables[position].object
}

fn Machine.dereference(self, holder: Name) -> Object {
  @evaluate(holder) else fail RunError.null_holder(holder)
}

// Call this with whatever a variable or a field has just stopped holding.
fn Machine.release(edit self, lost: Object?) {
  if lost is some(object) { @stamps[object] = @now }
}

fn Machine.set(edit self, variable: Name, object: Object?) {
  proved require outlasts(@collector, object, @collector.current)

  lost = @scopes.set(@collector.current, variable, object)
  @release(lost)
}

fn Machine.allocate(edit self, variable: Name, bytes: Amount) {
  @allocations.push(Allocation { bytes, born: @now, own_call: @collector.current })
  @stamps.push(@now)
  object = @collector.allocate()
  @set(variable, object)
}

fn Machine.store(edit self, write: Write, line: Size) {
  holder = @dereference(write.holder)
  lost = if @evaluate(write.value) is some(target) {
    if @collector.merge(holder, target) {
      site = @sites.position_or_insert(Site { function: @stack.last()?.function, write }, ())
      @links.push(Link { holder, target, line, site })
    }

    @fields.put((holder, write.field), target)
  } else {
    @fields.swap_remove((holder, write.field))
  }

  @release(lost)
}

fn Machine.call(edit self, frame: Frame, arguments: [Argument]) {
  values = arguments.map(argument => @evaluate(argument.value))
  @collector.enter_call()
  @stack.push(frame)
  for index, argument in arguments {
    if @scopes.find(@collector.current, argument.parameter) is not none {
      fail RunError.repeated_parameter(argument.parameter)
    }

    @set(argument.parameter, values[index])
  }
}

fn Machine.leave(edit self, value: Operand) {
  frame = @stack.pop() else fail RunError.return_outside_call
  returned = @evaluate(value)
  while @scopes.pop(@collector.current) is some(variable) { @release(variable.object) }
  @collector.leave_call(returned, @now)
  if returned is some(object) {
    edit own_call = @allocations[object].own_call
    if @collector.returned_at(own_call) is not none { own_call = @collector.current }
  }

  if frame.destination is some(variable) { @set(variable, returned) }
}
