// Runs a trace's statements. It changes the heap, and tells the collector about each allocation,
// write, call and return.
import ./collector {
  Call, Collector, Object, Step, is_after_allocation, is_after_call, is_after_merge,
  is_after_return, is_unchanged, top_level,
}
import ./heap { Heap, global_object }
import ./history { History, Lifetime, Link, Site }
import ./trace { Amount, Argument, Name, Operand, Statement, Write, global }

pub type RunError =
  | unknown_variable(Name)
  | null_holder(Name)
  | repeated_parameter(Name)
  | return_outside_call
  | too_many_bytes

data Allocation {
  bytes: Amount,
  born: Step,
  own_call: Call,  // the last to return of its allocator and the calls that it was returned to
}

// A call that's running. What it returns goes into its caller's variable `destination`.
data Frame { function: Name, destination: Name? }

pub type Machine {
  collector: Collector,
  heap: Heap,
  stack: List<Frame> = [],
  allocations: List<Allocation> = [],  // by object
  links: List<Link> = [],
  sites: Map<Site, ()> = Map(),
  allocated: Amount = 0,
}
  // These are why nothing reachable is ever freed. A variable's group lasts as long as its call,
  // and a field never leads out of its group.
  claim every variable in @heap.scopes.variables {
    @collector.is_running(variable.call) and outlasts(@collector, variable.object, variable.call)
  }

  claim every (holder, _), target in @heap.fields {
    holder < @collector.object_count()
      and target < @collector.object_count()
      and @collector.group(holder) == @collector.group(target)
  }

  claim outlasts(@collector, global_object, top_level)
  claim @heap.object_count() == @collector.object_count()
  claim @stack.size == @collector.depth()

// Says whether the object, if there is one, will be held for as long as the call is running.
spec fn outlasts(collector: Collector, value: Object?, call: Int) -> Bool {
  if value is some(object) {
    collector.holds(object) and collector.tie(object) <= call
  } else {
    true
  }
}

// Says whether following some fields, one after another, leads from one object to another.
spec fn Machine.leads(self, from: Object, path: [Name], to: Object) -> Bool {
  decreases path.size

  field = path.first() else return from == to
  @heap.fields.get((from, field)) is some(next) and @leads(next, path[1..], to)
}

// A group is never freed while any member is reachable from a variable or from `global`.
pub proof fn reachable_groups_are_held(
  machine: Machine,
  root: Object,
  path: [Name],
  reached: Object,
) {
  require root == global_object
    or any variable in machine.heap.scopes.variables { variable.object == root }
  require machine.leads(root, path, reached)
  claim machine.collector.holds(reached)
  claim every member in 0..machine.collector.object_count() {
    if machine.collector.group(member) == machine.collector.group(reached) {
      machine.collector.holds(member)
    }
  }

  fields_lead_to_held(machine, root, path, reached)
}

proof fn fields_lead_to_held(machine: Machine, from: Object, path: [Name], to: Object) {
  require machine.collector.holds(from) and machine.leads(from, path, to)
  claim machine.collector.holds(to)
  decreases path.size

  if path.first() is some(field) and machine.heap.fields.get((from, field)) is some(next) {
    fields_lead_to_held(machine, next, path[1..], to)
  }
}

pub fn Machine.new() -> Machine {
  var collector = Collector()
  _ = collector.allocate()  // `global_object` belongs to the top level.
  allocations: List<Allocation> = [Allocation { bytes: 0, born: 0, own_call: top_level }]
  Machine { collector, heap: Heap(), allocations }
}

// Says whether the operand is `null`, `global`, or a variable that the current call has set.
spec fn Machine.knows(self, operand: Operand) -> Bool {
  name = operand else return true
  name == global or @heap.scopes.position(@collector.current, name) is not none
}

spec fn Machine.value_of(self, operand: Operand) -> Object? {
  name = try operand
  if name == global { return global_object }
  @heap.scopes.variables[try @heap.scopes.position(@collector.current, name)].object
}

spec fn Machine.is_mistake(self, statement: Statement) -> Bool {
  match statement {
    :allocate(_, bytes) => @allocated + bytes > Int.max_value()
    :assign(_, value) => not @knows(value)
    :load(_, holder, _) => @value_of(holder) is none
    :store(write) => @value_of(write.holder) is none or not @knows(write.value)
    :call(_, arguments, _) => @is_mistaken_call(arguments)
    :leave(value) => @collector.current == top_level or not @knows(value)
  }
}

spec fn Machine.is_mistaken_call(self, arguments: [Argument]) -> Bool {
  repeats_parameter(arguments) or any argument in arguments { not @knows(argument.value) }
}

spec fn repeats_parameter(arguments: [Argument]) -> Bool {
  any later, argument in arguments {
    any earlier in 0..later { arguments[earlier].parameter == argument.parameter }
  }
}

spec fn Machine.merges(self, write: Write) -> Bool {
  @value_of(write.holder) is some(holder)
    and @value_of(write.value) is some(target)
    and @collector.group(holder) != @collector.group(target)
}

spec fn is_after_write(now: Collector, before: Machine, write: Write) -> Bool {
  if before.value_of(write.holder) is some(holder)
      and before.value_of(write.value) is some(target) {
    is_after_merge(now, before.collector, holder, target)
  } else {
    is_unchanged(now, before.collector)
  }
}

pub fn Machine.run(edit self, statement: Statement, line: Size) {
  claim fails == (old self).is_mistake(statement)
  claim @heap.now == old @heap.now + 1

  // The collector hears of each statement, with the objects that it names.
  claim if succeeds {
    (now, before) = (@collector, old @collector)
    match statement {
      :allocate(_, _) => is_after_allocation(now, before)
      :assign(_, _) | :load(_, _, _) => is_unchanged(now, before)
      :store(write) => is_after_write(now, old self, write)
      :call(_, _, _) => is_after_call(now, before)
      :leave(value) => is_after_return(now, before, (old self).value_of(value), @heap.now)
    }
  }

  // Only a write that merges two groups becomes a link, so no other can be blamed.
  claim if succeeds and statement is :store(write) and (old self).merges(write) {
    @links.last() is some(link)
      and @links == old @links + [link]
      and link.line == line
      and link.holder == (old self).value_of(write.holder)
      and link.target == (old self).value_of(write.value)
  } else {
    @links == old @links
  }

  @heap.begin_step()
  match statement {
    :allocate(variable, bytes) => {
      @allocated = @allocated.checked_add(bytes) else fail RunError.too_many_bytes
      @allocate(variable, bytes)
    }
    :assign(variable, value) => @set(variable, @evaluate(value))
    :load(variable, holder, field) =>
      @set(variable, @heap.fields.get((@dereference(holder), field)))
    :store(write) => @store(write, line)
    :call(function, arguments, destination) => @call(Frame { function, destination }, arguments)
    :leave(value) => @leave(value)
  }
}

// Ends the trace. Any calls that haven't returned are taken to be still running.
pub fn Machine.finish(take self) -> History {
  Machine { collector: final_collector, heap, allocations, links, sites, .. } = take self
  var collector = final_collector, lifetimes = List<Lifetime>()
  (steps, after_end) = (heap.now, heap.now + 1)
  deaths = heap.death_steps()
  for object, allocation in allocations {
    lifetimes.push(Lifetime {
      bytes: allocation.bytes,
      born: allocation.born,
      died: deaths[object],
      orphaned: collector.returned_at(allocation.own_call) else after_end,
      freed: collector.freed_at(object) else after_end,
    })
  }

  History { steps, lifetimes, links, sites: sites.keys() }
}

fn Machine.evaluate(self, operand: Operand) -> Object? {
  claim fails == not @knows(operand)
  claim if succeeds { result == @value_of(operand) }
  claim if succeeds {
    outlasts(@collector, result, @collector.current) and @heap.is_usable(result)
  }

  name = try operand
  if name == global { return global_object }
  position = @heap.scopes.find(@collector.current, name) else fail RunError.unknown_variable(name)
  @heap.scopes.variables[position].object
}

fn Machine.dereference(self, holder: Name) -> Object {
  @evaluate(holder) else fail RunError.null_holder(holder)
}

fn Machine.set(edit self, variable: Name, object: Object?) {
  proved require outlasts(@collector, object, @collector.current) and @heap.is_usable(object)

  @heap.set_variable(@collector.current, variable, object)
}

fn Machine.allocate(edit self, variable: Name, bytes: Amount) {
  @allocations.push(Allocation { bytes, born: @heap.now, own_call: @collector.current })
  @heap.allocate()
  object = @collector.allocate()
  @set(variable, object)
}

fn Machine.store(edit self, write: Write, line: Size) {
  holder = @dereference(write.holder)
  value = @evaluate(write.value)
  if value is some(target) and @collector.merge(holder, target) {
    site = @sites.position_or_insert(Site { function: @stack.last()?.function, write }, ())
    @links.push(Link { holder, target, line, site })
  }

  @heap.set_field(holder, write.field, value)
}

fn Machine.call(edit self, frame: Frame, arguments: [Argument]) {
  claim fails == (old self).is_mistaken_call(arguments)
  claim if succeeds { is_after_call(@collector, old @collector) }
  claim @heap.now == old @heap.now and @links == old @links

  values = arguments.map(argument => @evaluate(argument.value))
  @collector.enter_call()
  @stack.push(frame)
  spec entered = @collector
  for index, argument in arguments {
    invariant identical(@collector, entered)
    invariant not repeats_parameter(arguments[..index])
    invariant every name: Name {
      (@heap.scopes.position(@collector.current, name) is not none)
        == any done in 0..index { arguments[done].parameter == name }
    }

    if @heap.scopes.find(@collector.current, argument.parameter) is not none {
      fail RunError.repeated_parameter(argument.parameter)
    }

    @set(argument.parameter, values[index])
  }
}

fn Machine.leave(edit self, value: Operand) {
  if @stack.is_empty() { fail RunError.return_outside_call }
  returned = @evaluate(value)
  frame = @stack.remove(@stack.size - 1)
  @heap.drop_variables(@collector.current)
  @collector.leave_call(returned, @heap.now)
  if returned is some(object) {
    edit own_call = @allocations[object].own_call
    if @collector.returned_at(own_call) is not none { own_call = @collector.current }
  }

  if frame.destination is some(variable) { @set(variable, returned) }
}
