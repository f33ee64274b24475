// Runs a trace's statements. It changes the heap, and tells the collector about each allocation,
// write, call and return.
import ./collector {
  Call, Collector, Object, Step, is_after_allocation, is_after_call, is_after_merge,
  is_after_return, is_unchanged, top_level,
}
import ./heap { Heap, global_object, is_root }
import ./history { History, Lifetime, Link, Site }
import ./journal { Journal }
import ./own_calls { Ending, find_ending }
import ./reachability { connects, connects_within }
import ./scopes { Binding }
import ./trace { Amount, Argument, Name, Operand, Statement, Write, global }

part machine_rules

pub type RunError =
  | unknown_variable(Name)
  | null_holder(Name)
  | repeated_parameter(Name)
  | return_outside_call
  | too_many_bytes

data Allocation {
  bytes: Amount,
  born: Step,
  own_call: Call,  // which may have ended
}

// A call that's running. What it returns goes into its caller's variable `destination`.
data Frame { function: Name, destination: Name? }

pub type Machine {
  collector: Collector,
  heap: Heap,
  stack: List<Frame> = [],
  allocations: List<Allocation> = [],  // by object
  links: List<Link> = [],
  sites: Map<Site, ()> = Map(),
  allocated: Amount = 0,
  journal: Journal?,
  past_collectors: ProofOnly<List<Collector>> = proof_only([]),  // by step, like the heap's past
}
  // These are why nothing reachable is ever freed. A variable's group lasts as long as its call,
  // and a field never leads out of its group.
  claim every variable in @heap.scopes.variables {
    @collector.is_running(variable.call) and outlasts(@collector, variable.object, variable.call)
  }

  claim every (holder, _), target in @heap.fields {
    holder < @collector.object_count()
      and target < @collector.object_count()
      and @collector.group(holder) == @collector.group(target)
  }

  claim outlasts(@collector, global_object, top_level)
  claim @heap.object_count() == @collector.object_count()
  claim @allocations.size == @collector.object_count()
  claim @allocated == @sizes().sum()
  claim @stack.size == @collector.depth()

  // These are why the lifetimes can be worked out at the end.
  claim @collector.has_no_return_after(@heap.now)
  claim every allocation in @allocations { allocation.born <= @heap.now }
  claim @past_collectors.size == @heap.now
  claim every step, then in @past_collectors {
    then.object_count() == @heap.past[step].object_count
      and remembers(@collector, @allocations, step, then)
  }

// Says whether the object, if there is one, will be held for as long as the call is running.
spec fn outlasts(collector: Collector, value: Object?, call: Int) -> Bool {
  if value is some(object) {
    collector.holds(object) and collector.tie(object) <= call
  } else {
    true
  }
}

// Says whether the present still tells which objects there were after a step, and which were held.
spec fn remembers(
  collector: Collector,
  allocations: [Allocation],
  step: Int,
  then: Collector,
) -> Bool {
  then.object_count() <= allocations.size and every object, allocation in allocations {
    (allocation.born <= step) == (object < then.object_count())
      and then.holds(object) == (allocation.born <= step and not collector.had_freed(object, step))
  }
}

pub spec fn Machine.object_count(self) -> Int { @allocations.size }

// Says whether fields led to the object from a variable or from `global` after that step.
pub spec fn Machine.was_reachable(self, object: Object, step: Int) -> Bool {
  snapshot = @heap.past.get(step) else @heap.snapshot()
  object < snapshot.object_count and snapshot.reaches(object)
}

// Says whether the collector had allocated the object and not yet freed it after that step.
pub spec fn Machine.was_held(self, object: Object, step: Int) -> Bool {
  (@past_collectors.get(step) else @collector).holds(object)
}

// A group is never freed while any member is reachable from a variable or from `global`.
pub proof fn reachable_groups_are_held(machine: Machine, reached: Object) {
  require machine.heap.snapshot().reaches(reached)
  claim machine.collector.holds(reached)
  claim every member in 0..machine.collector.object_count() {
    if machine.collector.group(member) == machine.collector.group(reached) {
      machine.collector.holds(member)
    }
  }

  (collector, snapshot) = (machine.collector, machine.heap.snapshot())
  prove every root in 0..snapshot.object_count {
    if is_root(snapshot.variables, root) and connects(snapshot.fields, root, reached) {
      collector.holds(reached)
    }
  } by {
    connects_within(snapshot.fields, root, reached, object => collector.holds(object))
  }
}

pub fn Machine.new(keeps_journal: Bool = false) -> Machine {
  claim result.heap.now == 0 and result.collector.current == top_level and result.sizes() == [0]
  claim result.heap.scopes.variables.is_empty() and result.heap.fields.is_empty()
  claim result.links.is_empty()

  var collector = Collector()
  _ = collector.allocate()  // `global_object` belongs to the top level.
  allocations: List<Allocation> = [Allocation { bytes: 0, born: 0, own_call: top_level }]
  journal = if keeps_journal { some(Journal {}) } else { none }
  Machine { collector, heap: Heap(), allocations, journal }
}

pub fn Machine.run(edit self, statement: Statement, line: Size) {
  claim fails == (old self).is_mistake(statement)

  // This is one more step, and the record of the earlier ones is left alone.
  claim @heap.now == old @heap.now + 1
  claim identical(@heap.past, old @heap.past + [old @heap.snapshot()])
  claim identical(@past_collectors, old @past_collectors + [old @collector])

  // An object keeps the size that it was allocated with.
  claim @sizes()
    == if succeeds and statement is :allocate(_, bytes) {
      old @sizes() + [bytes]
    } else {
      old @sizes()
    }

  // The statement changes just the variables and the field that it should.
  claim if succeeds {
    every call: Call {
      every name: Name {
        @heap.scopes.binding(call, name) == (old self).binding_after(statement, call, name)
      }
    }
  }

  claim if succeeds {
    every holder: Object {
      every field: Name {
        @heap.fields.get((holder, field)) == (old self).field_after(statement, holder, field)
      }
    }
  }

  claim if succeeds { @stack == (old self).stack_after(statement) }

  // The collector hears of each statement, with the objects that it names.
  claim if succeeds {
    (now, before) = (@collector, old @collector)
    match statement {
      :allocate(_, _) => is_after_allocation(now, before)
      :assign(_, _) | :load(_, _, _) => is_unchanged(now, before)
      :store(write) => is_after_write(now, old self, write)
      :call(_, _, _) => is_after_call(now, before)
      :leave(value) => is_after_return(now, before, (old self).value_of(value), @heap.now)
    }
  }

  // The statement changes just the own call that it should.
  claim if succeeds {
    every object, allocation in @allocations {
      allocation.own_call == (old self).own_call_after(statement, object)
    }
  }

  // Once an object's own call has ended, only a move of its group can take blame from a write.
  claim if succeeds {
    every object, before in old @allocations {
      if not (old @collector).is_running(before.own_call)
          and @collector.tie(object) == (old @collector).tie(object) {
        @allocations[object].own_call == before.own_call
      }
    }
  }

  // Only a write that merges two groups becomes a link, so no other can be blamed.
  claim if succeeds and statement is :store(write) and (old self).merges(write) {
    @links.last() is some(link)
      and @links == old @links + [link]
      and link.line == line
      and link.holder == (old self).value_of(write.holder)
      and link.target == (old self).value_of(write.value)
  } else {
    @links == old @links
  }

  @past_collectors = proof_only(@past_collectors + [@collector])
  @heap.begin_step()
  match statement {
    :allocate(variable, bytes) => @allocate(variable, bytes)
    :assign(variable, value) => @set(variable, @evaluate(value))
    :load(variable, holder, field) =>
      @set(variable, @heap.fields.get((@dereference(holder), field)))
    :store(write) => @store(write, line)
    :call(function, arguments, destination) => @call(Frame { function, destination }, arguments)
    :leave(value) => @leave(value)
  }
}

pub fn Machine.take_journal(edit self) -> Journal? { @journal.take() }

// Ends the trace. Any calls that haven't returned are taken to be still running.
pub fn Machine.finish(take self) -> History {
  claim result.steps == old @heap.now and result.links == old @links
  claim result.lifetimes.map(life => life.bytes) == old @sizes()
  claim result.running_calls == old @collector.depth()

  // Live means truly reachable, and freed means that the collector had let go.
  claim every object, life in result.lifetimes {
    every step in 0..=result.steps {
      (life.born <= step < life.died) == (old self).was_reachable(object, step)
        and (life.born <= step < life.freed) == (old self).was_held(object, step)
    }
  }

  // An object is orphaned from the very step at which its last own call returned.
  claim every object, life in result.lifetimes {
    own_call = (old @allocations)[object].own_call
    life.orphaned == ((old @collector).returned_at(own_call) else result.steps + 1)
  }

  // No return frees an object before that. Only a collection may.
  claim every life in result.lifetimes { life.orphaned <= life.freed }

  spec ended = self
  Machine { collector: final_collector, heap, stack, allocations, links, sites, .. } = take self
  var collector = final_collector, lifetimes = List<Lifetime>()
  steps = heap.now
  deaths = heap.death_steps()
  for object, allocation in allocations {
    invariant is_unchanged(collector, ended.collector) and lifetimes.size == object

    Allocation { bytes, born, own_call } = allocation
    Ending { orphaned, freed } = find_ending(edit collector, object, own_call, steps)
    lifetimes.push(Lifetime { bytes, born, died: deaths[object], orphaned, freed })
  }

  History { steps, lifetimes, links, sites: sites.keys(), running_calls: stack.size }
}

fn Machine.evaluate(self, operand: Operand) -> Object? {
  claim fails == not @knows(operand)
  claim if succeeds { result == @value_of(operand) }
  claim if succeeds {
    outlasts(@collector, result, @collector.current) and @heap.is_usable(result)
  }

  name = try operand
  if name == global { return global_object }
  position = @heap.scopes.find(@collector.current, name) else fail RunError.unknown_variable(name)
  @heap.scopes.variables[position].object
}

fn Machine.dereference(self, holder: Name) -> Object {
  @evaluate(holder) else fail RunError.null_holder(holder)
}

fn Machine.set(edit self, variable: Name, object: Object?) {
  proved require outlasts(@collector, object, @collector.current) and @heap.is_usable(object)

  @heap.set_variable(@collector.current, variable, object)
}

fn Machine.allocate(edit self, variable: Name, bytes: Amount) {
  @allocated = @allocated.checked_add(bytes) else fail RunError.too_many_bytes
  @allocations.push(Allocation { bytes, born: @heap.now, own_call: @collector.current })
  @heap.allocate()
  object = @collector.allocate()
  @set(variable, object)
  if edit @journal is some(journal) { journal.events.push(:allocate) }
}

fn Machine.store(edit self, write: Write, line: Size) {
  holder = @dereference(write.holder)
  value = @evaluate(write.value)
  site = Site { function: @stack.last()?.function, write }
  if value is some(target) and @collector.merge(holder, target) {
    @links.push(Link { holder, target, line, site: @sites.position_or_insert(site, ()) })
  }

  @heap.set_field(holder, write.field, value)
  if edit @journal is some(journal) { journal.add_write(holder, value, line, site) }
}

fn Machine.call(edit self, frame: Frame, arguments: [Argument]) {
  claim fails == (old self).is_mistaken_call(arguments)
  claim if succeeds { is_after_call(@collector, old @collector) }

  claim if succeeds {
    every call: Call {
      every name: Name {
        @heap.scopes.binding(call, name)
          == if call == @collector.current {
            (old self).argument_for(arguments, name)
          } else {
            (old @heap).scopes.binding(call, name)
          }
      }
    }
  }

  values = arguments.map(argument => @evaluate(argument.value))
  @collector.enter_call()
  @stack.push(frame)
  spec entered = @collector
  for index, argument in arguments {
    invariant identical(@collector, entered)
    invariant every call: Call {
      every name: Name {
        @heap.scopes.binding(call, name)
          == if call == @collector.current {
            (old self).argument_for(arguments[..index], name)
          } else {
            (old @heap).scopes.binding(call, name)
          }
      }
    }

    invariant not repeats_parameter(arguments[..index])
    invariant every name: Name {
      (@heap.scopes.position(@collector.current, name) is not none)
        == any done in 0..index { arguments[done].parameter == name }
    }

    if @heap.scopes.find(@collector.current, argument.parameter) is not none {
      fail RunError.repeated_parameter(argument.parameter)
    }

    @set(argument.parameter, values[index])
  }

  if edit @journal is some(journal) { journal.events.push(:call) }
}

fn Machine.leave(edit self, value: Operand) {
  if @stack.is_empty() { fail RunError.return_outside_call }
  returned = @evaluate(value)
  frame = @stack.remove(@stack.size - 1)
  returning = @collector.current
  @heap.drop_variables(returning)
  moved_group = @collector.leave_call(returned, @heap.now)
  if returned is some(object) {
    edit own_call = @allocations[object].own_call
    own_call = own_calls.after_return(own_call, returning, @collector.current, moved_group)
  }

  if frame.destination is some(variable) { @set(variable, returned) }
  if edit @journal is some(journal) { journal.events.push(:leave(returned, @heap.now)) }
}
