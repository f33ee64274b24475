// The traced program's variables and fields. Every change to one goes through here, so that the
// object that loses a reference is stamped with the step. It knows nothing of the collector.
import ./collector { Call, Object, Step }
import ./reachability {
  Fields, connects, connects_after_write, connects_itself, connects_onward, connects_within,
  differ_only_at, is_spread, spread_stamps, stays_below,
}
import ./scopes { Scopes, Variable }
import ./trace { Name }

part proofs/heap

// The object behind `global`. It has no bytes, and is always reachable.
pub const global_object: Object = 0

// The heap as it was after some step. Only proofs have these.
pub spec data Snapshot { object_count: Size, variables: List<Variable>, fields: Fields }

pub spec fn is_root(variables: [Variable], object: Int) -> Bool {
  object == global_object or any variable in variables { variable.object == object }
}

// True reachability: fields lead to the object from `global` or from a variable.
pub spec fn Snapshot.reaches(self, object: Object) -> Bool {
  opaque

  any root in 0..@object_count {
    is_root(@variables, root) and connects(@fields, root, object)
  }
}

pub spec fn Snapshot.is_garbage(self, object: Object) -> Bool {
  object < @object_count and not @reaches(object)
}

pub type Heap {
  pub readonly scopes: Scopes,
  pub readonly fields: Fields = Map(),  // A null field has no entry.
  pub readonly now: Step = 0,
  stamps: List<Step>,  // by object, the last step at which it lost a reference
  // by step, up to the one before `now`
  pub readonly past: ProofOnly<List<Snapshot>> = proof_only([]),
}
  claim @past.size == @now and every stamp in @stamps { stamp <= @now }
  claim global_object < @stamps.size and stays_below(@fields, @stamps.size)

  // Garbage stays garbage: neither a root nor a field of something usable ever leads to it.
  claim @is_usable(global_object)
  claim every variable in @scopes.variables { @is_usable(variable.object) }
  claim every (holder, _), target in @fields { not @is_usable(holder) or @is_usable(target) }

  // This is why one walk of the final heap can tell what was garbage after any step.
  claim every step, snapshot in @past {
    recalls(@scopes.variables, @fields, @stamps, step, snapshot)
  }

pub spec fn Heap.object_count(self) -> Int { @stamps.size }

pub spec fn Heap.snapshot(self) -> Snapshot {
  Snapshot { object_count: @stamps.size, variables: @scopes.variables, fields: @fields }
}

// Says whether the object, if there is one, has never been garbage. Only then can it be stored.
pub spec fn Heap.is_usable(self, value: Object?) -> Bool {
  object = value else return true
  object < @stamps.size and every snapshot in @past { not snapshot.is_garbage(object) }
}

pub fn Heap.new() -> Heap { Heap { scopes: Scopes(), stamps: [0] } }

pub fn Heap.begin_step(edit self) {
  claim @now == old @now + 1 and identical(@past, old @past + [old @snapshot()])
  claim identical(@snapshot(), old @snapshot())

  proof recalls_present(@snapshot(), @stamps, @now)
  @past = proof_only(@past + [@snapshot()])
  @now += 1
}

// Adds an object that nothing holds yet.
pub fn Heap.allocate(edit self) {
  claim @object_count() == old @object_count() + 1 and @is_usable(old @object_count())

  prove every step, snapshot in @past {
    recalls(@scopes.variables, @fields, @stamps + [@now], step, snapshot)
  } by {
    recalls_after_allocation(@scopes.variables, @fields, @stamps, step, snapshot, @now)
  }

  @stamps.push(@now)
}

pub fn Heap.set_variable(edit self, innermost: Call, name: Name, object: Object?) {
  proved require every variable in @scopes.variables { variable.call <= innermost }
  proved require @is_usable(object)

  spec before = @scopes.variables
  previous = @scopes.set(innermost, name, object)
  prove every step, snapshot in @past {
    recalls(@scopes.variables, @fields, stamped(@stamps, previous, @now), step, snapshot)
  } by {
    recalls_after_new_roots(
      before, @scopes.variables, @fields, @stamps, step, snapshot, previous, @now,
    )
  }

  if previous is some(lost) { @stamps[lost] = @now }
}

pub fn Heap.drop_variables(edit self, innermost: Call) {
  proved require every variable in @scopes.variables { variable.call <= innermost }

  claim every variable in @scopes.variables { variable.call < innermost }
  claim @scopes.variables.is_prefix_of(old @scopes.variables)
  claim every call in 0..innermost {
    every name: Name {
      @scopes.binding(call, name) == (old @scopes).binding(call, name)
    }
  }

  while @drop_variable(innermost) {}
}

// Returns false once the call has no more variables.
fn Heap.drop_variable(edit self, innermost: Call) -> Bool {
  proved require every variable in @scopes.variables { variable.call <= innermost }

  variable = @scopes.pop(innermost) else return false

  // Dropping a variable loses a root, just as overwriting it does.
  if variable.object is some(lost) { @stamps[lost] = @now }
  true
}

pub fn Heap.set_field(edit self, holder: Object, field: Name, value: Object?) {
  proved require @is_usable(holder) and @is_usable(value)

  spec before = @fields
  previous = if value is some(target) {
    @fields.put((holder, field), target)
  } else {
    @fields.swap_remove((holder, field))
  }

  prove every step, snapshot in @past {
    recalls(@scopes.variables, @fields, stamped(@stamps, previous, @now), step, snapshot)
  } by {
    recalls_after_write(
      @scopes.variables, before, @fields, @stamps, step, snapshot, holder, field, @now,
    )
  }

  if previous is some(lost) { @stamps[lost] = @now }
}

// Returns the step that made each object unreachable, or the one after the last if none did.
pub fn Heap.death_steps(take self) -> List<Step> {
  claim result.size == old @object_count()
  claim every step, snapshot in old @past + [old @snapshot()] {
    every object, death in result { (death <= step) == snapshot.is_garbage(object) }
  }

  // In one more step, every root is lost.
  @begin_step()
  spec ended = self
  Heap { scopes, fields, now, stamps: last_losses, .. } = take self
  var stamps = last_losses
  stamps[global_object] = now
  for at, variable in scopes.variables {
    invariant every object, stamp in stamps {
      stamp == if is_root(scopes.variables[..at], object) { now } else { ended.stamps[object] }
    }

    if variable.object is some(object) { stamps[object] = now }
  }

  spec last = stamps
  deaths = spread_stamps(stamps, fields)
  prove every step, snapshot in ended.past {
    every object, death in deaths { (death <= step) == snapshot.is_garbage(object) }
  } by {
    deaths_tell_garbage(scopes.variables, fields, ended.stamps, step, snapshot, last, deaths)
  }

  deaths
}
