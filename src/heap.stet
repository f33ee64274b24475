// The traced program's variables and fields. Every change to one goes through here, so that the
// object that loses a reference is stamped with the step. It knows nothing of the collector.
import ./collector { Call, Object, Step }
import ./reachability { Fields, spread_stamps, stays_below }
import ./scopes { Scopes }
import ./trace { Name }

// The object behind `global`. It has no bytes, and is always reachable.
pub const global_object: Object = 0

pub type Heap {
  pub readonly scopes: Scopes,
  pub readonly fields: Fields = Map(),  // A null field has no entry.
  pub readonly now: Step = 0,
  stamps: List<Step>,  // by object, the last step at which it lost a reference
}
  claim stays_below(@fields, @stamps.size)

pub spec fn Heap.object_count(self) -> Int { @stamps.size }

pub fn Heap.new() -> Heap { Heap { scopes: Scopes(), stamps: [0] } }

pub fn Heap.begin_step(edit self) { @now += 1 }

// Adds an object that nothing holds yet.
pub fn Heap.allocate(edit self) { @stamps.push(@now) }

pub fn Heap.set_variable(edit self, innermost: Call, name: Name, object: Object?) {
  proved require every variable in @scopes.variables { variable.call <= innermost }

  if @scopes.set(innermost, name, object) is some(lost) { @stamps[lost] = @now }
}

pub fn Heap.drop_variables(edit self, innermost: Call) {
  proved require every variable in @scopes.variables { variable.call <= innermost }

  while @scopes.pop(innermost) is some(variable) {
    if variable.object is some(lost) { @stamps[lost] = @now }
  }
}

pub fn Heap.set_field(edit self, holder: Object, field: Name, value: Object?) {
  proved require holder < @object_count() and if value is some(target) { target < @object_count() }

  previous = if value is some(target) {
    @fields.put((holder, field), target)
  } else {
    @fields.swap_remove((holder, field))
  }

  if previous is some(lost) { @stamps[lost] = @now }
}

// Returns the step that made each object unreachable, or the one after the last if none did.
pub fn Heap.death_steps(take self) -> List<Step> {
  Heap { scopes, fields, now, stamps: last_losses } = take self
  var stamps = last_losses
  stamps[global_object] = now + 1
  for variable in scopes.variables {
    if variable.object is some(object) { stamps[object] = now + 1 }
  }

  spread_stamps(stamps, fields)
}
