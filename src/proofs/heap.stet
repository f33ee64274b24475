part of heap

// Says whether the object is a root, or has been one or been in a field since that step.
spec fn is_source(variables: [Variable], stamps: [Step], step: Int, object: Int) -> Bool {
  0 <= object < stamps.size and (stamps[object] > step or is_root(variables, object))
}

spec fn has_source(
  variables: [Variable],
  fields: Fields,
  stamps: [Step],
  step: Int,
  object: Object,
) -> Bool {
  any source in 0..stamps.size {
    is_source(variables, stamps, step, source) and connects(fields, source, object)
  }
}

// Says whether today's fields lead from a step's sources to just what wasn't garbage after it.
spec fn recalls(
  variables: [Variable],
  fields: Fields,
  stamps: [Step],
  step: Int,
  snapshot: Snapshot,
) -> Bool {
  opaque

  snapshot.object_count <= stamps.size
    and every object in 0..stamps.size {
      if snapshot.is_garbage(object) {
        not is_source(variables, stamps, step, object)
      } else {
        has_source(variables, fields, stamps, step, object)
      }
    }
    and every (holder, _), target in fields {
      snapshot.is_garbage(holder) or not snapshot.is_garbage(target)
    }
}

// The stamps after an object, if there is one, has lost a reference.
spec fn stamped(stamps: [Step], lost: Object?, now: Step) -> [Step] {
  if lost is some(object) and object < stamps.size {
    stamps.with_item_at(object, now)
  } else {
    stamps
  }
}

proof fn recalls_present(snapshot: Snapshot, stamps: [Step], step: Int) {
  require snapshot.object_count == stamps.size, stays_below(snapshot.fields, stamps.size)
  require every stamp in stamps { stamp <= step }
  claim recalls(snapshot.variables, snapshot.fields, stamps, step, snapshot)

  fields = snapshot.fields
  prove every object in 0..stamps.size {
    if is_root(snapshot.variables, object) { snapshot.reaches(object) }
  } by {
    connects_itself(fields, object)
  }

  prove every (holder, field), target in fields {
    every root in 0..stamps.size {
      if connects(fields, root, holder) { connects(fields, root, target) }
    }
  } by {
    connects_onward(fields, root, holder, field, target)
  }
}

proof fn recalls_after_allocation(
  variables: [Variable],
  fields: Fields,
  stamps: [Step],
  step: Int,
  snapshot: Snapshot,
  now: Step,
) {
  require recalls(variables, fields, stamps, step, snapshot), step < now, stamps.size < 1 << 56
  claim recalls(variables, fields, stamps + [now], step, snapshot)

  connects_itself(fields, stamps.size)
}

// The roots may change in any way, if no garbage becomes one and whatever stops being one is
// stamped.
proof fn recalls_after_new_roots(
  before: [Variable],
  after: [Variable],
  fields: Fields,
  stamps: [Step],
  step: Int,
  snapshot: Snapshot,
  lost: Object?,
  now: Step,
) {
  require recalls(before, fields, stamps, step, snapshot), step < now
  require if lost is some(object) { is_root(before, object) }
  require every object in 0..stamps.size {
    if is_root(before, object) {
      is_root(after, object) or lost == object
    } else {
      not (is_root(after, object) and snapshot.is_garbage(object))
    }
  }

  claim recalls(after, fields, stamped(stamps, lost, now), step, snapshot)
}

proof fn recalls_after_write(
  variables: [Variable],
  before: Fields,
  after: Fields,
  stamps: [Step],
  step: Int,
  snapshot: Snapshot,
  holder: Object,
  field: Name,
  now: Step,
) {
  require recalls(variables, before, stamps, step, snapshot), step < now
  require stays_below(before, stamps.size), differ_only_at(before, after, holder, field)
  require not snapshot.is_garbage(holder)
  require if after.get((holder, field)) is some(target) { not snapshot.is_garbage(target) }
  claim recalls(variables, after, stamped(stamps, before.get((holder, field)), now), step, snapshot)

  lost = before.get((holder, field))
  later = stamped(stamps, lost, now)

  prove every object in 0..stamps.size {
    every source in 0..stamps.size {
      if is_source(variables, stamps, step, source) and connects(before, source, object) {
        has_source(variables, after, later, step, object)
      }
    }
  } by {
    connects_after_write(before, after, holder, field, source, object)
  }
}

// Once the roots have been stamped too, spreading the stamps tells the garbage from the rest.
proof fn deaths_tell_garbage(
  variables: [Variable],
  fields: Fields,
  stamps: [Step],
  step: Int,
  snapshot: Snapshot,
  last: [Step],
  deaths: [Step],
) {
  require recalls(variables, fields, stamps, step, snapshot), stays_below(fields, stamps.size)
  require last.size == stamps.size, is_spread(deaths, last, fields)
  require every object, stamp in last {
    (stamp > step) == is_source(variables, stamps, step, object)
  }

  claim every object, death in deaths { (death <= step) == snapshot.is_garbage(object) }

  prove every object in 0..stamps.size {
    every source in 0..stamps.size {
      if last[source] > step and connects(fields, source, object) {
        deaths[object] > step and not snapshot.is_garbage(object)
      }
    }
  } by {
    connects_within(
      fields,
      source,
      object,
      other => other < deaths.size and deaths[other] > step and not snapshot.is_garbage(other),
    )
  }
}
