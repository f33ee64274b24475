part of reachability

pub proof fn connects_itself(fields: Fields, object: Object) {
  claim connects(fields, object, object)

  path_connects(fields, object, Path { names: [] }, object)
}

pub proof fn connects_onward(
  fields: Fields,
  from: Object,
  holder: Object,
  field: Name,
  to: Object,
) {
  require connects(fields, from, holder), fields.get((holder, field)) == to
  claim connects(fields, from, to)

  prove every path: Path {
    if leads(fields, from, path.names, holder) { connects(fields, from, to) }
  } by {
    leads_onward(fields, from, path.names, holder, field, to)
  }
}

// What every field passes on from its holder to its target is passed along a whole path.
pub proof fn connects_within(fields: Fields, from: Object, to: Object, is_in: fn(Object) -> Bool) {
  require every (holder, _), target in fields { not is_in(holder) or is_in(target) }
  require is_in(from), connects(fields, from, to)
  claim is_in(to)

  prove every path: Path {
    if leads(fields, from, path.names, to) { is_in(to) }
  } by {
    leads_within(fields, from, path.names, to, is_in)
  }
}

pub spec fn differ_only_at(before: Fields, after: Fields, holder: Object, field: Name) -> Bool {
  every key: (Object, Name) { key == (holder, field) or after.get(key) == before.get(key) }
}

// If a write cuts a path, the end of that path still leads on from what the field held.
pub proof fn connects_after_write(
  before: Fields,
  after: Fields,
  holder: Object,
  field: Name,
  from: Object,
  to: Object,
) {
  require differ_only_at(before, after, holder, field), connects(before, from, to)
  claim connects(after, from, to)
    or (before.get((holder, field)) is some(lost) and connects(after, lost, to))

  // What the two objects lead to now includes both, and no old field leads out of it.
  lost = before.get((holder, field)) else from
  connects_itself(after, lost)
  prove every (object, name), target in before {
    if connects(after, from, object) or connects(after, lost, object) {
      connects(after, from, target) or connects(after, lost, target)
    }
  } by {
    if (object, name) != (holder, field) {
      connects_onward(
        after,
        if connects(after, from, object) { from } else { lost },
        object,
        name,
        target,
      )
    }
  }

  connects_within(
    before,
    from,
    to,
    object => connects(after, from, object) or connects(after, lost, object),
  )
}

proof fn path_connects(fields: Fields, from: Object, path: Path, to: Object) {
  require leads(fields, from, path.names, to)
  claim connects(fields, from, to)
}

proof fn leads_onward(
  fields: Fields,
  from: Object,
  path: [Name],
  holder: Object,
  field: Name,
  to: Object,
) {
  require leads(fields, from, path, holder), fields.get((holder, field)) == to
  claim leads(fields, from, path + [field], to)
  decreases path.size

  if path.first() is some(first) and fields.get((from, first)) is some(next) {
    leads_onward(fields, next, path[1..], holder, field, to)
  }
}

proof fn leads_within(
  fields: Fields,
  from: Object,
  path: [Name],
  to: Object,
  is_in: fn(Object) -> Bool,
) {
  require every (holder, _), target in fields { not is_in(holder) or is_in(target) }
  require is_in(from), leads(fields, from, path, to)
  claim is_in(to)
  decreases path.size

  if path.first() is some(field) and fields.get((from, field)) is some(next) {
    leads_within(fields, next, path[1..], to, is_in)
  }
}

spec fn points_at(fields: Fields, holder: Int, target: Int) -> Bool {
  opaque

  any (from, _), to in fields { from == holder and to == target }
}

proof fn connects_to_target(fields: Fields, from: Object, holder: Object, to: Object) {
  require connects(fields, from, holder), points_at(fields, holder, to)
  claim connects(fields, from, to)

  prove every (object, field), target in fields {
    if object == holder and target == to { connects(fields, from, to) }
  } by {
    connects_onward(fields, from, holder, field, to)
  }
}

// Says whether each object's stamp is the first stamp of its origin, which leads to it.
spec fn came_from(stamps: [Step], first: [Step], origins: [Int], fields: Fields) -> Bool {
  stamps.size == first.size and origins.size == first.size and every object, origin in origins {
    0 <= origin < first.size
      and stamps[object] == first[origin]
      and stamps[object] >= first[object]
      and connects(fields, origin, object)
  }
}

spec fn has_spread(stamps: [Step], targets: Adjacency, holder: Object) -> Bool {
  holder < stamps.size and holder < targets.key_count() and every target in targets.get(holder) {
    target < stamps.size and stamps[target] >= stamps[holder]
  }
}
