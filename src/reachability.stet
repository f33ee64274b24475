// Finds the exact step at which each object became unreachable, without marking the heap after
// every step. This is the Merlin algorithm (Hertz and others, 2002).
//
// An object is stamped whenever it loses a reference. Nothing can write to garbage, so the fields
// that an object has at the end are those that it died with. So an object dies at the latest stamp
// of any object that leads to it in the final heap, including itself.
import ./adjacency { Adjacency }
import ./collector { Object, Step }
import ./trace { Name }

part proofs/reachability

pub type Fields = Map<(Object, Name), Object>

spec data Path { names: List<Name> }

// Says whether following some fields, one after another, leads from one object to another.
spec fn leads(fields: Fields, from: Object, path: [Name], to: Object) -> Bool {
  decreases path.size

  field = path.first() else return from == to
  fields.get((from, field)) is some(next) and leads(fields, next, path[1..], to)
}

pub spec fn connects(fields: Fields, from: Object, to: Object) -> Bool {
  opaque

  any path: Path { leads(fields, from, path.names, to) }
}

pub spec fn stays_below(fields: Fields, object_count: Int) -> Bool {
  every (holder, _), target in fields { holder < object_count and target < object_count }
}

// Says whether each object has the latest of the first stamps of the objects that lead to it.
pub spec fn is_spread(stamps: [Step], first: [Step], fields: Fields) -> Bool {
  stamps.size == first.size
    and stays_below(fields, stamps.size)
    and every object, stamp in stamps { stamp >= first[object] }
    and every (holder, _), target in fields { stamps[holder] <= stamps[target] }
    and every object, stamp in stamps {
      any source in 0..first.size { first[source] == stamp and connects(fields, source, object) }
    }
}

pub fn spread_stamps(take stamps: List<Step>, fields: Fields) -> List<Step> {
  proved require stays_below(fields, stamps.size)
  claim is_spread(result, old stamps, fields)

  targets = targets_by_holder(fields, stamps.size)
  spec first = stamps
  spec var origins = range_list(0, stamps.size)  // by object, whose stamp it has
  prove every object in 0..stamps.size { connects(fields, object, object) } by {
    connects_itself(fields, object)
  }

  // The latest stamps spread first, so that no object's is raised twice.
  sources = holders_by_stamp(stamps, targets)
  var pending = List<Object>()
  for index, (stamp, source) in reverse sources {
    invariant pending.is_empty() and came_from(stamps, first, origins, fields)
    invariant every object in 0..stamps.size {
      has_spread(stamps, targets, object) or sources[..index].has((stamps[object], object))
    }

    if stamps[source] == stamp { pending.push(source) }
    while pending.pop() is some(holder) {
      invariant came_from(stamps, first, origins, fields)
      invariant every object in pending { object < stamps.size and stamps[object] == stamp }
      invariant every object in 0..stamps.size {
        has_spread(stamps, targets, object)
          or sources[..index].has((stamps[object], object))
          or pending.has(object)
      }

      for at, target in targets.get(holder) {
        invariant came_from(stamps, first, origins, fields) and stamps[holder] == stamp
        invariant every object in pending { object < stamps.size and stamps[object] == stamp }
        invariant every done in targets.get(holder)[..at] { stamps[done] >= stamp }
        invariant every object in 0..stamps.size {
          object == holder
            or has_spread(stamps, targets, object)
            or sources[..index].has((stamps[object], object))
            or pending.has(object)
        }

        if stamps[target] >= stamp { continue }
        proof connects_to_target(fields, origins[holder], holder, target)
        spec origins = origins.with_item_at(target, origins[holder])
        stamps[target] = stamp
        pending.push(target)
      }
    }
  }

  stamps
}

fn targets_by_holder(fields: Fields, object_count: Size) -> Adjacency {
  proved require stays_below(fields, object_count)
  claim result.key_count() == object_count
  claim every (holder, _), target in fields { result.get(holder).has(target) }
  claim every holder in 0..object_count {
    every target in result.get(holder) {
      target < object_count and points_at(fields, holder, target)
    }
  }

  Adjacency(object_count, fields.size, at => (fields.key_at(at).0, fields.value_at(at)))
}

// Returns each object that points at another, with its stamp, from the earliest to the latest.
fn holders_by_stamp(stamps: [Step], targets: Adjacency) -> List<(Step, Object)> {
  proved require targets.key_count() == stamps.size
  claim every object, stamp in stamps {
    targets.get(object).is_empty() or result.has((stamp, object))
  }

  var holders = List<(Step, Object)>()
  for object, stamp in stamps {
    if not targets.get(object).is_empty() { holders.push((stamp, object)) }
  }

  holders.sort_by_int(((stamp, _)) => stamp)
  holders
}

test "a cycle dies with the last object that leads into it" {
  fields: Fields = Map.of_pairs([((0, 0), 1), ((1, 0), 2), ((2, 0), 1), ((2, 1), 3)])
  expect spread_stamps([7, 3, 4, 9, 2], fields) == [7, 7, 7, 9, 2]
}
