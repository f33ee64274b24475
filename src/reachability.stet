// Finds the exact step at which each object became unreachable, without marking the heap after
// every step. This is the Merlin algorithm (Hertz and others, 2002).
//
// An object is stamped whenever it loses a reference. Nothing can write to garbage, so the fields
// that an object has at the end are those that it died with. So an object dies at the latest stamp
// of any object that leads to it in the final heap, including itself.
import ./adjacency { Adjacency }
import ./collector { Object, Step }
import ./trace { Name }

pub type Fields = Map<(Object, Name), Object>

// `stamps` has the last step at which each object lost a reference. For an object that a variable
// still holds, that's the step after the trace's last.
pub fn spread_stamps(take stamps: List<Step>, fields: Fields) -> List<Step> {
  targets = Adjacency(stamps.size, fields.size, at => (fields.key_at(at).0, fields.value_at(at)))

  // The latest stamps spread first, so that no object's is raised twice.
  var sources = List<(Step, Object)>(), pending = List<Object>()
  for object, stamp in stamps {
    if not targets.get(object).is_empty() { sources.push((stamp, object)) }
  }

  sources.sort_by_int(((stamp, _)) => stamp)
  for (stamp, source) in reverse sources {
    if stamps[source] == stamp { pending.push(source) }
    while pending.pop() is some(holder) {
      for target in targets.get(holder) {
        if stamps[target] >= stamp { continue }
        stamps[target] = stamp
        pending.push(target)
      }
    }
  }

  stamps
}

test "a cycle dies with the last object that leads into it" {
  fields: Fields = Map.of_pairs([((0, 0), 1), ((1, 0), 2), ((2, 0), 1), ((2, 1), 3)])
  expect spread_stamps([7, 3, 4, 9, 2], fields) == [7, 7, 7, 9, 2]
}
