// Remembers the fields that point into each group from outside it, because a merge was skipped.
import ./collector { Object }
import ./history { Link }
import ./trace { Name }

pub type SkippedWrites {
  by_group: List<List<(Link, Name)>> = [],   // by their target's leader, and in no order
  lines: Map<(Object, Name), Size> = Map(),  // of the write that each field still has
}

pub fn SkippedWrites.new() -> SkippedWrites { SkippedWrites {} }

pub fn SkippedWrites.add_object(edit self) { @by_group.push([]) }

pub fn SkippedWrites.add(edit self, link: Link, field: Name, target_group: Object) {
  @by_group[target_group].push((link, field))
  @lines[(link.holder, field)] = link.line
}

pub fn SkippedWrites.overwrite(edit self, holder: Object, field: Name) {
  _ = @lines.swap_remove((holder, field))
}

// The shorter list is the one that's copied, so no write is copied more than log n times.
pub fn SkippedWrites.merge_groups(edit self, winner: Object, loser: Object) {
  var writes = replace(edit @by_group[loser], [])
  if writes.size > @by_group[winner].size { swap(edit writes, edit @by_group[winner]) }
  @by_group[winner].append(writes)
}

// Forgets the writes that point into a group, and returns those that haven't been overwritten.
pub fn SkippedWrites.take_group(edit self, group: Object) -> List<Link> {
  var standing = List<Link>()
  for (link, field) in replace(edit @by_group[group], []) {
    if @lines.get((link.holder, field)) != link.line { continue }
    @overwrite(link.holder, field)
    standing.push(link)
  }

  standing
}
