// An object's own call is the one that it waits for through no write's fault. It starts as the call
// that allocated the object. These rules are the same with `--skip-older` and without it.
import ./collector { Call, Collector, Object, Step, is_unchanged }

// Something that never happened in the trace has the step after its last.
pub data Ending { orphaned: Step, freed: Step }

// Returns the own call of an object that `returning` has returned to `caller`. `moved_group` says
// whether that return moved the object's group.
pub fn after_return(own_call: Call, returning: Call, caller: Call, moved_group: Bool) -> Call {
  if own_call == returning or moved_group { caller } else { own_call }
}

// Returns the steps at which an object's own call and its group's call returned. The collector has
// to have run the whole trace, which has `steps` steps.
pub fn find_ending(
  edit collector: Collector,
  object: Object,
  own_call: Call,
  steps: Step,
) -> Ending {
  claim is_unchanged(collector, old collector)

  orphaned = collector.returned_at(own_call) else steps + 1
  freed = collector.freed_at(object) else steps + 1
  if freed < orphaned { panic("an object was freed before its own call returned") }
  Ending { orphaned, freed }
}
