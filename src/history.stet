// What a finished trace did to each object. The reports are all worked out from this.
import ./collector { Step }
import ./trace { Amount }

// Something that never happened in the trace has the step after its last.
pub data Lifetime {
  bytes: Amount,
  born: Step,
  died: Step,  // the step that made it unreachable
  freed: Step,
} where born <= died <= freed

pub data History {
  steps: Step,
  lifetimes: List<Lifetime>,  // by object. The first is the one behind `global`.
}
