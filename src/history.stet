// What a finished trace did to each object. The reports are all worked out from this.
import ./collector { Object, Step }
import ./trace { Amount, Name, Write }

// Something that never happened in the trace has the step after its last.
pub data Lifetime {
  bytes: Amount,
  born: Step,
  died: Step,      // the step that made it unreachable
  orphaned: Step,  // the step at which its own call returned. No write is blamed until then.
  freed: Step,     // by its group's return, or by a collection, which may be before it's orphaned
} where born <= died <= freed

// A write as it would be in the traced program's source. At the top level it has no function.
pub data Site { function: Name?, write: Write }

// A write that merged two groups. The links of a group form a tree over its objects.
pub data Link {
  holder: Object,
  target: Object,
  line: Size,
  site: Size,  // a position in the history's sites
}

pub data SkipCounts {
  skipped: Size = 0,
  merged_late: Size = 0,  // the skipped writes that had to merge after all
}

pub data History {
  steps: Step,
  lifetimes: List<Lifetime>,  // by object. The first is the one behind `global`.
  links: List<Link> = [],     // in the trace's order
  sites: List<Site> = [],
  running_calls: Size = 0,       // after the last step, apart from the top level
  collected: List<Object> = [],  // the objects that collections freed
  skips: SkipCounts? = none,     // with `--skip-older`
}
