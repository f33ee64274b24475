// Works out which situations a trace reaches, by watching the model run it. The tests against the
// model can only judge those that its traces reach, so other tests check that they reach them all.
import ./model { Link, Model }

// What became of a skipped write whose holder then outlasted its target's call.
pub type Fate = merged_late | overwritten | holder_died | target_returned | target_kept_by_another

// What set a late merge apart from another threat to the same group, or let it come about.
pub type Choice = older_holder | earlier_write | returned_holder | rescued_holder | second_threat

// Which call an object's own call was when it was returned, and whether that moved its group.
pub type OwnCall = returning | older | ended
pub data Return { object: Int, own_call: OwnCall, moves_group: Bool }

pub type Situations {
  pub fates: Set<Fate> = Set(),
  pub choices: Set<Choice> = Set(),
  // The returns whose objects then died while the caller was still running.
  pub dropped_returns: List<Return> = [],
  // Whether a runtime that never merges late would have freed a reachable object.
  pub is_skipping_unsafe: Bool = false,
  received: List<(Int, Return)> = [],  // by the calls that are running, each with its depth
  passed_over: Set<Size> = Set(),      // the lines of threats whose targets another merge kept
}

pub fn reached_by(run: Model) -> Situations {
  var situations = Situations {}, watched = Model(run.heap_size, run.skips_older)
  for line in run.lines {
    if line.strip_prefix("return ") is some(operand) {
      situations.note_return(watched, watched.value_of(operand))
    }

    watched.run(line)
    situations.note_drops(watched)
  }

  situations
}

// The model is about to return this value. Its late merges are tried one by one on a copy.
fn Situations.note_return(edit self, before: Model, value: Int?) {
  marked = before.reachable_after_return(value)
  if marked.any(object => before.would_free(object, value)) { @is_skipping_unsafe = true }
  @note_fates(before, value, marked)

  var merged = copy before
  while merged.first_threat(value) is some(chosen) {
    was_doomed = before.objects[chosen.holder].depth == before.depth()
    @note_choice(merged, value, chosen, was_doomed)
    merged.merge(chosen)
  }

  @received.retain(((depth, _)) => depth < before.depth())
  if value is some(object) {
    @received.push((before.depth() - 1, return_of(object, merged)))
  }
}

fn Situations.note_fates(edit self, run: Model, value: Int?, marked: Set<Int>) {
  for skip in run.skips {
    (holder, target) = (run.objects[skip.link.holder], run.objects[skip.link.target])
    if holder.freed is not none or target.freed is not none { continue }
    if target.depth < run.depth() or holder.depth == run.depth() { continue }
    if not run.would_free(skip.link.target, value) {
      @fates.add(:target_returned)
    } else if skip.is_overwritten {
      @fates.add(:overwritten)
    } else if not marked.has(skip.link.holder) {
      @fates.add(:holder_died)
    }
  }
}

// `was_doomed` says whether the holder was tied to the returning call before any late merge.
fn Situations.note_choice(edit self, run: Model, value: Int?, chosen: Link, was_doomed: Bool) {
  @fates.add(:merged_late)
  if @passed_over.has(chosen.line) { @choices.add(:second_threat) }

  (holder, target) = (run.objects[chosen.holder], run.objects[chosen.target])
  depth = run.depth_after_return(chosen.holder, value)
  rivals = run.threats(value).filter(
    link => run.objects[link.target].group == target.group
      and run.objects[link.holder].group != holder.group
  )
  for rival in rivals {
    @fates.add(:target_kept_by_another)
    @passed_over.add(rival.line)
    if rival.line < chosen.line { @choices.add(:older_holder) }
    if run.depth_after_return(rival.holder, value) == depth { @choices.add(:earlier_write) }
    if depth < holder.depth { @choices.add(:returned_holder) }
    if was_doomed and holder.depth < run.depth() { @choices.add(:rescued_holder) }
  }
}

fn return_of(index: Int, run: Model) -> Return {
  object = run.objects[index]
  own_call: OwnCall = if object.orphaned is not none {
    :ended
  } else if object.own_depth == run.depth() {
    :returning
  } else {
    :older
  }

  Return { object: index, own_call, moves_group: object.depth == run.depth() }
}

fn Situations.note_drops(edit self, run: Model) {
  for (_, received) in @received {
    if run.objects[received.object].died == run.lines.size { @dropped_returns.push(received) }
  }
}
