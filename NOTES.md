# Notes

## Rules that always hold
1. Nothing reachable is ever freed, by a return or by a collection. "Live" means truly reachable, whatever the collector thinks.
2. A merged group takes the older of its two frames. Returning an object ties its group to the caller, unless it's tied to an older call already. What collections have left of a group is freed exactly when its call returns.
3. After every step, freed, live and needlessly kept bytes add up to the total allocated, and no byte is freed twice.
4. Each byte's wait is charged exactly once, to its own call or to a write that merged two groups.
5. A return that moves no group, of an object whose own call has ended, never takes blame away from a write.
6. A trace with a mistake is refused with its line number. Any other runs out of memory exactly when its exact peak is more than the heap's size. Neither gets a report or a timeline.
7. With `--heap`, the bytes held fit in the heap after every step, and a collection runs only when they otherwise wouldn't. Contaminated collection never needs more collections than tracing alone.
8. A collection frees every needlessly kept object, and changes no group, tie or own call. Until it's freed, each byte is charged just as it would be without `--heap`.
9. With `--skip-older`, a write skips its merge exactly when, at that step, its target's group is tied to an older call than its holder's. It counts as skipped even if it merges late. If its field has that object already, it changes nothing but the count, and the earlier write is the one that may merge late.
10. A skipped write merges late only while it threatens a return: its field still points at its target, its holder is reachable afterwards, and the return would free its target. The threat whose holder's group has the oldest call merges first, or on a tie the earliest in the trace, and then the return looks again. The returned object's group counts as the caller's, unless its call is older.
11. The report says that writes merged late exactly when skipping alone would have freed a reachable object.
12. `--skip-older` never changes the live or the allocated bytes, the `tracing alone` row, or whether a trace is refused or runs out of memory. Without `--heap`, it never leaves more bytes held after a step.

## Other rules
- The top level never returns, so no return frees the garbage that's tied to it. Its wait, like any that's still going on when the trace ends, is counted up to the last step.
- In `r = call f`, `r` keeps its old object until `f` returns. A bare `return` sets it to null.
- Arguments are all read before any parameter is set.
- `global` can't be set or be a parameter. `call`, `return`, `new` and `null` can't name a variable, but can name a field or a function.
- Writes of equal cost are ranked in the trace's order, and sites in the order of their first merge. For that and for blame, a late merge takes its write's place in the trace.
- An object that was collected while its own call was running still counts, for its neighbors' blame, as having a reason to stay until that call returns.
- A percentage that's halfway between two tenths goes to the even one. It's left blank if the whole is 0, and so is the ratio of the peaks if no byte was ever live.
- Counts in the report and in the out-of-memory message have commas. Line numbers and the timeline have none.
- `--top` and `--by` have no effect with `--timeline`.
- A heap's size is digits and then at most a capital `K` or `M`, so `1k`, `1KB`, `1.5M`, `+1` and `1,024` are refused.
- The section on marking says `1 byte` for a size of 1. If nothing was ever held, it says that no marking is needed in a heap of 0 bytes, though `--heap 0` is refused.
