# Notes

## Open questions
**Is it acceptable that one kind of trace takes more than proportional time with `--skip-older`?** It needs skipped writes between many different pairs of groups, where again and again the holders all move to older calls and the targets all merge late with other groups. Time then grows as the length to the power 1.5, and README.md has a measurement. Many writes between a few groups, or between one group and many, aren't affected. Rule 15 is followed exactly there. Its choice of the oldest holder can be made to find a triangle in a graph, for which no linear method is known, so a promise for every trace would probably take a different rule.

## Rules that always hold
1. A group is never freed while any of its members is reachable.
2. Returning an object ties its group to the caller, unless it's tied to an older call already.
3. A merged group takes the older of its two frames, and is freed exactly when that call returns. With `--heap`, that return frees what collections have left of it.
4. After every step, freed, live and needlessly kept bytes add up to the total allocated.
5. "Live" means truly reachable, whatever the collector thinks.
6. Each byte's wait is charged exactly once, to its own call or to a write that merged two groups.
7. A trace with a mistake is refused with its line number, and gets no report.
8. A return that moves no group, of an object whose own call has ended, never takes blame away from a write.
9. With `--heap`, the bytes held fit in the heap after every step, and a collection runs only when they otherwise wouldn't.
10. Memory runs out exactly when the exact peak is more than the heap's size. The trace then gets no report or timeline, and a mistake anywhere in it comes first.
11. A collection frees every needlessly kept object and nothing reachable, and no byte is freed twice. It changes no group, tie or own call.
12. Until it's freed, each byte is charged just as it would be without `--heap`.
13. Contaminated collection never needs more collections than tracing alone.
14. With `--skip-older`, a write skips its merge exactly when, at that step, its target's group is tied to an older call than its holder's.
15. A skipped write merges late only while it threatens a return: its field still points at its target, its holder is reachable afterwards, and the return would free its target. The threat whose holder's group has the oldest call merges first, or on a tie the earliest in the trace, and then the return looks again. The returned object's group counts as the caller's, unless its call is older.
16. `--skip-older` never changes the live or the allocated bytes, the `tracing alone` row, or whether a trace is refused or runs out of memory.
17. Without `--heap`, no step leaves more bytes held with `--skip-older` than without it.
18. The report says that writes merged late exactly when skipping alone would have freed a reachable object. They still count as skipped.
19. A skipped write that stores the object its field already has counts as skipped, and changes nothing else. The earlier write is the one that may merge late.

## Other rules
- A trace is a list of statements over each call's variables, and not a list of addresses. That gives reachability its roots, and no trace can touch an object that it has lost.
- Time is counted in steps, one for each statement. A wait costs its bytes times its steps.
- When several writes hold the same garbage, the blame goes to the earliest one that links it to an object with a reason to stay.
- No write is blamed for garbage whose own call is still running. That wait is reported apart.
- A write that merged nothing isn't listed, even if it would have merged had an earlier one been removed.
- A trace may end with calls still running. Their variables stay live, and waits are counted up to the last step.
- The top level never returns, so garbage that's tied to it is kept to the end.
- Without `--skip-older`, a write that points at `global`, or at an older call's object, merges like any other.
- For blame and for ties in the ranking, a late merge takes its write's place in the trace.
- A returned object is tied to the caller even if the caller ignores it.
- In `r = call f`, `r` keeps its old object until `f` returns. A bare `return` sets it to null.
- Arguments are all read before any parameter is set.
- These are mistakes: reading a variable that this call hasn't set, using a field of null, giving a parameter twice, returning from the top level, setting `global`, and allocating more than 2^63 - 1 bytes in all.
- `call`, `return`, `new` and `null` can't name a variable, but can name a field or a function.
- Writes of equal cost are ranked in the trace's order, and sites in the order of their first merge.
- A percentage that's halfway between two tenths goes to the even one, and so does a ratio of the peaks that's exactly halfway between two hundredths. A percentage is left blank if the whole is 0, and so is the ratio if no byte was ever live.
- `--top` and `--by` have no effect with `--timeline`.
- A heap's size is digits and then at most a capital `K` or `M`, so `1k`, `1KB`, `1.5M`, `+1` and `1,024` are refused.
- An object that was collected while its own call was running still counts, for its neighbors' blame, as having a reason to stay until that call returns.
- The section on marking says `1 byte` for a size of 1. If nothing was ever held, it says that no marking is needed in a heap of 0 bytes, though `--heap 0` is refused.
- Counts in the report and in the out-of-memory message have commas. Line numbers and the timeline have none.
