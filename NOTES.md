# Notes

## Open questions
SPEC.md leaves these open. Each says what the program does for now.

- **What does a trace look like?** It's a list of statements over each call's variables, and not a list of addresses. That gives reachability its roots, and no trace can touch an object that it has lost.
- **How long is a wait?** Time is counted in steps, one for each statement. A wait costs its bytes times its steps.
- **Which write is to blame when several hold the same garbage?** The earliest one that links it to an object with a reason to stay. Nothing is charged twice, so taking out the top write may only move its cost to the next one.
- **Is a write to blame for garbage whose own call is still running?** No. It would wait without any write, so that's reported apart.

## Rules that always hold
1. A group is never freed while any of its members is reachable.
2. Returning an object ties its group to the caller, unless it's tied to an older call already.
3. A merged group takes the older of its two frames, and is freed exactly when that call returns.
4. After every step, freed, live and needlessly kept bytes add up to the total allocated.
5. "Live" means truly reachable, whatever the collector thinks.
6. Each byte's wait is charged exactly once, and never to a write that merged nothing.
7. A trace with a mistake is refused with its line number, and gets no report.
