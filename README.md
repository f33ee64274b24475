# Garbage by Association

Could your runtime do without tracing? `gba` replays a trace of calls, returns, allocations and writes under *contaminated collection*: linked objects merge into one group, which is freed when the oldest call associated with it returns. It compares that with true reachability, and ranks the writes that kept the most bytes waiting longest.

    stet build -o out/gba
    out/gba examples/server.trace

```
19 steps, 6 objects, 1 call still running

Bytes at the end
  freed             2,000   15.5%
  live                564    4.4%
  needlessly kept  10,300   80.1%
  allocated        12,864  100.0%

Most bytes held at once
  exact collection  10,364  after step 8
  contaminated      12,864  after step 16  1.24x as much

Garbage waited, in byte-steps
  for its own call to return       0    0.0%
  because of writes           96,600  100.0%

Writes that kept the most bytes waiting longest
  byte-steps  share  most bytes  steps  line  in      write
      64,000  66.3%       8,000      8    11  render  scratch.output = html
      16,600  17.2%       8,300      2    13  handle  cache.latest = page
      16,000  16.6%       2,000      8     7  handle  request.cache = cache
```

The first line counts any calls that are still running after the last step, apart from the top level. Here that's `serve`. It's no mistake, but bytes that their returns would free are still counted as live or needlessly kept at the end.

| Option | What it does |
|-|-|
| `--top N` | Lists N writes, and not 10. |
| `--by site` | Adds up all the lines on which one function makes the same write. Use it on a long trace. |
| `--timeline` | In place of the report, lists the freed, live, kept and allocated bytes after every step. |
| `--heap SIZE` | Replays in a heap of SIZE bytes, such as `4096`, `64K` or `2M`, and marks whenever that overflows. |
| `--skip-older` | Skips the merge when a write points at a group with an older call. |

With no file, or with `-`, it reads standard input. It exits with 1 for a mistake in the trace, 2 for a wrong option or a file that can't be read, 3 if the report or the timeline couldn't be written, 4 if the trace doesn't fit in `--heap`, and 141 if its reader went away, as with `| head`.

## Time and memory
These are measurements, each of one trace of about ten million steps on one machine. **They aren't limits, and other traces cost more.** It depends most on how many different variables and fields a trace uses, and how widely it jumps among them.

| Trace | Options | Seconds | Memory |
|-|-|-:|-:|
| 2.5 million short calls, whose objects all point at one older object | | 2 | 0.5 GB |
| The same | `--skip-older` | 3 | 1.2 GB |
| A million live objects, and then a collection at nearly every allocation | `--heap` | 3 | 0.7 GB |
| 770,000 writes between two groups, which stay skipped through as many late merges | `--skip-older` | 4 | 1.1 GB |
| Ten million skipped writes to different fields | `--skip-older` | 10 | 2.7 GB |
| Eight million random writes among two million variables | | 16 | 0.8 GB |
| The same | `--skip-older` | 22 | 1.5 GB |
| Skipped writes from each of 1,200 groups to each of 1,200 others, as below | `--skip-older` | 41 | 1.0 GB |

Time is about in proportion to a trace's length, except for traces like the last. There, all the holders' groups move to older calls 250 times over, and each time every target is kept by a late merge with yet another group. Four times as many steps of that take about eight times as long.

## Traces
Each line has one statement, which is one *step*. Lines end with LF or CR LF, and a CR anywhere else is a mistake. Indentation is ignored, and `#` starts a comment. Names are made of ASCII letters, digits and `_`.

| Statement | What it does |
|-|-|
| `a = new 64` | Allocates 64 bytes, in a new group that's tied to the current call. |
| `a = b`, `a = null` | Sets a variable. |
| `a = b.field` | Reads a field, which is null until it's written. |
| `a.field = b` | Writes a field. The two groups merge, and take the older of their frames, unless `--skip-older` skips that. |
| `a.field = null` | Clears a field. A group never splits again. |
| `call f a p=b` | Calls `f`, whose variable `a` gets the caller's `a`, and whose `p` gets `b`. |
| `r = call f` | The same, and `r` gets what's returned. |
| `return a`, `return` | Ties `a`'s group to the caller, unless it has an older call already. Then frees the groups that are still tied to this call. |

A call sees only its own variables, and `global`, whose fields are your global variables, as in `global.cache = a`. An object is *live* if fields lead to it from `global` or from a variable of any running call. It's *needlessly kept* if it's neither live nor freed.

## Who gets the blame
A wait is measured in *byte-steps*: 100 bytes that are needlessly kept for 3 steps cost 300.

An object's *own call* starts as the call that allocated it. `return a` makes the caller the own call of `a`'s object in just two cases:
- The returning call is that object's own call, wherever its group is tied.
- The object's group was tied to the returning call, so that this return is what moves the group.

Any other return leaves the own call as it was, even if that call has ended, and no return changes the own call of any object but the one returned. So a getter that returns a cached object doesn't excuse the write that cached it.

No write is blamed for garbage whose own call is still running, and that wait is reported apart. Once that call has returned, the garbage is *stranded*, and only writes are holding it. Stranded objects that were merged with each other are charged together, to the earliest merging write that ties them to an object that's live or whose own call is running.

So in the example, the scratch space is charged to `scratch.output = html` while the page is in use. Once the page is garbage too, both are charged to the write that put the page in the cache.

In the ranking, `share` is of all the waiting, `most bytes` is the most that the write held at once, and `steps` is how long it held any.

**Removing the top write may only move its cost to another.** Nothing is charged twice, and a write that merged nothing isn't listed. After `a.x = global` and `a.y = global`, the first gets all the blame, but without it the second would keep just as much. So replay the trace after each change.

## A heap of fixed size
With `--heap`, a statement that leaves more than SIZE bytes held ends with a *collection*. That marks the live objects and frees every needlessly kept one, whatever its group. Here, each of 100 requests leaks 100 bytes and uses 900 more:

    for i in $(seq 100); do
      printf 'call handle\nlog = new 100\nlog.up = global\ntmp = new 900\nreturn\n'
    done | out/gba --heap 4K

The report gains a section, which compares that with a runtime that has no groups:

```
Marking in a heap of 4,096 bytes
                 collections  marked  most marked  collected  shortest gap
  contaminated             3   3,000        1,000      9,300           155
  tracing alone           24   2,400          100     96,000            20
  No marking is needed in a heap of 10,900 bytes or more.
```

`marked` adds up the live bytes at each collection, and `most marked` is the most at one. `collected` is the bytes that collections freed, and `shortest gap` is the fewest steps from one to the next. Groups never need more collections than tracing alone. But those fall at other steps, so they may mark more bytes, as they do here.

The rest of the report counts what's left after collections, and the timeline gains a column `collected`. A collection changes no group, tie or own call. Garbage is charged just as it would be without `--heap` until it's freed, so an object that was collected still links its neighbors for blame.

If more than SIZE bytes are ever live, there's no report or timeline. With `--heap 900`, the trace above gets:

    gba: line 4: out of memory: 1,000 bytes are live, and the trace needs a heap of 1,000

## Skipping merges
With `--skip-older`, `a.f = b` sets the field but skips the merge if, at that step, `b`'s group is tied to an older call than `a`'s. What counts is each group's tie, and not the call that allocated the object. `global` is tied to the top level, which is the oldest call. In the first example, that frees the first request on time:

    out/gba --skip-older examples/server.trace

```
19 steps, 6 objects, 1 call still running, 1 merge skipped

Bytes at the end
  freed             4,000   31.1%
  live                564    4.4%
  needlessly kept   8,300   64.5%
  allocated        12,864  100.0%

Most bytes held at once
  exact collection  10,364  after step 8
  contaminated      10,864  after step 16  1.05x as much

Garbage waited, in byte-steps
  for its own call to return       0    0.0%
  because of writes           80,600  100.0%

Writes that kept the most bytes waiting longest
  byte-steps  share  most bytes  steps  line  in      write
      64,000  79.4%       8,000      8    11  render  scratch.output = html
      16,600  20.6%       8,300      2    13  handle  cache.latest = page
```

The first line counts every write that skipped its merge, even a repeat. If any of them merged late, it ends with how many, as in `2 merges skipped, 1 merged late`. The option works with all the others. With `--heap`, the `contaminated` row and the heap that needs no marking follow it, and `tracing alone` doesn't.

### Late merges
**Comparing the two calls isn't enough to make a runtime safe.** After `req.cfg = cfg` is skipped, `global.last = req` lets `req` outlive the call that `cfg` is tied to. A skipped write *threatens* a return if its field still points at its target, its holder is reachable afterwards, and the return would free its target. While any write does, one *merges late*, and the return looks again:
- It takes the write whose holder's group is now tied to the oldest call. The returned object's group counts as tied to the caller, unless its call is older.
- On a tie, it takes the earliest in the trace.
- The others stay skipped, and may threaten a later return.

A write that merges late still counts as skipped, and can be blamed like any other merge. If a skipped write stores the object that its field already has, the earlier write is the one that may merge late. If the field held anything else in between, it's the later one.

**If you're building such a runtime, `merged late` is a warning.** It means that on this trace, a runtime that only compares the two calls would free a reachable object. Yours would have to remember its skipped writes, and merge them before their targets are freed. If the first line has no such count, comparing was enough for this trace, which says nothing of another.

`gba` chooses its late merges by true reachability, which a runtime that never marks doesn't have. That runtime would also merge for holders that are garbage, and **it may keep more or less than the report shows.** An extra merge keeps more at first, but it ties a group to an older call, so a later write may be skipped there that merges here.

## What's proved, and what's tested
The proofs hold for every trace. They start from its parsed statements and end at numbers, so reading and printing are only tested. They're about runs that finish, and don't rule out a panic or a hang.

Proved, with any options:
- **Safety.** A group is never freed while any of its members can be reached from a variable or from `global`. **With `--skip-older`, this proof leans on a check made during the run.** Before anything is printed, the step that freed each object is compared with the step at which it became unreachable, and the program stops if it was freed too soon. So every run that finishes is safe. That the late merges are always enough to pass the check is only tested.
- **Statements.** Each one changes just the variables or the field that the table says. It's refused exactly when it reads a variable that isn't set, uses a field of null, repeats a parameter, returns from the top level or allocates more than 2^63 - 1 bytes in all.
- **Live.** An object is counted as live after just those steps at which fields led to it from a variable or from `global`.
- **Running calls.** The count at the end is of just the calls that haven't returned, apart from the top level.
- **Bytes.** The freed, live, needlessly kept and allocated bytes are exact after every step, and the first three add up to the last.
- **Peaks.** The exact peak is the most bytes that were live at once, and the contaminated peak is the most that were allocated and not yet freed. Each has the first step that reached it. Their ratio is rounded to the nearest hundredth, with a tie going to the even one.
- **Waits.** The two kinds of waiting add up to every step that each byte was needlessly kept. Garbage's wait is put down to writes from the very step at which its own call returned, or from its death if that came later. A share of the total is right to the nearest 0.1%.
- **Ranking.** Every write that was charged anything is listed exactly once, dearest first, before `--top` cuts the list. Writes that tie stay in the order in which they were recorded.
- **Mistakes.** A line is refused only if it can't be parsed or its statement is refused. The replay stops there, and gives that line's number. The program then writes no report, and doesn't exit with 0.
- **Success.** Once a trace has been replayed, and fits in any `--heap`, the program exits with 0 exactly when none of its output was lost.

Proved only without `--skip-older`:
- **Groups.** A write merges its two objects' groups, which take the older of their frames. `return a` ties `a`'s group to the caller or leaves it with an older call, whether or not the caller uses the result. No statement changes any other group's call. Only a write that merged two groups is recorded for blame.
- **Own calls.** An object's own call starts as the one that allocated it, and changes in just the two cases under "Who gets the blame". Once it has ended, nothing changes it unless the object's group moves.
- **Freed.** An object is counted as freed from the very step at which its group's call returned, unless a collection freed it first.

Proved of `--heap`:
- **Collections.** The bytes held fit in the heap after every step. In both runtimes, a collection runs at just the steps where they otherwise wouldn't. It counts the live bytes as marked, and all the others that were held as collected. Groups never need more collections than tracing alone.
- **Collected objects.** An object is freed by the first collection that finds it needlessly kept, if there is one, and nothing else about it changes. No collection frees a live object.
- **Marking's totals.** Each row's count, two sums, most marked and shortest gap are exact for its list of collections. The heap that needs no marking is the contaminated peak without `--heap`.
- **Out of memory.** Memory runs out exactly when the exact peak is more than SIZE. The first such step, its live bytes and the peak are exact. The program then writes no report or timeline and exits with 4, which no other replay does.

Proved of `--skip-older`:
- **Live bytes.** It changes no object's size, birth or death, and so no step's live or allocated bytes.
- **Skipping.** A write is skipped and counted exactly when its target's group is tied to an older call than its holder's, and otherwise merges as usual.
- **Late merges.** A write merges late only if its holder is live after that return, and the return would still free its target after the late merges so far.

**With `--skip-older`, the step that frees each object is only tested, and so is its own call.** The freed and needlessly kept bytes, the contaminated peak and collections, and the waits are all worked out from those two. So with the option, they're proved right only if those two are.

Checked at run time, where a failure stops the program:
- No object was freed while it was reachable, and no return freed one before its own call returned. With `--skip-older`, the proof of safety leans on this.
- `--skip-older` frees no object later than it would otherwise have been, so without `--heap` no step holds more bytes.
- In the report, the writes' costs add up to all the time that stranded objects waited.

Only tested:
- **Blame.** Which write or site is charged, its `most bytes` and `steps`, and that a collection moves no other byte's blame.
- **The rest of `--skip-older`.** That every statement reaches the collector, how returns move groups, that a write which merges late is still in its field, which threat goes first, the count of late merges, and that the checks above never fail.
- **Reading.** That every line reaches the replay and its statement is run once, and that each option takes effect. Also the parser, and reading SIZE.
- **Printing.** That each number is in its place, that the ratio is of the right two peaks, and that each row on marking has the right collections. Also the cut by `--top`, the spacing of columns, the messages, the line at which memory ran out, and the exit codes other than 0 and 4.

The main tests compare the whole report and the timeline, on random traces, with those of a slow model that marks the heap after every step.
- The traces mix in caches and getters, and a test checks that they reach every kind of return. Another sends every read of a field through getters, and checks that no blame moves.
- For `--heap`, the model really collects, in both runtimes and in heaps that barely fit. A test checks that it collects linked objects in every kind of state.
- For `--skip-older`, the model marks before every return. It then goes through every skipped write, merges the first threat, and looks again. Tests check that the traces have skipped writes that merge late, ones that don't for each possible reason, and rivals that each part of the rule has to decide. Two more don't rely on that rule: the report says `merged late` exactly when marking finds that skipping alone was unsafe, and repeating a write changes nothing but the count.

The rest is tested by examples, and test/large.sh runs traces of a million steps or more.

## The code
| In src/ | |
|-|-|
| collector, disjoint_sets | The collector itself: union-find, and one call for each group. It never marks. |
| trace, scopes, machine, replay | Parse the statements and run them. machine_rules says what each means, for the proofs. |
| heap, reachability | Keep the variables and fields, and find each object's exact death, from time stamps and one walk of the final heap. |
| history, ledger | Each object's lifetime, the bytes after each step, and their peaks. |
| marking, heap_size | For `--heap`: find the collections in one pass over the history, without marking, and free their garbage early. |
| journal, skipping, skipped_writes | For `--skip-older`: record what the collector was told, and run it again once every death is known. A return looks only at skipped writes whose holders have moved, bundled in skew_heaps. |
| blame, skew_heaps, adjacency | Charge the waits to writes, in one sorted pass. |
| report, shares, timeline, main | The command and its output. |
| proofs/ | Lemmas, which are never compiled. |
