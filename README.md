# Garbage by Association

`gba` is for the designer of a small runtime who wonders whether it could do without a tracing garbage collector. The alternative that it tries is *contaminated collection*, in which linked objects merge into one group, and a group is freed when the oldest call associated with it returns. That never has to mark the heap, but it keeps some garbage for too long.

You give `gba` a *trace*, which lists a program's calls, returns, allocations and writes. It replays the trace under contaminated collection, compares that with true reachability, and ranks the writes that kept the most bytes waiting longest.

## A first run
This trace is in examples/server.trace. `new 64` allocates 64 bytes, and `request.cache = cache` writes a field.

```
# A tiny server handles two requests. Its cache only ever needs the latest page.
call serve
  cache = new 64

  call handle cache
    request = new 2000
    request.cache = cache     # It only points up, but that ties it to the cache.
    page = call render
      html = new 300
      scratch = new 8000
      scratch.output = html   # The scratch space now goes wherever the page does.
    return html
    cache.latest = page
  return

  call handle cache
    request = new 2000        # This one links to nothing, and is freed on time.
    page = call render
      html = new 500
    return html
    cache.latest = page       # The first page is garbage now, but it can't leave the group.
  return
```

Build the program and replay the trace, from the top of the project:

    stet build -o out/gba
    out/gba examples/server.trace

```
19 steps, 6 objects, 1 call still running

Bytes at the end
  freed             2,000   15.5%
  live                564    4.4%
  needlessly kept  10,300   80.1%
  allocated        12,864  100.0%

Most bytes held at once
  exact collection  10,364  after step 8
  contaminated      12,864  after step 16  1.24x as much

Garbage waited, in byte-steps
  for its own call to return       0    0.0%
  because of writes           96,600  100.0%

Writes that kept the most bytes waiting longest
  byte-steps  share  most bytes  steps  line  in      write
      64,000  66.3%       8,000      8    11  render  scratch.output = html
      16,600  17.2%       8,300      2    13  handle  cache.latest = page
      16,000  16.6%       2,000      8     7  handle  request.cache = cache
```

Each statement is one *step*. After the last, 564 bytes are still in use, and 10,300 are garbage that contaminated collection hasn't freed. At its worst, it held 1.24 times as much as a collector that frees each object the moment it becomes unreachable. The last table says where to look first: line 11 kept 8,000 bytes of scratch space waiting for 8 steps.

The first line counts any calls that are still running after the last step, apart from the top level. Here that's `serve`. It's no mistake, but bytes that their returns would free are still counted as live or needlessly kept at the end.

## Traces
A line is blank or has one statement, which is one step. Lines end with LF or CR LF, and a CR anywhere else is a mistake. Indentation is ignored, and `#` starts a comment. Names are made of ASCII letters, digits and `_`.

| Statement | What it does |
|-|-|
| `a = new 64` | Allocates 64 bytes, in a new group that's tied to the current call. |
| `a = b`, `a = null` | Sets a variable. |
| `a = b.field` | Reads a field, which is null until it's written. |
| `a.field = b` | Writes a field. The two groups merge, and take the older of their frames, unless `--skip-older` skips that. |
| `a.field = null` | Clears a field. A group never splits again. |
| `call f a p=b` | Calls `f`, whose variable `a` gets the caller's `a`, and whose `p` gets `b`. |
| `r = call f` | The same, and `r` gets what's returned. |
| `return a`, `return` | Ties `a`'s group to the caller, even one that ignores the result, unless it has an older call already. Then frees the groups that are still tied to this call. |

A call sees only its own variables, and `global`, whose fields are your global variables, as in `global.cache = a`. An object is *live* if fields lead to it from `global` or from a variable of any running call. It's *needlessly kept* if it's neither live nor freed.

A trace with a mistake gets no report, only a message with the line's number. It's a mistake to write a line that isn't a statement, read a variable that the call hasn't set, use a field of null, give a parameter twice, return from the top level, or allocate more than 2^63 - 1 bytes in all.

## Options and exit codes
`gba` reads the trace from the file that you name. With no file, or with `-`, it reads standard input.

| Option | What it does |
|-|-|
| `--top N` | Lists N writes, and not 10. |
| `--by site` | Adds up all the lines on which one function makes the same write. Use it on a long trace. |
| `--timeline` | In place of the report, lists the freed, live, kept and allocated bytes after every step. |
| `--heap SIZE` | Replays in a heap of SIZE bytes, such as `4096`, `64K` or `2M`, and marks whenever that overflows. |
| `--skip-older` | Skips the merge when a write points at a group with an older call. |

It exits with 0 if it succeeds, 1 for a mistake in the trace, 2 for a wrong option or a file that can't be read, 3 if the report or the timeline couldn't be written, 4 if the trace doesn't fit in `--heap`, and 141 if its reader went away, as with `| head`.

## Who gets the blame
A wait is measured in *byte-steps*: 100 bytes that are needlessly kept for 3 steps cost 300.

An object's *own call* starts as the call that allocated it. `return a` makes the caller the own call of `a`'s object in just two cases:
- The returning call is that object's own call, wherever its group is tied.
- The object's group was tied to the returning call, so that this return is what moves the group.

Any other return leaves the own call as it was, even if that call has ended, and no return changes the own call of any object but the one returned. So a getter that returns a cached object doesn't excuse the write that cached it.

No write is blamed for garbage whose own call is still running, and that wait is reported apart. Once that call has returned, the garbage is *stranded*, and only writes are holding it. Stranded objects that were merged with each other are charged together, to the earliest merging write that ties them to an object that's live or whose own call is running.

So in the example, the scratch space is charged to `scratch.output = html` while the page is in use. Once the page is garbage too, both are charged to the write that put the page in the cache.

In the ranking, `share` is of all the waiting, `most bytes` is the most that the write held at once, and `steps` is how long it held any.

**Removing the top write may only move its cost to another.** Nothing is charged twice, and a write that merged nothing isn't listed. After `a.x = global` and `a.y = global`, the first gets all the blame, but without it the second would keep just as much. So replay the trace after each change.

## A heap of fixed size
With `--heap`, a statement that leaves more than SIZE bytes held ends with a *collection*. That marks the live objects and frees every needlessly kept one, whatever its group. Here, each of 100 requests leaks 100 bytes and uses 900 more:

    for i in $(seq 100); do
      printf 'call handle\nlog = new 100\nlog.up = global\ntmp = new 900\nreturn\n'
    done | out/gba --heap 4K

The report gains a section, which compares that with a runtime that has no groups:

```
Marking in a heap of 4,096 bytes
                 collections  marked  most marked  collected  shortest gap
  contaminated             3   3,000        1,000      9,300           155
  tracing alone           24   2,400          100     96,000            20
  No marking is needed in a heap of 10,900 bytes or more.
```

`marked` adds up the live bytes at each collection, and `most marked` is the most at one. `collected` is the bytes that collections freed, and `shortest gap` is the fewest steps from one to the next. Groups never need more collections than tracing alone. But those fall at other steps, so they may mark more bytes, as they do here.

The rest of the report counts what's left after collections, and the timeline gains a column `collected`. A collection changes no group, tie or own call. Garbage is charged just as it would be without `--heap` until it's freed, so an object that was collected still links its neighbors for blame.

If more than SIZE bytes are ever live, there's no report or timeline. With `--heap 900`, the trace above gets:

    gba: line 4: out of memory: 1,000 bytes are live, and the trace needs a heap of 1,000

## Skipping merges
With `--skip-older`, `a.f = b` sets the field but skips the merge if, at that step, `b`'s group is tied to an older call than `a`'s. What counts is each group's tie, and not the call that allocated the object. `global` is tied to the top level, which is the oldest call. In the first example, that frees the first request on time:

    out/gba --skip-older examples/server.trace

```
19 steps, 6 objects, 1 call still running, 1 merge skipped

Bytes at the end
  freed             4,000   31.1%
  live                564    4.4%
  needlessly kept   8,300   64.5%
  allocated        12,864  100.0%

Most bytes held at once
  exact collection  10,364  after step 8
  contaminated      10,864  after step 16  1.05x as much

Garbage waited, in byte-steps
  for its own call to return       0    0.0%
  because of writes           80,600  100.0%

Writes that kept the most bytes waiting longest
  byte-steps  share  most bytes  steps  line  in      write
      64,000  79.4%       8,000      8    11  render  scratch.output = html
      16,600  20.6%       8,300      2    13  handle  cache.latest = page
```

The first line counts every write that skipped its merge, even a repeat. If any of them merged late, it ends with how many, as in `2 merges skipped, 1 merged late`. The option works with all the others. With `--heap`, the `contaminated` row and the heap that needs no marking follow it, and `tracing alone` doesn't.

### Late merges
**Comparing the two calls isn't enough to make a runtime safe.** In `req.cfg = cfg`, `req` is the write's *holder* and `cfg` is its *target*. After that write is skipped, `global.last = req` lets `req` outlive the call that `cfg` is tied to. A skipped write *threatens* a return if its field still points at its target, its holder is reachable afterwards, and the return would free its target. While any write does, one *merges late*, and the return looks again:
- It takes the write whose holder's group is now tied to the oldest call. The returned object's group counts as tied to the caller, unless its call is older.
- On a tie, it takes the earliest in the trace.
- The others stay skipped, and may threaten a later return.

A write that merges late still counts as skipped, and can be blamed like any other merge. If a skipped write stores the object that its field already has, the earlier write is the one that may merge late. If the field held anything else in between, it's the later one.

**If you're building such a runtime, `merged late` is a warning.** It means that on this trace, a runtime that only compares the two calls would free a reachable object. Yours would have to remember its skipped writes, and merge them before their targets are freed. If the first line has no such count, comparing was enough for this trace, which says nothing of another.

`gba` chooses its late merges by true reachability, which a runtime that never marks doesn't have. That runtime would also merge for holders that are garbage, and **it may keep more or less than the report shows.** An extra merge keeps more at first, but it ties a group to an older call, so a later write may be skipped there that merges here.

## Time and memory
These are measurements, each of one trace of about ten million steps on one machine. **They aren't limits, and other traces cost more.** It depends most on how many different variables and fields a trace uses, and how widely it jumps among them.

| Trace | Options | Seconds | Memory |
|-|-|-:|-:|
| 2.5 million short calls, whose objects all point at one older object | | 2 | 0.5 GB |
| The same | `--skip-older` | 3 | 1.2 GB |
| A million live objects, and then a collection at nearly every allocation | `--heap` | 3 | 0.7 GB |
| 770,000 writes between two groups, which stay skipped through as many late merges | `--skip-older` | 4 | 1.1 GB |
| Ten million skipped writes to different fields | `--skip-older` | 10 | 2.7 GB |
| Eight million random writes among two million variables | | 16 | 0.8 GB |
| The same | `--skip-older` | 22 | 1.5 GB |
| Skipped writes from each of 1,200 groups to each of 1,200 others, as below | `--skip-older` | 41 | 1.0 GB |

Time is about in proportion to a trace's length, but **with `--skip-older`, one kind of trace takes more than proportional time.** It has skipped writes between many different pairs of groups. Again and again, all the holders' groups move to older calls, and every target is kept by a late merge with yet another group. The last row does that 250 times over, and four times as many steps of it take about eight times as long. Many writes between a few groups, or between one group and many, aren't affected.

## What's proved, and what's tested
In short, it's proved that no run which finishes frees a reachable object, and that without `--skip-older` the counts of bytes, the peaks and the total waits are right. Which write gets the blame is only tested. So are reading the trace and printing the report, since the proofs start from parsed statements and end at numbers.

With `--skip-older`, the proofs have two limits:
- **Its safety leans on a check made during the run.** Before anything is printed, the step that freed each object is compared with the step at which it became unreachable, and the program stops if it was freed too soon. So every run that finishes is safe. That the late merges are always enough to pass the check is only tested.
- **The step that frees each object is only tested, and so is its own call.** The freed and needlessly kept bytes, the contaminated peak and collections, and the waits are all worked out from those two. So with the option, they're proved right only if those two are.

### Proved
Within those limits, these hold for every trace, and with any options unless they say otherwise. They're about runs that finish, and don't rule out a panic or a hang.
- **Safety.** A group is never freed while any of its members can be reached from a variable or from `global`, and no collection frees a live object.
- **Statements.** Each statement changes just the variables or the field that the table says, and is refused exactly when it reads a variable that isn't set, uses a field of null, repeats a parameter, returns from the top level or allocates more than 2^63 - 1 bytes in all. The count of running calls is of just those that haven't returned, apart from the top level.
- **Groups.** Without `--skip-older`, a write merges its two objects' groups, which take the older of their frames. `return a` ties `a`'s group to the caller or leaves it with an older call, and no statement changes any other group's call. An object is counted as freed from the very step at which its group's call returned, unless a collection freed it first. Only a write that merged two groups is recorded for blame.
- **Own calls.** Without `--skip-older`, an object's own call starts as the one that allocated it, and changes in just the two cases under "Who gets the blame". Once it has ended, nothing changes it unless the object's group moves.
- **Bytes.** An object is counted as live after just those steps at which fields led to it from a variable or from `global`. The freed, live, needlessly kept and allocated bytes are exact after every step, and the first three add up to the last.
- **Peaks.** The exact peak is the most bytes that were live at once, and the contaminated peak is the most that were allocated and not yet freed. Each has the first step that reached it. Their ratio is rounded to the nearest hundredth, with a tie going to the even one.
- **Waits.** The two kinds of waiting add up to every step that each byte was needlessly kept. Garbage's wait is put down to writes from the very step at which its own call returned, or from its death if that came later. A share of the total is right to the nearest 0.1%.
- **Ranking.** Every write that was charged anything is listed exactly once, dearest first, before `--top` cuts the list. Writes that tie stay in the order in which they were recorded.
- **Collections.** With `--heap`, the bytes held fit in the heap after every step. In both runtimes, a collection runs at just the steps where they otherwise wouldn't, and groups never need more collections than tracing alone. An object is freed by the first collection that finds it needlessly kept, if there is one, and nothing else about it changes.
- **Marking.** A collection counts the live bytes as marked, and all the others that were held as collected. Each row's count, two sums, most marked and shortest gap are exact for its list of collections. The heap that needs no marking is the contaminated peak without `--heap`.
- **Skipping.** With `--skip-older`, a write is skipped and counted exactly when its target's group is tied to an older call than its holder's, and otherwise merges as usual. It merges late only if its holder is live after that return, and the return would still free its target after the late merges so far. The option changes no object's size, birth or death, and so no step's live or allocated bytes.
- **Mistakes.** A line is refused only if it can't be parsed or its statement is refused. The replay stops there, and gives that line's number. The program then writes no report, and doesn't exit with 0.
- **Running out of memory.** Memory runs out exactly when the exact peak is more than SIZE. The first such step, its live bytes and the peak are exact. The program then writes no report or timeline and exits with 4, which no other replay does.
- **Success.** Once a trace has been replayed, and fits in any `--heap`, the program exits with 0 exactly when none of its output was lost.

The program also checks some rules as it runs, and stops if one fails. It checks that no object was freed while it was reachable, that no return freed one before its own call returned, and that the writes' costs in the report add up to all the time that stranded objects waited. With `--skip-older`, it checks that no object is freed later than it would otherwise have been, so that without `--heap` no step holds more bytes.

### Only tested
- **Blame.** Tests check which write or site is charged, its `most bytes` and `steps`, and that a collection moves no other byte's blame.
- **The rest of `--skip-older`.** Tests check that every statement reaches the collector, how returns move groups, that a write which merges late is still in its field, which threat goes first, and the count of late merges.
- **Reading.** Tests check the parser, how SIZE is read, that every line reaches the replay and its statement is run once, and that each option takes effect.
- **Printing.** Tests check that each number is in its place, that the ratio is of the right two peaks, and that each row on marking has the right collections. They also cover the cut by `--top`, the spacing of columns, the messages, the line at which memory ran out, and the exit codes other than 0 and 4.
- **The checks made during a run.** It's only tested that they never fail.

The main tests compare the whole report and the timeline, on random traces, with those of a slow model. That model marks the heap after every step, really collects in heaps that barely fit, and goes through every skipped write at every return. Other tests check that those traces reach each kind of return, collected object and late merge.

Some tests don't rely on the model's rules. They check that reading fields through getters moves no blame, that repeating a write changes nothing but the count of skips, and that the report says `merged late` exactly when marking finds that skipping alone was unsafe. The rest is tested by examples, and test/large.sh runs traces of a million steps or more.

## The code
To check a change, run `stet prove --thorough` and then `stet test --thorough --scripts`. NOTES.md has the rules that must always hold.

| In src/ | What they do |
|-|-|
| collector, disjoint_sets | These are the collector itself, with union-find and one call for each group. It never marks. |
| trace, scopes, machine, replay | These parse the statements and run them. machine_rules says what each means, for the proofs. |
| own_calls | This has the rules for own calls, which machine and skipping share. |
| heap, reachability | These keep the variables and fields, and find each object's exact death, from time stamps and one walk of the final heap. |
| history, ledger | These hold each object's lifetime, the bytes after each step, and their peaks. |
| marking, heap_size | For `--heap`, these find the collections in one pass over the history, without marking, and free their garbage early. |
| journal, skipping, skipped_writes | For `--skip-older`, these record what the collector was told, and run it again once every death is known. A return looks only at skipped writes whose holders have moved, bundled in skew_heaps. |
| blame, skew_heaps, adjacency | These charge the waits to writes, in one sorted pass. |
| report, shares, timeline, main | These are the command and its output. |
| proofs/ | This has lemmas, which are never compiled. |
| testing/ | This has the tests' helpers. model is the slow model, and model_report is what it would print. random_traces makes up traces, and situations says what they reached. command and histories run the real program. |

A feature's tests are in the .tests file beside its module, including those that run the whole command. Late merges have late_merges.tests, and readme.tests runs this page's examples.

machine_rules, the other spec functions and the slow model look like the code that they check. Never merge them with it, since one slip would then change both.
