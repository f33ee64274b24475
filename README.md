# Garbage by Association

Could your runtime do without tracing? `gba` replays a trace of calls, returns, allocations and writes under *contaminated collection*: linked objects merge into one group, which is freed when the oldest call associated with it returns. It compares that with true reachability, and ranks the writes that kept the most bytes waiting longest.

    stet build -o out/gba
    out/gba examples/server.trace

```
19 steps, 6 objects

Bytes at the end
  freed             2,000   15.5%
  live                564    4.4%
  needlessly kept  10,300   80.1%
  allocated        12,864  100.0%

Most bytes held at once
  exact collection  10,364  after step 8
  contaminated      12,864  after step 16  1.24x as much

Garbage waited, in byte-steps
  for its own call to return       0    0.0%
  because of writes           96,600  100.0%

Writes that kept the most bytes waiting longest
  byte-steps  share  most bytes  steps  line  in      write
      64,000  66.3%       8,000      8    11  render  scratch.output = html
      16,600  17.2%       8,300      2    13  handle  cache.latest = page
      16,000  16.6%       2,000      8     7  handle  request.cache = cache
```

| Option | What it does |
|-|-|
| `--top N` | Lists N writes, and not 10. |
| `--by site` | Adds up all the lines on which one function makes the same write. Use it on a long trace. |
| `--timeline` | In place of the report, lists the freed, live, kept and allocated bytes after every step. |

With no file, or with `-`, it reads standard input. It exits with 1 for a mistake in the trace, 2 for a wrong option or a file that can't be read, and 3 if output was lost. A trace of ten million steps and three million objects took about 2 seconds and 600 MB.

## Traces
Each line has one statement, which is one *step*. Indentation is ignored, and `#` starts a comment. Names are made of ASCII letters, digits and `_`.

| Statement | What it does |
|-|-|
| `a = new 64` | Allocates 64 bytes, in a new group that's tied to the current call. |
| `a = b`, `a = null` | Sets a variable. |
| `a = b.field` | Reads a field, which is null until it's written. |
| `a.field = b` | Writes a field. The two groups merge, and take the older of their frames. |
| `a.field = null` | Clears a field. A group never splits again. |
| `call f a p=b` | Calls `f`, whose variable `a` gets the caller's `a`, and whose `p` gets `b`. |
| `r = call f` | The same, and `r` gets what's returned. |
| `return a`, `return` | Ties `a`'s group to the caller, unless it has an older call already. Then frees the groups that are still tied to this call. |

A call sees only its own variables, and `global`, whose fields are your global variables, as in `global.cache = a`. An object is *live* if fields lead to it from `global` or from a variable of any running call. It's *needlessly kept* if it's neither live nor freed.

## Who gets the blame
A wait is measured in *byte-steps*: 100 bytes that are needlessly kept for 3 steps cost 300.

An object's *own call* is the one that allocated it, or a caller that it was returned to. Garbage would wait for that call with no writes at all, so that part is reported apart. After that it's *stranded*, and only writes are holding it. Stranded objects that were merged with each other are charged together, to the earliest merging write that ties them to an object that's live or whose own call is running.

So in the example, the scratch space is charged to `scratch.output = html` while the page is in use. Once the page is garbage too, both are charged to the write that put the page in the cache.

In the ranking, `share` is of all the waiting, `most bytes` is the most that the write held at once, and `steps` is how long it held any.

## What's proved, and what's tested
Proved, for every sequence of statements:
- A group is never freed while any of its members can be reached from a variable or from `global`.
- When the collector merges two groups, they take the older of their frames. When it's told that an object is returned, that group is tied to the caller or stays with an older call. Neither changes any other group's call, and a group counts as freed exactly when its call has returned.
- Given the steps at which each object was allocated, died and was freed, the four counts of bytes are exact after every step, and freed, live and needlessly kept bytes add up to the total allocated.
- The ranking is in order of cost, and has every write that cost anything, before `--top` cuts it.

Checked at run time, where a failure stops the program:
- No object was freed before the step at which it was found to be unreachable.
- In the report, the writes' costs add up to all the time that stranded objects waited.

Only tested: that each statement does what the table says, the step at which each object dies, and which write is charged. Those are compared on random traces with a slow model that marks the heap after every step. The parser's messages and the report's layout are tested by examples, and test/large.sh runs traces of a million steps or more.

## The code
| In src/ | |
|-|-|
| collector, disjoint_sets | The collector itself: union-find, and one call for each group. It never marks. |
| trace, scopes, machine, replay | Parse the statements and run them. |
| reachability | Finds each object's exact death, from time stamps and one walk of the final heap. |
| history, ledger | Each object's lifetime, and the bytes after each step. |
| blame, skew_heaps, adjacency | Charge the waits to writes, in one sorted pass. |
| report, timeline, main | The command and its output. |
