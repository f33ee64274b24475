# Reviews

## 2027-01-09, second review, at 04e7873
No new bug was found in the code. One promise in README.md and NOTES.md is false, and the first review's bug, below, is still there.

### Bug: `--skip-older` isn't the "best case" that README.md and NOTES.md call it
They say that a runtime that never marks would also merge late for holders that are garbage, so the report is a best case. Run `gba --skip-older` on this:

    call outer
      box = new 1
      call main box
        cfg = new 10
        call handle box cfg
          d = new 1
          d.cfg = cfg       # Line 7 is skipped, and d is soon garbage.
          global.d = d
          global.d = null
          a = new 1
          a.cfg = cfg       # Line 11 is skipped, and a stays reachable.
          box.a = a
        return
      return                # Line 14 would free cfg.
      a = box.a
      cfg = a.cfg
      big = new 1000000
      big.cfg = cfg         # Line 18
      global.cfg = cfg
    return

**The right answer,** if it's a best case, is at most 3 bytes needlessly kept. The runtime that never marks merges line 7 too, which ties `cfg` to the top level. So it skips line 18, and frees `big` on time.

**The program** reports 0 bytes freed and 1,000,003 needlessly kept, and blames line 18. That follows rules 14 and 15 exactly, and its one late merge is needed, so fixing the first review's bug won't change it. It's the promise that's wrong, and a designer who takes the report as a lower bound could drop a design that works. This is rare: on 21,259 random traces with late merges, that runtime's garbage waited longer on 1,173, and less on none. It bears on NOTES.md's open question.

### More on the first review's bug
It also shows when the needless write comes first. In that review's trace, move the three lines that make and store `b` above the three for `a`. The program again reports 1,000,001 bytes needlessly kept, and blames `b.cfg = cfg`. The right answer is again 0, since merging `a.cfg = cfg` alone is safe. Try a fix on both orders: a model that took the late merges in the trace's order, and left out those whose target was already safe, still kept the 1,000,001 bytes here.

### For the owner to decide
- **Which of two identical skipped writes should be blamed?** If `req.cfg = cfg` is skipped twice for the same two objects and then merges late, the second line gets the blame. Without `--skip-older` the first does. Removing the listed line only moves its cost to the other, as README.md warns, so I don't count it as a bug.

### What I tried
- **Long traces against a new model** that marks after every step: 4,128 random traces of 1,000 to 8,000 steps, with mixes of all the options, sizes up to 10^15 bytes, and fields named like variables or keywords. The timeline, the skipped count, the wait for own calls, the whole ranking apart from its shares, and both rows on marking all matched.
- **Traces built to merge late:** the 21,259 above. The timeline and the ranking matched that model, nothing reachable was freed, and `--skip-older` never added a collection.
- **The ticket's "as before, and no slower",** against a build of e552be3. Every long trace that was run without `--skip-older` got the same output, byte for byte. On three traces of about ten million steps, the times differed by less than the noise.
- **Awkward input and output:** a named pipe, a socket, a terminal, non-blocking pipes, a writer or a reader that stalls for two minutes, a stop and a continue, standard input that's partly read, a byte order mark and a CR LF split across reads, and odd file names. A trace that's renamed over or deleted while it's read gets its own answer. One that's emptied is refused with exit code 2.
- **Seven more shapes of about ten million steps,** such as calls five million deep, a million returns that each merge late, fields that come and go, and long names. Also a ranking of 2.5 million rows, and a timeline of 700 MB. The slowest took 6.5 seconds, and the largest 1.5 GB.

## 2027-01-09, at f360132
One bug, with `--skip-older`. None was found without it.

### Bug: a skipped write merges late though its target is already safe
Run `gba --skip-older` on this:

    call main
      big = new 1000000
      call setup big
        cfg = new 10
        call handle big cfg
          a = new 1
          a.cfg = cfg       # Line 7 is skipped.
          global.last = a
          b = new 1
          b.cfg = cfg       # Line 10 is skipped.
          big.b = b
        return
      return                # Line 13 would free cfg.
    return

**The right answer** is 1,000,001 bytes freed, 11 live and 0 needlessly kept, with no write blamed. The ticket says that lines 7 and 10 skip their merges, and only safety outranks that. Line 7 has to merge late, which ties `cfg` to the top level for good. No return can then free line 10's target, so line 10 stays skipped: NOTES.md's rule 15 allows a late merge "only if a return would otherwise free its target". So `main`'s return frees `big` and `b`. README.md also calls the answer "a best case".

**The program** merges line 10 too. It reports 0 bytes freed and 1,000,001 needlessly kept, and gives all the blame to `b.cfg = cfg`, under a first line that says `2 merges skipped`. With `b.cfg = null` on line 10, it frees the 1,000,001 bytes and keeps `cfg`, so that merge wasn't needed.

This can hide all that the option buys. Repeat the trace 1,000 times and add `--heap 4M`. The program says that groups need 249 collections, or a heap of 1,000,012,000 bytes, just as it does without `--skip-older`. With line 10 left unmerged, they need no collection, and a heap of 1,011,001.

README.md's "the skipped writes that do so *merge late*" can be read as describing this, and the tests' slow model does the same. But it doesn't square with the ticket, rule 15 or "a best case".

### For the owner to decide
- **The report doesn't warn that the ticket's rule was unsafe for a trace.** On the trace in NOTES.md's open question, it says `1 merge skipped`, 0 bytes needlessly kept and `No write kept any bytes waiting.` In fact that write merged late, and a runtime built to the ticket's rule would have freed a reachable object. A designer who goes by the report could ship that runtime. README.md explains late merges, but nothing says whether a given trace had any. Should the report count them?

The other named gaps that I tried behave as README.md says, and the owner has accepted them: a write that merged nothing isn't listed, and a trace may end with calls still running.

### What I tried
- **A separate model,** written from README.md and NOTES.md, that marks after every step. Every number in the report and the timeline matched on about 188,000 random traces, with mixes of `--skip-older`, `--heap`, `--by site` and `--top`. About 13,000 of them had late merges. The model makes all of a return's late merges, as the program does, so the bug above was found by hand. Each trace was also run in a heap one byte too small.
- **Odd text:** an empty trace, a byte order mark, CR LF and stray CRs, bytes that aren't UTF-8 in a comment, a comment of 200 MB, a call with three million arguments, misplaced keywords, badly written sizes, 2^63 - 1 bytes, and a last line with no line feed.
- **Options and files:** wrong, repeated and extreme options, a folder, a link, closed input and output, a full disk, a reader that goes away, and the timeline piped back in.
- **Ten million steps in nine shapes,** each with and without `--heap` and `--skip-older`. Most took under 5 seconds. The slowest was eight million writes among two million variables at random: 13 seconds, or 17 with `--skip-older`, and about linear in its size. The largest was ten million skipped writes to different fields, at 2.9 GB. So README.md's times and sizes aren't upper bounds.
- **The run-time safety check.** In a scratch copy with late merges turned off, it stopped the program on the trace above, with no report.
