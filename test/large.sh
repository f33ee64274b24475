#!/bin/sh
# Replays traces of a million steps or more, in the shapes that would make a careless design
# quadratic or overflow its stack. Each answer is worked out here by formula.
set -e
set -u

n=500000

# Replays the file `trace` with the given options, and squeezes the report's spacing and commas.
replay() {
  "$PROGRAM" "$@" trace > report
  tr -d , < report | tr -s ' ' > out
}

expect_text() {
  grep -qF -- "$1" out || { echo "expected '$1', but got: $(head -n 30 out)"; exit 1; }
}

# One long list, built from its tail, and dropped all at once a step before the end.
awk -v n=$n 'BEGIN {
  print "call build"
  print "head = null"
  for (i = 0; i < n; i++) print "node = new 8\nnode.next = head\nhead = node"
  print "global.list = head\nreturn\nglobal.list = null\nhead = null"
}' > trace
replay
expect_text "needlessly kept $((8 * n)) 100.0%"
expect_text " $((16 * n)) 100.0% $((8 * n)) 2 $((3 * n + 3)) build global.list = head"

# Deep recursion, in which every call points a new object at its caller's. The object at depth d is
# stranded by its own return, and waits d - 1 more steps.
awk -v n=$n 'BEGIN {
  print "node = null"
  for (i = 0; i < n; i++) print "call descend parent=node\nnode = new 1\nnode.parent = parent"
  for (i = 0; i < n; i++) print "return"
}' > trace
replay --by site
expect_text "freed $n 100.0%"
expect_text " $((n * (n - 1) / 2)) 100.0% $((n - 1)) $((n - 1)) $((n - 1)) descend node.parent"

# One dead array with many elements, which are then dropped in turn. The array's charge has to move
# from each write to the next.
awk -v n=$n 'BEGIN {
  print "call fill\narray = new 100"
  for (i = 0; i < n; i++) print "item = new 0\narray." i " = item\nglobal." i " = item"
  print "return"
  for (i = 0; i < n; i++) print "global." i " = null"
}' > trace
replay --top 1
expect_text "because of writes $((100 * (n + 1))) 100.0%"

# An event loop that's cut short. Each round evicts the last one's page on its third step, and then
# reads the new one through a getter. So the page of round i waits 8 * (n - i) - 2 steps.
awk -v n=$n 'BEGIN {
  print "call serve"
  for (i = 0; i < n; i++) {
    print "call put\npage = new 1\nglobal.page = page\nreturn"
    print "x = call get\npage = global.page\nreturn page\nx = null"
  }
}' > trace
replay --by site
expect_text "$((8 * n + 1)) steps $n objects 1 call still running"
expect_text " $((n / 2)).00x as much"
expect_text " $(((4 * n - 2) * (n - 1))) 100.0% $((n - 1)) $((8 * n - 10)) $n put global.page"

# One call with a variable for every object, and a row for each in the timeline.
awk -v n=$n 'BEGIN {
  print "call wide"
  for (i = 0; i < 2 * n; i++) print "v" i " = new 3"
  print "return"
}' > trace
replay --timeline
expect_text " $((2 * n + 2)) $((6 * n)) 0 0 $((6 * n)) return"
awk 'NR > 1 && $2 + $3 + $4 != $5 { print "does not add up: " $0; exit 1 }' out

# Ten million steps in a heap with room for a million live objects and one more. Each request is
# tied to the list and outlives its call, so every allocation after the first needs a collection.
live=1000000
requests=1750000
awk -v live=$live -v requests=$requests 'BEGIN {
  print "head = null"
  for (i = 0; i < live; i++) print "node = new 8\nnode.next = head\nhead = node"
  for (i = 0; i < requests; i++) print "call handle head\nr = new 8\nr.list = head\nreturn"
}' > trace
heap=$((8 * live + 8))
count=$((requests - 1))
replay --heap $heap --by site
expect_text "contaminated $count $((count * heap)) $heap $((8 * count)) 4"
expect_text "tracing alone $count $((count * heap)) $heap $((8 * count)) 4"
expect_text "No marking is needed in a heap of $((8 * (live + requests))) bytes or more."
expect_text " $((16 * count + 8)) 100.0% 8 $((2 * count + 1)) $requests handle r.list = head"

# With a byte less, the first request doesn't fit.
code=0
"$PROGRAM" --heap $((heap - 1)) trace > report 2> out || code=$?
[ $code = 4 ] && [ ! -s report ] || { echo "expected exit code 4 and no report"; exit 1; }
expect_text "line $((3 * live + 3)): out of memory: 8,000,008 bytes are live"

# A collection at every step but the first two, in a call that then frees what's left.
awk -v n=$n 'BEGIN {
  print "call churn"
  for (i = 0; i < 2 * n; i++) print "a = new 3"
  print "return"
}' > trace
replay --heap 5 --timeline
expect_text " $((2 * n + 1)) $((6 * n - 3)) 3 0 $((6 * n)) 3 a = new 3"
expect_text " $((2 * n + 2)) $((6 * n)) 0 0 $((6 * n)) 0 return"

# Ten million steps with --skip-older. Every request points at the settings, and is freed on time.
requests=2500000
awk -v requests=$requests 'BEGIN {
  print "call serve\ncfg = new 64"
  for (i = 0; i < requests; i++) print "call handle cfg\nreq = new 8\nreq.cfg = cfg\nreturn"
  print "return"
}' > trace
replay --skip-older
expect_text "$((4 * requests + 3)) steps $((requests + 1)) objects $requests merges skipped"
expect_text "contaminated 72 after step 4 1.00x as much"

# Many skipped writes point into one group, which is then merged with many older objects and
# returned through many calls. Their holders stay reachable, and one late merge does for them all.
awk -v n=$n 'BEGIN {
  for (i = 0; i < n; i++) print "cfg = call descend"
  for (i = 0; i < n; i++) print "v" i " = new 0"
  print "cfg = new 1"
  for (i = 0; i < n; i++) {
    print "call handle cfg\nreq = new 8\nreq.cfg = cfg\nglobal." i " = req\nreturn"
  }
  for (i = n - 1; i >= 0; i--) print "v" i ".cfg = cfg"
  for (i = 1; i < n; i++) print "return cfg"
  print "return"
}' > trace
replay --skip-older --by site
expect_text "$((9 * n + 1)) steps $((2 * n + 1)) objects $n merges skipped 1 merged late"
expect_text "live $((8 * n + 1)) 100.0%"

# The deep recursion again, but its last object is stored in `global`. Each return but the first
# needs one late merge, and the whole chain is then dropped.
awk -v n=$n 'BEGIN {
  print "node = null"
  for (i = 0; i < n; i++) print "call descend parent=node\nnode = new 1\nnode.parent = parent"
  print "global.last = node"
  for (i = 0; i < n; i++) print "return"
  print "global.last = null"
}' > trace
replay --skip-older
expect_text "$n objects $((n - 1)) merges skipped $((n - 1)) merged late"
expect_text " $n 100.0% $n 1 $((3 * n + 2)) descend global.last = node"

# A pool with n skipped writes to `cfg` is passed up through 2n calls. Every second return would free
# `cfg`, and each time a new holder in an older box merges late, so the pool's writes never do. The
# pool is returned, or else it too is kept by a late merge.
rounds=100000
for is_kept_late in 0 1; do
  awk -v n=$rounds -v is_kept_late=$is_kept_late 'BEGIN {
    print "box = new 0\nup = null"
    for (i = 0; i < 2 * n; i++) print "pool = call descend up=box far=up\nbox = new 0"
    print "cfg = new 1\npool = call fill cfg\npool = new 8"
    for (i = 0; i < n; i++) print "pool." i " = cfg"
    print "return pool"
    for (i = 0; i < n; i++) {
      print "cfg = pool.0\ncall handle cfg far\nh = new 2\nh.cfg = cfg\nfar.h = h\nreturn"
      if (is_kept_late) {
        print "call keep pool up\ng = new 0\ng.pool = pool\nup.g = g\nreturn"
        print "return\ng = box.g\npool = g.pool"
      } else {
        print "return pool"
      }
      print "return pool"
    }
  }' > trace
  replay --skip-older
  late=$((rounds + rounds * is_kept_late))
  expect_text "$((rounds + late)) merges skipped $late merged late"
  expect_text "needlessly kept $((2 * (rounds - 1))) "
done

# One return needs n late merges in a row, each of which makes the next holder older. Every link of
# that chain also has a holder in the caller's box, whose write stays skipped.
awk -v n=$n 'BEGIN {
  print "call outer\nbox = new 0\ncall build box\nnode = new 1"
  for (i = 0; i < n; i++) {
    print "node = call link box next=node\nh = new 8\nh.next = next\nbox." i " = h"
    print "node = new 1\nnode.next = next\nreturn node"
  }
  print "global.list = node\nreturn\nreturn"
}' > trace
replay --skip-older
expect_text "$((2 * n)) merges skipped $n merged late"
expect_text "freed $((8 * n)) "
expect_text "live $((n + 1)) "
