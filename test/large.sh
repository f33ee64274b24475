#!/bin/sh
# Replays traces of a million steps or more, in the shapes that would make a careless design
# quadratic or overflow its stack. Each answer is worked out here by formula.
set -e
set -u

n=500000

# Replays the file `trace` with the given options, and squeezes the report's spacing and commas.
replay() {
  "$PROGRAM" "$@" trace > report
  tr -d , < report | tr -s ' ' > out
}

expect_text() {
  grep -qF -- "$1" out || { echo "expected '$1', but got: $(head -n 30 out)"; exit 1; }
}

# One long list, built from its tail, and dropped all at once a step before the end.
awk -v n=$n 'BEGIN {
  print "call build"
  print "head = null"
  for (i = 0; i < n; i++) print "node = new 8\nnode.next = head\nhead = node"
  print "global.list = head\nreturn\nglobal.list = null\nhead = null"
}' > trace
replay
expect_text "needlessly kept $((8 * n)) 100.0%"
expect_text " $((16 * n)) 100.0% $((8 * n)) 2 $((3 * n + 3)) build global.list = head"

# Deep recursion, in which every call points a new object at its caller's. The object at depth d is
# stranded by its own return, and waits d - 1 more steps.
awk -v n=$n 'BEGIN {
  print "node = null"
  for (i = 0; i < n; i++) print "call descend parent=node\nnode = new 1\nnode.parent = parent"
  for (i = 0; i < n; i++) print "return"
}' > trace
replay --by site
expect_text "freed $n 100.0%"
expect_text " $((n * (n - 1) / 2)) 100.0% $((n - 1)) $((n - 1)) $((n - 1)) descend node.parent"

# One dead array with many elements, which are then dropped in turn. The array's charge has to move
# from each write to the next.
awk -v n=$n 'BEGIN {
  print "call fill\narray = new 100"
  for (i = 0; i < n; i++) print "item = new 0\narray." i " = item\nglobal." i " = item"
  print "return"
  for (i = 0; i < n; i++) print "global." i " = null"
}' > trace
replay --top 1
expect_text "because of writes $((100 * (n + 1))) 100.0%"

# An event loop that's cut short. Each round evicts the last one's page on its third step, and then
# reads the new one through a getter. So the page of round i waits 8 * (n - i) - 2 steps.
awk -v n=$n 'BEGIN {
  print "call serve"
  for (i = 0; i < n; i++) {
    print "call put\npage = new 1\nglobal.page = page\nreturn"
    print "x = call get\npage = global.page\nreturn page\nx = null"
  }
}' > trace
replay --by site
expect_text "$((8 * n + 1)) steps $n objects 1 call still running"
expect_text " $((n / 2)).00x as much"
expect_text " $(((4 * n - 2) * (n - 1))) 100.0% $((n - 1)) $((8 * n - 10)) $n put global.page"

# One call with a variable for every object, and a row for each in the timeline.
awk -v n=$n 'BEGIN {
  print "call wide"
  for (i = 0; i < 2 * n; i++) print "v" i " = new 3"
  print "return"
}' > trace
replay --timeline
expect_text " $((2 * n + 2)) $((6 * n)) 0 0 $((6 * n)) return"
awk 'NR > 1 && $2 + $3 + $4 != $5 { print "does not add up: " $0; exit 1 }' out
