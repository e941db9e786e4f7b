#!/bin/sh
# Runs large scenarios through the built program.
set -e

# The largest that the generator writes.
"$PROGRAM" generate --nodes 1000 --days 100000 > long.txt
"$PROGRAM" run long.txt --quiet > out
test "$(tail -n 1 out)" = "No withdrawn listing reappeared."

# 20,000 listings at once on a ring of ten nodes. Half are adopted, and then all expire. Both
# reports list n0's notes of the 9,000 that it didn't post.
awk 'BEGIN {
  for (i = 0; i < 10; i++) print "nodes n" i
  for (i = 0; i < 10; i++) print "link n" i, "n" (i + 1) % 10, "1m"
  for (i = 0; i < 20000; i++) print "post n" i % 10, "pet" i "\nwait 1s"
  print "wait 1h"
  for (i = 0; i < 10000; i++) print "adopt n0 pet" i
  print "wait 1h\nshow\nwait 15d"
}' | "$PROGRAM" run - --quiet > out
test "$(grep -c '  visible ' out)" = 100000
test "$(grep -c '  withdrawn ' out)" = 100000
test "$(grep -c '  noted ' out)" = 18000
test "$(grep -c '^  nothing$' out)" = 9

# 20,000 listings whose adoptions are noted by ten sites that never got them. Five are then linked
# to the poster and withdraw them all, and all ten keep their notes to the last second.
awk 'BEGIN {
  print "nodes shelter"
  for (i = 0; i < 20000; i++) print "post shelter pet" i
  for (n = 0; n < 10; n++) {
    print "nodes n" n
    for (i = 0; i < 20000; i++) print "adopt n" n, "pet" i
  }
  for (n = 0; n < 5; n++) print "link shelter n" n, "1m"
  print "wait 56d3h59m59s\nshow\nwait 1s"
}' | timeout 20 "$PROGRAM" run - > out
test "$(grep -c " withdraws pet.*'s listing from shelter" out)" = 100000
test "$(grep -c '  noted ' out)" = 200000
test "$(grep -c " 56d4h .* forgets pet.*'s adoption" out)" = 200000

# 10,000 sites around a hub, each with its own delay and clock, so that few things coincide.
awk 'BEGIN {
  for (i = 0; i < 10000; i++) print "nodes n" i "\nclock n" i, (i * 37) % 7200 - 3600 "s"
  for (i = 1; i < 10000; i++) print "link n0 n" i, (i * 53) % 3600 "s"
  for (i = 0; i < 200; i++) print "post n" i, "pet" i "\nwait 3h"
  print "wait 15d"
}' | timeout 60 "$PROGRAM" run - --quiet > out
test "$(grep -c '^  nothing$' out)" = 10000

# 20,000 listings on a ring of ten nodes, whose clocks wander by seconds every ten minutes.
awk 'BEGIN {
  for (i = 0; i < 10; i++) print "nodes n" i
  for (i = 0; i < 10; i++) print "link n" i, "n" (i + 1) % 10, "1m"
  for (i = 0; i < 20000; i++) print "post n" i % 10, "pet" i "\nwait 1s"
  for (tick = 0; tick < 13 * 144; tick++) {
    for (i = 0; i < 10; i++) print "clock n" i, (tick * 7 + i) % 60 "s"
    print "wait 10m"
  }
}' | timeout 20 "$PROGRAM" run - --quiet > out
test "$(grep -c '  visible ' out)" = 200000

# One animal on a ring of ten nodes, which is relisted, adopted and returned 50,000 times over.
awk 'BEGIN {
  for (i = 0; i < 10; i++) print "nodes n" i
  for (i = 0; i < 10; i++) print "link n" i, "n" (i + 1) % 10, "1m"
  print "post n0 Rex"
  for (i = 0; i < 50000; i++) {
    print "wait 1h\nrelist n0 Rex\nadopt n" i % 10, "Rex\nwait 5h\nreturn n0 Rex"
  }
  print "wait 1h\nreplay n5 Rex"
}' | timeout 20 "$PROGRAM" run - --quiet > out
test "$(grep -c '^  Rex (100001)  visible ' out)" = 10

# One animal that's adopted and returned 100,000 times before any listing expires. The partner drops
# the last, turns all the others away in a replay, and in the end forgets all their marks.
awk 'BEGIN {
  print "nodes shelter partner\nlink shelter partner\npost shelter Rex"
  for (i = 0; i < 100000; i++) print "wait 1s\nadopt shelter Rex\nreturn shelter Rex"
  print "drop partner Rex\nreplay partner Rex listings\nwait 15d"
}' | timeout 20 "$PROGRAM" run - > out
test "$(grep -c ' from a replay: it remembers the withdrawal$' out)" = 100000
test "$(grep -c " gets Rex (100001)'s listing from a replay" out)" = 1

# The same with a relisting in each stay, so that half the listings have no mark of their own.
awk 'BEGIN {
  print "nodes shelter partner\nlink shelter partner\npost shelter Rex"
  for (i = 0; i < 100000; i++) {
    print "wait 1s\nrelist shelter Rex\nwait 1s\nadopt shelter Rex\nreturn shelter Rex"
  }
  print "drop partner Rex\nreplay partner Rex listings\nwait 15d"
}' | timeout 20 "$PROGRAM" run - > out
test "$(grep -c ' from a replay: it remembers the withdrawal$' out)" = 200000
test "$(grep -c " gets Rex (200001)'s listing from a replay" out)" = 1
