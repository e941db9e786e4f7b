#!/bin/sh
# A step's time depends on what it touches, and not on what else is in the scenario. This takes
# 50,000 rounds of every kind of step but `show`, amid a crowd that they don't concern. That needs a
# few seconds, unless some step or event looks through the crowd, and then it needs minutes.
set -e

# Prints the rounds' events, given a clock error, and the crowd's lines on standard input.
events_amid() {
  {
    printf '%s\n' 'lifetime 10000d' "clock-error $1" 'nodes lone poster mirror left right away'
    cat
    awk 'BEGIN {
      print "wait 1d\nlink poster mirror 1s"
      for (i = 0; i < 50000; i++) {
        print "post poster pet" i, "5s\nrenew poster pet" i, "10s\nwait 1s"
        print "replay lone pet" i "\ndrop lone pet" i
        print "replay lone pet" i "\nadopt mirror pet" i "\npost lone pet" i "b 2s\nwait 2s"
        print "adopt away pet" i "\nreplay away pet" i " listings\nadopt left pet" i
        print "clock lone +2s\nclock lone -2s\ncrash lone\nrestart lone"
        print "link left right\ncrash left\nrestart left\ncut left right"
      }
      print "wait 1h"
    }'
  } > scenario.txt
  timeout 30 "$PROGRAM" run scenario.txt > out
  grep pet out | tr -s ' '
}

events_amid 2s < /dev/null > alone
test "$(grep -c " forgets pet" alone)" = 200000
test "$(grep -c " notes pet" alone)" = 150000
test "$(grep -c " lone drops pet" alone)" = 50000
test "$(grep -c " away withdraws pet" alone)" = 50000

# 200,000 other nodes, each waiting for a listing of its own to expire.
awk 'BEGIN { for (i = 0; i < 200000; i++) print "nodes " i "\npost " i, "other" i }' |
  events_amid 2s > crowded
cmp alone crowded

# 100,000 other records on the node whose clock moves and that restarts: live listings, withdrawals,
# and expired listings that a wide clock error keeps it from forgetting.
events_amid 100d < /dev/null > alone
awk 'BEGIN {
  for (i = 0; i < 100000; i++) {
    print "post lone other" i, (i % 3 == 0 ? "1s" : "10000d")
    if (i % 3 == 1) print "adopt lone other" i
  }
}' | events_amid 100d > crowded
cmp alone crowded

# 100,000 other notes on that node, and as many on one that's linked and restarts.
awk 'BEGIN {
  print "nodes elsewhere"
  for (i = 0; i < 100000; i++) {
    print "post elsewhere other" i "\nadopt lone other" i "\nadopt left other" i
  }
}' | events_amid 100d > crowded
cmp alone crowded
