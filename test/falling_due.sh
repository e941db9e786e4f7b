#!/bin/sh
# Partners that each withdrew a different renewal are all linked just as those withdrawals fall due.
# That takes well under a second, unless the withdrawals multiply, and then it takes minutes.
set -e

# Takes the number of partners, the seconds between their deadlines and between their clocks, and
# how many seconds after the poster forgets its listing they're linked.
check() {
  awk -v n="$1" -v gap="$2" -v late="$3" 'BEGIN {
    print "renewals " n "\nnodes s\npost s Rex"
    for (i = 0; i < n; i++) {
      print "nodes p" i "\nclock p" i, "-" i * gap "s\nlink s p" i "\ncut s p" i
      print "adopt p" i, "Rex\nwait " 14 * 86400 - gap "s\nrenew s Rex"
    }
    print "wait 14d2h" late "s"
    for (i = 0; i < n; i++) for (j = 0; j < i; j++) print "link p" i, "p" j, (i * j + i + j) % 4 "s"
    for (i = 0; i < 100; i++) print "wait 1s"
    print "wait 1d"
  }' | timeout 5 "$PROGRAM" run - --quiet > out

  # All that's left is the note of each partner but the first.
  test "$(grep -c '^  Rex  noted ' out)" = $(($1 - 1))
  test "$(grep -c '^  nothing$' out)" = 2
  test "$(grep -c '^  ' out)" = $(($1 + 1))
}

check 30 60 1740
check 60 60 3540
check 60 60 1800
check 60 1 30
