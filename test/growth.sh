#!/bin/sh
# Checks how the library's work grows on the runs in src/growth.tests: with the length of the journal,
# with a mistyped year, and with the length of a run of failures that's undone. stet counts the work,
# so the machine's speed doesn't matter.
set -e

# compare_work CASES LOW HIGH reads calls, one on each line, and each with an `each` of CASES cases.
# Every later case has to take more than LOW and less than HIGH times the work of the first.
compare_work() {
  calls=$(cat)
  costs=$(echo "$calls" | stet eval src/growth.tests --cost)
  echo "$costs" | awk -v calls="$(echo "$calls" | wc -l)" -v cases=$1 -v low=$2 -v high=$3 '
    /^_ = / { call = $0; first = 0 }
    index($0, " => ok (all " cases " cases)") { ran++ }
    $1 == "cost" && !first { first = $4; next }
    $1 == "cost" {
      ratio = $4 / first
      if (ratio > low && ratio < high) passed++
      else printf "%s\n  %s %.2f times the work\n", call, $3, ratio
    }
    END { exit !(ran == calls && passed == calls * (cases - 1)) }' || { echo "$costs"; return 1; }
}

habits='trusted watched hopeless litigious disorderly'
orders='oldest_first newest_first shuffled'
status=0

# A record that's entered promptly costs the same however long the ledger is. So four times the loads
# take less than five times the work.
for habit in $habits; do
  for lists in false true; do echo "_ = replay(:$habit, $lists, each(8000, 32000))"; done
done | compare_work 2 1 5 || status=1

# A date with the wrong year adds less than a quarter to the work. The first slip is the right year.
for habit in $habits; do
  echo "_ = replay(:$habit, true, 16000, each(Slip.all))"
done | compare_work 6 0 1.25 || status=1

# A result may look at each load and each failure within the time limit, but not at each failure for
# each load. So to undo a run with twice the loads takes about four times the work, and not eight.
for undoing in overturning easing passing_late; do
  for tests in $orders; do
    for undone in $orders; do
      for readings in 1 5; do
        echo "_ = undo_a_run(:$undoing, :$tests, :$undone, $readings, each(600, 1200))"
      done
    done
  done
done | compare_work 2 1 5 || status=1

exit $status
