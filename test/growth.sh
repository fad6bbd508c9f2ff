#!/bin/sh
# A record that's entered promptly costs the same however long the ledger is. So for each habit in
# src/growth.tests, four times the loads have to take less than five times the work. stet counts the
# work, so the machine's speed doesn't matter.
set -e

status=0
for habit in trusted watched hopeless litigious disorderly; do
  for lists in false true; do
    costs=$(stet eval src/growth.tests --cost "_ = replay(:$habit, $lists, each(8000, 32000))")
    echo "$costs" | grep -q '=> ok (all 2 cases)' || { echo "$costs"; exit 1; }
    echo "$costs" | awk -v habit="$habit, lists $lists" '
      $1 == "cost" { work[$3] = $4 }
      END {
        growth = work["32000:"] / work["8000:"]
        printf "%s: %.1f times the work\n", habit, growth
        exit !(growth > 1 && growth < 5)
      }' || status=1
  done
done

exit $status
