#!/bin/sh
# A record that's entered promptly costs the same however long the ledger is. So for each habit in
# src/growth.tests, four times the loads have to take less than five times the work. stet counts the
# work, so the machine's speed doesn't matter.
set -e

status=0
for habit in trusted watched hopeless litigious disorderly; do
  for lists in false true; do
    costs=$(stet eval src/growth.tests --cost "_ = replay(:$habit, $lists, each(8000, 32000))")
    echo "$costs" | grep -q '=> ok (all 2 cases)' || { echo "$costs"; exit 1; }
    echo "$costs" | awk -v habit="$habit, lists $lists" '
      $1 == "cost" { work[$3] = $4 }
      END {
        growth = work["32000:"] / work["8000:"]
        printf "%s: %.1f times the work\n", habit, growth
        exit !(growth > 1 && growth < 5)
      }' || status=1
  done
done

# A date with the wrong year adds less than a quarter to the work, whatever the habit.
for habit in trusted watched hopeless litigious disorderly; do
  costs=$(stet eval src/growth.tests --cost "_ = replay(:$habit, true, 16000, each(Slip.all))")
  echo "$costs" | grep -q '=> ok (all 6 cases)' || { echo "$costs"; exit 1; }
  echo "$costs" | awk -v habit="$habit" '
    $1 == "cost" { work[$3] = $4 }
    END {
      for (slip in work) {
        ratio = work[slip] / work["right_year:"]
        if (ratio >= 1.25) printf "%s, %s %.1f times the work\n", habit, slip, ratio
        if (ratio > worst) worst = ratio
      }
      exit !(worst >= 1 && worst < 1.25)
    }' || status=1
done

exit $status
