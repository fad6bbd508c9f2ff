#!/bin/sh
# A record that's entered promptly costs the same however long the ledger is. So for each habit in
# src/growth.tests, four times the loads have to take less than five times the work. stet counts the
# work, so the machine's speed doesn't matter.
set -e

status=0
for habit in trusted watched hopeless litigious disorderly; do
  for lists in false true; do
    costs=$(stet eval src/growth.tests --cost "_ = replay(:$habit, $lists, each(8000, 32000))")
    echo "$costs" | grep -q '=> ok (all 2 cases)' || { echo "$costs"; exit 1; }
    echo "$costs" | awk -v habit="$habit, lists $lists" '
      $1 == "cost" { work[$3] = $4 }
      END {
        growth = work["32000:"] / work["8000:"]
        printf "%s: %.1f times the work\n", habit, growth
        exit !(growth > 1 && growth < 5)
      }' || status=1
  done
done

# A date with the wrong year adds less than a quarter to the work, whatever the habit.
for habit in trusted watched hopeless litigious disorderly; do
  costs=$(stet eval src/growth.tests --cost "_ = replay(:$habit, true, 16000, each(Slip.all))")
  echo "$costs" | grep -q '=> ok (all 6 cases)' || { echo "$costs"; exit 1; }
  echo "$costs" | awk -v habit="$habit" '
    $1 == "cost" { work[$3] = $4 }
    END {
      for (slip in work) {
        ratio = work[slip] / work["right_year:"]
        if (ratio >= 1.25) printf "%s, %s %.1f times the work\n", habit, slip, ratio
        if (ratio > worst) worst = ratio
      }
      exit !(worst >= 1 && worst < 1.25)
    }' || status=1
done

# A result may look at each load and each failure within the time limit, but not at each failure for
# each load. So to undo a run with twice the loads takes about four times the work, and not eight.
orders='oldest_first newest_first shuffled'
runs=
for undoing in overturning easing passing_late; do
  for tests in $orders; do
    for undone in $orders; do
      runs="$runs :$undoing,:$tests,:$undone,1 :$undoing,:$tests,:$undone,5"
    done
  done
done

costs=$(printf '_ = undo_a_run(%s, each(600, 1200))\n' $runs | stet eval src/growth.tests --cost)
test "$(echo "$costs" | grep -c '=> ok (all 2 cases)')" = 54 || { echo "$costs"; exit 1; }
echo "$costs" | awk -v runs="$runs" '
  / => ok / { run++ }
  $1 == "cost" { work[run, $3] = $4 }
  END {
    count = split(runs, names)
    for (run = 1; run <= count; run++) {
      growth = work[run, "1200:"] / work[run, "600:"]
      if (growth > 1 && growth < 5) continue
      printf "%s: %.1f times the work\n", names[run], growth
      slow++
    }
    exit slow > 0
  }' || status=1

exit $status
