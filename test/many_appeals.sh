#!/bin/sh
# Checks that the built command is right and quick when one failure is retested again and again, and
# when a month's failures are all overturned. Each report takes about a second at most, and the time
# limit leaves room for a slow machine.
. test/helpers.sh
time_limit=10

# One failure is retested 200,000 times, and no reading is better than the first.
journal '
  deliver("X", "2027-01-01")
  result("test", "X", "2027-01-01", 17)
  for (n = 0; n < 200000; n++) result("retest", "X", "2027-01-02", 17 + n % 5)' > retests.jsonl
report suppliers retests.jsonl
check "deducted after many retests" "$(deducted)" 60.00

# A faulty meter fails every test in February, and all the retests pass. There are 300 loads a day,
# and one in three is tested. The failed readings tie, or run through five values.
for order in oldest_first newest_first; do
  for values in 1 5; do
    month=$order-$values.jsonl
    journal 'order = "'$order'"; values = '$values'
      for (n = 1; n <= 8400; n++) {
        date = sprintf("2027-02-%02d", 1 + (n - 1) / 300)
        deliver("L" n, date)
        if (n % 3 == 0) result("test", "L" n, date, 17 + n / 3 % values)
      }
      for (n = 3; n <= 8400; n += 3) {
        result("retest", "L" (order == "newest_first" ? 8403 - n : n), "2027-03-01", 10)
      }' > $month
    report suppliers $month
    report notes $month
    check "deducted in $month" "$(deducted)" 0.00
    if [ $values = 1 ]; then
      check "debit notes in $month" "$(count_notes ' debit .* 60.00 ')" 8400
      check "reversals in $month" "$(count_notes ' reversal .* 60.00 ')" 8400
      check "lines of notes in $month" "$(count_notes ^)" 16801
    elif [ $order = oldest_first ]; then
      check "lines of notes in $month" "$(count_notes ^)" 33591
    fi
  done
done
