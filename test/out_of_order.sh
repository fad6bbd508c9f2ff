#!/bin/sh
# Runs the built program on long journals that are out of the ordinary. Each takes about a second at
# most, and the time limit leaves room for a slow machine.
set -e

agreements=$PWD/example/agreements.json
work=$(mktemp -d)
trap 'rm -rf "$work"' EXIT
cd "$work"

records='
  function deliver(load, date) {
    print "{\"type\":\"delivery\",\"date\":\"" date "\",\"load\":\"" load "\",\"supplier\":\"Acme\",\"grade\":\"cardboard\",\"kg\":10000}"
  }
  function result(type, load, date, moisture) {
    print "{\"type\":\"" type "\",\"date\":\"" date "\",\"load\":\"" load "\",\"reading\":{\"moisture\":" moisture ",\"unwanted\":1}}"
  }'

report() {
  timeout 10 "$PROGRAM" "$1" "$agreements" journal.jsonl > "$1" || { echo "$2: exit $?"; exit 1; }
}

deducted() { awk 'END { print $(NF - 2) }' suppliers; }

# A failed load is dated 2072 for 2027. Then 400,000 loads come, at 4,000 a day. Every other one is
# tested at once, and every other test fails.
awk "$records"'
  BEGIN {
    split("31 28 31 30", days_in)
    deliver("X", "2072-01-01")
    result("test", "X", "2072-01-01", 17)
    for (n = 1; n <= 400000; n++) {
      day = 1 + int((n - 1) / 4000)
      for (month = 1; day > days_in[month]; month++) day -= days_in[month]
      date = sprintf("2027-%02d-%02d", month, day)
      deliver("L" n, date)
      if (n % 2 == 0) result("test", "L" n, date, n % 4 == 0 ? 17 : 10)
    }
  }' > journal.jsonl
report suppliers "a mistyped year"
report notes "a mistyped year"
test "$(deducted)" = 12000060.00
test "$(grep -c ' debit .* 60.00 ' notes)" = 200001

# One failure is retested 200,000 times, and no reading is better than the first.
awk "$records"'
  BEGIN {
    deliver("X", "2027-01-01")
    result("test", "X", "2027-01-01", 17)
    for (n = 0; n < 200000; n++) result("retest", "X", "2027-01-02", 17 + n % 5)
  }' > journal.jsonl
report suppliers "many retests"
test "$(deducted)" = 60.00

# A faulty meter fails every test in February, and all the retests pass. There are 300 loads a day,
# and one in three is tested. The failed readings tie, or run through five values.
for newest_first in 0 1; do
  for values in 1 5; do
    awk -v newest_first=$newest_first -v values=$values "$records"'
      BEGIN {
        for (n = 1; n <= 8400; n++) {
          date = sprintf("2027-02-%02d", 1 + (n - 1) / 300)
          deliver("L" n, date)
          if (n % 3 == 0) result("test", "L" n, date, 17 + n / 3 % values)
        }
        for (n = 3; n <= 8400; n += 3) result("retest", "L" (newest_first ? 8403 - n : n), "2027-03-01", 10)
      }' > journal.jsonl
    report suppliers "a month's appeals"
    report notes "a month's appeals"
    test "$(deducted)" = 0.00
    if [ $values = 1 ]; then
      test "$(grep -c ' debit .* 60.00 ' notes) $(grep -c ' reversal .* 60.00 ' notes)" = "8400 8400"
      test "$(wc -l < notes)" -eq 16801
    elif [ $newest_first = 0 ]; then
      test "$(wc -l < notes)" -eq 33591
    fi
  done
done
