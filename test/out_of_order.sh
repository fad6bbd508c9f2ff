#!/bin/sh
# Runs the built program on long journals whose records are out of order. Each takes about a second
# at most, and the time limit leaves room for a slow machine.
set -e

agreements=$PWD/example/agreements.json
work=$(mktemp -d)
trap 'rm -rf "$work"' EXIT
cd "$work"

records='
  function deliver(load, date) {
    print "{\"type\":\"delivery\",\"date\":\"" date "\",\"load\":\"" load "\",\"supplier\":\"Acme\",\"grade\":\"cardboard\",\"kg\":10000}"
  }
  function result(type, load, date, moisture) {
    print "{\"type\":\"" type "\",\"date\":\"" date "\",\"load\":\"" load "\",\"reading\":{\"moisture\":" moisture ",\"unwanted\":1}}"
  }'

report() {
  timeout 10 "$PROGRAM" "$1" "$agreements" journal.jsonl > "$1" || { echo "$2: exit $?"; exit 1; }
}

deducted() { awk 'END { print $(NF - 2) }' suppliers; }

# A failed load is dated 2072 for 2027. Then 400,000 loads come, at 4,000 a day. Every other one is
# tested at once, and every other test fails.
awk "$records"'
  BEGIN {
    split("31 28 31 30", days_in)
    deliver("X", "2072-01-01")
    result("test", "X", "2072-01-01", 17)
    for (n = 1; n <= 400000; n++) {
      day = 1 + int((n - 1) / 4000)
      for (month = 1; day > days_in[month]; month++) day -= days_in[month]
      date = sprintf("2027-%02d-%02d", month, day)
      deliver("L" n, date)
      if (n % 2 == 0) result("test", "L" n, date, n % 4 == 0 ? 17 : 10)
    }
  }' > journal.jsonl
report suppliers "a mistyped year"
report notes "a mistyped year"
test "$(deducted)" = 12000060.00
test "$(grep -c ' debit .* 60.00 ' notes)" = 200001
