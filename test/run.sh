#!/bin/sh
# Runs the built program on long journals.
set -e

work=$(mktemp -d)
trap 'rm -rf "$work"' EXIT
cd "$work"

cat > agreements.json <<'END'
[{"supplier": "Acme", "reach_back_days": 30,
  "grades": [{"name": "card", "price_per_tonne": 100, "limits": {"moisture": 12, "unwanted": 2}}],
  "testing": {"levels": [{"name": "normal", "one_in": 10}, {"name": "tight", "one_in": 1}],
              "passes_to_relax": 3}}]
END

# There are 100,000 loads, at 40 a day. One in ten is tested, and every fifth test fails. Each
# failure is later overturned.
awk 'BEGIN {
  for (n = 0; n < 100000; n++) {
    day = int(n / 40)
    date = sprintf("\"date\":\"%d-%02d-%02d\"", 2020 + day / 336, 1 + day % 336 / 28, 1 + day % 28)
    load = "\"load\":\"L" n "\""
    print "{\"type\":\"delivery\"," date "," load ",\"supplier\":\"Acme\",\"grade\":\"card\",\"kg\":10000}"
    print "{\"type\":\"payment\"," load ",\"reference\":\"P\",\"amount\":1000}"
    result = date "," load ",\"reading\":{\"unwanted\":0,\"moisture\":"
    if (n % 10 == 9) print "{\"type\":\"test\"," result (n % 50 == 49 ? 17 : 10) "}}"
    if (n % 50 == 49) print "{\"type\":\"retest\"," result "10}}" > "appeals.jsonl"
  }
}' > journal.jsonl

last_row() { tail -n 1 | tr -s ' '; }

# Each of the 2,000 failures takes 50.00 from each of ten loads.
test "$("$PROGRAM" suppliers agreements.json journal.jsonl | last_row)" \
  = "Acme tight 1 in 1 100000000.00 1000000.00 100000000.00 -1000000.00"
test "$("$PROGRAM" loads agreements.json journal.jsonl | grep -c ' -50.00$')" = 20000

cat appeals.jsonl >> journal.jsonl
test "$("$PROGRAM" suppliers agreements.json - < journal.jsonl | last_row)" \
  = "Acme normal 1 in 10 100000000.00 0.00 100000000.00 0.00"
"$PROGRAM" notes agreements.json journal.jsonl > notes
test "$(grep -c ' debit ' notes)" = 20000
test "$(grep -c ' reversal ' notes)" = 20000

# Of 600,000 loads, all are tested, a third fail, and half of those are overturned the same day.
# That takes a few seconds, or minutes if each result goes through all the earlier ones.
awk 'BEGIN {
  for (n = 0; n < 600000; n++) {
    day = int(n / 40)
    date = sprintf("\"date\":\"%d-%02d-%02d\"", 2020 + day / 336, 1 + day % 336 / 28, 1 + day % 28)
    load = "\"load\":\"L" n "\""
    print "{\"type\":\"delivery\"," date "," load ",\"supplier\":\"Acme\",\"grade\":\"card\",\"kg\":10000}"
    result = date "," load ",\"reading\":{\"unwanted\":0,\"moisture\":"
    print "{\"type\":\"test\"," result (n % 3 == 2 ? 17 : 10) "}}"
    if (n % 6 == 5) print "{\"type\":\"retest\"," result "10}}"
  }
}' | timeout 40 "$PROGRAM" suppliers agreements.json - > suppliers
test "$(last_row < suppliers)" = "Acme normal 1 in 10 600000000.00 5000000.00 0.00 595000000.00"

# A million loads come in ten months, and each month's price is agreed at its end. Every other load
# is tested, and every other test fails. So half the loads lose 5%, and the price goes from 100 to
# 120 and back. That takes a few seconds, or minutes if each load goes through the month's failures.
awk 'BEGIN {
  for (n = 0; n < 1000000; n++) {
    month = sprintf("2027-%02d", 1 + n / 100000)
    date = sprintf("\"date\":\"%s-%02d\"", month, 1 + n % 100000 / 4000)
    load = "\"load\":\"L" n "\""
    print "{\"type\":\"delivery\"," date "," load ",\"supplier\":\"Acme\",\"grade\":\"card\",\"kg\":10000}"
    result = date "," load ",\"reading\":{\"unwanted\":0,\"moisture\":"
    if (n % 2 == 1) print "{\"type\":\"test\"," result (n % 4 == 3 ? 17 : 10) "}}"
    if (n % 100000 == 99999) {
      prices = "\"prices\":[{\"grade\":\"card\",\"price_per_tonne\":" (n % 200000 == 99999 ? 120 : 100) "}]"
      print "{\"type\":\"prices\"," date ",\"supplier\":\"Acme\",\"from\":\"" month "-01\"," prices "}"
    }
  }
}' > monthly.jsonl
timeout 40 "$PROGRAM" suppliers agreements.json - < monthly.jsonl > suppliers
test "$(last_row < suppliers)" = "Acme tight 1 in 1 1100000000.00 27500000.00 0.00 1072500000.00"

# With a fee of 45.00, each of those 250,000 failed loads pays it once, whatever the lists.
sed 's/"reach_back_days"/"failed_test_fee": 45.00, &/' agreements.json > with_fee.json
timeout 40 "$PROGRAM" suppliers with_fee.json monthly.jsonl > suppliers
test "$(last_row < suppliers)" = "Acme tight 1 in 1 1100000000.00 38750000.00 0.00 1061250000.00"

# A report that can't be written isn't taken for a good one.
if [ -w /dev/full ]; then
  status=0
  "$PROGRAM" notes agreements.json journal.jsonl > /dev/full 2> errors || status=$?
  test "$status" = 3
  grep -q '^wastepaper: output was lost' errors
fi
