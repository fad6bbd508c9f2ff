#!/bin/sh
# Checks that the built command gets the totals right, in good time, on up to a million loads with
# their everyday tests, appeals, payments and price lists. Each report takes a few seconds at most.
. test/helpers.sh
time_limit=40

cat > agreements.json <<'JSON'
[{"supplier": "Acme", "reach_back_days": 30,
  "grades": [{"name": "cardboard", "price_per_tonne": 100, "limits": {"moisture": 12, "unwanted": 2}}],
  "testing": {"levels": [{"name": "normal", "one_in": 10}, {"name": "tight", "one_in": 1}],
              "passes_to_relax": 3}}]
JSON

# The date of load n, at 40 loads a day and 28 days a month.
at_40_a_day='sprintf("%d-%02d-%02d", 2020 + n / 40 / 336, 1 + n / 40 % 336 / 28, 1 + n / 40 % 28)'

# Of 100,000 loads, all are paid for and one in ten is tested. Every fifth test fails, and each of
# those 2,000 failures takes 50.00 from each of ten loads.
journal '
  for (n = 0; n < 100000; n++) {
    date = '"$at_40_a_day"'
    deliver("L" n, date)
    pay("L" n, 1000)
    if (n % 10 == 9) result("test", "L" n, date, n % 50 == 49 ? 17 : 10)
  }' > paid.jsonl
report suppliers paid.jsonl
report loads paid.jsonl
check "paid loads" "$(balance)" "Acme tight 1 in 1 100000000.00 1000000.00 100000000.00 -1000000.00"
check "loads that owe" "$(grep -c ' -50.00$' loads)" 20000

# Then each of those failures is overturned.
journal 'for (n = 49; n < 100000; n += 50) result("retest", "L" n, '"$at_40_a_day"', 10)' >> paid.jsonl
report suppliers - < paid.jsonl
report notes paid.jsonl
check "after the appeals" "$(balance)" "Acme normal 1 in 10 100000000.00 0.00 100000000.00 0.00"
check "debit notes" "$(count_notes ' debit ')" 20000
check "reversals" "$(count_notes ' reversal ')" 20000

# Of 600,000 loads, all are tested, a third fail, and half of those are overturned the same day.
# That would take minutes if each result went through all the earlier ones.
journal '
  for (n = 0; n < 600000; n++) {
    date = '"$at_40_a_day"'
    deliver("L" n, date)
    result("test", "L" n, date, n % 3 == 2 ? 17 : 10)
    if (n % 6 == 5) result("retest", "L" n, date, 10)
  }' | report suppliers -
check "all tested" "$(balance)" "Acme normal 1 in 10 600000000.00 5000000.00 0.00 595000000.00"

# A million loads come in ten months, and each month's price is agreed at its end. Every other load
# is tested, and every other test fails. So half the loads lose 5%, and the price goes from 100 to
# 120 and back. That would take minutes if each load went through the month's failures.
journal '
  for (n = 0; n < 1000000; n++) {
    month = sprintf("2027-%02d", 1 + n / 100000)
    date = sprintf("%s-%02d", month, 1 + n % 100000 / 4000)
    deliver("L" n, date)
    if (n % 2 == 1) result("test", "L" n, date, n % 4 == 3 ? 17 : 10)
    if (n % 100000 == 99999) price(date, month "-01", n % 200000 == 99999 ? 120 : 100)
  }' > monthly.jsonl
report suppliers - < monthly.jsonl
check "monthly lists" "$(balance)" "Acme tight 1 in 1 1100000000.00 27500000.00 0.00 1072500000.00"

# With a fee of 45.00, each of those 250,000 failed loads pays it once, whatever the lists.
sed 's/"reach_back_days"/"failed_test_fee": 45.00, &/' agreements.json > with_fee.json
mv with_fee.json agreements.json
report suppliers monthly.jsonl
check "with a fee" "$(balance)" "Acme tight 1 in 1 1100000000.00 38750000.00 0.00 1061250000.00"
