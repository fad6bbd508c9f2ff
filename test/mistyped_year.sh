#!/bin/sh
# Checks that a failed load that's dated 2072 for 2027 neither slows the built command nor changes
# another load. Each report takes about a second, and the time limit leaves room for a slow machine.
. test/helpers.sh
time_limit=10

# After that load come 400,000 more, at 4,000 a day. Every other one is tested at once, and every
# other test fails.
journal '
  split("31 28 31 30", days_in)
  deliver("X", "2072-01-01")
  result("test", "X", "2072-01-01", 17)
  for (n = 1; n <= 400000; n++) {
    day = 1 + int((n - 1) / 4000)
    for (month = 1; day > days_in[month]; month++) day -= days_in[month]
    date = sprintf("2027-%02d-%02d", month, day)
    deliver("L" n, date)
    if (n % 2 == 0) result("test", "L" n, date, n % 4 == 0 ? 17 : 10)
  }' > mistyped.jsonl
report suppliers mistyped.jsonl
report notes mistyped.jsonl
check "deducted" "$(deducted)" 12000060.00
check "debit notes" "$(count_notes ' debit .* 60.00 ')" 200001
