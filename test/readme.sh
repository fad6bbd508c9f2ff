#!/bin/sh
# Checks that the examples in README.md run as shown: the report, the records and the library's
# program.
export LIBRARY=$PWD
readme=$PWD/README.md
. test/helpers.sh

"$PROGRAM" notes agreements.json "$LIBRARY/example/journal.jsonl" > notes
sed -n '/^    note  date/,/^$/s/^    //p' "$readme" | diff - notes

# Its records make a journal of their own, in which the price list raises the one load.
sed -n 's/^    \({"type"\)/\1/p' "$readme" > journal.jsonl
"$PROGRAM" suppliers agreements.json journal.jsonl > suppliers
check "the records" "$(balance)" "Acme normal 1 in 10 2470.00 0.00 2280.00 190.00"

# block LANGUAGE N prints the Nth block of code in that language.
block() {
  awk -v start='```'$1 -v wanted=$2 '/^```/ { inside = $0 == start && ++seen == wanted; next } inside' "$readme"
}

mkdir project
cd project
sh -ec "$(block sh 1)"
block stet 1 > src/main.stet
sh -ec "$(block sh 2)" > printed
check "the program" "$(tail -n 2 printed)" "$(printf 'debit T1 120.00\ndebit T2 120.00')"
