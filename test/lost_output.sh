#!/bin/sh
# Checks that the built command exits with 3, and says why, if its report can't be written.
. test/helpers.sh

if [ ! -w /dev/full ]; then
  echo "there's no /dev/full to write to" > "$SKIP_FILE"
  exit 0
fi

# It has to notice with a short report and with a long one.
for loads in 1 40000; do
  journal 'for (n = 0; n < '$loads'; n++) {
    deliver("L" n, "2027-01-01")
    result("test", "L" n, "2027-01-01", n % 2 ? 10 : 17)
  }' > journal.jsonl
  status=0
  "$PROGRAM" notes agreements.json journal.jsonl > /dev/full 2> errors || status=$?
  check "exit code with $loads loads" $status 3
  grep -q '^wastepaper: output was lost' errors
done
