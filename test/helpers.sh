# What the scripts that run the built command share. A script reads this with `.`, and is then in an
# empty folder with the example's agreements in agreements.json.
set -e

work=$(mktemp -d)
trap 'rm -rf "$work"' EXIT
cp example/agreements.json "$work"
cd "$work"

# journal CODE prints the records that this awk code enters. A load is ten tonnes of Acme's cardboard.
journal() {
  awk '
    function record(type, fields) { print "{\"type\":\"" type "\"," fields "}" }
    function text(key, value) { return "\"" key "\":\"" value "\"," }

    function deliver(load, date) {
      record("delivery", text("date", date) text("load", load) acme text("grade", "cardboard") "\"kg\":10000")
    }
    function result(type, load, date, moisture) {
      record(type, text("date", date) text("load", load) "\"reading\":{\"moisture\":" moisture ",\"unwanted\":1}")
    }
    function pay(load, amount) {
      record("payment", text("load", load) text("reference", "P") "\"amount\":" amount)
    }
    function price(date, from, per_tonne) {
      record("prices", text("date", date) acme text("from", from) "\"prices\":[{" text("grade", "cardboard") "\"price_per_tonne\":" per_tonne "}]")
    }

    BEGIN {
      acme = text("supplier", "Acme")
      '"$1"'
    }'
}

# report NAME JOURNAL saves that report in the file NAME. It has to come within $time_limit seconds.
report() {
  timeout "$time_limit" "$PROGRAM" "$1" agreements.json "$2" > "$1" \
    || { echo "$1 of $2: exit $?"; exit 1; }
}

# check WHAT FOUND EXPECTED
check() { test "$2" = "$3" || { echo "$1: found '$2', and not '$3'"; exit 1; }; }

# These read the reports that were saved last.
balance() { tail -n 1 suppliers | tr -s ' '; }
deducted() { awk 'END { print $(NF - 2) }' suppliers; }
count_notes() { grep -c "$1" notes; }
