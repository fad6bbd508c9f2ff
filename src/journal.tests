import ./example { agreements, agreements_with_fee, records }

fn replayed_example() -> Ledger {
  var ledger = open_ledger(agreements)
  for line in records.split('\n') { enter(edit ledger, line) }
  ledger
}

fn mistake_on_opening(source: [u8]) -> Text {
  _ = open_ledger(source) catch e { return e.message }
  "accepted"
}

fn mistake_in_agreements(good: Str, bad: Str) -> Text {
  mistake_on_opening(agreements.replace(good, bad))
}

fn mistake_in_fee(fee: Str) -> Text { mistake_on_opening(agreements_with_fee(fee)) }

fn mistake_in(line: Str) -> Text {
  var ledger = replayed_example()
  enter(edit ledger, line) catch e { return e.message }
  "accepted"
}

test "every kind of record is read" {
  expect replayed_example().loads().map(load => load.due) == [0, -120, 2109, 2640, 2280]
}

test "a mistake in an agreement is named" {
  expect mistake_in_agreements(`"to": "mixed"`, `"to": "news"`)
    == "Acme: cardboard is downgraded to news, which isn't listed"
  expect mistake_in_agreements("downgrades", "downgrade")
    == `"[0].grades[0]": line 10: downgrade isn't allowed here. Did you mean downgrades?`
  expect mistake_in_agreements("120.00", "-1")
    == `"[0].grades[0].price_per_tonne": must be 0 to 100000000`
  expect mistake_in_agreements(": 14", ": -1")
    == `"[0].reach_back_days": must be at least 0, and not too large`
}

test "each other flaw in an agreement is named" {
  expect mistake_in_agreements(`"name": "mixed"`, `"name": "cardboard"`)
    == "Acme: the grade cardboard is listed twice"
  expect mistake_in_agreements("70.00", "120.00")
    == "Acme: cardboard is downgraded to mixed, which isn't cheaper"
  expect mistake_in_agreements(`"one_in": 3`, `"one_in": 11`)
    == "Acme: the level tightened tests fewer loads than the one before it"

  acme = agreements.trim()[1..agreements.trim().size - 1]
  expect open_ledger(concat(["[", acme, ",", acme, "]"])) fails Mistake {
    message: "Acme: the supplier already has an agreement",
  }
}

test "a fee is 0 to 1,000,000, in whole cents" {
  expect mistake_in_fee(each("0", "0.01", "45.00", "1000000")) == "accepted"
  expect mistake_in_fee(each("-1", "-0.01", "1000000.01"))
    == `"[0].failed_test_fee": must be 0 to 1000000`
  expect mistake_in_fee("45.001")
    == `"[0].failed_test_fee": must have at most 2 digits after the point`
  expect mistake_in_fee(each("null", "true", `"free"`)).starts_with(`"[0].failed_test_fee": `)
}

test "a mistake in a record is named" {
  wet = `{"type":"test","date":"2027-01-20","load":"T4","reading":{"moisture":17,"unwanted":1}}`
  expect mistake_in(wet) == "accepted"
  expect mistake_in(wet.replace("T4", "T9")) == "the load hasn't been delivered"
  expect mistake_in(wet.replace("T4", " ")) == `"load": can't be blank`
  expect mistake_in(wet.replace("17", "100.01")) == `"reading.moisture": must be 0 to 100`
  expect mistake_in(wet.replace("17", "12.004"))
    == `"reading.moisture": must have at most 2 digits after the point`
  expect mistake_in(wet.replace("01-20", "02-30")) == `"date": must be a date, such as 2026-01-02`
}

test "damaged input is entered or refused, and never panics" (position: u16, byte: u8) {
  var damaged = copy records, ledger = open_ledger(agreements)
  damaged[Int(position) % damaged.size] = byte
  for line in damaged.split('\n') {
    enter(edit ledger, line) catch _ {}
  }

  expect ledger.loads().all(load => 0 <= load.value.amount <= load.on_trust)
}
