fn cardboard() -> GradeTable {
  GradeTable {
    grade: "cardboard",
    price: 120,
    limits: Reading { moisture: 12, unwanted: 1.5 },
    bands: [
      Band { measure: :unwanted, over: 20, grade: "reject", price: 0 },
      Band { measure: :unwanted, over: 5, grade: "mixed", price: 70 },
      Band { measure: :moisture, over: 30, grade: "mixed", price: 70 },
    ],
  }
}

fn twenty_tonnes(moisture: Percent, unwanted: Percent) -> Valuation {
  cardboard().terms_for(Reading { moisture, unwanted }).value(20_000)
}

test "a reading at the limits passes, and is paid in full" {
  expect cardboard().passes(Reading { moisture: 12, unwanted: 1.5 })
  expect not cardboard().passes(Reading { moisture: 12.01, unwanted: 0 })
  expect not cardboard().passes(Reading { moisture: 0, unwanted: 1.51 })
  expect twenty_tonnes(12, 1.5)
    == Valuation { grade: "cardboard", payable_kg: 20_000, amount: 2400 }
}

test "each excess comes off the weight, and a dry load earns nothing back" {
  expect twenty_tonnes(15, 3.5)
    == Valuation { grade: "cardboard", payable_kg: 19_000, amount: 2280 }
  expect twenty_tonnes(2, 3.5).payable_kg == 19_600
  expect twenty_tonnes(100, 100) == Valuation { grade: "reject", payable_kg: 0, amount: 0 }
}

test "the cheapest band that a reading is over sets the grade" {
  expect twenty_tonnes(12, 5).grade == "cardboard"
  expect twenty_tonnes(12, 6.5) == Valuation { grade: "mixed", payable_kg: 19_000, amount: 1330 }
  expect twenty_tonnes(31, 0).grade == "mixed"
  expect twenty_tonnes(31, 21).grade == "reject"
}

test "of two bands at one price, the first sets the grade" {
  var table = cardboard()
  table.bands[2].grade = "damp"
  expect table.terms_for(Reading { moisture: 31, unwanted: 6 }).grade == "mixed"
}

test "which of a failure's readings pays most depends on the prices, and a tie goes to the first" {
  wet = Reading { moisture: 29.5, unwanted: 0 }
  dirty = Reading { moisture: 0, unwanted: 11.5 }
  (mixed, wet_first, dirty_first) =
    each((109, "cardboard", "cardboard"), (110, "cardboard", "mixed"), (111, "mixed", "mixed"))
  var table = cardboard()
  table.bands[1].price = Money(mixed)
  expect table.best_terms(wet, [dirty]).grade == wet_first
  expect table.best_terms(dirty, [wet]).grade == dirty_first
}

test "an amount is rounded once, with half a cent going up" {
  expect Terms { grade: "a", price: 5, share: 100 }.value(1).amount == 0.01
  expect Terms { grade: "a", price: 5, share: 99.99 }.value(1).amount == 0
  dearest = Terms { grade: "a", price: 100_000_000, share: 100 }
  expect dearest.value(100_000_000).amount == 10_000_000_000_000
}

test "a dirtier or wetter load never earns more" (table: GradeTable, a: Reading, b: Reading) {
  worse = Reading { moisture: max(a.moisture, b.moisture), unwanted: max(a.unwanted, b.unwanted) }
  expect table.terms_for(worse).rate() <= table.terms_for(a).rate()
}
