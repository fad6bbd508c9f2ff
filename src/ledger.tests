import ./fees { Fee }
import ./grades { Percent }
import ./samples { agreement_with, day, price_list }

fn cardboard(load: Name, on: Int) -> Delivery {
  Delivery { date: day(on), load, supplier: "acme", grade: "cardboard", kg: 10_000 }
}

fn lab(load: Name, on: Int, moisture: Percent, unwanted: Percent = 0) -> LabResult {
  LabResult { date: day(on), load, reading: Reading { moisture, unwanted } }
}

// Acme has delivered A, B and C on days 1, 2 and 3.
fn three_loads() -> Ledger {
  var ledger = Ledger.new()
  for supplier in ["acme", "bale"] { ledger.add_agreement(agreement_with(supplier)) }
  for at, load in ["A", "B", "C"] { _ = ledger.record_delivery(cardboard(load, at + 1)) }
  ledger
}

fn brief(notes: [Note]) -> List<Text> {
  notes.map(note => {
    test = note.tested_load else "-"
    "{note.date} {note.kind} {note.load} {note.amount} for {test}"
  })
}

test "a failure issues debit notes, and tightens the checks" {
  var ledger = three_loads()
  notes = ledger.record_test(lab("B", 4, 12, 7))
  expect notes.size == 2 and notes == ledger.notes
  expect notes[0] == Note {
    number: 1,
    kind: :debit,
    date: day(4),
    supplier: "acme",
    load: "A",
    tested_load: "B",
    before: Valuation { grade: "cardboard", payable_kg: 10_000, amount: 1000 },
    after: Valuation { grade: "mixed", payable_kg: 9500, amount: 570 },
    amount: 430,
    due: 570,
  }

  expect ledger.testing_level("acme") == Level { name: "tightened", one_in: 3 }
  expect ledger.testing_level("bale") == Level { name: "normal", one_in: 10 }
  expect ledger.testing_level("nobody") is none
}

test "a successful appeal issues reversals, and relaxes the checks" {
  var ledger = three_loads()
  _ = ledger.record_test(lab("B", 4, 17))
  expect brief(ledger.record_retest(lab("B", 40, 11)))
    == ["2027-02-09 reversal A 50.00 for B", "2027-02-09 reversal B 50.00 for B"]
  expect ledger.notes.map(note => note.number) == [1, 2, 3, 4]
  expect ledger.testing_level("acme") == Level { name: "normal", one_in: 10 }
}

test "other suppliers and grades are neither reached nor in the way" {
  var ledger = three_loads()
  for load in ["M1", "M2"] {
    _ = ledger.record_delivery(Delivery { ..cardboard(load, 2), grade: "mixed" })
  }

  for load in ["S1", "S2"] {
    _ = ledger.record_delivery(Delivery { ..cardboard(load, 2), supplier: "bale" })
  }

  for load in ["M1", "S1"] { _ = ledger.record_test(lab(load, 2, 10)) }
  expect ledger.record_test(lab("C", 3, 17)).map(note => note.load) == ["A", "B", "C"]
}

test "records that are entered late don't give notes that are dated too early" {
  var ledger = three_loads()
  _ = ledger.record_test(lab("C", 5, 17))
  expect brief(ledger.record_delivery(cardboard("D", 2))) == ["2027-01-05 debit D 50.00 for C"]
  expect brief(ledger.record_test(lab("A", 1, 10))) == ["2027-01-05 reversal A 50.00 for A"]
}

test "a late ticket's note is dated by the first test, though a retest has eased the failure" {
  var ledger = three_loads()
  _ = ledger.record_test(lab("C", 5, 17))
  _ = ledger.record_retest(lab("C", 9, 14))
  expect brief(ledger.record_delivery(cardboard("D", 2))) == ["2027-01-05 debit D 20.00 for C"]
}

test "a change that rounds to the same amount gets no note, but the statement shows it" {
  var ledger = three_loads()
  _ = ledger.record_delivery(Delivery { ..cardboard("tiny", 1), kg: 1 })
  expect ledger.record_test(lab("A", 1, 10)).is_empty()
  expect ledger.record_test(lab("B", 2, 13)).map(note => note.load) == ["B"]
  expect ledger.load("tiny")?.judged_on == "B"
  expect ledger.load("tiny")?.value
    == Valuation { grade: "cardboard", payable_kg: 0.99, amount: 0.10 }
}

test "the time limit holds to the day across the whole calendar" {
  first = Date.of(0, 1, 1) else panic("that's a date")
  last = Date.of(9999, 12, 31) else panic("that's a date")
  (reach_back_days, reached) = each((0, 1), (3_652_423, 1), (3_652_424, 2), (1 << 56, 2))
  var ledger = Ledger.new()
  ledger.add_agreement(Agreement { ..agreement_with("acme"), reach_back_days })
  _ = ledger.record_delivery(Delivery { ..cardboard("new", 1), date: last })
  _ = ledger.record_delivery(Delivery { ..cardboard("old", 1), date: first })
  expect ledger.record_test(LabResult { ..lab("new", 1, 17), date: last }).size == reached
}

test "a record that makes no sense is refused, and changes nothing" {
  var ledger = three_loads()
  _ = ledger.record_test(lab("A", 1, 10))
  _ = ledger.record_test(lab("C", 5, 17))
  before = copy ledger
  fresh = cardboard("D", 4)
  expect ledger.add_agreement(agreement_with("acme")) fails Refusal.repeated_agreement
  expect ledger.record_delivery(cardboard("A", 4)) fails :repeated_load
  expect ledger.record_delivery(Delivery { ..fresh, supplier: "nobody" }) fails :unknown_supplier
  expect ledger.record_delivery(Delivery { ..fresh, grade: "news" }) fails :unknown_grade
  expect ledger.record_test(lab("D", 5, 17)) fails :unknown_load
  expect ledger.record_test(lab(each("A", "C"), 5, 17)) fails :already_tested
  expect ledger.record_test(lab("B", 1, 17)) fails :before_delivery
  expect ledger.record_retest(lab("D", 5, 10)) fails :unknown_load
  expect ledger.record_retest(lab(each("A", "B"), 5, 10)) fails :nothing_to_appeal
  expect ledger.record_retest(lab("C", 4, 10)) fails :before_test
  expect ledger == before
}

test "a failure can't be overturned twice" {
  var ledger = three_loads()
  _ = ledger.record_test(lab("C", 5, 17))
  _ = ledger.record_retest(lab("C", 5, 10))
  expect ledger.record_retest(lab("C", 6, 10)) fails :nothing_to_appeal
}

fn pay(load: Name, reference: Name, amount: Money) -> Payment {
  Payment { load, reference, amount }
}

test "a debit note reopens a payment, and a reversal returns what was taken back" {
  var ledger = three_loads()
  ledger.record_payment(pay("A", "week 1", 1000))
  expect ledger.record_test(lab("B", 4, 17)).map(note => note.due) == [-50, 950]
  expect ledger.load("A") == LoadStatement {
    delivery: cardboard("A", 1),
    status: :untested,
    judged_on: "B",
    on_trust: 1000,
    value: Valuation { grade: "cardboard", payable_kg: 9500, amount: 950 },
    paid: 1000,
    due: -50,
  }

  expect ledger.supplier("acme") == SupplierStatement {
    supplier: "acme",
    level: Level { name: "tightened", one_in: 3 },
    on_trust: 3000,
    deducted: 100,
    paid: 1000,
    due: 1900,
  }

  ledger.record_payment(pay("A", "week 2", -50))
  ledger.record_payment(pay("B", "week 2", 950))
  expect ledger.loads().map(load => load.due) == [0, 0, 1000]
  expect ledger.record_retest(lab("B", 9, 10)).map(note => note.due) == [50, 50]
  expect ledger.suppliers().map(supplier => supplier.due) == [1100, 0]
  expect ledger.load("D") is none and ledger.supplier("nobody") is none
}

test "a payment that makes no sense is refused, and changes nothing" {
  var ledger = three_loads()
  ledger.record_payment(pay("A", "week 1", 1000))
  before = copy ledger
  expect ledger.record_payment(pay("D", "week 1", 1)) fails :unknown_load
  expect ledger.record_payment(pay("A", "week 1", 1000)) fails :repeated_payment
  expect ledger.record_payment(pay("A", "week 2", -1000.01)) fails :more_than_was_paid
  expect ledger.record_payment(
    pay("B", "week 2", Money.units(Int.min_value()))
  ) fails :more_than_was_paid
  expect ledger.record_payment(
    pay("B", "week 2", Money.units(Int.max_value()))
  ) fails :total_too_large
  expect ledger == before
}

test "the largest loads are refused once their total can't be counted" {
  var ledger = Ledger.new(), agreement = agreement_with("acme")
  agreement.grades[0].price_per_tonne = 100_000_000
  ledger.add_agreement(agreement)
  for number in 0..9223 {
    _ = ledger.record_delivery(Delivery { ..cardboard("L{number}", 1), kg: 100_000_000 })
  }

  expect ledger.record_delivery(Delivery {
    ..cardboard("last", 1),
    kg: 100_000_000,
  }) fails :total_too_large

  expect ledger.record_test(lab("L9222", 1, 100, 100)).size == 9223
  expect ledger.supplier("acme")?.due == 0
}

test "a list's notes run on from each other, even through an amount that's below nothing" {
  var ledger = three_loads()
  _ = ledger.record_test(lab("A", 1, 12, 7))
  ledger.record_payment(pay("A", "week 1", 570))
  notes = ledger.record_prices(price_list(1, 20, 10)).filter(note => note.load == "A")
  expect brief(notes) == ["2027-01-01 cut A 800.00 for -", "2027-01-01 reversal A 325.00 for A"]
  expect notes.map(note => note.due) == [-800, -475]
  expect notes.flat_map(note => [note.before, note.after]) == [
    Valuation { grade: "cardboard", payable_kg: 10_000, amount: 570 },
    Valuation { grade: "cardboard", payable_kg: 10_000, amount: -230 },
    Valuation { grade: "mixed", payable_kg: 9500, amount: -230 },
    Valuation { grade: "mixed", payable_kg: 9500, amount: 95 },
  ]
}

test "a list's notes are never dated before a load's delivery or its previous note" {
  var ledger = three_loads()
  _ = ledger.record_test(lab("A", 9, 17))
  expect brief(ledger.record_prices(PriceList { ..price_list(1, 120, 60), date: day(-30) })) == [
    "2027-01-09 rise A 200.00 for -",
    "2027-01-09 debit A 10.00 for A",
    "2027-01-02 rise B 200.00 for -",
    "2027-01-03 rise C 200.00 for -",
  ]
}

test "a list that makes no sense is refused, and changes nothing" {
  var ledger = three_loads()
  before = copy ledger
  good = price_list(1, 130, 60)
  var short = copy good, long = copy good, strange = copy good
  _ = short.prices.pop()
  long.prices.push(good.prices[0])
  strange.prices.push(good.prices[0])
  strange.prices[2].grade = "news"
  expect ledger.record_prices(PriceList { ..good, supplier: "bolt" }) fails Refusal.unknown_supplier
  expect ledger.record_prices(short) fails Flaw.unpriced_grade("mixed")
  expect ledger.record_prices(long) fails Flaw.repeated_grade("cardboard")
  expect ledger.record_prices(strange) fails Flaw.unagreed_grade("news")
  expect ledger.record_prices(price_list(1, 70, 70)) fails Flaw.downgrade_is_not_cheaper(_, _)
  expect ledger == before
}

test "a list is a repeat only if one for the same supplier was accepted" {
  var ledger = three_loads()
  list = price_list(1, 130, 60)
  expect ledger.record_prices(PriceList { ..list, supplier: "bolt" }) fails Refusal.unknown_supplier
  ledger.add_agreement(agreement_with("bolt"))
  for supplier in ["acme", "bolt"] { _ = ledger.record_prices(PriceList { ..list, supplier }) }

  before = copy ledger
  expect ledger.record_prices(list) fails Refusal.repeated_prices
  expect ledger == before
}

// Acme's grades are both free, and neither is downgraded. It has delivered 5,000 of the largest
// loads of each, and either lot at the highest price is over half of what can be counted.
fn huge_loads() -> Ledger {
  var ledger = Ledger.new(), agreement = agreement_with("acme")
  agreement.grades[0].downgrades = []
  ledger.add_agreement(agreement)
  _ = ledger.record_prices(price_list(1, 0, 0))
  for grade in ["cardboard", "mixed"] {
    for number in 0..5000 {
      _ = ledger.record_delivery(Delivery {
        ..cardboard("{grade} {number}", 1),
        grade,
        kg: 100_000_000,
      })
    }
  }

  ledger
}

test "a list is refused just when the total on trust at its prices can't be counted" {
  var ledger = huge_loads()
  before = copy ledger
  expect ledger.record_prices(
    price_list(1, 100_000_000, 84_467_440.74)
  ) fails Refusal.total_too_large
  expect ledger == before
  _ = ledger.record_prices(price_list(1, 100_000_000, 84_467_440.73))
  expect ledger.supplier("acme")?.on_trust == Money.units(9_223_372_036_500_000_000)

  // A later delivery is counted at its own prices.
  heavy = Delivery { ..cardboard("last", 1), kg: 100_000 }
  expect ledger.record_delivery(heavy) fails :total_too_large
  _ = ledger.record_delivery(Delivery { ..heavy, date: day(0) })
}

test "a list is accepted if the totals fit in the end, though its first notes go past them" {
  var ledger = huge_loads()
  for load in ["cardboard 4999", "mixed 4999"] { _ = ledger.record_test(lab(load, 1, 100, 100)) }
  _ = ledger.record_prices(price_list(1, 0, 100_000_000))
  expect ledger.record_prices(price_list(1, 100_000_000, 0)).size == 20_000
  expect ledger.supplier("acme")?.deducted == Money.units(5_000_000_000_000_000_000)
  expect ledger.supplier("acme")?.due == 0
}

test "a list is refused just when what's due after one of its cuts can't be counted" {
  var ledger = three_loads()
  _ = ledger.record_test(lab("A", 1, 100, 100))
  ledger.record_payment(pay("A", "far too much", Money.units(Int.max_value() - 9)))
  before = copy ledger
  expect ledger.record_prices(price_list(1, 99.98, 60)) fails Refusal.total_too_large
  expect ledger == before
  expect ledger.record_prices(price_list(1, 99.99, 60))[0].due == Money.units(Int.min_value())
}

test "prices are listed in the agreements' order, and then by date" {
  var ledger = Ledger.new(), backward = agreement_with("zeta")
  backward.grades.reverse()
  for agreement in [backward, agreement_with("acme")] { ledger.add_agreement(agreement) }
  for list in [price_list(5, 150, 50), price_list(-20_819, 110, 10), price_list(5, 155, 55)] {
    _ = ledger.record_prices(PriceList { ..list, supplier: "zeta" })
  }

  rows = ledger.prices().map(row => {
    from = row.from.map(date => "{date}") else "-"
    "{row.supplier} {from} {row.grade} {row.price}"
  })

  expect rows == [
    "zeta - mixed 60.00",
    "zeta - cardboard 100.00",
    "zeta 1969-12-31 mixed 10.00",
    "zeta 1969-12-31 cardboard 110.00",
    "zeta 2027-01-05 mixed 55.00",
    "zeta 2027-01-05 cardboard 155.00",
    "acme - cardboard 100.00",
    "acme - mixed 60.00",
  ]
}

test "every grade has the agreed fee, which is 0 if it's left out" {
  var ledger = Ledger.new()
  ledger.add_agreement(agreement_with("acme"))
  ledger.add_agreement(Agreement { ..agreement_with("bale"), failed_test_fee: 45 })
  expect ledger.accounts["acme"].histories.map((_, history) => history.fee.amount) == [0, 0]
  expect ledger.accounts["bale"].histories.map((_, history) => history.fee.amount) == [45, 45]
}

// Acme has delivered just A, which is worth 1,000 on trust.
fn one_load(failed_test_fee: Fee) -> Ledger {
  var ledger = Ledger.new()
  ledger.add_agreement(Agreement { ..agreement_with("acme"), failed_test_fee })
  _ = ledger.record_delivery(cardboard("A", 1))
  ledger
}

test "the fee never takes a load below nothing, and an appeal returns just what was taken" {
  (fee, left) = each<(Fee, Money)>((949.99, 0.01), (950, 0), (950.01, 0), (1_000_000, 0))
  var ledger = one_load(fee)
  expect brief(ledger.record_test(lab("A", 1, 17))) == ["2027-01-01 debit A {1000 - left} for A"]
  expect ledger.load("A")?.value == Valuation { grade: "cardboard", payable_kg: 9500, amount: left }
  expect brief(ledger.record_retest(lab("A", 2, 10)))
    == ["2027-01-02 reversal A {1000 - left} for A"]
  expect ledger.supplier("acme")?.deducted == 0
}

test "a load that couldn't bear the whole fee pays the rest as its grading improves" {
  var ledger = one_load(970)
  _ = ledger.record_test(lab("A", 1, 22))

  // The better reading is chosen without the fee, though both leave nothing.
  expect ledger.record_retest(lab("A", 2, 17)).is_empty()
  expect ledger.load("A")?.value == Valuation { grade: "cardboard", payable_kg: 9500, amount: 0 }
  expect brief(ledger.record_retest(lab("A", 3, 14))) == ["2027-01-03 reversal A 10.00 for A"]
}

test "a list that leaves a load less than the fee doesn't change what's agreed" {
  var ledger = one_load(45)
  _ = ledger.record_test(lab("A", 1, 17))
  expect brief(ledger.record_prices(price_list(1, 4, 1)))
    == ["2027-01-01 cut A 960.00 for -", "2027-01-01 reversal A 55.00 for A"]
  expect ledger.load("A")?.value.amount == 0
  _ = ledger.record_prices(price_list(1, 100, 60))
  expect ledger.load("A")?.value.amount == 905
}
