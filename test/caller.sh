#!/bin/sh
# Adds the library to a project of its own, as a mill would, and runs a program that calls it.
set -e

library=$PWD
work=$(mktemp -d)
trap 'rm -rf "$work"' EXIT
cd "$work"

stet new . tool empty
stet add "$library" mill/wastepaper
cat > src/main.stet <<'END'
import time { Date }
import mill/wastepaper {
  Agreement, Delivery, Downgrade, Grade, GradePrice, LabResult, Ledger, Level, Payment, Plan,
  PriceList, Reading,
}

fn main() {
  limits = Reading { moisture: 12, unwanted: 2 }
  downgrade = Downgrade { measure: :unwanted, over: 5, to: "mixed" }
  var books = Ledger.new()
  acme = Agreement {
    supplier: "Acme",
    reach_back_days: 14,
    grades: [
      Grade { name: "card", price_per_tonne: 100, limits, downgrades: [downgrade] },
      Grade { name: "mixed", price_per_tonne: 60, limits },
    ],
    testing: Plan { levels: [Level { name: "normal", one_in: 10 }], passes_to_relax: 3 },
  }

  books.add_agreement(acme)

  date = Date.of(2027, 1, 4) else panic("that's a date")
  for load in ["T1", "T2"] {
    _ = books.record_delivery(Delivery { date, load, supplier: "Acme", grade: "card", kg: 10_000 })
  }

  books.record_payment(Payment { load: "T1", reference: "week 1", amount: 1000 })
  dirty = LabResult { date, load: "T2", reading: Reading { moisture: 12, unwanted: 7 } }
  _ = books.record_test(dirty)
  _ = books.record_test(dirty) catch refusal { Console.print(refusal.message) }
  _ = books.record_retest(LabResult { ..dirty, reading: limits })
  _ = books.record_prices(PriceList {
    date,
    supplier: "Acme",
    from: date,
    prices: [
      GradePrice { grade: "mixed", price_per_tonne: 65 },
      GradePrice { grade: "card", price_per_tonne: 110 },
    ],
  })

  for row in books.prices() { Console.print("{row.grade} {row.price}") }
  for note in books.notes { Console.print("{note.kind} {note.load} {note.amount} {note.due}") }

  // Acme's agreement left the fee out, and Bolt's gives one.
  fee: wastepaper.Fee = 45.00
  books.add_agreement(Agreement { ..acme, supplier: "Bolt", failed_test_fee: fee })
  _ = books.record_delivery(Delivery { date, load: "B1", supplier: "Bolt", grade: "card", kg: 10_000 })
  for note in books.record_test(LabResult { ..dirty, load: "B1" }) {
    Console.print("{note.kind} {note.load} {note.amount} {note.due}")
  }

  // Cole's fee starts the day after its load came.
  failed_test_fee_from = date.plus_days(1)
  books.add_agreement(Agreement { ..acme, supplier: "Cole", failed_test_fee: fee, failed_test_fee_from })
  _ = books.record_delivery(Delivery { date, load: "C1", supplier: "Cole", grade: "card", kg: 10_000 })
  for note in books.record_test(LabResult { ..dirty, load: "C1" }) {
    Console.print("{note.kind} {note.load} {note.amount} {note.due}")
  }
}
END

stet build --dev -o caller
./caller > printed
diff - printed <<'END'
the load has already been tested, so another result has to be a retest
card 100.00
mixed 60.00
card 110.00
mixed 65.00
debit T1 430.00 -430.00
debit T2 430.00 570.00
reversal T1 430.00 0.00
reversal T2 430.00 1000.00
rise T1 100.00 100.00
rise T2 100.00 1100.00
debit B1 475.00 525.00
debit C1 430.00 570.00
END
