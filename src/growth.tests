// Draws long runs of records, whose work test/growth.sh counts.
import random
import ./grades { Money, Percent, Percentage, Reading }
import ./ledger { Delivery, LabResult, Ledger, Payment }
import ./samples { agreement_with, day, price_list }

// In percent: the loads that are tested, the tests that fail, the failures that are retested, and
// the tickets that are entered late.
table Habit  | tested: Int | failing: Int | retested: Int | late: Int {
  trusted    | 10          | 10           | 0             | 0
  watched    | 100         | 40           | 0             | 0
  hopeless   | 50          | 100          | 0             | 0
  litigious  | 60          | 60           | 100           | 0
  disorderly | 50          | 50           | 50            | 50
}

// A failed load or a list with the wrong year, as the years by which each of its dates is out.
// The first has no mistake, to compare the others with.
table Slip     | delivery: Int | result: Int | list: Int | is_overturned: Bool {
  right_year   | 0             | 0           | 0         | false
  load_ahead   | 45            | 45          | 0         | false
  load_behind  | -45           | -45         | 0         | false
  result_ahead | 0             | 45          | 0         | false
  list_ahead   | 0             | 0           | 45        | false
  overturned   | 45            | 45          | 0         | true
}

// It's entered in the first week, and appealed against in the fifth.
fn Slip.enter(self, edit ledger: Ledger, n: Int) {
  load = "slip"
  result = LabResult {
    date: day(365 * @result),
    load,
    reading: Reading { moisture: 17, unwanted: 0 },
  }

  if n == 10 {
    date = day(365 * @delivery)
    _ = ledger.record_delivery(Delivery { date, load, supplier: "acme", grade: "mixed", kg: 9000 })
    _ = ledger.record_test(result)
    _ = ledger.record_prices(price_list(365 * @list, 100, 61))
  } else if n == 100 and @is_overturned {
    _ = ledger.record_retest(LabResult { ..result, reading: Reading { moisture: 10, unwanted: 0 } })
  }
}

// Three loads come each day. A load's test and retest are entered a few loads after its ticket.
// With `has_lists`, each month's prices are agreed on its twentieth day.
fn replay(habit: Habit, has_lists: Bool, loads: Int, slip: Slip? = none) -> Ledger {
  var ledger = Ledger.new(), rng = random.new(1)
  ledger.add_agreement(agreement_with("acme"))
  for n in 0..loads {
    today = n / 3
    if slip is some(mistake) { mistake.enter(edit ledger, n) }
    if has_lists and n % 90 == 57 {
      _ = ledger.record_prices(price_list(today - 19, 100, Money.units(5000 + rng.below(2000))))
    }

    date = day(if rng.below(100) < habit.late { today - rng.below(5) } else { today })
    load = "L{n}"
    _ = ledger.record_delivery(Delivery { date, load, supplier: "acme", grade: "mixed", kg: 9000 })
    ledger.record_payment(Payment { load, reference: "on trust", amount: 540 })

    sampled = "L{n - rng.below(8)}"
    status = ledger.load(sampled)?.status else continue
    if status is :untested and rng.below(100) < habit.tested {
      _ = ledger.record_test(draw_result(edit rng, sampled, today, habit.failing))
    } else if status is :failed and rng.below(100) < habit.retested {
      _ = ledger.record_retest(draw_result(edit rng, sampled, today, 50))
    }
  }

  ledger
}

const wet: List<Percent> = [13, 15, 17, 22]

fn draw_result(edit rng: random.Rng, load: Str, today: Int, failing: Int) -> LabResult {
  is_wet = rng.below(100) < failing
  reading = Reading { moisture: if is_wet { wet[rng.below(wet.size)] } else { 10 }, unwanted: 0 }
  LabResult { date: day(today), load, reading }
}

test "each habit leads to failures, and to appeals if it has them" {
  habit = each(Habit.all)
  statuses = replay(habit, has_lists: false, loads: 1000).loads().map(load => load.status)
  expect statuses.has(:failed) and statuses.has(:overturned) == (habit.retested > 0)
}

test "each habit's lists lead to rises and cuts" {
  kinds = replay(each(Habit.all), has_lists: true, loads: 1000).notes.map(note => note.kind)
  expect kinds.has(:rise) and kinds.has(:cut)
}

test "each slip is accepted" {
  slip = each(Slip.all)
  status = replay(:trusted, has_lists: true, loads: 200, slip: slip).load("slip")?.status
  expect status == if slip.is_overturned { :overturned } else { :failed }
}

// The records that make a load look for another failure.
type Undoing = overturning | easing | passing_late

type Order = oldest_first | newest_first | shuffled

fn Order.arrange(self, edit rng: random.Rng, take numbers: List<Int>) -> List<Int> {
  if self is :newest_first { numbers.reverse() }
  if self is :shuffled { rng.shuffle(edit numbers) }
  numbers
}

// In twenty days with no pass, one load in three fails, with one of this many readings. Then each
// failure is retested, or the load before it passes. The prices change every fifth day.
fn undo_a_run(undoing: Undoing, tests: Order, undone: Order, readings: Int, loads: Int) -> Ledger {
  var ledger = Ledger.new(), rng = random.new(1)
  ledger.add_agreement(agreement_with("acme"))
  for from in [5, 10, 15] {
    _ = ledger.record_prices(price_list(from, 100, Money.units(6000 + from)))
  }

  for n in 0..loads {
    date = day(n * 20 / loads)
    _ = ledger.record_delivery(Delivery {
      date,
      load: "L{n}",
      supplier: "acme",
      grade: "mixed",
      kg: 9000,
    })
  }

  failed = List.filled_by(loads / 3, n => 3 * n + 2)
  for n in tests.arrange(edit rng, failed) {
    moisture = Percentage.units(1700 + 100 * rng.below(readings))
    _ = ledger.record_test(result_of(n, n * 20 / loads, moisture))
  }

  for n in undone.arrange(edit rng, failed) {
    _ = match undoing {
      :overturning => ledger.record_retest(result_of(n, 20, 10))
      :easing => ledger.record_retest(result_of(n, 20, 14))
      :passing_late => ledger.record_test(result_of(n - 1, 20, 10))
    }
  }

  ledger
}

fn result_of(n: Int, on: Int, moisture: Percent) -> LabResult {
  LabResult { date: day(on), load: "L{n}", reading: Reading { moisture, unwanted: 0 } }
}

test "undoing a run leaves the same deductions in any order" {
  (undoing, deducted) =
    each<(Undoing, Money)>((:overturning, 0), (:easing, 648.90), (:passing_late, 540.65))
  ledger = undo_a_run(undoing, each(Order.all), each(Order.all), readings: 1, loads: 60)
  expect ledger.supplier("acme")?.deducted == deducted
}
