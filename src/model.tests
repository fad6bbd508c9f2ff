// Compares the ledger with a slow model, which works everything out afresh from the records. The
// model is written from the spec and NOTES.md, and calls none of the library's code.
import random
import ./grades { Money, Percentage, Reading }
import ./ledger { Delivery, LabResult, Ledger, Note, Payment }
import ./samples { agreement_with, day }

// Whole percentages.
data Sample { moisture: Int, unwanted: Int }

// `tested_at` and `overturned_at` count the steps of a run.
data Tested { day: Int, sample: Sample, tested_at: Int, overturned_at: Int? = none }

data Truck {
  name: Text,
  supplier: Text,
  grade: Text,
  day: Int,
  kg: Int,
  tested: Tested? = none,
  paid_cents: Int = 0,
}

fn Truck.excess(self, sample: Sample) -> Int {
  max(sample.moisture - 12, 0) + max(sample.unwanted - if @grade == "mixed" { 8 } else { 2 }, 0)
}

// What a tonne would fetch, in cents.
fn Truck.rate(self, sample: Sample) -> Int {
  price = if @grade == "mixed" or sample.unwanted > 5 { 60 } else { 100 }
  price * max(100 - @excess(sample), 0)
}

fn Truck.cents(self, sample: Sample) -> Int { (@kg * @rate(sample) + 500) / 1000 }

const clean = Sample { moisture: 0, unwanted: 0 }

fn is_earlier(trucks: [Truck], a: Int, b: Int) -> Bool {
  trucks[a].supplier == trucks[b].supplier
    and trucks[a].grade == trucks[b].grade
    and (trucks[a].day, a) < (trucks[b].day, b)
}

fn reaches(trucks: [Truck], failed: Int, load: Int) -> Bool {
  failure = trucks[failed].tested else return false
  if trucks[failed].excess(failure.sample) == 0 { return false }
  if not is_earlier(trucks, load, failed) or failure.day - trucks[load].day > 10 { return false }
  for between, truck in trucks {
    other = truck.tested else continue
    has_passed =
      truck.excess(other.sample) == 0 and (other.overturned_at else -1) < failure.tested_at
    if has_passed and is_earlier(trucks, load, between) and is_earlier(trucks, between, failed) {
      return false
    }
  }

  true
}

fn worth_in_cents(trucks: [Truck], load: Int) -> Int {
  truck = trucks[load]
  if truck.tested is some(own) { return truck.cents(own.sample) }
  var cents = truck.cents(clean)
  for failed, other in trucks {
    if other.tested is some(failure) and reaches(trucks, failed, load) {
      cents = min(cents, truck.cents(failure.sample))
    }
  }

  cents
}

// Counts the passes that the supplier needs to get back to normal. Each level takes two.
fn level_of(trucks: [Truck], supplier: Str) -> Text {
  results = trucks
    .filter(truck => truck.supplier == supplier)
    .filter_map(truck => truck.tested.map(own => (own.tested_at, truck.excess(own.sample) == 0)))
  var owed = 0
  for (_, passed) in results.sorted() {
    owed = if passed { max(owed - 1, 0) } else if owed == 0 { 2 } else { 4 }
  }

  if owed == 0 { "normal" } else if owed <= 2 { "tightened" } else { "every load" }
}

// The ledger and the model, side by side.
type Run { ledger: Ledger, trucks: List<Truck> = [], rng: random.Rng }

fn Run.draw(edit self, choices: [Int]) -> Int { choices[@rng.below(choices.size)] }

// Most loads share a supplier and a grade, so that failures overlap, and some are entered late.
fn Run.deliver(edit self) -> List<Note> {
  truck = Truck {
    name: "L{@trucks.size}",
    supplier: if @rng.below(8) == 0 { "bale" } else { "acme" },
    grade: if @rng.below(8) == 0 { "mixed" } else { "cardboard" },
    day: @trucks.size - @draw([0, 0, 1, 2, 9]),
    kg: @draw([1, 9_999, 24_185]),
  }

  @trucks.push(truck)
  Truck { name, supplier, grade, kg, .. } = truck
  @ledger.record_delivery(Delivery { date: day(truck.day), load: name, supplier, grade, kg })
}

// Tests a load, or retests it if it has failed.
fn Run.sample(edit self, load: Int, step: Int) -> List<Note> {
  sample = Sample { moisture: @draw([8, 12, 12, 13, 20, 99]), unwanted: @draw([0, 2, 2, 5, 6, 30]) }
  reading = Reading { moisture: Percentage(sample.moisture), unwanted: Percentage(sample.unwanted) }
  delay = @draw([0, 0, 1, 4])
  edit truck = @trucks[load]
  first = copy truck.tested else {
    truck.tested = Tested { day: truck.day + delay, sample, tested_at: step }
    return @ledger.record_test(LabResult {
      date: day(truck.day + delay),
      load: truck.name,
      reading,
    })
  }

  retest = LabResult { date: day(first.day + delay), load: truck.name, reading }
  if truck.excess(first.sample) == 0 {
    expect @ledger.record_retest(retest) fails :nothing_to_appeal
    return []
  }

  if truck.rate(sample) > truck.rate(first.sample) {
    overturned_at = if truck.excess(sample) == 0 { step } else { none }
    truck.tested = Tested { ..first, sample, overturned_at }
  }

  notes = @ledger.record_retest(retest)
  expect notes.all(note => note.kind is :reversal)
  notes
}

// Pays what's due, or takes back what's owed.
fn Run.settle(edit self, load: Int, step: Int) {
  cents = worth_in_cents(@trucks, load) - @trucks[load].paid_cents
  @trucks[load].paid_cents += cents
  @ledger.record_payment(Payment {
    load: "L{load}",
    reference: "P{step}",
    amount: Money.units(cents),
  })
}

fn Run.take_step(edit self, step: Int) -> List<Note> {
  action = @rng.below(10)
  if @trucks.is_empty() or action < 4 { return @deliver() }
  load = @rng.below(@trucks.size)
  if action < 9 { return @sample(load, step) }
  @settle(load, step)
  []
}

fn Run.check(self, new_notes: [Note]) {
  for load, statement in @ledger.loads() {
    worth = worth_in_cents(@trucks, load)
    expect statement.value.amount.units == worth
    expect statement.due.units == worth - @trucks[load].paid_cents
    expect new_notes.count(note => note.load == "L{load}") <= 1

    // Each note starts where the last one ended, and together they explain the load's worth.
    var noted = @trucks[load].cents(clean)
    for note in @ledger.notes.filter(note => note.load == "L{load}") {
      expect note.amount > 0 and note.before.amount.units == noted
      noted += if note.kind is :debit { -note.amount.units } else { note.amount.units }
      expect note.after.amount.units == noted
    }

    expect noted == worth
  }

  for statement in @ledger.suppliers() {
    loads = @ledger.loads().filter(load => load.delivery.supplier == statement.supplier)
    expect statement.due == loads.sum(load => load.due)
    expect statement.level.name == level_of(@trucks, statement.supplier)
  }
}

test "the ledger agrees with the model after every record" (seed: u32) {
  var run = Run { ledger: Ledger.new(), rng: random.new(seed) }
  for supplier in ["acme", "bale"] { run.ledger.add_agreement(agreement_with(supplier)) }
  for step in 0..50 {
    issued_before = run.ledger.notes.size
    notes = run.take_step(step)
    expect notes == run.ledger.notes[issued_before..]
    expect run.ledger.loads().size == run.trucks.size
    run.check(notes)
  }
}
