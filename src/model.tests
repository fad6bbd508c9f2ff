// Compares the ledger with a slow model, which works everything out afresh from the records. The
// model is written from the spec and NOTES.md, and calls none of the library's code.
import random
import ./agreement { Agreement, Downgrade, Grade }
import ./grades { Measure, Money, Percent, Percentage, Reading }
import ./ledger { Delivery, LabResult, Ledger, Note, Payment }
import ./samples { agreement_with, day }
import ./testing { Level, Plan }

// `tested_at` and `overturned_at` count the steps of a run.
data Tested { day: Int, reading: Reading, tested_at: Int, overturned_at: Int? = none }

data Truck {
  name: Text,
  agreement: Frozen<Agreement>,
  grade: Grade,
  day: Int,
  kg: Int,
  tested: Tested? = none,
  paid_cents: Int = 0,
}

// In hundredths of a percent, as are the other measures here.
fn found(reading: Reading, measure: Measure) -> Int {
  if measure is :moisture { reading.moisture.units } else { reading.unwanted.units }
}

fn Truck.excess(self, reading: Reading) -> Int {
  Measure.all.sum(measure => max(found(reading, measure) - found(@grade.limits, measure), 0))
}

fn Truck.share(self, reading: Reading) -> Int { max(10_000 - @excess(reading), 0) }

fn Truck.paid_as(self, reading: Reading) -> Grade {
  lower = @grade.downgrades
    .filter(downgrade => found(reading, downgrade.measure) > downgrade.over.units)
    .flat_map(downgrade => @agreement.grades.filter(grade => grade.name == downgrade.to))
  lower.sorted_by(grade => grade.price_per_tonne.units).first() else @grade
}

// What a tonne would fetch, in ten-thousandths of a cent.
fn Truck.rate(self, reading: Reading) -> Int {
  @paid_as(reading).price_per_tonne.units * @share(reading)
}

fn Truck.cents(self, reading: Reading) -> Int {
  Int((i128(@kg) * @rate(reading) + 5_000_000) / 10_000_000)
}

const clean = Reading { moisture: 0, unwanted: 0 }

fn is_earlier(trucks: [Truck], a: Int, b: Int) -> Bool {
  trucks[a].agreement.supplier == trucks[b].agreement.supplier
    and trucks[a].grade.name == trucks[b].grade.name
    and (trucks[a].day, a) < (trucks[b].day, b)
}

fn reaches(trucks: [Truck], failed: Int, load: Int) -> Bool {
  failure = trucks[failed].tested else return false
  if trucks[failed].excess(failure.reading) == 0 { return false }
  if not is_earlier(trucks, load, failed) { return false }
  if failure.day - trucks[load].day > trucks[load].agreement.reach_back_days { return false }
  for between, truck in trucks {
    other = truck.tested else continue
    has_passed =
      truck.excess(other.reading) == 0 and (other.overturned_at else -1) < failure.tested_at
    if has_passed and is_earlier(trucks, load, between) and is_earlier(trucks, between, failed) {
      return false
    }
  }

  true
}

fn worth_in_cents(trucks: [Truck], load: Int) -> Int {
  truck = trucks[load]
  if truck.tested is some(own) { return truck.cents(own.reading) }
  var cents = truck.cents(clean)
  for failed, other in trucks {
    if other.tested is some(failure) and reaches(trucks, failed, load) {
      cents = min(cents, truck.cents(failure.reading))
    }
  }

  cents
}

// Counts the passes that the supplier needs to get back to the first level.
fn level_of(trucks: [Truck], agreement: Agreement) -> Level {
  Plan { levels, passes_to_relax } = agreement.testing
  results = trucks
    .filter(truck => truck.agreement.supplier == agreement.supplier)
    .filter_map(truck => truck.tested.map(own => (own.tested_at, truck.excess(own.reading) == 0)))
  var owed = 0
  for (_, passed) in results.sorted() {
    next_level = min(owed.ceil_div(passes_to_relax) + 1, levels.size - 1)
    owed = if passed { max(owed - 1, 0) } else { next_level * passes_to_relax }
  }

  levels[owed.ceil_div(passes_to_relax)]
}

fn pick<T: Copy>(edit rng: random.Rng, choices: [T]) -> T { choices[rng.below(choices.size)] }

// Most draws are of the first choice, so that most loads share a supplier and a grade.
fn favor_first<T: Copy>(edit rng: random.Rng, choices: [T]) -> T {
  if rng.below(4) == 0 { pick(edit rng, choices) } else { choices[0] }
}

fn percent(hundredths: Int) -> Percent { Percentage.units(hundredths.clamp(0, 10_000)) }

// Suppliers use the same names for grades, on different terms. Prices often tie.
fn draw_agreement(edit rng: random.Rng, supplier: Str) -> Agreement {
  prices =
    List.filled_by(4, _ => pick(edit rng, [0, 1, 6_033, 6_033, 12_047, 99_999, 10_000_000_000]))
  var grades = List<Grade>()
  for at, cents in prices.sorted() {
    limits = Reading {
      moisture: percent(pick(edit rng, [0, 1_200, 1_275, 10_000])),
      unwanted: percent(rng.below(900)),
    }

    var downgrades = List<Downgrade>()
    for lower in grades.filter(grade => grade.price_per_tonne.units < cents) {
      measure = pick(edit rng, Measure.all)
      over = percent(found(limits, measure) + pick(edit rng, [0, 1, 333, 2_050]))
      downgrades.push(Downgrade { measure, over, to: lower.name })
    }

    rng.shuffle(edit downgrades)
    grades.push(Grade { name: "G{at}", price_per_tonne: Money.units(cents), limits, downgrades })
  }

  rng.shuffle(edit grades)
  levels = List.filled_by(rng.between(1, 4), at => Level { name: "level {at}", one_in: 10 - at })
  Agreement {
    supplier,
    reach_back_days: pick(edit rng, [0, 1, 4, 10, 30, 1 << 56]),
    grades,
    testing: Plan { levels, passes_to_relax: rng.between(1, 3) },
  }
}

// The ledger and the model, side by side.
type Run {
  ledger: Ledger = Ledger.new(),
  agreements: List<Agreement>,
  trucks: List<Truck> = [],
  rng: random.Rng,
}

// Some loads are entered late.
fn Run.deliver(edit self) -> List<Note> {
  agreement = favor_first(edit @rng, @agreements)
  truck = Truck {
    name: "L{@trucks.size}",
    agreement: Frozen.of(agreement),
    grade: favor_first(edit @rng, agreement.grades),
    day: @trucks.size - pick(edit @rng, [0, 0, 1, 2, 9]),
    kg: pick(edit @rng, [1, 50, 9_999, 24_185, 100_000_000]),
  }

  @trucks.push(truck)
  @ledger.record_delivery(truck.delivery())
}

fn Truck.delivery(self) -> Delivery {
  Delivery {
    date: day(@day),
    load: @name,
    supplier: @agreement.supplier,
    grade: @grade.name,
    kg: @kg,
  }
}

// Most values are at a limit or a downgrade's threshold, or just over it.
fn Grade.draw_measure(self, edit rng: random.Rng, measure: Measure) -> Percent {
  limit = found(@limits, measure)
  if rng.below(2) == 0 { return percent(limit - pick(edit rng, [0, 0, 150])) }
  thresholds = @downgrades.filter(each => each.measure == measure).map(each => each.over.units)
  percent(pick(edit rng, thresholds + [limit]) + pick(edit rng, [0, 1, 1, 137, 800, 8_700]))
}

// Some readings repeat an earlier one, so that failures tie.
fn Run.draw_reading(edit self, load: Int) -> Reading {
  earlier = @trucks.filter_map(truck => truck.tested?.reading)
  if not earlier.is_empty() and @rng.below(4) == 0 { return pick(edit @rng, earlier) }
  grade = @trucks[load].grade
  Reading {
    moisture: grade.draw_measure(edit @rng, :moisture),
    unwanted: grade.draw_measure(edit @rng, :unwanted),
  }
}

// Tests a load, or retests it if it has failed.
fn Run.sample(edit self, load: Int, step: Int) -> List<Note> {
  reading = @draw_reading(load)
  delay = pick(edit @rng, [0, 0, 1, 4])
  edit truck = @trucks[load]
  first = copy truck.tested else {
    truck.tested = Tested { day: truck.day + delay, reading, tested_at: step }
    return @ledger.record_test(LabResult {
      date: day(truck.day + delay),
      load: truck.name,
      reading,
    })
  }

  retest = LabResult { date: day(first.day + delay), load: truck.name, reading }
  if truck.excess(first.reading) == 0 {
    expect @ledger.record_retest(retest) fails :nothing_to_appeal
    return []
  }

  if truck.excess(reading) == 0 {
    truck.tested = Tested { ..first, reading, overturned_at: step }
  } else if truck.rate(reading) > truck.rate(first.reading) {
    truck.tested = Tested { ..first, reading }
  }

  notes = @ledger.record_retest(retest)
  expect notes.all(note => note.kind is :reversal)
  notes
}

// Pays what's due, or takes back what's owed.
fn Run.settle(edit self, load: Int, step: Int) {
  cents = worth_in_cents(@trucks, load) - @trucks[load].paid_cents
  @trucks[load].paid_cents += cents
  @ledger.record_payment(Payment {
    load: "L{load}",
    reference: "P{step}",
    amount: Money.units(cents),
  })
}

fn Run.take_step(edit self, step: Int) -> List<Note> {
  action = @rng.below(10)
  if @trucks.is_empty() or action < 4 { return @deliver() }
  load = @rng.below(@trucks.size)
  if action < 9 { return @sample(load, step) }
  @settle(load, step)
  []
}

fn Run.check(self, new_notes: [Note]) {
  for load, statement in @ledger.loads() {
    worth = worth_in_cents(@trucks, load)
    expect statement.value.amount.units == worth
    expect statement.due.units == worth - @trucks[load].paid_cents
    expect new_notes.count(note => note.load == "L{load}") <= 1

    // Each note starts where the last one ended, and together they explain the load's worth.
    var noted = @trucks[load].cents(clean)
    for note in @ledger.notes.filter(note => note.load == "L{load}") {
      expect note.amount > 0 and note.before.amount.units == noted
      noted += if note.kind is :debit { -note.amount.units } else { note.amount.units }
      expect note.after.amount.units == noted
    }

    expect noted == worth
  }

  for at, statement in @ledger.suppliers() {
    loads = @ledger.loads().filter(load => load.delivery.supplier == statement.supplier)
    expect statement.due == loads.sum(load => load.due)
    expect statement.level == level_of(@trucks, @agreements[at])
  }
}

fn compare_on(take agreements: List<Agreement>, take rng: random.Rng) {
  var run = Run { agreements, rng }
  for agreement in agreements { run.ledger.add_agreement(agreement) }
  for step in 0..50 {
    issued_before = run.ledger.notes.size
    notes = run.take_step(step)
    expect notes == run.ledger.notes[issued_before..]
    expect run.ledger.loads().size == run.trucks.size
    run.check(notes)
  }
}

test "the ledger agrees with the model after every record" (seed: u32) {
  compare_on([agreement_with("acme"), agreement_with("bale")], random.new(seed))
}

test "the ledger agrees with the model on any agreements" (seed: u32) {
  var rng = random.new(seed)
  agreements = ["acme", "bale"].map(supplier => draw_agreement(edit rng, supplier))
  compare_on(agreements, rng)
}
