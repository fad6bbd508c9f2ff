// Compares the ledger with a slow model, which works everything out afresh from the records. The
// model is written from the spec and NOTES.md, and calls none of the library's code.
import random
import ./agreement { Agreement, Downgrade, Grade }
import ./grades { ExactKilograms, Measure, Money, Percent, Percentage, Reading, Valuation }
import ./history { Status }
import ./ledger { Delivery, LabResult, Ledger, LoadStatement, Note, Payment, SupplierStatement }
import ./samples { agreement_with, day }
import ./testing { Level, Plan }

// `tested_at` and `overturned_at` count the steps of a run.
data Tested { day: Int, reading: Reading, tested_at: Int, overturned_at: Int? = none }

data Truck {
  name: Text,
  agreement: Frozen<Agreement>,
  grade: Grade,
  day: Int,
  kg: Int,
  tested: Tested? = none,
  paid: Money = 0,
}

// In hundredths of a percent, as are the other measures here.
fn found(reading: Reading, measure: Measure) -> Int {
  if measure is :moisture { reading.moisture.units } else { reading.unwanted.units }
}

fn Truck.excess(self, reading: Reading) -> Int {
  Measure.all.sum(measure => max(found(reading, measure) - found(@grade.limits, measure), 0))
}

fn Truck.share(self, reading: Reading) -> Int { max(10_000 - @excess(reading), 0) }

fn Truck.paid_as(self, reading: Reading) -> Grade {
  lower = @grade.downgrades
    .filter(downgrade => found(reading, downgrade.measure) > downgrade.over.units)
    .flat_map(downgrade => @agreement.grades.filter(grade => grade.name == downgrade.to))
  lower.sorted_by(grade => grade.price_per_tonne.units).first() else @grade
}

// What a tonne would fetch, in ten-thousandths of a cent.
fn Truck.rate(self, reading: Reading) -> Int {
  @paid_as(reading).price_per_tonne.units * @share(reading)
}

fn Truck.value(self, reading: Reading) -> Valuation {
  Valuation {
    grade: @paid_as(reading).name,
    payable_kg: ExactKilograms.units(@kg * @share(reading)),
    amount: Money.units(Int((i128(@kg) * @rate(reading) + 5_000_000) / 10_000_000)),
  }
}

fn Truck.status(self) -> Status {
  own = @tested else return :untested
  if own.overturned_at is not none { return :overturned }
  if @excess(own.reading) == 0 { :passed } else { :failed }
}

const clean = Reading { moisture: 0, unwanted: 0 }

fn is_earlier(trucks: [Truck], a: Int, b: Int) -> Bool {
  trucks[a].agreement.supplier == trucks[b].agreement.supplier
    and trucks[a].grade.name == trucks[b].grade.name
    and (trucks[a].day, a) < (trucks[b].day, b)
}

fn reaches(trucks: [Truck], failed: Int, load: Int) -> Bool {
  failure = trucks[failed].tested else return false
  if trucks[failed].excess(failure.reading) == 0 { return false }
  if not is_earlier(trucks, load, failed) { return false }
  if failure.day - trucks[load].day > trucks[load].agreement.reach_back_days { return false }
  for between, truck in trucks {
    other = truck.tested else continue
    has_passed =
      truck.excess(other.reading) == 0 and (other.overturned_at else -1) < failure.tested_at
    if has_passed and is_earlier(trucks, load, between) and is_earlier(trucks, between, failed) {
      return false
    }
  }

  true
}

// Returns the failed load whose reading this one is paid by.
fn judged_on(trucks: [Truck], load: Int) -> Truck? {
  truck = trucks[load]
  if truck.status() is :failed { return truck }
  if truck.tested is not none { return none }

  var reaching = List<(Int, Int, Int)>()
  for failed, other in trucks {
    if other.tested is some(failure) and reaches(trucks, failed, load) {
      reaching.push((truck.rate(failure.reading), failure.tested_at, failed))
    }
  }

  (_, _, harshest) = try reaching.sorted().first()
  trucks[harshest]
}

fn statement_of(trucks: [Truck], load: Int) -> LoadStatement {
  truck = trucks[load]
  failed = judged_on(trucks, load)
  value = truck.value(failed?.tested?.reading else clean)
  LoadStatement {
    delivery: truck.delivery(),
    status: truck.status(),
    judged_on: failed?.name,
    on_trust: truck.value(clean).amount,
    value,
    paid: truck.paid,
    due: value.amount - truck.paid,
  }
}

// Counts the passes that the supplier needs to get back to the first level.
fn level_of(trucks: [Truck], agreement: Agreement) -> Level {
  Plan { levels, passes_to_relax } = agreement.testing
  results = trucks
    .filter(truck => truck.agreement.supplier == agreement.supplier)
    .filter_map(truck => truck.tested.map(own => (own.tested_at, truck.excess(own.reading) == 0)))
  var owed = 0
  for (_, passed) in results.sorted() {
    next_level = min(owed.ceil_div(passes_to_relax) + 1, levels.size - 1)
    owed = if passed { max(owed - 1, 0) } else { next_level * passes_to_relax }
  }

  levels[owed.ceil_div(passes_to_relax)]
}

fn pick<T: Copy>(edit rng: random.Rng, choices: [T]) -> T { choices[rng.below(choices.size)] }

// Most draws are of the first choice, so that most loads share a supplier and a grade.
fn favor_first<T: Copy>(edit rng: random.Rng, choices: [T]) -> T {
  if rng.below(4) == 0 { pick(edit rng, choices) } else { choices[0] }
}

fn percent(hundredths: Int) -> Percent { Percentage.units(hundredths.clamp(0, 10_000)) }

// Suppliers use the same names for grades, on different terms. Prices often tie.
fn draw_agreement(edit rng: random.Rng, supplier: Str) -> Agreement {
  prices =
    List.filled_by(4, _ => pick(edit rng, [0, 1, 6_033, 6_033, 12_047, 99_999, 10_000_000_000]))
  var grades = List<Grade>()
  for at, cents in prices.sorted() {
    limits = Reading {
      moisture: percent(pick(edit rng, [0, 1_200, 1_275, 10_000])),
      unwanted: percent(rng.below(900)),
    }

    var downgrades = List<Downgrade>()
    for lower in grades.filter(grade => grade.price_per_tonne.units < cents) {
      measure = pick(edit rng, Measure.all)
      over = percent(found(limits, measure) + pick(edit rng, [0, 1, 333, 2_050]))
      downgrades.push(Downgrade { measure, over, to: lower.name })
    }

    rng.shuffle(edit downgrades)
    grades.push(Grade { name: "G{at}", price_per_tonne: Money.units(cents), limits, downgrades })
  }

  rng.shuffle(edit grades)
  levels = List.filled_by(rng.between(1, 4), at => Level { name: "level {at}", one_in: 10 - at })
  Agreement {
    supplier,
    reach_back_days: pick(edit rng, [0, 1, 4, 10, 30, 1 << 56]),
    grades,
    testing: Plan { levels, passes_to_relax: rng.between(1, 3) },
  }
}

// The ledger and the model, side by side.
type Run {
  ledger: Ledger = Ledger.new(),
  agreements: List<Agreement>,
  trucks: List<Truck> = [],
  statements: List<LoadStatement> = [],  // as the model had them after the last step
  notes: List<Note> = [],                // all that the model has expected
  rng: random.Rng,
}

// The result that a step's notes are put down to.
data Cause { load: Text, day: Int }

// What the ledger returned for a record, and what the model takes to be the cause.
data Outcome { notes: List<Note> = [], cause: Cause? = none }

// Some loads are entered late.
fn Run.deliver(edit self) -> Outcome {
  agreement = favor_first(edit @rng, @agreements)
  truck = Truck {
    name: "L{@trucks.size}",
    agreement: Frozen.of(agreement),
    grade: favor_first(edit @rng, agreement.grades),
    day: @trucks.size - pick(edit @rng, [0, 0, 1, 2, 9]),
    kg: pick(edit @rng, [1, 50, 9_999, 24_185, 100_000_000]),
  }

  @trucks.push(truck)
  var outcome = Outcome { notes: @ledger.record_delivery(truck.delivery()) }
  if judged_on(@trucks, @trucks.size - 1) is some(failed) and failed.tested is some(failure) {
    outcome.cause = Cause { load: failed.name, day: failure.day }
  }

  outcome
}

fn Truck.delivery(self) -> Delivery {
  Delivery {
    date: day(@day),
    load: @name,
    supplier: @agreement.supplier,
    grade: @grade.name,
    kg: @kg,
  }
}

// Most values are at a limit or a downgrade's threshold, or just over it.
fn Grade.draw_measure(self, edit rng: random.Rng, measure: Measure) -> Percent {
  limit = found(@limits, measure)
  if rng.below(2) == 0 { return percent(limit - pick(edit rng, [0, 0, 150])) }
  thresholds = @downgrades.filter(each => each.measure == measure).map(each => each.over.units)
  percent(pick(edit rng, thresholds + [limit]) + pick(edit rng, [0, 1, 1, 137, 800, 8_700]))
}

// Some readings repeat an earlier one, so that failures tie.
fn Run.draw_reading(edit self, load: Int) -> Reading {
  earlier = @trucks.filter_map(truck => truck.tested?.reading)
  if not earlier.is_empty() and @rng.below(4) == 0 { return pick(edit @rng, earlier) }
  grade = @trucks[load].grade
  Reading {
    moisture: grade.draw_measure(edit @rng, :moisture),
    unwanted: grade.draw_measure(edit @rng, :unwanted),
  }
}

// Tests a load, or retests it if it has failed.
fn Run.sample(edit self, load: Int, step: Int) -> Outcome {
  reading = @draw_reading(load)
  edit truck = @trucks[load]
  tested_on = (truck.tested?.day else truck.day) + pick(edit @rng, [0, 0, 1, 4])
  result = LabResult { date: day(tested_on), load: truck.name, reading }
  cause = Cause { load: truck.name, day: tested_on }
  first = copy truck.tested else {
    truck.tested = Tested { day: tested_on, reading, tested_at: step }
    return Outcome { notes: @ledger.record_test(result), cause }
  }

  if truck.excess(first.reading) == 0 {
    expect @ledger.record_retest(result) fails :nothing_to_appeal
    return Outcome {}
  }

  if truck.excess(reading) == 0 {
    truck.tested = Tested { ..first, reading, overturned_at: step }
  } else if truck.rate(reading) > truck.rate(first.reading) {
    truck.tested = Tested { ..first, reading }
  }

  notes = @ledger.record_retest(result)
  expect notes.all(note => note.kind is :reversal)
  Outcome { notes, cause }
}

// Pays what's due or takes back what's owed, or else pays a part, too much, or takes it all back.
fn Run.settle(edit self, load: Int, step: Int) {
  LoadStatement { due, paid, .. } = @statements[load]
  amount: Money = pick(edit @rng, [due, due, Money.units(1), Money.units(777_777), -paid])
  @trucks[load].paid += amount
  @ledger.record_payment(Payment { load: "L{load}", reference: "P{step}", amount })
}

fn Run.take_step(edit self, step: Int) -> Outcome {
  action = @rng.below(10)
  if @trucks.is_empty() or action < 4 { return @deliver() }
  load = @rng.below(@trucks.size)
  if action < 9 { return @sample(load, step) }
  @settle(load, step)
  Outcome {}
}

// Works out every load afresh, and adds a note for each whose amount has changed, oldest first.
fn Run.update_model(edit self, cause: Cause?) {
  statements = List.filled_by(@trucks.size, load => statement_of(@trucks, load))
  for (_, load) in List.filled_by(@trucks.size, load => (@trucks[load].day, load)).sorted() {
    truck = @trucks[load]
    before = @statements.get(load)?.value else truck.value(clean)
    after = statements[load].value
    if after.amount == before.amount { continue }

    result = cause else panic("only a test's result changes what a load is worth")
    dates = @notes.filter(note => note.load == truck.name).map(note => note.date)
    @notes.push(Note {
      number: @notes.size + 1,
      kind: if after.amount > before.amount { :reversal } else { :debit },
      date: dates.max().map(last => max(last, day(result.day))) else day(result.day),
      supplier: truck.agreement.supplier,
      load: truck.name,
      tested_load: result.load,
      before,
      after,
      amount: max(before.amount, after.amount) - min(before.amount, after.amount),
      due: statements[load].due,
    })
  }

  @statements = statements
}

fn Run.check_loads(self) {
  expect @ledger.loads() == @statements
  for statement in @statements {
    expect @ledger.load(statement.delivery.load) == statement

    // Each note starts where the last one ended, and together they explain the load's worth.
    var noted = statement.on_trust
    for note in @ledger.notes.filter(note => note.load == statement.delivery.load) {
      expect note.amount > 0 and note.before.amount == noted
      noted += if note.kind is :debit { -note.amount } else { note.amount }
      expect note.after.amount == noted
    }

    expect noted == statement.value.amount
  }
}

fn Run.check_suppliers(self) {
  for at, agreement in @agreements {
    loads = @statements.filter(load => load.delivery.supplier == agreement.supplier)
    expected = SupplierStatement {
      supplier: agreement.supplier,
      level: level_of(@trucks, agreement),
      on_trust: loads.sum(load => load.on_trust),
      deducted: loads.sum(load => load.on_trust - load.value.amount),
      paid: loads.sum(load => load.paid),
      due: loads.sum(load => load.due),
    }

    expect @ledger.suppliers()[at] == expected and @ledger.supplier(agreement.supplier) == expected
    expect @ledger.testing_level(agreement.supplier) == expected.level
  }
}

fn compare_on(take agreements: List<Agreement>, take rng: random.Rng) {
  var run = Run { agreements, rng }
  for agreement in agreements { run.ledger.add_agreement(agreement) }
  for step in 0..50 {
    issued_before = run.notes.size
    outcome = run.take_step(step)
    run.update_model(outcome.cause)
    expect outcome.notes == run.notes[issued_before..] and run.ledger.notes == run.notes
    run.check_loads()
    run.check_suppliers()
  }
}

test "the ledger agrees with the model after every record" (seed: u32) {
  compare_on([agreement_with("acme"), agreement_with("bale")], random.new(seed))
}

test "the ledger agrees with the model on any agreements" (seed: u32) {
  var rng = random.new(seed)
  agreements = ["acme", "bale"].map(supplier => draw_agreement(edit rng, supplier))
  compare_on(agreements, rng)
}
