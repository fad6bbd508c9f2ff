// Compares the ledger with a slow model, which works everything out afresh from the records. The
// model is written from the spec and NOTES.md, and calls none of the library's code.
import random
import time { Date }
import ./agreement { Agreement, Downgrade, Flaw, Grade }
import ./fees { Fee }
import ./grades { ExactKilograms, Measure, Money, Percent, Percentage, Reading, Valuation }
import ./ledger {
  Delivery, LabResult, Ledger, LoadStatement, Note, NoteKind, Payment, PriceStatement, Refusal,
  SupplierStatement,
}
import ./loads { Status }
import ./prices { GradePrice, PriceList }
import ./samples { agreement_with, day }
import ./testing { Level, Plan }

// `tested_at` and `overturned_at` count the steps of a run. `reading` is the first test's, until a
// retest passes.
data Tested {
  day: Int,
  reading: Reading,
  failed_retests: List<Reading> = [],
  tested_at: Int,
  overturned_at: Int? = none,
}

data Truck {
  name: Text,
  agreement: Frozen<Agreement>,
  agreed: Grade,
  day: Int,
  kg: Int,
  list: PriceList? = none,  // the one that prices it
  tested: Tested? = none,
  paid: Money = 0,
}

// In hundredths of a percent, as are the other measures here.
fn found(reading: Reading, measure: Measure) -> Int {
  if measure is :moisture { reading.moisture.units } else { reading.unwanted.units }
}

fn Truck.excess(self, reading: Reading) -> Int {
  Measure.all.sum(measure => max(found(reading, measure) - found(@agreed.limits, measure), 0))
}

fn Truck.share(self, reading: Reading) -> Int { max(10_000 - @excess(reading), 0) }

// Of lists in the order of entry, returns the last of those with the latest `from` that's in time.
fn list_for(lists: [PriceList], supplier: Str, date: Date) -> PriceList? {
  in_time = lists.filter(list => list.supplier == supplier and list.from <= date)
  latest = try in_time.map(list => list.from).max()
  in_time.last_where(list => list.from == latest)
}

fn price_in(list: PriceList?, agreed: Grade) -> Money {
  prices = list?.prices else return agreed.price_per_tonne
  prices.filter(each => each.grade == agreed.name)[0].price_per_tonne
}

fn Truck.paid_as(self, reading: Reading) -> Grade {
  lower = @agreed.downgrades
    .filter(downgrade => found(reading, downgrade.measure) > downgrade.over.units)
    .flat_map(downgrade => @agreement.grades.filter(agreed => agreed.name == downgrade.to))
  lower.sorted_by(agreed => price_in(@list, agreed).units).first() else @agreed
}

// What a tonne would fetch, in ten-thousandths of a cent.
fn Truck.rate(self, reading: Reading) -> Int {
  price_in(@list, @paid_as(reading)).units * @share(reading)
}

// Returns the failure's reading that pays this load most, and the first in a tie.
fn Truck.best_reading(self, failure: Tested) -> Reading {
  readings = [failure.reading] + failure.failed_retests
  readings.sorted_by(reading => -@rate(reading))[0]
}

fn Truck.value(self, reading: Reading) -> Valuation {
  Valuation {
    grade: @paid_as(reading).name,
    payable_kg: ExactKilograms.units(@kg * @share(reading)),
    amount: Money.units(Int((i128(@kg) * @rate(reading) + 5_000_000) / 10_000_000)),
  }
}

fn Truck.status(self) -> Status {
  own = @tested else return :untested
  if own.overturned_at is not none { return :overturned }
  if @excess(own.reading) == 0 { :passed } else { :failed }
}

const clean = Reading { moisture: 0, unwanted: 0 }

fn is_earlier(trucks: [Truck], a: Int, b: Int) -> Bool {
  trucks[a].agreement.supplier == trucks[b].agreement.supplier
    and trucks[a].agreed.name == trucks[b].agreed.name
    and (trucks[a].day, a) < (trucks[b].day, b)
}

fn reaches(trucks: [Truck], failed: Int, load: Int) -> Bool {
  failure = trucks[failed].tested else return false
  if trucks[failed].excess(failure.reading) == 0 { return false }
  if not is_earlier(trucks, load, failed) { return false }
  if failure.day - trucks[load].day > trucks[load].agreement.reach_back_days { return false }
  for between, truck in trucks {
    other = truck.tested else continue
    has_passed =
      truck.excess(other.reading) == 0 and (other.overturned_at else -1) < failure.tested_at
    if has_passed and is_earlier(trucks, load, between) and is_earlier(trucks, between, failed) {
      return false
    }
  }

  true
}

// Returns the failed load whose reading this one is paid by.
fn judged_on(trucks: [Truck], load: Int) -> Truck? {
  truck = trucks[load]
  if truck.status() is :failed { return truck }
  if truck.tested is not none { return none }

  var reaching = List<(Int, Int, Int)>()
  for failed, other in trucks {
    if other.tested is some(failure) and reaches(trucks, failed, load) {
      reaching.push((truck.rate(truck.best_reading(failure)), failure.tested_at, failed))
    }
  }

  (_, _, harshest) = try reaching.sorted().first()
  trucks[harshest]
}

fn statement_of(trucks: [Truck], load: Int) -> LoadStatement {
  truck = trucks[load]
  failed = judged_on(trucks, load)
  graded = truck.value(failed?.tested.map(failure => truck.best_reading(failure)) else clean)
  is_exempt = truck.agreement.failed_test_fee_from is some(from) and day(truck.day) < from
  pays_fee = truck.status() is :failed and not is_exempt
  fee: Money = if pays_fee { truck.agreement.failed_test_fee } else { 0 }
  value = Valuation { ..graded, amount: if graded.amount > fee { graded.amount - fee } else { 0 } }
  LoadStatement {
    delivery: truck.delivery(),
    status: truck.status(),
    judged_on: failed?.name,
    on_trust: truck.value(clean).amount,
    value,
    paid: truck.paid,
    due: value.amount - truck.paid,
  }
}

// Counts the passes that the supplier needs to get back to the first level.
fn level_of(trucks: [Truck], agreement: Agreement) -> Level {
  Plan { levels, passes_to_relax } = agreement.testing
  results = trucks
    .filter(truck => truck.agreement.supplier == agreement.supplier)
    .filter_map(truck => truck.tested.map(own => (own.tested_at, truck.excess(own.reading) == 0)))
  var owed = 0
  for (_, passed) in results.sorted() {
    next_level = min(owed.ceil_div(passes_to_relax) + 1, levels.size - 1)
    owed = if passed { max(owed - 1, 0) } else { next_level * passes_to_relax }
  }

  levels[owed.ceil_div(passes_to_relax)]
}

fn pick<T: Copy>(edit rng: random.Rng, choices: [T]) -> T { choices[rng.below(choices.size)] }

// Most draws are of the first choice, so that most loads share a supplier and a grade.
fn favor_first<T: Copy>(edit rng: random.Rng, choices: [T]) -> T {
  if rng.below(4) == 0 { pick(edit rng, choices) } else { choices[0] }
}

fn percent(hundredths: Int) -> Percent { Percentage.units(hundredths.clamp(0, 10_000)) }

// Suppliers use the same names for grades, on different terms. Prices often tie.
fn draw_agreement(edit rng: random.Rng, supplier: Str) -> Agreement {
  prices =
    List.filled_by(4, _ => pick(edit rng, [0, 1, 6_033, 6_033, 12_047, 99_999, 10_000_000_000]))
  var grades = List<Grade>()
  for at, cents in prices.sorted() {
    limits = Reading {
      moisture: percent(pick(edit rng, [0, 1_200, 1_275, 10_000])),
      unwanted: percent(rng.below(900)),
    }

    var downgrades = List<Downgrade>()
    for lower in grades.filter(agreed => agreed.price_per_tonne.units < cents) {
      measure = pick(edit rng, Measure.all)
      over = percent(found(limits, measure) + pick(edit rng, [0, 1, 333, 2_050]))
      downgrades.push(Downgrade { measure, over, to: lower.name })
    }

    rng.shuffle(edit downgrades)
    grades.push(Grade { name: "G{at}", price_per_tonne: Money.units(cents), limits, downgrades })
  }

  rng.shuffle(edit grades)
  levels = List.filled_by(rng.between(1, 4), at => Level { name: "level {at}", one_in: 10 - at })
  Agreement {
    supplier,
    reach_back_days: pick(edit rng, [0, 1, 4, 10, 30, 1 << 56]),
    grades,
    testing: Plan { levels, passes_to_relax: rng.between(1, 3) },
  }
}

// The ledger and the model, side by side.
type Run {
  ledger: Ledger = Ledger.new(),
  agreements: List<Agreement>,
  has_lists: Bool,
  lists: List<PriceList> = [],  // in the order of entry
  trucks: List<Truck> = [],
  statements: List<LoadStatement> = [],  // as the model had them after the last step
  notes: List<Note> = [],                // all that the model has expected
  rng: random.Rng,
}

// The result that a step's notes are put down to, or with no load, the price list.
data Cause { load: Text?, day: Int }

// What the ledger returned for a record, and what the model takes to be the cause.
data Outcome { notes: List<Note> = [], cause: Cause? = none }

// Some loads are entered late.
fn Run.deliver(edit self) -> Outcome {
  agreement = favor_first(edit @rng, @agreements)
  truck = Truck {
    name: "L{@trucks.size}",
    agreement: Frozen.of(agreement),
    agreed: favor_first(edit @rng, agreement.grades),
    day: @trucks.size - pick(edit @rng, [0, 0, 1, 2, 9]),
    kg: pick(edit @rng, [1, 50, 9_999, 24_185, 100_000_000]),
  }

  @trucks.push(truck)
  @apply_lists()
  var outcome = Outcome { notes: @ledger.record_delivery(truck.delivery()) }
  if judged_on(@trucks, @trucks.size - 1) is some(failed) and failed.tested is some(failure) {
    outcome.cause = Cause { load: failed.name, day: failure.day }
  }

  outcome
}

fn Run.apply_lists(edit self) {
  for edit truck in @trucks {
    truck.list = list_for(@lists, truck.agreement.supplier, day(truck.day))
  }
}

fn is_same_list(a: PriceList, b: PriceList) -> Bool {
  (a.supplier, a.date, a.from) == (b.supplier, b.date, b.from)
    and a.prices.all(price => b.prices.has(price))
}

// Returns an earlier list in a new order, and perhaps with one thing taken from another.
fn resembling(edit rng: random.Rng, take earlier: PriceList, other: PriceList) -> PriceList {
  rng.shuffle(edit earlier.prices)
  match rng.below(6) {
    0 => PriceList { ..earlier, date: other.date }
    1 => PriceList { ..earlier, from: other.from }
    2 => PriceList { ..earlier, prices: other.prices }
    else => earlier
  }
}

// Lists often start on the same few days. Their prices often tie, or stay as they were agreed, and
// some make a downgrade too dear. Some repeat an earlier list, or nearly do.
fn Run.agree_prices(edit self) -> Outcome {
  agreement = favor_first(edit @rng, @agreements)
  var prices = List<GradePrice>()
  for agreed in agreement.grades {
    was = agreed.price_per_tonne.units
    cents = pick(edit @rng, [was, was, was + 1, was / 7, was * 8 / 5, 6_033, 0])
    prices.push(GradePrice {
      grade: agreed.name,
      price_per_tonne: Money.units(min(cents, 10_000_000_000)),
    })
  }

  @rng.shuffle(edit prices)
  agreed_on = @trucks.size + pick(edit @rng, [-20, -2, 0, 3])
  from = pick(edit @rng, [-50, 4, 4, 9, @rng.below(@trucks.size + 3)])
  var list = PriceList {
    date: day(agreed_on),
    supplier: agreement.supplier,
    from: day(from),
    prices,
  }

  earlier = @lists.filter(each => each.supplier == agreement.supplier)
  if not earlier.is_empty() and @rng.below(4) == 0 {
    list = resembling(edit @rng, pick(edit @rng, earlier), list)
  }

  is_sound = agreement.grades.all(agreed => agreed.downgrades.all(downgrade => {
    lower = agreement.grades.filter(each => each.name == downgrade.to)[0]
    price_in(list, lower) < price_in(list, agreed)
  }))

  if not is_sound {
    expect @ledger.record_prices(list) fails Flaw.downgrade_is_not_cheaper(_, _)
    return Outcome {}
  }

  if @lists.any(each => is_same_list(each, list)) {
    expect @ledger.record_prices(list) fails Refusal.repeated_prices
    return Outcome {}
  }

  @lists.push(list)
  @apply_lists()
  Outcome {
    notes: @ledger.record_prices(list),
    cause: Cause { load: none, day: list.date.day_number() - day(0).day_number() },
  }
}

fn Truck.delivery(self) -> Delivery {
  Delivery {
    date: day(@day),
    load: @name,
    supplier: @agreement.supplier,
    grade: @agreed.name,
    kg: @kg,
  }
}

// Most values are at a limit or a downgrade's threshold, or just over it.
fn Grade.draw_measure(self, edit rng: random.Rng, measure: Measure) -> Percent {
  limit = found(@limits, measure)
  if rng.below(2) == 0 { return percent(limit - pick(edit rng, [0, 0, 150])) }
  thresholds = @downgrades.filter(each => each.measure == measure).map(each => each.over.units)
  percent(pick(edit rng, thresholds + [limit]) + pick(edit rng, [0, 1, 1, 137, 800, 8_700]))
}

// Some readings repeat an earlier one, so that failures tie.
fn Run.draw_reading(edit self, load: Int) -> Reading {
  earlier = @trucks.filter_map(truck => truck.tested?.reading)
  if not earlier.is_empty() and @rng.below(4) == 0 { return pick(edit @rng, earlier) }
  agreed = @trucks[load].agreed
  Reading {
    moisture: agreed.draw_measure(edit @rng, :moisture),
    unwanted: agreed.draw_measure(edit @rng, :unwanted),
  }
}

// Tests a load, or retests it if it has failed.
fn Run.sample(edit self, load: Int, step: Int) -> Outcome {
  reading = @draw_reading(load)
  edit truck = @trucks[load]
  tested_on = (truck.tested?.day else truck.day) + pick(edit @rng, [0, 0, 1, 4])
  result = LabResult { date: day(tested_on), load: truck.name, reading }
  cause = Cause { load: truck.name, day: tested_on }
  first = copy truck.tested else {
    truck.tested = Tested { day: tested_on, reading, tested_at: step }
    return Outcome { notes: @ledger.record_test(result), cause }
  }

  if truck.excess(first.reading) == 0 {
    expect @ledger.record_retest(result) fails :nothing_to_appeal
    return Outcome {}
  }

  if truck.excess(reading) == 0 {
    truck.tested = Tested { ..first, reading, overturned_at: step }
  } else {
    truck.tested = Tested { ..first, failed_retests: first.failed_retests + [reading] }
  }

  notes = @ledger.record_retest(result)
  expect notes.all(note => note.kind is :reversal)
  Outcome { notes, cause }
}

// Pays what's due or takes back what's owed, or else pays a part, too much, or takes it all back.
fn Run.settle(edit self, load: Int, step: Int) {
  LoadStatement { due, paid, .. } = @statements[load]
  amount: Money = pick(edit @rng, [due, due, Money.units(1), Money.units(777_777), -paid])
  @trucks[load].paid += amount
  @ledger.record_payment(Payment { load: "L{load}", reference: "P{step}", amount })
}

fn Run.take_step(edit self, step: Int) -> Outcome {
  if @has_lists and @rng.below(5) == 0 { return @agree_prices() }
  action = @rng.below(10)
  if @trucks.is_empty() or action < 4 { return @deliver() }
  load = @rng.below(@trucks.size)
  if action < 9 { return @sample(load, step) }
  @settle(load, step)
  Outcome {}
}

// Works out every load afresh, oldest first. It gets a note if its value on trust has changed, and
// then one if its deduction has.
fn Run.update_model(edit self, cause: Cause?) {
  statements = List.filled_by(@trucks.size, load => statement_of(@trucks, load))
  for (_, load) in List.filled_by(@trucks.size, load => (@trucks[load].day, load)).sorted() {
    now = statements[load]
    as_delivered = @trucks[load].value(clean)
    before = @statements.get(load)?.value else as_delivered
    was_on_trust = @statements.get(load)?.on_trust else now.on_trust
    rise = now.on_trust - was_on_trust
    debit = (now.on_trust - now.value.amount) - (was_on_trust - before.amount)
    if rise == 0 and debit == 0 { continue }

    record = cause else panic("only a result or a list changes what a load is worth")
    dates = @notes.filter(note => note.load == now.delivery.load).map(note => note.date)
    between = before.amount + rise
    price_note = Note {
      number: @notes.size + 1,
      kind: if rise > 0 { :rise } else { :cut },
      date: dates.max().map(last => max(last, day(record.day))) else day(record.day),
      supplier: now.delivery.supplier,
      load: now.delivery.load,
      tested_load: none,
      before: Valuation { ..as_delivered, amount: before.amount },
      after: Valuation { ..as_delivered, amount: between },
      amount: rise.abs(),
      due: between - now.paid,
    }

    date = if record.load is none {
      max(price_note.date, now.delivery.date)
    } else {
      price_note.date
    }

    if rise != 0 { @notes.push(Note { ..price_note, date }) }
    if debit == 0 { continue }
    @notes.push(Note {
      ..price_note,
      number: @notes.size + 1,
      kind: if debit > 0 { :debit } else { :reversal },
      date,
      tested_load: record.load else now.judged_on,
      before: Valuation { ..before, amount: between },
      after: now.value,
      amount: debit.abs(),
      due: now.due,
    })
  }

  @statements = statements
}

fn total_of(notes: [Note], kind: NoteKind) -> Money {
  notes.filter(note => note.kind == kind).sum(note => note.amount)
}

fn Run.check_loads(self) {
  expect @ledger.loads() == @statements
  for statement in @statements {
    expect @ledger.load(statement.delivery.load) == statement

    // The debit notes and reversals explain the load's deduction at its present prices.
    notes = @ledger.notes.filter(note => note.load == statement.delivery.load)
    expect statement.on_trust - total_of(notes, :debit) + total_of(notes, :reversal)
      == statement.value.amount

    // Each note starts where the last one ended, and together they explain the load's worth.
    var noted = statement.on_trust - total_of(notes, :rise) + total_of(notes, :cut)
    for note in notes {
      expect note.amount > 0 and note.before.amount == noted
      noted += if note.kind is :debit | :cut { -note.amount } else { note.amount }
      expect note.after.amount == noted
    }

    expect noted == statement.value.amount
  }
}

fn Run.check_suppliers(self) {
  for at, agreement in @agreements {
    loads = @statements.filter(load => load.delivery.supplier == agreement.supplier)
    expected = SupplierStatement {
      supplier: agreement.supplier,
      level: level_of(@trucks, agreement),
      on_trust: loads.sum(load => load.on_trust),
      deducted: loads.sum(load => load.on_trust - load.value.amount),
      paid: loads.sum(load => load.paid),
      due: loads.sum(load => load.due),
    }

    expect @ledger.suppliers()[at] == expected and @ledger.supplier(agreement.supplier) == expected
    expect @ledger.testing_level(agreement.supplier) == expected.level
  }
}

fn Run.check_prices(self) {
  var expected = List<PriceStatement>()
  for agreement in @agreements {
    supplier = agreement.supplier
    days = Set.of(@lists.filter(list => list.supplier == supplier).map(list => list.from)).keys()
    var standing: List<PriceList?> = [none]
    for from in days.sorted() { standing.push(list_for(@lists, supplier, from)) }
    for list in standing {
      for agreed in agreement.grades {
        price = price_in(list, agreed)
        expected.push(PriceStatement { supplier, from: list?.from, grade: agreed.name, price })
      }
    }
  }

  expect @ledger.prices() == expected
}

fn compare_on(take agreements: List<Agreement>, take rng: random.Rng, has_lists: Bool) -> Ledger {
  var run = Run { agreements, has_lists, rng }
  for agreement in agreements { run.ledger.add_agreement(agreement) }
  for step in 0..50 {
    issued_before = run.notes.size
    outcome = run.take_step(step)
    run.update_model(outcome.cause)
    expect outcome.notes == run.notes[issued_before..] and run.ledger.notes == run.notes
    run.check_loads()
    run.check_suppliers()
    run.check_prices()
  }

  run.ledger
}

type Frequency = always | sometimes | not_at_all

fn Frequency.draw(self, edit rng: random.Rng) -> Bool {
  self is :always or (self is :sometimes and rng.below(2) == 0)
}

// Each of these is more than some loads are worth, and less than others.
const fee_amounts: List<Fee> = [0.01, 0.05, 45, 950, 1_000_000]

// What a run's two suppliers have agreed, and whether it has price lists. A supplier whose terms
// aren't drawn has those in samples.tests. Each supplier has its own fee and its own start.
table Mix            | drawn_terms: Frequency | lists: Frequency | has_fee: Bool | has_start: Bool {
  plain              | :not_at_all            | :not_at_all      | false         | false
  any_terms          | :always                | :not_at_all      | false         | false
  with_lists         | :not_at_all            | :always          | false         | false
  lists_on_any_terms | :always                | :always          | false         | false
  with_fees          | :sometimes             | :sometimes       | true          | false
  with_fee_starts    | :not_at_all            | :sometimes       | true          | true
}

fn Mix.agreement_for(self, edit rng: random.Rng, supplier: Str) -> Agreement {
  is_drawn = @drawn_terms.draw(edit rng)
  var agreement = if is_drawn {
    draw_agreement(edit rng, supplier)
  } else {
    agreement_with(supplier)
  }

  // A start may come with a fee of 0.
  if @has_fee {
    agreement.failed_test_fee =
      pick(edit rng, if @has_start { fee_amounts + [0] } else { fee_amounts })
  }

  if @has_start { agreement.failed_test_fee_from = day(rng.between(-3, 15)) }
  agreement
}

fn Mix.compare(self, seed: u32) {
  var rng = random.new(seed)
  agreements = ["acme", "bale"].map(supplier => @agreement_for(edit rng, supplier))
  has_lists = @lists.draw(edit rng)
  _ = compare_on(agreements, rng, has_lists)
}

// Each mix has a test of its own, since `each(Mix.all)` would share one test's runs among them all.
test "the ledger and the model agree on plain records" (seed: u32) { Mix.plain.compare(seed) }
test "they agree on any terms" (seed: u32) { Mix.any_terms.compare(seed) }
test "they agree under price lists" (seed: u32) { Mix.with_lists.compare(seed) }
test "they agree under lists on any terms" (seed: u32) { Mix.lists_on_any_terms.compare(seed) }
test "they agree when there are fees" (seed: u32) { Mix.with_fees.compare(seed) }
test "they agree when fees have starts" (seed: u32) { Mix.with_fee_starts.compare(seed) }

test "starting a fee after all the deliveries so far changes no note" (seed: u32) {
  agreement = agreement_with("acme")
  before = compare_on([agreement], random.new(seed), has_lists: true)
  last = before.loads().map(load => load.delivery.date).max() else panic("a run has deliveries")
  with_fee = Agreement { ..agreement, failed_test_fee: 45, failed_test_fee_from: last.plus_days(1) }
  expect compare_on([with_fee], random.new(seed), has_lists: true).notes == before.notes
}
