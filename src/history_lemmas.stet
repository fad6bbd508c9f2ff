// The rules that follow from a history's claims, and then the lemmas for its proofs. Nothing here
// runs.
part of history

// No load is repriced by a test of a load that came after a passed one, or of an earlier load.
pub proof fn no_failure_gets_past_a_pass(history: History, earlier: Size, passed: Size) {
  require earlier <= passed < history.loads.size and history.loads[passed].status is :passed

  claim if history.loads[earlier].finding is some(finding) {
    precedes(finding.position, history.loads[passed].position)
      and not precedes(finding.position, history.loads[earlier].position)
  }
}

// A load is never worth less than nothing, or more than it was on trust.
pub proof fn worth_stays_in_bounds(history: History, at: Size) {
  require at < history.loads.size

  spec load = history.loads[at]
  claim 0 <= load.value().amount <= load.on_trust().amount
}

// A load pays the agreed fee once at most, only while its own test stands failed, and never if it
// came before the fee's start. It pays less only if that leaves it nothing.
pub proof fn only_a_failed_load_pays_the_fee(history: History, at: Size) {
  require at < history.loads.size

  spec load = history.loads[at]
  spec graded = (load.finding?.terms else load.table.on_trust()).value(load.weight)
  spec value = load.value()
  spec taken = graded.amount.units - value.amount.units
  spec came_before = history.fee.from is some(from) and load.position.day < from
  claim 0 <= taken <= history.fee.amount.units
  claim if load.status is :failed and not came_before {
    taken == history.fee.amount.units or value.amount == 0
  } else {
    taken == 0
  }

  claim value.grade == graded.grade and value.payable_kg == graded.payable_kg
}

// Whenever the lists were entered, a load is worth the same if the same lists and failures stand.
pub proof fn only_what_stands_counts(a: History, b: History, in_a: Load, in_b: Load) {
  require a.agreed_table == b.agreed_table
    and a.fee == b.fee
    and a.schedule.periods == b.schedule.periods
    and a.failures.filed == b.failures.filed
  require a.loads.has(in_a) and b.loads.has(in_b)
  require in_a.position == in_b.position
    and in_a.weight == in_b.weight
    and in_a.status == in_b.status

  claim in_a.value() == in_b.value() and in_a.finding == in_b.finding
}

// Ranking failures by their rates finds the one that pays least, despite rounding.
proof fn harshest_pays_least(failures: [Box<Failure>], load: Load, finding: Finding?) {
  require is_harshest(finding, load, failures)

  claim worth(Load { ..load, finding }) == worth_under(failures, load)

  worth_under_is_least(failures, load)
}

proof fn worth_under_is_least(failures: [Box<Failure>], load: Load) {
  spec least = worth_under(failures, load)
  spec on_trust = cents_at(load.table.on_trust().rate(), load.weight)
  claim least <= on_trust and every failure in failures {
    if concerns(failure, load) { least <= left_by(finding_of(failure, load.table), load) }
  }

  claim least == on_trust or any failure in failures {
    concerns(failure, load) and least == left_by(finding_of(failure, load.table), load)
  }
}

// A load needs only be compared with a new failure, and not with all the others again.
proof fn one_more_failure(before: [Box<Failure>], after: [Box<Failure>], new: Failure, load: Load) {
  require is_judged(load, before)
  require every failure in before { after.has(failure) }
  require any failure in after { failure.value == new }
  require every failure in after { failure.value == new or before.has(failure) }

  claim load.position == new.position or is_judged(bearing(load, new), after)
}

proof fn a_better_finding_pays_no_less(was: Load, now: Load) {
  require now == Load { ..was, status: now.status, finding: now.finding }
  require rate_of(now) >= rate_of(was)
  require now.finding?.position != now.position or was.finding?.position == was.position

  claim worth(now) >= worth(was)
}

proof fn one_more_retest(was: Failure, now: Failure, reading: Reading, table: GradeTable) {
  require now.load == was.load and now.position == was.position and now.precedence == was.precedence
  require now.reading == was.reading
  require now.retests == was.retests + [reading]

  claim is_eased(was, now, reading, table)
}

// A failed retest matters only to a load that bears this failure and gains by the new reading.
proof fn easing_spares_the_rest(
  before: [Box<Failure>],
  after: [Box<Failure>],
  at: Int,
  reading: Reading,
  load: Load,
) {
  require 0 <= at < before.size and after.size == before.size and are_in_order(before)
  require every k in 0..before.size { k == at or after[k] == before[k] }
  require after[at].value == Failure { ..before[at].value, retests: after[at].retests }
  require after[at].retests == before[at].retests + [reading]
  require is_judged(load, before)

  claim is_judged(load, after) or (load.rests_on(before[at].position) and load.gains_by(reading))

  one_more_retest(before[at], after[at], reading, load.table)
}
