// The terms that a history's claims use. They share no code with the functions that they judge.
part of history

spec fn precedes(a: Position, b: Position) -> Bool {
  if a.day == b.day { a.number < b.number } else { a.day < b.day }
}

spec fn is_in_order(loads: [Load]) -> Bool {
  every j in 0..loads.size {
    every i in 0..j { precedes(loads[i].position, loads[j].position) }
  }
}

pub spec fn have_distinct_ids(loads: [Load]) -> Bool {
  every j in 0..loads.size {
    every i in 0..j { loads[i].id != loads[j].id }
  }
}

spec fn are_in_order(failures: [Box<Failure>]) -> Bool {
  every j in 0..failures.size {
    every i in 0..j { precedes(failures[i].position, failures[j].position) }
  }
}

// They're in order, and none reaches back from its own load's day by more than the time limit.
spec fn are_filed(failures: [Box<Failure>], reach_back_days: Int) -> Bool {
  are_in_order(failures)
    and every failure in failures { failure.position.day - failure.first_day <= reach_back_days }
}

spec fn have_distinct_numbers(failures: [Box<Failure>]) -> Bool {
  every j in 0..failures.size {
    every i in 0..j { failures[i].number != failures[j].number }
  }
}

spec fn has_failed(loads: [Load], position: Position) -> Bool {
  any load in loads { load.position == position and load.status is :failed }
}

spec fn covers(failure: Failure, position: Position) -> Bool {
  failure.first_day <= position.day
    and precedes(position, failure.position)
    and if failure.last_pass is some(pass) { precedes(pass, position) } else { true }
}

spec fn concerns(failure: Failure, load: Load) -> Bool {
  if load.status is :untested {
    covers(failure, load.position)
  } else {
    failure.position == load.position
  }
}

// What a failure comes to at these prices.
spec fn finding_of(failure: Failure, grade: GradeTable) -> Finding {
  terms = best_of(grade, failure.reading, failure.retests)
  Finding { load: failure.load, position: failure.position, number: failure.number, terms }
}

// Whether one finding pays less than another, or pays the same and was recorded earlier.
spec fn outweighs(a: Finding, b: Finding) -> Bool {
  if a.terms.rate() == b.terms.rate() {
    a.number < b.number
  } else {
    a.terms.rate() < b.terms.rate()
  }
}

spec fn is_harshest(finding: Finding?, load: Load, failures: [Box<Failure>]) -> Bool {
  borne = finding else return every failure in failures { not concerns(failure, load) }
  (any failure in failures {
    concerns(failure, load) and finding_of(failure, load.grade) == borne
  })
    and every failure in failures {
      if concerns(failure, load) { not outweighs(finding_of(failure, load.grade), borne) }
    }
}

spec fn is_judged(load: Load, failures: [Box<Failure>]) -> Bool {
  is_harshest(load.finding, load, failures)
}

// Whether the failures that a search has weighed are all later than its load, and it holds the
// harshest of those that cover that.
spec fn has_weighed(search: Search, failures: [Box<Failure>]) -> Bool {
  Search { position, grade, unweighed, worst, worst_at } = search
  unweighed <= failures.size
    and (every i in unweighed..failures.size {
      precedes(position, failures[i].position)
        and if covers(failures[i], position) {
          worst is some(borne) and not outweighs(finding_of(failures[i], grade), borne)
        }
    })
    and if worst is some(borne) {
      worst_at < failures.size
        and covers(failures[worst_at], position)
        and finding_of(failures[worst_at], grade) == borne
    }
}

// What a load comes to if this failure is added to those that it was judged on.
spec fn bearing(load: Load, failure: Failure) -> Load {
  finding = finding_of(failure, load.grade)
  is_harsher = if load.finding is some(borne) { outweighs(finding, borne) } else { true }

  if concerns(failure, load) and is_harsher { Load { ..load, finding } } else { load }
}

// Whether a failure now counts as this reading if that pays more, and otherwise as it did.
spec fn is_eased(was: Failure, now: Failure, reading: Reading, grade: GradeTable) -> Bool {
  before = finding_of(was, grade)
  terms = grade.terms_for(reading)
  finding_of(now, grade)
    == if terms.rate() > before.terms.rate() { Finding { ..before, terms } } else { before }
}

spec fn rate_of(load: Load) -> Int {
  if load.finding is some(finding) { finding.terms.rate() } else { load.grade.on_trust().rate() }
}

// What a failure's finding leaves a load, in cents. If the failure is its own, the fee comes off
// the rounded amount, down to nothing.
spec fn left_by(finding: Finding, load: Load) -> Int {
  graded = cents_at(finding.terms.rate(), load.weight)
  fee = fee_on(load.grade, load.position.day)
  if finding.position == load.position { max(graded - fee.units, 0) } else { graded }
}

// What a load is worth, in cents.
pub spec fn worth(load: Load) -> Int {
  if load.finding is some(finding) { left_by(finding, load) } else { trust(load) }
}

// What a load would be worth if just these failures stood: the least that any of them leaves it.
spec fn worth_under(failures: [Box<Failure>], load: Load) -> Int {
  last = failures.last() else return cents_at(load.grade.on_trust().rate(), load.weight)
  rest = worth_under(failures[..failures.size - 1], load)
  if concerns(last, load) { min(rest, left_by(finding_of(last, load.grade), load)) } else { rest }
}

// What a load is worth on trust at its own prices, in cents.
pub spec fn trust(load: Load) -> Int { cents_at(load.grade.on_trust().rate(), load.weight) }

spec fn deduction(load: Load) -> Int { trust(load) - worth(load) }

spec fn change(repricing: Repricing) -> Int {
  repricing.after.amount.units - repricing.before.amount.units
}

// By how many cents these repricings lower the deduction of the load with this id, all told.
pub spec fn gain(repricings: [Repricing], id: Text) -> Int {
  repricings.sum(each => if each.load == id and each.tested_load is not none {
    change(each)
  } else {
    0
  })
}

// And by how many they raise its value on trust.
pub spec fn movement(repricings: [Repricing], id: Text) -> Int {
  repricings.sum(each => if each.load == id and each.tested_load is none {
    change(each)
  } else {
    0
  })
}

spec fn valuation(load: Load) -> Valuation {
  graded = (load.finding?.terms else load.grade.on_trust()).value(load.weight)
  if load.finding?.position != load.position { return graded }
  Valuation { ..graded, amount: max(graded.amount - fee_on(load.grade, load.position.day), 0) }
}

// Whether a repricing gives this load's values before and after, and its amount has changed.
pub spec fn describes(repricing: Repricing, was: Load, now: Load) -> Bool {
  repricing.load == now.id
    and repricing.before == valuation(was)
    and repricing.after == valuation(now)
    and repricing.before.amount != repricing.after.amount
}

// Every repricing is a true one that's put down to this load's result, and they add up to each
// load's change. So there's just one for each load whose amount has changed, and none for any
// other.
pub spec fn reports(repricings: [Repricing], before: [Load], after: [Load], tested: Text?) -> Bool {
  opaque
  after.size == before.size
    and (every repricing in repricings {
      repricing.tested_load == tested
        and any i in 0..after.size { describes(repricing, before[i], after[i]) }
    })
    and every i in 0..after.size {
      gain(repricings, after[i].id) == worth(after[i]) - worth(before[i])
    }
}

// Whether a repricing is one of a load's two steps to new prices. The first changes its value on
// trust and keeps its deduction, and the second changes its deduction.
pub spec fn describes_step(repricing: Repricing, was: Load, now: Load) -> Bool {
  opaque
  Repricing { load, tested_load, before, after, .. } = repricing
  between = trust(now) - deduction(was)
  load == now.id
    and before.amount != after.amount
    and if tested_load is none {
      before.amount.units == worth(was)
        and after.amount.units == between
        and before.grade == now.grade.grade
        and before.payable_kg.units == now.weight * 10_000
        and after == Valuation { ..before, amount: after.amount }
    } else {
      tested_load == now.finding?.load
        and before.amount.units == between
        and before == Valuation { ..valuation(was), amount: before.amount }
        and after == valuation(now)
    }
}

pub spec fn is_step_of(repricing: Repricing, before: [Load], after: [Load]) -> Bool {
  opaque
  after.size == before.size
    and any i in 0..after.size { describes_step(repricing, before[i], after[i]) }
}

pub spec fn steps_add_up(repricings: [Repricing], before: [Load], after: [Load]) -> Bool {
  opaque
  after.size == before.size and every i in 0..after.size {
    movement(repricings, after[i].id) == trust(after[i]) - trust(before[i])
      and gain(repricings, after[i].id) == deduction(before[i]) - deduction(after[i])
  }
}

// Whether the repricings that were added move this load from `was` to `now`, and no other load.
spec fn are_moved(before: [Repricing], after: [Repricing], was: Load, now: Load) -> Bool {
  every id: Text {
    movement(after, id) - movement(before, id)
        == (if id == now.id { trust(now) - trust(was) } else { 0 })
      and gain(after, id) - gain(before, id)
        == (if id == now.id { deduction(was) - deduction(now) } else { 0 })
  }
}

// Whether a history has taken this table from this day, in place of any from the same day. That
// changes no test's result, no failure's reach, and no load that it doesn't price.
pub spec fn takes_list(
  before: History,
  after: History,
  from: DayNumber,
  grade: GradeTable,
) -> Bool {
  opaque
  periods = after.schedule.periods
  after.grade == before.grade
    and after.reach_back_days == before.reach_back_days
    and after.failures == before.failures
    and in_force(periods, from)?.value == grade
    and (any period in periods { period.from == from })
    and (every period in before.schedule.periods { period.from == from or periods.has(period) })
    and (every period in periods { period.from == from or before.schedule.periods.has(period) })
    and after.loads.size == before.loads.size
    and every i, was in before.loads {
      now = after.loads[i]
      if would_have(before.schedule.periods, from, was.position.day) {
        now == Load { ..was, grade: now.grade, finding: now.finding } and now.grade.value == grade
      } else {
        now == was
      }
    }
}

// Whether a load that has passed a test or a retest lies from `from` up to `to`.
spec fn has_pass_between(loads: [Load], from: Position, to: Position) -> Bool {
  any load in loads {
    load.status is :passed | :overturned
      and not precedes(load.position, from)
      and precedes(load.position, to)
  }
}

// Only the load at `at` has a new status, and the other tested loads are just as they were.
pub spec fn keeps_other_tests(before: [Load], after: [Load], at: Int) -> Bool {
  after.size == before.size and every i, was in before {
    after[i] == Load { ..was, status: after[i].status, finding: after[i].finding }
      and (i == at or after[i] == was or (was.status is :untested and after[i].status is :untested))
  }
}
