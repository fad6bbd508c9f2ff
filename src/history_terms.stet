// The terms that a history's claims use. They share no code with the functions that they judge.
part of history

spec fn precedes(a: Position, b: Position) -> Bool {
  if a.day == b.day { a.number < b.number } else { a.day < b.day }
}

spec fn is_in_order(loads: [Load]) -> Bool {
  every j in 0..loads.size {
    every i in 0..j { precedes(loads[i].position, loads[j].position) }
  }
}

pub spec fn have_distinct_ids(loads: [Load]) -> Bool {
  every j in 0..loads.size {
    every i in 0..j { loads[i].id != loads[j].id }
  }
}

spec fn are_distinct(failures: [Failure]) -> Bool {
  every j in 0..failures.size {
    every i in 0..j { failures[i].position != failures[j].position }
  }
}

spec fn track_newest(failures: [Failure]) -> Bool {
  every j in 0..failures.size {
    every i in 0..=j {
      not precedes(failures[j].newest, failures[i].position)
        and not precedes(failures[j].newest, failures[i].newest)
    }
  }
}

spec fn has_failed(loads: [Load], position: Position) -> Bool {
  any load in loads { load.position == position and load.status is :failed }
}

spec fn covers(failure: Failure, position: Position) -> Bool {
  failure.first_day <= position.day
    and precedes(position, failure.position)
    and if failure.last_pass is some(pass) { precedes(pass, position) } else { true }
}

spec fn concerns(failure: Failure, load: Load) -> Bool {
  if load.status is :untested {
    covers(failure, load.position)
  } else {
    failure.position == load.position
  }
}

// What a failure comes to at these prices.
spec fn finding_of(failure: Failure, grade: GradeTable) -> Finding {
  terms = best_of(grade, failure.reading, failure.retests)
  Finding { load: failure.load, position: failure.position, terms }
}

spec fn is_harshest(finding: Finding?, load: Load, failures: [Failure]) -> Bool {
  borne = finding else return every failure in failures { not concerns(failure, load) }
  (any failure in failures {
    concerns(failure, load) and finding_of(failure, load.grade) == borne
  })
    and every failure in failures {
      if concerns(failure, load) {
        borne.terms.rate() <= finding_of(failure, load.grade).terms.rate()
      }
    }
    and is_milder_before(borne, load, failures)
}

// Of the failures that concern a load, those recorded before the one that it bears all pay more.
spec fn is_milder_before(borne: Finding, load: Load, failures: [Failure]) -> Bool {
  every j in 0..failures.size {
    every i in 0..j {
      if finding_of(failures[j], load.grade) == borne and concerns(failures[i], load) {
        borne.terms.rate() < finding_of(failures[i], load.grade).terms.rate()
      }
    }
  }
}

spec fn is_judged(load: Load, failures: [Failure]) -> Bool {
  is_harshest(load.finding, load, failures)
}

spec fn rate_of(load: Load) -> Int {
  if load.finding is some(finding) { finding.terms.rate() } else { load.grade.on_trust().rate() }
}

// What a load is worth, in cents.
pub spec fn worth(load: Load) -> Int { cents_at(rate_of(load), load.weight) }

// What a load would be worth if just these failures stood: the least that any of them leaves it.
spec fn worth_under(failures: [Failure], load: Load) -> Int {
  last = failures.last() else return cents_at(load.grade.on_trust().rate(), load.weight)
  rest = worth_under(failures[..failures.size - 1], load)
  if concerns(last, load) {
    min(rest, cents_at(finding_of(last, load.grade).terms.rate(), load.weight))
  } else {
    rest
  }
}

// By how many cents these repricings raise the load with this id, all told.
pub spec fn gain(repricings: [Repricing], id: Text) -> Int {
  repricings.sum(each => if each.load == id {
    each.after.amount.units - each.before.amount.units
  } else {
    0
  })
}

// Whether a repricing gives this load's values before and after, and its amount has changed.
pub spec fn describes(repricing: Repricing, was: Load, now: Load) -> Bool {
  repricing.load == now.id
    and repricing.before == (was.finding?.terms else was.grade.on_trust()).value(was.weight)
    and repricing.after == (now.finding?.terms else now.grade.on_trust()).value(now.weight)
    and repricing.before.amount != repricing.after.amount
}

// Every repricing is a true one, and they add up to each load's change. So there's just one for
// each load whose amount has changed, and none for any other.
pub spec fn reports(repricings: [Repricing], before: [Load], after: [Load]) -> Bool {
  opaque
  after.size == before.size
    and (every repricing in repricings {
      any i in 0..after.size { describes(repricing, before[i], after[i]) }
    })
    and every i in 0..after.size {
      gain(repricings, after[i].id) == worth(after[i]) - worth(before[i])
    }
}

// Whether a load that has passed a test or a retest lies from `from` up to `to`.
spec fn has_pass_between(loads: [Load], from: Position, to: Position) -> Bool {
  any load in loads {
    load.status is :passed | :overturned
      and not precedes(load.position, from)
      and precedes(load.position, to)
  }
}

// Only the load at `at` has a new status, and the other tested loads are just as they were.
pub spec fn keeps_other_tests(before: [Load], after: [Load], at: Int) -> Bool {
  after.size == before.size and every i, was in before {
    after[i] == Load { ..was, status: after[i].status, finding: after[i].finding }
      and (i == at or after[i] == was or (was.status is :untested and after[i].status is :untested))
  }
}
