// The terms that a history's claims use. They share no code with the functions that they judge.
part of history

spec fn has_failed(loads: [Load], position: Position) -> Bool {
  any load in loads { load.position == position and load.status is :failed }
}

// Whether a failure now counts as this reading if that pays more, and otherwise as it did.
spec fn is_eased(was: Failure, now: Failure, reading: Reading, table: GradeTable) -> Bool {
  before = finding_of(was, table)
  terms = table.terms_for(reading)
  finding_of(now, table)
    == if terms.rate() > before.terms.rate() { Finding { ..before, terms } } else { before }
}

// What a load would be worth if just these failures stood: the least that any of them leaves it.
spec fn worth_under(failures: [Box<Failure>], load: Load) -> Int {
  last = failures.last() else return cents_at(load.table.on_trust().rate(), load.weight)
  rest = worth_under(failures[..failures.size - 1], load)
  if concerns(last, load) { min(rest, left_by(finding_of(last, load.table), load)) } else { rest }
}

// Whether a history has taken this table from this day, in place of any from the same day. That
// changes no test's result, no failure's reach, and no load that it doesn't price.
pub spec fn takes_list(
  before: History,
  after: History,
  from: DayNumber,
  table: GradeTable,
) -> Bool {
  opaque
  periods = after.schedule.periods
  after.agreed_table == before.agreed_table
    and after.fee == before.fee
    and after.failures == before.failures
    and in_force(periods, from)?.value == table
    and (any period in periods { period.from == from })
    and (every period in before.schedule.periods { period.from == from or periods.has(period) })
    and (every period in periods { period.from == from or before.schedule.periods.has(period) })
    and after.loads.size == before.loads.size
    and every i, was in before.loads {
      now = after.loads[i]
      if would_have(before.schedule.periods, from, was.position.day) {
        now == Load { ..was, table: now.table, finding: now.finding } and now.table.value == table
      } else {
        now == was
      }
    }
}

// Only the load at `at` has a new status, and the other tested loads are just as they were.
pub spec fn keeps_other_tests(before: [Load], after: [Load], at: Int) -> Bool {
  after.size == before.size and every i, was in before {
    after[i] == Load { ..was, status: after[i].status, finding: after[i].finding }
      and (i == at or after[i] == was or (was.status is :untested and after[i].status is :untested))
  }
}
