// One supplier's loads of one grade, and the failed tests that reach back over them.
part history_terms, history_lemmas

import time { DayNumber }
import ./failures { Failure, Failures, are_in_order, covers, finding_of, has_pass_between }
import ./fees { AgreedFee, fee_on }
import ./grades { GradeTable, Kilograms, Reading, cents_at }
import ./judging {
  bearing, concerns, harshest_for, impose_new, is_harshest, is_judged, judged_at, rejudge,
}
import ./loads {
  Finding, Load, Position, Repricing, gain, have_distinct_ids, is_in_order, is_step_of, left_by,
  outweighs, precedes, rate_of, reports, steps_add_up, worth,
}
import ./schedule { Period, Schedule, in_force, would_have }

pub type History {
  pub readonly agreed_table: Frozen<GradeTable>,  // at the agreement's own prices
  pub readonly fee: AgreedFee,
  pub readonly schedule: Schedule = Schedule.new(),
  pub readonly loads: List<Load> = [],  // in order of position
  pub readonly failures: Failures,
}
  claim is_in_order(@loads)
  claim have_distinct_ids(@loads)
  claim every method {
    @agreed_table == old @agreed_table
      and @fee == old @fee
      and @failures.reach_back_days == old @failures.reach_back_days
  }

  // Each load has the prices that are in force on its day, whenever they were recorded.
  claim every load in @loads {
    load.table == (in_force(@schedule.periods, load.position.day) else @agreed_table)
  }
  claim every method except [record_prices] { @schedule == old @schedule }

  // Each load has the fee for its day, whatever the lists.
  claim every load in @loads { load.fee_cents == fee_on(@fee, load.position.day).units }

  // The failures are those of the failed loads, one for each.
  claim every failure in @failures.filed { has_failed(@loads, failure.position) }
  claim every load in @loads {
    if load.status is :failed { load.finding is not none }
  }

  // No failure covers a load that passed, and so none gets past one.
  claim every failure in @failures.filed {
    every load in @loads {
      if load.status is :passed { not covers(failure, load.position) }
    }
  }

  // Every load bears the harshest failure that concerns it, and no other. In a tie, that's the one
  // that was recorded first.
  claim every load in @loads { is_judged(load, @failures.filed) }

pub fn History.new(take table: GradeTable, fee: AgreedFee, reach_back_days: Size) -> History {
  History { agreed_table: Frozen.of(table), fee, failures: Failures.new(reach_back_days) }
}

// Returns the index that the load at this position has, or would have.
pub fn History.index_of(self, position: Position) -> Size {
  claim result <= @loads.size
  claim every i in 0..@loads.size { (i < result) == precedes(@loads[i].position, position) }

  @loads.partition_point(load => load.position.is_before(position))
}

pub fn History.table_on(self, day: DayNumber) -> Frozen<GradeTable> {
  claim result == (in_force(@schedule.periods, day) else @agreed_table)

  @schedule.table_on(day) else @agreed_table
}

// Returns the range of the loads that a price list from this day would price.
pub fn History.priced_from(self, from: DayNumber) -> (Size, Size) {
  claim result.0 <= result.1 <= @loads.size
  claim every i, load in @loads {
    (result.0 <= i < result.1) == would_have(@schedule.periods, from, load.position.day)
  }

  end = @schedule.end_after(from)
  (
    @loads.partition_point(load => load.position.day < from),
    @loads.partition_point(load => load.position.day < end),
  )
}

// Adds a load. If its ticket came in late, a failure that's already known may reach it.
pub fn History.deliver(
  edit self,
  id: Str,
  position: Position,
  weight: Kilograms,
) -> List<Repricing> {
  require @loads.get(@index_of(position))?.position != position
  proved require every load in @loads { load.id != id }

  // The other loads and the failures stay as they were.
  spec place = (old self).index_of(position)
  claim @loads.size == (old @loads).size + 1 and @loads[..place] + @loads[place + 1..] == old @loads
  spec fresh = Load {
    id,
    position,
    weight,
    table: (old self).table_on(position.day),
    fee_cents: u32(fee_on(old @fee, position.day).units),
  }

  claim @loads[place] == Load { ..fresh, finding: @loads[place].finding }
  claim @failures == old @failures

  // A load starts at its value on trust.
  claim reports(result, [fresh], [@loads[place]], @loads[place].finding?.load)

  at = @index_of(position)
  fee_cents = u32(@fee.for_delivery_on(position.day).units)
  var load = Load { id, position, weight, table: @table_on(position.day), fee_cents }
  var repricings = List<Repricing>()
  if harshest_for(load, @failures) is some(finding) {
    load.set_finding(finding, finding.load, edit repricings)
  }

  @loads.insert(at, load)
  repricings
}

// Records a load's own test, which was made on `day`.
pub fn History.record_test(
  edit self,
  at: Size,
  day: DayNumber,
  reading: Reading,
) -> List<Repricing> {
  require at < @loads.size and @loads[at].status is :untested and @loads[at].position.day <= day

  claim reports(result, old @loads, @loads, (old @loads)[at].id)

  // A load with its own test is judged on that test alone.
  claim keeps_other_tests(old @loads, @loads, at)
  claim if @agreed_table.passes(reading) {
    @loads[at].status is :passed and @loads[at].finding is none
  } else {
    @loads[at].status is :failed
      and @loads[at].finding?.terms == @loads[at].table.terms_for(reading)
      and @loads[at].finding?.load == @loads[at].id
  }

  // A pass never costs the supplier anything, and a failure never raises another load.
  claim every repricing in result {
    if @agreed_table.passes(reading) {
      repricing.after.amount > repricing.before.amount
    } else {
      repricing.after.amount < repricing.before.amount or repricing.load == @loads[at].id
    }
  }

  // A failure covers exactly what's earlier, within the time limit and after the last pass.
  spec tested = (old @loads)[at].position
  spec count = (old @failures.filed).size
  spec place = (old @failures).count_before(tested)
  claim if not @agreed_table.passes(reading) {
    @failures.filed.size == count + 1
      and @failures.filed.without(place) == old @failures.filed
      and (every was in old @failures.filed { was.precedence < @failures.filed[place].precedence })
      and @failures.filed[place].load == @loads[at].id
      and @failures.filed[place].position == tested
      and @failures.filed[place].reading == reading
      and @failures.filed[place].retests.is_empty()
      and every position: Position {
        covers(@failures.filed[place], position)
          == (precedes(position, tested)
            and day - position.day <= @failures.reach_back_days
            and not has_pass_between(old @loads, position, tested))
      }
  }

  // A pass takes from each failure's reach just what lies at or past it.
  claim if @agreed_table.passes(reading) {
    @failures.filed.size == count and every k, was in old @failures.filed {
      @failures.filed[k].value == Failure { ..was.value, last_pass: @failures.filed[k].last_pass }
        and every position: Position {
          covers(@failures.filed[k], position)
            == (covers(was, position)
              and (precedes(tested, position) or precedes(was.position, tested)))
        }
    }
  }

  if @agreed_table.passes(reading) { @record_pass(at) } else { @record_failure(at, day, reading) }
}

fn History.record_failure(
  edit self,
  at: Size,
  day: DayNumber,
  reading: Reading,
) -> List<Repricing> {
  proved require at < @loads.size and @loads[at].status is :untested
  proved require @loads[at].position.day <= day

  claim reports(result, old @loads, @loads, (old @loads)[at].id)
  claim keeps_other_tests(old @loads, @loads, at)
  claim @loads[at].status is :failed
    and @loads[at].finding?.terms == @loads[at].table.terms_for(reading)
    and @loads[at].finding?.load == @loads[at].id
  claim every repricing in result {
    repricing.after.amount < repricing.before.amount or repricing.load == @loads[at].id
  }

  place = @failures.add(@loads, at, day, reading)
  @loads[at].status = :failed
  repricings = impose_new(@failures.filed[place], edit @loads, at, @schedule)
  prove every i, was in old @loads { i == at or is_judged(@loads[i], @failures.filed) } by {
    one_more_failure(old @failures.filed, @failures.filed, @failures.filed[place], was)
  }

  repricings
}

// A pass can come back from the lab after a later load's failure, and then cuts that one short.
fn History.record_pass(edit self, at: Size) -> List<Repricing> {
  proved require at < @loads.size and @loads[at].status is :untested

  claim reports(result, old @loads, @loads, (old @loads)[at].id)
  claim keeps_other_tests(old @loads, @loads, at)
  claim @loads[at].status is :passed and @loads[at].finding is none
  claim every repricing in result { repricing.after.amount > repricing.before.amount }

  id = copy @loads[at].id
  position = @loads[at].position
  start = @failures.stop_at(@loads, at)
  @loads[at].status = :passed

  var repricings = rejudge(edit @loads, start, at, @failures, load => {
    load.finding is some(finding) and position.is_before(finding.position)
  })

  @loads[at].set_finding(none, id, edit repricings)
  prove every i, was in old @loads { rate_of(@loads[i]) >= rate_of(was) }
  prove every i, was in old @loads { worth(@loads[i]) >= worth(was) } by {
    a_better_finding_pays_no_less(was, @loads[i])
  }

  repricings
}

// Records a retest of a failed load. One that passes overturns the failure. One that fails counts
// for each load that it pays more than the earlier readings do. Either way, the other failures keep
// their reach.
pub fn History.record_retest(edit self, at: Size, reading: Reading) -> List<Repricing> {
  require at < @loads.size and @loads[at].status is :failed

  claim reports(result, old @loads, @loads, (old @loads)[at].id)

  // An appeal never costs the supplier anything, and leaves alone the loads that bear another
  // failure or none.
  spec tested = (old @loads)[at].position
  claim keeps_other_tests(old @loads, @loads, at)
  claim every i, was in old @loads { rate_of(@loads[i]) >= rate_of(was) }
  claim every repricing in result { repricing.after.amount > repricing.before.amount }
  claim every i, was in old @loads {
    if was.finding?.position != tested { @loads[i] == was }
  }

  // Overturning removes this failure and no other, so each load goes back to what the rest cause.
  claim if @agreed_table.passes(reading) {
    @loads[at].status is :overturned
      and @loads[at].finding is none
      and (every failure in @failures.filed {
        failure.position != tested and (old @failures.filed).has(failure)
      })
      and every failure in old @failures.filed {
        failure.position == tested or @failures.filed.has(failure)
      }
  }

  // The rest keep their precedence, which settles ties.
  claim every k, was in old @failures.filed {
    if @agreed_table.passes(reading) and was.position == tested {
      @failures.filed == (old @failures.filed).without(k)
    }
  }

  // Each load gets back, to the cent, what this failure took beyond what the others would have.
  claim every k, appeal in old @failures.filed {
    if @agreed_table.passes(reading) and appeal.position == tested {
      every was in old @loads {
        gain(result, was.id)
          == worth_under((old @failures.filed).without(k), was)
            - worth_under(old @failures.filed, was)
      }
    }
  }

  // A retest that fails changes no failure's reach, and the load is paid by its better reading.
  claim if not @agreed_table.passes(reading) {
    @loads[at].status is :failed
      and rate_of(@loads[at])
        == max(rate_of((old @loads)[at]), @loads[at].table.terms_for(reading).rate())
      and @failures.filed.size == (old @failures.filed).size
      and every k, was in old @failures.filed {
        now = @failures.filed[k]
        now.value == Failure { ..was.value, retests: now.retests }
          and now.retests
            == if was.position == tested { was.retests + [reading] } else { was.retests }
      }
  }

  // It changes no load that it pays no more, even if it's a different reading at the same rate.
  claim every i, was in old @loads {
    if not @agreed_table.passes(reading) and was.table.terms_for(reading).rate() <= rate_of(was) {
      @loads[i] == was
    }
  }

  id = copy @loads[at].id
  position = @loads[at].position
  appealed = @failures.count_before(position)
  start = @failures.filed[appealed].first_reached(@loads[..at])
  passes = @agreed_table.passes(reading)
  if passes {
    @failures.overturn(appealed)
    @loads[at].status = :overturned
  } else {
    @failures.add_retest(appealed, reading)
    prove every load in @loads {
      is_judged(load, @failures.filed) or (load.rests_on(position) and load.gains_by(reading))
    } by {
      easing_spares_the_rest(old @failures.filed, @failures.filed, appealed, reading, load)
    }

    prove every load in @loads {
      is_eased((old @failures.filed)[appealed], @failures.filed[appealed], reading, load.table)
    }
  }

  var repricings = rejudge(edit @loads, start, at, @failures, load => {
    load.rests_on(position) and (passes or load.gains_by(reading))
  })

  edit own = @loads[at]
  if passes {
    own.set_finding(none, id, edit repricings)
  } else if own.gains_by(reading) {
    own.set_finding(@failures.filed[appealed].finding_at(own.table), id, edit repricings)
  }

  // Before and after, each load is worth just what the failures that stand leave it.
  prove every was in old @loads { worth(was) == worth_under(old @failures.filed, was) }

  prove every i, was in old @loads { worth(@loads[i]) == worth_under(@failures.filed, was) } by {
    harshest_pays_least(@failures.filed, was, @loads[i].finding)
  }

  prove every i, was in old @loads { rate_of(@loads[i]) >= rate_of(was) }
  prove every i, was in old @loads { worth(@loads[i]) >= worth(was) } by {
    a_better_finding_pays_no_less(was, @loads[i])
  }

  repricings
}

// Records this grade's table under a price list, and reprices the loads that it prices.
pub fn History.record_prices(
  edit self,
  from: DayNumber,
  take table: GradeTable,
) -> List<Repricing> {
  claim takes_list(old self, self, from, old table)

  // Every repricing is a true step, and each kind adds up to its part of each load's change. So
  // there's just one for each value on trust and each deduction that has changed, and no other.
  claim every repricing in result { is_step_of(repricing, old @loads, @loads) }
  claim steps_add_up(result, old @loads, @loads)

  period = Period { from, table: Frozen.of(table) }
  (start, end) = @priced_from(from)
  judged = judged_at(period.table, @loads[start..end], @failures)
  @schedule.put(period)

  var repricings = List<Repricing>()
  for done, load in take judged { @loads[start + done].reprice(load, edit repricings) }
  repricings
}
