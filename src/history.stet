// One supplier's loads of one grade, and the failed tests that reach back over them.
part history_terms

import time { DayNumber }
import ./grades { GradeTable, Kilograms, Reading, Terms, Valuation, cents_at }

// Orders loads by the day of delivery, and within a day by when they were recorded.
pub data Position { day: DayNumber, number: Size }

fn Position.is_before(self, other: Position) -> Bool {
  @day < other.day or (@day == other.day and @number < other.number)
}

// What became of a load's own test.
pub type Status = untested | passed | failed | overturned

// The terms that a failed test sets, and the load that it was made on.
pub data Finding { load: Text, position: Position, terms: Terms }

// A load with no finding is paid in full.
pub data Load {
  id: Text,
  position: Position,
  weight: Kilograms,
  status: Status = :untested,
  finding: Finding? = none,
}

// A failure reaches back as far as `first_day`, and stops short of the passed load at `last_pass`.
// Neither it nor any failure that was recorded before it is of a load that came after `newest`.
pub data Failure { finding: Finding, first_day: Int, last_pass: Position?, newest: Position }

fn Failure.reaches(self, position: Position) -> Bool {
  position.is_before(@finding.position)
    and position.day >= @first_day
    and not (@last_pass is some(pass) and not pass.is_before(position))
}

fn Failure.applies_to(self, load: Load) -> Bool {
  if load.status is :untested {
    @reaches(load.position)
  } else {
    @finding.position == load.position
  }
}

// A change in what a load is worth.
pub data Repricing { load: Text, before: Valuation, after: Valuation }

pub type History {
  pub readonly grade: GradeTable,
  pub readonly reach_back_days: Size,
  pub readonly loads: List<Load> = [],  // in order of position
  failures: List<Failure> = [],         // in the order in which they were recorded
}
  claim is_in_order(@loads)
  claim have_distinct_ids(@loads)
  claim every method {
    @grade == old @grade and @reach_back_days == old @reach_back_days
  }

  // The failures are those of the failed loads, one for each.
  claim every failure in @failures { has_failed(@loads, failure.finding.position) }
  claim every load in @loads {
    if load.status is :failed { load.finding is not none }
  }
  claim are_distinct(@failures)
  claim track_newest(@failures)
  claim every failure in @failures { failure.finding.terms.rate() <= @grade.on_trust().rate() }

  // No failure covers a load that passed, and so none gets past one.
  claim every failure in @failures {
    every load in @loads {
      if load.status is :passed { not covers(failure, load.position) }
    }
  }

  // Every load bears the harshest failure that concerns it, and no other. In a tie, that's the one
  // that was recorded first.
  claim every load in @loads { is_judged(load, @failures) }

pub fn History.new(take grade: GradeTable, reach_back_days: Size) -> History {
  History { grade, reach_back_days }
}

// Returns the index that the load at this position has, or would have.
pub fn History.index_of(self, position: Position) -> Size {
  claim result <= @loads.size
  claim every i in 0..@loads.size { (i < result) == precedes(@loads[i].position, position) }

  @loads.partition_point(load => load.position.is_before(position))
}

pub fn Load.value(self, grade: GradeTable) -> Valuation {
  claim result == (@finding?.terms else grade.on_trust()).value(@weight)
  claim result.amount.units == worth(self, grade)

  if @finding is some(finding) { return finding.terms.value(@weight) }
  grade.on_trust().value(@weight)
}

// Adds a load. If its ticket came in late, a failure that's already known may reach it.
pub fn History.deliver(
  edit self,
  id: Str,
  position: Position,
  weight: Kilograms,
) -> List<Repricing> {
  require @loads.get(@index_of(position))?.position != position
  proved require every load in @loads { load.id != id }

  // The other loads and the failures stay as they were.
  spec place = (old self).index_of(position)
  claim @loads.size == (old @loads).size + 1 and @loads[..place] + @loads[place + 1..] == old @loads
  claim @loads[place] == Load { id, position, weight, finding: @loads[place].finding }
  claim @failures == old @failures

  // A load starts at its value on trust.
  claim reports(result, [Load { id, position, weight }], [@loads[place]], @grade)

  at = @index_of(position)
  var load = Load { id, position, weight }, repricings = List<Repricing>()
  load.set_finding(harshest(@failures, load), @grade, edit repricings)
  @loads.insert(at, load)
  repricings
}

// Records a load's own test, which was made on `day`.
pub fn History.record_test(
  edit self,
  at: Size,
  day: DayNumber,
  reading: Reading,
) -> List<Repricing> {
  require at < @loads.size and @loads[at].status is :untested and @loads[at].position.day <= day

  claim reports(result, old @loads, @loads, @grade)

  // A load with its own test is judged on that test alone.
  claim keeps_other_tests(old @loads, @loads, at)
  claim if @grade.passes(reading) {
    @loads[at].status is :passed and @loads[at].finding is none
  } else {
    @loads[at].status is :failed
      and @loads[at].finding?.terms == @grade.terms_for(reading)
      and @loads[at].finding?.load == @loads[at].id
  }

  // A pass never costs the supplier anything, and a failure never raises another load.
  claim every repricing in result {
    if @grade.passes(reading) {
      repricing.after.amount > repricing.before.amount
    } else {
      repricing.after.amount < repricing.before.amount or repricing.load == @loads[at].id
    }
  }

  // A failure covers exactly what's earlier, within the time limit and after the last pass.
  spec tested = (old @loads)[at].position
  spec count = (old @failures).size
  claim if not @grade.passes(reading) {
    @failures.size == count + 1
      and @failures[..count] == old @failures
      and @failures[count].finding == @loads[at].finding
      and every position: Position {
        covers(@failures[count], position)
          == (precedes(position, tested)
            and day - position.day <= @reach_back_days
            and not has_pass_between(old @loads, position, tested))
      }
  }

  // A pass takes from each failure's reach just what lies at or past it.
  claim if @grade.passes(reading) {
    @failures.size == count and every k, was in old @failures {
      @failures[k].finding == was.finding and every position: Position {
        covers(@failures[k], position)
          == (covers(was, position)
            and (precedes(tested, position) or precedes(was.finding.position, tested)))
      }
    }
  }

  if @grade.passes(reading) { @record_pass(at) } else { @record_failure(at, day, reading) }
}

fn History.record_failure(
  edit self,
  at: Size,
  day: DayNumber,
  reading: Reading,
) -> List<Repricing> {
  proved require at < @loads.size and @loads[at].status is :untested

  claim reports(result, old @loads, @loads, @grade)

  terms = @grade.terms_for(reading)
  finding = Finding { load: @loads[at].id, position: @loads[at].position, terms }
  first_day = day - @reach_back_days
  so_far = @failures.last()?.newest else finding.position
  newest = if so_far.is_before(finding.position) { finding.position } else { so_far }
  failure = Failure { finding, first_day, last_pass: last_pass(@loads[..at], first_day), newest }
  @failures.push(failure)
  @loads[at].status = :failed

  var repricings = List<Repricing>()
  for index in failure.first_reached(@loads[..at])..at {
    invariant reports(repricings, old @loads, @loads, @grade)
    invariant every i in index..@loads.size { @loads[i].finding == (old @loads)[i].finding }

    edit load = @loads[index]
    if load.status is :untested and finding.is_harsher_than(load.finding) {
      load.set_finding(finding, @grade, edit repricings)
    }
  }

  @loads[at].set_finding(finding, @grade, edit repricings)
  repricings
}

// A pass can come back from the lab after a later load's failure, and then cuts that one short.
fn History.record_pass(edit self, at: Size) -> List<Repricing> {
  proved require at < @loads.size and @loads[at].status is :untested

  claim reports(result, old @loads, @loads, @grade)

  position = @loads[at].position
  var start = at
  for done in count_before(@failures, position)..@failures.size {
    invariant every k, was in old @failures {
      if k < done and covers(was, position) {
        @failures[k] == Failure { ..was, last_pass: position }
          and every i in 0..start { not covers(was, @loads[i].position) }
      } else {
        @failures[k] == was
      }
    }

    edit failure = @failures[done]
    if not failure.reaches(position) { continue }
    start = min(start, failure.first_reached(@loads[..at]))
    failure.last_pass = position
  }

  @loads[at].status = :passed

  var repricings = List<Repricing>()
  for index in start..at {
    invariant reports(repricings, old @loads, @loads, @grade)
    invariant every i in index..@loads.size { @loads[i].finding == (old @loads)[i].finding }
    invariant every i, each in @loads {
      i == at
        or is_judged(each, @failures)
        or (index <= i < at and each.finding is some(borne) and precedes(position, borne.position))
    }

    edit load = @loads[index]
    if load.finding is some(finding) and position.is_before(finding.position) {
      load.set_finding(harshest(@failures, load), @grade, edit repricings)
    }
  }

  @loads[at].set_finding(none, @grade, edit repricings)
  repricings
}

// Records a retest of a failed load. One that passes overturns the failure. One that fails takes
// the place of the earlier reading if it pays more. Either way, the other failures keep their
// reach.
pub fn History.record_retest(edit self, at: Size, reading: Reading) -> List<Repricing> {
  require at < @loads.size and @loads[at].status is :failed

  claim reports(result, old @loads, @loads, @grade)

  // An appeal never costs the supplier anything, and leaves alone the loads that bear another
  // failure or none.
  spec tested = (old @loads)[at].position
  claim keeps_other_tests(old @loads, @loads, at)
  claim every i, was in old @loads { rate_of(@loads[i], @grade) >= rate_of(was, @grade) }
  claim every repricing in result { repricing.after.amount > repricing.before.amount }
  claim every i, was in old @loads {
    if was.finding?.position != tested { @loads[i] == was }
  }

  // Overturning removes this failure and no other, so each load goes back to what the rest cause.
  claim if @grade.passes(reading) {
    @loads[at].status is :overturned
      and @loads[at].finding is none
      and (every failure in @failures {
        failure.finding.position != tested and (old @failures).has(failure)
      })
      and every failure in old @failures {
        failure.finding.position == tested or @failures.has(failure)
      }
  }

  // The rest keep their order, which settles ties.
  claim every k, was in old @failures {
    if @grade.passes(reading) and was.finding.position == tested {
      @failures == (old @failures).without(k)
    }
  }

  // Each load gets back, to the cent, what this failure took beyond what the others would have.
  claim every k, appeal in old @failures {
    if @grade.passes(reading) and appeal.finding.position == tested {
      every was in old @loads {
        gain(result, was.id)
          == worth_under((old @failures).without(k), was, @grade)
            - worth_under(old @failures, was, @grade)
      }
    }
  }

  // A retest that fails changes no failure's reach, and the load is paid by its better reading.
  claim if not @grade.passes(reading) {
    @loads[at].status is :failed
      and rate_of(@loads[at], @grade)
        == max(rate_of((old @loads)[at], @grade), @grade.terms_for(reading).rate())
      and @failures.size == (old @failures).size
      and every k, was in old @failures {
        @failures[k] == was
          or (was.finding.position == tested
            and @failures[k] == Failure {
              ..was,
              finding: Finding { ..was.finding, terms: @grade.terms_for(reading) },
            })
      }
  }

  // One that pays no more changes nothing, even if it's a different reading at the same rate.
  claim if not @grade.passes(reading)
      and @grade.terms_for(reading).rate() <= rate_of((old @loads)[at], @grade) {
    self == old self
  }

  position = @loads[at].position
  appealed = @failures.find_last_where(failure => failure.finding.position == position)
    else panic("a failed load has a failure")
  start = @failures[appealed].first_reached(@loads[..at])
  terms = @grade.terms_for(reading)
  if @grade.passes(reading) {
    @failures.remove(appealed)
    @loads[at].status = :overturned
  } else if terms.rate() > @failures[appealed].finding.terms.rate() {
    @failures[appealed].finding.terms = terms
  } else {
    return []
  }

  var repricings = List<Repricing>()
  for index in start..at + 1 {
    invariant reports(repricings, old @loads, @loads, @grade)
    invariant every i in index..@loads.size { @loads[i].finding == (old @loads)[i].finding }
    invariant every i, each in @loads {
      is_judged(each, @failures) or (index <= i <= at and each.rests_on(position))
    }

    edit load = @loads[index]
    if load.rests_on(position) {
      load.set_finding(harshest(@failures, load), @grade, edit repricings)
    }
  }

  // Before and after, each load is worth just what the failures that stand leave it.
  prove every was in old @loads {
    worth(was, @grade) == worth_under(old @failures, was, @grade)
  } by {
    harshest_pays_least(old @failures, was, was.finding, @grade)
  }

  prove every i, was in old @loads {
    worth(@loads[i], @grade) == worth_under(@failures, was, @grade)
  } by {
    harshest_pays_least(@failures, was, @loads[i].finding, @grade)
  }

  repricings
}

fn Load.rests_on(self, failed: Position) -> Bool {
  @finding is some(finding) and finding.position == failed
}

// Finds the last of these loads to have passed a test or a retest, unless it came before
// `first_day`.
fn last_pass(loads: [Load], first_day: Int) -> Position? {
  proved require is_in_order(loads)

  claim if result is some(pass) {
    any load in loads {
      load.position == pass and load.status is :passed | :overturned
    }
  }

  claim every load in loads {
    if load.status is :passed | :overturned and load.position.day >= first_day {
      result is some(pass) and not precedes(pass, load.position)
    }
  }

  for load in reverse loads {
    if load.position.day < first_day { break }
    if load.status is :passed | :overturned { return load.position }
  }

  none
}

// Of loads that came before the failed one, returns the index of the first that it reaches.
fn Failure.first_reached(self, earlier: [Load]) -> Size {
  proved require is_in_order(earlier)
  proved require every load in earlier { precedes(load.position, @finding.position) }

  claim result <= earlier.size
  claim every i in 0..earlier.size { (i >= result) == covers(self, earlier[i].position) }

  earlier.partition_point(load => not @reaches(load.position))
}

// Counts the failures at the start of the list that are of loads before this position. They can't
// concern a load there, so a record needn't go through the supplier's whole past.
fn count_before(failures: [Failure], position: Position) -> Size {
  proved require track_newest(failures)

  claim result <= failures.size
  claim every i in 0..result { precedes(failures[i].finding.position, position) }

  failures.partition_point(failure => failure.newest.is_before(position))
}

// Of the failures that apply to a load, returns the finding that pays least, and the first in a
// tie.
fn harshest(failures: [Failure], load: Load) -> Finding? {
  proved require are_distinct(failures) and track_newest(failures)

  claim is_harshest(result, load, failures)

  var worst: Finding? = none
  for index in count_before(failures, load.position)..failures.size {
    failure = failures[index]
    if failure.applies_to(load) and failure.finding.is_harsher_than(worst) {
      worst = failure.finding
    }
  }

  worst
}

fn Finding.is_harsher_than(self, other: Finding?) -> Bool {
  current = other else return true
  @terms.rate() < current.terms.rate()
}

// Every change to a load's finding comes through here, so that none goes unreported.
fn Load.set_finding(
  edit self,
  take finding: Finding?,
  grade: GradeTable,
  edit repricings: List<Repricing>,
) {
  before = @value(grade)
  @finding = finding
  after = @value(grade)
  if after.amount != before.amount { repricings.push(Repricing { load: @id, before, after }) }
}

// No load is repriced by a test of a load that came after a passed one, or of an earlier load.
pub proof fn no_failure_gets_past_a_pass(history: History, earlier: Size, passed: Size) {
  require earlier <= passed < history.loads.size and history.loads[passed].status is :passed

  claim if history.loads[earlier].finding is some(finding) {
    precedes(finding.position, history.loads[passed].position)
      and not precedes(finding.position, history.loads[earlier].position)
  }
}

// A load is never worth less than nothing, or more than it was on trust.
pub proof fn worth_stays_in_bounds(history: History, at: Size) {
  require at < history.loads.size

  spec load = history.loads[at]
  claim 0 <= load.value(history.grade).amount <= history.grade.on_trust().value(load.weight).amount
}

// Ranking failures by their rates finds the one that pays least, despite rounding.
proof fn harshest_pays_least(
  failures: [Failure],
  load: Load,
  finding: Finding?,
  grade: GradeTable,
) {
  require is_harshest(finding, load, failures)
  require every failure in failures { failure.finding.terms.rate() <= grade.on_trust().rate() }

  claim worth(Load { ..load, finding }, grade) == worth_under(failures, load, grade)

  worth_under_is_least(failures, load, grade)
}

proof fn worth_under_is_least(failures: [Failure], load: Load, grade: GradeTable) {
  spec least = worth_under(failures, load, grade)
  spec on_trust = cents_at(grade.on_trust().rate(), load.weight)
  claim least <= on_trust and every failure in failures {
    if concerns(failure, load) { least <= cents_at(failure.finding.terms.rate(), load.weight) }
  }

  claim least == on_trust or any failure in failures {
    concerns(failure, load) and least == cents_at(failure.finding.terms.rate(), load.weight)
  }
}
