// One supplier's loads of one grade, and the failed tests that reach back over them.
import time { DayNumber }
import ./grades { GradeTable, Kilograms, Reading, Terms, Valuation }

// Orders loads by the day of delivery, and within a day by when they were recorded.
pub data Position { day: DayNumber, number: Size }

fn Position.is_before(self, other: Position) -> Bool {
  @day < other.day or (@day == other.day and @number < other.number)
}

// What became of a load's own test.
pub type Status = untested | passed | failed | overturned

// The terms that a failed test sets, and the load that it was made on.
pub data Finding { load: Text, position: Position, terms: Terms }

// A load with no finding is paid in full.
pub data Load {
  id: Text,
  position: Position,
  weight: Kilograms,
  status: Status = :untested,
  finding: Finding? = none,
}

// A failure reaches back as far as `first_day`, and stops short of the passed load at `last_pass`.
pub data Failure { finding: Finding, first_day: Int, last_pass: Position? }

fn Failure.reaches(self, position: Position) -> Bool {
  position.is_before(@finding.position)
    and position.day >= @first_day
    and not (@last_pass is some(pass) and not pass.is_before(position))
}

fn Failure.applies_to(self, load: Load) -> Bool {
  if load.status is :untested {
    @reaches(load.position)
  } else {
    @finding.position == load.position
  }
}

// A change in what a load is worth.
pub data Repricing { load: Text, before: Valuation, after: Valuation }

pub type History {
  pub readonly grade: GradeTable,
  pub readonly reach_back_days: Size,
  pub readonly loads: List<Load> = [],  // in order of position
  failures: List<Failure> = [],         // in the order in which they were recorded
}
  claim is_in_order(@loads)

  // The failures are those of the failed loads, one for each.
  claim every failure in @failures { has_failed(@loads, failure.finding.position) }
  claim every load in @loads {
    if load.status is :failed { load.finding is not none }
  }
  claim are_distinct(@failures)

  // No failure covers a load that passed, and so none gets past one.
  claim every failure in @failures {
    every load in @loads {
      if load.status is :passed { not covers(failure, load.position) }
    }
  }

  // Every load bears the harshest failure that concerns it, and no other.
  claim every load in @loads { is_judged(load, @failures) }

// The terms that the claims use. They share no code with the functions that they judge.

spec fn precedes(a: Position, b: Position) -> Bool {
  if a.day == b.day { a.number < b.number } else { a.day < b.day }
}

spec fn is_in_order(loads: [Load]) -> Bool {
  every j in 0..loads.size {
    every i in 0..j { precedes(loads[i].position, loads[j].position) }
  }
}

spec fn are_distinct(failures: [Failure]) -> Bool {
  every j in 0..failures.size {
    every i in 0..j { failures[i].finding.position != failures[j].finding.position }
  }
}

spec fn has_failed(loads: [Load], position: Position) -> Bool {
  any load in loads { load.position == position and load.status is :failed }
}

spec fn covers(failure: Failure, position: Position) -> Bool {
  failure.first_day <= position.day
    and precedes(position, failure.finding.position)
    and if failure.last_pass is some(pass) { precedes(pass, position) } else { true }
}

spec fn concerns(failure: Failure, load: Load) -> Bool {
  if load.status is :untested {
    covers(failure, load.position)
  } else {
    failure.finding.position == load.position
  }
}

spec fn is_harshest(finding: Finding?, load: Load, failures: [Failure]) -> Bool {
  borne = finding else return every failure in failures { not concerns(failure, load) }
  (any failure in failures { concerns(failure, load) and failure.finding == borne })
    and every failure in failures {
      if concerns(failure, load) { borne.terms.rate() <= failure.finding.terms.rate() }
    }
}

spec fn is_judged(load: Load, failures: [Failure]) -> Bool {
  is_harshest(load.finding, load, failures)
}

pub fn History.new(take grade: GradeTable, reach_back_days: Size) -> History {
  History { grade, reach_back_days }
}

// Returns the index that the load at this position has, or would have.
pub fn History.index_of(self, position: Position) -> Size {
  claim result <= @loads.size
  claim every i in 0..@loads.size { (i < result) == precedes(@loads[i].position, position) }

  @loads.partition_point(load => load.position.is_before(position))
}

pub fn Load.value(self, grade: GradeTable) -> Valuation {
  if @finding is some(finding) { return finding.terms.value(@weight) }
  grade.on_trust().value(@weight)
}

// Adds a load. If its ticket came in late, a failure that's already known may reach it.
pub fn History.deliver(
  edit self,
  id: Str,
  position: Position,
  weight: Kilograms,
) -> List<Repricing> {
  require @loads.get(@index_of(position))?.position != position

  at = @index_of(position)
  var load = Load { id, position, weight }, repricings = List<Repricing>()

  // No failure comes after the newest load, so the usual delivery needs no search.
  if at < @loads.size {
    load.set_finding(harshest(@failures, load), @grade, edit repricings)
  }

  @loads.insert(at, load)
  repricings
}

// Records a load's own test, which was made on `day`.
pub fn History.record_test(
  edit self,
  at: Size,
  day: DayNumber,
  reading: Reading,
) -> List<Repricing> {
  require at < @loads.size and @loads[at].status is :untested and @loads[at].position.day <= day

  if @grade.passes(reading) { @record_pass(at) } else { @record_failure(at, day, reading) }
}

fn History.record_failure(
  edit self,
  at: Size,
  day: DayNumber,
  reading: Reading,
) -> List<Repricing> {
  proved require at < @loads.size and @loads[at].status is :untested

  terms = @grade.terms_for(reading)
  finding = Finding { load: @loads[at].id, position: @loads[at].position, terms }
  first_day = day - @reach_back_days
  failure = Failure { finding, first_day, last_pass: last_pass(@loads[..at], first_day) }
  @failures.push(failure)
  @loads[at].status = :failed

  var repricings = List<Repricing>()
  for index in failure.first_reached(@loads[..at])..at {
    edit load = @loads[index]
    if load.status is :untested and finding.is_harsher_than(load.finding) {
      load.set_finding(finding, @grade, edit repricings)
    }
  }

  @loads[at].set_finding(finding, @grade, edit repricings)
  repricings
}

// A pass can come back from the lab after a later load's failure, and then cuts that one short.
fn History.record_pass(edit self, at: Size) -> List<Repricing> {
  proved require at < @loads.size and @loads[at].status is :untested

  position = @loads[at].position
  var start = at
  for done, edit failure in @failures {
    invariant start <= at and @failures.size == (old @failures).size
    invariant every k, was in old @failures {
      if k < done and covers(was, position) {
        @failures[k] == Failure { ..was, last_pass: position }
          and every i in 0..start { not covers(was, @loads[i].position) }
      } else {
        @failures[k] == was
      }
    }

    if not failure.reaches(position) { continue }
    start = min(start, failure.first_reached(@loads[..at]))
    failure.last_pass = position
  }

  @loads[at].status = :passed

  var repricings = List<Repricing>()
  for index in start..at {
    invariant every i, each in @loads {
      i == at
        or is_judged(each, @failures)
        or (index <= i < at and each.finding is some(borne) and precedes(position, borne.position))
    }

    edit load = @loads[index]
    if load.finding is some(finding) and position.is_before(finding.position) {
      load.set_finding(harshest(@failures, load), @grade, edit repricings)
    }
  }

  @loads[at].set_finding(none, @grade, edit repricings)
  repricings
}

// Records a retest of a failed load. One that passes overturns the failure. One that fails takes
// the place of the earlier reading if it pays more. Either way, the other failures keep their
// reach.
pub fn History.record_retest(edit self, at: Size, reading: Reading) -> List<Repricing> {
  require at < @loads.size and @loads[at].status is :failed

  position = @loads[at].position
  appealed = @failures.find_where(failure => failure.finding.position == position)
    else panic("a failed load has a failure")
  start = @failures[appealed].first_reached(@loads[..at])
  terms = @grade.terms_for(reading)
  if @grade.passes(reading) {
    @failures.remove(appealed)
    @loads[at].status = :overturned
  } else if terms.rate() > @failures[appealed].finding.terms.rate() {
    @failures[appealed].finding.terms = terms
  } else {
    return []
  }

  var repricings = List<Repricing>()
  for index in start..at + 1 {
    invariant every i, each in @loads {
      is_judged(each, @failures) or (index <= i <= at and each.rests_on(position))
    }

    edit load = @loads[index]
    if load.rests_on(position) {
      load.set_finding(harshest(@failures, load), @grade, edit repricings)
    }
  }

  repricings
}

fn Load.rests_on(self, failed: Position) -> Bool {
  @finding is some(finding) and finding.position == failed
}

// Finds the last of these loads to have passed a test or a retest, unless it came before
// `first_day`.
fn last_pass(loads: [Load], first_day: Int) -> Position? {
  proved require is_in_order(loads)

  claim if result is some(pass) {
    any load in loads {
      load.position == pass and load.status is :passed | :overturned
    }
  }

  claim every load in loads {
    if load.status is :passed | :overturned and load.position.day >= first_day {
      result is some(pass) and not precedes(pass, load.position)
    }
  }

  for load in reverse loads {
    if load.position.day < first_day { break }
    if load.status is :passed | :overturned { return load.position }
  }

  none
}

// Of loads that came before the failed one, returns the index of the first that it reaches.
fn Failure.first_reached(self, earlier: [Load]) -> Size {
  proved require is_in_order(earlier)
  proved require every load in earlier { precedes(load.position, @finding.position) }

  claim result <= earlier.size
  claim every i in 0..earlier.size { (i >= result) == covers(self, earlier[i].position) }

  earlier.partition_point(load => not @reaches(load.position))
}

// Of the failures that apply to a load, returns the finding that pays least, and the first in a
// tie.
fn harshest(failures: [Failure], load: Load) -> Finding? {
  claim is_harshest(result, load, failures)

  var worst: Finding? = none
  for failure in failures {
    if failure.applies_to(load) and failure.finding.is_harsher_than(worst) {
      worst = failure.finding
    }
  }

  worst
}

fn Finding.is_harsher_than(self, other: Finding?) -> Bool {
  current = other else return true
  @terms.rate() < current.terms.rate()
}

// Every change to a load's finding comes through here, so that none goes unreported.
fn Load.set_finding(
  edit self,
  take finding: Finding?,
  grade: GradeTable,
  edit repricings: List<Repricing>,
) {
  before = @value(grade)
  @finding = finding
  after = @value(grade)
  if after.amount != before.amount { repricings.push(Repricing { load: @id, before, after }) }
}
