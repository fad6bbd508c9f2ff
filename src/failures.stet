// The failed tests that stand against one supplier's grade, and how far back each of them reaches.
import time { DayNumber }
import ./grades { GradeTable, Reading, best_of }
import ./loads { Finding, Load, Position, is_in_order, precedes }

// A failure reaches back as far as `first_day`, and stops short of the passed load at `last_pass`.
pub data Failure {
  load: Text,
  position: Position,
  precedence: Size,  // how many failures were recorded before it, so the lower wins a tie
  reading: Reading,
  // Every retest that failed is kept, since which reading pays most depends on a load's prices.
  retests: List<Reading> = [],
  first_day: Int,
  last_pass: Position?,
}

pub fn Failure.finding_at(self, table: GradeTable) -> Finding {
  claim result == finding_of(self, table)

  Finding {
    load: @load,
    position: @position,
    precedence: @precedence,
    terms: table.best_terms(@reading, @retests),
  }
}

pub fn Failure.reaches(self, position: Position) -> Bool {
  position.is_before(@position)
    and position.day >= @first_day
    and not (@last_pass is some(pass) and not pass.is_before(position))
}

// Of loads that came before the failed one, returns the index of the first that it reaches.
pub fn Failure.first_reached(self, earlier: [Load]) -> Size {
  proved require is_in_order(earlier)
  proved require every load in earlier { precedes(load.position, @position) }

  claim result <= earlier.size
  claim every i in 0..earlier.size { (i >= result) == covers(self, earlier[i].position) }

  earlier.partition_point(load => not @reaches(load.position))
}

// Since they're in order of position, and none reaches past the time limit, only those from
// `count_before` up to `count_in_time` can concern a load.
pub type Failures {
  pub readonly reach_back_days: Size,
  pub readonly filed: List<Box<Failure>> = [],  // boxed, so that a late one has little to move
  next_precedence: Size = 0,
}
  claim are_in_order(@filed)
  claim every failure in @filed { failure.position.day - failure.first_day <= @reach_back_days }
  claim every method { @reach_back_days == old @reach_back_days }

  // Their precedence tells the order in which they were recorded.
  claim have_distinct_precedence(@filed)
  claim every failure in @filed { failure.precedence < @next_precedence }

pub fn Failures.new(reach_back_days: Size) -> Failures { Failures { reach_back_days } }

// Counts the failures of loads before this position, which can't concern a load there.
pub fn Failures.count_before(self, position: Position) -> Size {
  claim result <= @filed.size
  claim every i, failure in @filed { (i < result) == precedes(failure.position, position) }

  count_leading(@filed, failure => failure.position.is_before(position))
}

// Counts the failures of loads that came by the time limit after this day. No later one can reach
// back to it.
pub fn Failures.count_in_time(self, day: DayNumber) -> Size {
  claim result <= @filed.size
  claim every i, failure in @filed {
    (i < result) == (failure.position.day - day <= @reach_back_days)
  }

  count_leading(@filed, failure => failure.position.day - day <= @reach_back_days)
}

// This is `partition_point`, but it looks near the end first. Most records are prompt, and then it
// needn't fetch old failures from memory.
fn count_leading(failures: [Box<Failure>], is_early: pure fn(Failure) -> Bool) -> Size {
  var tail = 1
  while tail < failures.size and not is_early(failures[failures.size - tail]) { tail *= 2 }
  start = max(failures.size - tail, 0)
  start + failures[start..].partition_point(failure => is_early(failure))
}

// Files the failure of the load at `at`, which was tested on `day`, and returns its index.
pub fn Failures.add(edit self, loads: [Load], at: Size, day: DayNumber, reading: Reading) -> Size {
  proved require at < loads.size and is_in_order(loads) and loads[at].position.day <= day
  proved require every failure in @filed { failure.position != loads[at].position }

  claim result == (old self).count_before(loads[at].position)
  claim @filed.size == (old @filed).size + 1 and @filed.without(result) == old @filed

  first_day = day - @reach_back_days
  failure = Failure {
    load: loads[at].id,
    position: loads[at].position,
    precedence: @next_precedence,
    reading,
    first_day,
    last_pass: last_pass(loads[..at], first_day),
  }

  index = @count_before(failure.position)
  @filed.insert(index, Box.of(failure))
  @next_precedence += 1
  index
}

// Finds the last of these loads to have passed a test or a retest, unless it came before
// `first_day`.
fn last_pass(loads: [Load], first_day: Int) -> Position? {
  proved require is_in_order(loads)

  claim if result is some(pass) {
    any load in loads {
      load.position == pass and load.status is :passed | :overturned
    }
  }

  claim every load in loads {
    if load.status is :passed | :overturned and load.position.day >= first_day {
      result is some(pass) and not precedes(pass, load.position)
    }
  }

  for load in reverse loads {
    if load.position.day < first_day { break }
    if load.status is :passed | :overturned { return load.position }
  }

  none
}

// Stops every failure short of the load at `at`, which has passed. Returns the index of the first
// load that any of them may have lost.
pub fn Failures.stop_at(edit self, loads: [Load], at: Size) -> Size {
  proved require at < loads.size and is_in_order(loads)

  claim result <= at and @filed.size == (old @filed).size
  claim every k, was in old @filed {
    if covers(was, loads[at].position) {
      @filed[k].value == Failure { ..was.value, last_pass: loads[at].position }
        and every i in 0..result { not covers(was, loads[i].position) }
    } else {
      @filed[k] == was
    }
  }

  pass = loads[at].position
  var start = at
  for done in @count_before(pass)..@count_in_time(pass.day) {
    edit failure = @filed[done]
    if not failure.reaches(pass) { continue }
    start = min(start, failure.first_reached(loads[..at]))
    failure.last_pass = pass
  }

  start
}

pub fn Failures.overturn(edit self, index: Size) { @filed.remove(index) }

pub fn Failures.add_retest(edit self, index: Size, reading: Reading) {
  @filed[index].retests.push(reading)
}

// The terms that the claims use. They share no code with the functions that they judge.

pub spec fn are_in_order(failures: [Box<Failure>]) -> Bool {
  every j in 0..failures.size {
    every i in 0..j { precedes(failures[i].position, failures[j].position) }
  }
}

spec fn have_distinct_precedence(failures: [Box<Failure>]) -> Bool {
  every j in 0..failures.size {
    every i in 0..j { failures[i].precedence != failures[j].precedence }
  }
}

pub spec fn covers(failure: Failure, position: Position) -> Bool {
  failure.first_day <= position.day
    and precedes(position, failure.position)
    and if failure.last_pass is some(pass) { precedes(pass, position) } else { true }
}

// What a failure comes to at these prices.
pub spec fn finding_of(failure: Failure, table: GradeTable) -> Finding {
  terms = best_of(table, failure.reading, failure.retests)
  Finding { load: failure.load, position: failure.position, precedence: failure.precedence, terms }
}

// Whether a load that has passed a test or a retest lies from `from` up to `to`.
pub spec fn has_pass_between(loads: [Load], from: Position, to: Position) -> Bool {
  any load in loads {
    load.status is :passed | :overturned
      and not precedes(load.position, from)
      and precedes(load.position, to)
  }
}
