// Finds the harshest failure that concerns a load.
import ./failures { Failure, Failures, covers, finding_of }
import ./grades { GradeTable }
import ./loads {
  Finding, Load, Position, Repricing, have_distinct_ids, is_in_order, outweighs, precedes, reports,
}

// Gives this failure's finding to each load that it applies to, unless that has a harsher one.
fn impose(failure: Failure, grade: GradeTable, edit loads: List<Load>) {
  proved require is_in_order(loads) and every load in loads { load.grade.value == grade }

  claim loads.size == (old loads).size
    and every i, was in old loads { loads[i] == bearing(was, failure) }

  finding = failure.finding_at(grade)
  at = loads.partition_point(load => load.position.is_before(failure.position))
  for index in failure.first_reached(loads[..at])..min(at + 1, loads.size) {
    edit load = loads[index]
    if applies_to(failure, load) and finding.is_harsher_than(load.finding) {
      load.finding = finding
    }
  }
}

fn applies_to(failure: Failure, load: Load) -> Bool {
  if load.status is :untested {
    failure.reaches(load.position)
  } else {
    failure.position == load.position
  }
}

// Judges these loads afresh at other prices. Each failure visits just the loads that it reaches, as
// it did when it was recorded. A Search would start again at every pass among them.
pub fn judged_at(grade: Frozen<GradeTable>, loads: [Load], failures: Failures) -> List<Load> {
  proved require is_in_order(loads)

  claim result.size == loads.size and every i, load in result {
    load == Load { ..loads[i], grade, finding: load.finding } and is_judged(load, failures.filed)
  }

  var judged = loads.map(load => Load { ..load, grade, finding: none })
  last = loads.last()?.position else return judged
  in_time = failures.count_in_time(last.day)
  for index in failures.count_before(loads[0].position)..in_time {
    invariant every load in judged { is_judged(load, failures.filed[..index]) }

    failure = failures.filed[index]
    if last.is_before(failure.position) and not failure.reaches(last) { continue }
    impose(failure, grade, edit judged)
  }

  judged
}

// Judges afresh the stale loads from `start` up to the one at `at`, whose result made them so, and
// returns their repricings, oldest load first.
pub fn rejudge(
  edit loads: List<Load>,
  start: Size,
  at: Size,
  failures: Failures,
  is_stale: pure fn(Load) -> Bool,
) -> List<Repricing> {
  proved require start <= at < loads.size and is_in_order(loads) and have_distinct_ids(loads)

  claim reports(result, old loads, loads, (old loads)[at].id)
  claim loads.size == (old loads).size and every i, was in old loads {
    if start <= i < at and was.status is :untested and is_stale(was) {
      loads[i] == Load { ..was, finding: loads[i].finding } and is_judged(loads[i], failures.filed)
    } else {
      loads[i] == was
    }
  }

  id = copy loads[at].id
  var repricings = List<Repricing>(), search = Search.new(loads[at], failures)
  for index in reverse start..at {
    invariant reports(repricings, old loads, loads, id)
    invariant has_weighed(search, failures.filed)
    invariant every i in 0..index { precedes(loads[i].position, search.position) }
    invariant loads.size == (old loads).size and every i, was in old loads {
      if index <= i < at and was.status is :untested and is_stale(was) {
        loads[i] == Load { ..was, finding: loads[i].finding }
          and is_judged(loads[i], failures.filed)
      } else {
        loads[i] == was
      }
    }

    edit load = loads[index]
    if load.status is :untested and is_stale(load) {
      load.set_finding(search.harshest(load, failures), id, edit repricings)
    }
  }

  repricings.reverse()
  repricings
}

// Returns the finding for one untested load, as when its ticket is entered.
pub fn harshest_for(load: Load, failures: Failures) -> Finding? {
  proved require load.status is :untested

  claim is_harshest(result, load, failures.filed)

  var search = Search.new(load, failures)
  search.harshest(load, failures)
}

// Finds the harshest failure for one untested load after another, going back in time. A failure
// that has been weighed for one load needn't be weighed again for an earlier one: if it lost then,
// it loses now, so long as the prices are the same and the winner reaches that far.
data Search {
  position: Position,  // of the load that it has got to
  grade: Frozen<GradeTable>,
  unweighed: Size,  // how many failures, at the start of the list
  worst: Finding? = none,
  worst_at: Size = 0,
}

fn Search.new(load: Load, failures: Failures) -> Search {
  claim result.position == load.position and result.grade == load.grade
  claim has_weighed(result, failures.filed)

  unweighed = failures.count_in_time(load.position.day)
  Search { position: load.position, grade: load.grade, unweighed }
}

// Of the failures that reach this load, returns the harshest one's finding.
fn Search.harshest(edit self, load: Load, failures: Failures) -> Finding? {
  proved require has_weighed(self, failures.filed)
  proved require load.status is :untested and not precedes(@position, load.position)

  claim is_harshest(result, load, failures.filed)
  claim @position == load.position and has_weighed(self, failures.filed)

  falls_short = @worst is not none and not failures.filed[@worst_at].reaches(load.position)
  if falls_short or load.grade != @grade { self = Search.new(load, failures) }

  @position = load.position
  while @unweighed > 0 and @position.is_before(failures.filed[@unweighed - 1].position) {
    invariant @position == load.position
      and @grade == load.grade
      and has_weighed(self, failures.filed)

    @unweighed -= 1
    failure = failures.filed[@unweighed]
    if not failure.reaches(@position) { continue }
    finding = failure.finding_at(@grade)
    if finding.is_harsher_than(@worst) {
      @worst = finding
      @worst_at = @unweighed
    }
  }

  @worst
}

// The terms that the claims use. They share no code with the functions that they judge.

pub spec fn concerns(failure: Failure, load: Load) -> Bool {
  if load.status is :untested {
    covers(failure, load.position)
  } else {
    failure.position == load.position
  }
}

pub spec fn is_harshest(finding: Finding?, load: Load, failures: [Box<Failure>]) -> Bool {
  borne = finding else return every failure in failures { not concerns(failure, load) }
  (any failure in failures {
    concerns(failure, load) and finding_of(failure, load.grade) == borne
  })
    and every failure in failures {
      if concerns(failure, load) { not outweighs(finding_of(failure, load.grade), borne) }
    }
}

pub spec fn is_judged(load: Load, failures: [Box<Failure>]) -> Bool {
  is_harshest(load.finding, load, failures)
}

// Whether the failures that a search has weighed are all later than its load, and it holds the
// harshest of those that cover that.
spec fn has_weighed(search: Search, failures: [Box<Failure>]) -> Bool {
  Search { position, grade, unweighed, worst, worst_at } = search
  unweighed <= failures.size
    and (every i in unweighed..failures.size {
      precedes(position, failures[i].position)
        and if covers(failures[i], position) {
          worst is some(borne) and not outweighs(finding_of(failures[i], grade), borne)
        }
    })
    and if worst is some(borne) {
      worst_at < failures.size
        and covers(failures[worst_at], position)
        and finding_of(failures[worst_at], grade) == borne
    }
}

// What a load comes to if this failure is added to those that it was judged on.
pub spec fn bearing(load: Load, failure: Failure) -> Load {
  finding = finding_of(failure, load.grade)
  is_harsher = if load.finding is some(borne) { outweighs(finding, borne) } else { true }

  if concerns(failure, load) and is_harsher { Load { ..load, finding } } else { load }
}
