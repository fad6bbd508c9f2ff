// Finds which failure each load bears. That's its own if it has one, and for an untested load, the
// harshest that reaches it. There are two ways to find that, since each is slow at the other's job.
//
// `impose` takes one failure to all the loads that it reaches, and each keeps the harsher finding.
// That serves when findings can only get harsher: for a new failure (`impose_new`), and for a price
// list, whose loads start again with none (`judged_at`). To free a load this way, every failure
// would have to visit every load again.
//
// A `Search` takes one load after another to the failures that may reach it. That serves when a
// load needs a finding from failures that are already known: for a new ticket (`harshest_for`), and
// after a retest or a late pass (`rejudge`). It starts again at every pass, and a price list's
// loads may have many among them.
import ./failures { Failure, Failures, covers, finding_of }
import ./grades { GradeTable }
import ./loads {
  Finding, Load, Position, Repricing, have_distinct_ids, is_in_order, outweighs, precedes, reports,
}
import ./schedule { Schedule, would_have }

// Imposes the failure of the load at `at`, which has just been filed, and returns the repricings,
// oldest load first.
pub fn impose_new(
  failure: Failure,
  edit loads: List<Load>,
  at: Size,
  schedule: Schedule,
) -> List<Repricing> {
  proved require is_in_order(loads) and have_distinct_ids(loads)
  proved require at < loads.size and loads[at].position == failure.position
  proved require keep_to(loads, schedule)
  proved require every load in loads {
    if load.status is :untested { load.finding?.position != load.position }
  }

  claim reports(result, old loads, loads, failure.load)
  claim every repricing in result {
    repricing.after.amount < repricing.before.amount or repricing.load == loads[at].id
  }

  claim loads.size == (old loads).size
    and every i, was in old loads { loads[i] == bearing(was, failure) }

  var repricings = List<Repricing>()
  impose(failure, edit loads, at, schedule, (edit load, finding) => {
    invariant reports(repricings, old loads, loads, failure.load)
    invariant every repricing in repricings {
      repricing.after.amount < repricing.before.amount or repricing.load == (old loads)[at].id
    }

    load.set_finding(finding, failure.load, edit repricings)
  })

  repricings
}

// Judges these loads afresh, all at this one table's prices.
pub fn judged_at(table: Frozen<GradeTable>, loads: [Load], failures: Failures) -> List<Load> {
  proved require is_in_order(loads)
  proved require every failure in failures.filed {
    every load in loads { load.position != failure.position or load.status is :failed }
  }

  claim result.size == loads.size and every i, load in result {
    load == Load { ..loads[i], table, finding: load.finding } and is_judged(load, failures.filed)
  }

  var judged = loads.map(load => Load { ..load, table, finding: none })
  last = loads.last()?.position else return judged
  no_changes = Schedule.new()
  in_time = failures.count_in_time(last.day)
  for index in failures.count_before(loads[0].position)..in_time {
    invariant every load in judged { is_judged(load, failures.filed[..index]) }

    failure = failures.filed[index]
    if last.is_before(failure.position) and not failure.reaches(last) { continue }
    at = judged.partition_point(load => load.position.is_before(failure.position))
    impose(failure, edit judged, at, no_changes, (edit load, finding) => { load.finding = finding })
  }

  judged
}

// Calls `give` for each load that should now bear this failure, oldest first. That's its own, and
// each untested one that it reaches, unless that bears a harsher one. `at` is the index that its
// own has or would have, and the schedule says on which days the loads' prices change.
fn impose(
  failure: Failure,
  edit loads: List<Load>,
  at: Size,
  schedule: Schedule,
  give: fn(edit Load, Finding),
) {
  proved require is_in_order(loads) and keep_to(loads, schedule)
  proved require at <= loads.size
    and every i, load in loads { (i < at) == precedes(load.position, failure.position) }

  claim loads.size == (old loads).size
    and every i, was in old loads { loads[i] == bearing(was, failure) }

  var start = failure.first_reached(loads[..at])
  while start < at {
    invariant every i in start..at { covers(failure, (old loads)[i].position) }
    invariant loads.size == (old loads).size and every i, was in old loads {
      loads[i] == if i < start { bearing(was, failure) } else { was }
    }

    // The finding is worked out once for each run of loads that have the same prices.
    finding = failure.finding_at(loads[start].table)
    next_prices = schedule.end_after(loads[start].position.day)
    end = start + 1 + loads[start + 1..at].partition_point(load => load.position.day < next_prices)
    prove every i in start..end { finding == finding_of(failure, (old loads)[i].table) }

    for index in start..end {
      invariant loads.size == (old loads).size and every i, was in old loads {
        loads[i] == if i < index { bearing(was, failure) } else { was }
      }

      prove loads[index] == (old loads)[index]
        and covers(failure, loads[index].position)
        and finding == finding_of(failure, loads[index].table)
      edit load = loads[index]
      if load.status is :untested and finding.is_harsher_than(load.finding) {
        give(edit load, finding)
      }
    }

    start = end
  }

  if edit loads.get(at) is some(load) and load.position == failure.position {
    give(edit load, failure.finding_at(load.table))
  }
}

// Judges afresh the stale loads from `start` up to the one at `at`, whose result made them so, and
// returns their repricings, oldest load first.
pub fn rejudge(
  edit loads: List<Load>,
  start: Size,
  at: Size,
  failures: Failures,
  is_stale: pure fn(Load) -> Bool,
) -> List<Repricing> {
  proved require start <= at < loads.size and is_in_order(loads) and have_distinct_ids(loads)

  claim reports(result, old loads, loads, (old loads)[at].id)
  claim loads.size == (old loads).size and every i, was in old loads {
    if start <= i < at and was.status is :untested and is_stale(was) {
      loads[i] == Load { ..was, finding: loads[i].finding } and is_judged(loads[i], failures.filed)
    } else {
      loads[i] == was
    }
  }

  id = copy loads[at].id
  var repricings = List<Repricing>(), search = Search.new(loads[at], failures)
  for index in reverse start..at {
    invariant reports(repricings, old loads, loads, id)

    // What the search has weighed for one load still holds for the next.
    invariant has_weighed(search, failures.filed)
    invariant every i in 0..index { precedes(loads[i].position, search.position) }
    invariant loads.size == (old loads).size and every i, was in old loads {
      if index <= i < at and was.status is :untested and is_stale(was) {
        loads[i] == Load { ..was, finding: loads[i].finding }
          and is_judged(loads[i], failures.filed)
      } else {
        loads[i] == was
      }
    }

    edit load = loads[index]
    if load.status is :untested and is_stale(load) {
      load.set_finding(search.harshest(load, failures), id, edit repricings)
    }
  }

  repricings.reverse()
  repricings
}

// Returns the finding for one untested load, as when its ticket is entered.
pub fn harshest_for(load: Load, failures: Failures) -> Finding? {
  proved require load.status is :untested

  claim is_harshest(result, load, failures.filed)

  var search = Search.new(load, failures)
  search.harshest(load, failures)
}

// Finds the harshest failure for one untested load after another, going back in time. A failure
// that has been weighed for one load needn't be weighed again for an earlier one: if it lost then,
// it loses now, so long as the prices are the same and the winner reaches that far.
data Search {
  position: Position,  // of the load that it has got to
  table: Frozen<GradeTable>,
  unweighed: Size,  // how many failures, at the start of the list
  worst: Finding? = none,
  worst_at: Size = 0,
}

fn Search.new(load: Load, failures: Failures) -> Search {
  claim result.position == load.position and result.table == load.table
  claim has_weighed(result, failures.filed)

  unweighed = failures.count_in_time(load.position.day)
  Search { position: load.position, table: load.table, unweighed }
}

// Of the failures that reach this load, returns the harshest one's finding.
fn Search.harshest(edit self, load: Load, failures: Failures) -> Finding? {
  proved require has_weighed(self, failures.filed)
  proved require load.status is :untested and not precedes(@position, load.position)

  claim is_harshest(result, load, failures.filed)
  claim @position == load.position and has_weighed(self, failures.filed)

  falls_short = @worst is not none and not failures.filed[@worst_at].reaches(load.position)
  if falls_short or load.table != @table { self = Search.new(load, failures) }

  @position = load.position
  while @unweighed > 0 and @position.is_before(failures.filed[@unweighed - 1].position) {
    invariant @position == load.position
      and @table == load.table
      and has_weighed(self, failures.filed)

    @unweighed -= 1
    failure = failures.filed[@unweighed]
    if not failure.reaches(@position) { continue }
    finding = failure.finding_at(@table)
    if finding.is_harsher_than(@worst) {
      @worst = finding
      @worst_at = @unweighed
    }
  }

  @worst
}

// The terms that the claims use. They share no code with the functions that they judge.

pub spec fn concerns(failure: Failure, load: Load) -> Bool {
  if load.status is :untested {
    covers(failure, load.position)
  } else {
    failure.position == load.position
  }
}

pub spec fn is_harshest(finding: Finding?, load: Load, failures: [Box<Failure>]) -> Bool {
  borne = finding else return every failure in failures { not concerns(failure, load) }
  (any failure in failures {
    concerns(failure, load) and finding_of(failure, load.table) == borne
  })
    and every failure in failures {
      if concerns(failure, load) { not outweighs(finding_of(failure, load.table), borne) }
    }
}

pub spec fn is_judged(load: Load, failures: [Box<Failure>]) -> Bool {
  is_harshest(load.finding, load, failures)
}

// Whether the loads' prices change only where this schedule says that they do.
spec fn keep_to(loads: [Load], schedule: Schedule) -> Bool {
  every a in loads {
    every b in loads {
      if would_have(schedule.periods, a.position.day, b.position.day) { a.table == b.table }
    }
  }
}

// Whether the failures that a search has weighed are all later than its load, and it holds the
// harshest of those that cover that.
spec fn has_weighed(search: Search, failures: [Box<Failure>]) -> Bool {
  Search { position, table, unweighed, worst, worst_at } = search
  unweighed <= failures.size
    and (every i in unweighed..failures.size {
      precedes(position, failures[i].position)
        and if covers(failures[i], position) {
          worst is some(borne) and not outweighs(finding_of(failures[i], table), borne)
        }
    })
    and if worst is some(borne) {
      worst_at < failures.size
        and covers(failures[worst_at], position)
        and finding_of(failures[worst_at], table) == borne
    }
}

// What a load comes to if this failure is added to those that it was judged on.
pub spec fn bearing(load: Load, failure: Failure) -> Load {
  finding = finding_of(failure, load.table)
  is_harsher = if load.finding is some(borne) { outweighs(finding, borne) } else { true }
  is_own = load.position == failure.position

  if is_own or (concerns(failure, load) and is_harsher) { Load { ..load, finding } } else { load }
}
