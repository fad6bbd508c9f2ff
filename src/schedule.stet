// One grade's table under each of a supplier's price lists, and which of them is in force on a day.
import time { DayNumber }
import ./grades { GradeTable }

// A period lasts until the next one starts.
pub data Period { from: DayNumber, table: Frozen<GradeTable> }

pub type Schedule { pub readonly periods: List<Period> = [] }
  claim every j in 0..@periods.size {
    every i in 0..j { @periods[i].from < @periods[j].from }
  }

pub fn Schedule.new() -> Schedule {
  claim result.periods.is_empty()

  Schedule {}
}

// The table of the period with the latest start on or before this day.
pub spec fn in_force(periods: [Period], day: Int) -> Frozen<GradeTable>? {
  opaque
  periods.last_where(period => period.from <= day)?.table
}

// Whether a period that starts on `from` would have this day, before a later one takes over.
pub spec fn would_have(periods: [Period], from: Int, day: Int) -> Bool {
  from <= day and every period in periods { period.from <= from or day < period.from }
}

fn Schedule.count_started(self, day: DayNumber) -> Size {
  claim result <= @periods.size
  claim every i, period in @periods { (i < result) == (period.from <= day) }

  @periods.partition_point(period => period.from <= day)
}

// Returns none before the first period.
pub fn Schedule.table_on(self, day: DayNumber) -> Frozen<GradeTable>? {
  claim result == in_force(@periods, day)

  @periods.get(@count_started(day) - 1)?.table
}

// Returns the first day that's too late for a period which starts on `from`.
pub fn Schedule.end_after(self, from: DayNumber) -> Int {
  claim result > from
  claim every day: DayNumber { would_have(@periods, from, day) == (from <= day < result) }

  next = @periods.get(@count_started(from)) else return Int.max_value()
  next.from
}

// Adds a period, in place of any that starts on the same day.
pub fn Schedule.put(edit self, take new: Period) {
  claim @periods.has(new)
  claim every period in old @periods { period.from == new.from or @periods.has(period) }
  claim every period in @periods { period == new or (old @periods).has(period) }
  claim every day: DayNumber {
    if would_have(old @periods, new.from, day) {
      in_force(@periods, day) == new.table
    } else {
      in_force(@periods, day) == in_force(old @periods, day)
    }
  }

  at = @count_started(new.from)
  if at > 0 and @periods[at - 1].from == new.from {
    @periods[at - 1] = new
  } else {
    @periods.insert(at, new)
  }
}
