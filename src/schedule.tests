import ./grades { PricePerTonne, Reading }

fn period(from: DayNumber, price: PricePerTonne) -> Period {
  limits = Reading { moisture: 12, unwanted: 2 }
  Period { from, table: Frozen.of(GradeTable { grade: "card", price, limits, bands: [] }) }
}

test "a day takes the latest period that has started, in whichever order they were put" {
  var schedule = Schedule.new()
  first = each(0..3)
  periods = [period(10, 100), period(20, 200), period(21, 210)]
  for n in 0..3 { schedule.put(periods[(first + n) % 3]) }
  expect schedule.table_on(9) is none
  expect [10, 19, 20, 21, 9999].map(day => schedule.table_on(DayNumber(day))?.price else 0)
    == [100, 100, 200, 210, 210]
  expect schedule.end_after(9) == 10 and schedule.end_after(10) == 20
  expect schedule.end_after(21) == Int.max_value()
}

test "a period replaces the one that starts on the same day" {
  var schedule = Schedule.new()
  for each in [period(10, 100), period(20, 200), period(10, 90)] { schedule.put(each) }
  expect schedule.periods == [period(10, 90), period(20, 200)]
}
