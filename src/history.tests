import ./grades { Money, Percent, PricePerTonne, Valuation }
import ./prices
import ./samples { agreement_with, price_list }

// Ten tonnes of cardboard, worth 1,000, on each of these days. A failure reaches back ten days.
fn delivered_on(days: [DayNumber]) -> History {
  var history = History.new(agreement_with("acme").checked_tables()[0], AgreedFee {}, 10)
  for entry, day in days {
    _ = history.deliver("L{entry}", Position { day, entry }, 10_000)
  }

  history
}

// Tests a load on the day of its delivery, and returns the loads that were repriced.
fn History.check(edit self, at: Size, moisture: Percent) -> List<Text> {
  reading = Reading { moisture, unwanted: 0 }
  @record_test(at, @loads[at].position.day, reading).map(repricing => repricing.load)
}

fn History.amounts(self) -> List<Money> { @loads.map(load => load.value().amount) }

test "a failure reaches earlier loads, back to the last pass" {
  var history = delivered_on([1, 2, 2, 3, 4, 4])
  expect history.check(1, 12).is_empty()
  expect history.check(4, 17) == ["L2", "L3", "L4"]
  expect history.amounts() == [1000, 1000, 950, 950, 950, 1000]
}

test "the time limit includes its last day, and is counted from the test" {
  var prompt = delivered_on([1, 2, 3, 12]), slow = copy prompt, stale = copy prompt
  wet = Reading { moisture: 17, unwanted: 0 }
  _ = prompt.record_test(3, 12, wet)
  _ = slow.record_test(3, 13, wet)
  _ = stale.record_test(3, 900_000, wet)
  expect prompt.amounts() == [1000, 950, 950, 950]
  expect slow.amounts() == [1000, 1000, 950, 950]
  expect stale.amounts() == [1000, 1000, 1000, 950]
}

test "the harshest failure applies, except to a load with its own test" {
  var history = delivered_on([1, 2, 3, 4, 5, 6])
  _ = history.check(1, 17)
  expect history.check(3, 22) == ["L0", "L2", "L3"]
  expect history.check(5, 14) == ["L4", "L5"]
  expect history.amounts() == [900, 950, 900, 900, 980, 980]
}

test "a load's own result replaces a deduction, even if it's milder" {
  var history = delivered_on([1, 2, 3])
  _ = history.check(2, 22)
  expect history.check(1, 13) == ["L1"]
  expect history.amounts() == [900, 990, 900]
}

test "a pass that comes back late frees the loads before it from later failures" {
  var history = delivered_on([1, 2, 3, 4, 5, 6])
  _ = history.check(1, 13)
  _ = history.check(5, 22)
  expect history.check(3, 10) == ["L0", "L2", "L3"]
  expect history.amounts() == [990, 990, 1000, 1000, 900, 900]
}

test "a ticket that's entered late takes its place by date" {
  var history = delivered_on([3, 6])
  _ = history.check(0, 10)
  _ = history.check(1, 17)
  expect history.deliver("before the pass", Position { day: 2, entry: 2 }, 10_000).is_empty()
  expect history.deliver("in reach", Position { day: 3, entry: 3 }, 10_000).size == 1
  expect history.deliver("after", Position { day: 6, entry: 4 }, 10_000).is_empty()
  expect history.amounts() == [1000, 1000, 950, 950, 1000]
}

fn History.appeal(edit self, at: Size, moisture: Percent) -> List<Text> {
  @record_retest(at, Reading { moisture, unwanted: 0 }).map(repricing => repricing.load)
}

// L1 fails and reaches L0. Then L3 fails, and reaches L0 and L2.
fn two_failures(first: Percent, second: Percent) -> History {
  var history = delivered_on([1, 2, 3, 4])
  _ = history.check(1, first)
  _ = history.check(3, second)
  history
}

test "overturning the later failure leaves what the earlier one causes" {
  var history = two_failures(17, 22)
  expect history.appeal(3, 12) == ["L0", "L2", "L3"]
  expect history.amounts() == [950, 950, 1000, 1000]
}

test "overturning the earlier failure leaves what the later one causes" {
  var history = two_failures(22, 17)
  expect history.appeal(1, 12) == ["L0", "L1"]
  expect history.amounts() == [950, 1000, 950, 950]
}

test "a deduction that two failures both cause stays until both are overturned" {
  var history = two_failures(17, 17)
  first = each(1, 3)
  expect not history.appeal(first, 12).has("L0")
  expect history.appeal(4 - first, 12).has("L0")
  expect history.amounts() == [1000, 1000, 1000, 1000]
}

test "a passed retest stops the failures that are recorded after it" {
  var history = delivered_on([1, 2, 3, 4])
  _ = history.check(1, 17)
  _ = history.appeal(1, 12)
  expect history.check(3, 22) == ["L2", "L3"]
}

test "a retest that fails can ease a failure, but not deepen it" {
  var history = two_failures(17, 22)
  expect history.appeal(3, 40).is_empty()
  expect history.appeal(3, 14) == ["L0", "L2", "L3"]
  expect history.amounts() == [950, 950, 980, 980]
  expect history.loads[3].status is :failed
}

fn History.judged_on(self, at: Size) -> Text? { @loads[at].finding?.load }

test "a tie goes to the failure that was recorded first, whichever load came first" {
  var history = delivered_on([1, 2, 3])
  first = each(1, 2)
  _ = history.check(first, 17)
  _ = history.check(3 - first, 17)
  _ = history.deliver("late", Position { day: 0, entry: 3 }, 10_000)
  expect history.judged_on(0) == "L{first}" and history.judged_on(1) == "L{first}"
}

test "a failure that's eased into a tie keeps its place in the order" {
  var later_is_eased = two_failures(17, 22), earlier_is_eased = two_failures(22, 17)
  _ = later_is_eased.appeal(3, 17)
  _ = earlier_is_eased.appeal(1, 17)
  expect later_is_eased.judged_on(0) == "L1" and earlier_is_eased.judged_on(0) == "L1"
}

test "a retest that pays the same leaves the first reading's weight and grade" {
  var history = delivered_on([1])
  _ = history.record_test(0, 1, Reading { moisture: 12, unwanted: 7 })
  expect history.appeal(0, 55).is_empty()
  expect history.loads[0].value() == Valuation { grade: "mixed", payable_kg: 9500, amount: 570 }
}

// Returns each step's load, the test that it's put down to, and its change.
fn History.set_prices(
  edit self,
  from: DayNumber,
  cardboard: PricePerTonne,
  mixed: PricePerTonne,
) -> List<Text> {
  table = prices.at_prices(@agreed_table, price_list(from, cardboard, mixed).by_grade())
  @record_prices(from, table).map(step => {
    test = if step.cause is :deduction(tested_load) { tested_load } else { "-" }
    "{step.load} {test} {step.after.amount - step.before.amount}"
  })
}

test "a list prices the loads from its day until the next list's, even those entered later" {
  var history = delivered_on([1, 2, 3, 4])
  expect history.set_prices(4, 140, 60) == ["L3 - 400.00"]
  expect history.set_prices(2, 90, 60) == ["L1 - -100.00", "L2 - -100.00"]
  expect history.deliver("late", Position { day: 3, entry: 4 }, 10_000).is_empty()
  expect history.amounts() == [1000, 900, 900, 900, 1400]
}

test "a change in the value on trust comes first, and apart from the change in the deduction" {
  var history = delivered_on([1, 2, 3])
  _ = history.check(1, 17)
  expect history.set_prices(1, 120, 60)
    == ["L0 - 200.00", "L0 L1 -10.00", "L1 - 200.00", "L1 L1 -10.00", "L2 - 200.00"]
  expect history.set_prices(1, 120, 70).is_empty()
}

test "the harshest failure is chosen at each load's own prices, whenever the list comes" {
  var history = delivered_on([1, 2, 3, 4])
  listed_at = each(0..3)
  if listed_at == 0 { _ = history.set_prices(2, 100, 90) }
  _ = history.check(2, 42)
  if listed_at == 1 { _ = history.set_prices(2, 100, 90) }
  _ = history.record_test(3, 4, Reading { moisture: 0, unwanted: 7 })
  if listed_at == 2 { _ = history.set_prices(2, 100, 90) }
  expect history.amounts() == [570, 700, 700, 855]
  expect history.judged_on(0) == "L3" and history.judged_on(1) == "L2"
}

test "a retest can ease a failure for the loads that it reaches, and not for its own" {
  var history = delivered_on([1, 2])
  _ = history.set_prices(2, 100, 90)
  _ = history.record_test(1, 2, Reading { moisture: 0, unwanted: 7 })
  expect history.appeal(1, 42) == ["L0"]
  expect history.amounts() == [700, 855]

  // Its reading is still there when the prices change.
  expect history.set_prices(2, 100, 10) == ["L1 L1 -155.00"]
}

test "a list reprices a failed load whose test came too late to reach anything" {
  var history = delivered_on([1, 2])
  _ = history.record_test(1, 90, Reading { moisture: 17, unwanted: 0 })
  _ = history.set_prices(1, 200, 60)
  expect history.amounts() == [2000, 1900]
}
