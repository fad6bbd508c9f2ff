// These tests run the real main on a simulated machine. They go by subject: the command itself,
// failures and appeals, price lists, the lab's fee, and names. helpers.tests writes their journals.
import server/scenarios { CommandResult, run_command, start_command, write_file }
import ../example { agreements, agreements_with_fee, records }
import ./helpers {
  amounts, delivery, expect_refusal, judgments, lab, list, list_of, paid_on_trust, printed, rows,
  tested, worths,
}

// Runs a scene with the example's agreements in the file `terms`, and its journal in `records`.
fn with_tool(scene: fn()) {
  scenarios.run(main, autostart: false, () => {
    write_file("terms", agreements)
    write_file("records", records)
    scene()
  })
}

fn agree_fee(fee: Str, from: Str? = none) { write_file("terms", agreements_with_fee(fee, from)) }

fn with_fee_of_45(scene: fn()) {
  with_tool(() => {
    agree_fee("45.00")
    scene()
  })
}

// B fails, and reaches A.
fn one_reached() -> List<Text> { [delivery("A", "02-01"), tested("B", "02-02", 17.0, 1.0)] }

// The command itself.

const expected_notes = """
  note  date        kind      supplier  load  test  grade                 payable kg   amount       due
  1     2027-01-11  debit     Acme      T2    T3    cardboard          20000 > 19000   120.00   -120.00
  2     2027-01-11  debit     Acme      T3    T3    cardboard          18500 > 17575   111.00   2109.00
  3     2027-01-14  debit     Acme      T2    T5    cardboard > mixed          19000   950.00  -1070.00
  4     2027-01-14  debit     Acme      T4    T5    cardboard > mixed  22000 > 20900  1177.00   1463.00
  5     2027-01-14  debit     Acme      T5    T5    cardboard > mixed  19000 > 18050  1016.50   1263.50
  6     2027-01-20  reversal  Acme      T2    T5    mixed > cardboard          19000   950.00   -120.00
  7     2027-01-20  reversal  Acme      T4    T5    mixed > cardboard  20900 > 22000  1177.00   2640.00
  8     2027-01-20  reversal  Acme      T5    T5    mixed > cardboard  18050 > 19000  1016.50   2280.00

  """

const expected_loads = """
  load  date        supplier  status      judged on  grade         payable kg    worth     paid      due
  T1    2027-01-04  Acme      passed      -          cardboard          21000  2520.00  2520.00     0.00
  T2    2027-01-05  Acme      untested    T3         cardboard  20000 > 19000  2280.00  2400.00  -120.00
  T3    2027-01-11  Acme      failed      T3         cardboard  18500 > 17575  2109.00     0.00  2109.00
  T4    2027-01-12  Acme      untested    -          cardboard          22000  2640.00     0.00  2640.00
  T5    2027-01-13  Acme      overturned  -          cardboard          19000  2280.00     0.00  2280.00

  """

const expected_suppliers = """
  supplier  level      testing  on trust  deducted     paid      due
  Acme      tightened  1 in 3   12060.00    231.00  4920.00  6909.00

  """

fn expect_example_reports() {
  expect run_command("notes terms records") == CommandResult { stdout: expected_notes }
  expect run_command("loads terms records") == CommandResult { stdout: expected_loads }
  expect run_command("suppliers terms records") == CommandResult { stdout: expected_suppliers }
}

test "each report of the example" with scenarios { with_tool(() => expect_example_reports()) }

test "a refused record is named by its line, and no report is printed" with scenarios {
  with_tool(() => {
    payment = paid_on_trust("T9")
    expect run_command("notes terms -", input: "\n{payment}\n") == CommandResult {
      exit_code: 1,
      stderr: "wastepaper: journal line 2: the load hasn't been delivered\n",
    }
  })
}

test "a flawed agreement, a missing file and a wrong command" with scenarios {
  with_tool(() => {
    write_file("flawed", agreements.replace(`"over": 5`, `"over": 1`))
    expect run_command("notes flawed records") == CommandResult {
      exit_code: 1,
      stderr: "wastepaper: agreements: Acme: cardboard is downgraded to mixed by a reading that passes\n",
    }

    expect run_command("notes terms x")
      == CommandResult { exit_code: 2, stderr: "wastepaper: \"x\": no such file or folder\n" }
    expect run_command("notes terms").exit_code == 2
  })
}

test "a reader that goes away ends the tool with 141" with scenarios {
  with_tool(() => {
    process = start_command("notes terms records")
    process.close_output()
    expect process.wait_for_exit(1m) == 141
  })
}

// Failures and appeals.

test "a downgraded load doesn't follow the lower grade's own downgrades" with scenarios {
  with_tool(() => {
    write_file(
      "terms",
      agreements.replace(
        `"unwanted": 8 } }`,
        """
          "unwanted": 8 }, "downgrades": [\{ "measure": "unwanted", "over": 10, "to": "waste" }] },
          \{ "name": "waste", "price_per_tonne": 10.00, "limits": \{ "moisture": 12, "unwanted": 50 } }
          """,
      ),
    )
    journal: List<Text> = [
      tested("A", "02-01", 12.0, 11.5),
      delivery("B", "02-01", "mixed"),
      lab("test", "B", "02-01", 12.0, 11.5),
    ]
    expect rows("loads", journal) == [
      "A 2027-02-01 Acme failed A cardboard > mixed 10000 > 9000 630.00 0.00 630.00",
      "B 2027-02-01 Acme failed B mixed > waste 10000 > 9650 96.50 0.00 96.50",
    ]
  })
}

test "after an appeal, each load takes the next harshest failure that reaches it" with scenarios {
  with_tool(() => {
    var journal: List<Text> = [
      delivery("A", "02-01"),
      delivery("B", "02-02"),
      tested("C", "02-03", 17.0, 1.0),
      delivery("D", "02-04"),
      tested("E", "02-05", 32.0, 1.0),
      lab("test", "D", "02-16", 22.0, 1.0),
    ]
    issued = amounts(journal).size
    journal.push(lab("retest", "E", "02-17", 10.0, 1.0))
    expect amounts(journal)[issued..]
      == ["reversal A 180.00", "reversal B 120.00", "reversal E 240.00"]
    expect judgments(journal)[..2] == ["A C 1140.00", "B D 1080.00"]

    journal.push(lab("retest", "C", "02-18", 10.0, 1.0))
    expect amounts(journal)[issued + 3..] == ["reversal A 60.00", "reversal C 60.00"]
    expect rows("suppliers", journal) == ["Acme tightened 1 in 3 6000.00 240.00 0.00 5760.00"]
  })
}

test "after an appeal, each load takes the next harshest failure at its own prices" with scenarios {
  with_tool(() => {
    var journal: List<Text> = [
      list("01-28", "02-01", 120, 100),
      delivery("A", "01-31"),
      delivery("B", "02-01"),
      tested("C", "02-02", 47.0, 1.0),
      tested("D", "02-03", 10.0, 6.5),
      tested("E", "02-04", 72.0, 1.0),
    ]
    expect judgments(journal)[..2] == ["A E 480.00", "B E 480.00"]

    issued = amounts(journal).size
    journal.push(lab("retest", "E", "02-06", 10.0, 1.0))
    expect amounts(journal)[issued..]
      == ["reversal A 185.00", "reversal B 300.00", "reversal E 720.00"]
    expect judgments(journal)[..2] == ["A D 665.00", "B C 780.00"]
  })
}

test "a passed retest doesn't stop a failure that was entered before it" with scenarios {
  with_tool(() => {
    var journal = one_reached() + [tested("C", "02-08", 17.0, 1.0)]
    journal.push(lab("retest", "B", "02-04", 10.0, 1.0))
    expect rows("notes", journal)[3..]
      == ["4 2027-02-04 reversal Acme B B cardboard 9500 > 10000 60.00 1200.00"]
    expect judgments(journal)[0] == "A C 1140.00"

    journal.push(delivery("D", "02-01"))
    expect rows("notes", journal)[4..]
      == ["5 2027-02-08 debit Acme D C cardboard 10000 > 9500 60.00 1140.00"]
  })
}

test "a test with a mistyped year reaches nothing, and its appeal is too early" with scenarios {
  with_tool(() => {
    journal: List<Text> = [
      delivery("A", "02-01"),
      delivery("B", "02-01"),
      lab("test", "B", "02-01", 17.0, 1.0).replace("2027", "2072"),
    ]
    expect rows("notes", journal)
      == ["1 2072-02-01 debit Acme B B cardboard 10000 > 9500 60.00 1140.00"]
    expect worths(journal) == ["A 1200.00", "B 1140.00"]

    appeal = lab("retest", "B", "02-05", 10.0, 1.0)
    expect_refusal(journal, appeal, "the retest is dated before the test")
  })
}

// Price lists.

fn paid_then_repriced() -> List<Text> {
  [
    delivery("A", "02-01"),
    paid_on_trust("A"),
    tested("B", "02-02", 17.0, 1.0),
    list("02-05", "02-01", 130, 60),
  ]
}

const repriced_notes = """
  note  date        kind   supplier  load  test  grade        payable kg  amount      due
  1     2027-02-02  debit  Acme      A     B     cardboard  10000 > 9500   60.00   -60.00
  2     2027-02-02  debit  Acme      B     B     cardboard  10000 > 9500   60.00  1140.00
  3     2027-02-05  rise   Acme      A     -     cardboard         10000  100.00    40.00
  4     2027-02-05  debit  Acme      A     B     cardboard          9500    5.00    35.00
  5     2027-02-05  rise   Acme      B     -     cardboard         10000  100.00  1240.00
  6     2027-02-05  debit  Acme      B     B     cardboard          9500    5.00  1235.00

  """

const expected_prices = """
  supplier  from        grade       price
  Acme      -           cardboard  120.00
  Acme      -           mixed       70.00
  Acme      2027-02-01  cardboard  110.00
  Acme      2027-02-01  mixed       60.00

  """

test "each load is judged at its own prices, whatever those of the failed load" with scenarios {
  with_tool(() => {
    var journal: List<Text> = [
      list("01-28", "02-01", 130, 60),
      delivery("A", "01-31"),
      delivery("B", "02-01"),
    ]
    expect rows("notes", journal).is_empty()
    expect rows("loads", journal) == [
      "A 2027-01-31 Acme untested - cardboard 10000 1200.00 0.00 1200.00",
      "B 2027-02-01 Acme untested - cardboard 10000 1300.00 0.00 1300.00",
    ]

    journal.push(tested("C", "02-02", 10.0, 6.5))
    expect rows("notes", journal) == [
      "1 2027-02-02 debit Acme A C cardboard > mixed 10000 > 9500 535.00 665.00",
      "2 2027-02-02 debit Acme B C cardboard > mixed 10000 > 9500 730.00 570.00",
      "3 2027-02-02 debit Acme C C cardboard > mixed 10000 > 9500 730.00 570.00",
    ]
  })
}

test "a list reprices loads that are already entered, and an appeal gives all back" with scenarios {
  with_tool(() => {
    var journal = paid_then_repriced()
    expect printed("notes", journal) == repriced_notes
    expect rows("suppliers", journal) == ["Acme tightened 1 in 3 2600.00 130.00 1200.00 1270.00"]

    journal.push(lab("retest", "B", "02-08", 10.0, 1.0))
    expect rows("notes", journal)[6..] == [
      "7 2027-02-08 reversal Acme A B cardboard 9500 > 10000 65.00 100.00",
      "8 2027-02-08 reversal Acme B B cardboard 9500 > 10000 65.00 1300.00",
    ]
    expect rows("suppliers", journal) == ["Acme normal 1 in 10 2600.00 0.00 1200.00 1400.00"]
  })
}

test "a list replaces one from the same day, and the same prices again give no notes"
    with scenarios {
  with_tool(() => {
    var journal = paid_then_repriced()
    for date in ["02-06", "02-07"] {
      journal.push(list(date, "02-01", 110, 60))
      expect rows("notes", journal)[6..] == [
        "7 2027-02-06 cut Acme A - cardboard 10000 200.00 -165.00",
        "8 2027-02-06 reversal Acme A B cardboard 9500 10.00 -155.00",
        "9 2027-02-06 cut Acme B - cardboard 10000 200.00 1035.00",
        "10 2027-02-06 reversal Acme B B cardboard 9500 10.00 1045.00",
      ]
      expect printed("prices", journal) == expected_prices
    }
  })
}

test "a lower grade's new price can change which failure a load bears" with scenarios {
  with_tool(() => {
    var journal: List<Text> = [
      delivery("A", "02-01"),
      tested("B", "02-02", 47.0, 1.0),
      tested("C", "02-03", 10.0, 6.5),
    ]
    expect rows("loads", journal)[0]
      == "A 2027-02-01 Acme untested C cardboard > mixed 10000 > 9500 665.00 0.00 665.00"

    journal.push(list("02-05", "02-01", 120, 100))
    expect rows("notes", journal)[4..] == [
      "5 2027-02-05 reversal Acme A B mixed > cardboard 9500 > 6500 115.00 780.00",
      "6 2027-02-05 reversal Acme C C mixed 9500 285.00 950.00",
    ]
  })
}

test "a failure counts for each load as the reading that pays it most" with scenarios {
  with_tool(() => {
    journal: List<Text> = [
      list("01-28", "02-01", 120, 100),
      delivery("A", "01-31"),
      tested("B", "02-01", 47.0, 1.0),
      lab("retest", "B", "02-03", 10.0, 6.5),
      list("02-05", "02-01", 120, 70),
    ]
    expect rows("notes", journal) == [
      "1 2027-02-01 debit Acme A B cardboard 10000 > 6500 420.00 780.00",
      "2 2027-02-01 debit Acme B B cardboard 10000 > 6500 420.00 780.00",
      "3 2027-02-03 reversal Acme B B cardboard > mixed 6500 > 9500 170.00 950.00",
      "4 2027-02-05 debit Acme B B mixed > cardboard 9500 > 6500 170.00 780.00",
    ]
  })
}

test "a list's notes go from the oldest load to the newest, across all grades" with scenarios {
  with_tool(() => {
    journal: List<Text> = [
      list("02-10", "03-01", 140, 80),
      delivery("A", "01-31"),
      delivery("C", "02-20"),
      delivery("B", "02-10", "mixed"),
      delivery("D", "03-01"),
      list("02-15", "02-01", 130, 60),
      delivery("E", "02-05"),
    ]
    expect rows("notes", journal) == [
      "1 2027-02-15 cut Acme B - mixed 10000 100.00 600.00",
      "2 2027-02-20 rise Acme C - cardboard 10000 100.00 1300.00",
    ]
    expect rows("loads", journal) == [
      "A 2027-01-31 Acme untested - cardboard 10000 1200.00 0.00 1200.00",
      "C 2027-02-20 Acme untested - cardboard 10000 1300.00 0.00 1300.00",
      "B 2027-02-10 Acme untested - mixed 10000 600.00 0.00 600.00",
      "D 2027-03-01 Acme untested - cardboard 10000 1400.00 0.00 1400.00",
      "E 2027-02-05 Acme untested - cardboard 10000 1300.00 0.00 1300.00",
    ]
  })
}

test "a list's notes are the differences of rounded amounts" with scenarios {
  with_tool(() => {
    expect rows("notes", [tested("A", "02-01", 12.5, 1.0, 1001), list("02-05", "02-01", 125, 70)])
      == [
        "1 2027-02-01 debit Acme A A cardboard 1001 > 995.995 0.60 119.52",
        "2 2027-02-05 rise Acme A - cardboard 1001 5.01 124.53",
        "3 2027-02-05 debit Acme A A cardboard 995.995 0.03 124.50",
      ]
  })
}

test "a list that's refused is named by its line, with the reason" with scenarios {
  with_tool(() => {
    card: (Str, Int) = ("cardboard", 130)
    mixed: (Str, Int) = ("mixed", 0)
    good = list_of("02-05", "02-01", [mixed, card])
    journal: List<Text> = [delivery("A", "02-01")]
    expect rows("notes", journal + [good]).size == 1

    expect_refusal(journal, good.replace("Acme", "Bolt"), "the supplier has no agreement")
    expect_refusal(journal, list_of("02-05", "02-01", [card]), "the grade mixed has no price")
    expect_refusal(
      journal,
      list_of("02-05", "02-01", [card, card, mixed]),
      "the grade cardboard is listed twice",
    )
    expect_refusal(
      journal,
      list_of("02-05", "02-01", [card, mixed, ("news", 50)]),
      "the grade news isn't in the supplier's agreement",
    )
    expect_refusal(
      journal,
      list("02-05", "02-01", 70, 70),
      "cardboard is downgraded to mixed, which isn't cheaper",
    )
    expect_refusal(
      journal,
      list("02-05", "02-01", 130, -1),
      `"prices[1].price_per_tonne": must be 0 to 100000000`,
    )
    expect_refusal(
      journal,
      list("02-05", "02-01", 100_000_001, 60),
      `"prices[0].price_per_tonne": must be 0 to 100000000`,
    )
  })
}

test "a list that was accepted before is refused, whether or not it still stands" with scenarios {
  with_tool(() => {
    first = list("02-05", "02-01", 130, 60)
    correction = list("02-06", "02-01", 110, 60)
    journal: List<Text> = [delivery("A", "02-01"), first, correction]
    expect worths(journal) == ["A 1100.00"]

    reordered = list_of("02-05", "02-01", [("mixed", 60), ("cardboard", 130)])
    for again in [first, reordered, first.replace("130", "130.00"), correction] {
      expect_refusal(journal, again, "the same price list has already been entered")
    }

    expect amounts(journal + [list("02-07", "02-01", 130, 60)])[2..] == ["rise A 200.00"]
  })
}

// The lab's fee.

fn then_a_reads(moisture: F64) -> List<Text> {
  one_reached() + [lab("test", "A", "02-03", moisture, 1.0)]
}

fn failures_on_the_2nd_and_10th() -> List<Text> {
  one_reached() + [delivery("C", "02-09"), tested("D", "02-10", 17.0, 1.0)]
}

const fee_notes = """
  note  date        kind   supplier  load  test  grade        payable kg  amount      due
  1     2027-02-02  debit  Acme      A     B     cardboard  10000 > 9500   60.00  1140.00
  2     2027-02-02  debit  Acme      B     B     cardboard  10000 > 9500  105.00  1095.00

  """

test "the load that failed pays the fee, and the one that it reaches doesn't" with scenarios {
  with_fee_of_45(() => {
    expect printed("notes", one_reached()) == fee_notes
    expect rows("suppliers", one_reached()) == ["Acme tightened 1 in 3 2400.00 165.00 0.00 2235.00"]
  })
}

test "each failed load pays its own fee, and a late ticket pays none" with scenarios {
  with_fee_of_45(() => {
    journal: List<Text> = [
      tested("A", "02-01", 17.0, 1.0),
      delivery("B", "02-02"),
      tested("C", "02-03", 10.0, 6.5),
      delivery("D", "02-02"),
    ]
    expect worths(journal) == ["A 1095.00", "B 665.00", "C 620.00", "D 665.00"]
    expect rows("suppliers", journal) == ["Acme every load 1 in 1 4800.00 1755.00 0.00 3045.00"]
  })
}

test "a reading at the limits pays no fee, and one just over pays it all" with scenarios {
  with_fee_of_45(() => {
    journal: List<Text> = [
      delivery("A", "02-01"),
      paid_on_trust("A"),
      lab("test", "A", "02-01", 12.0, 1.5),
      delivery("B", "02-02"),
      paid_on_trust("B"),
      lab("test", "B", "02-02", 12.01, 1.0),
    ]
    expect rows("notes", journal)
      == ["1 2027-02-02 debit Acme B B cardboard 10000 > 9999 45.12 -45.12"]
  })
}

test "a failed retest keeps the one fee, and a passed one gives it back" with scenarios {
  with_fee_of_45(() => {
    var journal = one_reached()
    for (date, moisture) in [("02-04", 14.0), ("02-05", 20.0)] {
      journal.push(lab("retest", "B", date, moisture, 1.0))
      expect rows("notes", journal)[2..] == [
        "3 2027-02-04 reversal Acme A B cardboard 9500 > 9800 36.00 1176.00",
        "4 2027-02-04 reversal Acme B B cardboard 9500 > 9800 36.00 1131.00",
      ]
      expect worths(journal) == ["A 1176.00", "B 1131.00"]
    }

    journal.push(lab("retest", "B", "02-06", 10.0, 1.0))
    expect rows("notes", journal)[4..] == [
      "5 2027-02-06 reversal Acme A B cardboard 9800 > 10000 24.00 1200.00",
      "6 2027-02-06 reversal Acme B B cardboard 9800 > 10000 69.00 1200.00",
    ]
    expect rows("suppliers", journal) == ["Acme normal 1 in 10 2400.00 0.00 0.00 2400.00"]
  })
}

test "a late first test gives one note at most, for the whole change" with scenarios {
  with_fee_of_45(() => {
    expect rows("notes", then_a_reads(17.0))[2..]
      == ["3 2027-02-03 debit Acme A A cardboard 9500 45.00 1095.00"]
    expect rows("notes", then_a_reads(13.0))[2..]
      == ["3 2027-02-03 reversal Acme A A cardboard 9500 > 9900 3.00 1143.00"]
    expect rows("notes", then_a_reads(13.25))[2..].is_empty()
    expect rows("loads", then_a_reads(13.25))[0]
      == "A 2027-02-01 Acme failed A cardboard 10000 > 9875 1140.00 0.00 1140.00"
    expect rows("notes", then_a_reads(10.0))[2..]
      == ["3 2027-02-03 reversal Acme A A cardboard 9500 > 10000 60.00 1200.00"]
  })
}

test "a price list doesn't change the fee" with scenarios {
  with_fee_of_45(() => {
    var journal = one_reached()
    journal.push(list("02-05", "02-01", 130, 60))
    expect rows("notes", journal)[2..] == [
      "3 2027-02-05 rise Acme A - cardboard 10000 100.00 1240.00",
      "4 2027-02-05 debit Acme A B cardboard 9500 5.00 1235.00",
      "5 2027-02-05 rise Acme B - cardboard 10000 100.00 1195.00",
      "6 2027-02-05 debit Acme B B cardboard 9500 5.00 1190.00",
    ]
    expect worths(journal) == ["A 1235.00", "B 1190.00"]
  })
}

test "a load that came before the fee's start doesn't pay it" with scenarios {
  with_tool(() => {
    journal = failures_on_the_2nd_and_10th()
    agree_fee("45.00", from: `"2027-02-10"`)
    expect amounts(journal) == ["debit A 60.00", "debit B 60.00", "debit C 60.00", "debit D 105.00"]
    expect rows("suppliers", journal) == ["Acme every load 1 in 1 4800.00 285.00 0.00 4515.00"]

    agree_fee("45.00", from: `"2027-02-11"`)
    expect rows("suppliers", journal) == ["Acme every load 1 in 1 4800.00 240.00 0.00 4560.00"]

    agree_fee("0", from: `"2027-02-01"`)
    expect rows("suppliers", journal) == ["Acme every load 1 in 1 4800.00 240.00 0.00 4560.00"]

    agree_fee("45.00")
    expect rows("suppliers", journal) == ["Acme every load 1 in 1 4800.00 330.00 0.00 4470.00"]
  })
}

test "the fee's start goes by a load's delivery, and not by its test or its list" with scenarios {
  with_tool(() => {
    agree_fee("45.00", from: `"2027-02-10"`)
    var journal = failures_on_the_2nd_and_10th()
    journal.push(lab("test", "C", "02-12", 17.0, 1.0))
    expect amounts(journal).size == 4

    journal.push(list("02-13", "02-01", 130, 60))
    expect worths(journal) == ["A 1235.00", "B 1235.00", "C 1235.00", "D 1190.00"]

    for load in ["B", "D"] { journal.push(lab("retest", load, "02-14", 10.0, 1.0)) }
    expect amounts(journal)[12..] == ["reversal B 65.00", "reversal D 110.00"]
  })
}

test "a fee that's out of range is refused, and one of 0 changes no report" with scenarios {
  with_tool(() => {
    for fee in ["-1", "45.001", "1000000.01"] {
      agree_fee(fee)
      result = run_command("notes terms records")
      expect result.exit_code == 1 and result.stdout == ""
      expect result.stderr.starts_with(`wastepaper: agreements: "[0].failed_test_fee": must `)
    }

    agree_fee("0")
    expect_example_reports()
  })
}

test "a fee's start has to be a real date, even with no fee" with scenarios {
  with_tool(() => {
    for (from, reason) in [
      (`"2027-02-30"`, "must be a date, such as 2026-01-02"),
      (`""`, "must be a date, such as 2026-01-02"),
      ("20270210", "must be a string"),
      ("null", "is null"),
    ] {
      for fee in ["45.00", "0"] {
        agree_fee(fee, from)
        expect run_command("notes terms records") == CommandResult {
          exit_code: 1,
          stderr: "wastepaper: agreements: \"[0].failed_test_fee_from\": {reason}\n",
        }
      }
    }
  })
}

// Names, and more than one supplier.

const padded = "can't begin or end with white space"

test "a name with white space at either end is refused, and any other is exact" with scenarios {
  with_tool(() => {
    journal: List<Text> = [delivery("T1", "02-01"), paid_on_trust("T1", "w")]
    for load in ["T1 ", " T1", `T1\t`, `T1\u00a0`] {
      expect_refusal(journal, delivery(load, "02-01"), "\"load\": {padded}")
    }

    expect_refusal(journal, paid_on_trust("T1", "w "), "\"reference\": {padded}")
    expect rows("suppliers", journal + [delivery("t1", "02-01"), delivery("T 1", "02-01")])
      == ["Acme normal 1 in 10 3600.00 0.00 1200.00 2400.00"]
  })
}

test "an agreement is refused if a name has white space at either end" with scenarios {
  with_tool(() => {
    for (good, bad, place) in [
      (`"Acme"`, `"Acme "`, "supplier"),
      (`"name": "mixed"`, `"name": "mixed "`, "grades[1].name"),
      (`"to": "mixed"`, `"to": "mixed "`, "grades[0].downgrades[0].to"),
    ] {
      write_file("terms", agreements.replace(good, bad))
      expect run_command("notes terms records") == CommandResult {
        exit_code: 1,
        stderr: "wastepaper: agreements: \"[0].{place}\": {padded}\n",
      }
    }
  })
}

test "suppliers have their own fees and levels, but share note numbers and load names"
    with scenarios {
  with_tool(() => {
    bolt = agreements_with_fee("45.00").replace("Acme", "Bolt")
    write_file("terms", concat([agreements.cut_last(']').0, ",", bolt[1..]]))
    journal: List<Text> = [
      delivery("B", "02-01", supplier: "Bolt"),
      lab("test", "B", "02-01", 17.0, 1.0),
      delivery("A", "02-01"),
      lab("test", "A", "02-01", 17.0, 1.0),
      lab("retest", "B", "02-03", 10.0, 1.0),
    ]
    expect rows("notes", journal) == [
      "1 2027-02-01 debit Bolt B B cardboard 10000 > 9500 105.00 1095.00",
      "2 2027-02-01 debit Acme A A cardboard 10000 > 9500 60.00 1140.00",
      "3 2027-02-03 reversal Bolt B B cardboard 9500 > 10000 105.00 1200.00",
    ]
    expect rows("suppliers", journal) == [
      "Acme tightened 1 in 3 1200.00 60.00 0.00 1140.00",
      "Bolt normal 1 in 10 1200.00 0.00 0.00 1200.00",
    ]

    again = delivery("A", "02-04", supplier: "Bolt")
    expect_refusal(journal, again, "the load has already been delivered")
  })
}
