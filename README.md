# Wastepaper Loads Downgraded

A paper mill pays for most wastepaper loads on trust, and tests only some for moisture and unwanted
material. When a test fails, this library reprices the supplier's earlier untested loads of that
grade as if they had the same reading. It goes back no further than the last passed test and the
agreement's time limit allow. It issues the debit notes, reverses them after a successful appeal, and
keeps each supplier's testing level and balance. It comes with a command that prints all that as
reports.

A load's *value on trust* is its full weight at its own grade's price. Its *deduction* is how much
less than that it's worth now. A failure *stands* until a retest passes and overturns it.
[NOTES.md](NOTES.md) has the rules that must always hold, and the finer ones that this page leaves
out.

## Running the command

The command reads the suppliers' agreements and a journal of what has happened, prints one report,
and saves nothing. To build it and list the example's notes, run these in this folder:

    $ stet build src/wastepaper/main.stet -o tmp/wastepaper
    $ tmp/wastepaper notes example/agreements.json example/journal.jsonl
    note  date        kind      supplier  load  test  grade                 payable kg   amount       due
    1     2027-01-11  debit     Acme      T2    T3    cardboard          20000 > 19000   120.00   -120.00
    2     2027-01-11  debit     Acme      T3    T3    cardboard          18500 > 17575   111.00   2109.00
    3     2027-01-14  debit     Acme      T2    T5    cardboard > mixed          19000   950.00  -1070.00
    4     2027-01-14  debit     Acme      T4    T5    cardboard > mixed  22000 > 20900  1177.00   1463.00
    5     2027-01-14  debit     Acme      T5    T5    cardboard > mixed  19000 > 18050  1016.50   1263.50
    6     2027-01-20  reversal  Acme      T2    T5    mixed > cardboard          19000   950.00   -120.00
    7     2027-01-20  reversal  Acme      T4    T5    mixed > cardboard  20900 > 22000  1177.00   2640.00
    8     2027-01-20  reversal  Acme      T5    T5    mixed > cardboard  18050 > 19000  1016.50   2280.00

The `test` column names the load whose result led to the note, and a negative `due` is owed back to
the mill. Here T3 was too wet, so it and T2 lost 5% of their weight, but T1 had passed and lost
nothing. T5 was downgraded, with the untested T2 and T4, until it won its appeal.

There are three other reports. In place of `notes`, `loads` lists what each load is worth now,
`suppliers` lists testing levels and balances, and `prices` lists the agreed prices and the price
lists that stand. Give `-` as the journal to read it from standard input.

The command exits with 1 at the first agreement or record that it refuses, with 2 for a wrong command
line or a file that it can't read, and with 3 if it can't write the report.

### The agreements

[The agreements](example/agreements.json) are a JSON list, with one for each supplier. An agreement
gives the time limit as `reach_back_days`, the supplier's `grades`, and the levels of `testing` that
its results move it between. Each grade has a price, its `limits`, and any `downgrades` to a cheaper
grade. A test fails if it's over either limit, and both are percentages of the weight.

### The journal

[The journal](example/journal.jsonl) has one record on each line, in the order in which the mill
learned of them. If you add only to its end, the earlier notes keep their numbers. These two lines
are a load's delivery and its test:

    {"type":"delivery","date":"2027-01-13","load":"T5","supplier":"Acme","grade":"cardboard","kg":19000}
    {"type":"test","date":"2027-01-14","load":"T5","reading":{"moisture":11,"unwanted":6.5}}

If the supplier appeals against a failure, enter the retest. Enter each payment against its load.

    {"type":"retest","date":"2027-01-20","load":"T5","reading":{"moisture":11,"unwanted":1.2}}
    {"type":"payment","load":"T5","reference":"week 3","amount":2280.00}

The name of a supplier, a grade or a load, or a payment's reference, is refused if it's blank, or
begins or ends with white space. Other names are compared exactly, so `t1`, `T1` and `T 1` are three
loads.

### The lab's fee

An agreement may give the lab's fee for a failed test, beside `reach_back_days`. It's 0 if it's left
out, and can be from 0 to 1,000,000.

    "failed_test_fee": 45.00

The fee comes off the failed load once that has been graded and rounded, and the untested loads that
the failure reaches don't pay it. It's part of the load's deduction, so it has no note of its own, and
shows in `worth`, `due` and `deducted`. A retest that passes gives it back, and one that fails costs
no second fee. A load that's graded at less than the fee pays only that much, and the rest isn't
billed. If a retest or a price list then grades it higher, the gain goes to the rest of the fee first.

Each report replays the whole journal, so a fee with no start is charged for past failures too. To
start one on a journal that's in use, add it together with a day after all the deliveries so far:

    "failed_test_fee": 45.00, "failed_test_fee_from": "2027-02-10"

A load that was delivered before that day never pays the fee, whenever it's tested or entered, so the
notes that are already issued stay as they are. Leave both in the agreement from then on. The start
does nothing without a fee, but anything there that isn't a real date is refused, even `null`.

### Price lists

To change a supplier's prices, add a price list to the journal, and leave the agreement as it is.
This one was agreed on the 21st, and prices the loads from the 12th on. It names every grade.

    {"type":"prices","date":"2027-01-21","supplier":"Acme","from":"2027-01-12","prices":[{"grade":"cardboard","price_per_tonne":130},{"grade":"mixed","price_per_tonne":60}]}

A load that's already entered gets a `rise` or a `cut` if its value on trust changes, and then a
`debit` or a `reversal` if its deduction does. That note's `test` is the load that it's now judged on.
To correct a list, enter another with the same `from`. A list that has been entered before is refused,
so to go back to its prices, give them a new `date`.

## Calling the library

The library uses no files, clock or network. [wastepaper.stet](wastepaper.stet) lists its types, and
[src/ledger.stet](src/ledger.stet) has its calls, which `stet doc src/ledger.stet --quiet` lists
without their claims. To try it, go to an empty folder outside this one, set `LIBRARY` to this
folder's path, and make a project with a copy of the example's agreements:

```sh
stet new . tool empty
stet add "$LIBRARY" mill/wastepaper
cp "$LIBRARY/example/agreements.json" .
```

Put this program in its src/main.stet:

```stet
import io
import time { Date }
import mill/wastepaper { Delivery, LabResult, Reading }

fn main() {
  // Or call Ledger.new() and add_agreement.
  var books = wastepaper.open_ledger(io.read("agreements.json"))
  date = Date.of(2027, 1, 4) else panic("that's a date")
  for load in ["T1", "T2"] {
    _ = books.record_delivery(Delivery { date, load, supplier: "Acme", grade: "cardboard", kg: 20_000 })
  }

  wet = LabResult { date, load: "T2", reading: Reading { moisture: 17, unwanted: 1 } }
  for note in books.record_test(wet) { Console.print("{note.kind} {note.load} {note.amount}") }
}
```

A Stet program can read only the files that its package.stet allows. The first of these commands adds
`may read agreements.json` there, and the second prints `debit T1 120.00` and `debit T2 120.00`.

```sh
stet needs --fix
stet run
```

The calls `record_retest`, `record_payment` and `record_prices` take the other records. To see where
things stand, read `notes`, or call `load`, `loads`, `supplier`, `suppliers`, `prices` or
`testing_level`. A note's `tested_load` is optional, since a rise or a cut has none.

## What's proved, and what's tested

These rules are proved, for any agreements and any records that the library accepts:

- **Grading.** A reading passes just when it's within both limits. Each percentage point over a limit
  takes 1% off the weight, and the cheapest downgrade that applies sets the grade. A worse reading
  never pays more. A load is worth its payable weight times its price, to the nearest cent, less any
  fee. That's never less than nothing or more than its value on trust.
- **The fee.** A load pays the agreed fee once, only while its own failure stands, and never if it
  was delivered before the fee's start. If it's worth less than the fee, it drops to nothing and the
  rest isn't charged. The fee changes no grade or payable weight, and has no part in choosing which
  test counts. A fee of 0 takes nothing.
- **Reach.** A failed test reaches exactly the earlier untested loads of its supplier and grade that
  are within the time limit and after the last load that passed. Loads of one day count in the order
  of entry. A passed first test stops a failure even if its result comes in later, but a passed
  retest stops only the failures that are entered after it.
- **Which test counts.** A load with its own test is judged on that test alone. Any other is judged
  on just one of the failures that reach it: the one that pays it least, at its own prices. A failure
  with failed retests counts as whichever of its readings pays that load most. Ties go to the first
  that was entered.
- **Prices.** A load takes its supplier's list with the latest `from` on or before its delivery, or
  else the agreement's prices. A list replaces only an earlier one with the same `from`. Apart from
  that, when a list was entered makes no difference to what a load is worth. A list changes no load
  that it doesn't price, and no limit, threshold, fee, test result, reach, testing level or payment.
- **Appeals.** Overturning a failure gives each load back, to the cent, what that failure took
  beyond what the others would have. A retest never leads to a debit note, and nor does a test that
  passes.
- **Notes.** Each change in a load's value on trust or in its deduction gets one note, with every
  field right, and there are no other notes. A note is never changed. A load's value on trust at its
  present prices, less its debit notes, plus its reversals, is what its statement says it's worth.
- **The right load.** Each delivery, result and payment is applied as given to the load that it
  names, under that supplier's agreement. It changes no load of another grade, and no record changes
  anything of another supplier's.
- **Payments.** A payment counts toward its own load alone, once for each reference, and changes no
  load's worth. The mill never gets back more than it paid.
- **Balances.** A supplier's total deducted is its debit notes less its reversals, and its total paid
  is the sum of its loads' payments. What's due is its total on trust less both. Of the total on
  trust, it's proved only that a price list moves it by just what it moves the loads.
- **Testing levels.** A supplier's level follows its agreed plan and its results, with an overturned
  failure counted as a pass. An appeal never tightens it.
- **Refusals.** An agreement or a record is refused just when it breaks a rule on this page or in
  NOTES.md, names an unknown supplier, grade or load, or retests a load with no standing failure. The
  ledger is then unchanged.

The proofs cover the calls on a `Ledger`, but don't rule out a panic. Ranges and names are checked at
run time, as values come in. A weight of 0, a fee of -1 or the name `"T1 "`, say, is refused in JSON,
but panics if a caller builds a record or an agreement with it.

These things are only tested:

- A supplier's total on trust is the sum of its loads' values on trust. Two things depend on that:
  that what's due to a supplier is the sum of what's due for its loads, and the point at which a
  delivery or a price list is refused as too large to count.
- One record's notes come in the right order, and a refusal gives the right reason.
- `prices` returns the right rows.
- A fee of 0 gives the same reports as no fee.
- Starting a fee after all the deliveries so far changes no note that's already issued.
- A record of any kind changes nothing that's owed if it's entered again, or again with white space
  round a name.
- JSON is read rightly, by the library's `open_ledger` and `enter`, and the command prints its reports
  rightly.

A slow model (src/model.tests) predicts every field of every note and statement after each record of
random runs, on random agreements, fees and price lists. Scripts call the library from another
project, and run the examples on this page. `stet prove --thorough` checks the proofs, and
`stet test --thorough --scripts` runs all the tests.

## Speed

A million loads replay in about two seconds, if their records are entered promptly, and in about three
with monthly price lists. A date with the wrong year makes no difference to that. Overturning all
2,800 failures in a month of 8,400 loads takes under a second, in any order.

Scripts run the built command on journals of those sizes. They also check that the work on prompt
records grows no faster than the journal, even with a mistyped year, and that undoing a run of
failures grows no faster than the square of the run, in any order.

Two things cost more:

- **Late records.** The later a record comes, the more it costs. 100,000 deliveries of one grade,
  newest first, take about 25 seconds. 250,000 appeals after a million loads, oldest first, take 30.
- **Long runs with no pass.** Each failure and each retest, even one that changes nothing, looks at
  every load that the failure reaches. At 4,000 loads a day, with every other one failing, 100,000
  loads take about 15 seconds.
