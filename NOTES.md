# Notes

## Open questions about the spec
None.

## Rules that must always hold
1. A failed test never reaches past the last passed test for that grade, or beyond the agreed time
   limit. Inside those bounds, it reaches every earlier untested load. A passed retest stops only
   the failures that are entered after it.
2. A load with its own test is judged on that test alone.
3. Overturning a failure restores exactly the deductions that it alone caused. An appeal never costs
   the supplier anything on any load, whatever the prices.
4. Nobody is charged twice: a load bears one failure's deduction at most, and is never worth less
   than nothing or more than its value on trust.
5. The notes add up: a load's value on trust at its present prices, less its debit notes, plus its
   reversals, is what it's worth now.
6. A record that's refused changes nothing.
7. What a load is worth depends on which price lists stand, and never on when they were entered. A
   list changes no load that it doesn't price, and no note that's already issued.
8. A load pays the lab's fee once at most, only while its own test stands failed, and never if it
   was delivered before the fee's start.
9. With no fee agreed, every report is as it would be if there were no fees.
10. Starting a fee from a day after all the deliveries so far changes no note that's already issued.
11. A record that's entered again, or again with white space round a name, never changes what anyone
    is owed.

## Other rules

### Grading
- Each point of moisture or unwanted material over its limit takes a point off the payable weight,
  down to nothing. The limits are those of the grade as delivered, even if the load is downgraded.
- The cheapest downgrade that a reading is over sets the grade, and in a tie the first that's
  listed. The lower grade's own downgrades aren't followed.
- Only the amount is rounded, once for each load, with half a cent going up.

### Failures and appeals
- The time limit is counted from the date of the failed test. A load that was delivered exactly that
  many days before is reached. A retest doesn't move the limit.
- A failure reaches only loads that were delivered as the same grade, downgraded since or not.
- A load that's reached is paid as if it had the failed load's reading, but at its own prices,
  including those of the lower grades.
- Of several failures that reach a load, the one that pays that load least applies. They're compared
  before rounding, and a tie goes to the one whose first test was recorded first.
- A load has one first test. A failure can be retested at any time, and again while it stands.
- If a retest fails too, the failure stands. It counts for each load as whichever of its readings
  pays that load most, before rounding, and in a tie the first that was recorded.
- The order of entry, and not the dates, decides which failures a passed retest stops. One that
  passed on the 4th, but is entered after a failure of the 8th, doesn't stop that failure, even for
  a ticket that's entered later still.
- A delivery that's entered late takes its place by date, and gets a debit note at once if a known
  failure reaches it. Loads of one day are in the order of entry, so it comes last in its day.
- A first test that comes back late replaces any deduction on its load. If it passed, it also frees
  the loads before it from the failures of later loads.
- A test can't be dated before its load's delivery, or a retest before the first test.

### The lab's fee
- An agreement's `failed_test_fee` is 0 to 1,000,000, with two decimal places at most, and is 0 if
  it's left out. An agreement with any other value is refused.
- `failed_test_fee_from` may be any real date, and does nothing with no fee. An agreement with
  anything else there, even `null`, is refused.
- A load whose own first test failed is graded and rounded, and then the fee is taken off, down to
  nothing. The rest isn't billed. The untested loads that the failure reaches pay no fee.
- The grade, the payable weight, and the choice of failure and of reading are decided without the fee.
- The fee is part of the load's deduction, and has no note of its own. So a late first test that
  fails may give its load a debit note, a reversal or no note.
- A retest that fails costs no second fee, and the first one stays. One that passes gives back what
  was taken, in the load's reversal.
- If a load couldn't bear the whole fee, and a failed retest or a price list raises what it's graded
  at, the rise goes to the rest of the fee first.

### Price lists
- A supplier has one agreement, and a second is refused. Only its prices can change, by a price
  list. No list changes limits, downgrade thresholds, the fee, which tests pass, what a failure
  reaches, or testing levels.
- A load takes its supplier's list with the latest `from` on or before its delivery date, or else
  the agreement's prices. A list replaces any that was entered earlier with the same supplier and
  `from`, whatever their dates.
- A list is refused if it has the same supplier, `date`, `from` and prices as one that was accepted,
  whether or not that one still stands. The order of its grades and the spelling of its numbers don't
  matter.
- `from` may be any day before or after the list's `date`, whatever the time limit, and lists may be
  entered in any order.
- A list at once reprices the loads that are already entered, paid or not. Each gets a `rise` or a
  `cut` if its value on trust changes, with no test, and with the grade and weight as delivered.
  Then it gets a debit note or a reversal if its deduction (value on trust less worth) changes,
  whose test is the load that it's now judged on.
- A ticket that's entered after its list takes those prices, with no rise or cut.
- A supplier's total on trust follows the new prices, and its total deducted remains its debit notes
  less its reversals.
- A list is refused if its supplier is unknown, it doesn't name each agreed grade exactly once, a
  price is out of range, a downgrade would no longer be cheaper, or a total would become too large
  to count. The `due` on one of its notes counts as a total.
- The `prices` report has suppliers and grades in the agreements' order. The agreement's own prices
  come first, and then the lists by `from`. Replaced lists are left out.

### Notes
- A note is issued whenever a load's value on trust or its deduction changes, whether or not the
  load has been paid for. A new grade or weight at the same deduction gets none.
- Each note moves the load's `due` by its own amount, and so do the amounts in its `before` and
  `after`. So between a list's two notes, those hold the new value on trust less the old deduction,
  which may be negative.
- A note is dated by the result or the list that led to it, but never before the load's delivery or
  its previous note. A late ticket's has the date of the failure's first test, even if a later
  retest or list set the amount.
- One record's notes go from the oldest load to the newest, and a list's do so across all grades.

### The rest
- A supplier starts at the first testing level, which covers all its grades. Each failure moves it
  up one, and each run of `passes_to_relax` passes moves it down one, in the order in which results
  were recorded. An overturned failure counts as a pass in its original place. The level is advice,
  and isn't enforced.
- A payment is for one load, and may be a part or too much. A negative one is money that the mill got
  back, up to what it paid. A load can't have two with the same reference.
- An agreement is refused if it lists a grade twice, downgrades to a grade that's missing or isn't
  cheaper, downgrades a reading that passes, or has a level that tests less than the one before.
- No call withdraws a record, and no date is too late. A failure that's dated 2072 for 2027 reaches
  no earlier load, and its appeal is refused as too early. Editing the journal or the agreements
  may change and renumber notes.
- No two loads have the same name, even from different suppliers.
- White space in a name is Unicode's spaces, tabs and line breaks, and the zero-width characters
  U+200B to U+200D, U+2060 and U+FEFF. A testing level's name may be any text.
- To keep sums exact, a load is 1 to 100,000,000 whole kilograms, and a price is 0 to 100,000,000 a
  tonne. Money and percentages have two decimal places. A record is refused if it would take a
  supplier's total on trust or of payments past 64 bits of cents.
