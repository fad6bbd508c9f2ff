# Notes

## Rules that must always hold
1. A failed test never reaches past the last passed test for that grade, or beyond the agreed time
   limit. Inside those bounds, it reaches every earlier untested load. A passed retest stops only
   the failures that are entered after it, whatever their dates, and that goes for a ticket that's
   entered later still.
2. A load with its own test is judged on that test alone.
3. Overturning a failure restores exactly the deductions that it alone caused. An appeal never costs
   the supplier anything on any load, whatever the prices.
4. Nobody is charged twice: a load bears one failure's deduction at most, and is never worth less
   than nothing or more than its value on trust.
5. The notes add up: a load's value on trust at its present prices, less its debit notes, plus its
   reversals, is what it's worth now.
6. A record that's refused changes nothing.
7. What a load is worth depends on which price lists stand, and never on when they were entered. A
   list changes no load that it doesn't price, and no note that's already issued.
8. A load pays the lab's fee once at most, only while its own test stands failed, and never if it
   was delivered before the fee's start. So starting a fee from a day after all the deliveries so
   far changes no note that's already issued.
9. A record that's entered again, or again with white space round a name, never changes what anyone
   is owed.

## Other rules
These are the ones that neither SPEC.md nor README.md gives.

### Grading
- A load's weight is cut by the limits of its grade as delivered, even if it's downgraded, and never
  below nothing.
- Of downgrades at the same price, the first that's listed sets the grade. The lower grade's own
  downgrades aren't followed.
- Only the amount is rounded, once for each load, with half a cent going up. Failures and readings
  are compared before that.

### Failures and appeals
- The time limit is counted from the date of the failed test. A load that was delivered exactly that
  many days before is reached.
- A failure reaches only loads that were delivered as the same grade, downgraded since or not.
- A load has one first test. A failure can be retested at any time, and again while it stands. A
  retest moves neither its time limit nor its place in a tie.
- A test can't be dated before its load's delivery, or a retest before the first test.
- A delivery that's entered late takes its place by date, last in its day, and gets a debit note at
  once if a known failure reaches it.
- A first test that comes back late replaces any deduction on its load. So even one that fails may
  give its load a debit note, a reversal or no note.

### Price lists
- A list's `from` may be any day before or after its `date`, whatever the time limit, and lists may
  be entered in any order. Of two with the same `from`, the one that's entered later stands,
  whatever their dates.
- A list reprices paid loads too. A ticket that's entered after its list takes those prices, with no
  rise or cut.
- A list counts as entered before if it has the same supplier, `date`, `from` and prices as one that
  was accepted, whether or not that one still stands. The order of its grades and the spelling of
  its numbers don't matter.
- A list is refused if it doesn't name each agreed grade exactly once, or if a downgrade would no
  longer be cheaper.
- The `prices` report has suppliers and grades in the agreements' order. The agreement's own prices
  come first, and then the lists by `from`.

### Notes
- A load gets its notes whether or not it has been paid for. A new grade or weight at the same
  deduction gets none.
- A rise or a cut shows the grade and weight as delivered.
- Each note moves the load's `due` by its own amount, and so do the amounts in its `before` and
  `after`. So between a list's two notes, those hold the new value on trust less the old deduction,
  which may be negative.
- A note is dated by the result or the list that led to it, but never before the load's delivery or
  its previous note. A late ticket's has the date of the failure's first test, even if a later
  retest or list set the amount.
- Notes are numbered from 1, across all suppliers. One record's notes go from the oldest load to the
  newest, and a list's do so across all grades.

### Agreements, testing levels and payments
- A supplier has one agreement, and a second is refused. So is one that lists a grade twice,
  downgrades to a grade that's missing or isn't cheaper, downgrades a reading that passes, or has a
  level that tests less than the one before.
- A supplier starts at the first testing level, which covers all its grades. Each failure moves it
  up one, and each run of `passes_to_relax` passes moves it down one, in the order in which results
  were recorded. An overturned failure keeps its place in that order. The level is advice, and isn't
  enforced.
- A payment may be a part or too much. A negative one is money that the mill got back. A load's
  second payment with the same reference is refused.

### Names, dates and limits
- No two loads have the same name, even from different suppliers.
- White space in a name is Unicode's spaces, tabs and line breaks, and the zero-width characters
  U+200B to U+200D, U+2060 and U+FEFF. A testing level's name may be any text.
- No call withdraws a record, and no date is too late. A failure that's dated 2072 for 2027 reaches
  no earlier load, and its appeal is refused as too early. Editing the journal or the agreements
  may change and renumber notes.
- To keep sums exact, a load is 1 to 100,000,000 whole kilograms, and a price is 0 to 100,000,000 a
  tonne. Money and percentages have two decimal places at most. A record is refused if it would take
  a supplier's total on trust or of payments, or the `due` on one of a list's notes, past 64 bits of
  cents.
