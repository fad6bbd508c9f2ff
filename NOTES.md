# Notes

## Open questions about the spec
1. **Does an overturned failure count as "the last passed test"?** If it cut short a failure that
   had already reached past it, the appeal would give back deductions that it didn't cause, which
   the spec forbids. So it stops only the failures that are recorded after the retest. The order of
   entry decides, and not the dates: a retest that passed on the 4th, but is entered after a failure
   of the 8th, doesn't stop that failure, even for a ticket that's entered later still. Should the
   dates decide instead?
2. **What is the time limit counted from?** From the date of the failed test, and not from the
   delivery of the tested load, so that a sample that's tested late can't reopen old payments. A
   load that was delivered exactly that many days before is reached. A retest doesn't move the limit.
3. **Does a failure reach the supplier's other grades?** No, only loads that were delivered as the
   same grade. A load that's downgraded still belongs to the grade that it was delivered as. The
   testing level does cover all of a supplier's grades.
4. **What if several failures reach one load?** The one that pays least applies, and they don't add
   up. They're compared before rounding. In a tie, the load is put down to the one whose first test
   was recorded first.
5. **What if a retest fails too?** The failure stands. The retest's reading takes the place of the
   earlier one only if it pays more.
6. **Can an agreement change?** The spec doesn't say so. A supplier has one agreement, with one price
   for each grade, and a second is refused. Editing a price in the command's file rewrites every
   earlier note.
7. **How is a mistaken record put right?** No call withdraws one, and no date is too late. A failure
   that's dated 2072 for 2027 reaches no earlier load, without a warning, and its appeal is refused
   as too early. The journal can be edited, but that may change and renumber later notes. The
   alternatives are a record that corrects another, or an agreed limit on how late a test may be.
8. **What date should a late ticket's debit note have?** That of the failure's first test, even if a
   later retest set the amount, since a delivery doesn't say when it was entered. So it may fall in a
   period that's closed. The alternative is the date of entry, which records would have to give.
9. **Should a load be able to say when in the day it came?** Loads of one day are in the order of
   entry. So a late ticket counts as coming after that day's tested loads: their pass doesn't protect
   it, and their failure doesn't reach it.
10. **Should a new grade or weight get a note if the amount stays the same?** It gets none. So when
    an appeal leaves a load under another failure that pays the same, its next note starts from a
    grade and weight that no earlier note showed. The alternative is a note for 0.00.
11. **Whose limits cut a downgraded load's weight?** Those of the grade as delivered, so that a
    dirtier load never earns more. In the example, ten tonnes of cardboard with 7% unwanted are paid
    661.50 as mixed, and would have been paid 700.00 if they'd been delivered as mixed.

## Rules that must always hold
1. A failed test never reaches past the last passed test for that grade, or beyond the agreed time
   limit. Inside those bounds, it reaches every earlier untested load. For a passed retest, see
   question 1.
2. A load with its own test is judged on that test alone.
3. Overturning a failure restores exactly the deductions that it alone caused, and an appeal never
   costs the supplier anything.
4. Nobody is charged twice: a load bears one failure's deduction at most, and is never worth less
   than nothing or more than it was on trust.
5. The notes add up: a load's value on trust, less its debit notes, plus its reversals, is what it's
   worth now.
6. A record that's refused changes nothing.

## Other rules
- Each point of moisture or unwanted material over its limit takes a point off the payable weight,
  down to nothing.
- The cheapest downgrade that a reading is over sets the grade, and in a tie the first that's
  listed. The lower grade's own downgrades aren't followed.
- A load that's reached is paid as if it had the failed load's reading.
- Only the amount is rounded, once for each load, with half a cent going up.
- A delivery that's entered late takes its place by date, and gets a debit note at once if a known
  failure reaches it.
- A first test that comes back late replaces any deduction on its load. If it passed, it also frees
  the loads before it from the failures of later loads.
- A load has one first test. A failure can be retested at any time, and again while it stands.
- A note is issued whenever a load's amount changes, whether or not the load has been paid for. It's
  dated by the result that led to it, but never before the load's previous note. One record's notes
  go from the oldest load to the newest.
- A test can't be dated before its load's delivery, or a retest before the first test.
- A supplier starts at the first testing level. Each failure moves it up one, and each run of
  `passes_to_relax` passes moves it down one, in the order in which results were recorded. An
  overturned failure counts as a pass in its original place. The level is advice, and isn't enforced.
- A payment is for one load, and may be a part or too much. A negative one is money that the mill got
  back, up to what it paid. A load can't have two with the same reference.
- An agreement is refused if it lists a grade twice, downgrades to a grade that's missing or isn't
  cheaper, downgrades a reading that passes, or has a level that tests less than the one before.
- Names are compared exactly, and no two loads have the same one, even from different suppliers.
- To keep sums exact, a load is 1 to 100,000,000 whole kilograms, and a price is 0 to 100,000,000 a
  tonne. Money and percentages have two decimal places. A record is refused if it would take a
  supplier's total deliveries or payments past 64 bits of cents.
