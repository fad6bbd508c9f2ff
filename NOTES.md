# Notes

## Open questions about the spec
1. **Does an overturned failure count as "the last passed test"?** If it cut short a failure that
   had already reached past it, the appeal would give back deductions that it didn't cause, which
   the spec forbids. So it stops only the failures that are recorded after the retest.
2. **What is the time limit counted from?** From the date of the failed test, and not from the
   delivery of the tested load, so that a sample that's tested late can't reopen old payments. A
   load that was delivered exactly that many days before is reached. A retest doesn't move the limit.
3. **Does a failure reach the supplier's other grades?** No, only loads that were delivered as the
   same grade. A load that's downgraded still belongs to the grade that it was delivered as. The
   testing level does cover all of a supplier's grades.
4. **What if several failures reach one load?** The one that pays least applies, and they don't add
   up. In a tie, the load is put down to the one that was recorded first.
5. **What if a retest fails too?** The failure stands. The retest's reading takes the place of the
   earlier one only if it pays more.
6. **Can an agreement change?** The spec doesn't say so. A supplier has one agreement, with one price
   for each grade, and a second is refused.

## Rules that must always hold
1. A failed test never reaches past the last passed test for that grade, or beyond the agreed time
   limit. Inside those bounds, it reaches every earlier untested load.
2. A load with its own test is judged on that test alone.
3. Overturning a failure restores exactly the deductions that it alone caused, and an appeal never
   costs the supplier anything.
4. Nobody is charged twice: a load bears one failure's deduction at most, and is never worth less
   than nothing or more than it was on trust.
5. The notes add up: a load's value on trust, less its debit notes, plus its reversals, is what it's
   worth now.
6. A record that's refused changes nothing.
