# Reviews

## 2027-01-09, at 9d5e87b

I found no wrong amount, lost data or panic. I found two ways to make a replay take minutes where
seconds would do. Both need a very large journal, and both still give the right answer.

### What I tried
- 4,000 random journals through the built command, against my own model of NOTES.md and the tickets.
  They had two suppliers, fees, price lists, late tickets and tests, retests, payments, ties, and the
  least and greatest weights, prices and fees. All four reports matched, with some 112,000 notes.
- Odd input: numbers with exponents or too many places, repeated and unknown keys, the years 0000 and
  9999, the largest time limit and payment, control characters in names, a byte-order mark, CR LF, a
  line that's cut short and a record that's entered twice. Each was read rightly or refused.
- The README's program from a project of its own, with a copied ledger and refused records.
- Journals of up to a million loads, with prompt and late results, appeals and mistyped dates.

### Bugs
Both use `wastepaper suppliers example/agreements.json JOURNAL`, with a journal from this script. It
enters a failed load X, and then 4,000 loads a day. Every other one is tested at once, and every other
test fails, or all do with `all=1`.

```sh
awk -v year=2027 -v loads=1000000 -v all=0 '
  function load(id, date, moisture) {
    both = "\"date\":\"" date "\",\"load\":\"" id "\""
    print "{\"type\":\"delivery\"," both ",\"supplier\":\"Acme\",\"grade\":\"cardboard\",\"kg\":10000}"
    if (moisture) print "{\"type\":\"test\"," both ",\"reading\":{\"moisture\":" moisture ",\"unwanted\":1}}"
  }
  BEGIN {
    load("X", year "-01-01", 17)
    for (n = 0; n < loads; n++) {
      date = sprintf("2027-%02d-%02d", 1 + n / 100000, 1 + n % 100000 / 4000)
      load("L" n, date, n % 2 == 0 ? 0 : (all || n % 4 == 3) ? 17 : 10)
    }
  }'
```

1. **One failed load with a mistyped year slows every later record of its grade.**
   - Input: `year=2072`, so X's ticket and test are dated 2072 for 2027.
   - Right: about the 1.7 s that `year=2027` takes. X reaches no other load, and the report is the
     same. README.md says that a million promptly entered loads take about two seconds, and NOTES.md
     allows any date.
   - Seen: 542 s. It's 3.6 s for 100,000 loads, 21 s for 200,000 and 87 s for 400,000. Overturning X
     didn't help when one other failure had been entered before the retest (22 s for 200,000). With
     one load in ten tested and one test in five failing, a million take 20 s in place of 0.7 s.
2. **A long run of failures with no pass is slow, though every record is prompt.**
   - Input: `all=1`.
   - Right: a few seconds, by the same sentence of README.md. Each load gets just one note.
   - Seen: 171 s, and 15 s for 100,000 loads. With one load in ten tested, a million take 44 s. It
     needs many loads inside the time limit: 100,000 at 40 a day, all failing, take 0.2 s.

### For the owner to decide
NOTES.md gives each of these as a rule, and the program follows it, but each could cost someone money
or mislead them. The price lists' ticket kept the last three as they were. The loads are cardboard
under the example's agreement, and 10,000 kg unless it says otherwise.

- **The part of a fee that a load can't bear is lost, and no report shows it.** With a fee of 45.00,
  a 250 kg load that tests 17/1 is debited 30.00 in all. A load that tests 100/100 pays no fee. The
  ticket says to take off the fee, and gives no floor. This is the open question in NOTES.md.
- **A fee has no start date.** Adding one to an agreement charges all its past failures at the next
  replay, even those that were billed by hand, and changes the amounts of their old notes.
- **A mistyped year is accepted without a word.** A failure that's dated 2072 leaves an earlier load
  of the same day at 1200.00 and not 1140.00, and its appeal is refused. A list whose `date` is in
  2072 puts that date on its loads' later notes too, such as the reversal for a retest of 2027-02-06.
- **A passed retest that's entered late doesn't stop a failure.** A comes on Feb 1, B fails on Feb 2
  and C fails on Feb 8. B's passing retest of Feb 4 is then entered. A still loses 60.00 to C.
- **Loads of one day go by the order of entry.** A ticket that's entered after a failed load of its
  own day is paid in full, and one that's entered after a passed load of its day isn't protected.

## 2027-01-09, at 4cd1bf8

This looks where the review above didn't. The code hasn't changed since, so its findings stand. I
found no wrong amount, lost data or panic. I found one more slow replay, which needs only a small
journal. It still gives the right answer.

### What I tried
- Files: links, folders, pipes, closed input and output, both example files cut at every byte, the
  journal twice over, UTF-16, a report piped back in, and a journal that's replaced or emptied while
  it's being read. Each was read rightly or refused.
- 1,500 random journals with five grades and several downgrades each, compared with themselves and
  not with a model. With one load a day and no passed retest, the order of entry changed no load's
  worth. Overturning a failure left every other load as if that test had never been made. A
  supplier's due was the sum of its loads', and a list's notes came oldest first.
- Totals at the edge of 64 bits, time limits of 0 and 2^56 days, and odd spellings of dates and money.
- A caller that enters 500,000 loads, repeats each record, and asks for statements as it goes.
- A million loads with all four reports, 2,000 suppliers, daily lists, and results or appeals that
  come late or in batches. Most took 2 to 7 s. Some with late records took from 28 s to over 100 s,
  which README.md warns of.

### Bugs
1. **Overturning a run of failures, oldest first, takes over a minute on a month's journal.**
   - Input: a faulty meter fails every test in February, and all the retests pass on March 1. There
     are 300 loads a day, and one in three is tested. Run
     `wastepaper notes example/agreements.json JOURNAL` on the 14,000 lines from this script.

     ```sh
     awk -v days=28 -v newest_first=0 '
       function result(type, n, date, moisture) {
         print "{\"type\":\"" type "\",\"date\":\"" date "\",\"load\":\"L" n "\",\"reading\":{\"moisture\":" moisture ",\"unwanted\":1}}"
       }
       BEGIN {
         loads = days * 300
         for (n = 1; n <= loads; n++) {
           date = sprintf("2027-02-%02d", 1 + (n - 1) / 300)
           print "{\"type\":\"delivery\",\"date\":\"" date "\",\"load\":\"L" n "\",\"supplier\":\"Acme\",\"grade\":\"cardboard\",\"kg\":10000}"
           if (n % 3 == 0) result("test", n, date, 17)
         }
         for (n = 3; n <= loads; n += 3) result("retest", newest_first ? loads + 3 - n : n, "2027-03-01", 10)
       }'
     ```
   - Right: under a second. Each of the 8,400 loads gets one debit note and one reversal. With
     `newest_first=1`, the same retests give the same amounts in 0.2 s, so README.md's warnings on
     late records and on a retest's reach don't account for it. Nor is it bug 2 above, since the
     journal takes 0.1 s without its retests.
   - Seen: 87 s, and every later report has to replay it again. It's 2.8 s for `days=7` and 22 s for
     `days=14`, so twice the loads take eight times as long inside the time limit. Tied readings are
     the worst: random ones from 17 to 21 take 13 s in whole points, and 2 s in tenths. With a limit
     of 90 days, 9,000 loads at 100 a day with five different readings take 35 s.

### For the owner to decide
These too follow NOTES.md, and could cost someone money or mislead them. The loads are as above.

- **A mistyped reading or weight can't be put right by a later record.** If 17 is entered as 1.7, the
  load passes, and both a second test and a retest are refused. So is a second ticket for a load
  that was entered as 100,000 kg. Only editing the journal helps, and that reuses the numbers of
  notes that may have been sent. Correcting one failure to a pass made note 3 into note 1.
- **A ticket that's entered again with a stray space is a new load.** `T1` and `T1 ` are each worth
  1200.00 and can each be paid, and both print as `T1`. In the same way, the references `w` and `w `
  let one payment count twice.
- **An old price list that's entered again undoes its correction.** A list of 130 dated Feb 5 is
  replaced by one of 110 dated Feb 6. Repeating the first line is accepted, and gives a load a rise
  of 200.00. A repeated delivery, test or payment would be refused.
- **Old passes that are entered late relax the testing after a newer failure.** A load fails on
  Feb 20, and three passes of Feb 1 are then entered. Acme is back at `normal`, though it has passed
  nothing since it failed. In date order, it's `tightened`.
- **A slow lab shortens a failure's reach.** A comes on Feb 1, and B on Feb 2. If B's 17/1 is dated
  Feb 15, A loses 60.00. If it's dated Feb 16, A is paid in full, though it came just a day before B.
- **A supplier can retest until it passes.** A load that reads 17, 60, 60 and then 12 is overturned.
  It and the load before it are paid in full, and the two worse readings cost nothing.
