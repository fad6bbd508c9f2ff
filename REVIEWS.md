# Reviews

## 2027-01-09, at 9d5e87b

I found no wrong amount, lost data or panic. I found two ways to make a replay take minutes where
seconds would do. Both need a very large journal, and both still give the right answer.

### What I tried
- 4,000 random journals through the built command, against my own model of NOTES.md and the tickets.
  They had two suppliers, fees, price lists, late tickets and tests, retests, payments, ties, and the
  least and greatest weights, prices and fees. All four reports matched, with some 112,000 notes.
- Odd input: numbers with exponents or too many places, repeated and unknown keys, the years 0000 and
  9999, the largest time limit and payment, control characters in names, a byte-order mark, CR LF, a
  line that's cut short and a record that's entered twice. Each was read rightly or refused.
- The README's program from a project of its own, with a copied ledger and refused records.
- Journals of up to a million loads, with prompt and late results, appeals and mistyped dates.

### Bugs
Both use `wastepaper suppliers example/agreements.json JOURNAL`, with a journal from this script. It
enters a failed load X, and then 4,000 loads a day. Every other one is tested at once, and every other
test fails, or all do with `all=1`.

```sh
awk -v year=2027 -v loads=1000000 -v all=0 '
  function load(id, date, moisture) {
    both = "\"date\":\"" date "\",\"load\":\"" id "\""
    print "{\"type\":\"delivery\"," both ",\"supplier\":\"Acme\",\"grade\":\"cardboard\",\"kg\":10000}"
    if (moisture) print "{\"type\":\"test\"," both ",\"reading\":{\"moisture\":" moisture ",\"unwanted\":1}}"
  }
  BEGIN {
    load("X", year "-01-01", 17)
    for (n = 0; n < loads; n++) {
      date = sprintf("2027-%02d-%02d", 1 + n / 100000, 1 + n % 100000 / 4000)
      load("L" n, date, n % 2 == 0 ? 0 : (all || n % 4 == 3) ? 17 : 10)
    }
  }'
```

1. **One failed load with a mistyped year slows every later record of its grade.**
   - Input: `year=2072`, so X's ticket and test are dated 2072 for 2027.
   - Right: about the 1.7 s that `year=2027` takes. X reaches no other load, and the report is the
     same. README.md says that a million promptly entered loads take about two seconds, and NOTES.md
     allows any date.
   - Seen: 542 s. It's 3.6 s for 100,000 loads, 21 s for 200,000 and 87 s for 400,000. Overturning X
     didn't help when one other failure had been entered before the retest (22 s for 200,000). With
     one load in ten tested and one test in five failing, a million take 20 s in place of 0.7 s.
2. **A long run of failures with no pass is slow, though every record is prompt.**
   - Input: `all=1`.
   - Right: a few seconds, by the same sentence of README.md. Each load gets just one note.
   - Seen: 171 s, and 15 s for 100,000 loads. With one load in ten tested, a million take 44 s. It
     needs many loads inside the time limit: 100,000 at 40 a day, all failing, take 0.2 s.

### For the owner to decide
NOTES.md gives each of these as a rule, and the program follows it, but each could cost someone money
or mislead them. The price lists' ticket kept the last three as they were. The loads are cardboard
under the example's agreement, and 10,000 kg unless it says otherwise.

- **The part of a fee that a load can't bear is lost, and no report shows it.** With a fee of 45.00,
  a 250 kg load that tests 17/1 is debited 30.00 in all. A load that tests 100/100 pays no fee. The
  ticket says to take off the fee, and gives no floor. This is the open question in NOTES.md.
- **A fee has no start date.** Adding one to an agreement charges all its past failures at the next
  replay, even those that were billed by hand, and changes the amounts of their old notes.
- **A mistyped year is accepted without a word.** A failure that's dated 2072 leaves an earlier load
  of the same day at 1200.00 and not 1140.00, and its appeal is refused. A list whose `date` is in
  2072 puts that date on its loads' later notes too, such as the reversal for a retest of 2027-02-06.
- **A passed retest that's entered late doesn't stop a failure.** A comes on Feb 1, B fails on Feb 2
  and C fails on Feb 8. B's passing retest of Feb 4 is then entered. A still loses 60.00 to C.
- **Loads of one day go by the order of entry.** A ticket that's entered after a failed load of its
  own day is paid in full, and one that's entered after a passed load of its day isn't protected.
