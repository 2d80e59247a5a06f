# Reviews

## 2027-01-08, at cffe966: no bug found

### What was tried, on the built program
- The 24 given cases, and README.md's figures for 10,000 households. All match.
- 2,000 random offices (72,000 forecasts), against a separate model written for this review to
  NOTES.md's rules, with `--top`, `--ring`, ties, copies, shuffled rows and extreme tanks, K-factors
  and weather. Every count, cell and order agreed.
- Odd files: other line endings and encodings, stray quotes, repeated columns, a file pasted in twice,
  odd numbers, dates and names, and links. Also bad options, a full disk, and `invent` onto a folder
  that's there. Each was read rightly or refused, except as listed below.
- 300 seeds of `replay --ring`, with no panic. Twenty years of 5,000 homes are reviewed in 17 s, and a
  replay of 1,000,000 takes 226 s and 7.3 GB.

### For the owner to decide
These all follow the written rules, but could hurt a household. Unless it says otherwise, each home has
a 250-gallon tank, opens on 2026-12-01, and has 40 degree days a day (high 30, low 20). Slips arrive
the same day. "Missed" means that it's on no list and isn't rung, with exit 0 and no warning.

The first five weren't among README.md's limits.

1. **Reporting a second run-out can take a home off the list.** It opens with 200 gallons and K 8. It
   reads 0 on 12-21 and gets a partial 50, and then a partial 100 on 01-06. The round of 01-11 learns
   K 4, and has it dry on 01-15. Now add a reading of 0 on 01-06, and it's missed: the days that it
   stood dry look like thrift, so it's back to K 8. Rule 11 only compares with no readings at all.
   Should a span that ends in a run-out be able to undo a faster rate?
2. **One high reading cancels a low one.** It opens with 250 and K 8, and reads 20 on 12-20. The round
   of 12-21 has it dry that day. Add a reading of 200 on 12-21, with no delivery, and it's missed.
   The 180 gallons from nowhere aren't noted as `unexplained oil`.
3. **A row can still be lost between two ditto marks, if it's also a cell short.** Add this readings.csv
   to example/, and review 2027-01-04. The Farahs' row is taken for part of a note, so they aren't on
   the review list, though their reading has them dry on 01-07. A short row alone is refused.

       household,date,gallons,by,note
       H1,2027-01-04,62.5,Pat,"
       H6,2027-01-04,31.2,"

4. **An opening gauge that's read after that day's delivery counts the oil twice.** It has 10 gallons,
   gets a partial 100 on 12-01, and is entered as opening with 110 and K 5. The round of 12-09 misses
   it, though it's dry on 12-14.
5. **An absence whose last day is mistyped goes on for good.** It opens with 70 and K 5, and gets
   partials of 150 on 12-05, 100 on 12-20 and 125 on 01-04. Away from 12-02 to 2026-12-09, it's listed
   on 01-20 with 61 gallons. With 2062-12-09 it has 143, and is only rung.
6. **A gauge read after a delivery, and dated that day.** It opens with 140 and K 5, gets a partial 100
   on 12-11, and then reads 105. The round of 12-18 misses it, though it's dry on 12-24.
7. **A slip that's still out, or misdated.** It opens with 250 and K 5, and is filled with 160 on 12-21,
   01-10 and 01-30. The round of 02-25 has it dry on 03-02. It's missed if the second slip is out, or
   was "received" in 2072.
8. **A reading that's misdated, or never read.** Date the low reading in 2 as 2062, and the home is
   missed. Readings are also left out without a word if their file is named Readings.csv, or is a link
   to a missing file in the folder.
9. **A copy with a mistyped digit counts twice.** It opens with 90 and K 5, and slip S101 is a partial
   100 on 12-11. The round of 12-18 has it dry on 12-24. With a copy numbered S1O1 (a letter O) or
   S１０１ (wide digits), it's missed.
10. **A wrong first K-factor stands until a fill or a reading.** It opens with 200 and K 10, but burns
    at K 5. The round of 12-21 misses it, though it's dry on 12-25.
11. **A dry spell that a partial delivery ends looks like thrift.** It opens with 200 and K 5, and gets
    a partial 100 on 01-10 and a fill of 158 on 01-11. On 02-06 it has 117 gallons, and is only rung.
    With the run-out entered, it has 42 and is dry on 02-11.
12. **`--top N` can show far more than N,** which is NOTES.md's open question. The default winter with
    150 homes gives "55 of 87" for `--top 20` on 2027-01-25.
