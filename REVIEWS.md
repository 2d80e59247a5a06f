# Reviews

## 2027-01-08, at cffe966: no bug found

### What was tried, on the built program
- The 24 given cases, and README.md's figures for 10,000 households. All match.
- 2,000 random offices (72,000 forecasts), against a separate model written for this review to
  NOTES.md's rules, with `--top`, `--ring`, ties, copies, shuffled rows and extreme tanks, K-factors
  and weather. Every count, cell and order agreed.
- Odd files: other line endings and encodings, stray quotes, repeated columns, a file pasted in twice,
  odd numbers, dates and names, and links. Also bad options, a full disk, and `invent` onto a folder
  that's there. Each was read rightly or refused, except as listed below.
- 300 seeds of `replay --ring`, with no panic. Twenty years of 5,000 homes are reviewed in 17 s, and a
  replay of 1,000,000 takes 226 s and 7.3 GB.

### For the owner to decide
These all follow the written rules, but could hurt a household. Unless it says otherwise, each home has
a 250-gallon tank, opens on 2026-12-01, and has 40 degree days a day (high 30, low 20). Slips arrive
the same day. "Missed" means that it's on no list and isn't rung, with exit 0 and no warning.

The first five weren't among README.md's limits.

1. **Reporting a second run-out can take a home off the list.** It opens with 200 gallons and K 8. It
   reads 0 on 12-21 and gets a partial 50, and then a partial 100 on 01-06. The round of 01-11 learns
   K 4, and has it dry on 01-15. Now add a reading of 0 on 01-06, and it's missed: the days that it
   stood dry look like thrift, so it's back to K 8. Rule 11 only compares with no readings at all.
   Should a span that ends in a run-out be able to undo a faster rate?
2. **One high reading cancels a low one.** It opens with 250 and K 8, and reads 20 on 12-20. The round
   of 12-21 has it dry that day. Add a reading of 200 on 12-21, with no delivery, and it's missed.
   The 180 gallons from nowhere aren't noted as `unexplained oil`.
3. **A row can still be lost between two ditto marks, if it's also a cell short.** Add this readings.csv
   to example/, and review 2027-01-04. The Farahs' row is taken for part of a note, so they aren't on
   the review list, though their reading has them dry on 01-07. A short row alone is refused.

       household,date,gallons,by,note
       H1,2027-01-04,62.5,Pat,"
       H6,2027-01-04,31.2,"

4. **An opening gauge that's read after that day's delivery counts the oil twice.** It has 10 gallons,
   gets a partial 100 on 12-01, and is entered as opening with 110 and K 5. The round of 12-09 misses
   it, though it's dry on 12-14.
5. **An absence whose last day is mistyped goes on for good.** It opens with 70 and K 5, and gets
   partials of 150 on 12-05, 100 on 12-20 and 125 on 01-04. Away from 12-02 to 2026-12-09, it's listed
   on 01-20 with 61 gallons. With 2062-12-09 it has 143, and is only rung.
6. **A gauge read after a delivery, and dated that day.** It opens with 140 and K 5, gets a partial 100
   on 12-11, and then reads 105. The round of 12-18 misses it, though it's dry on 12-24.
7. **A slip that's still out, or misdated.** It opens with 250 and K 5, and is filled with 160 on 12-21,
   01-10 and 01-30. The round of 02-25 has it dry on 03-02. It's missed if the second slip is out, or
   was "received" in 2072.
8. **A reading that's misdated, or never read.** Date the low reading in 2 as 2062, and the home is
   missed. Readings are also left out without a word if their file is named Readings.csv, or is a link
   to a missing file in the folder.
9. **A copy with a mistyped digit counts twice.** It opens with 90 and K 5, and slip S101 is a partial
   100 on 12-11. The round of 12-18 has it dry on 12-24. With a copy numbered S1O1 (a letter O) or
   S１０１ (wide digits), it's missed.
10. **A wrong first K-factor stands until a fill or a reading.** It opens with 200 and K 10, but burns
    at K 5. The round of 12-21 misses it, though it's dry on 12-25.
11. **A dry spell that a partial delivery ends looks like thrift.** It opens with 200 and K 5, and gets
    a partial 100 on 01-10 and a fill of 158 on 01-11. On 02-06 it has 117 gallons, and is only rung.
    With the run-out entered, it has 42 and is dry on 02-11.
12. **`--top N` can show far more than N,** which is NOTES.md's open question. The default winter with
    150 homes gives "55 of 87" for `--top 20` on 2027-01-25.

## 2027-01-08, at 64310f7: three small bugs

This review looked where the one above didn't. Homes, weather and "missed" are as described there.

### What was tried, on the built program
- Each file of example/, and a readings.csv, cut short at every byte. A cut is refused, unless it's at
  the end of a row or inside a row's last number. Those two are read as they stand.
- Two oddities at once: stray quotes with each line ending, with inch marks and with quoted notes, and
  notes of several lines in rows and in headings. Also control characters and wide letters in names,
  and the years 1 and 9999.
- One office's folder inside another's, a linked folder, odd paths, and slips.csv replaced during a
  run. Two `invent`s at once, one killed while saving, and the C module's process killed in a replay.
  None left a part of a folder or of a report.
- 440 rounds of 20 winters. `replay` agrees with `invent` and then `review`, and no round's report
  changes when later slips and weather are taken away.
- A million homes take 15 s to invent, and 54 s to review with `--top` and `--ring`. Twenty years of
  daily readings for 300 homes take 2 s, and of weekend absences 13 s.

### Bugs, worst first
1. **The old version posts slip S100 before S99, and can lose its dry date.** H1 opens with 250 and K 5,
   and has these slips. Review 2027-01-18.

       number,household,delivered,received,gallons,fill
       S99,H1,2026-12-21,2026-12-21,140,partial
       S100,H1,2026-12-21,2026-12-21,20,full

   - *Right:* NOTES.md posts them "in order of delivery, and then of number", and learns only from the
     first. A test's title says "the lowest number". So the old version should show 41 gallons and
     K 5.36, list H1, and have it dry on 01-23. It does if the slips are numbered S101 and S102.
   - *Seen:* 100 gallons, K 7.50, no dry date, not listed, and left waiting "by OLD". It's the same
     with 999 and 1000. The new version's forecast doesn't change.
   - It can keep a home off the printed list. Have H1 away from 12-22 to 01-17, add a home that opens
     on 01-17 with 20 and K 5, and give `--top 1`. H1 is dropped, though with S101 and S102 it stays.
2. **Two households whose ids look exactly alike are both accepted.** Give households.csv two rows for
   `Côté`, each opening with 90 and K 5. One has U+00F4 and U+00E9, and the other has plain letters with
   U+0302 and U+0301 after them, as pasted text can. File a partial 100 on 12-11 under the first, and
   review 2026-12-14.
   - *Right:* exit 1, "is listed twice". NOTES.md refuses ids that "differ only in what can't be seen".
     Its list of such things doesn't name accents, but these two spellings do count as one slip number.
   - *Seen:* exit 0, and "Of 2 households". The review list has `Côté` twice, once dry that day and
     once with 86 gallons.
3. **A heading of two lines can refuse good records.** Use this as example/'s absences.csv, and review
   2027-01-04.

       household,first_day,last_day,phone,"Contact
       (name, town, relation)"
       H3,2026-12-18,2027-01-08,,

   - *Right:* the usual report. NOTES.md ignores other columns, and allows a quoted cell of several
     lines unless two lines "each have a whole row's commas". A row here has four, and the second line
     has two. The same cell is accepted in H3's row.
   - *Seen:* exit 1, "absences.csv: line 1: a quote here seems to run on into the rows below".

### For the owner to decide
These follow the written rules, and aren't among README.md's limits. In 13 to 15, every record is true.

13. **A long absence with the heat turned well down halves the rate.** It opens with 250 and K 5, and is
    away from 12-01 to 01-29 with the house at 40 °F. It's filled with 180 on 01-30, and the new version
    learns K 10. The round of 02-25 misses it, though it has 42 gallons and is dry on 03-02. Should a
    span with an absence in it be able to slow the rate?
14. **A reading that shows a far faster burn is no warning, if it's under 600 degree days from the
    opening.** It opens with 250 and K 8, and reads 82 on 12-15, where 180 were expected. That day's
    round misses it, though at that pace it's dry on 12-21. Read a day later, at 70, it's listed.
15. **Oil for hot water isn't counted in warm weather, even if readings show it.** It opens on 2027-06-01
    with 100 and K 5, and every day has a high of 80 and a low of 60. It reads 70 on 07-01 and 39 on
    08-01. The round of 09-06 misses it, though at that pace it's dry on 09-08.
16. **A slip that says `full` is believed, even if that morning's reading rules it out.** It opens with
    100 and K 5. On 12-14 it reads 0, and gets 100 gallons on a slip that's wrongly marked `full`. The
    round of 12-21 misses it, though it's dry on 12-26. The 150 gallons from nowhere aren't noted as
    `unexplained oil`.
