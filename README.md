# Before the Oil Runs Out

This program helps a heating assistance office to get oil to households before their tanks are empty.
It estimates each tank from the weather and past deliveries, in two ways, and prints the households
that a person should look at before the trucks go out on a delivery round.

- **The old version** is the office's C module, in legacy/. It takes every delivery for a fill, made on
  the day that its slip arrived, and lists a household at a quarter of a tank. It's given no readings.
- **The new version** keeps that module's totals of degree days, a measure of accumulated cold. It
  allows for partial fills, late slips, absences and gauge readings, and looks ahead to the next round.

NOTES.md has the exact rules.

## Reviewing a round
Build the program, which needs a C compiler, and review the office in example/. The next round is
taken to be a week later, unless you give its date with `--next`.

    stet build
    tmp/main review example --on 2027-01-11

It prints this report.

    Round of 2027-01-11, with the next on 2027-01-18
    Of 6 households, the old version lists 3, the new 5, and both 3.

    Review list, most urgent first: 4
    Household    Old gal     K  Dry on      List  New gal     K  Dry on      List  Left waiting  Notes
    H5 Eaton           0  4.50  2027-01-11  yes         0  4.50  2027-01-11  yes
    H1 Ames          149  4.88  -           no         16  5.00  2027-01-12  yes   by OLD        partial fill
    H3 Cyr            46  5.00  2027-01-15  yes        90  5.00  -           yes                 absence
    H2 Baptiste      217  3.89  -           no         57  3.96  2027-01-15  yes   by OLD        late slip

    On both delivery lists, and expected to last: 1
    Household  Old gal     K  Dry on  List  New gal     K  Dry on  List  Left waiting  Notes
    H6 Farah        59  8.00  -       yes        58  8.00  -       yes

The *review list* has every household that either version expects to run dry before the next round,
that only one version would deliver to, or that has unexplained oil. The earliest dry date comes first,
and then the lowest level. A household that opens after the round is named below, and not forecast.

Each version has four columns, and the old version's come first.

| Column | Meaning |
|-|-|
| Old gal, New gal | This is the oil thought to be in the tank on the round's day, in whole gallons. |
| K | A gallon lasts this many degree days, so a lower K is a faster burn. |
| Dry on | The tank is expected to be empty on this day. A dash means that it lasts until the next round. |
| List | This says whether that version puts the household on its delivery list. |
| Left waiting | If either version gives a dry date, this names any version that doesn't list the household. |

The first four notes suggest why the versions differ. They go back to the home's last fill but one.

| Note | Meaning |
|-|-|
| partial fill | A delivery didn't fill the tank. |
| late slip | A slip took more than a day to arrive. |
| absence | The household was away. |
| reading | The gauge was read. |
| unexplained oil | The new version gives no dry date, but would without the home's readings, or without just the latest day's. Gauges stick, so look for a missing slip, or have the tank checked. |

### Your own records
Put these CSV files in a folder, and name it in place of example. Only readings.csv may be left out.

| File | Columns | What to enter |
|-|-|-|
| households.csv | id, name, tank_gallons, opened, opening_gallons, k_factor | Give what the tank holds when full, the date and gallons of a first gauge reading, and a first guess at K. |
| weather.csv | date, high, low | Give °F for every day from the first opening to the eve of the next round, with the forecast for days to come. |
| slips.csv | number, household, delivered, received, gallons, fill | `fill` is `full` or `partial`. |
| absences.csv | household, first_day, last_day | It may have just its headings. |
| readings.csv | household, date, gallons | Give the level that morning, before any delivery. A run-out is 0. |

One bad row refuses the whole run. The exit code is 1 for invalid records, 2 for a bad option or a file
that can't be read, and 3 if the output can't be written.

### Ringing for gauge readings
`--ring` ends the report with the households that the new version doesn't list, but that would be dry
by the next round if they'd burned half as much again since their level was last known.

    cp -r example tmp/office
    tmp/main review tmp/office --on 2027-01-04 --ring

Here that's one household.

    Ring for a reading: 1
    Household  New gal  Last known
    H6 Farah        92  2026-12-14

The Farahs say that their gauge shows an eighth. Put that in tmp/office/readings.csv.

    household,date,gallons
    H6,2027-01-04,31.2

Now `tmp/main review tmp/office --on 2027-01-04` expects them to be dry in three days.

    Round of 2027-01-04, with the next on 2027-01-11
    Of 6 households, the old version lists 2, the new 5, and both 2.

    Review list, most urgent first: 5
    Household    Old gal     K  Dry on      List  New gal     K  Dry on      List  Left waiting  Notes
    H2 Baptiste        0  4.00  2027-01-04  yes         0  4.00  2027-01-04  yes
    H5 Eaton           0  4.50  2027-01-04  yes         0  4.50  2027-01-04  yes
    H6 Farah          93  8.00  -           no         31  4.64  2027-01-07  yes   by OLD        reading
    H1 Ames          206  4.88  -           no         71  5.00  -           yes                 partial fill
    H4 Dang           84  6.00  -           no         84  6.00  -           yes

    On both delivery lists, and expected to last: none

### A shorter list for a busy morning
`--top N` drops households from the end of the review list until N are left, where N is from 1 to
1,000,000. The rest of the report stays whole. `tmp/main review example --on 2027-01-04 --top 3` prints
this.

    Round of 2027-01-04, with the next on 2027-01-11
    Of 6 households, the old version lists 2, the new 4, and both 2.

    Review list, most urgent first: 3 of 4
    Household    Old gal     K  Dry on      List  New gal     K  Dry on      List  Left waiting  Notes
    H2 Baptiste        0  4.00  2027-01-04  yes         0  4.00  2027-01-04  yes
    H5 Eaton           0  4.50  2027-01-04  yes         0  4.50  2027-01-04  yes
    H1 Ames          206  4.88  -           no         71  5.00  -           yes                 partial fill

    On both delivery lists, and expected to last: none

A household with a dry date or unexplained oil counts toward N but is never dropped, so the list can
stay longer. Here `--top 1` still shows Baptiste and Eaton, under this heading.

    Review list, most urgent first: 2 of 4

## Replaying an invented winter
`tmp/main replay` runs an invented winter through both versions, and shows whom each leaves off its
list though the invented tank would run dry. It ends like this.

    A household needed oil before the next round 40 times.
    The old version missed 23, with 82 on its lists in all.
    The new version missed 0, with 206 on its lists in all.

`tmp/main replay --ring` rings for readings before each round, and ends like this.

    The new version missed 0, with 191 on its lists in all.
    The office made 58 calls.

`--seed` and `--households` choose another winter, and `tmp/main invent tmp/winter` saves one's records.
With 10,000 households, the new version misses 536 of 24,554 needs, and hardly any of those are on the
review list. Mostly, no record shows that the home has begun to burn more. Ringing cuts that to 18, for
24,255 calls, but a real office should expect to gain less, since gauges stick and not everyone answers.

## Limits, and what to do about them
The limits in the first three groups can leave a nearly dry home off every list, with no warning. A
*span* is the time between two known levels, over which the new version learns a home's burn rate.

### Take care as you enter records
- A gauge that's read after that day's delivery counts the oil twice, so date the reading the next day.
- An opening gauge that's read after that day's delivery counts the oil twice too. Take that
  delivery's gallons off `opening_gallons`.
- A slip that says `full` is believed, even against that morning's reading. If in doubt, enter `partial`.
- Days without oil look like thrift, unless a reading is exactly 0 or a fill finds the tank nearly
  empty. A partial delivery that ends a dry spell hides it, so enter every run-out as 0.
- An absence that nobody entered looks like thrift too, so enter every one.
- A copy of a slip counts twice if a digit of its number is mistyped, or if it's renumbered and its date
  or gallons differ too. Type each number as it's printed.
- Ids that differ only in how an accent is encoded are two households. Use plain letters and digits.
- A readings file under any other name, such as Readings.csv, is left out without a word. Name it
  exactly readings.csv.

### Check the files before each round
- If a fill's slip is still out when the next fill's is in, the home can seem to burn less than it does,
  until the slip is entered. Ask the suppliers for it, or have the gauge read.
- A slip or a reading that's misdated after the round, such as 2072 for 2027, is left out. Sort the slips
  by `received` and the readings by `date`, and correct any that are in the future.
- An absence with a mistyped last year goes on for good. Sort the absences by `last_day`.
- A short row can be lost between two stray quotes, if other text follows the first. Search for quotes,
  and never use them as ditto marks.

### Have the gauge read, and judge it yourself
- A wrong first K stands in a home that only gets partial deliveries. Enter a reading every few weeks,
  or arrange a fill.
- A reading under 600 degree days from the opening doesn't speed the rate. If it's far lower than
  expected, lower the home's `k_factor`, or read the gauge again soon.
- Oil for hot water isn't counted in warm weather, so read those homes' gauges through the summer.
- A top-up is a small partial delivery soon after the level was known. If it wouldn't have fit, the tank
  is taken to be nine tenths full, which is too much if that level was wrong or the tank leaks.
- A wrong gauge can still slow the learned rate over a long span, and so can up to six days away.
- A second high reading, on a later day, cancels a low one, unless the home would run dry with no
  readings at all. A backdated reading can also take a home off the review list.

### Expect some homes to be listed too soon
- A span can't slow the rate if it's short, if the tank may have stood dry in it, or if it has seven or
  more days away. Readings alone never make it slower than the first guess. If a home really is
  thrifty, raise its `k_factor`.
- A span in which the tank may have stood dry can't undo a faster rate from earlier readings, even if
  the gauge stuck low. One low reading that was wrong can also cause `unexplained oil`. Correct it.
- A larger or later partial delivery that wouldn't have fit is taken to be all the oil in the tank,
  which can be far too little. Enter a reading.

### Mend the file if good records are refused
- Two slips with the same household, date, gallons and digits are refused. If they're one delivery, give
  them one number, and if they're really two, change a digit in one.
- A quoted cell of several lines is refused if it begins with a comma or a line break. Delete that.
- A heading of several lines can be refused for its commas. Put it on one line.

## What's proved
The numbers are those of NOTES.md's rules. A *fill* is a delivery whose slip says `full`, a *known level*
is the opening, a fill or a reading, and the *starting rate* is the one that `k_factor` gives.

The proofs are about estimates and not real tanks, so the limits above still apply. They cover the runs
that finish, and don't rule out a crash. Levels and rates here are the new version's.

- **A partial delivery isn't a full tank (1).** The level stays below full until a fill, or a later
  reading of a full tank. A top-up that wouldn't have fit leaves nine tenths of the tank.
- **A slip counts once (2).** Every row that's read is filed with its own household, no number is filed
  twice, and a copy keeps the earliest arrival. No accepted household has two slips with the same date,
  gallons and digits. The new version counts each on its delivery date, however late it came, and the
  old one is given each once, in order of arrival.
- **Nobody who's expected to run dry is left off the review list (3).** Every household that's read, and
  has opened, gets both forecasts. It's on the list if either gives a dry date, if only one lists it, or
  if the new version would give a dry date without its readings, or without just the latest day's.
- **The dry dates follow from the estimates (3 and 4).** The new version's is the round's first day that
  ends with an empty tank, and it lists every household that has one. It only expects a home to last if
  the oil covers all the round's cold. The old version gives one just when the C module says that this
  cold will empty the tank.
- **No oil is made up (5).** A level is never more than the tank holds, nor more than what's left of the
  last known level plus the oil delivered since. Oil from before a reading's day is never added to it.
- **Both versions use the C module's weather totals (6).** The new version takes 10 degree days off each
  past day away.
- **The rate is learned cautiously (7).** It's the fastest from the spans that NOTES.md describes, and
  never below half the starting rate. A home that's never filled or read keeps that rate. It's no slower
  than that if the fill span is short, has seven days away, or may have stood dry.
- **Readings don't slow the rate (8).** It's never slower than with all of them left out, and entering a
  run-out after the last known level never slows it. Any other new reading can undo a faster rate. No
  reading that's read from the file is dropped, except for a lower one of the same home and day, and a
  round uses just those dated on or before it.
- **The printed list is complete (3 and 9).** `review` prints its whole report or exits with an error, and
  each household on the list has a row with its id and name. `--top` drops only those that it may, from
  the end. The rest keep their order and forecasts, and the heading has both true counts.

## What's only tested
- **Reading the files** is tested, and so is refusing bad ones. That includes telling whether two
  spellings are one number, picking out its digits, giving each day its weather and each home its
  absences, and using no reading that isn't in the file.
- **The C module** has no proofs. Every call checks that its totals never fall, that a level fits its
  tank, and that a tank it finds empty is past the point at which it empties.
- **Each version's whole forecast** is tested against a plain model, and so is whom to ring. That's the
  main check of the C's arithmetic, the order of slips that arrive on one day, the old version's exact
  dry date, the K that's shown, and whom the new version lists besides the dry. The proofs alone would
  let it list everyone.
- **The report's other cells, notes, layout and order of urgency** are tested, and so is that `--top`
  leaves those cells and the rest of the report alone.
- **The invented winter and the replay** are tested. Tests also keep the output that's quoted above the
  same as the program's.
