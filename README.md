# Before the Oil Runs Out

`oil` estimates what's left in households' heating oil tanks in two ways, and compares whom each
would put on the next delivery list.

- **The old version** is the C module in legacy/. It takes every delivery for a fill, posts a slip
  on the day that it arrives, and lists a household at a quarter of a tank.
- **The new version** keeps that module's degree-day totals, and replaces its learning and urgency.
  It allows for partial fills, late slips and absences, takes gauge readings, and looks ahead to the
  next round. NOTES.md has its rules.

## Running it
`stet build` needs a C compiler. It writes the command as tmp/main, with tmp/main.foreign beside it.

    tmp/main replay                           # an invented winter, and whom each version leaves waiting
    tmp/main replay --seed 3 --households 60  # another winter
    tmp/main invent tmp/winter                # save a winter's records in a new folder
    tmp/main review tmp/winter --on 2027-01-25 --next 2027-02-04
    tmp/main review example --on 2027-01-11

The last prints this. K is the degree days that a gallon lasts.

    Round of 2027-01-11, with the next on 2027-01-18
    Of 6 households, the old version lists 3, the new 5, and both 3.

    Review list, most urgent first: 4
    Household    Old gal     K  Dry on      List  New gal     K  Dry on      List  Left waiting  Notes
    H5 Eaton           0  4.50  2027-01-11  yes         0  4.50  2027-01-11  yes
    H1 Ames          149  4.88  -           no         16  5.00  2027-01-12  yes   by OLD        partial fill
    H3 Cyr            46  5.00  2027-01-15  yes        90  5.00  -           yes                 absence
    H2 Baptiste      217  3.89  -           no         57  3.96  2027-01-15  yes   by OLD        late slip

    On both delivery lists, and expected to last: 1
    Household  Old gal     K  Dry on  List  New gal     K  Dry on  List  Left waiting  Notes
    H6 Farah        59  8.00  -       yes        58  8.00  -       yes

The default winter's replay ends like this.

    A household needed oil before the next round 40 times.
    The old version missed 23, with 82 on its lists in all.
    The new version missed 0, with 206 on its lists in all.

With 10,000 households the new one misses about 1 need in 46, and hardly any of those are on the
review list. That's mostly because no record shows that a home has begun to burn more, until its
next fill. Ringing for gauge readings finds most of them.

## A shorter list for a busy morning
`review --top N` drops the least urgent households from the review list, to bring it down toward N,
which is from 1 to 1,000,000.

    tmp/main review example --on 2027-01-04 --top 3

If any are dropped, the heading says how many are shown, and how many the whole list has. The rest of
the report stays whole.

    Round of 2027-01-04, with the next on 2027-01-11
    Of 6 households, the old version lists 2, the new 4, and both 2.

    Review list, most urgent first: 3 of 4
    Household    Old gal     K  Dry on      List  New gal     K  Dry on      List  Left waiting  Notes
    H2 Baptiste        0  4.00  2027-01-04  yes         0  4.00  2027-01-04  yes
    H5 Eaton           0  4.50  2027-01-04  yes         0  4.50  2027-01-04  yes
    H1 Ames          206  4.88  -           no         71  5.00  -           yes                 partial fill

    On both delivery lists, and expected to last: none

**The list can stay longer than N.** A household is never dropped if either version gives it a dry
date, or if it's noted `unexplained oil`. Those count toward N, and any places that are left go to the
most urgent of the others. So here `--top 1` still shows Baptiste and Eaton, under this heading.

    Review list, most urgent first: 2 of 4

## A round, from ringing to review
First ask whom to ring.

    cp -r example tmp/office
    tmp/main review tmp/office --on 2027-01-04 --ring

The report ends with the households that the new version doesn't list, but that would be dry by the
next round if they'd burned half as much again since their level was last known. Nobody is rung whose
level is known from that day.

    Ring for a reading: 1
    Household  New gal  Last known
    H6 Farah        92  2026-12-14

The Farahs say that their gauge shows an eighth. Put that in tmp/office/readings.csv.

    household,date,gallons
    H6,2027-01-04,31.2

Now `tmp/main review tmp/office --on 2027-01-04` expects them to be dry in three days.

    Round of 2027-01-04, with the next on 2027-01-11
    Of 6 households, the old version lists 2, the new 5, and both 2.

    Review list, most urgent first: 5
    Household    Old gal     K  Dry on      List  New gal     K  Dry on      List  Left waiting  Notes
    H2 Baptiste        0  4.00  2027-01-04  yes         0  4.00  2027-01-04  yes
    H5 Eaton           0  4.50  2027-01-04  yes         0  4.50  2027-01-04  yes
    H6 Farah          93  8.00  -           no         31  4.64  2027-01-07  yes   by OLD        reading
    H1 Ames          206  4.88  -           no         71  5.00  -           yes                 partial fill
    H4 Dang           84  6.00  -           no         84  6.00  -           yes

    On both delivery lists, and expected to last: none

Gauges stick. So a household that would have a dry date but for its readings, or but for the latest
one, stays on the review list, noted `unexplained oil`. It may be on no delivery list, so look for a
missing slip, or have the tank checked.

### What ringing gains
`tmp/main replay --ring` makes those calls before each round, and gets the true level to the nearest
eighth of the tank. The default winter then ends like this.

    The new version missed 0, with 191 on its lists in all.
    The office made 58 calls.

With `--households 10000`, oil is needed 24,554 times. The invented gauges never stick, and everyone
answers, so a real office should expect to gain less than this.

| The new version | Missed | On its lists in all | Calls |
|-|-:|-:|-:|
| Without `--ring` | 536 | 97,414 | 0 |
| With it | 18 | 94,879 | 24,255 |

## The records
A folder has four CSV files, as in example/, and may have readings.csv too.

| File | Columns | |
|-|-|-|
| households.csv | id, name, tank_gallons, opened, opening_gallons, k_factor | What the tank holds when full, a gauge reading with its date, and a first guess at K |
| weather.csv | date, high, low | In °F, for every day from the first opening to the eve of the next round. Enter the forecast for days to come |
| slips.csv | number, household, delivered, received, gallons, fill | `fill` is `full` or `partial` |
| absences.csv | household, first_day, last_day | It may have just its header |
| readings.csv | household, date, gallons | The level that morning, before any delivery. A run-out is 0 |

The exit code is 1 for invalid records, 2 for a bad option or a file that can't be read, and 3 if
the output can't be written.

## Limits
**A gauge read after a delivery must be dated the next day.** A reading is taken to come before its
day's deliveries, so that oil would otherwise be added on top of it.

The records can't settle these three, and the report gives no warning of them. Each can leave a home
that's nearly dry off both lists.

- **A fill whose slip is still out.** Once the next fill's slip is in, the missing oil can make the
  home seem to burn less than it does. Ask the suppliers for outstanding slips before each round, and
  have the gauge read if one can't be had. The estimate mends itself when the slip is entered.
- **A wrong K-factor in a home that only gets partial deliveries.** Nothing is learned without a fill
  or a reading, so the first guess stands. Enter a reading for that home every few weeks, or arrange a
  fill. Readings never make its rate slower than the first guess, so correct its `k_factor` if it
  burns less.
- **A slip misdated after the round,** such as 2072 for 2027. It's left out, as if it were still out,
  since a past round has to be reviewed without later slips. Before each round, sort slips.csv by
  `received`, and correct any date that's in the future. Do the same with the dates in readings.csv.

These eight are cautious rules that can still be wrong. NOTES.md has their exact terms.

1. **A short span can't slow the rate,** since the opening gauge may have read low. A home that really
   is thrifty is listed too soon, and a wrong gauge can still slow the rate over a longer span.
2. **Nor can a span in which a fill found the tank nearly empty,** since it may have stood dry. It may
   not have, and a dry spell is missed if a partial delivery on an earlier day than the fill ended it.
3. **A top-up that wouldn't have fit leaves the tank nine tenths full.** That's too much if the last
   known level was wrong, or the tank leaks. A larger or later delivery can show far too little.
4. **Two slips with the same household, date, gallons and digits are refused.** If they're one
   delivery, give them one number, and if they're really two, change a digit in one. A copy still
   counts twice if a digit of its number was mistyped, or if it's renumbered and its date or gallons
   differ too.
5. **A span in which the tank may have stood dry can't undo what earlier readings showed.** The fastest
   rate is kept, even if it came from a gauge that stuck low. Days without oil still look like thrift
   if no reading is exactly 0, and no fill finds the tank nearly empty. So enter every run-out as 0.
6. **A span with seven or more days away can't slow the rate,** since the heat may have been turned well
   down. A home that really is thrifty is listed too soon. Six days away can still slow it, and so can
   an absence that nobody entered.
7. **A home's latest reading can't, by itself, take a dry date off the review list.** The home is noted
   `unexplained oil`, even if it was an earlier, low reading that was wrong. A second high reading, on a
   later day, is believed, unless the home would also run dry with no readings at all.
8. **A quoted cell of several lines is refused if it begins with a comma or a line break,** as it does
   between ditto marks. If it's a real note, delete that comma or break. A short row can still be lost
   between two stray quotes, if other text follows the first.

## What's proved
The numbers are those of the rules in NOTES.md. Three gaps apply to all of them.

- **The proofs are about estimates, and not real tanks.** If a record is wrong or the learned rate is
  too slow, a household can run dry without being on any list. The limits above are such cases.
- **Reading the records is mostly only tested.** That includes turning the files into rows, giving
  each day its weather and each home its absences, and using no reading that isn't in the file.
- **The proofs are about runs that finish.** They don't rule out a crash.

Below, a *fill* is a delivery whose slip says `full`. A *known level* is the opening, a fill or a
reading. The *starting rate* is the burn rate that a household's `k_factor` gives.

**Partial deliveries (1), in the new version.** After a partial delivery, the forecast level is
below full until there's a fill, or a later reading shows a full tank.

**Learning the rate (1 and 7), in the new version.**
- Fills teach a rate over a span that ends at the last fill. It begins at the latest fill that's at
  least 1,500 degree days earlier, or else at the opening. All the oil delivered in that span counts,
  and none from after it.
- That rate is never slower than the starting one if the span is under 1,500 degree days, if it has
  seven or more days away before its last day, or if the tank may have stood dry in it. The signs of
  that are a reading of 0, or a day with a fill and at least nine tenths of a tank delivered. Neither
  counts on the day of the fill that begins the span. Where the rate would be slower, it's exactly the
  starting one.
- A home that's never filled or read keeps its starting rate, and no rate is below half of that.

**Readings (3, 5 and 8).**
- No row that's read from readings.csv is dropped, except for a lower reading of that home and day. A
  round uses just those dated on or before it.
- A household is on the review list if the new version would give it a dry date with all its readings
  left out, or with just those of the latest reading day that the round knows. The old version is
  given only the opening and the slips.
- The learned rate is the fastest of the one from the fills, and those from the gauge spans that
  NOTES.md describes. It's never slower than it would be with all the readings left out.
- Entering a run-out on a later day than the last known level never slows the learned rate.
- If the last known level is a reading, the forecast level is at most what's left of it, plus the oil
  delivered on its day or since. Earlier oil is never added, however late its slip came.

Nothing more is promised about adding readings. **One that's above 0, or backdated, can undo a faster
rate. A backdated one, or two new ones, can take a household off the review list.**

**Top-ups (1 and 5).** A top-up is a day's partial deliveries of at most a fifth of the tank, under 300 degree
days after a known level. If it wouldn't have fit, it leaves nine tenths of the tank, rounded down.
Like any partial delivery, it leaves the tank below full, and adds no more than its own oil.

**Slips (2).**
- Every row that's read from slips.csv is filed with its own household, under its own number. No
  number is filed twice, or with two households, and a copy keeps the earliest arrival.
- In records that are accepted, no household has two slips with the same date, gallons and digits.
- In the new version, each slip that has arrived counts once, on its delivery date, and the forecast
  is the same however late it came. The old version is given each one once, in order of arrival.

Telling whether two spellings are one number, picking out a number's digits, and the order of slips
that arrive on one day are only tested.

**Running dry (3 and 4).**
- The new version's dry date is the first day, from this round to the eve of the next, that ends with
  its estimate at 0. It only expects a household to last if its oil covers all the cold of those days,
  at the learned rate. It lists every household that it expects to run dry, or thinks is dry already.
- The old version gives a dry date just when the C module says that those days' cold will empty the
  tank. Which day it names is only tested.
- Every household that's read from households.csv, and has opened, gets a forecast from each version
  for the round that was asked for. It's on the review list if either version gives it a dry date, or
  only one lists it.

**The printed list, and `--top` (3 and 9).**
- `review` prints the whole report, or exits with an error. Each household on the review list has a
  row that begins with its id and name, unless `--top` drops it.
- `--top N` never drops a household with a dry date or unexplained oil. It drops others from the end
  of the list, until N are left or there's no other to drop. The rest keep their order and forecasts.
- If any are dropped, the heading has both true counts. Otherwise the list is as it is without `--top`.

The other cells of each row, their layout, and that the most urgent come first are only tested. So is
that `--top` leaves those cells and the rest of the report alone.

**No oil that isn't on record (5), in the new version.** A forecast level is never more than what's
left of the last known level at the learned rate, plus the slips since, nor more than the tank holds.

**One weather (6).** Both versions get the same degree-day totals, which are the C module's. The new
version's cold for each day is that day's rise in the total, less 10 for a past day away. The old
version is given the totals for the opening, for each slip's arrival and for the round.

## What's only tested or checked
- **The C module** has no proofs. Its answers are checked on every call: the totals never fall, a
  level fits its tank, and a tank that it finds empty is past the point at which it empties.
- **Each version's whole forecast** is tested against a plain model, over tanks, K-factors, opening
  days, readings and rounds of up to 60 days. That's the main check of the C's arithmetic, the K-factor
  that's shown, and whom the new version lists besides the dry: the proofs alone would let it list
  everyone. `review` is tested against the same models, from CSV files to the printed rows.
- **Whom to ring,** and in what order, is tested against the same model.
- **Reading the files,** refusing bad ones, and the notes beside each household are tested.
- **The invented winter and the replay** are tested. The replay's counts are worked out again one
  household at a time, and a test keeps the output that's quoted above the same as the program's.
