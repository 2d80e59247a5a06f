# Before the Oil Runs Out

`oil` estimates what's left in households' heating oil tanks in two ways, and compares whom each
would put on the next delivery list.

- **The old version** is the C module in legacy/. It takes every delivery for a fill, posts a slip
  on the day that it arrives, and lists a household at a quarter of a tank.
- **The new version** keeps that module's degree-day totals, and replaces its learning and urgency.
  It allows for partial fills, late slips and absences, and looks ahead to the next round. NOTES.md
  has its rules.

## Running it
`stet build` needs a C compiler. It writes the command as tmp/main, with tmp/main.foreign beside it.

    tmp/main replay                           # an invented winter, and whom each version leaves waiting
    tmp/main replay --seed 3 --households 60  # another winter
    tmp/main invent tmp/winter                # save a winter's records in a new folder
    tmp/main review tmp/winter --on 2027-01-25 --next 2027-02-04
    tmp/main review example --on 2027-01-11

The last prints this. K is the degree days that a gallon lasts.

    Round of 2027-01-11, with the next on 2027-01-18
    Of 6 households, the old version lists 3, the new 5, and both 3.

    Review list, most urgent first: 4
    Household    Old gal     K  Dry on      List  New gal     K  Dry on      List  Left waiting  Notes
    H5 Eaton           0  4.50  2027-01-11  yes         0  4.50  2027-01-11  yes
    H1 Ames          149  4.88  -           no         16  5.00  2027-01-12  yes   by OLD        partial fill
    H3 Cyr            46  5.00  2027-01-15  yes        90  5.00  -           yes                 absence
    H2 Baptiste      217  3.89  -           no         57  3.96  2027-01-15  yes   by OLD        late slip

    On both delivery lists, and expected to last: 1
    Household  Old gal     K  Dry on  List  New gal     K  Dry on  List  Left waiting  Notes
    H6 Farah        59  8.00  -       yes        58  8.00  -       yes

The default winter's replay ends like this.

    A household needed oil before the next round 40 times.
    The old version missed 23, with 82 on its lists in all.
    The new version missed 0, with 197 on its lists in all.

In other winters the new one misses a few too: no record shows that a home has begun to burn more,
until its next fill.

## The records
A folder has four CSV files, as in example/.

| File | Columns | |
|-|-|-|
| households.csv | id, name, tank_gallons, opened, opening_gallons, k_factor | What the tank holds when full, a gauge reading with its date, and a first guess at K |
| weather.csv | date, high, low | In °F, for every day from the first opening to the eve of the next round. Enter the forecast for days to come |
| slips.csv | number, household, delivered, received, gallons, fill | `fill` is `full` or `partial` |
| absences.csv | household, first_day, last_day | It may have just its header |

The exit code is 1 for invalid records, 2 for a bad option or a file that can't be read, and 3 if
the output can't be written.

## What's proved
- In the new version, only a slip marked `full` fills a tank. On any other day, partial deliveries
  leave the estimate below full, and raise it by no more than their gallons.
- A household's account holds each slip number once. In the days that the new version works from,
  each slip that has arrived counts once, on its delivery date.
- Every open account is compared. A household is on the review list if either version expects it to
  run dry before the next round, or only one of them lists it.
- The new version lists every household that it expects to run dry, or thinks is dry already.

## What's only tested or checked
The whole new forecast, with its learned rate, dry date and reserve, is tested against a plain
model. Reading the files (which includes refusing one slip number for two households), the invented
winter, the replay and the printed tables are tested. So is the C module, of which nothing is
proved. Its answers are checked on every call: the totals never fall, and a level fits its tank.
