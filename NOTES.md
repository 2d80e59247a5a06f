# Notes

## Rules that must always hold
1. A partial delivery, even a top-up, is never treated as a full tank.
2. A delivery slip counts exactly once, on its delivery date, however late or often it's handed in.
   Two slips that agree in household, delivery date, gallons and their numbers' digits never both count.
3. Any household that either version expects to run dry before the next round is on the review list.
   So is one that would be expected to without its readings, or without just its latest one.
4. The new version never leaves a household off its list while expecting it to run dry.
5. No household is credited with oil that the records don't show, even by a top-up. Oil delivered
   before a reading's day is never added on top of it, however late its slip comes.
6. Both versions work from the same weather totals, which are the C module's.
7. A span never makes a home seem to burn less than we first thought if it's short, if the tank was
   nearly empty at a fill in it, or if it has seven or more days away.
8. Readings never make a home seem to burn less than it would without them. Entering a run-out that's
   later than its last known level never makes it seem to burn less than it did before.
9. The rows that `--top` shows have the same cells, and are in the same order, as without it. A
   shortened review list says truly how many households it shows, and how many the whole list has.

Rules 1, 5, 7 and 8, and the first sentence of 2, bind only the new version.

## Other rules
These add to README.md, which also says what a fill, a known level and the starting rate are.

The new version:
- A day's reading comes first, then its deliveries, and then its burn. A reading replaces the
  estimate, up or down. If any delivery is `full`, the tank is full.
- A reading may show a full tank, but is never a fill. On a day with both, the fill is the later known
  level.
- If a day's partial deliveries wouldn't have fit, the estimate was too high. Unless they're a top-up,
  the level becomes just the oil delivered that day, and at most nine tenths of the tank.
- They're a top-up if they total at most a fifth of the tank, and under 300 degree days lie between
  the last known level, which may be that day's reading, and that morning. The level then becomes
  nine tenths of the tank, rounded down to a tenth of a gallon.
- A day away counts 10 fewer degree days, in every rule here. Days from the round on don't, since
  people come home early.
- The rate from the fills is the oil burned in the *fill span*, over its degree days. That span runs to
  the last fill, from the latest fill that's at least 1,500 degree days earlier, or else from the
  opening. A home that's never filled has the starting rate in its place.
- If the span is under 300 degree days, the starting K-factor makes up the rest, with its oil rounded
  up to a tenth of a gallon. The rate is never below half the starting one.
- A fill span may speed the rate up, but may not slow it, if it's under 1,500 degree days, if the tank
  may have stood dry in it, or if it has seven or more days away. Those are counted once each, from its
  first day to the eve of its last, and needn't be consecutive. If such a span would give a slower rate
  than the starting one, exactly the starting one is used.
- A tank *may have stood dry* in a span that has a reading of 0 after its first day, and on or before
  its last. So it may if the span counts the oil of a day that has a `full` slip, and whose deliveries
  total at least nine tenths of the tank. The fill that begins a span isn't counted in it.
- A *gauge span* runs to the last known level, from the latest one at least 600 degree days before it.
  If there's such a pair, and either is a reading, its oil over its degree days is a gauge rate. The
  fastest rate is used, so a pair that shows no oil burned, or oil gained, changes nothing.
- If the tank may have stood dry in a gauge span, the one that ends at the last known level of an
  earlier day is taken too, and so on back, whether or not each gives a rate.
- Each day's burn is rounded up to a tenth of a gallon. A tank is dry on a day that it ends at 0.
- A household is listed if its level at the next round would be under its reserve. That's a tenth of
  the tank, plus the lesser of a quarter tank and 15% of the burn since the last known level.
- Nobody is rung whose level is known from the round's day. The burn that decides whom to ring runs to
  the next round. The lowest level at the next round comes first, and ties keep the order of
  households.csv.

The old version:
- It's given each slip once, however often that's handed in.
- Its rounding can give a dry date with under one degree day's oil left.
- Slips that arrive on one day are posted in order of delivery, and then of number. It learns only
  from the first of them. Numbers go character by character, as if every run of the digits 0 to 9 were
  padded with zeros to one length, so S99 is before S100. If they then tie, they go as they're
  spelled, so S007 is before S7.
- Each posting moves the K-factor halfway to what the slip shows, which it takes to be no less than
  half of the K-factor so far, and no more than double.

Both versions:
- A round knows the slips received, and the readings dated, on or before its date. The trucks have no
  limit on stops.
- A household with unexplained oil has the cells, and the place on the review list, of its forecast
  with readings.
- A reading is noted from the day of the last fill but one. Notes are in the order of README.md's table.
- In a replay, the week's real weather serves as its forecast. The lists don't drive the invented
  deliveries, so a household can be listed, or missed, several rounds running.
- With `replay --ring`, each household to ring gives a reading before the round's lists are made, and
  it's kept for later rounds. It's the true level that morning, before any delivery, to the nearest
  eighth of the tank (halves up), and then down to a tenth of a gallon. Each is one call.

The records:
- Slip numbers are shared by the whole office. Their case is ignored, in any alphabet, and so are
  invisible characters, spaces around them, the width of a gap inside them and how an accent is encoded.
  A copy may differ only in `received`, and the earliest counts.
- A slip number's digits, in rule 2, are its 0 to 9 in order, ignoring leading zeros and every other
  character. So S0 matches 000, but a number with no digit matches none. Two such slips are refused
  whatever their `fill` and `received`. The message gives the later line, and both numbers in capitals.
- Two households are refused if their ids differ only in invisible characters, spaces around them or
  the width of a gap. Any other difference makes two households, even case or how an accent is encoded.
  A slip, an absence or a reading has to spell its household's id exactly.
- If readings.csv is there, it needs its headings. A link to a missing file in the folder counts as
  absent.
- A reading has to be from 0 to the tank's gallons, and dated after the opening, even if the round
  doesn't know it yet. Of a household's readings on one day, the lowest counts.
- A slip is refused if it reuses a number, is dated before its household opens or is for more than the
  tank holds, though a day's slips together may be. A gap in the weather is refused too.
- Other columns are ignored, and a quoted cell may have several lines. But a row with such a cell is
  refused in two cases, since stray quotes have probably joined two rows. That goes for the headings,
  and for otherwise blank rows, too.
  - The cell begins with a comma or a line break, as it does after a ditto mark. Spaces of any kind
    before that, even tabs, don't matter.
  - Two of the row's lines each have a whole row's commas. Below the headings, a whole row has a cell
    for each heading. In the headings themselves, it has just the columns that the file needs.
- A file that's a link to somewhere outside the folder isn't read.
- Gallons have at most one decimal place, and a K-factor two. Tanks go up to 100,000 gallons,
  K-factors to 1,000, and temperatures from -150 to 150 °F.
