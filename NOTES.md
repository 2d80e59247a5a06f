# Notes

## Open questions
- Do the rules about partial deliveries, delivery dates and unrecorded oil (1, 2 and 5) bind the old
  C module too? We assume not, since those faults are why it's being replaced. It takes every
  delivery for a fill, made on the day that its slip arrived. It's still given each slip only once.
- What is "left waiting"? We take it to mean that a version keeps a household off a round's delivery
  list, though without a delivery its tank would be dry before the next round. `replay` goes by
  the invented tanks. `review` can't see real ones, so it goes by what either version expects.
- Should each version's lists drive the invented deliveries? We assume not, so that both are asked
  about the same records. A household can therefore be listed, or missed, several rounds running.

## Rules that must always hold
1. A partial delivery is never treated as a full tank.
2. A delivery slip counts exactly once, on its delivery date, however late or often it's handed in.
3. Any household that either version expects to run dry before the next round is on the review list.
4. The new version never leaves a household off its list while expecting it to run dry.
5. No household is credited with oil that the records don't show.
6. Both versions work from the same weather totals, which are the C module's.

## Other rules
The new version:
- A day's deliveries come before its burn. If any of them is `full`, the tank is full.
- If a partial delivery wouldn't have fit, the estimate was too high. The level becomes just the oil
  delivered that day, and at most nine tenths of the tank.
- A day away counts 10 fewer degree days. Days from the round on don't, since people come home early.
- The rate is the oil burned between two known levels (the opening reading, or a fill), over the
  degree days between them. It runs to the last fill, from the latest known level that's at least
  1,500 degree days earlier, or else from the opening.
- If that's under 300 degree days, the starting K-factor makes up the rest, with its oil rounded up
  to a tenth of a gallon. The rate is never below half the starting one. A home that's never filled
  keeps its starting rate.
- Each day's burn is rounded up to a tenth of a gallon. A tank is dry on a day that it ends at 0.
- A household is listed if its level at the next round would be under its reserve. That's a tenth of
  the tank, plus the lesser of a quarter tank and 15% of the burn since the last known level.

The old version:
- Slips that arrive on one day are posted in order of delivery, and then of number. It learns only
  from the first of them.
- Each posting moves the K-factor halfway to what the slip shows, which it takes to be no less than
  half of the K-factor so far, and no more than double.

Both versions:
- A round knows the slips received on or before its date. The trucks have no limit on stops.
- The review list also has every household that's on just one version's delivery list. It's in order
  of the earlier dry date, and then the lower level.
- A household that opens after the round is named at the end, and not forecast.
- In a replay, the week's real weather serves as its forecast.

The records:
- Slip numbers are shared by the whole office. Their case is ignored, in any alphabet, and so is all
  that can't be seen: invisible characters, spaces around them, and the width of a gap inside them.
  A copy may differ only in `received`, and the earliest counts.
- Two households whose ids differ only in what can't be seen are refused. A slip or an absence has
  to spell its household's id exactly.
- One bad row refuses the run. That includes a slip that reuses a number, is dated before its
  household opens or is for more than the tank holds, and a gap in the weather.
- Other columns are ignored, and a quoted cell may have several lines. But if two of a row's lines
  each have a whole row's commas, it's refused, since stray quotes have probably joined two rows.
- Gallons have at most one decimal place, and a K-factor two. Tanks go up to 100,000 gallons,
  K-factors to 1,000, and temperatures from -150 to 150 °F.
