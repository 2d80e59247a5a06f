# Notes

## Open questions
- Do the rules about partial deliveries and delivery dates bind the old C module too? We assume not,
  since those faults are why it's being replaced. It takes every delivery for a fill, made on the
  day that its slip arrived. It's still given each slip only once.
- What is "left waiting"? We take it to mean that a version keeps a household off a round's delivery
  list, though without a delivery its tank would be dry before the next round.

## Rules that must always hold
1. A partial delivery is never treated as a full tank.
2. A delivery slip counts exactly once, on its delivery date, however late or often it's handed in.
3. Any household that either version expects to run dry before the next round is on the review list.
4. The new version never leaves a household off its list while expecting it to run dry.
5. No household is credited with oil that the records don't show.
6. Both versions work from the same weather totals, which are the C module's.
