# Notes

## Open questions about the spec
- **What is an ordering deadline?** Taken to be a named lead time: so many days before each sales
  week begins, at a time of day in UTC. A calendar of one-off order dates isn't supported.
- **How much of a week must be without stock?** Any part of it. Sales are then only a lower limit on
  demand, so the sales system flags the whole week.
- **What does an adjustment adjust?** The model that the reader names. The plan is the last
  planner's forecast that stood at the deadline, or the model's where there's none.
- **What is persistent bias?** At least 8 scored weeks, three quarters of them missed on one side,
  with those misses at least three times the size of the misses on the other side.

## Rules that must always hold
1. A forecast that arrives after a deadline never changes that deadline's score.
2. Competing forecasts are scored on exactly the same products, markets and weeks.
3. A week without stock is never scored, and is always counted.
4. A week that really sold nothing stays in the score. A week that nobody reported isn't a zero.
5. An issued forecast is never lost, changed, backdated or put under another's name.
6. A baseline knows only the sales that had arrived by the deadline.
7. A deadline never moves.
