# Notes

## Open questions about the spec
- **What is an ordering deadline?** Taken to be a named lead time: so many days before each sales
  week begins, at a time of day in UTC. A calendar of one-off order dates isn't supported.
- **How much of a week must be without stock?** Any part of it. Sales are then only a lower limit on
  demand, so the sales system flags the whole week.
- **What does an adjustment adjust?** The model that the reader names. The plan is the last
  planner's forecast that stood at the deadline, or the model's where there's none.
- **May a week that has sales ever be reopened?** No. So if sales for a future week get in while the
  clock runs fast, every batch is dated at that week's end until then, even after a reset, and
  forecasts whose deadlines fall sooner are late. Only a backup undoes that. Letting the admin undo
  it would also let a slow clock pass off hindsight as a forecast.
- **Can the machine's clock be trusted?** It is. If it's set back across a deadline, and no batch
  has come since that deadline, a late forecast counts. Saving the time every minute would narrow
  that, but then each spell of a fast clock would need a reset.

## Rules that must always hold
1. A forecast that arrives after a deadline never changes that deadline's score.
2. Competing forecasts are scored on exactly the same products, markets and weeks.
3. A week without stock is never scored, and is always counted.
4. A week that really sold nothing stays in the score. A week that nobody reported isn't a zero.
5. An issued forecast is never lost, changed, backdated or put under another's name.
6. A baseline knows only the sales that had arrived by the deadline, at every lead time.
7. A deadline never moves.
8. A group's totals add up what's below it, and the planners' figures add up to the overall ones.
9. The value of adjustments is the model's error less the adjusted plan's.
10. Persistent bias always points the same way as `bias`, and is never shown when `bias` is zero.
11. Only scored weeks count toward persistent bias, so a late forecast or a week without stock never
    adds to it.

## Other rules
- A forecast that arrives in the deadline's own millisecond is on time.
- A forecast can be replaced but not withdrawn. An adjustment stands even if the model posts again.
- Of several planners on one week, only the last who was on time is credited in `adjustments`.
- Where `last_year` is refused, so is the whole scoreboard. It never falls back on the year before.
- A contender that's named twice competes once.
- Scores use the latest sales report, so a correction can change a score. It can't change a baseline
  whose deadline has passed.
- A week with no sales report and no forecast on time isn't counted at all.
- Scores follow today's hierarchy, so a product that's moved takes its history with it.
- A new deadline applies to past weeks too, by when each forecast arrived.
- Units are 0 to 10,000,000 a week. Sales are whole and before returns. A forecast may have two
  decimal places, and one with more is refused. Figures are rounded half to even.
- Ids are up to 64 letters, digits, - or _, and their case matters. Account names are in lower case.
  The hierarchy has up to 8 levels of groups, and a lead time is 1 to 1,000 days.
- Accounts, products, markets and deadlines are never removed, and an account's role never changes.
- Every account may read everything. All belong to one company, so there are no quotas.
