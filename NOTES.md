# Notes

## Open questions about the spec
None.

## Rules that must always hold
1. A forecast that arrives after a deadline never changes that deadline's score, and nor does a
   withdrawal. A late withdrawal is accepted, and leaves each forecast's `status` there as it was.
2. Competing forecasts are scored on exactly the same products, markets and weeks.
3. A week without stock is never scored, and is always counted.
4. A week that really sold nothing stays in the score. A week that nobody reported isn't a zero.
5. An issued forecast is never lost, changed, backdated or put under another's name. One that's
   withdrawn can still be read, exactly as it was sent.
6. A baseline knows only the sales that had arrived by the deadline, at every lead time.
7. A deadline never moves.
8. A group's totals add up what's below it, and the planners' figures add up to the overall ones.
9. The value of adjustments is the model's error less the adjusted plan's.
10. Persistent bias always points the same way as `bias`, and is never shown when `bias` is zero.
11. Only scored weeks count toward persistent bias, so a late forecast or a week without stock never
    adds to it.
12. Nothing forecast or withdrawn after an order's cutoff changes any figure for that order, even for
    its last week.
13. Every contender's total for an order covers exactly the same markets and weeks, and its error on a
    row's orders never exceeds its weekly error there.
14. Orders add up: products to their groups, the whole list to the top row, and planners to `overall`,
    whose `value_added` is the model's error on orders less the adjusted plan's.
15. Only its sender can withdraw a batch, and it's withdrawn whole or not at all.
16. A withdrawal is never undone or backdated.
17. A model that isn't competing never changes any contender's or planner's figures, by week or by
    order.
18. Repeating a number that's credited to another planner changes nobody's credit.
19. A refused withdrawal withdraws nothing.

## Other rules
- A deadline is a lead time before each sales week or each order, and never a one-off date.
- A stock-out in any part of a week excludes that week, so the sales system flags the whole of it.
- An adjustment is measured against the model that the reader names.
- A week that has sales is never reopened, even by the admin.
- The machine's clock is trusted. README.md says what a wrong one can do.
- A forecast or a withdrawal that arrives in the deadline's own millisecond is on time.
- An adjustment stands even if the model posts again, or withdraws its own forecast.
- A withdrawal takes no batch number. Anything in its path that isn't a number is an `unknown_batch`.
- A planner who repeats the model's number is credited with it, and makes `no_difference`.
- A planner's turn in an order goes by their forecasts in its scored weeks and the chosen markets. One
  for a week without stock, say, or one that another planner changed, doesn't move it.
- A planner whose changes to an order cancel out still takes a step, which makes `no_difference`.
- A `first_week` that's moved by whole orders is still a change. A null `order_weeks` or `first_week`
  is the same as leaving it out, and the 400 for having only one names the other.
- Of several faults in a request for scores, the first of these is reported: the number of weeks, the
  contenders, an unknown deadline, `baseline_unavailable`, `partial_order` or `no_orders`, and then the
  product, group and market.
- An `unknown_parameter` is reported before any fault in the other parameters, the path's values or
  the body's contents. One with an empty name has no `field`.
- An `unexpected_body` is reported before `unknown_batch` or `not_your_batch`. A body of only spaces
  isn't empty.
- An order that runs past 1970-W01 or 9999-W52 has a cutoff, but can't be scored.
- Where `last_year` is refused, so is the whole scoreboard. It never falls back on the year before.
- A contender that's named twice competes once.
- Scores use the latest sales report, so a correction can change a score. It can't change a baseline
  whose deadline has passed.
- A week with no sales report and no forecast that stood isn't counted at all.
- Scores follow today's hierarchy, so a product that's moved takes its history with it.
- A new deadline applies to past weeks too, by when each forecast arrived.
- Units are 0 to 10,000,000 a week. Sales are whole and before returns. A forecast may have two
  decimal places, and one with more is refused. Figures are rounded half to even.
- Ids are up to 64 letters, digits, - or _, and their case matters. Account names are in lower case.
  The hierarchy has up to 8 levels of groups, and a lead time is 1 to 1,000 days.
- Accounts, products, markets and deadlines are never removed, and an account's role never changes.
- Every account may read everything. All belong to one company, so there are no quotas.
