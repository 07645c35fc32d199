# Notes

## Open questions about the spec
None.

## Rules that must always hold
1. A forecast or a withdrawal that arrives after a deadline never changes a figure at that deadline.
   Every week of an order, even its last, goes by the order's cutoff.
2. Competing forecasts are scored on exactly the same products, markets and weeks, by week and by
   order. So a contender's error on a row's orders never exceeds its weekly error there.
3. A week without stock is never scored, and is always counted.
4. A week that really sold nothing stays in the score. A week that nobody reported isn't a zero.
5. An issued forecast is never lost, changed or put under another's name, even if it's withdrawn.
6. Only its sender can withdraw a batch. It's withdrawn whole and for good, or, if the request is
   refused, not at all.
7. No forecast or withdrawal is backdated, and a week that has sales is never reopened, even by the
   admin.
8. A deadline never moves.
9. A baseline knows only the sales that had arrived by the deadline, at every lead time.
10. The figures add up, by week and by order: products to their groups, the list of orders to the top
    row, and planners to `overall`, whose `value_added` is the model's error less the adjusted plan's.
11. Only scored weeks count toward persistent bias. It always points the same way as `bias`, and is
    never shown when `bias` is zero.
12. A model that isn't competing never changes any contender's or planner's figures, by week or by
    order.
13. Repeating a number that's credited to another planner changes nobody's credit.

## Other rules
Scoring:

- A stock-out in any part of a week excludes that week, so the sales system flags the whole of it.
- A week with no sales report and no forecast that stood isn't counted at all.
- A forecast or a withdrawal that arrives in the deadline's own millisecond is on time.
- Scores follow today's hierarchy, so a product that's moved takes its history with it.
- A new deadline applies to past weeks too, by when each forecast arrived.
- A contender that's named twice competes once.
- Figures are rounded half to even.
- An order that runs past 1970-W01 or 9999-W52 has a cutoff, but can't be scored.

Planners:

- An adjustment stands even if the model posts again, or withdraws its own forecast.
- A planner makes `no_difference`, and is still listed, if they repeat the model's number or if their
  changes to an order cancel out.
- A planner's turn in an order goes by their forecasts in its scored weeks and the chosen markets. One
  for a week without stock, say, or one that another planner changed, doesn't move it.

Requests:

- Units are 0 to 10,000,000 a week. Sales are whole and before returns. A forecast may have two
  decimal places, and one with more is refused.
- Ids are up to 64 letters, digits, - or _, and their case matters. Account names are in lower case.
  The hierarchy has up to 8 levels of groups, and a lead time is 1 to 1,000 days.
- Accounts, products and markets are never removed, and an account's role never changes. All accounts
  belong to one company, so there are no quotas.
- A `first_week` that's moved by whole orders is still a change. A null `order_weeks` or `first_week`
  is the same as leaving it out, and the 400 for having only one names the other.
- A withdrawal takes no batch number. Anything in its path that isn't a number is an `unknown_batch`.
- An `unknown_parameter` is reported before any fault in the other parameters, the path's values or
  the body's contents. One with an empty name has no `field`.
- An `unexpected_body` is reported before `unknown_batch` or `not_your_batch`. A body of only spaces
  isn't empty.
- Of several faults in a request for scores, the first of these is reported: the number of weeks, the
  contenders, an unknown deadline, `baseline_unavailable`, `partial_order` or `no_orders`, and then the
  product, group and market.
