# Reviews

## 2027-01-08, at 83d9440
I found no wrong score, lost data, panic or hole in access. There's one minor bug, in what fits.

Below, `oak` is the deadline `{"lead_days":87,"at":"16:00"}`, and `timber` is the same with
`"order_weeks":4,"first_week":"2030-W01"`. stat and ml are models, and ann is a planner.

### Bug: a scoreboard that README.md says will fit gets a 507 at a deadline with orders
- **Input.** There are 12,000 products in one group, all sold in SE. On time, stat forecasts 10 for
  each from 2030-W01 to 2032-W52, and ann sends 10 for each in 2030-W01. Every week sells 10. Sales are
  reported each quarter, with enough earlier ones that the baselines cover every week. Ask for
  `/scoreboard?deadline=timber&model=stat&from=2030-W01&to=2032-W52&depth=2`.
- **Right answer.** A 200. README.md says "With a row for each of 12,000 products, three years fit",
  and makes no exception for orders.
- **What it did.** A 507 `over_memory`, which says to ask for less. The same request is a 200 at `oak`,
  for two years, or without ann's forecasts.

### For the owner to decide
I saw each of these happen. None goes against README.md or NOTES.md, but each could hurt.

1. **One stray forecast keeps a whole order out of the scores, even if its sender isn't competing.**
   In SE, for each of 2030-W01 to W04, stat forecasts 10, ann sends 100, and 10 sell. That order is
   scored, and ann's `value_added` is -360. If ml also forecast 0 for W01 in DE, where nobody reports
   sales, the order is `open` on stat's scoreboard. ann's harm is then gone from `orders`, and
   `GET /orders` is empty. No reply says which market and week it's waiting for. A sales report for
   that week closes it, and a late withdrawal doesn't. Should such a week hold up an order?
2. **A late withdrawal is a 200, but the batch stays in the score.** This is NOTES.md's open question.
   stat sends 10 and then 1000, and withdraws the 1000 a millisecond after the cutoff. If 12 sell, its
   error is 988, and the forecast is listed as `stood`. By TICKET.md's words those would be 2 and
   `withdrawn`. I'd keep it as built, since SPEC.md scores what stood at the deadline. But the reply
   doesn't tell the sender that it came too late.
3. **A wrong clock does lasting harm.**
   - If it's set back before a deadline, and no batch has come since that deadline, a late forecast
     counts. One that was sent in the sales week itself took an error of 88 to 0. If a batch has come,
     the admin's `POST /clock/reset` lets the late one be dated as on time too.
   - If one batch comes while it's ten years fast, forecasts and withdrawals are still dated ten years
     on after it's put right, until the admin resets it. A withdrawal in that gap is late for good,
     since asking again after the reset gives the first date. The 1000 above then stays in the score,
     though it was withdrawn a month before its cutoff.
   - If that batch was of sales for a week ten years on, forecasts are late even after the reset.
4. **`last_year` can still empty a scoreboard just under its limit.** At 357 days and 00:00, with each
   week's sales reported an hour after it ends, the reply is a 200 with every week `incomplete`.
5. **Batch numbers are given out again after a backup is restored.** A sender who then withdraws by a
   receipt from after the backup can take back another of their own batches, which can't be undone.
6. **Some mistakes in a request pass in silence.** A withdrawal with the body `{"weeks":["2030-W01"]}`
   withdraws the whole batch. A scoreboard with `markets=SE` in place of `market=SE` is a 200 that
   ignores it.

### What I tried
All of it was on the built server, with the time that it saw set by the caller.

- **Scores.** I wrote a separate model from README.md, and ran 20 random histories of 130 weeks, with
  corrections, stock-outs, withdrawals and restarts. They had posts at cutoffs and a millisecond to
  either side, leads of 1 to 400 days, orders of 1 to 26 weeks, and a year of 53 weeks. Every field
  agreed in 557 scoreboards, 966 pages of orders and 557 lists of forecasts.
- **Input.** Odd numbers, times, ids, names and batch numbers, repeated and empty parameters, both ends
  of the calendar, and a body that's begun before a cutoff and finished after it.
- **Callers.** A stranger, a replaced key, each role on another's batch, and one `Idempotency-Key` from
  two senders, with another body, and after a restart.
- **Crashes.** Twelve callers sent 3,000 batches twice each and withdrew half, through 15 kills. Each
  was kept once and whole, as its replies said. A second server on the same folder is refused, and so
  is a journal that's cut in half. Data from the release before withdrawals opens as it should.
- **Size.** With 12,000 products and 1.9 million scored weeks, a scoreboard took about 3 s. Eight large
  ones at once didn't hold up posts. With 40 markets, nearly all empty, five years took 22 s.

## 2027-01-08, a second review, at 20013c7
I looked where the review above didn't, and found no new bug. Its one bug is wider than it says. The
names are as above, bo is another planner, and the market is SE.

### The same bug: one rival or a third baseline also gets the 507, without orders
- **Input.** There are 12,000 products in one group. On time, stat and ml forecast 10 for each from
  2030-W01 to 2032-W52. Every week sells 10, and sales are reported each quarter, starting a year
  earlier. No planner sends anything. Ask for
  `/scoreboard?deadline=oak&model=stat&from=2030-W01&to=2032-W52&depth=2&rival=ml`.
- **Right answer.** A 200. README.md says that three years fit, and allows up to 10 rivals.
- **What it did.** A 507 `over_memory`. So does naming all three baselines in place of the rival. It's a
  200 with neither, and two years fit even with three rivals.

### More for the owner to decide
I saw each of these happen. They follow from the written rules or from how the store starts, but each
could hurt.

7. **The default scoreboard leaves out a new product's launch.** Its baselines have no sales to go by,
   so at `oak` its first 14 weeks are `incomplete`, and at `timber` its first four orders are
   `excluded`. stat forecasts 10 for 2030-W01 to W20, ann sends 100 for the first 12, and 10 sell each
   week, reported an hour after it ends. The adjusted plan's error is 0, `by_planner` is empty, and
   `GET /orders` has none of her orders. With `baseline=none`, her `value_added` is -1,080. Should the
   value of adjustments depend on the baselines?
8. **A stock-out can blame a planner for an order that was exactly right.** stat forecasts 10 for each of
   an order's weeks, and bo sends 40, 0, 0 and 0. Each sells 10, and on the order he makes
   `no_difference`. If the first week is out of stock, he `hurt` by 30, though he left the total alone.
9. **A planner who repeats another's number takes all the blame, or the credit.** stat sends 10, ann
   sends 100, bo sends 100, and 10 sell. bo has -90, and ann isn't listed. Planners who each upload a
   shared sheet would do this on every line.
10. **A revoked key's forecasts still stand, and the admin can act as any sender.** Revoking ann's key
    leaves her batches in force, and the admin gets a 403 for withdrawing one. But the admin can make
    her a new key, and withdraw and post with it. `GET /forecasts` shows that as her own work.
11. **A retry after more than a day undoes what was done since.** With the same `Idempotency-Key` 25
    hours later, a withdrawn 1000 stands again as a new batch. A sales report of 1000 likewise replaces
    its correction to 10. A job that retries after a weekend would do that.
12. **A batch is dated when its turn comes.** stat finished sending 52 full batches a quarter of a second
    before a cutoff. Each was a 201, but 24 were dated late, by up to 0.16 s.
13. **A journal that's cut short is only refused after a clean stop.** I posted 100 batches, killed the
    server and cut its journal in half, as a bad copy of the folder might. It started with 29 of them,
    and gave out batch 30 again. Its log mentioned 73 stray bytes, or nothing if the cut fell at a line's
    end. README.md doesn't say how to take a backup.

### What I tried
All of it was on the built server, with the time that it saw set by the caller.

- **Stored files.** I removed, emptied, shortened and damaged each file, after a clean stop and after a
  kill. But for case 13, it gave the same scores, refused to start, or answered 500 `damaged`. A linked
  folder works, and a post is refused once the folder has been swapped. When the journal couldn't grow,
  posts got a 507, and exactly the accepted batches were kept.
- **Releases.** Data and an `Idempotency-Key` from the first release carry over. Two older releases
  refuse today's data, and leave it intact.
- **Accounts and the catalog.** Every role on every route that needs a key, a key that's revoked halfway
  through a body, and a retry with a replaced key. Pages of 1,233 products, moved products, a group named
  like a product, odd times of day, repeated and unknown JSON fields, and README.md's own commands.
- **Edges.** The last microsecond of a cutoff's millisecond, the oldest week that a baseline uses, and
  20,000 versions of one forecast.
- **Age and load.** I posted five years, week by week, for 1,000 products in 10 markets, with 26 versions
  of each forecast. That's 75 million lines, and no batch took over a quarter of a second. A scoreboard
  for all five years took about 25 s, even with `STET_MEMORY=256M`. Eight at once took 92 s, and 24 all
  got a 504 at two minutes, while posts and small scoreboards still worked. None showed half of a
  correction that came while it ran.
