# Forecast Accuracy Scoreboard

An HTTP service that keeps every issued furniture forecast and scores it against later sales. It
picks the forecast that stood at each ordering deadline, compares it with simple baselines, and shows
error, persistent bias and the value of planners' adjustments at each level of the product hierarchy.
It judges single weeks, and whole orders of several weeks.

## Running it

    stet build
    export ADMIN_TOKEN=$(openssl rand -hex 16)
    tmp/main & SERVER=$!

It listens on `HOST` (127.0.0.1) and `PORT` (8080), and keeps its data in the folder `DATA` (data).
The admin sets up the catalog and a deadline, and gives each caller a key, which is shown once:

    api() { key=$1 path=$2; shift 2; curl -s "127.0.0.1:8080$path" -H "Authorization: Bearer $key" "$@"; }
    account() { api $ADMIN_TOKEN /accounts --json "$1" | sed 's/.*"key":"\([^"]*\)".*/\1/'; }

    api $ADMIN_TOKEN /markets/SE -X PUT --json '{"name":"Sweden"}'
    api $ADMIN_TOKEN /products/oslo -X PUT --json '{"name":"Oslo chair","group":"seating/chairs"}'
    api $ADMIN_TOKEN /deadlines/oak -X PUT --json '{"lead_days":87,"at":"16:00"}'
    STAT=$(account '{"name":"stat","role":"model"}')
    ERP=$(account '{"name":"erp","role":"sales"}')

    api $STAT /forecasts --json '{"forecasts":[{"product":"oslo","market":"SE","week":"2029-W20","units":12.5}]}'
    api $ERP /sales --json '{"sales":[{"product":"oslo","market":"SE","week":"2026-W50","units":3,"out_of_stock":true}]}'
    api $STAT '/forecasts?product=oslo&market=SE&week=2029-W20&deadline=oak'
    api $STAT '/scoreboard?deadline=oak&model=stat&from=2026-W50&to=2029-W20'

That scoreboard counts one week without stock and one that awaits its sales. Old forecasts can't be
imported as on time, so the first scores come a lead time after you start. Old sales can be
imported, and feed the baselines of the deadlines that follow.

## Backups

Run these in the shell that started the server. They need GNU's tar and coreutils.

To back up, stop the server cleanly, pack its whole folder, and start it again. It only replaces
backup.tgz, and says so, if the stop was clean. Keep a copy of that file on another machine.

    kill $SERVER && wait $SERVER &&
      (umask 077 && tar -czhf backup.part -C "${DATA:-data}" .) &&
      sync backup.part && mv backup.part backup.tgz && echo "Backed up."
    tmp/main & SERVER=$!

To restore, stop the server, unpack backup.tgz into a new folder, and put that in the old one's place.
The old one is kept beside it, as data.~1~. If the backup is cut short or damaged, the data is left as
it was, and the server isn't started.

    kill $SERVER; wait $SERVER
    folder=$(realpath "${DATA:-data}") && restored=$(mktemp -d "$folder.XXXXXX") &&
      tar -xzf backup.tgz -C "$restored" && sync -f "$restored" &&
      mv -T --backup=numbered "$restored" "$folder" && { tmp/main & SERVER=$!; }

- **A copy of a running or killed server's folder can lack batches unnoticed.** The server may start
  on it all the same. After a kill or a crash, start the server, and then take the backup.
- **After a restore, later batch numbers are given out again.** So never withdraw by a receipt that was
  issued between the backup and the restore. It could take back a different batch, for good.
- Everything since the backup is lost, including withdrawals and changes to keys, so a key that was
  revoked since then works again. A forecast or a withdrawal that's sent again has its new date, and
  may be late.

## Routes

| Route | Who | What |
|-|-|-|
| `POST /accounts` | admin | Adds a `model`, `planner`, `sales` or `manager` account |
| `POST`, `DELETE /accounts/:name/key` | admin | Replaces or revokes its key |
| `PUT /markets/:id`, `/products/:id` | admin | Adds or renames one. A product's `group` is its path in the hierarchy |
| `PUT /deadlines/:id` | admin | Adds a deadline, which falls `lead_days` before each week's Monday, `at` a time in UTC (00:00). With `order_weeks` and `first_week`, it has orders |
| `POST /clock/reset` | admin | Goes by the machine's clock again, after one that ran fast has been put right. That's a 204. A 202 means that there are sales for a week that hasn't ended by that clock, so batches are dated `held_until` until then |
| `POST /forecasts` | model, planner | Saves a batch, with the sender's name and the server's time |
| `POST /batches/:batch/withdraw` | its sender | Takes back a batch of forecasts. See below |
| `POST /sales` | sales | Saves a batch about weeks that have ended. Posting a week again corrects it |
| `GET /forecasts`, `/sales` | any key | Every version for a `product`, `market` and `week`. With `deadline`, says which of each sender's forecasts `stood`, or were `replaced`, `withdrawn` or `late` |
| `GET /scoreboard`, `/orders` | any key | See below |
| `GET /accounts`, `/markets`, `/products`, `/deadlines` | any key | Lists them. For more products, pass a page's `next` as `from` |
| `GET /healthz` | anyone | Says whether it's ready |

Weeks are ISO weeks in UTC. A batch has up to 10,000 lines, and is saved whole or not at all. Send an
`Idempotency-Key` header to retry one safely within a day.

On every route that needs a key, a query parameter that it doesn't take is a 400 `unknown_parameter`,
with the first such name in `field`. Case matters. A missing key or a wrong role is reported first.

## Withdrawing a batch

    api $STAT /batches/1/withdraw -X POST

That takes the number from a forecast batch's receipt, and answers with `batch` and `withdrawn_at`.
Asking again gives the same reply. It can't be undone, but the same lines can be posted again. Another
sender's batch is a 403 `not_your_batch`. Any other number is a 404 `unknown_batch`, including a batch
of sales and one that was saved before the service could withdraw them. A batch is only withdrawn
whole, so a body that's neither empty nor an empty JSON object is a 400 `unexpected_body`.

At every deadline that hadn't passed yet, the scoreboard and `GET /orders` pass over the whole batch.
Its sender's previous forecast stands again, if there is one. The adjusted plan falls back on the last
planner's forecast that remains, or else on the model's.

**A withdrawal after a deadline changes nothing at that deadline,** so that nobody can wait for the
sales and then take back their misses. One batch may thus count for its early weeks and not for its
later ones. With orders, each week goes by its order's cutoff.

`GET /forecasts` still lists the forecast, and adds its `withdrawn_at`. Its `status` is `withdrawn` if
it was both sent and withdrawn by the deadline, and otherwise stays as it was.

## The scoreboard

| Parameter | Meaning |
|-|-|
| `deadline`, `from`, `to` | The deadline, and up to 261 sales weeks. Required |
| `model` | Required. It competes twice: by itself, and `adjusted`, with the last planner's forecast in its place wherever one stood |
| `rival` | Another model or a planner to compare. Up to 10 |
| `baseline` | Any of `last_week`, `average` and `last_year`, or `none`. The default is the first two |
| `group`, `depth` | The top row, and how many levels to show below it. The defaults are everything, and 1 |
| `product`, `market` | Only that one |

A baseline uses the weeks with stock whose sales had arrived by the deadline, going back a year.
`last_week` repeats the latest of them, `average` is the mean of the latest 8 or as many as there
are, and `last_year` repeats the week that's 52 weeks before the one forecast.

That week hasn't ended at a deadline whose `lead_days` is 358 or more, whatever its time of day. A
scoreboard that names `last_year` there gets a 400, with the `error` `baseline_unavailable`. Such a
deadline can still be scored against the other baselines. With orders, that starts once `lead_days` +
7 × (`order_weeks` − 1) reaches 358.

The reply has a row for each group or product:

- **`weeks`** counts each product's weeks in each market. They're `scored`, `out_of_stock`,
  `awaiting_sales`, or `incomplete` if any contender had no forecast that stood. Only scored weeks go
  into the figures below, and into `sold`.
- **`scores`** has an entry for each contender.
  - `absolute_error` adds up the misses without their signs. `mean_absolute_error` divides that by
    the scored weeks, and `error_percent` by the sales (WAPE).
  - `bias` is forecast minus sales. `weeks_over` and `weeks_under` go by the row's total in each
    week, and `persistent_bias` is `over`, `under` or null, as described below.
  - `gain_over_baseline_percent` is how much less error it had than the row's best baseline.
  - `missing` is how many of the incomplete weeks it had no forecast for.
- **`adjustments`** covers the scored weeks in which a planner's forecast stood, `overall` and
  `by_planner`. It counts those that `helped`, `hurt` or made `no_difference`. `value_added` is the
  model's error minus the planner's, so it's negative if they did harm.

A week is credited to the planner who chose its number, and not to one who repeated it. Take the
planners' forecasts for it that were sent and not withdrawn by the deadline, in order of arrival,
replaced ones included. The credit goes to whoever began the last unbroken run of equal units.

A figure that would divide by zero is null, and so is a percentage beyond about 9 × 10^16.

Persistent bias goes by a contender's miss in each scored week, which is its forecast less the sales,
by the row's total. It's `over` for a positive `bias` and `under` for a negative one, if either of
these holds:

- **Most weeks miss the same way.** At least 8 weeks were scored, at least three quarters of them
  missed on one side, and those misses add up to at least three times the misses on the other side.
- **The bias is large beside the weekly misses.** It isn't zero, and its square is at least 8 times
  the sum of their squares. So eight equal misses on one side are just enough, however many weeks
  were right in between, and one bulk order never is. This is what catches a slow seller.

Chance can still flag a fair forecast or hide a poor one, above all where there are few weeks or few
sales.

## Orders

    api $ADMIN_TOKEN /deadlines/timber -X PUT --json '{"lead_days":87,"order_weeks":4,"first_week":"2029-W20"}'
    api $STAT '/scoreboard?deadline=timber&model=stat&from=2029-W20&to=2029-W27'
    api $STAT '/orders?deadline=timber&model=stat&from=2029-W20&to=2029-W27'

That deadline's orders are back-to-back runs of `order_weeks` (1 to 26). One begins at `first_week`,
and they go on before and after it. Every week in an order has the cutoff of its first week, for
forecasts, adjustments and baselines. `from` has to begin an order and `to` has to end one, or the
request gets a 400 `partial_order`. Like the rest of a deadline, its orders can't be changed.

An order is one product's run of weeks, in all the chosen markets together. A contender's miss is its
total forecast for the order's scored weeks, less what they sold. At such a deadline, each row of the
scoreboard also has `orders`:

- **`open`** counts the orders that have a week awaiting sales. Once an order has a scored week, it
  only waits for weeks that could still be scored, which are those that every contender forecast in
  that market, baselines included. Of the rest, **`scored`** counts those with a scored week, and
  **`excluded`** those with only weeks that were out of stock or incomplete. Only scored orders go into
  the figures below, and into `sold`.
- **`scores`** has each contender's `surplus` and `shortfall`, which add up its misses on each side,
  and `absolute_error`, which is both. So misses cancel within an order, and never between orders.
  `error_percent` and `gain_over_baseline_percent` follow as they do weekly.
- **`adjustments`** starts from the model's total for each order, and puts in the weeks that each
  planner is credited with, a planner at a time. They go by each planner's own last batch in those
  weeks' runs, earliest first.
  Each step `helped`, `hurt` or made `no_difference`, and its `value_added` is how much it shrank the
  miss. So if two planners fill the same gap, the second does harm.

`GET /orders` lists the scored orders, with their `total` before paging. Each has its `product`,
`from`, `to`, `cutoff`, `weeks`, `sold` and `value_added`, and each contender's `forecast` and `miss`
in `scores`. A deadline without orders gets a 400 `no_orders`. It takes the scoreboard's parameters,
though it ignores `depth`, and these:

| Parameter | Meaning |
|-|-|
| `sort` | `error`, the default, puts the adjusted plan's largest miss first, and `value_added` the lowest value. Ties go by earlier order, then product id in ASCII order |
| `limit`, `offset` | How many to show, from 1 to 1,000, and how many to skip. The defaults are 50 and 0 |

## What's proved, and what's tested

The proofs trust the store and the machine's clock. They cover requests that succeed. That every valid
request does succeed is only tested.

Proved about what's stored, for every route:

- A forecast, a sales report or a deadline is never changed or removed. A forecast has its sender's
  name, and is filed where its week will be looked for.
- Only the account that posted a batch can withdraw it. A withdrawal is never changed or undone.
- No batch or withdrawal is backdated. Its time is never before the machine's clock, or before the end
  of a week whose sales were already in.
- A week has no sales until it ends, and batch numbers never go back.

Proved about a batch, once its JSON has been read:

- If it's accepted, each line is saved as it was sent, at the time that its receipt gives.
- If it's a batch of forecasts, its sender can withdraw it. The withdrawal is saved at the time that
  its reply gives, and touches no other batch. Asking again changes nothing, and nor does asking for a
  batch that isn't one's own.

Proved about a scoreboard, from the stored rows up to its totals:

- A deadline falls exactly `lead_days` before the week's Monday, or its order's first Monday, at its
  time of day.
- A model or a rival is scored on its last forecast that was on time, and whose batch hadn't been
  withdrawn by the deadline. The adjusted plan is the last such forecast from a planner, or else the
  model's.
- An adjusted week is credited to whoever began its last run of equal units, with their own last batch
  in that run. Another planner who repeats that number changes neither.
- Forecasts and withdrawals that are dated after a week's deadline change nothing about how that week
  is scored or counted, however many there are.
- Forecasts from a model that isn't competing change none of the totals named below, by week or by
  order, except the counts of `awaiting_sales`, `open` and `excluded`. That they change no other figure,
  such as a planner's share of an order, is only tested.
- Each baseline is what's described above, to the nearest hundredth. Sales that are dated after the
  deadline change no baseline's forecast.
- `last_year` only competes if the week that it repeats has ended by the deadline.
- A week is scored for every contender against the same sales, or for none. It's scored exactly when
  its last report says that it had stock and every contender forecast it, even if it sold nothing. A
  week without stock is counted, and adds nothing to any contender's totals.
- A row's totals add up each week of its products in the chosen markets, once. The totals are
  `weeks`, `sold`, each contender's `forecast`, `absolute_error`, `bias` and `missing`, and all of
  `adjustments` but its percentages.
- No product in the chosen group is left out, and each counts only toward itself and the groups that
  it's in. A group's totals are the sum of the rows directly below it, wherever those are shown.
- In each row, the planners add up to `overall`, and its `value_added` is the model's
  `absolute_error` less the adjusted plan's.
- If a row shows a `persistent_bias`, its `bias` is on the same side and isn't zero. Only scored weeks
  count toward it.
- A bias is persistent if it's large beside the weekly misses, and otherwise only if three quarters of
  at least 8 weeks missed on its side. That's proved of the calculation alone. That it's given the
  right miss for each week, and that the row shows the flag that it finds, are only tested.
- Working out a percentage never fails, and is right to the nearest hundredth for any ratio up to
  10^14. Which totals go into it is only tested.

Proved about a scoreboard's orders:

- A scoreboard's `from` and `to` never split an order.
- Forecasts and withdrawals that are dated after an order's cutoff change nothing about any of its
  weeks: not how it's counted, anyone's forecast, or which planner and batch adjusted it.
- An order's sales and every contender's total come from exactly the same markets and weeks.
- A row's `open`, `scored`, `excluded`, `sold`, `surplus`, `shortfall`, `absolute_error` and overall
  `value_added` are what's described above. For a group, they're the sum of the rows directly below it.
- No contender has more error on a row's orders than on its weeks.
- In each row, the planners add up to `overall`, and its `value_added` is the model's error on orders
  less the adjusted plan's. The order of the steps, how they're counted and each planner's share are
  only tested.

src/rulebook.stet, src/figures.stet and src/order_figures.stet define what those proofs compare the
code with.

A wrong clock can still change a score. Each batch or withdrawal is dated no earlier than the one
before it, until the admin resets the clock. That's only tested, and it leaves these cases:

- If the clock is set back to before a deadline, a late forecast or withdrawal counts as on time if
  nothing has arrived since that deadline, or if the admin then resets the clock.
- If anything arrives while the clock runs fast, what follows is dated at least that late until the
  reset. It keeps that date, so a forecast or a withdrawal that came in time can count as late.
- If sales get in for a week that hasn't really ended, everything is dated no earlier than that week's
  end, even after a reset. Forecasts whose deadlines fall sooner are then late, and only restoring a
  backup undoes that.

Checked on every call, which gets a 500 if one fails: that no total overflows, that a product isn't
put in a row twice, that a row is finished after its last product and no sooner, and that each forecast that a scoreboard reads is filed under its own weeks.

Only tested:

- Reading a request and writing its reply. That includes the names of weeks, splitting a group's
  path into levels, which deadline, weeks, contenders, product and depth were asked for, the name on
  each score, and the order of rows.
- That every keyed route refuses an unknown parameter, and that a withdrawal that's refused for its
  query or its body withdraws nothing.
- That a handler passes the whole request to the proved code, and sends back its answer.
- `mean_absolute_error`, `weeks_over`, `weeks_under`, and which way a half is rounded.
- Exactly when a bias is flagged because most weeks miss the same way.
- `GET /orders`. It adds up an order by the same proved code, but choosing, sorting, paging and showing
  them are only tested, and so is that the list adds up to the top row.
- That a row has no `orders` at a deadline without them.
- That a scoreboard's memory doesn't grow with how often forecasts or sales were sent. Its time does.
- That a batch or a withdrawal isn't dated later than it came, which refusal a withdrawal gets, and
  the `status` in `GET /forecasts`.
- The commands under Backups, which test/backup.sh runs as they're shown.
- Matching a key to its account, telling a planner from a model, who may call what, and surviving
  crashes and races.

Whole replies are also compared with a plain scoreboard, over two years of random posts. That uses
every parameter, and deadlines of 1, 14, 87 and 400 days, three of which don't fall at midnight. It
tries them without orders, and with orders of 3, 26, 4 and 1 weeks. Some runs have withdrawals, both
in time and late.

On four cores, a year's scoreboard for 1,000 products in 5 markets, with 26 versions of each
forecast, took 0.7 s. The server used 140 MB of memory and 175 MB of disk.

The server keeps one small row in memory for each withdrawn batch.

A scoreboard may take two minutes and 256 MiB. Its memory grows with its rows, and with the contenders
and planners in each, but hardly with its weeks. Its time grows with products, markets and weeks. These
were measured with a row for each of 12,000 products in one market, orders of four weeks, and one
version of each forecast. The other rows are groups.

| Years | Contenders | Planners | Rows | Answer |
|-|-|-|-|-|
| 3 | 6: the model, `adjusted`, a rival and three baselines | 1 | 12,002 | 200, in 4 s |
| 5 | 6 | 3 | 24,002 | 200, in 14 s |
| 5 | 15, the most there can be | 3 | 12,002 or 18,002 | 200, in 15 s or less |
| 5 | 15 | 3 | 24,002 | 507 `over_memory` |

After a 507, ask for a group at a time. slow/three_years.sh checks that the first of those fits, which
takes a few minutes. The usual tests check a hundredth of it.

Every page of `GET /orders` scores all the weeks that were asked for, so it takes about as long as
their scoreboard. Its memory grows with `offset`. Of 3 million orders, a page near the end took 2.3 s,
and the server used 175 MB.
