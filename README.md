# Forecast Accuracy Scoreboard

A furniture maker orders timber months ahead, so what matters is the forecast that stood when the order
was due. This HTTP service keeps every forecast that models and planners issue, and scores the one that
stood at each ordering deadline against later sales and simple baselines. At each level of the product
hierarchy, managers can see the error, any persistent bias, and whether the planners' adjustments
helped. It judges single weeks, and whole orders of several weeks.

## Running it

These commands need bash, curl, openssl and GNU's date. First build the server and start it:

    stet build
    export ADMIN_TOKEN=$(openssl rand -hex 16)
    tmp/main & SERVER=$!
    URL=http://127.0.0.1:${PORT:-8080}
    curl -s --retry 5 --retry-connrefused -o /dev/null $URL/healthz

It listens on `HOST` (127.0.0.1) and `PORT` (8080), and keeps its data in the folder `DATA` (data).

The admin sets up the catalog and a deadline, which here falls 87 days before each sales week. They
also give each caller a key, which is shown only once:

    api() { curl -s -w '\n' "$URL$2" -H "Authorization: Bearer $1" "${@:3}"; }
    account() { api $ADMIN_TOKEN /accounts --json "$1" | sed 's/.*"key":"\([^"]*\)".*/\1/'; }
    api $ADMIN_TOKEN /markets/SE -X PUT --json '{"name":"Sweden"}'
    api $ADMIN_TOKEN /products/oslo -X PUT --json '{"name":"Oslo chair","group":"seating/chairs"}'
    api $ADMIN_TOKEN /deadlines/oak -X PUT --json '{"lead_days":87,"at":"16:00"}'
    STAT=$(account '{"name":"stat","role":"model"}')
    ANN=$(account '{"name":"ann","role":"planner"}')
    ERP=$(account '{"name":"erp","role":"sales"}')
    MIA=$(account '{"name":"mia","role":"manager"}')

The model forecasts 10 chairs for a week that's 20 weeks away, and Ann, a planner, raises that to 15.
The sales system reports that stock ran out last week. Then Mia, a manager, asks for the scoreboard:

    week() { date -u -d "$1 weeks" +%G-W%V; }
    oslo() { echo '"product":"oslo","market":"SE","week":"'$(week $1)'"'; }
    api $STAT /forecasts --json '{"forecasts":[{'$(oslo 20)',"units":10}]}'
    api $ANN /forecasts --json '{"forecasts":[{'$(oslo 20)',"units":15}]}'
    api $ERP /sales --json '{"sales":[{'$(oslo -1)',"units":3,"out_of_stock":true}]}'
    api $MIA "/scoreboard?deadline=oak&model=stat&from=$(week -1)&to=$(week 20)"

Each post gets a receipt with its batch number and its time of arrival. The scoreboard counts one week
without stock and one that awaits its sales.

Its reply begins like this:

    {"rows":[{"group":"","product":null,
      "weeks":{"scored":0,"out_of_stock":1,"awaiting_sales":1,"incomplete":0},"sold":0,

A new server has no scores yet. Old forecasts can't be imported as on time, so the first scores come a
lead time after you start. Do import old sales, since the baselines need them at the deadlines that
follow.

### What comes later: a scored row

Suppose that months have passed. The model forecast 10 chairs for each of four weeks, and Ann raised the
first and the third to 15. The first week sold 14, the second sold nothing, the third ran out of stock,
and the fourth hasn't been reported. This is part of the top row for those weeks:

```json
{
  "weeks": {"scored": 2, "out_of_stock": 1, "awaiting_sales": 1, "incomplete": 0},
  "sold": 14,
  "scores": [
    {"name": "stat", "kind": "account", "absolute_error": 14.00, "bias": 6.00},
    {"name": "stat", "kind": "adjusted", "absolute_error": 11.00, "bias": 11.00,
      "persistent_bias": null, "gain_over_baseline_percent": 21.43},
    {"name": "last_week", "kind": "baseline", "absolute_error": 14.00, "bias": 2.00}
  ],
  "adjustments": {"by_planner": {"ann": {"helped": 1, "hurt": 0, "value_added": 3.00}}}
}
```

A manager reads `weeks` first, to see how much the scores rest on. Here that's only two weeks. The model
missed by 14 chairs in all, which is no better than repeating the latest week's sales. With Ann's
adjustment the plan missed by 11, so she added a value of 3 chairs, and the plan had 21% less error than
the best baseline. Its `bias` says that it was 11 chairs too high overall, but two weeks are too few to
call that persistent.

## The scoreboard

| Parameter | Meaning |
|-|-|
| `deadline`, `from`, `to` | The deadline, and up to 261 sales weeks. Required |
| `model` | Required. It competes twice: by itself, and `adjusted`, with the last planner's forecast in its place wherever one stood |
| `rival` | Another model or a planner to compare. Up to 10 |
| `baseline` | Any of `last_week`, `average` and `last_year`, or `none`. The default is the first two |
| `group`, `depth` | The top row, and how many levels to show below it. The defaults are everything, and 1 |
| `product`, `market` | Only that one |

A baseline uses the weeks with stock whose sales had arrived by the deadline, going back a year.
`last_week` repeats the latest of them, `average` is the mean of the latest 8 or as many as there
are, and `last_year` repeats the week that's 52 weeks before the one forecast.

That week hasn't ended at a deadline whose `lead_days` is 358 or more, whatever its time of day. A
scoreboard that names `last_year` there gets a 400, with the `error` `baseline_unavailable`. Such a
deadline can still be scored against the other baselines. With orders, that starts once `lead_days` +
7 × (`order_weeks` − 1) reaches 358.

The reply has a row for each group or product:

- **`weeks`** counts each product's weeks in each market. They're `scored`, `out_of_stock`,
  `awaiting_sales`, or `incomplete` if any contender had no forecast that stood. Only scored weeks go
  into the figures below, and into `sold`. Each goes by its latest sales report.
- **`scores`** has an entry for each contender.
  - `absolute_error` adds up the misses without their signs. `mean_absolute_error` divides that by
    the scored weeks, and `error_percent` by the sales (WAPE).
  - `bias` is forecast minus sales. `weeks_over` and `weeks_under` go by the row's total in each
    week, and `persistent_bias` is `over`, `under` or null, as described below.
  - `gain_over_baseline_percent` is how much less error it had than the row's best baseline.
  - `missing` is how many of the incomplete weeks it had no forecast for.
- **`adjustments`** covers the scored weeks in which a planner's forecast stood, `overall` and
  `by_planner`. It counts those that `helped`, `hurt` or made `no_difference`. `value_added` is the
  chosen model's error minus the planner's, so it's negative if they did harm.

A week is credited to the planner who chose its number, and not to one who repeated it. Take the
planners' forecasts for it that were sent and not withdrawn by the deadline, in order of arrival,
replaced ones included. The credit goes to whoever began the last unbroken run of equal units.

A figure that would divide by zero is null, and so is a percentage beyond about 9 × 10^16.

Persistent bias goes by a contender's miss in each scored week, which is its forecast less the sales,
by the row's total. It's `over` for a positive `bias` and `under` for a negative one, if either of
these holds:

- **Most weeks miss the same way.** At least 8 weeks were scored, at least three quarters of them
  missed on one side, and those misses add up to at least three times the misses on the other side.
- **The bias is large beside the weekly misses.** It isn't zero, and its square is at least 8 times
  the sum of their squares. So eight equal misses on one side are just enough, however many weeks
  were right in between, and one bulk order never is. This is what catches a slow seller.

Chance can still flag a fair forecast or hide a poor one, above all where there are few weeks or few
sales.

## Orders

To judge several weeks that are ordered together, add a deadline with orders:

    api $ADMIN_TOKEN /deadlines/timber -X PUT --json '{"lead_days":87,"order_weeks":4,"first_week":"'$(week 20)'"}'
    api $MIA "/scoreboard?deadline=timber&model=stat&from=$(week 20)&to=$(week 27)"
    api $MIA "/orders?deadline=timber&model=stat&from=$(week 20)&to=$(week 27)"

That deadline's orders each cover `order_weeks` (1 to 26). One begins at `first_week`, and they go on
back to back before and after it. Every week in an order has the cutoff of its first week, for
forecasts, adjustments and baselines. `from` has to begin an order and `to` has to end one, or the
request gets a 400 `partial_order`. Like the rest of a deadline, its orders can't be changed.

An order is for one product, in all the chosen markets together. A contender's miss is its
total forecast for the order's scored weeks, less what they sold. At such a deadline, each row of the
scoreboard also has `orders`:

- **`open`** counts the orders that have a week awaiting sales. Once an order has a scored week, it
  only waits for weeks that could still be scored, which are those that every contender forecast in
  that market, baselines included. Of the rest, **`scored`** counts those with a scored week, and
  **`excluded`** those with only weeks that were out of stock or incomplete. Only scored orders go into
  the figures below, and into `sold`.
- **`scores`** has each contender's `surplus` and `shortfall`, which add up its misses on each side,
  and `absolute_error`, which is both. So misses cancel within an order, and never between orders.
  `error_percent` and `gain_over_baseline_percent` follow as they do weekly.
- **`adjustments`** starts from the model's total for each order, and puts in the weeks that each
  planner is credited with, a planner at a time. They go by each planner's own last batch in those
  weeks' runs, earliest first.
  Each step `helped`, `hurt` or made `no_difference`, and its `value_added` is how much it shrank the
  miss. So if two planners fill the same gap, the second does harm.

`GET /orders` lists the scored orders, with their `total` before paging. Each has its `product`,
`from`, `to`, `cutoff`, `weeks`, `sold` and `value_added`, and each contender's `forecast` and `miss`
in `scores`. A deadline without orders gets a 400 `no_orders`. It takes the scoreboard's parameters,
though it ignores `depth`, and these:

| Parameter | Meaning |
|-|-|
| `sort` | `error`, the default, puts the adjusted plan's largest miss first, and `value_added` the lowest value. Ties go by earlier order, then product id in ASCII order |
| `limit`, `offset` | How many to show, from 1 to 1,000, and how many to skip. The defaults are 50 and 0 |

## Routes

| Route | Who | What |
|-|-|-|
| `POST /accounts` | admin | Adds a `model`, `planner`, `sales` or `manager` account |
| `POST`, `DELETE /accounts/:name/key` | admin | Replaces or revokes its key |
| `PUT /markets/:id`, `/products/:id` | admin | Adds or renames one. A product's `group` is its path in the hierarchy |
| `PUT /deadlines/:id` | admin | Adds a deadline, which falls `lead_days` before each week's Monday, `at` a time in UTC (00:00). With `order_weeks` and `first_week`, it has orders |
| `POST /clock/reset` | admin | Goes by the machine's clock again, after one that ran fast has been put right. That's a 204. A 202 means that there are sales for a week that hasn't ended by that clock, so batches are dated `held_until` until then |
| `POST /forecasts` | model, planner | Saves a batch, with the sender's name and the server's time |
| `POST /batches/:batch/withdraw` | its sender | Takes back a batch of forecasts. See below |
| `POST /sales` | sales | Saves a batch about weeks that have ended. Posting a week again corrects it |
| `GET /forecasts`, `/sales` | any key | Every version for a `product`, `market` and `week`. With `deadline`, says which of each sender's forecasts `stood`, or were `replaced`, `withdrawn` or `late` |
| `GET /scoreboard`, `/orders` | any key | See above |
| `GET /accounts`, `/markets`, `/products`, `/deadlines` | any key | Lists them. For more products, pass a page's `next` as `from` |
| `GET /healthz` | anyone | Says whether it's ready |

Weeks are ISO weeks in UTC. A batch has up to 10,000 lines, and is saved whole or not at all. Send an
`Idempotency-Key` header to retry one safely within a day.

On every route that needs a key, a query parameter that it doesn't take is a 400 `unknown_parameter`,
with the first such name in `field`. Case matters. A missing key or a wrong role is reported first.

## Withdrawing a batch

A model or a planner can take back a batch that they sent by mistake:

    api $STAT /batches/1/withdraw -X POST

That takes the number from a forecast batch's receipt, and answers with `batch` and `withdrawn_at`.
Asking again gives the same reply. It can't be undone, but the same lines can be posted again. Another
sender's batch is a 403 `not_your_batch`. Any other number is a 404 `unknown_batch`, including a batch
of sales and one that was saved before the service could withdraw them. A batch is only withdrawn
whole, so a body that's neither empty nor an empty JSON object is a 400 `unexpected_body`.

At every deadline that hadn't passed yet, the scoreboard and `GET /orders` pass over the whole batch.
Its sender's previous forecast stands again, if there is one. The adjusted plan falls back on the last
planner's forecast that remains, or else on the model's.

**A withdrawal after a deadline is accepted, but changes nothing at that deadline,** so that nobody can
wait for the sales and then take back their misses. One batch may thus count for its early weeks and
not for its later ones. With orders, each week goes by its order's cutoff.

`GET /forecasts` still lists the forecast, and adds its `withdrawn_at`. Its `status` is `withdrawn` if
it was both sent and withdrawn by the deadline, and otherwise stays as it was.

## Backups

Run these in the shell that started the server. They need GNU's tar and coreutils.

To back up, stop the server cleanly, pack its whole folder, and start it again. It only replaces
backup.tgz, and says so, if the stop was clean. Keep a copy of that file on another machine.

    kill $SERVER && wait $SERVER &&
      (umask 077 && tar -czhf backup.part -C "${DATA:-data}" .) &&
      sync backup.part && mv backup.part backup.tgz && echo "Backed up."
    tmp/main & SERVER=$!

To restore, stop the server, unpack backup.tgz into a new folder, and put that in the old one's place.
The old one is kept beside it, as data.~1~. If the backup is cut short or damaged, the data is left as
it was, and the server isn't started.

    kill $SERVER; wait $SERVER
    folder=$(realpath "${DATA:-data}") && restored=$(mktemp -d "$folder.XXXXXX") &&
      tar -xzf backup.tgz -C "$restored" && sync -f "$restored" &&
      mv -T --backup=numbered "$restored" "$folder" && { tmp/main & SERVER=$!; }

- **A copy of a running or killed server's folder can lack batches unnoticed.** The server may start
  on it all the same. After a kill or a crash, start the server, and then take the backup.
- **After a restore, later batch numbers are given out again.** So never withdraw by a receipt that was
  issued between the backup and the restore. It could take back a different batch, for good.
- Everything since the backup is lost, including withdrawals and changes to keys, so a key that was
  revoked since then works again. A forecast or a withdrawal that's sent again has its new date, and
  may be late.

## Limits

### What may surprise you

- The default scoreboard leaves out a new product's launch, since its baselines have no sales to go by,
  so ask with `baseline=none` to see those weeks and their adjustments.
- A stock-out can blame a planner for an order whose total was right, if they moved units into or out
  of the week that's excluded.
- A revoked key's forecasts still stand, and the admin can post or withdraw as any sender by making
  them a new key.
- A retry after more than a day is a new batch, even with the same `Idempotency-Key`, so it can bring
  back a withdrawn forecast or undo a correction to sales.

### A wrong clock

The machine's clock is trusted, so a wrong one can change a score. Each batch or withdrawal is dated no
earlier than the one before it, until the admin resets the clock. That leaves these cases:

- If the clock is set back to before a deadline, a late forecast or withdrawal counts as on time if
  nothing has arrived since that deadline, or if the admin then resets the clock.
- If anything arrives while the clock runs fast, what follows is dated at least that late until the
  reset. It keeps that date, so a forecast or a withdrawal that came in time can count as late.
- If sales get in for a week that hasn't really ended, everything is dated no earlier than that week's
  end, even after a reset. Forecasts whose deadlines fall sooner are then late, and only restoring a
  backup undoes that.

### Size and time

On four cores, a year's scoreboard for 1,000 products in 5 markets, with 26 versions of each forecast,
took 0.7 s. The server used 140 MB of memory and 175 MB of disk. It also keeps one small row in memory
for each withdrawn batch.

A scoreboard may take two minutes and 256 MiB. Its memory grows with its rows, and with the contenders
and planners in each, but hardly with its weeks. Its time grows with products, markets, weeks and
versions. These were measured with a row for each of 12,000 products in one market, orders of four
weeks, and one version of each forecast. The other rows are groups.

| Years | Contenders | Planners | Rows | Answer |
|-|-|-|-|-|
| 3 | 6: the model, `adjusted`, a rival and three baselines | 1 | 12,002 | 200, in 4 s |
| 5 | 6 | 3 | 24,002 | 200, in 14 s |
| 5 | 15, the most there can be | 3 | 12,002 or 18,002 | 200, in 15 s or less |
| 5 | 15 | 3 | 24,002 | 507 `over_memory` |

After a 507, ask for a group at a time. slow/three_years.sh checks that the first of those fits, which
takes a few minutes. The usual tests check a hundredth of it.

Every page of `GET /orders` scores all the weeks that were asked for, so it takes about as long as
their scoreboard. Its memory grows with `offset`. Of 3 million orders, a page near the end took 2.3 s,
and the server used 175 MB.

## What's proved, and what's only tested

`stet prove --thorough` checks the proofs, and `stet test --thorough --scripts` runs the tests. The
proofs trust the store and the machine's clock, and cover requests that succeed, once they've been
read. These things are proved:

- **What's saved stays true.** Each line of an accepted batch is saved as it was sent. No forecast,
  sales report, withdrawal or deadline is ever changed or removed, and no batch or withdrawal is
  backdated. A forecast has its sender's name, and only they can withdraw its batch. A week has no sales
  until it ends, and batch numbers never go back.
- **Nobody has hindsight.** Forecasts and withdrawals that are dated after a week's or an order's cutoff
  change nothing about how it's scored or counted. Sales that are dated after it change no baseline.
- **The right forecasts compete.** Cutoffs, the forecasts that stood, the adjusted plan, the credited
  planner and the baselines are as described above. A scoreboard never splits an order, or uses
  `last_year` where its week hasn't ended.
- **They compete on the same weeks.** A week is scored, for every contender, exactly when its last
  report says that it had stock and they all forecast it, even if it sold nothing. A week without stock
  is only counted.
- **The totals add up.** A row takes each of its products' weeks and orders once, and a group is the sum
  of any rows directly below it. The totals are the counts of weeks and orders, `sold`, `forecast`,
  `absolute_error`, `bias`, `missing`, `surplus`, `shortfall`, the weekly `adjustments` without their
  percentages, and the orders' overall `value_added`.
- **The figures agree.** Planners add up to `overall`, whose `value_added` is the model's error less the
  adjusted plan's. Error on orders never exceeds weekly error. A `persistent_bias` comes only from scored
  weeks, and is on the side of a `bias` that isn't zero.
- **A model that isn't competing changes none of those totals,** except the counts of `awaiting_sales`,
  `open` and `excluded`.

Every call checks that no total overflows, that a row has each of its products once before it's
finished, and that each forecast it reads is filed under its own weeks. It gets a 500 otherwise.

The rest is only tested, mainly by comparing whole replies with a plain scoreboard over two years of
random posts, and by running the server through crashes and races. That includes:

- Every valid request succeeds, and the others get the right refusal. A key matches its account and
  its role, and the role decides what it may call and whether it's a planner.
- A request is read and passed on correctly, and its reply has the right names, fields and order.
- Means, `weeks_over` and `weeks_under` are right, and halves round to even. A percentage divides the
  right totals, and a bias is flagged exactly when it should be.
- Each planner gets the right turn in an order and the right share of it, whatever a model that isn't
  competing sends.
- `GET /orders` chooses, sorts and pages its orders correctly, and they add up to the top row.
  `GET /forecasts` shows the right `status`.
- Dates of arrival never go back until a reset, and are no later than they have to be.
- A scoreboard's memory doesn't grow with how often forecasts or sales were sent.
- This page's example and its backup commands run as shown.
