// The stored data, and the rules that every change to it has to pass.
import error
import server/saved_state { Tx }
import server/store
import ./deadline { Deadline }
import ./group { Group }
import ./id { is_id }
import ./sales_report { SalesReport }
import ./units { ForecastUnits }
import ./week { Week, WeekNumber }

pub type Label = Text where 1 <= it.size <= 200

pub data Market { name: Label }
pub data Product { name: Label, group: Group }

// It's in lower case, so that no account can have the admin's id, which is ADMIN_TOKEN.
pub type AccountName = Text
  where is_id(it) and it == it.lower_ascii(), "must be 1 to 64 lower-case letters, digits, - or _"

// Every role may read. The rank is what sign-in tells a route, and doesn't order the roles.
pub table Role | rank: Int {
  manager      | 0
  model        | 1
  planner      | 2
  sales        | 3
}

// An account outlives its key, so that its forecasts are never credited to someone else.
pub data Account { role: Role, key_hash: Text? }  // The hash is in hex.
pub data AccountIndexes { key_hash: store.Index<Text> }

AccountIndexes is store.Indexes<Text, Account> {
  fn add_keys(edit self, _name: Text, account: Account) {
    if account.key_hash is some(hash) { @key_hash.add_unique(hash) }
  }
}

// What one batch forecast for one product and market, in one block of weeks. A row for each week
// would take ten times as many reads to score.
pub data Issue { source: Text, is_adjustment: Bool, received_at: Moment, points: List<Point> }
pub data Point { week: WeekNumber, units: ForecastUnits }

// Blocks are part of the saved keys, so their length can't change.
pub fn block_of(week: WeekNumber) -> Int { week / 13 }

// When each withdrawn batch was withdrawn. It's in memory, since a scoreboard looks up the batch of
// every forecast that it reads.
pub type Withdrawals = store.Table<Int, Moment>

pub type State {
  pub accounts: store.Table<Text, Account, store.InMemory, AccountIndexes> = store.Table(),
  pub markets: store.Table<Text, Market> = store.Table(),
  pub products: store.Table<Text, Product> = store.Table(),
  pub deadlines: store.Table<Text, Deadline> = store.Table(),

  // By product, market, block and batch, so a week's forecasts are in the order that they came.
  pub forecasts: store.Table<(Text, Text, Int, Int), Issue, store.OnDisk> = store.Table(),

  // Who sent each batch of forecasts. Those from before batches could be withdrawn aren't here.
  pub senders: store.Table<Int, Text, store.OnDisk> = store.Table(),

  pub withdrawals: Withdrawals = store.Table(),

  // By product, market, week and batch.
  pub sales: store.Table<(Text, Text, Int, Int), SalesReport, store.OnDisk> = store.Table(),

  pub readonly last_batch: Int = 0,
  pub readonly last_stamp: Moment = Moment.epoch(),
  pub readonly sold_through: Moment = Moment.epoch(),  // the end of the last week that has sales
}

pub State is store.Tables

pub const database = saved_state.Database<State>.new()

pub fn State.new() -> State { State {} }

pub fn State.is_planner(self, name: Str) -> Bool { @accounts.get(name)?.role == :planner }

// Returns the time of arrival for a batch or a withdrawal. Even if the machine's clock has been set
// back, that's not before the last one's, or in a week whose sales are in.
pub fn State.stamp(edit self, now: Moment) -> Moment {
  @last_stamp = max(now, max(@last_stamp, @sold_through))
  @last_stamp
}

// Returns a new batch's number and its time of arrival.
pub fn State.stamp_batch(edit self, now: Moment) -> (Int, Moment) {
  @last_batch += 1
  received_at = @stamp(now)
  (@last_batch, received_at)
}

// Goes by the machine's clock again, though the last batch was dated later.
pub fn State.reset_stamps(edit self, now: Moment) { @last_stamp = now }

pub fn State.mark_sold(edit self, week: Week) { @sold_through = max(@sold_through, week.end()) }

// Whether a new row is dated no earlier than anything known to have happened.
fn is_dated(before: State, after: State, now: Moment, arrival: Moment) -> Bool {
  max(now, before.last_stamp) <= arrival <= after.last_stamp and before.sold_through <= arrival
}

// Whether it's also in a new batch.
fn is_stamped(before: State, after: State, now: Moment, batch: Int, received_at: Moment) -> Bool {
  before.last_batch < batch <= after.last_batch and is_dated(before, after, now, received_at)
}

pub State is saved_state.Stored {
  // A key may be revoked while a request that used it is still running.
  fn check_caller(self, user: saved_state.AppUser, _now: Moment) {
    hash = user.key_hash else return
    if @accounts.get(user.id)?.key_hash != some(hash) { fail error.new(401, code: "key_revoked") }
  }

  fn rules(before: State, after: State, edit tx: Tx) {
    // A new table won't compile until it's listed here.
    State {
      accounts,
      markets,
      products,
      deadlines,
      forecasts,
      senders,
      withdrawals,
      sales,
      last_batch,
      last_stamp: _,
      sold_through,
    } = after

    roles_stay = accounts.all_changes(before.accounts, (_, was, now) => {
      was is none or was?.role == now?.role
    })

    kept_roles_stay = tx.keeps_rule("an account keeps its name and its role", roles_stay)
    proved require kept_roles_stay

    // Removing one would take its weeks out of every score.
    catalog_stays = markets.all_changes(before.markets, (_, _, market) => market is not none)
      and products.all_changes(before.products, (_, _, product) => product is not none)

    kept_catalog_stays = tx.keeps_rule("a market or a product is never removed", catalog_stays)
    proved require kept_catalog_stays

    // A later deadline would let in forecasts that had missed it.
    deadlines_stay = deadlines.all_old_rows(before.deadlines, _ => false)
    kept_deadlines_stay = tx.keeps_rule("a deadline never moves", deadlines_stay)
    proved require kept_deadlines_stay

    forecasts_stay = forecasts.all_old_rows(before.forecasts, _ => false)
    kept_forecasts_stay = tx.keeps_rule("a forecast is never changed or removed", forecasts_stay)
    proved require kept_forecasts_stay

    is_honest = forecasts.all_changes(before.forecasts, ((_, _, _, batch), _, added) => {
      issue = added else return true
      issue.source == tx.user_id
        and issue.is_adjustment == before.is_planner(tx.user_id)
        and is_stamped(before, after, tx.now, batch, issue.received_at)
    })

    kept_is_honest = tx.keeps_rule("a forecast has its true sender and isn't backdated", is_honest)
    proved require kept_is_honest

    // Readers only look in a week's own block, so a forecast in another would be lost.
    is_filed = forecasts.all_changes(before.forecasts, ((_, _, block, _), _, added) => {
      issue = added else return true
      issue.points.all(point => block_of(point.week) == block)
    })

    kept_is_filed = tx.keeps_rule("a forecast is saved under its own block", is_filed)
    proved require kept_is_filed

    // A batch's sender is saved in the change that gives out its number, as its forecasts are.
    senders_are_true = senders.all_changes(before.senders, (batch, was, sender) => {
      was is none and sender == tx.user_id and before.last_batch < batch <= last_batch
    })

    kept_senders_are_true = tx.keeps_rule("a batch keeps its true sender", senders_are_true)
    proved require kept_senders_are_true

    by_sender = withdrawals.all_changes(before.withdrawals, (batch, _, _) => {
      before.senders.get(batch) == tx.user_id
    })

    kept_by_sender = tx.keeps_rule("only its sender can withdraw a batch", by_sender)
    proved require kept_by_sender

    withdrawals_stay = withdrawals.all_changes(before.withdrawals, (_, was, added) => {
      was is none and added is some(withdrawn_at) and is_dated(before, after, tx.now, withdrawn_at)
    })

    kept_withdrawals_stay =
      tx.keeps_rule("a withdrawal is never changed, undone or backdated", withdrawals_stay)
    proved require kept_withdrawals_stay

    // The highest batch is taken as the last to arrive.
    kept_batches_rise =
      tx.keeps_rule("batch numbers never go back", before.last_batch <= last_batch)
    proved require kept_batches_rise

    // Baselines are worked out from the reports that had arrived by a deadline.
    sales_stay = sales.all_changes(before.sales, ((_, _, _, batch), was, added) => {
      was is none
        and added is some(report)
        and is_stamped(before, after, tx.now, batch, report.received_at)
    })

    kept_sales_stay =
      tx.keeps_rule("a sales report is never changed, removed or backdated", sales_stay)
    proved require kept_sales_stay

    // Part of a week's sales would make forecasts look too high, and baselines too low.
    weeks_had_ended = sales.all_changes(before.sales, ((_, _, week, _), _, _) => {
      WeekNumber.of(week) is some(number) and Week { number }.end() <= tx.now
    })

    kept_weeks_had_ended = tx.keeps_rule("a week has no sales until it ends", weeks_had_ended)
    proved require kept_weeks_had_ended

    // With the rules on forecasts and withdrawals, this makes a week's standing forecasts final
    // once it has sales.
    weeks_stay_closed = before.sold_through <= sold_through
      and sales.all_changes(before.sales, ((_, _, week, _), _, _) => {
        WeekNumber.of(week) is some(number) and Week { number }.end() <= sold_through
      })

    kept_weeks_stay_closed =
      tx.keeps_rule("a week that has sales is never reopened", weeks_stay_closed)
    proved require kept_weeks_stay_closed
  }
}
