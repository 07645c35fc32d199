// The stored data, and the rules that every change to it has to pass.
import error
import server/saved_state { Tx }
import server/store
import ./deadline { Deadline }
import ./group { Group }
import ./id { is_id }

pub type Label = Text where 1 <= it.size <= 200

pub data Market { name: Label }
pub data Product { name: Label, group: Group }

// It's in lower case, so that no account can have the admin's id, which is ADMIN_TOKEN.
pub type AccountName = Text
  where is_id(it) and it == it.lower_ascii(), "must be 1 to 64 lower-case letters, digits, - or _"

// Every role may read. The rank is what sign-in tells a route, and doesn't order the roles.
pub table Role | rank: Int {
  manager      | 0
  model        | 1
  planner      | 2
  sales        | 3
}

// An account outlives its key, so that its forecasts are never credited to someone else.
pub data Account { role: Role, key_hash: [u8; 32]? }
pub data AccountIndexes { key_hash: store.Index<[u8; 32]> }

AccountIndexes is store.Indexes<Text, Account> {
  fn add_keys(edit self, _name: Text, account: Account) {
    if account.key_hash is some(hash) { @key_hash.add_unique(hash) }
  }
}

pub type State {
  pub accounts: store.Table<Text, Account, store.InMemory, AccountIndexes> = store.Table(),
  pub markets: store.Table<Text, Market> = store.Table(),
  pub products: store.Table<Text, Product> = store.Table(),
  pub deadlines: store.Table<Text, Deadline> = store.Table(),
}

pub State is store.Tables

pub const database = saved_state.Database<State>.new()

pub State is saved_state.Stored {
  // A key may be revoked while a request that used it is still running.
  fn check_caller(self, user: saved_state.AppUser, _now: Moment) {
    hash = user.key_hash else return
    if @accounts.get(user.id)?.key_hash != some(hash) { fail error.new(401, code: "key_revoked") }
  }

  fn rules(before: State, after: State, edit tx: Tx) {
    // A new table won't compile until it's listed here.
    State { accounts, markets, products, deadlines } = after

    roles_stay = accounts.all_changes(before.accounts, (_, was, now) => {
      was is none or was?.role == now?.role
    })

    tx.guard_rule("an account keeps its name and its role", roles_stay)

    // Removing one would take its weeks out of every score.
    catalog_stays = markets.all_changes(before.markets, (_, _, market) => market is not none)
      and products.all_changes(before.products, (_, _, product) => product is not none)

    tx.guard_rule("a market or a product is never removed", catalog_stays)

    // A later deadline would let in forecasts that had missed it.
    deadlines_stay = deadlines.all_old_rows(before.deadlines, _ => false)
    tx.guard_rule("a deadline never moves", deadlines_stay)
  }
}
