// The stored data, and the rules that every change to it has to pass.
import server/saved_state { Tx }
import server/store

// The id of a product, a market or a deadline. It needs no escaping in a URL.
pub type Id = Text where is_id(it), "must be 1 to 64 letters, digits, - or _"

fn is_id(text: Str) -> Bool {
  1 <= text.size <= 64 and text.bytes.all(c => c.is_letter() or c.is_digit() or c is '-' | '_')
}

pub type Label = Text where 1 <= it.size <= 200

pub data Market { name: Label }

pub type State { pub markets: store.Table<Text, Market> = store.Table() }
pub State is store.Tables

pub const database = saved_state.Database<State>.new()

pub State is saved_state.Stored {
  fn rules(before: State, after: State, edit tx: Tx) {
    // A new table won't compile until it's listed here.
    State { markets } = after

    markets_stay = markets.all_changes(before.markets, (_, _, market) => market is not none)
    tx.guard_rule("a market is never removed", markets_stay)
  }
}
