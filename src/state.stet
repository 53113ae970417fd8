// The stored data, and the rules that every change to it has to pass.
import time { YearMonth }
import server/saved_state { Tx }
import server/store
import ./contract { Terms }

pub type Zone = near | remote
pub data Lot { zone: Zone }

pub type Title = Text where 1 <= it.char_count() <= 200
pub data Airline { title: Title }

pub type State {
  pub lots: store.Table<Text, Lot> = store.Table(),
  pub airlines: store.Table<Text, Airline> = store.Table(),
  pub terms: store.Table<(Text, YearMonth), Terms> = store.Table(),  // by airline and first month
}

pub State is store.Tables

pub const database = saved_state.Database<State>.new()

pub State is saved_state.Stored {
  fn rules(before: State, after: State, edit tx: Tx) {
    // A new table won't compile until it's listed here.
    State { lots, airlines: _, terms: _ } = after

    // A lot's zone sets the price of every stay that was ever in it.
    tx.guard_rule("a lot never changes", lots.all_old_rows(before.lots, _ => false))
  }
}
