// The stored data, and the rules that every change to it has to pass.
import server/saved_state { Tx }
import server/store

pub type Zone = near | remote
pub data Lot { zone: Zone }

pub type State { pub lots: store.Table<Text, Lot> = store.Table() }
pub State is store.Tables

pub const database = saved_state.Database<State>.new()

pub State is saved_state.Stored {
  fn rules(before: State, after: State, edit tx: Tx) {
    State { lots } = after  // A new table won't compile until it's listed here.

    // A lot's zone sets the price of every stay that was ever in it.
    tx.guard_rule("a lot never changes", lots.all_old_rows(before.lots, _ => false))
  }
}
