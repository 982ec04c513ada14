// The stored data.
import server/saved_state
import server/store
import ./rejection { Rejection }
import ./wall { Hold, HoldId }

const max_holds = 5_000

pub type State {
  pub readonly holds: store.Table<HoldId, Hold> = store.Table(),

  // Ids count from 1, and are never used again.
  holds_placed: Size = 0,
}

pub State is store.Tables

pub const database = saved_state.Database<State>.new()

pub State is saved_state.Stored {
  fn rules(_before: State, _after: State, edit _tx: saved_state.Tx) {}
}

// ## The wall

pub fn State.place_hold(edit self, hold: Hold) -> HoldId {
  if @holds.size() >= max_holds { fail Rejection.full }
  @holds_placed += 1
  id = HoldId(@holds_placed)
  @holds.insert(id, hold)
  id
}
