// The stored data. Its parts in state/ have the rules that every change has to follow, what's true
// of every state that's saved, and the changes themselves, by subject.
part state/rules, state/invariants
part state/members, state/old_names, state/holds, state/plan, state/climbs, state/history

import server/saved_state
import server/store
import ./climb { Climb, ClimbId, Title, Version }
import ./news { News, Subject }
import ./people { Actor, Caller, Name, TokenHash }
import ./reach
import ./rejection { Rejection }
import ./route { Filter, Route, Slots }
import ./wall { Changes, Hold, HoldId, Slot, Span }

pub data ClimbIndexes { author: store.Index<Text> }

pub ClimbIndexes is store.Indexes<ClimbId, Climb> {
  fn add_keys(edit self, _id: ClimbId, climb: Climb) { @author.add(climb.author) }
}

// One version of a climb, as it was on the wall.
pub data Snapshot { title: Title, author: Name, slots: Slots }

fn Snapshot.depicts(self, climb: Climb) -> Bool {
  @title == climb.title and @author == climb.author and @slots == climb.route.slots
}

// An ascent is filed under the version that was climbed, and who climbed it.
pub type AscentKey = (ClimbId, Version, Name)
pub data Ascent { recorded: Moment }

pub type State {
  pub readonly holds: store.Table<HoldId, Hold> = store.Table(),
  pub readonly climbs: store.Table<ClimbId, Climb, store.InMemory, ClimbIndexes> = store.Table(),
  tokens: store.Table<Name, TokenHash> = store.Table(),

  // How each hold that's to change will be after the next reset, or none if it's to be removed.
  pub readonly plan: store.Table<HoldId, Hold?> = store.Table(),
  pub readonly plan_revision: Size = 0,  // This goes up whenever the plan changes.

  pub readonly news: News = News(),

  // These only ever grow. `names` has each one that was ever enrolled.
  names: store.Table<Name, (), store.OnDisk> = store.Table(),
  versions: store.Table<(ClimbId, Version), Snapshot, store.OnDisk> = store.Table(),
  pub readonly ascents: store.Table<AscentKey, Ascent, store.OnDisk> = store.Table(),

  // How each hold stood when it was last removed. It stays here if it's put back.
  taken_down: store.Table<HoldId, Hold, store.OnDisk> = store.Table(),

  // Who the latest change was made for. The rules go by this.
  pub readonly actor: Actor? = none,

  // Ids count from 1, and are never used again.
  holds_placed: Size = 0,
  climbs_set: Size = 0,
}

pub State is store.Tables

pub fn State.new() -> State { State {} }

pub const database = saved_state.Database<State>.new()
