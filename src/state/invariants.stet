// What's true of every state that's saved. `State.rules` has each change prove that it stays so.
part of state

// Every climb has each of its holds just as it is on the wall. No later hold can be taken for one
// that's gone, since its id will be higher.
spec fn State.mirrors_wall(self) -> Bool {
  (every id: HoldId {
    if @last_stood(id) is not none or @plan.row(id) is not none { Int(id) <= @holds_placed }
  })
    and every id: ClimbId {
      if @climbs.row(id) is some(climb) {
        every slot in climb.route.slots { @is_current(slot) }
      }
    }
}

spec fn State.is_current(self, slot: Slot) -> Bool {
  slot.hold == @holds.row(slot.id) and Int(slot.id) <= @holds_placed
}

// Every climb is as it was saved under its version. No later version is saved yet, and nor is one
// of a climb that's still to be set, so a new version always finds its place free.
pub spec fn State.has_true_history(self) -> Bool {
  (every id: ClimbId {
    if @climbs.row(id) is some(climb) {
      @versions.row((id, climb.version)) is some(saved) and saved.depicts(climb)
    }
  })
    and every key: (ClimbId, Version) {
      if @versions.row(key) is not none {
        Int(key.0) <= @climbs_set
          and if @climbs.row(key.0) is some(climb) { key.1 <= climb.version }
      }
    }
}

// Each name that's on a token, a climb, an invitation, a version or an ascent is taken.
pub spec fn State.has_all_names(self) -> Bool {
  (every name: Name { @tokens.row(name) is none or @is_taken(name) })
    and (every id: ClimbId {
      if @climbs.row(id) is some(climb) {
        @is_taken(climb.author) and every editor in climb.editors { @is_taken(editor) }
      }
    })
    and (every key: (ClimbId, Version) {
      if @versions.row(key) is some(saved) { @is_taken(saved.author) }
    })
    and every key: AscentKey { @ascents.row(key) is none or @is_taken(key.2) }
}

// Every hold and climb is in the news.
pub spec fn State.has_full_news(self) -> Bool {
  @news.is_valid()
    and (every id: HoldId { @holds.row(id) is none or @news.stamp_of(:hold(id)) > 0 })
    and every id: ClimbId { @climbs.row(id) is none or @news.stamp_of(:climb(id)) > 0 }
}

// Each hold or climb that differs from how it was in `earlier` has been announced since.
pub spec fn State.has_announced_since(self, earlier: State) -> Bool {
  @news.continues(earlier.news)
    and (every id: HoldId {
      @holds.row(id) == earlier.holds.row(id) or @news.stamp_of(:hold(id)) > earlier.news.latest
    })
    and every id: ClimbId {
      @climbs.row(id) == earlier.climbs.row(id) or @news.stamp_of(:climb(id)) > earlier.news.latest
    }
}

// `State.rules` asks for these. Claiming them of each command splits its proof into smaller ones.
pub spec fn State.stays_valid(self, earlier: State) -> Bool {
  (if earlier.mirrors_wall() { @mirrors_wall() })
    and (if earlier.has_true_history() { @has_true_history() })
    and if earlier.has_all_names() { @has_all_names() }
}

pub proof fn new_state_is_valid() {
  claim State {}.mirrors_wall() and State {}.has_true_history() and State {}.has_full_news()
  claim State {}.has_all_names()
}

// A state has announced all that differs from any earlier one, however many changes lie between
// them.
pub proof fn announcing_is_transitive(first: State, second: State, third: State) {
  claim first.has_announced_since(first)
  claim if second.has_announced_since(first) and third.has_announced_since(second) {
    third.has_announced_since(first)
  }
}
