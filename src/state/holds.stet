// Changing the holds on the wall, and rechecking the climbs that use them.
part of state

const max_holds = 5_000

// Real and planned holds share one series of ids, so a planned one keeps its id when it's
// committed.
fn State.new_hold_id(edit self) -> HoldId {
  @holds_placed += 1
  HoldId(@holds_placed)
}

pub fn State.place_hold(edit self, hold: Hold) -> HoldId {
  if @holds.size() >= max_holds { fail Rejection.full }
  id = @new_hold_id()
  @holds.insert(id, hold)
  id
}

pub fn State.hold(self, id: HoldId) -> Hold { @holds.get(id) else fail Rejection.no_hold }

// What a change to one hold did to the climbs and to the plan.
pub data Fallout { affected: List<ClimbId> = [], cancelled: PlannedWork? = none }

// Moves or turns a hold, or removes it if `now` is none.
pub fn State.change_hold(edit self, id: HoldId, now: Hold?) -> Fallout {
  claim if succeeds { @stays_valid(old self) }
  claim succeeds == ((old @holds).row(id) is not none)
  claim if succeeds { @has_changed_one(old self, id, now, result) }
  claim if fails { identical(self, old self) }

  if now == @hold(id) { return Fallout {} }
  @change_one(id, now)
}

pub spec fn State.last_stood(self, id: HoldId) -> Hold? { @holds.row(id) else @taken_down.row(id) }

// Returns the hold as it last stood on the wall, which for one that's there is as it is now.
fn State.hold_to_restore(self, id: HoldId) -> Hold {
  @holds.get(id) else @taken_down.get(id) else fail Rejection.no_hold
}

// Puts a removed hold back.
pub fn State.restore_hold(edit self, id: HoldId) -> Fallout {
  claim if succeeds { @stays_valid(old self) }
  spec has_room = (old @holds).row(id) is not none or (old @holds).size() < 5_000
  claim succeeds == ((old self).last_stood(id) is not none and has_room)
  claim if succeeds {
    @has_changed_one(old self, id, (old self).last_stood(id), result)
  }

  hold = @hold_to_restore(id)
  if @holds.has(id) { return Fallout {} }
  if @holds.size() >= max_holds { fail Rejection.full }
  @change_one(id, hold)
}

fn State.change_one(edit self, id: HoldId, now: Hold?) -> Fallout {
  cancelled = @work_cancelled_by(id, now)
  Fallout { affected: @change_holds(only(id, now)), cancelled }
}

fn only(id: HoldId, now: Hold?) -> Changes {
  claim result.size == 1 and result.get(id) is some(set) and set == now

  var changes = Changes()
  changes[id] = now
  changes
}

// That hold is now as given, and the others are as they were. If it really changed, each climb that
// uses it is listed once, and has a new version. The other climbs are left alone. Whatever else had
// been planned for the hold is given as cancelled.
pub spec fn State.has_changed_one(
  self,
  earlier: State,
  id: HoldId,
  now: Hold?,
  fallout: Fallout,
) -> Bool {
  if now == earlier.holds.row(id) {
    fallout.affected.size == 0 and fallout.cancelled is none and identical(self, earlier)
  } else {
    @has_changed(earlier, only(id, now), fallout.affected)
      and if earlier.plan.row(id) is some(planned) and planned != now {
        fallout.cancelled == PlannedWork { id, hold: planned }
      } else {
        fallout.cancelled is none
      }
  }
}

// Those holds are now as given and out of the plan, and the others are as they were. Each climb
// that uses any of them is listed once, and has one new version. The other climbs are left alone.
pub spec fn State.has_changed(self, earlier: State, changes: Changes, affected: [ClimbId]) -> Bool {
  @has_set_all(earlier, changes) and affected.all_distinct(id => id) and every id: ClimbId {
    was = earlier.climbs.row(id)
    if was is some(climb) and any slot in climb.route.slots { changes.has(slot.id) } {
      affected.has(id) and @climbs.row(id) is some(later) and later.is_recheck_of(climb, changes)
    } else {
      not affected.has(id) and @climbs.row(id) == was
    }
  }
}

// Changes some holds all at once, and drops them from the plan. Returns the climbs that were
// affected.
fn State.change_holds(edit self, changes: Changes) -> List<ClimbId> {
  spec are_known = every id: HoldId {
    if changes.has(id) { Int(id) <= old @holds_placed }
  }

  claim if (old self).mirrors_wall() and are_known { @mirrors_wall() }
  claim if (old self).has_true_history() { @has_true_history() }
  claim if (old self).has_all_names() { @has_all_names() }
  claim @has_versions_of(old self) and @climbs.has_same_origin(old @climbs)
  claim @has_changed(old self, changes, result)

  @set_holds(changes)

  var affected = List<ClimbId>()
  climb_ids = @climbs.all().keys()
  for done, climb_id in climb_ids {
    invariant @has_versions_of(old self) and @climbs.has_same_origin(old @climbs)
    invariant if (old self).mirrors_wall() and are_known {
      every other: ClimbId {
        if @climbs.row(other) is some(each) {
          every slot in each.route.slots {
            @is_current(slot) or (changes.has(slot.id) and climb_ids[done..].has(other))
          }
        }
      }
    }

    invariant affected.all_distinct(each => each) and every each: ClimbId {
      spec was = (old @climbs).row(each)
      if climb_ids[..done].has(each)
          and was is some(earlier)
          and earlier.route.is_affected_by(changes) {
        affected.has(each)
          and @climbs.row(each) is some(later)
          and later.is_recheck_of(earlier, changes)
      } else {
        not affected.has(each) and @climbs.row(each) == was
      }
    }

    var climb = @climbs.get(climb_id) else panic("the key was just listed")
    if not climb.route.is_affected_by(changes) { continue }
    climb.recheck(changes)
    @save_climb(climb_id, climb)
    affected.push(climb_id)
  }

  affected
}

// This leaves the climbs out of step, until they're rechecked.
fn State.set_holds(edit self, changes: Changes) {
  claim @has_set_all(old self, changes)

  for id, now in changes {
    invariant every each: HoldId {
      if changes.get(each) is some(set) and not _rest.has(each) {
        @has_set(old self, each, set)
      } else {
        @has_left_alone(old self, each)
      }
    }

    @plan.remove(id)
    if now is some(hold) {
      @holds.put(id, hold)
    } else if @holds.get(id) is some(was) {
      @taken_down.put(id, was)
      @holds.remove(id)
    }
  }
}

spec fn State.has_set_all(self, earlier: State, changes: Changes) -> Bool {
  @holds.has_same_origin(earlier.holds)
    and @plan.has_same_origin(earlier.plan)
    and @taken_down.has_same_origin(earlier.taken_down)
    and every id: HoldId {
      if changes.get(id) is some(now) {
        @has_set(earlier, id, now)
      } else {
        @has_left_alone(earlier, id)
      }
    }
}

spec fn State.has_set(self, earlier: State, id: HoldId, now: Hold?) -> Bool {
  kept = if now is none { earlier.last_stood(id) } else { earlier.taken_down.row(id) }
  @holds.row(id) == now and @plan.row(id) is none and @taken_down.row(id) == kept
}

spec fn State.has_left_alone(self, earlier: State, id: HoldId) -> Bool {
  @holds.row(id) == earlier.holds.row(id)
    and @plan.row(id) == earlier.plan.row(id)
    and @taken_down.row(id) == earlier.taken_down.row(id)
}
