// The plan for the next reset, which all staff share.
part of state

// What's planned for one hold, which is none if it's to be removed.
pub data PlannedWork { id: HoldId, hold: Hold? }

// The hold as it is on the planned wall.
pub spec fn State.as_planned(self, id: HoldId) -> Hold? {
  if @plan.row(id) is some(planned) { planned } else { @holds.row(id) }
}

fn State.find_planned(self, id: HoldId) -> Hold? {
  if @plan.get(id) is some(planned) { planned } else { @holds.get(id) }
}

pub fn State.planned_hold(self, id: HoldId) -> Hold {
  @find_planned(id) else fail Rejection.no_hold
}

pub fn State.planned_changes(self) -> Changes {
  claim every id: HoldId { result.get(id) == @plan.row(id) }

  @plan.all().to_map()
}

// How many holds are on the planned wall. Plain commands can take this over the limit.
pub fn State.planned_size(self) -> Int {
  planned = @plan.all().to_list()
  added = planned.count(((id, hold)) => hold is not none and not @holds.has(id))
  removed = planned.count(((id, hold)) => hold is none and @holds.has(id))
  @holds.size() + added - removed
}

// The planned wall has that hold as given, and the others as it had them.
spec fn State.has_planned(self, earlier: State, id: HoldId, now: Hold?) -> Bool {
  every each: HoldId {
    @as_planned(each) == if each == id { now } else { earlier.as_planned(each) }
  }
}

// Nothing differs but the plan, the ids that have been given out, and who made the change.
pub spec fn State.has_only_planned(self, earlier: State) -> Bool {
  identical(self, State { ..earlier, plan: @plan, holds_placed: @holds_placed, actor: @actor })
}

pub fn State.plan_to_place(edit self, hold: Hold) -> HoldId {
  claim if succeeds { @has_planned(old self, result, hold) }

  if @planned_size() >= max_holds { fail Rejection.full }
  id = @new_hold_id()
  @set_planned(id, hold)
  id
}

// Plans to move or turn a hold, or to remove it if `now` is none.
pub fn State.plan_to_change(edit self, id: HoldId, now: Hold?) {
  claim succeeds == ((old self).as_planned(id) is not none)
  claim if succeeds { @has_planned(old self, id, now) }

  if @find_planned(id) is none { fail Rejection.no_hold }
  @set_planned(id, now)
}

pub fn State.plan_to_restore(edit self, id: HoldId) {
  claim if succeeds { @has_planned(old self, id, (old self).last_stood(id)) }

  hold = @hold_to_restore(id)
  if @find_planned(id) is none and @planned_size() >= max_holds { fail Rejection.full }
  @set_planned(id, hold)
}

// Only the end result counts, so a hold that would end up as it is now isn't in the plan.
fn State.set_planned(edit self, id: HoldId, planned: Hold?) {
  if planned == @holds.get(id) { @plan.remove(id) } else { @plan.put(id, planned) }
}

// Changing a hold at once drops it from the plan. That cancels its planned work, unless it does
// just what was planned.
fn State.work_cancelled_by(self, id: HoldId, now: Hold?) -> PlannedWork? {
  planned = try @plan.get(id)
  if planned == now { none } else { PlannedWork { id, hold: planned } }
}

pub fn State.discard_plan(edit self) { @plan.clear() }

// Makes the whole plan real, which empties it. Returns the climbs that were affected.
pub fn State.commit_plan(edit self) -> List<ClimbId> {
  claim if succeeds { @stays_valid(old self) }
  claim succeeds == ((old self).planned_size() <= 5_000)
  claim if succeeds { @has_changed(old self, (old self).planned_changes(), result) }
  claim if succeeds {
    every id: HoldId {
      @holds.row(id) == (old self).as_planned(id) and @plan.row(id) is none
    }
  }

  if @planned_size() > max_holds { fail Rejection.full }
  @change_holds(@planned_changes())
}
