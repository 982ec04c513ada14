// The plan for the next reset, which all staff share.
part of state

// The hold as it is on the planned wall.
pub spec fn State.as_planned(self, id: HoldId) -> Hold? {
  if @plan.row(id) is some(planned) { planned } else { @holds.row(id) }
}

fn State.find_planned(self, id: HoldId) -> Hold? {
  if @plan.get(id) is some(planned) { planned } else { @holds.get(id) }
}

pub fn State.planned_hold(self, id: HoldId) -> Hold {
  @find_planned(id) else fail Rejection.no_hold
}

// How many holds are on the planned wall. Plain commands can take this over the limit.
pub fn State.planned_size(self) -> Int {
  planned = @plan.all().to_list()
  added = planned.count(((id, hold)) => hold is not none and not @holds.has(id))
  removed = planned.count(((id, hold)) => hold is none and @holds.has(id))
  @holds.size() + added - removed
}

pub fn State.plan_to_place(edit self, hold: Hold) -> HoldId {
  if @planned_size() >= max_holds { fail Rejection.full }
  @holds_placed += 1
  id = HoldId(@holds_placed)
  @set_planned(id, hold)
  id
}

// Plans to move or turn a hold, or to remove it if `now` is none.
pub fn State.plan_to_change(edit self, id: HoldId, now: Hold?) {
  if @find_planned(id) is none { fail Rejection.no_hold }
  @set_planned(id, now)
}

pub fn State.plan_to_restore(edit self, id: HoldId) {
  hold = @hold_to_restore(id)
  if @find_planned(id) is none and @planned_size() >= max_holds { fail Rejection.full }
  @set_planned(id, hold)
}

// Only the end result counts, so a hold that would end up as it is now isn't in the plan.
fn State.set_planned(edit self, id: HoldId, planned: Hold?) {
  if planned == @holds.get(id) { @plan.remove(id) } else { @plan.put(id, planned) }
}

pub fn State.discard_plan(edit self) { @plan.clear() }

// Makes the whole plan real, which empties it. Returns the climbs that were affected.
pub fn State.commit_plan(edit self) -> List<ClimbId> {
  if @planned_size() > max_holds { fail Rejection.full }
  @change_holds(@plan.all().to_map())
}
