// A climb's saved versions, and their ascents.
part of state

pub spec fn State.has_versions_of(self, earlier: State) -> Bool {
  every key: (ClimbId, Version) {
    if earlier.versions.row(key) is some(snapshot) { @versions.row(key) == snapshot }
  }
}

// This is true of a retired climb too.
pub fn State.was_ever_set(self, id: ClimbId) -> Bool { @versions.has((id, 1)) }

pub fn State.snapshot(self, id: ClimbId, version: Version) -> Snapshot {
  if not @was_ever_set(id) { fail Rejection.no_climb }
  @versions.get((id, version)) else fail Rejection.no_version
}

pub spec fn State.could_climb(self, id: ClimbId, version: Version) -> Bool {
  @versions.row((id, 1)) is not none
    and @versions.row((id, version)) is some(saved)
    and not route.is_broken(saved.slots)
}

// The version needn't be the latest, since a hold may have moved while the climber came down.
// Recording it a second time changes nothing.
pub fn State.record_ascent(edit self, id: ClimbId, version: Version, climber: Name, now: Moment) {
  if Route(@snapshot(id, version).slots).span_needed() is none { fail Rejection.broken }
  key = (id, version, climber)
  if not @ascents.has(key) { @ascents.insert(key, Ascent { recorded: now }) }
}
