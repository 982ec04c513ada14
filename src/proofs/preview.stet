// Proves that a commit does what its preview showed. The server calls nothing here.
part of preview

// **Commits.** Staff preview the plan in `earlier`, and commit it in `later`, whatever has happened
// in between. If the two have the same basis, which is what the mark stands for, then the commit
// fails or does just what was shown.
pub fn commit_is_as_previewed(earlier: State, edit later: State) -> ProofOnly<Bool> {
  // `State.rules` shows this of the states that are saved.
  spec are_saved = earlier.has_true_history()
    and (old later).has_true_history()
    and (old later).has_versions_of(earlier)
  claim if are_saved { result }

  shown = of(earlier)
  if basis_of(later) != shown.basis { return proof_only(true) }
  changes = earlier.planned_changes()
  proof if are_saved { preview_still_holds(shown, changes, earlier, later) }
  commit_as_shown(shown, changes, edit later)
}

// A climb that still has its version still has its holds, so the plan would do the same to it.
proof fn preview_still_holds(shown: Preview, changes: Changes, earlier: State, later: State) {
  require earlier.has_true_history() and later.has_true_history() and later.has_versions_of(earlier)
  require shown.is_of(earlier, changes) and shown.basis.is_of(later)
  claim shown.is_of(later, changes)

  prove every (id, version) in shown.basis.climbs {
    earlier.climbs.row(id) is some(was)
      and later.climbs.row(id) is some(now)
      and was.version == version
      and now.version == version
      and was.route.slots == now.route.slots
  }
}

fn commit_as_shown(shown: Preview, changes: Changes, edit state: State) -> ProofOnly<Bool> {
  spec is_current = shown.is_of(old state, changes)
  claim if is_current { result }

  affected = state.commit_plan() catch _ { return proof_only(true) }

  proof if is_current {
    climbs_are_as_shown(shown, changes, old state, state, affected)
  }

  proof_only(
    shown.has_holds_of(old state, state) and shown.has_climbs_of(old state, state, affected)
  )
}

proof fn climbs_are_as_shown(
  shown: Preview,
  changes: Changes,
  before: State,
  after: State,
  affected: [ClimbId],
) {
  require shown.is_of(before, changes) and after.has_changed(before, changes, affected)
  claim shown.has_climbs_of(before, after, affected)

  prove every (id, _) in shown.basis.climbs {
    affected.has(id)
      and before.climbs.row(id) is some(was)
      and after.climbs.row(id) is some(now)
      and now.is_recheck_of(was, changes)
  }

  prove every id in affected {
    before.climbs.row(id) is some(was) and shown.basis.climbs.has((id, was.version))
  }
}

// Each hold that was shown is as it was shown, and no other has changed.
spec fn Preview.has_holds_of(self, before: State, after: State) -> Bool {
  (every (id, hold) in @basis.holds { after.holds.row(id) == hold }) and every id: HoldId {
    after.holds.row(id) == before.holds.row(id) or any entry in @basis.holds { entry.0 == id }
  }
}

// Each climb that was shown is in the reply, with the version and the spans that were shown. No
// other is in the reply, or has changed.
spec fn Preview.has_climbs_of(self, before: State, after: State, affected: [ClimbId]) -> Bool {
  (every effect in @effects {
    affected.has(effect.climb)
      and before.climbs.row(effect.climb) is some(was)
      and after.climbs.row(effect.climb) is some(now)
      and now.version == effect.version
      and reach.needs(was.route.slots, effect.was)
      and reach.needs(now.route.slots, effect.needs)
  })
    and every id: ClimbId {
      (any effect in @effects { effect.climb == id })
        or (not affected.has(id) and after.climbs.row(id) == before.climbs.row(id))
    }
}
