// What the store adds to every change, and the rules that it then checks.
part of state

pub State is saved_state.Stored {
  // Announcing the changes here means that no command can forget to.
  fn add_to_change(before: State, edit after: State, edit _tx: saved_state.Tx) {
    holds = changed_keys(before.holds, after.holds).map(id => Subject.hold(id))
    climbs = changed_keys(before.climbs, after.climbs).map(id => Subject.climb(id))
    after.news.announce_all(holds + climbs)

    is_same_plan = after.plan.all_changes(before.plan, (_, _, _) => false)
    if not is_same_plan { after.plan_revision += 1 }
  }

  // This runs after every change, and nothing is saved if a rule is broken. Each rule is a
  // function below, but its `proved require` has to be here to be proved of every change.
  fn rules(before: State, after: State, edit tx: saved_state.Tx) {
    kept_wall = tx.keeps_rule("only staff change the wall", only_staff_set_holds(before, after))
    proved require kept_wall

    kept_plan = tx.keeps_rule("only staff change the plan", only_staff_plan(before, after))
    proved require kept_plan

    kept_removals =
      tx.keeps_rule("a removed hold is kept as it last stood", removals_are_kept(before, after))
    proved require kept_removals

    kept_members =
      tx.keeps_rule("only staff enroll and revoke members", only_staff_enroll(before, after))
    proved require kept_members

    kept_names =
      tx.keeps_rule("only staff take a name, and it stays taken", names_stay(before, after))
    proved require kept_names

    kept_versions =
      tx.keeps_rule("a version is never changed or removed", versions_are_fixed(before, after))
    proved require kept_versions

    kept_ascents = tx.keeps_rule(
      "a member only adds their own ascents, of real versions",
      ascents_are_fixed(before, after),
    )
    proved require kept_ascents

    is_as_saved = versions_are_true(before, after)
    tx.guard_rule("a climb is as it was saved under its version", is_as_saved)

    kept_order = tx.keeps_rule(
      "a climb keeps its title, and never goes back",
      climbs_go_forward(before, after),
    )
    proved require kept_order

    kept_choices = tx.keeps_rule(
      "each choice of holds makes a new version",
      choices_have_versions(before, after),
    )
    proved require kept_choices

    kept_consent = tx.keeps_rule(
      "a climb is changed only with its author's consent",
      authors_consent(before, after),
    )
    proved require kept_consent

    // A proof can't see that `changed_keys` misses none, so that's checked here.
    is_announced = announces_changes(before, after)
    tx.guard_rule("each hold or climb that changes is announced", is_announced)

    if not tx.skips_proof {
      // **Rechecking.** No change leaves a climb that's out of step with the wall.
      proved require if before.mirrors_wall() { after.mirrors_wall() }

      // **Versions.** No change leaves a climb that differs from what's saved under its version.
      proved require if before.has_true_history() { after.has_true_history() and is_as_saved }

      // **Names.** No change leaves anything under a name that isn't taken.
      proved require if before.has_all_names() { after.has_all_names() }

      // **News.** These are all that a viewer's live list relies on.
      proved require if is_announced { after.has_announced_since(before) }
      proved require if is_announced and before.has_full_news() { after.has_full_news() }
    }
  }
}

// ## What only staff do

fn State.is_by_staff(self) -> Bool { @actor is some(:staff) }

fn only_staff_set_holds(before: State, after: State) -> Bool {
  after.holds.all_changes(before.holds, (_, _, _) => after.is_by_staff())
}

fn only_staff_plan(before: State, after: State) -> Bool {
  after.plan.all_changes(before.plan, (_, _, _) => after.is_by_staff())
}

fn only_staff_enroll(before: State, after: State) -> Bool {
  after.tokens.all_changes(before.tokens, (_, _, _) => after.is_by_staff())
}

fn names_stay(before: State, after: State) -> Bool {
  after.names.all_changes(before.names, (_, was, _) => was is none and after.is_by_staff())
}

// ## What's kept

// **Restoring.** What's kept of a hold is how it stood just before it was removed.
fn removals_are_kept(before: State, after: State) -> Bool {
  after.holds.all_changes(before.holds, (id, was, now) => {
    now is not none or after.taken_down.get(id) == was
  })
    and after.taken_down.all_changes(before.taken_down, (id, _, kept) => {
      kept is not none and kept == before.holds.get(id) and not after.holds.has(id)
    })
}

fn versions_are_fixed(before: State, after: State) -> Bool {
  after.versions.all_old_rows(before.versions, _ => false)
}

// **Ascents.** An ascent names a version, and neither of them ever changes.
fn ascents_are_fixed(before: State, after: State) -> Bool {
  after.ascents.all_changes(before.ascents, (key, was, _) => {
    was is none and after.versions.has((key.0, key.1)) and after.actor == Actor.member(key.2)
  })
}

// ## How a climb may change

fn versions_are_true(before: State, after: State) -> Bool {
  after.climbs.all_changes(before.climbs, (id, _, now) => {
    climb = now else return true
    after.versions.get((id, climb.version)) is some(saved) and saved.depicts(climb)
  })
}

fn climbs_go_forward(before: State, after: State) -> Bool {
  after.climbs.all_changes(before.climbs, (id, was, now) => {
    match (was, now) {
      (some(earlier), some(later)) =>
        later.title == earlier.title and later.version >= earlier.version
      (none, some(added)) => Int(id) > before.climbs_set and added.version == 1
      (_, none) => true
    }
  }) and after.climbs_set >= before.climbs_set
}

// **Edits.** An edit names the version that it was made to, and replaces what was chosen. So it
// could overwrite a choice unseen if that didn't make a new version.
fn choices_have_versions(before: State, after: State) -> Bool {
  after.climbs.all_changes(before.climbs, (_, was, now) => {
    (some(earlier), some(later)) = (was, now) else return true
    later.chosen == earlier.chosen or later.version > earlier.version
  })
}

// **Consent.** A climb's holds change only with its author's consent. Staff may retire it.
fn authors_consent(before: State, after: State) -> Bool {
  after.climbs.all_changes(before.climbs, (_, was, now) => {
    match (was, now) {
      (some(earlier), some(later)) => has_consent(after.actor, earlier, later)
      (none, some(added)) => after.actor == Actor.member(added.author)
      (some(retired), none) => after.is_by_staff() or after.actor == Actor.member(retired.author)
      (none, none) => true
    }
  })
}

// An invitation is consent to ordinary edits. It doesn't cover replacing, dropping or accepting a
// hold that the staff have changed.
fn has_consent(actor: Actor?, was: Climb, now: Climb) -> Bool {
  if now.author != was.author { return false }
  if actor == Actor.member(was.author) { return true }
  if now.editors != was.editors { return false }
  if has_same_choices(was, now) { return true }
  actor is some(:member(editor)) and was.editors.has(editor) and was.chosen == was.route.slots
}

fn has_same_choices(was: Climb, now: Climb) -> Bool {
  now.chosen == was.chosen and now.route.ids() == was.route.ids()
}

// ## The news

fn changed_keys<K: store.SavedKey, V: Copy + Owned + Equal, By: store.Indexes<K, V>>(
  before: store.Table<K, V, store.InMemory, By>,
  after: store.Table<K, V, store.InMemory, By>,
) -> List<K> {
  var keys = List<K>()
  _ = after.all_changes(before, (key, _, _) => {
    keys.push(key)
    true
  })

  keys
}

fn announces_changes(before: State, after: State) -> Bool {
  claim if result
      and after.holds.has_same_origin(before.holds)
      and after.climbs.has_same_origin(before.climbs)
      and after.news.continues(before.news) {
    after.has_announced_since(before)
  }

  since = before.news.latest
  after.holds.all_changes(before.holds, (id, _, _) => after.news.stamp_of(:hold(id)) > since)
    and after.climbs.all_changes(
      before.climbs,
      (id, _, _) => after.news.stamp_of(:climb(id)) > since,
    )
}
