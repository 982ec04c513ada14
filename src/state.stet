// The stored data, and the rules that every change to it has to follow.
part plan

import server/saved_state
import server/store
import ./climb { Climb, ClimbId, Title, Version }
import ./news { News, Subject }
import ./people { Actor, Caller, Name, TokenHash }
import ./reach
import ./rejection { Rejection }
import ./route { Filter, Route, Slots }
import ./wall { Changes, Hold, HoldId, Slot, Span }

const max_holds = 5_000
const max_members = 50_000
const max_climbs = 10_000
const max_climbs_per_author = 500

pub data ClimbIndexes { author: store.Index<Text> }

pub ClimbIndexes is store.Indexes<ClimbId, Climb> {
  fn add_keys(edit self, _id: ClimbId, climb: Climb) { @author.add(climb.author) }
}

// One version of a climb, as it was on the wall.
pub data Snapshot { title: Title, author: Name, slots: Slots }

fn Snapshot.depicts(self, climb: Climb) -> Bool {
  @title == climb.title and @author == climb.author and @slots == climb.route.slots
}

// An ascent is filed under the version that was climbed, and who climbed it.
pub type AscentKey = (ClimbId, Version, Name)
pub data Ascent { recorded: Moment }

pub type State {
  pub readonly holds: store.Table<HoldId, Hold> = store.Table(),
  pub readonly climbs: store.Table<ClimbId, Climb, store.InMemory, ClimbIndexes> = store.Table(),
  tokens: store.Table<Name, TokenHash> = store.Table(),

  // How each hold that's to change will be after the next reset, or none if it's to be removed.
  pub readonly plan: store.Table<HoldId, Hold?> = store.Table(),
  pub readonly plan_revision: Size = 0,  // This goes up whenever the plan changes.

  pub readonly news: News = News(),

  // These only ever grow. `names` has each one that was ever enrolled.
  names: store.Table<Name, (), store.OnDisk> = store.Table(),
  versions: store.Table<(ClimbId, Version), Snapshot, store.OnDisk> = store.Table(),
  pub readonly ascents: store.Table<AscentKey, Ascent, store.OnDisk> = store.Table(),

  // How each hold stood when it was last removed. It stays here if it's put back.
  taken_down: store.Table<HoldId, Hold, store.OnDisk> = store.Table(),

  // Who the latest change was made for. The rules go by this.
  pub readonly actor: Actor? = none,

  // Ids count from 1, and are never used again.
  holds_placed: Size = 0,
  climbs_set: Size = 0,
}

pub State is store.Tables

pub fn State.new() -> State { State {} }

pub const database = saved_state.Database<State>.new()

pub State is saved_state.Stored {
  // Announcing the changes here means that no command can forget to.
  fn add_to_change(before: State, edit after: State, edit _tx: saved_state.Tx) {
    holds = changed_keys(before.holds, after.holds).map(id => Subject.hold(id))
    climbs = changed_keys(before.climbs, after.climbs).map(id => Subject.climb(id))
    after.news.announce_all(holds + climbs)

    is_same_plan = after.plan.all_changes(before.plan, (_, _, _) => false)
    if not is_same_plan { after.plan_revision += 1 }
  }

  // This runs after every change, and nothing is saved if a rule is broken.
  fn rules(before: State, after: State, edit tx: saved_state.Tx) {
    is_staff = after.actor is some(:staff)

    only_staff_set_holds = after.holds.all_changes(before.holds, (_, _, _) => is_staff)
    kept_wall = tx.keeps_rule("only staff change the wall", only_staff_set_holds)
    proved require kept_wall

    only_staff_plan = after.plan.all_changes(before.plan, (_, _, _) => is_staff)
    kept_plan = tx.keeps_rule("only staff change the plan", only_staff_plan)
    proved require kept_plan

    // **Restoring.** What's kept of a hold is how it stood just before it was removed.
    removals_are_kept = after.holds.all_changes(before.holds, (id, was, now) => {
      now is not none or after.taken_down.get(id) == was
    })
      and after.taken_down.all_changes(before.taken_down, (id, _, kept) => {
        kept is not none and kept == before.holds.get(id) and not after.holds.has(id)
      })

    kept_removals = tx.keeps_rule("a removed hold is kept as it last stood", removals_are_kept)
    proved require kept_removals

    only_staff_enroll = after.tokens.all_changes(before.tokens, (_, _, _) => is_staff)
    kept_members = tx.keeps_rule("only staff enroll and revoke members", only_staff_enroll)
    proved require kept_members

    names_stay = after.names.all_changes(before.names, (_, was, _) => was is none and is_staff)
    kept_names = tx.keeps_rule("only staff take a name, and it stays taken", names_stay)
    proved require kept_names

    // **Ascents.** An ascent names a version, and neither of them ever changes.
    versions_are_fixed = after.versions.all_old_rows(before.versions, _ => false)
    kept_versions = tx.keeps_rule("a version is never changed or removed", versions_are_fixed)
    proved require kept_versions

    ascents_are_fixed = after.ascents.all_changes(before.ascents, (key, was, _) => {
      was is none and after.versions.has((key.0, key.1)) and after.actor == Actor.member(key.2)
    })

    kept_ascents =
      tx.keeps_rule("a member only adds their own ascents, of real versions", ascents_are_fixed)
    proved require kept_ascents

    versions_are_true = after.climbs.all_changes(before.climbs, (id, _, now) => {
      climb = now else return true
      after.versions.get((id, climb.version)) is some(saved) and saved.depicts(climb)
    })

    tx.guard_rule("a climb is as it was saved under its version", versions_are_true)

    climbs_go_forward = after.climbs.all_changes(before.climbs, (id, was, now) => {
      match (was, now) {
        (some(earlier), some(later)) =>
          later.title == earlier.title and later.version >= earlier.version
        (none, some(added)) => Int(id) > before.climbs_set and added.version == 1
        (_, none) => true
      }
    })

    kept_order = tx.keeps_rule(
      "a climb keeps its title, and never goes back",
      climbs_go_forward and after.climbs_set >= before.climbs_set,
    )
    proved require kept_order

    // **Edits.** An edit names the version that it was made to, and replaces what was chosen. So it
    // could overwrite a choice unseen if that didn't make a new version.
    choices_have_versions = after.climbs.all_changes(before.climbs, (_, was, now) => {
      (some(earlier), some(later)) = (was, now) else return true
      later.chosen == earlier.chosen or later.version > earlier.version
    })

    kept_choices = tx.keeps_rule("each choice of holds makes a new version", choices_have_versions)
    proved require kept_choices

    // **Consent.** A climb's holds change only with its author's consent. Staff may retire it.
    authors_consent = after.climbs.all_changes(before.climbs, (_, was, now) => {
      match (was, now) {
        (some(earlier), some(later)) => has_consent(after.actor, earlier, later)
        (none, some(added)) => after.actor == Actor.member(added.author)
        (some(retired), none) => is_staff or after.actor == Actor.member(retired.author)
        (none, none) => true
      }
    })

    kept_consent =
      tx.keeps_rule("a climb is changed only with its author's consent", authors_consent)
    proved require kept_consent

    // A proof can't see that `changed_keys` misses none, so that's checked here.
    is_announced = announces_changes(before, after)
    tx.guard_rule("each hold or climb that changes is announced", is_announced)

    if not tx.skips_proof {
      // **Rechecking.** No change leaves a climb that's out of step with the wall.
      proved require if before.mirrors_wall() { after.mirrors_wall() }

      // **Versions.** No change leaves a climb that differs from what's saved under its version.
      proved require if before.has_true_history() { after.has_true_history() and versions_are_true }

      // **Names.** No change leaves anything under a name that isn't taken.
      proved require if before.has_all_names() { after.has_all_names() }

      // **News.** These are all that a viewer's live list relies on.
      proved require if is_announced { after.follows(before) }
      proved require if is_announced and before.has_full_news() { after.has_full_news() }
    }
  }
}

fn changed_keys<K: store.SavedKey, V: Copy + Owned + Equal, By: store.Indexes<K, V>>(
  before: store.Table<K, V, store.InMemory, By>,
  after: store.Table<K, V, store.InMemory, By>,
) -> List<K> {
  var keys = List<K>()
  _ = after.all_changes(before, (key, _, _) => {
    keys.push(key)
    true
  })

  keys
}

fn announces_changes(before: State, after: State) -> Bool {
  claim if result
      and after.holds.has_same_origin(before.holds)
      and after.climbs.has_same_origin(before.climbs)
      and after.news.follows(before.news) {
    after.follows(before)
  }

  since = before.news.latest
  after.holds.all_changes(before.holds, (id, _, _) => after.news.stamp_of(:hold(id)) > since)
    and after.climbs.all_changes(
      before.climbs,
      (id, _, _) => after.news.stamp_of(:climb(id)) > since,
    )
}

// An invitation is consent to ordinary edits. It doesn't cover replacing, dropping or accepting a
// hold that the staff have changed.
fn has_consent(actor: Actor?, was: Climb, now: Climb) -> Bool {
  if now.author != was.author { return false }
  if actor == Actor.member(was.author) { return true }
  if now.editors != was.editors { return false }
  if has_same_choices(was, now) { return true }
  actor is some(:member(editor)) and was.editors.has(editor) and was.chosen == was.route.slots
}

fn has_same_choices(was: Climb, now: Climb) -> Bool {
  now.chosen == was.chosen and now.route.ids() == was.route.ids()
}

// Every climb has each of its holds just as it is on the wall. No later hold can be taken for one
// that's gone, since its id will be higher.
spec fn State.mirrors_wall(self) -> Bool {
  (every id: HoldId {
    if @last_stood(id) is not none or @plan.row(id) is not none { Int(id) <= @holds_placed }
  })
    and every id: ClimbId {
      if @climbs.row(id) is some(climb) {
        every slot in climb.route.slots { @is_current(slot) }
      }
    }
}

spec fn State.is_current(self, slot: Slot) -> Bool {
  slot.hold == @holds.row(slot.id) and Int(slot.id) <= @holds_placed
}

// Every climb is as it was saved under its version. No later version is saved yet, and nor is one
// of a climb that's still to be set, so a new version always finds its place free.
pub spec fn State.has_true_history(self) -> Bool {
  (every id: ClimbId {
    if @climbs.row(id) is some(climb) {
      @versions.row((id, climb.version)) is some(saved) and saved.depicts(climb)
    }
  })
    and every key: (ClimbId, Version) {
      if @versions.row(key) is not none {
        Int(key.0) <= @climbs_set
          and if @climbs.row(key.0) is some(climb) { key.1 <= climb.version }
      }
    }
}

// Each name that's on a token, a climb, an invitation, a version or an ascent is taken.
pub spec fn State.has_all_names(self) -> Bool {
  (every name: Name { @tokens.row(name) is none or @is_taken(name) })
    and (every id: ClimbId {
      if @climbs.row(id) is some(climb) {
        @is_taken(climb.author) and every editor in climb.editors { @is_taken(editor) }
      }
    })
    and (every key: (ClimbId, Version) {
      if @versions.row(key) is some(saved) { @is_taken(saved.author) }
    })
    and every key: AscentKey { @ascents.row(key) is none or @is_taken(key.2) }
}

// Every hold and climb is in the news.
pub spec fn State.has_full_news(self) -> Bool {
  @news.is_valid()
    and (every id: HoldId { @holds.row(id) is none or @news.stamp_of(:hold(id)) > 0 })
    and every id: ClimbId { @climbs.row(id) is none or @news.stamp_of(:climb(id)) > 0 }
}

// Each hold or climb that differs from how it was in `earlier` has been announced since.
pub spec fn State.follows(self, earlier: State) -> Bool {
  @news.follows(earlier.news)
    and (every id: HoldId {
      @holds.row(id) == earlier.holds.row(id) or @news.stamp_of(:hold(id)) > earlier.news.latest
    })
    and every id: ClimbId {
      @climbs.row(id) == earlier.climbs.row(id) or @news.stamp_of(:climb(id)) > earlier.news.latest
    }
}

// `State.rules` asks for these. Claiming them of each command splits its proof into smaller ones.
pub spec fn State.stays_valid(self, earlier: State) -> Bool {
  (if earlier.mirrors_wall() { @mirrors_wall() })
    and (if earlier.has_true_history() { @has_true_history() })
    and if earlier.has_all_names() { @has_all_names() }
}

pub proof fn new_state_is_valid() {
  claim State {}.mirrors_wall() and State {}.has_true_history() and State {}.has_full_news()
  claim State {}.has_all_names()
}

// So a state follows each one before it, however many changes lie between them.
pub proof fn following_is_transitive(first: State, second: State, third: State) {
  claim first.follows(first)
  claim if second.follows(first) and third.follows(second) { third.follows(first) }
}

// ## People

pub fn State.admits(self, caller: Caller) -> Bool {
  match caller {
    :staff => true
    :member(name, token) => @tokens.get(name) == token
  }
}

pub fn State.is_member(self, name: Name) -> Bool { @tokens.has(name) }

pub spec fn State.is_taken(self, name: Name) -> Bool { @names.row(name) is not none }

// No climb, retired or not, no invitation and no ascent is under this name.
pub spec fn State.has_nothing_under(self, name: Name) -> Bool {
  (every id: ClimbId {
    if @climbs.row(id) is some(climb) { climb.author != name and not climb.editors.has(name) }
  })
    and (every key: (ClimbId, Version) { @versions.row(key)?.author != name })
    and every key: AscentKey { @ascents.row(key) is none or key.2 != name }
}

// Every change begins with this.
pub fn State.act_for(edit self, caller: Caller) {
  if not @admits(caller) { fail Rejection.denied }
  @actor = match caller {
    :staff => Actor.staff
    :member(name, _) => Actor.member(name)
  }
}

// Takes a name for a newcomer, for good.
pub fn State.enroll(edit self, name: Name, token: TokenHash) {
  claim succeeds == (not (old self).is_taken(name) and (old @tokens).size() < max_members)
  claim if succeeds {
    every tried: TokenHash { @admits(:member(name, tried)) == (tried == token) }
  }

  if @names.has(name) { fail Rejection.taken }
  if @tokens.size() >= max_members { fail Rejection.full }
  @names.insert(name, ())
  @tokens.put(name, token)
}

// Gives a name's owner a new token, even if they were revoked. Their old one stops working.
pub fn State.reissue(edit self, name: Name, token: TokenHash) {
  claim succeeds
    == ((old self).is_taken(name)
      and ((old self).is_member(name) or (old @tokens).size() < max_members))
  claim if succeeds {
    every tried: TokenHash { @admits(:member(name, tried)) == (tried == token) }
  }

  if not @names.has(name) { fail Rejection.no_member }
  if @tokens.size() >= max_members and not @is_member(name) { fail Rejection.full }
  @tokens.put(name, token)
}

pub fn State.revoke(edit self, name: Name) {
  claim every tried: TokenHash { not @admits(:member(name, tried)) }

  if not @is_member(name) { fail Rejection.no_member }
  @tokens.remove(name)
}

// Data that was saved before names were kept has none. In any other, that means that nobody has
// been enrolled yet.
pub fn State.lacks_names(self) -> Bool { @names.size() == 0 }

// Takes each name that's still on anything. A retired climb's author is on its versions.
pub fn State.take_names_in_use(edit self) {
  claim @has_all_names()
  claim every name: Name {
    if (old self).is_taken(name) { @is_taken(name) }
  }

  var in_use = names_in(@tokens, (name, _) => [name])
  in_use.add_all(names_in(@climbs, (_, climb) => [climb.author]))
  in_use.add_all(names_in(@climbs, (_, climb) => climb.editors))
  in_use.add_all(names_in(@versions, (_, saved) => [saved.author]))
  in_use.add_all(names_in(@ascents, (key, _) => [key.2]))
  for name in in_use { @names.put(name, ()) }
}

// It holds one row at a time, since the history needn't fit in memory.
fn names_in<K: store.SavedKey, V: Copy + Owned, In: store.Place<V>, By: store.Indexes<K, V>>(
  rows: store.Table<K, V, In, By>,
  names_on: pure fn(K, V) -> List<Name>,
) -> Set<Name> {
  claim every key: K {
    if rows.row(key) is some(value) {
      every name in names_on(key, value) { result.has(name) }
    }
  }

  var found = Set<Name>()
  for row in rows.all() {
    invariant every key: K {
      if rows.row(key) is some(value) and not _rest.rows_left().has(key) {
        every name in names_on(key, value) { found.has(name) }
      }
    }

    found.extend(names_on(row.key(), row.value()))
  }

  found
}

// ## The wall

pub fn State.place_hold(edit self, hold: Hold) -> HoldId {
  if @holds.size() >= max_holds { fail Rejection.full }
  @holds_placed += 1
  id = HoldId(@holds_placed)
  @holds.insert(id, hold)
  id
}

pub fn State.hold(self, id: HoldId) -> Hold { @holds.get(id) else fail Rejection.no_hold }

// Moves or turns a hold, or removes it if `now` is none. Returns the climbs that were affected.
pub fn State.change_hold(edit self, id: HoldId, now: Hold?) -> List<ClimbId> {
  claim if succeeds { @stays_valid(old self) }
  claim succeeds == ((old @holds).row(id) is not none)
  claim if succeeds { @has_changed_one(old self, id, now, result) }
  claim if fails { identical(self, old self) }

  if now == @hold(id) { return [] }
  @change_holds(only(id, now))
}

pub spec fn State.last_stood(self, id: HoldId) -> Hold? { @holds.row(id) else @taken_down.row(id) }

// Returns the hold as it last stood on the wall, which for one that's there is as it is now.
fn State.hold_to_restore(self, id: HoldId) -> Hold {
  @holds.get(id) else @taken_down.get(id) else fail Rejection.no_hold
}

// Puts a removed hold back. Returns the climbs that were affected.
pub fn State.restore_hold(edit self, id: HoldId) -> List<ClimbId> {
  claim if succeeds { @stays_valid(old self) }
  spec has_room = (old @holds).row(id) is not none or (old @holds).size() < 5_000
  claim succeeds == ((old self).last_stood(id) is not none and has_room)
  claim if succeeds {
    @has_changed_one(old self, id, (old self).last_stood(id), result)
  }

  hold = @hold_to_restore(id)
  if @holds.has(id) { return [] }
  if @holds.size() >= max_holds { fail Rejection.full }
  @change_holds(only(id, hold))
}

fn only(id: HoldId, now: Hold?) -> Changes {
  claim result.size == 1 and result.get(id) is some(set) and set == now

  var changes = Changes()
  changes[id] = now
  changes
}

// That hold is now as given, and the others are as they were. If it really changed, each climb that
// uses it is listed once, and has a new version. The other climbs are left alone.
pub spec fn State.has_changed_one(
  self,
  earlier: State,
  id: HoldId,
  now: Hold?,
  affected: [ClimbId],
) -> Bool {
  if now == earlier.holds.row(id) {
    affected.size == 0 and identical(self, earlier)
  } else {
    @has_changed(earlier, only(id, now), affected)
  }
}

// Those holds are now as given and out of the plan, and the others are as they were. Each climb
// that uses any of them is listed once, and has one new version. The other climbs are left alone.
pub spec fn State.has_changed(self, earlier: State, changes: Changes, affected: [ClimbId]) -> Bool {
  @has_set_all(earlier, changes) and affected.all_distinct(id => id) and every id: ClimbId {
    was = earlier.climbs.row(id)
    if was is some(climb) and any slot in climb.route.slots { changes.has(slot.id) } {
      affected.has(id) and @climbs.row(id) is some(later) and later.follows(climb, changes)
    } else {
      not affected.has(id) and @climbs.row(id) == was
    }
  }
}

// Changes some holds all at once, and drops them from the plan. Returns the climbs that were
// affected.
fn State.change_holds(edit self, changes: Changes) -> List<ClimbId> {
  spec are_known = every id: HoldId {
    if changes.has(id) { Int(id) <= old @holds_placed }
  }

  claim if (old self).mirrors_wall() and are_known { @mirrors_wall() }
  claim if (old self).has_true_history() { @has_true_history() }
  claim if (old self).has_all_names() { @has_all_names() }
  claim @has_versions_of(old self) and @climbs.has_same_origin(old @climbs)
  claim @has_changed(old self, changes, result)

  @set_holds(changes)

  var affected = List<ClimbId>()
  climb_ids = @climbs.all().keys()
  for done, climb_id in climb_ids {
    invariant @has_versions_of(old self) and @climbs.has_same_origin(old @climbs)
    invariant if (old self).mirrors_wall() and are_known {
      every other: ClimbId {
        if @climbs.row(other) is some(each) {
          every slot in each.route.slots {
            @is_current(slot) or (changes.has(slot.id) and climb_ids[done..].has(other))
          }
        }
      }
    }

    invariant affected.all_distinct(each => each) and every each: ClimbId {
      spec was = (old @climbs).row(each)
      if climb_ids[..done].has(each)
          and was is some(earlier)
          and earlier.route.is_affected_by(changes) {
        affected.has(each) and @climbs.row(each) is some(later) and later.follows(earlier, changes)
      } else {
        not affected.has(each) and @climbs.row(each) == was
      }
    }

    var climb = @climbs.get(climb_id) else panic("the key was just listed")
    if not climb.route.is_affected_by(changes) { continue }
    climb.follow(changes)
    @save_climb(climb_id, climb)
    affected.push(climb_id)
  }

  affected
}

// This leaves the climbs out of step, until they're rechecked.
fn State.set_holds(edit self, changes: Changes) {
  claim @has_set_all(old self, changes)

  for id, now in changes {
    invariant every each: HoldId {
      if changes.get(each) is some(set) and not _rest.has(each) {
        @has_set(old self, each, set)
      } else {
        @has_left_alone(old self, each)
      }
    }

    @plan.remove(id)
    if now is some(hold) {
      @holds.put(id, hold)
    } else if @holds.get(id) is some(was) {
      @taken_down.put(id, was)
      @holds.remove(id)
    }
  }
}

spec fn State.has_set_all(self, earlier: State, changes: Changes) -> Bool {
  @holds.has_same_origin(earlier.holds)
    and @plan.has_same_origin(earlier.plan)
    and @taken_down.has_same_origin(earlier.taken_down)
    and every id: HoldId {
      if changes.get(id) is some(now) {
        @has_set(earlier, id, now)
      } else {
        @has_left_alone(earlier, id)
      }
    }
}

spec fn State.has_set(self, earlier: State, id: HoldId, now: Hold?) -> Bool {
  kept = if now is none { earlier.last_stood(id) } else { earlier.taken_down.row(id) }
  @holds.row(id) == now and @plan.row(id) is none and @taken_down.row(id) == kept
}

spec fn State.has_left_alone(self, earlier: State, id: HoldId) -> Bool {
  @holds.row(id) == earlier.holds.row(id)
    and @plan.row(id) == earlier.plan.row(id)
    and @taken_down.row(id) == earlier.taken_down.row(id)
}

// ## Climbs

pub fn State.climb(self, id: ClimbId) -> Climb { @climbs.get(id) else fail Rejection.no_climb }

// The climb belongs on the list of a viewer who asks with this span and filter.
pub spec fn State.lists(self, id: ClimbId, span: Span, filter: Filter) -> Bool {
  @climbs.row(id) is some(climb)
    and (filter is :everything or not reach.has_no_chain(climb.route.slots, span))
}

// **Changed holds.** Those that a climb lists are exactly the ones that aren't on the wall as they
// were when they were chosen.
pub proof fn changed_holds_differ_from_wall(state: State, id: ClimbId) {
  require state.mirrors_wall()
  claim if state.climbs.row(id) is some(climb) {
    climb.changed_holds() == climb.chosen.filter(slot => slot.hold != state.holds.row(slot.id))
  }
}

pub fn State.route_of(self, holds: [HoldId]) -> Route {
  route.choose(holds.map(id => Slot { id, hold: @holds.get(id) }))
}

pub fn State.set_climb(edit self, author: Name, title: Title, holds: [HoldId]) -> ClimbId {
  if @climbs.size() >= max_climbs { fail Rejection.full }
  if @climbs.count_by(it => it.author, author) >= max_climbs_per_author { fail Rejection.full }
  @climbs_set += 1
  id = ClimbId(@climbs_set)
  climb = Climb(title, author, @route_of(holds))
  if @climbs.has(id) { panic("a climb's id was used again") }
  @save_climb(id, climb)
  id
}

pub fn State.update_climb(edit self, id: ClimbId, make_edit: fn(edit Climb) fails Rejection) {
  var climb = @climb(id)
  make_edit(edit climb)
  @save_climb(id, climb)
}

// Takes a climb off the list. Its versions and their ascents stay.
pub fn State.retire_climb(edit self, id: ClimbId) {
  author = @climb(id).author
  if @actor is not some(:staff) and @actor != Actor.member(author) { fail Rejection.forbidden }
  @climbs.remove(id)
}

// Saves a climb, and adds its version to the history if that's a new one.
fn State.save_climb(edit self, id: ClimbId, take climb: Climb) {
  key = (id, climb.version)
  if not @versions.has(key) {
    @versions.insert(key, Snapshot {
      title: climb.title,
      author: climb.author,
      slots: climb.route.slots,
    })
  }

  @climbs.put(id, climb)
}

// ## History

pub spec fn State.has_versions_of(self, earlier: State) -> Bool {
  every key: (ClimbId, Version) {
    if earlier.versions.row(key) is some(snapshot) { @versions.row(key) == snapshot }
  }
}

pub fn State.has_history(self, id: ClimbId) -> Bool { @versions.has((id, 1)) }

pub fn State.snapshot(self, id: ClimbId, version: Version) -> Snapshot {
  if not @has_history(id) { fail Rejection.no_climb }
  @versions.get((id, version)) else fail Rejection.no_version
}

pub spec fn State.could_climb(self, id: ClimbId, version: Version) -> Bool {
  @versions.row((id, 1)) is not none
    and @versions.row((id, version)) is some(saved)
    and not route.is_broken(saved.slots)
}

// The version needn't be the latest, since a hold may have moved while the climber came down.
// Recording it a second time changes nothing.
pub fn State.record_ascent(edit self, id: ClimbId, version: Version, climber: Name, now: Moment) {
  if Route(@snapshot(id, version).slots).span_needed() is none { fail Rejection.broken }
  key = (id, version, climber)
  if not @ascents.has(key) { @ascents.insert(key, Ascent { recorded: now }) }
}
