// Most of these tests break each rule in `State.rules` on purpose, which the commands never do.
import ./wall { Point }

const jug = Hold { kind: :jug, point: Point { x: 0, y: 0 }, angle: 0 }
const ladder = ClimbId(1)

fn holds(ids: [Int]) -> List<HoldId> { ids.map(id => HoldId(id)) }

// Ann has set a climb on holds 1 to 3, and invited Bo, who has climbed it. Hold 4 is spare.
fn gym() -> State {
  var state = State {}
  for _ in 0..4 { _ = state.place_hold(jug) }
  _ = state.set_climb("ann", "Ladder", holds([1, 2, 3]))
  state.update_climb(ladder, climb => climb.invite("ann", "bo"))
  state.record_ascent(ladder, 1, "bo", Moment.epoch())
  state
}

fn is_allowed(before: State, actor: Actor, make_edit: fn(edit State) fails Rejection) -> Bool {
  var after = copy before, tx = saved_state.fake_tx("", Moment.epoch())
  after.actor = actor
  make_edit(edit after)
  saved_state.run_rules(before, after, edit tx)
  tx.broken_rule is none
}

// Puts hold 4 in for hold 2, as if Ann had asked for it.
fn substitute(edit state: State) {
  route = state.route_of(holds([1, 4, 3]))
  state.update_climb(ladder, climb => climb.revise("ann", climb.version, route))
}

test "only staff change the wall, the plan or the members" {
  actor = each(Actor.staff, Actor.member("ann"))
  expect is_allowed(gym(), actor, state => state.plan_to_change(HoldId(2), none))
    == (actor is :staff)
  expect is_allowed(gym(), actor, state => { _ = state.change_hold(HoldId(2), none) })
    == (actor is :staff)
  expect is_allowed(gym(), actor, state => state.enroll("cy", [0; 32])) == (actor is :staff)
}

test "a removed hold is kept as it stood, and can't be altered or forgotten" {
  var state = gym()
  expect not is_allowed(state, :staff, draft => draft.holds.remove(HoldId(4)))
  expect not is_allowed(state, :staff, draft => draft.taken_down.put(HoldId(9), jug))

  _ = state.change_hold(HoldId(4), none)
  turned = Hold { ..jug, angle: 90 }
  expect not is_allowed(state, :staff, draft => draft.taken_down.put(HoldId(4), turned))
  expect not is_allowed(state, :staff, draft => draft.taken_down.remove(HoldId(4)))
}

test "a name can't be made free again, even by staff" {
  var state = State {}
  state.enroll("cy", [0; 32])
  expect is_allowed(state, :staff, draft => draft.revoke("cy"))
  expect not is_allowed(state, :staff, draft => draft.names.remove("cy"))
  expect not is_allowed(state, :member("cy"), draft => draft.names.put("di", ()))
}

test "a member in old data has their name taken, even if it's on nothing else" {
  var state = State {}
  state.tokens.put("cy", [0; 32])
  expect state.lacks_names()
  state.take_names_in_use()
  expect not state.lacks_names()
  expect state.enroll("cy", [1; 32]) fails :taken
}

test "an editor can change a climb's holds, but once one is gone only the author can" {
  var state = gym()
  expect is_allowed(state, :member("bo"), substitute)
  expect not is_allowed(state, :member("cy"), substitute)
  expect not is_allowed(state, :staff, substitute)

  _ = state.change_hold(HoldId(2), none)
  expect is_allowed(state, :member("ann"), substitute)
  expect not is_allowed(state, :member("bo"), substitute)
  expect not is_allowed(state, :staff, substitute)
}

test "an editor can't invite, retire or set a climb in the author's name" {
  bo = Actor.member("bo")
  expect not is_allowed(
    gym(),
    bo,
    state => state.update_climb(ladder, climb => climb.invite("ann", "cy")),
  )
  expect not is_allowed(gym(), bo, state => state.climbs.remove(ladder))
  expect not is_allowed(gym(), bo, state => { _ = state.set_climb("ann", "Fake", holds([1, 2])) })
}

test "history can't be rewritten" {
  bo = Actor.member("bo")
  expect not is_allowed(gym(), bo, state => state.versions.remove((ladder, 1)))
  expect not is_allowed(gym(), bo, state => state.ascents.remove((ladder, 1, "bo")))
  expect not is_allowed(gym(), bo, state => state.record_ascent(ladder, 1, "ann", Moment.epoch()))
  expect not is_allowed(gym(), bo, state => {
    state.ascents.put((ladder, 2, "bo"), Ascent { recorded: Moment.epoch() })
  })
}

test "a climb can't get other holds under a version that's been saved" {
  expect not is_allowed(gym(), :member("ann"), state => {
    state.save_climb(ladder, Climb("Ladder", "ann", state.route_of(holds([1, 4, 3]))))
  })
}

test "a climb can't go back to an earlier version, even one that's saved as it was" {
  var state = gym()
  first = state.climb(ladder)
  substitute(edit state)
  expect not is_allowed(state, :member("ann"), draft => draft.climbs.put(ladder, first))
}

test "a climb can't get another title, even with a new version" {
  for title in ["Ladder", "Stairs"] {
    expect is_allowed(gym(), :member("ann"), state => {
      var climb = Climb(title, "ann", state.route_of(holds([1, 2, 3])))
      climb.revise("ann", 1, state.route_of(holds([1, 3])))
      state.save_climb(ladder, climb)
    }) == (title == "Ladder")
  }
}

test "a retired climb can't be brought back, and its id can't be made free again" {
  var state = gym()
  retired = state.climb(ladder)
  state.climbs.remove(ladder)
  expect not is_allowed(state, :member("ann"), draft => draft.climbs.put(ladder, retired))
  expect not is_allowed(state, :member("ann"), draft => { draft.climbs_set = 0 })
  expect is_allowed(state, :member("ann"), draft => {
    _ = draft.set_climb("ann", "Ladder", holds([1, 2, 3]))
  })
}

test "a change to a hold has to be announced, and so does the change to its climb" {
  before = gym()
  var after = copy before
  _ = after.change_hold(HoldId(2), none)
  subjects: List<Subject> = [:hold(HoldId(2)), :climb(ladder)]

  after.news.announce_all([subjects[each(0, 1)]])
  expect not announces_changes(before, after)
  after.news.announce_all(subjects)
  expect announces_changes(before, after)
}

test "changing several holds at once gives a climb one new version" {
  var state = gym()
  spare = state.set_climb("bo", "Spare", holds([1, 4]))
  var changes = only(HoldId(2), none)
  changes[HoldId(3)] = some(Hold { ..jug, point: Point { x: 0, y: 90 } })

  expect state.change_holds(changes) == [ladder]
  expect state.climb(ladder).version == 2 and state.climb(ladder).route.span_needed() == 90
  expect state.climb(spare).version == 1
}

// ## Quotas

test "an author has room for 500 climbs, and retiring one makes more" {
  var state = gym()
  for _ in 1..500 { _ = state.set_climb("ann", "More", holds([1, 2])) }
  expect state.set_climb("ann", "Too many", holds([1, 2])) fails :full
  expect state.set_climb("bo", "Mine", holds([1, 2])) == ClimbId(501)

  state.actor = Actor.member("ann")
  state.retire_climb(ladder)
  expect state.set_climb("ann", "Again", holds([1, 2])) == ClimbId(502)
}

test "a hold can't come back to a full wall" {
  var state = gym()
  _ = state.change_hold(HoldId(4), none)
  for _ in 3..5_000 { _ = state.place_hold(jug) }
  expect state.restore_hold(HoldId(4)) fails :full
  expect state.restore_hold(HoldId(9_999)) fails :no_hold
  expect state.restore_hold(HoldId(1)) == Fallout {}

  _ = state.change_hold(HoldId(5), none)
  expect state.restore_hold(HoldId(4)) == Fallout {} and state.hold(HoldId(4)) == jug
}

test "a full planned wall takes no more holds, even to undo a planned removal" {
  var state = gym()
  for _ in 4..5_000 { _ = state.place_hold(jug) }
  state.plan_to_change(HoldId(1), none)
  expect state.plan_to_place(jug) == HoldId(5_001)
  expect state.plan_to_place(jug) fails :full
  expect state.plan_to_restore(HoldId(1)) fails :full
  expect state.plan_to_restore(HoldId(5_001)) fails :no_hold

  state.plan_to_change(HoldId(2), Hold { ..jug, angle: 90 })
  state.plan_to_restore(HoldId(2))
  state.plan_to_change(HoldId(5_001), none)
  state.plan_to_restore(HoldId(1))
  expect state.plan.size() == 0
}

test "a climb has room for 100 holds and 20 editors" {
  var state = gym()
  for _ in 4..101 { _ = state.place_hold(jug) }
  expect state.route_of(List.filled_by(100, i => HoldId(i + 1))).slots.size == 100
  expect state.route_of(List.filled_by(101, i => HoldId(i + 1))) fails :bad

  var climb = state.climb(ladder)
  for i in 1..20 { climb.invite("ann", "editor_{i}") }
  expect climb.invite("ann", "one_more") fails :full
}

test "there's room for 50,000 members, and then only for a new token or after a revoke" {
  set_time_limit(120s)
  var state = State {}
  for i in 0..50_000 { state.enroll("member_{i}", [0; 32]) }
  expect state.enroll("late", [0; 32]) fails :full
  expect state.enroll("member_7", [1; 32]) fails :taken
  expect state.reissue("late", [0; 32]) fails :no_member

  state.reissue("member_7", [1; 32])
  expect state.admits(:member("member_7", [1; 32]))

  state.revoke("member_7")
  state.enroll("late", [0; 32])
  expect state.enroll("member_7", [0; 32]) fails :taken
  expect state.reissue("member_7", [0; 32]) fails :full

  state.revoke("late")
  state.reissue("member_7", [0; 32])
}
