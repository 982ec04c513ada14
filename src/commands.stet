// The commands that write. Each returns its reply. It edits a draft of the State, which is
// discarded if the command is rejected.
part proofs/commands

import ./climb { ClimbId, Version }
import ./lines
import ./people { Actor, Caller, Name, TokenHash }
import ./preview
import ./protocol { Command, MemberCommand, StaffCommand, WallCommand }
import ./queries
import ./rejection { Rejection }
import ./state { AscentKey, State }
import ./wall { Hold, HoldId, Slot }

pub fn run(edit state: State, caller: Caller, command: Command, now: Moment) -> Text {
  // The store's rules go by `actor`, so it has to be the caller, whose token has to be good.
  claim if succeeds {
    (old state).admits(caller) and match caller {
      :staff => state.actor == Actor.staff
      :member(name, _) => state.actor == Actor.member(name)
    }
  }

  claim if succeeds { state.stays_valid(old state) }

  // **Names.** Whoever is let in with a new token has nobody's climbs, invitations or ascents,
  // unless staff asked to reissue that very name.
  claim if succeeds and (old state).has_all_names() {
    every name: Name, token: TokenHash {
      spec member = Caller.member(name, token)
      if state.admits(member) and not (old state).admits(member) {
        state.has_nothing_under(name) or command == :staff(:reissue(name))
      }
    }
  }

  // Nobody is signed out unless that's what was asked for.
  claim if succeeds and (old state).has_all_names() {
    every name: Name, token: TokenHash {
      spec member = Caller.member(name, token)
      if (old state).admits(member) and not state.admits(member) {
        command == :staff(:revoke(name)) or command == :staff(:reissue(name))
      }
    }
  }

  // **Substitutes.** One goes in exactly when the author asks for it, for a changed hold of the
  // latest version, and it's on the wall just as they describe it.
  claim if command is :member(:accept(id, seen, replaced, substitute, as_seen)) {
    succeeds
      == ((old state).admits(caller)
        and (old state).climbs.row(id) is some(climb)
        and caller is :member(name, _)
        and name == climb.author
        and seen == climb.version
        and climb.has_room_for(substitute, replaced)
        and (old state).holds.row(substitute) == as_seen)
  }

  claim if succeeds and command is :member(:accept(id, _, replaced, substitute, as_seen)) {
    (old state).climbs.row(id) is some(was)
      and state.climbs.row(id) is some(climb)
      and climb.has_accepted(was, replaced, Slot { id: substitute, hold: as_seen })
  }

  // Nothing else slips one in, even for the author. A climb's holds are only ever swapped by an
  // `edit` or an `accept` that names the climb and its latest version.
  claim if succeeds {
    every id: ClimbId {
      if (old state).climbs.row(id) is some(was) and state.climbs.row(id) is some(climb) {
        climb.chosen == was.chosen or chooses_holds(command, id, was.version)
      }
    }
  }

  // An edit gives the climb just the holds that it lists.
  claim if succeeds and command is :member(:revise(id, seen, holds)) {
    (old state).climbs.row(id)?.version == seen
      and state.climbs.row(id) is some(climb)
      and climb.route.ids() == holds
  }

  // **Ascents.** One is filed under the version that the member names, if that has a start and a
  // finish.
  claim if command is :member(:climbed(id, version)) and caller is :member(name, _) {
    succeeds == ((old state).admits(caller) and (old state).could_climb(id, version))
      and if succeeds { state.ascents.row((id, version, name)) is not none }
  }

  // Nothing else files one, so an ascent is never carried over to a version that wasn't climbed.
  claim if succeeds {
    every key: AscentKey {
      state.ascents.row(key) == (old state).ascents.row(key)
        or (command is :member(:climbed(id, version))
          and caller is :member(name, _)
          and key == (id, version, name))
    }
  }

  // **Planning.** It changes no hold, climb, version or news.
  claim if command is :staff(:plan(_) | :discard) { state.has_only_planned(old state) }

  // **Commits.** One goes through exactly when staff give the mark that a preview would now show,
  // and there's room. The wall is then as it was planned.
  claim if command is :staff(:commit(mark)) {
    succeeds
        == (caller is :staff
          and mark == preview.basis_of(old state).mark()
          and (old state).planned_size() <= 5_000)
      and if succeeds {
        every id: HoldId { state.holds.row(id) == (old state).as_planned(id) }
      }
  }

  // Each climb that uses a hold of the plan gets one new version, and the others are left alone.
  claim if succeeds and command is :staff(:commit(_)) {
    any affected: List<ClimbId> {
      state.has_changed(old state, (old state).planned_changes(), affected)
    }
  }

  state.act_for(caller)
  match command {
    :staff(for_staff) => run_for_staff(edit state, for_staff)
    :member(for_member) => run_for_member(edit state, for_member, now)
    :retire(id) => {
      state.retire_climb(id)
      "ok"
    }
  }
}

spec fn chooses_holds(command: Command, id: ClimbId, version: Version) -> Bool {
  command is :member(:revise(named, seen, _) | :accept(named, seen, _, _, _))
    and (named, seen) == (id, version)
}

spec fn tells_of_cancelled_work(reply: Str, before: State, after: State) -> Bool {
  every id: HoldId {
    if before.plan.row(id) is some(planned) and after.as_planned(id) != planned {
      reply.ends_with(lines.unplanned(id, planned))
    }
  }
}

fn run_for_staff(edit state: State, command: StaffCommand) -> Text {
  claim if succeeds { state.stays_valid(old state) }

  // **Planned work.** No other command cancels any without ending its reply with what that was.
  claim if succeeds and command is not :plan(_) | :discard {
    tells_of_cancelled_work(result, old state, state)
  }

  if state.actor is not some(:staff) { fail Rejection.forbidden }
  match command {
    :enroll(name) => {
      token = people.new_token()
      state.enroll(name, people.hash_token(token))
      "ok {token}"
    }
    :reissue(name) => {
      token = people.new_token()
      state.reissue(name, people.hash_token(token))
      "ok {token}"
    }
    :revoke(name) => {
      state.revoke(name)
      "ok"
    }
    :at_once(on_wall) => change_wall(edit state, on_wall)
    :plan(on_wall) => change_plan(edit state, on_wall)
    :discard => {
      state.discard_plan()
      "ok"
    }
    :commit(mark) => {
      if mark != preview.basis_of(state).mark() { fail Rejection.stale }
      affected = state.commit_plan()
      lines.listing(affected_lines(state, affected))
    }
  }
}

fn change_plan(edit state: State, command: WallCommand) -> Text {
  claim if succeeds { state.stays_valid(old state) }

  match command {
    :place(hold) => return "ok {state.plan_to_place(hold)}"
    :move(id, point) => state.plan_to_change(id, Hold { ..state.planned_hold(id), point })
    :turn(id, angle) => state.plan_to_change(id, Hold { ..state.planned_hold(id), angle })
    :remove(id) => state.plan_to_change(id, none)
    :restore(id) => state.plan_to_restore(id)
  }

  "ok"
}

fn change_wall(edit state: State, command: WallCommand) -> Text {
  claim if succeeds { state.stays_valid(old state) }
  claim if succeeds { tells_of_cancelled_work(result, old state, state) }

  fallout = match command {
    :place(hold) => return "ok {state.place_hold(hold)}"
    :move(id, point) => state.change_hold(id, Hold { ..state.hold(id), point })
    :turn(id, angle) => state.change_hold(id, Hold { ..state.hold(id), angle })
    :remove(id) => state.change_hold(id, none)
    :restore(id) => state.restore_hold(id)
  }

  var items = affected_lines(state, fallout.affected)
  if fallout.cancelled is some(work) { items.push(lines.unplanned(work.id, work.hold)) }
  lines.listing(items)
}

fn affected_lines(state: State, affected: [ClimbId]) -> List<Text> {
  affected.map(climb => lines.affected(climb, state.climb(climb)))
}

fn run_for_member(edit state: State, command: MemberCommand, now: Moment) -> Text {
  some(:member(member)) = copy state.actor else fail Rejection.forbidden
  match command {
    :set(holds, title) => "ok {state.set_climb(member, title, holds)}"
    :invite(id, editor) => {
      if not state.is_member(editor) { fail Rejection.no_member }
      state.update_climb(id, climb => climb.invite(member, editor))
      "ok"
    }
    :uninvite(id, editor) => {
      state.update_climb(id, climb => climb.uninvite(member, editor))
      "ok"
    }
    :revise(id, seen, holds) => {
      route = state.route_of(holds)
      state.update_climb(id, climb => climb.revise(member, seen, route))
      "ok {state.climb(id).version}"
    }
    :accept(id, seen, replaced, substitute, as_seen) => {
      // The author consented to the hold as it was suggested, and it may have changed since.
      if state.hold(substitute) != as_seen { fail Rejection.stale }
      slot = Slot { id: substitute, hold: as_seen }
      state.update_climb(id, climb => climb.accept(member, seen, replaced, slot))
      "ok {state.climb(id).version}"
    }
    :climbed(id, version) => {
      state.record_ascent(id, version, member, now)
      "ok"
    }
  }
}
