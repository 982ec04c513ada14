// What committing the plan would do, and the mark that ties a commit to what was previewed.
part proofs/preview

import codec
import sha256
import ./climb { Climb, ClimbId, Version }
import ./reach
import ./route { Route, is_changed }
import ./state { State }
import ./wall { Changes, Hold, HoldId, Slot, Span }

// All that a preview depends on, since a climb's version fixes its holds. Nothing else belongs
// here, or a busy gym could block a reset.
pub data Basis {
  plan_revision: Size,
  holds: List<(HoldId, Hold?)>,
  climbs: List<(ClimbId, Version)>,
}

// It has the whole plan, and just the climbs that use a hold of the plan.
spec fn Basis.is_of(self, state: State) -> Bool {
  @holds == state.plan.entries() and every id: ClimbId, version: Version {
    @climbs.has((id, version))
      == (state.climbs.row(id) is some(climb)
        and climb.version == version
        and any slot in climb.route.slots { state.plan.row(slot.id) is not none })
  }
}

pub fn basis_of(state: State) -> Basis {
  claim result.is_of(state)

  changes = state.planned_changes()
  var climbs = List<(ClimbId, Version)>()
  for row in state.climbs.all() {
    climb = row.value()
    if climb.route.is_affected_by(changes) { climbs.push((row.key(), climb.version)) }
  }

  Basis { plan_revision: state.plan_revision, holds: state.plan.all().to_list(), climbs }
}

// A mark isn't saved anywhere, so it's as good after a restart, and from any connection.
//
// Nobody sees the text that's hashed. It only looks like a reply, and mustn't be reworded along
// with one, since that would make stale each mark that an earlier build gave.
pub fn Basis.mark(self) -> Text {
  var text: Text = "{@plan_revision}\n"
  for (id, planned) in @holds {
    text.add(match planned {
      some(hold) => "hold {id} {hold.kind.name} {hold.point.x} {hold.point.y} {hold.angle}\n"
      none => "hold {id} gone\n"
    })
  }

  for (id, version) in @climbs { text.add("climb {id} {version}\n") }
  codec.hex(sha256.sha256(text)[..16])
}

// The version and the span that a climb would have, and the span that it needs now.
pub data Effect { climb: ClimbId, version: Version, needs: Span?, was: Span? }

pub data Preview { basis: Basis, effects: List<Effect> }

// It's what those changes would do to a climb with this version and these holds.
spec fn Effect.is_true(self, version: Version, slots: [Slot], changes: Changes) -> Bool {
  opaque
  @version == version + 1 and reach.needs(slots, @was) and every later: Route {
    if is_changed(slots, changes, later.slots) { reach.needs(later.slots, @needs) }
  }
}

fn effect_on(id: ClimbId, climb: Climb, changes: Changes) -> Effect {
  claim result.climb == id and result.is_true(climb.version, climb.route.slots, changes)

  var later = copy climb
  later.recheck(changes)
  (needs, was) = (later.route.span_needed(), climb.route.span_needed())
  Effect { climb: id, version: later.version, needs, was }
}

// `changes` is the plan, and the preview shows what that would do to each affected climb.
spec fn Preview.is_of(self, state: State, changes: Changes) -> Bool {
  @basis.is_of(state)
    and (every id: HoldId { changes.get(id) == state.plan.row(id) })
    and @effects.size == @basis.climbs.size
    and every i in 0..@effects.size {
      @effects[i].climb == @basis.climbs[i].0
        and state.climbs.row(@effects[i].climb) is some(climb)
        and @effects[i].is_true(climb.version, climb.route.slots, changes)
    }
}

pub fn of(state: State) -> Preview {
  claim result.is_of(state, state.planned_changes()) and result.basis == basis_of(state)

  basis = basis_of(state)
  changes = state.planned_changes()
  effects = basis.climbs.map(((id, _)) => {
    effect_on(id, state.climbs.get(id) else panic("the key was just listed"), changes)
  })

  Preview { basis, effects }
}
