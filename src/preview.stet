// What committing the plan would do, and the mark that ties a commit to what was previewed.
import codec
import sha256
import ./climb { ClimbId, Version }
import ./lines
import ./state { State }
import ./wall { Hold, HoldId, Span }

// All that a preview depends on, since a climb's version fixes its holds. Nothing else belongs
// here, or a busy gym could block a reset.
pub data Basis {
  plan_revision: Size,
  holds: List<(HoldId, Hold?)>,
  climbs: List<(ClimbId, Version)>,
}

pub fn basis_of(state: State) -> Basis {
  changes = state.plan.all().to_map()
  var climbs = List<(ClimbId, Version)>()
  for row in state.climbs.all() {
    climb = row.value()
    if climb.route.is_affected_by(changes) { climbs.push((row.key(), climb.version)) }
  }

  Basis { plan_revision: state.plan_revision, holds: state.plan.all().to_list(), climbs }
}

// A mark isn't saved anywhere, so it's as good after a restart, and from any connection.
pub fn Basis.mark(self) -> Text {
  var text: Text = "{@plan_revision}\n"
  for (id, hold) in @holds { text.add("{lines.hold(id, hold)}\n") }
  for (id, version) in @climbs { text.add("climb {id} {version}\n") }
  codec.hex(sha256.sha256(text)[..16])
}

// The version and the span that a climb would have, and the span that it needs now.
pub data Effect { climb: ClimbId, version: Version, needs: Span?, was: Span? }

pub data Preview { basis: Basis, effects: List<Effect> }

pub fn of(state: State) -> Preview {
  basis = basis_of(state)
  changes = state.plan.all().to_map()
  effects = basis.climbs.map(((id, _)) => {
    var climb = state.climbs.get(id) else panic("the key was just listed")
    was = climb.route.span_needed()
    climb.follow(changes)
    Effect { climb: id, version: climb.version, needs: climb.route.span_needed(), was }
  })

  Preview { basis, effects }
}
