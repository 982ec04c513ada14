// A climb's holds as they are on the wall, and who can get from its start to its finish.
import server/store
import ./reach { Crux, is_chain }
import ./rejection { Rejection }
import ./wall { Changes, HoldId, Slot, Span }

const max_slots = 100

// The start comes first and the finish last. The holds between them may be used in any order.
pub type Slots = List<Slot> where 2 <= it.size <= max_slots

// The crux is worked out once, so that listing a climb for a viewer takes one comparison.
pub type Route { pub readonly slots: Slots, crux: Crux? }
  claim reach.is_crux(@slots, @crux)

// Only the slots are saved, so a crux that's read back can't be out of date.
pub Route is store.Row

pub Route is StandIn {
  fn stand_in(self) -> List<Slot> { copy @slots }

  fn from_stand_in(take slots: List<Slot>) -> Route? { Route(try Slots.of(slots)) }
}

pub fn Route.new(take slots: Slots) -> Route {
  crux = reach.find_crux(slots)
  Route { slots, crux }
}

pub spec fn Route.is_whole(self) -> Bool {
  every slot in @slots { slot.hold is not none }
}

// Makes a route of holds that someone chose. Each has to be on the wall, and listed once.
pub fn choose(take slots: List<Slot>) -> Route {
  spec is_on_wall = every slot in old slots { slot.hold is not none }
  claim succeeds
    == (is_on_wall and (old slots).all_distinct(slot => slot.id) and 2 <= old slots.size <= 100)
  claim if succeeds { result.slots == old slots }

  if slots.any(slot => slot.hold is none) { fail Rejection.no_hold }
  if Set.of(slots.map(slot => slot.id)).size != slots.size { fail Rejection.repeated }
  Route(Slots.of(slots) else fail Rejection.bad)
}

pub fn Route.ids(self) -> List<HoldId> { @slots.map(slot => slot.id) }

pub spec fn Route.includes(self, id: HoldId) -> Bool {
  any slot in @slots { slot.id == id }
}

pub fn Route.has(self, id: HoldId) -> Bool {
  claim result == @includes(id)

  @slots.any(slot => slot.id == id)
}

pub fn Route.is_affected_by(self, changes: Changes) -> Bool {
  @slots.any(slot => changes.has(slot.id))
}

// `now` is `was` with those changes made, and its other holds as they were.
pub spec fn is_changed(was: [Slot], changes: Changes, now: [Slot]) -> Bool {
  now.size == was.size and every i in 0..was.size {
    now[i].id == was[i].id
      and now[i].hold == if changes.get(was[i].id) is some(hold) { hold } else { was[i].hold }
  }
}

// `now` is `was` with `replacement` in the place of the hold `id`, and the rest as they were.
pub spec fn is_replaced(was: [Slot], id: HoldId, replacement: Slot, now: [Slot]) -> Bool {
  now.size == was.size and every i in 0..was.size {
    now[i] == if was[i].id == id { replacement } else { was[i] }
  }
}

// Returns the route as it would be with one of its slots replaced.
pub fn Route.replacing(self, id: HoldId, replacement: Slot) -> Route {
  claim is_replaced(@slots, id, replacement, result.slots)

  Route(@slots.map(slot => if slot.id == id { replacement } else { slot }))
}

// The start or the finish is gone.
pub spec fn is_broken(slots: [Slot]) -> Bool {
  slots.first()?.hold is none or slots.last()?.hold is none
}

// The shortest span that the route can be climbed with, or none if its start or finish is gone.
pub fn Route.span_needed(self) -> Span? {
  claim reach.needs(@slots, result)
  claim (result is none) == is_broken(@slots)

  proof reach.ends_make_a_chain(@slots)
  @crux?.span
}

pub type Status = reachable | too_far | broken

pub fn Route.status(self, span: Span) -> Status {
  // **Reach.** A climb is reachable exactly when a chain of its holds is within the viewer's span.
  claim (result is :reachable) == any chain: List<Size> { is_chain(@slots, chain, span) }

  claim (result is :broken) == is_broken(@slots)

  proof reach.ends_make_a_chain(@slots)
  crux = @crux else return :broken
  if crux.span <= span { :reachable } else { :too_far }
}

// Returns the holds of a chain with the fewest moves.
pub fn Route.chain(self, span: Span) -> List<HoldId>? {
  claim if result is some(holds) {
    any chain: List<Size> {
      is_chain(@slots, chain, span) and holds == chain.map(at => @slots[at].id)
    }
  } else {
    reach.has_no_chain(@slots, span)
  }

  reach.find_chain(@slots, span).map(chain => chain.map(at => @slots[at].id))
}

// Which climbs a viewer asks to be shown.
pub type Filter = everything | reachable

pub fn Filter.shows(self, status: Status) -> Bool { self is :everything or status is :reachable }
