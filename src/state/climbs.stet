// Setting, editing and retiring climbs.
part of state

const max_climbs = 10_000
const max_climbs_per_author = 500

pub fn State.climb(self, id: ClimbId) -> Climb { @climbs.get(id) else fail Rejection.no_climb }

// The climb belongs on the list of a viewer who asks with this span and filter.
pub spec fn State.lists(self, id: ClimbId, span: Span, filter: Filter) -> Bool {
  @climbs.row(id) is some(climb)
    and (filter is :everything or not reach.has_no_chain(climb.route.slots, span))
}

// **Changed holds.** Those that a climb lists are exactly the ones that aren't on the wall as they
// were when they were chosen.
pub proof fn changed_holds_differ_from_wall(state: State, id: ClimbId) {
  require state.mirrors_wall()
  claim if state.climbs.row(id) is some(climb) {
    climb.changed_holds() == climb.chosen.filter(slot => slot.hold != state.holds.row(slot.id))
  }
}

pub fn State.route_of(self, holds: [HoldId]) -> Route {
  route.choose(holds.map(id => Slot { id, hold: @holds.get(id) }))
}

pub fn State.set_climb(edit self, author: Name, title: Title, holds: [HoldId]) -> ClimbId {
  if @climbs.size() >= max_climbs { fail Rejection.full }
  if @climbs.count_by(it => it.author, author) >= max_climbs_per_author { fail Rejection.full }
  @climbs_set += 1
  id = ClimbId(@climbs_set)
  climb = Climb(title, author, @route_of(holds))
  if @climbs.has(id) { panic("a climb's id was used again") }
  @save_climb(id, climb)
  id
}

pub fn State.update_climb(edit self, id: ClimbId, make_edit: fn(edit Climb) fails Rejection) {
  var climb = @climb(id)
  make_edit(edit climb)
  @save_climb(id, climb)
}

// Takes a climb off the list. Its versions and their ascents stay.
pub fn State.retire_climb(edit self, id: ClimbId) {
  author = @climb(id).author
  if @actor is not some(:staff) and @actor != Actor.member(author) { fail Rejection.forbidden }
  @climbs.remove(id)
}

// Saves a climb, and adds its version to the history if that's a new one.
fn State.save_climb(edit self, id: ClimbId, take climb: Climb) {
  key = (id, climb.version)
  if not @versions.has(key) {
    @versions.insert(key, Snapshot {
      title: climb.title,
      author: climb.author,
      slots: climb.route.slots,
    })
  }

  @climbs.put(id, climb)
}
