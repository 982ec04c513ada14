// The commands that only read. Each returns its reply.
import ./climb { Climb, ClimbId }
import ./lines
import ./listed { Listed }
import ./people { Caller }
import ./preview
import ./protocol { Query }
import ./rejection { Rejection }
import ./route { Filter, Route }
import ./state { AscentKey, State }
import ./substitutes { Suggestion }
import ./wall { Hold, HoldId, Span }

const page_size = 200

pub fn run(state: State, caller: Caller, query: Query) -> Text {
  claim if query is :preview { succeeds == (caller is :staff) }

  match query {
    :holds => lines.listing(state.holds.all().map(row => lines.hold(row.key(), row.value())))
    :list(span, filter, after) => {
      page = page_of_climbs(state, span, filter, after)
      lines.listing(page.map(lines.climb))
    }
    :chain(id, span) => {
      chain = state.climb(id).route.chain(span) else fail Rejection.unreachable
      "ok {lines.ids(chain)}"
    }
    :show(id, version) => lines.listing(lines.snapshot(id, version, state.snapshot(id, version)))
    :ascents(id, after) => {
      if not state.was_ever_set(id) { fail Rejection.no_climb }
      last_seen: AscentKey? = after.map(((version, climber)) => (id, version, climber))
      page = state.ascents.all().under(id).after(last_seen).limit(page_size)
      lines.listing(page.map(row => lines.ascent(row.key(), row.value())))
    }
    :preview => {
      if caller is not :staff { fail Rejection.forbidden }
      lines.listing(lines.preview(preview.of(state)))
    }
  }
}

spec fn is_after(id: ClimbId, after: ClimbId?) -> Bool {
  if after is some(last) { id > last }
}

fn page_of_climbs(state: State, span: Span, filter: Filter, after: ClimbId?) -> List<Listed> {
  // **Only what I can reach.** No climb on the page is too far or broken, if that's what was asked.
  claim if filter is :reachable {
    every each in result { each.status is not :too_far | :broken }
  }

  claim every each in result {
    each.is_true(state, span, filter) and is_after(each.id, after)
  }

  // **Pages.** They go by id and pass over none, and only a full one can have more to follow.
  claim result.size <= 200 and every i in 1..result.size { result[i - 1].id < result[i].id }
  claim every id: ClimbId {
    if state.lists(id, span, filter) and is_after(id, after) {
      (any each in result { each.id == id }) or (result.size == 200 and result[199].id < id)
    }
  }

  var page = List<Listed>()
  for row in state.climbs.all().after(after) {
    invariant page.size < page_size
    invariant every each in page {
      each.is_true(state, span, filter) and is_after(each.id, after)
    }

    invariant every each in page {
      every id: ClimbId {
        if _rest.rows_left().has(id) { each.id < id }
      }
    }

    invariant every id: ClimbId {
      if state.lists(id, span, filter) and is_after(id, after) and not _rest.rows_left().has(id) {
        any each in page { each.id == id }
      }
    }

    status = row.read(climb => climb.route.status(span))
    if not filter.shows(status) { continue }
    page.push(Listed { id: row.key(), climb: row.value(), status })
    if page.size == page_size { break }
  }

  page
}

// A copy of all that `suggest` needs from the state.
pub type Search { id: ClimbId, climb: Climb, wall: List<(HoldId, Hold)> }

pub fn Search.new(state: State, id: ClimbId) -> Search {
  claim succeeds == (state.climbs.row(id) is not none)
  claim if succeeds {
    state.climbs.row(id) == result.climb and result.wall == state.holds.entries()
  }

  Search { id, climb: state.climb(id), wall: state.holds.all().to_list() }
}

pub fn Search.run(self) -> Text {
  lines.listing(@suggestions().map(each => lines.substitute(@id, @climb.version, each)))
}

pub fn Search.suggestions(self) -> List<Suggestion> {
  claim every each in result {
    @climb.has_room_for(each.id, each.replaced)
      and @wall.has((each.id, each.hold))
      and each.shows_span_for(@climb.route)
  }

  // A changed hold is offered a substitute whenever there's one nearby.
  claim every chosen in @climb.changed_holds() {
    every (id, hold) in @wall {
      if substitutes.is_candidate(@climb.route, chosen, id, hold) {
        any each in result { each.replaced == chosen.id }
      }
    }
  }

  as_chosen = Route(@climb.chosen)
  @climb.changed_holds()
    .flat_map(chosen => substitutes.suggest(@climb.route, as_chosen, chosen, @wall))
}
