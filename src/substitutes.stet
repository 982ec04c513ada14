// Suggests holds to take the place of one that was moved, turned or removed. Nothing here changes a
// climb.
import ./reach
import ./route { Route, is_replaced }
import ./wall { Angle, Hold, HoldId, Slot, Span, max_span }

const search_radius = 75
const max_candidates = 20
const max_suggestions = 3

// `span_needed` is what the climb would need with this hold in the place of `replaced`.
// `span_once_mended` is what it would need if its other changed holds were put back too.
pub data Suggestion {
  replaced: HoldId,
  id: HoldId,
  hold: Hold,
  span_needed: Span?,
  span_once_mended: Span?,
}

// The hold isn't in the route yet, and is within 75 cm of where the changed one was.
pub spec fn is_candidate(route: Route, chosen: Slot, id: HoldId, hold: Hold) -> Bool {
  not route.includes(id) and reach.is_move(chosen, Slot { id, hold }, 75)
}

pub spec fn Suggestion.shows_span_for(self, route: Route) -> Bool {
  opaque
  every later: Route {
    if is_replaced(route.slots, @replaced, Slot { id: @id, hold: @hold }, later.slots) {
      reach.needs(later.slots, @span_needed)
    }
  }
}

// `chosen` is the hold as it was before it changed, and `as_chosen` has all of the climb's that
// way. The best substitutes come first. Those add the least to the span that the climb would need
// with the hold put back, first as the climb now is and then as it was chosen. After that they're
// the most like the hold, by kind, place and angle in that order.
pub fn suggest(
  route: Route,
  as_chosen: Route,
  chosen: Slot,
  wall: [(HoldId, Hold)],
) -> List<Suggestion> {
  claim result.size == min(wall.count(((id, hold)) => is_candidate(route, chosen, id, hold)), 3)
  claim if wall.any(((id, hold)) => is_candidate(route, chosen, id, hold)) {
    result.first()?.replaced == chosen.id
  }

  claim every each in result {
    each.replaced == chosen.id
      and wall.has((each.id, each.hold))
      and is_candidate(route, chosen, each.id, each.hold)
      and each.shows_span_for(route)
  }

  was = chosen.hold else panic("a hold is on the wall when it's chosen")

  var nearby = wall.filter(((id, hold)) => {
    hold.point.squared_distance(was.point) <= search_radius * search_radius and not route.has(id)
  })

  nearby.sort_by_int(((_, hold)) => hold.point.squared_distance(was.point))

  var suggestions = nearby.first_items(max_candidates)
    .map(((id, hold)) => try_out(route, as_chosen, chosen.id, id, hold))

  // Another changed hold may leave the climb equally out of reach with any substitute. Then only
  // the climb as it was chosen tells them apart.
  span_before = route.replacing(chosen.id, chosen).span_needed()
  suggestions.sort_by(
    each => (
      added_span(span_before, each.span_needed),
      added_span(as_chosen.span_needed(), each.span_once_mended),
      each.hold.kind != was.kind,
      each.hold.point.squared_distance(was.point),
      turn_between(each.hold.angle, was.angle),
    )
  )
  suggestions.truncate(max_suggestions)
  suggestions
}

fn try_out(route: Route, as_chosen: Route, replaced: HoldId, id: HoldId, hold: Hold) -> Suggestion {
  claim result.shows_span_for(route)

  span_needed = route.replacing(replaced, Slot { id, hold }).span_needed()
  span_once_mended = as_chosen.replacing(replaced, Slot { id, hold }).span_needed()
  Suggestion { replaced, id, hold, span_needed, span_once_mended }
}

fn added_span(before: Span?, after: Span?) -> Int {
  max((after else max_span) - (before else max_span), 0)
}

fn turn_between(a: Angle, b: Angle) -> Int {
  one_way = (a - b).abs()
  min(one_way, 360 - one_way)
}
