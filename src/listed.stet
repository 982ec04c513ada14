// A climb as one viewer sees it, whether on a page of `list` or in a push.
import ./climb { Climb, ClimbId }
import ./reach
import ./route { Filter, Status }
import ./state { State }
import ./wall { Span }

pub data Listed { id: ClimbId, climb: Climb, status: Status }

// It belongs on the list, and has the climb as it is in `state`, with the status for `span`.
pub spec fn Listed.is_true(self, state: State, span: Span, filter: Filter) -> Bool {
  state.lists(@id, span, filter)
    and state.climbs.row(@id) == @climb
    and (@status is :reachable) == not reach.has_no_chain(@climb.route.slots, span)
    and (@status is :broken) == route.is_broken(@climb.route.slots)
}
