// The commands that only read. Each returns its reply.
import ./lines
import ./protocol { Query }
import ./rejection { Rejection }
import ./state { State }

const page_size = 500

pub fn run(state: State, query: Query) -> Text {
  match query {
    :holds => lines.listing(state.holds.all().map(row => lines.hold(row.key(), row.value())))
    :list(span, after) => {
      page = state.climbs.all().after(after).limit(page_size)
      lines.listing(page.map(row => lines.climb(row.key(), row.value(), span)))
    }
    :chain(id, span) => {
      chain = state.climb(id).route.chain(span) else fail Rejection.unreachable
      "ok {lines.ids(chain)}"
    }
  }
}
