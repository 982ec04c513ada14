// The commands that only read. Each returns its reply.
import ./lines
import ./protocol { Query }
import ./rejection { Rejection }
import ./state { AscentKey, State }
import ./substitutes

const page_size = 200

pub fn run(state: State, query: Query) -> Text {
  match query {
    :holds => lines.listing(state.holds.all().map(row => lines.hold(row.key(), row.value())))
    :list(span, after) => {
      page = state.climbs.all().after(after).limit(page_size)
      lines.listing(page.map(row => lines.climb(row.key(), row.value(), span)))
    }
    :chain(id, span) => {
      chain = state.climb(id).route.chain(span) else fail Rejection.unreachable
      "ok {lines.ids(chain)}"
    }
    :suggest(id) => {
      climb = state.climb(id)
      wall = state.holds.all().to_list()
      lines.listing(climb.changed_holds().flat_map(chosen => {
        suggestions = substitutes.suggest(climb.route, chosen, wall)
        suggestions.map(each => lines.substitute(id, climb.version, chosen.id, each))
      }))
    }
    :show(id, version) => lines.listing(lines.snapshot(id, version, state.snapshot(id, version)))
    :ascents(id, after) => {
      if not state.has_history(id) { fail Rejection.no_climb }
      last_seen: AscentKey? = after.map(((version, climber)) => (id, version, climber))
      page = state.ascents.all().under(id).after(last_seen).limit(page_size)
      lines.listing(page.map(row => lines.ascent(row.key(), row.value())))
    }
  }
}
