// The commands that only read. Each returns its reply.
import ./lines
import ./protocol { Query }
import ./state { State }

pub fn run(state: State, query: Query) -> Text {
  match query {
    :holds => lines.listing(state.holds.all().map(row => lines.hold(row.key(), row.value())))
  }
}
