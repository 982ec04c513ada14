// Staff turn a hold that all 10,000 climbs use ten times, while 100 viewers watch and 50
// connections keep asking for substitutes. It takes a few minutes, and runs as the scripts in test/
// do.
import tasks
import /test/support/client { Client }
import /test/support/load { ask_until_revoked, turn_shared_hold }
import /test/support/members { connect_group, max_connections_each, revoke_group }
import /test/support/server { with_server }
import /test/support/walls { fill_at_random_and_move_every_hold }

fn ask_or_watch(edit tablet: Client, number: Int) {
  if number < 50 {
    if ask_until_revoked(edit tablet, "suggest {number + 1}") == 0 { panic("it wasn't answered") }
  } else {
    _ = tablet.ask("watch 160")
    tablet.read_until_revoked()
  }
}

fn main() {
  with_server(server => {
    var staff = server.connect_staff()
    fill_at_random_and_move_every_hold(edit staff, server)
    for askers in [1, 10] {
      var tablets = connect_group(edit staff, server, "asker_{askers}", askers, 50 / askers)
      tablets.append(connect_group(edit staff, server, "viewer_{askers}", 2, max_connections_each))
      _ = tasks.all(
        () => tasks.each(edit tablets, (i, tablet) => ask_or_watch(edit tablet, i)),
        () => {
          var desk = server.connect_staff()
          turn_shared_hold(edit desk, 10)
          revoke_group(edit desk, "asker_{askers}", askers)
          revoke_group(edit desk, "viewer_{askers}", 2)
        },
      )
    }
  })
}
