// Staff turn a hold that all 10,000 climbs use ten times, while 100 viewers watch and 50
// connections keep asking for substitutes. It takes a few minutes, and runs as the scripts in test/
// do.
import tasks
import /test/support/gym { Client }
import /test/support/server { with_server }
import /test/support/load {
  ask_until_revoked, connect_members, fill_and_reset, revoke_members, turn_shared_hold,
}

fn ask_or_watch(edit tablet: Client, number: Int) {
  if number < 50 {
    if ask_until_revoked(edit tablet, "suggest {number + 1}") == 0 { panic("it wasn't answered") }
  } else {
    _ = tablet.ask("watch 160")
    tablet.read_until_revoked()
  }
}

fn main() {
  with_server(server => {
    var staff = server.connect_staff()
    fill_and_reset(edit staff, server)
    for askers in [1, 10] {
      var tablets = connect_members(edit staff, server, "asker_{askers}", askers, 50 / askers)
      tablets.append(connect_members(edit staff, server, "viewer_{askers}", 2, 50))
      _ = tasks.all(
        () => tasks.each(edit tablets, (i, tablet) => ask_or_watch(edit tablet, i)),
        () => {
          var desk = server.connect_staff()
          turn_shared_hold(edit desk, 10)
          revoke_members(edit desk, "asker_{askers}", askers)
          revoke_members(edit desk, "viewer_{askers}", 2)
        },
      )
    }
  })
}
