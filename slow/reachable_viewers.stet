// Staff turn a hold that all 10,000 climbs use, while 500 viewers who asked for `reachable` have
// every one of them on their lists, and a reply that they aren't reading. That's the most that a
// connection keeps in memory. It takes a minute or two, and runs as the scripts in test/ do.
import tasks
import /test/support/load { turn_shared_hold }
import /test/support/members { connect_group, max_connections_each, revoke_group }
import /test/support/report { expect_count }
import /test/support/server { with_server }
import /test/support/walls { climb_count, fill_at_random_and_move_every_hold }

fn main() {
  with_server(server => {
    var staff = server.connect_staff()
    fill_at_random_and_move_every_hold(edit staff, server)

    var viewers = connect_group(edit staff, server, "viewer", 10, max_connections_each)
    tasks.each(edit viewers, (_, viewer) => {
      _ = viewer.ask("watch 15000 reachable")
      expect_count("reachable climbs", viewer.count_pushes(" reachable "), climb_count)
    })

    for edit viewer in viewers { viewer.say("list 160\n".repeat(2_000)) }
    _ = tasks.sleep(20s)
    turn_shared_hold(edit staff, 6)
    revoke_group(edit staff, "viewer", 10)
    tasks.each(edit viewers, (_, viewer) => viewer.read_until_revoked())
  })
}
