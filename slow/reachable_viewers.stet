// Staff turn a hold that all 10,000 climbs use, while 500 viewers who asked for `reachable` have
// every one of them on their lists, and a reply that they aren't reading. That's the most that a
// connection keeps in memory. It takes a minute or two, and runs as the scripts in test/ do.
import exec
import settings
import tasks
import /test/support/gym { climb_count, connect, expect_count, staff_token, start_server }
import /test/support/load { connect_members, fill_and_reset, revoke_members, turn_shared_hold }

fn main() {
  port = settings.port("PORT") else panic("PORT isn't set")
  server = start_server(port)
  var staff = connect(port, "staff {staff_token}")
  fill_and_reset(edit staff, port)

  var viewers = connect_members(edit staff, port, "viewer", 10, 50)
  tasks.each(edit viewers, (_, viewer) => {
    _ = viewer.ask("watch 15000 reachable")
    expect_count("reachable climbs", viewer.count_pushes(" reachable "), climb_count)
  })

  for edit viewer in viewers { viewer.say("list 160\n".repeat(2_000)) }
  _ = tasks.sleep(20s)
  turn_shared_hold(edit staff, 6)
  revoke_members(edit staff, "viewer", 10)
  tasks.each(edit viewers, (_, viewer) => viewer.read_until_revoked())
  if exec.stop(server, :term, 20s) is not :exited(0) { panic("the server didn't stop cleanly") }
}
