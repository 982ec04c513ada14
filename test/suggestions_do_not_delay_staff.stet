// A member keeps asking for substitutes on 50 connections, and staff can still revoke them quickly.
import tasks
import ./support/load { ask_until_revoked, revoke_in_time }
import ./support/members { enroll, max_connections_each }
import ./support/server { with_server }
import ./support/walls { fill_at_random_and_move_every_hold }

const gap = 500ms

fn main() {
  with_server(server => {
    var staff = server.connect_staff()
    fill_at_random_and_move_every_hold(edit staff, server)
    sign_in = enroll(edit staff, "ann")

    _ = tasks.all(
      () => tasks.each_index(max_connections_each, i => {
        _ = tasks.sleep(gap * i)
        var tablet = server.dial()
        tablet.say("{sign_in}\n")
        reply = tablet.line()
        if reply == "err denied" { return }  // The staff got there first.
        if reply != "ok" { panic("signing in gave {reply}") }
        _ = ask_until_revoked(edit tablet, "suggest {i + 1}")
      }),
      () => {
        _ = tasks.sleep(gap * (max_connections_each - 1) + 10ms)
        revoke_in_time(server, "ann")
      },
    )
  })
}
