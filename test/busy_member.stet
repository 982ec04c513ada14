// A member keeps asking for substitutes on 50 connections, and staff can still revoke them quickly.
import tasks
import ./support/server { with_server }
import ./support/load { ask_until_revoked, fill_and_reset, revoke_in_time }

const share = 50
const gap = 500ms

fn main() {
  with_server(server => {
    var staff = server.connect_staff()
    fill_and_reset(edit staff, server)
    sign_in = staff.enroll("ann")

    _ = tasks.all(
      () => tasks.each_index(share, i => {
        _ = tasks.sleep(gap * i)
        var tablet = server.dial()
        tablet.say("{sign_in}\n")
        reply = tablet.line()
        if reply == "err denied" { return }  // The staff got there first.
        if reply != "ok" { panic("signing in gave {reply}") }
        _ = ask_until_revoked(edit tablet, "suggest {i + 1}")
      }),
      () => {
        _ = tasks.sleep(gap * (share - 1) + 10ms)
        revoke_in_time(server, "ann")
      },
    )
  })
}
