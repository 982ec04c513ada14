// A member keeps asking for substitutes on 50 connections, and staff can still revoke them quickly.
import exec
import settings
import tasks
import ./support/gym { connect, dial, staff_token, start_server }
import ./support/load { ask_until_revoked, fill_and_reset, revoke_in_time }

const share = 50
const gap = 500ms

fn main() {
  port = settings.port("PORT") else panic("PORT isn't set")
  server = start_server(port)
  var staff = connect(port, "staff {staff_token}")
  fill_and_reset(edit staff, port)
  sign_in = staff.enroll("ann")

  _ = tasks.all(
    () => tasks.each_index(share, i => {
      _ = tasks.sleep(gap * i)
      var tablet = dial(port)
      tablet.say("{sign_in}\n")
      reply = tablet.line()
      if reply == "err denied" { return }  // The staff got there first.
      if reply != "ok" { panic("signing in gave {reply}") }
      _ = ask_until_revoked(edit tablet, "suggest {i + 1}")
    }),
    () => {
      _ = tasks.sleep(gap * (share - 1) + 10ms)
      revoke_in_time(port, "ann")
    },
  )

  if exec.stop(server, :term, 20s) is not :exited(0) { panic("the server didn't stop cleanly") }
}
