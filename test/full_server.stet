// Members take every connection that the built server will give them, and staff still get in.
import exec
import net
import settings
import ./support/gym {
  Client, connect, connect_unless_busy, expect_count, staff_token, start_server,
}

const share = 50

// Each member in turn watches on their whole share of connections, until one is refused.
fn watch_until_refused(port: net.Port, members: [Text]) -> List<Client> {
  var viewers = List<Client>()
  loop {
    member = members.get(viewers.size / share) else panic("nobody was refused")
    var viewer = connect_unless_busy(port, member) else return viewers
    _ = viewer.ask("watch 160")
    expect_count("holds", viewer.count_pushes("* hold "), 0)
    viewers.push(viewer)
  }
}

fn enroll_members(port: net.Port) -> List<Text> {
  var staff = connect(port, "staff {staff_token}"), members = List<Text>()
  for i in 0..12 { members.push(staff.enroll("m{i}")) }
  members
}

fn main() {
  port = settings.port("PORT") else panic("PORT isn't set")
  server = start_server(port)
  members = enroll_members(port)
  var viewers = watch_until_refused(port, members)
  if viewers.size < 480 { panic("only {viewers.size} viewers got in") }

  var desks = List<Client>()
  for _ in 0..8 { desks.push(connect(port, "staff {staff_token}")) }
  if desks[0].ask("place jug 0 0 0") != "1" { panic("the hold got another id") }
  for edit viewer in viewers {
    expect_count("holds", viewer.count_pushes("* hold 1 jug 0 0 0"), 1)
  }

  _ = desks[1].ask("revoke m0")
  for edit viewer in viewers[..share] {
    if viewer.line() != "err denied" { panic("a revoked viewer wasn't cut off") }
  }

  _ = connect(port, members[viewers.size / share])
  for edit desk in desks { expect_count("holds", desk.ask_for_lines("holds").size, 1) }
  if exec.stop(server, :term, 20s) is not :exited(0) { panic("the server didn't stop cleanly") }
}
