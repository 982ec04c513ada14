// Members take every connection that the built server will give them, and staff still get in.
import ./support/client { Client }
import ./support/members { enroll_group, max_connections_each }
import ./support/report { expect_count }
import ./support/server { Server, with_server }

// Each member in turn watches on their whole share of connections, until one is refused.
fn watch_until_refused(server: Server, members: [Text]) -> List<Client> {
  var viewers = List<Client>()
  loop {
    member = members.get(viewers.size / max_connections_each) else panic("nobody was refused")
    var viewer = server.connect_unless_busy(member) else return viewers
    _ = viewer.ask("watch 160")
    expect_count("holds", viewer.count_pushes("* hold "), 0)
    viewers.push(viewer)
  }
}

fn main() {
  with_server(server => {
    members = {
      var staff = server.connect_staff()  // No staff stay connected while the server fills.
      enroll_group(edit staff, "viewer", 12)
    }

    var viewers = watch_until_refused(server, members)
    if viewers.size < 480 { panic("only {viewers.size} viewers got in") }

    var desks = List<Client>()
    for _ in 0..8 { desks.push(server.connect_staff()) }
    if desks[0].ask("place jug 0 0 0") != "1" { panic("the hold got another id") }
    for edit viewer in viewers {
      expect_count("holds", viewer.count_pushes("* hold 1 jug 0 0 0"), 1)
    }

    _ = desks[1].ask("revoke viewer_0")
    for edit viewer in viewers[..max_connections_each] {
      if viewer.line() != "err denied" { panic("a revoked viewer wasn't cut off") }
    }

    _ = server.connect(members[viewers.size / max_connections_each])
    for edit desk in desks { expect_count("holds", desk.ask_for_lines("holds").size, 1) }
  })
}
