// Enrolls, connects and revokes members. Those of a group are named GROUP_0, GROUP_1 and so on.
import ./client { Client }
import ./server { Server }

pub const max_connections_each = 50

// Returns the line that the new member signs in with.
pub fn enroll(edit staff: Client, name: Str) -> Text {
  "member {name} {staff.ask("enroll {name}")}"
}

// Returns the line that each signs in with.
pub fn enroll_group(edit staff: Client, group: Str, size: Size) -> List<Text> {
  List.filled_by(size, i => enroll(edit staff, "{group}_{i}"))
}

// Enrolls a group, and opens connections for each of its members.
pub fn connect_group(
  edit staff: Client,
  server: Server,
  group: Str,
  size: Size,
  connections_each: Size,
) -> List<Client> {
  var clients = List<Client>()
  for sign_in in enroll_group(edit staff, group, size) {
    for _ in 0..connections_each { clients.push(server.connect(sign_in)) }
  }

  clients
}

pub fn revoke_group(edit staff: Client, group: Str, size: Size) {
  for i in 0..size { _ = staff.ask("revoke {group}_{i}") }
}
