// Whatever members do with their connections, and however many they open, eight staff get in and no
// viewer is cut off. A scene has no memory limit, so this takes the built server.
import tasks
import ./support/client { Client }
import ./support/members { enroll, enroll_group, max_connections_each }
import ./support/report { expect_count }
import ./support/server { Server, with_server }

const member_count = 18  // Their connections are more than the server has in all.
const desk_count = 8

// What members do with each connection that they open. They never close one, even if it's refused.
type Habit =
  | says_nothing
  | sends_half_a_line
  | signs_in
  | watches
  | sends_nonsense
  | loses_the_token  // Staff reissue it, and the connection stays open.

fn open_crowd(edit staff: Client, server: Server, habit: Habit) -> List<Client> {
  var crowd = List<Client>()
  for i, sign_in in enroll_group(edit staff, habit.name, member_count) {
    for _ in 0..max_connections_each {
      var tablet = server.dial()
      sent: Text = match habit {
        :says_nothing => ""
        :sends_half_a_line => sign_in
        :signs_in | :loses_the_token => "{sign_in}\n"
        :watches => "{sign_in}\nwatch 160\n"
        :sends_nonsense => "{sign_in}\nhello\n"
      }

      tablet.say(sent)
      if sent.ends_with("\n") and tablet.line() is not "ok" | "err busy" {
        panic("a member was neither let in nor told to wait")
      }

      crowd.push(tablet)
    }

    if habit is :loses_the_token { _ = staff.ask("reissue {habit.name}_{i}") }
  }

  crowd
}

fn expect_room_for_staff(server: Server, habit: Habit) {
  var staff = server.connect_staff()
  var viewer = server.connect(enroll(edit staff, "{habit.name}_viewer"))
  _ = viewer.ask("watch 160")
  _ = viewer.count_pushes("* hold ")
  crowd = open_crowd(edit staff, server, habit)
  _ = enroll(edit staff, "{habit.name}_latecomer")  // Staff who were already in can still work.

  var desks = List<Client>()
  for _ in 0..desk_count { desks.push(server.connect_staff()) }
  for i in 0..desk_count {
    id = desks[i].ask("place jug 0 0 0")
    expect_count("holds", viewer.count_pushes("* hold {id} "), 1)
    _ = desks[i].ask("revoke {habit.name}_{i}")
  }

  Console.print("{habit.name}: staff got past {crowd.size} connections")
}

fn main() {
  for habit in Habit.all { with_server(server => expect_room_for_staff(server, habit)) }
}
