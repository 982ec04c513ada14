// What the scripts share: a client, and a wall of 5,000 holds and 10,000 climbs of 100 holds.
import net
import tasks
import server/listener
import ./server { Server }

pub const hold_count = 5_000
pub const climb_count = 10_000
pub const author_count = 20

pub unique type Client { socket: net.Conn, connection: listener.Connection }

pub fn Client.new(port: net.Port) -> Client {
  socket = net.connect("127.0.0.1", port)
  connection = listener.wrap_outgoing(socket.id(), 2m)
  Client { socket, connection }
}

// Sends text without waiting for a reply.
pub fn Client.say(edit self, text: Str) {
  @connection.send(text)
  @connection.flush()
}

pub fn Client.line(edit self) -> Text { @connection.read_line(4_096).utf8_lossy() }

// Returns what follows the reply's "ok".
pub fn Client.ask(edit self, request: Str) -> Text {
  @connection.send("{request}\n")
  reply = @line()
  (reply.strip_prefix("ok") else panic("{request} gave {reply}")).trim()
}

pub fn Client.ask_for_lines(edit self, request: Str) -> List<Text> {
  count = @ask(request).to_int() else panic("{request} gave no listing")
  var lines = List<Text>()
  for _ in 0..count { lines.push(@line()) }
  lines
}

// Returns the line that the new member signs in with.
pub fn Client.enroll(edit self, name: Str) -> Text { "member {name} {@ask("enroll {name}")}" }

// Reads pushes until the list is synced, and counts those that contain `text`.
pub fn Client.count_pushes(edit self, text: Str) -> Int {
  var count = 0
  loop {
    line = @line()
    if line == "* synced" { return count }
    if line.contains(text) { count += 1 }
  }
}

// Reads all that comes, and fails if the connection ends for any other reason.
pub fn Client.read_until_revoked(edit self) {
  while @connection.read_line(4_096) != "err denied" {}
}

pub fn expect_count(what: Str, found: Int, expected: Int) {
  if found != expected { panic("{what}: found {found}, and expected {expected}") }
}

pub fn timed<E>(what: Str, work: fn() fails E) {
  began = Clock.monotonic()
  work()
  Console.print("{what}: {(Clock.monotonic() - began).ms()} ms")
}

// Hold 1, and then 99 that are spread over the wall, none of them among the last hundred.
fn spread_holds(seed: Int) -> Text {
  "1," + List.filled_by(99, i => "{2 + (seed + i * 47) % (hold_count - 101)}").join(",")
}

pub fn fill_wall(edit staff: Client, server: Server) {
  for i in 0..hold_count { _ = staff.ask("place jug {i % 100 * 10} {i / 100 * 10} 0") }

  var authors = List<Client>()
  for i in 0..author_count { authors.push(server.connect(staff.enroll("m{i}"))) }

  top_row = List.filled_by(100, i => "{hold_count - i}").join(",")
  _ = authors[0].ask("set {top_row} Traverse")
  share = climb_count / author_count
  tasks.each(edit authors, (i, author) => {
    for seed in max(i * share, 1)..(i + 1) * share {
      _ = author.ask("set {spread_holds(seed)} {"t".repeat(100)}")
    }
  })

  var latecomer = server.connect(staff.enroll("late"))
  latecomer.connection.send("set 1,2 One too many\n")
  if latecomer.line() != "err full" { panic("there was room for another climb") }
  staff.connection.send("place jug 0 0 0\n")
  if staff.line() != "err full" { panic("there was room for another hold") }
}
