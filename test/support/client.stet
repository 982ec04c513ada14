// One connection to the server. A reply that isn't the expected kind ends the script.
import net
import server/listener

pub unique type Client { socket: net.Conn, connection: listener.Connection }

pub fn Client.new(port: net.Port) -> Client {
  socket = net.connect("127.0.0.1", port)
  connection = listener.wrap_outgoing(socket.id(), 2m)
  Client { socket, connection }
}

// Sends text without waiting for a reply.
pub fn Client.say(edit self, text: Str) {
  @connection.send(text)
  @connection.flush()
}

pub fn Client.line(edit self) -> Text { @connection.read_line(4_096).utf8_lossy() }

// Returns what follows the reply's "ok".
pub fn Client.ask(edit self, request: Str) -> Text {
  @connection.send("{request}\n")
  reply = @line()
  (reply.strip_prefix("ok") else panic("{request} gave {reply}")).trim()
}

pub fn Client.ask_for_lines(edit self, request: Str) -> List<Text> {
  count = @ask(request).to_int() else panic("{request} gave no listing")
  var lines = List<Text>()
  for _ in 0..count { lines.push(@line()) }
  lines
}

// Reads pushes until the list is synced, and counts those that contain `text`.
pub fn Client.count_pushes(edit self, text: Str) -> Int {
  var count = 0
  loop {
    line = @line()
    if line == "* synced" { return count }
    if line.contains(text) { count += 1 }
  }
}

// Reads all that comes, and fails if the connection ends for any other reason.
pub fn Client.read_until_revoked(edit self) {
  while @connection.read_line(4_096) != "err denied" {}
}
