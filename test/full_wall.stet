// Runs the built server at its limits: 5,000 holds, and 10,000 climbs of 100 holds. All but the
// first climb start on one hold, so moving that rechecks them all while viewers watch.
//
// It runs in an empty folder, with the program's path in PROGRAM and a free port in PORT.
import exec
import net
import settings
import tasks
import server/listener

const staff_token: Literal = "0123456789abcdef0123456789abcdef"
const hold_count = 5_000
const climb_count = 10_000
const author_count = 20
const viewer_count = 10

unique type Client { socket: net.Conn, connection: listener.Connection }

fn connect(port: net.Port, sign_in: Str) -> Client {
  socket = net.connect("127.0.0.1", port)
  connection = listener.wrap_outgoing(socket.id(), 2m)
  var client = Client { socket, connection }
  _ = client.ask(sign_in)
  client
}

fn Client.line(edit self) -> Text { @connection.read_line(4_096).utf8_lossy() }

// Returns what follows the reply's "ok".
fn Client.ask(edit self, request: Str) -> Text {
  @connection.send("{request}\n")
  reply = @line()
  (reply.strip_prefix("ok") else panic("{request} gave {reply}")).trim()
}

fn Client.ask_for_lines(edit self, request: Str) -> List<Text> {
  count = @ask(request).to_int() else panic("{request} gave no listing")
  var lines = List<Text>()
  for _ in 0..count { lines.push(@line()) }
  lines
}

// Reads pushes until the list is synced, and counts those that contain `text`.
fn Client.count_pushes(edit self, text: Str) -> Int {
  var count = 0
  loop {
    line = @line()
    if line == "* synced" { return count }
    if line.contains(text) { count += 1 }
  }
}

fn expect_count(what: Str, found: Int, expected: Int) {
  if found != expected { panic("{what}: found {found}, and expected {expected}") }
}

fn timed<E>(what: Str, work: fn() fails E) {
  began = Clock.monotonic()
  work()
  Console.print("{what}: {(Clock.monotonic() - began).ms()} ms")
}

fn start_server(port: net.Port) -> exec.Child {
  program = Env.get("PROGRAM") else panic("PROGRAM isn't set")
  command = exec.any_program(program, ["--listen", "127.0.0.1:{port}"])
  start = exec.Start {
    output: :pipe,
    error: :inherit,
    settings: [exec.EnvVar { name: "STAFF_TOKENS", value: "sam:{staff_token}" }],
  }

  :started(server) = exec.start(command, start) else panic("the server didn't start")
  if Exec.stream(server, :output)?.next() is none { panic("the server didn't start") }
  server
}

// Hold 1, and then 99 that are spread over the wall, none of them among the last hundred.
fn spread_holds(seed: Int) -> Text {
  "1," + List.filled_by(99, i => "{2 + (seed + i * 47) % (hold_count - 101)}").join(",")
}

fn fill_wall(edit staff: Client, port: net.Port) {
  for i in 0..hold_count { _ = staff.ask("place jug {i % 100 * 10} {i / 100 * 10} 0") }

  var authors = List<Client>()
  for i in 0..author_count {
    authors.push(connect(port, "member m{i} {staff.ask("enroll m{i}")}"))
  }

  top_row = List.filled_by(100, i => "{hold_count - i}").join(",")
  _ = authors[0].ask("set {top_row} Traverse")
  share = climb_count / author_count
  tasks.each(edit authors, (i, author) => {
    for seed in max(i * share, 1)..(i + 1) * share {
      _ = author.ask("set {spread_holds(seed)} {"t".repeat(100)}")
    }
  })

  var latecomer = connect(port, "member late {staff.ask("enroll late")}")
  latecomer.connection.send("set 1,2 One too many\n")
  if latecomer.line() != "err full" { panic("there was room for another climb") }
  staff.connection.send("place jug 0 0 0\n")
  if staff.line() != "err full" { panic("there was room for another hold") }
}

fn move_shared_hold(edit staff: Client, port: net.Port) {
  var viewers = List<Client>()
  for _ in 0..viewer_count { viewers.push(connect(port, "staff {staff_token}")) }

  timed("send every viewer the wall", () => tasks.each(edit viewers, (_, viewer) => {
    _ = viewer.ask("watch 2000")
    expect_count("reachable climbs", viewer.count_pushes(" reachable "), climb_count)
  }))

  timed("move the shared hold", () => {
    expect_count("affected climbs", staff.ask_for_lines("move 1 9000 9000").size, climb_count - 1)
  })

  timed("push that to every viewer", () => tasks.each(edit viewers, (_, viewer) => {
    expect_count("climbs out of reach", viewer.count_pushes(" too_far version=2 "), climb_count - 1)
  }))
}

fn main() {
  port = settings.port("PORT") else panic("PORT isn't set")
  server = start_server(port)
  var staff = connect(port, "staff {staff_token}")
  timed("fill the wall", () => fill_wall(edit staff, port))
  move_shared_hold(edit staff, port)

  timed("turn a hundred holds", () => {
    for i in 0..100 {
      expect_count("affected", staff.ask_for_lines("turn {hold_count - i} 90").size, 1)
    }
  })

  timed("suggest substitutes for them all", () => {
    expect_count("substitutes", staff.ask_for_lines("suggest 1").size, 300)
  })

  _ = exec.stop(server, :kill, 10s)
  restarted = start_server(port)
  var after = connect(port, "staff {staff_token}")
  expect_count("holds", after.ask_for_lines("holds").size, hold_count)
  expect_count(
    "a page",
    after.ask_for_lines("list 2000 1").count(line => line.contains(" too_far ")),
    200,
  )
  expect_count("a version", after.ask_for_lines("show {climb_count} 2").size, 101)
  if exec.stop(restarted, :term, 20s) is not :exited(0) { panic("the server didn't stop cleanly") }
}
