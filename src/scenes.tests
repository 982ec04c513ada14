// Helpers for the tests that run the real main.
import server/scenarios { close, kill, power_loss, start, wait, write_bytes }
import ./main

pub const staff_token = "0123456789abcdef0123456789abcdef"
pub const kims_token = "fedcba9876543210fedcba9876543210"  // Kim is staff too.

// ## Starting and restarting

// Starts a new server, with a member of staff signed in on the connection "sam".
pub fn with_server(scenario: fn()) { with_server_on([], scenario) }

// Does the same on a disk that has these files.
pub fn with_server_on(files: [(Str, [u8])], scenario: fn()) {
  with_disk(files, () => {
    start([])
    sign_in_staff("sam")
    scenario()
  })
}

// Runs a scenario on a disk that has these files. The server isn't started yet.
pub fn with_disk(files: [(Str, [u8])], scenario: fn()) {
  settings = ["--listen", "127.0.0.1:8090", "STAFF_TOKENS=sam:{staff_token},kim:{kims_token}"]
  scenarios.run(main.main, autostart: false, settings: settings, files: files, scenario)
}

// Kills the server, or cuts its power, and starts it again. Only Sam signs in again.
pub fn crash_and_restart(loses_power: Bool = false) {
  if loses_power { power_loss() } else { kill() }
  start([])
  reconnect_sam()
}

// Call this after a `simulate` with faults, before looking at what was saved.
pub fn recover_from_faults() {
  wait(1m)  // A write whose connection was reset may still be on its way to a slow disk.
  reconnect_sam()
}

pub fn reconnect_sam() {
  close("sam")
  sign_in_staff("sam")
}

// ## A gym to start from

// Has Sam place the wall's first holds.
pub fn place_holds(holds: [Str]) {
  for i, hold in holds { expect send("sam", "place {hold}") == "ok {i + 1}" }
}

// The gym of README.md's example. Ann has set The Ladder on holds 1 to 3, and hold 4 is beside the
// second. The scenario is given her token.
pub fn with_example_gym(scenario: fn(Text)) {
  with_server(() => {
    place_holds(["jug 100 0 0", "crimp 100 120 0", "jug 100 240 0", "crimp 130 120 45"])
    token = join("ann")
    expect send("ann", "set 1,2,3 The Ladder") == "ok 1"
    scenario(token)
  })
}

// ## Requests

// Sends a request on the named connection, which stays open. Returns what arrives, which is empty
// if nothing does.
pub fn send(connection: Str, request: Str) -> Text {
  write_bytes(connection, "{request}\n", 10s).bytes().utf8_lossy().trim_end()
}

pub fn sign_in_staff(connection: Str) { expect send(connection, "staff {staff_token}") == "ok" }

// Has Sam send `enroll` or `reissue`, and returns the token.
pub fn issue_token(request: Str) -> Text { token_in(send("sam", request)) }

pub fn token_in(reply: Str) -> Text { reply.strip_prefix("ok ") else panic("{reply} has no token") }

// Enrolls a member and signs them in on the connection of that name. Returns their token.
pub fn join(name: Str) -> Text {
  token = issue_token("enroll {name}")
  expect send(name, "member {name} {token}") == "ok"
  token
}

// Returns what has been pushed to a connection.
pub fn receive(connection: Str) -> Text {
  write_bytes(connection, "", 1s).bytes().utf8_lossy().trim_end()
}

pub fn is_closed(connection: Str) -> Bool { write_bytes(connection, "", 1s).is_closed() }

// Asks for a preview. Returns its mark, and the reply with the word MARK in its place.
pub fn preview(connection: Str = "sam") -> (Text, Text) {
  reply = send(connection, "preview")
  ["plan", mark] = reply.lines()[1].words().list() else panic("preview gave {reply}")
  (mark, reply.replace("\nplan {mark}", "\nplan MARK"))
}
