// Planning a reset, and putting holds back. These tests run the real main.
import server/scenarios { close, kill, start }
import ./scenes { join, preview, receive, send, sign_in_staff, with_disk, with_server }

with scenarios

// Ann has set The Ladder on holds 1 to 3, and Sidestep on 1 and 4, which she has climbed. A viewer
// is watching. The scenario is given Ann's token.
fn with_gym(scenario: fn(Text)) {
  with_server(() => {
    token = join("ann")
    for i, hold in ["jug 100 0 0", "crimp 100 120 0", "jug 100 240 0", "crimp 130 120 45"] {
      expect send("sam", "place {hold}") == "ok {i + 1}"
    }

    expect send("ann", "set 1,2,3 The Ladder") == "ok 1"
    expect send("ann", "set 1,4 Sidestep") == "ok 2"
    expect send("ann", "climbed 2 1") == "ok"
    watch()
    scenario(token)
  })
}

fn watch() {
  sign_in_staff("viewer")
  expect send("viewer", "watch 160").ends_with("* synced")
}

// Kills the server and starts it again. Everyone comes back on a new connection.
fn crash(anns_token: Str) {
  kill()
  start([])
  for connection in ["sam", "ann", "viewer"] { close(connection) }
  sign_in_staff("sam")
  expect send("ann", "member ann {anns_token}") == "ok"
  watch()
}

// Returns a climb's line in the list for a span of 160.
fn listed(climb: Int) -> Text { send("sam", "list 160 {climb - 1}").lines()[1] }

// ## Holds come back

test "a hold comes back as it last stood, and is no longer changed for those who chose it so" {
  with_gym(token => {
    _ = send("sam", "turn 2 90")
    expect send("ann", "set 2,3 Top Half") == "ok 3"
    _ = send("sam", "remove 2")
    crash(token)

    expect send("ann", "restore 2") == "err forbidden"
    expect send("sam", "restore 2")
      == "ok 2\naffected 1 version=4 needs=120\naffected 3 version=3 needs=120"
    expect receive("viewer").starts_with("* hold 2 crimp 100 120 90\n")
    expect listed(1).contains(" changed=2 ") and listed(3).contains(" changed=- ")
    expect send("sam", "show 1 3").contains("hold 2 gone")
  })
}

test "a hold that's removed twice comes back as it stood the second time" {
  with_gym(_ => {
    for request in ["remove 4", "restore 4", "move 4 10 20"] { _ = send("sam", request) }
    expect send("sam", "restore 4") == "ok 0"
    for request in ["remove 4", "restore 4"] { _ = send("sam", request) }
    expect send("sam", "holds").ends_with("hold 4 crimp 10 20 45")
  })
}

// ## The plan

fn plan(requests: [Str]) {
  for request in requests { expect send("sam", "plan {request}") == "ok" }
}

test "the plan shows in no listing, and nobody can choose its new holds" {
  with_gym(_ => {
    _ = send("sam", "turn 4 90")
    _ = receive("viewer")
    requests = ["holds", "list 160", "chain 1 120", "suggest 2", "show 1 1", "show 1 2"]
    before = requests.map(request => send("ann", request))

    plan(["remove 2", "move 3 100 300"])
    expect send("sam", "plan place crimp 130 120 45") == "ok 5"
    expect requests.map(request => send("ann", request)) == before
    expect receive("viewer") == ""
    for request in ["set 1,5 Soon", "edit 1 1 1,5,3", "accept 2 2 4 5 crimp 130 120 45"] {
      expect send("ann", request) == "err no_hold"
    }
  })
}

test "the plan survives a crash, and a discarded hold's id isn't given again" {
  with_gym(token => {
    plan(["remove 2"])
    expect send("sam", "plan place jug 0 0 0") == "ok 5"
    crash(token)
    expect send("sam", "plan turn 2 90") == "err no_hold"
    plan(["turn 5 90"])

    expect send("sam", "discard") == "ok"
    crash(token)
    plan(["turn 2 90"])
    expect send("sam", "plan turn 5 0") == "err no_hold"
    expect send("sam", "place jug 0 0 0") == "ok 6"
  })
}

test "only a command on a hold can be planned" {
  with_gym(_ => {
    for rest in [
      "", "enroll bo", "plan remove 1", "discard", "remove", "remove 1 2", "turn 1 360",
    ] {
      expect send("sam", "plan {rest}") == "err bad"
    }
  })
}

// ## The preview

test "a preview lists the planned holds and then their climbs, by id, and changes nothing" {
  with_gym(_ => {
    _ = send("sam", "remove 4")
    _ = receive("viewer")
    plan(["restore 4", "turn 4 10", "remove 3", "turn 1 5", "move 1 100 20"])
    expect preview().1 == """
      ok 6
      plan MARK
      hold 1 jug 100 20 5
      hold 3 gone
      hold 4 crimp 130 120 10
      affected 1 version=2 needs=- was=120
      affected 2 version=3 needs=105 was=-
      """
    expect preview() == preview()
    expect receive("viewer") == ""
  })
}

test "a plain command drops a hold from the plan only if it changes the hold" {
  with_gym(_ => {
    plan(["remove 4"])
    before = preview()
    for request in ["move 4 130 120", "turn 4 45", "restore 4"] {
      expect send("sam", request) == "ok 0"
    }

    expect preview() == before
    _ = send("sam", each("move 4 0 0", "turn 4 0", "remove 4"))
    expect preview().1 == "ok 1\nplan MARK"
  })
}

test "restoring a hold at once drops what was planned for it" {
  with_gym(_ => {
    _ = send("sam", "remove 4")
    plan(["restore 4", "move 4 0 0"])
    expect send("sam", "restore 4") == "ok 1\naffected 2 version=3 needs=124"
    expect preview().1 == "ok 1\nplan MARK"
  })
}

// ## Old data

// The built server from before `restore` saved these files, less their spare room. Holds 1 and 2
// were placed, and hold 2 was removed.
const old_wall: [(Str, [u8])] = embed "../test/old_wall/"

test "in old data, only a hold that's removed from now on can come back" {
  with_disk(old_wall, () => {
    start([])
    sign_in_staff("sam")
    expect preview().1 == "ok 1\nplan MARK"
    expect send("sam", "restore 2") == "err no_hold"
    expect send("sam", "remove 1") == "ok 0"
    expect send("sam", "restore 1") == "ok 0"
    expect send("sam", "holds") == "ok 1\nhold 1 jug 100 0 0"
  })
}
