// Planning a reset, and putting holds back. These tests run the real main.
import tasks
import server/scenarios { close }
import ./scenes {
  crash_and_restart, join, preview, receive, recover_from_faults, send, sign_in_staff,
  with_example_gym, with_server, with_server_on,
}

with scenarios

// Ann has set The Ladder on holds 1 to 3, and Sidestep on 1 and 4, which she has climbed. A viewer
// is watching. The scenario is given Ann's token.
fn with_watched_gym(scenario: fn(Text)) {
  with_example_gym(token => {
    expect send("ann", "set 1,4 Sidestep") == "ok 2"
    expect send("ann", "climbed 2 1") == "ok"
    add_viewer()
    scenario(token)
  })
}

fn add_viewer() {
  sign_in_staff("viewer")
  expect send("viewer", "watch 160").ends_with("* synced")
}

// After the crash, Ann and the viewer come back too, on new connections.
fn crash_and_bring_everyone_back(anns_token: Str) {
  crash_and_restart()
  for connection in ["ann", "viewer"] { close(connection) }
  expect send("ann", "member ann {anns_token}") == "ok"
  add_viewer()
}

// Returns a climb's line in the list for a span of 160.
fn climb_line(climb: Int) -> Text { send("sam", "list 160 {climb - 1}").lines()[1] }

// ## Holds come back

test "a hold comes back as it last stood, and is no longer changed for those who chose it so" {
  with_watched_gym(token => {
    _ = send("sam", "turn 2 90")
    expect send("ann", "set 2,3 Top Half") == "ok 3"
    _ = send("sam", "remove 2")
    crash_and_bring_everyone_back(token)

    expect send("ann", "restore 2") == "err forbidden"
    expect send("sam", "restore 2")
      == "ok 2\naffected 1 version=4 needs=120\naffected 3 version=3 needs=120"
    expect receive("viewer").starts_with("* hold 2 crimp 100 120 90\n")
    expect climb_line(1).contains(" changed=2 ") and climb_line(3).contains(" changed=- ")
    expect send("sam", "show 1 3").contains("hold 2 gone")
  })
}

test "a hold that's removed twice comes back as it stood the second time" {
  with_watched_gym(_ => {
    for request in ["remove 4", "restore 4", "move 4 10 20"] { _ = send("sam", request) }
    expect send("sam", "restore 4") == "ok 0"
    for request in ["remove 4", "restore 4"] { _ = send("sam", request) }
    expect send("sam", "holds").ends_with("hold 4 crimp 10 20 45")
  })
}

// ## The plan

fn plan(requests: [Str]) {
  for request in requests { expect send("sam", "plan {request}") == "ok" }
}

test "the plan shows in no listing, and nobody can choose its new holds" {
  with_watched_gym(_ => {
    _ = send("sam", "turn 4 90")
    _ = receive("viewer")
    requests = ["holds", "list 160", "chain 1 120", "suggest 2", "show 1 1", "show 1 2"]
    before = requests.map(request => send("ann", request))

    plan(["remove 2", "move 3 100 300"])
    expect send("sam", "plan place crimp 130 120 45") == "ok 5"
    expect requests.map(request => send("ann", request)) == before
    expect receive("viewer") == ""
    for request in ["set 1,5 Soon", "edit 1 1 1,5,3", "accept 2 2 4 5 crimp 130 120 45"] {
      expect send("ann", request) == "err no_hold"
    }
  })
}

test "the plan survives a crash, and a discarded hold's id isn't given again" {
  with_watched_gym(token => {
    plan(["remove 2"])
    expect send("sam", "plan place jug 0 0 0") == "ok 5"
    crash_and_bring_everyone_back(token)
    expect send("sam", "plan turn 2 90") == "err no_hold"
    plan(["turn 5 90"])

    expect send("sam", "discard") == "ok"
    crash_and_bring_everyone_back(token)
    plan(["turn 2 90"])
    expect send("sam", "plan turn 5 0") == "err no_hold"
    expect send("sam", "place jug 0 0 0") == "ok 6"
  })
}

test "only a command on a hold can be planned" {
  with_watched_gym(_ => {
    for rest in [
      "", "enroll bo", "plan remove 1", "discard", "remove", "remove 1 2", "turn 1 360",
    ] {
      expect send("sam", "plan {rest}") == "err bad"
    }
  })
}

// ## The preview

test "a preview lists the planned holds and then their climbs, by id, and changes nothing" {
  with_watched_gym(_ => {
    _ = send("sam", "remove 4")
    _ = receive("viewer")
    plan(["restore 4", "turn 4 10", "remove 3", "turn 1 5", "move 1 100 20"])
    expect preview().1 == """
      ok 6
      plan MARK
      hold 1 jug 100 20 5
      hold 3 gone
      hold 4 crimp 130 120 10
      affected 1 version=2 needs=- was=120
      affected 2 version=3 needs=105 was=-
      """
    expect preview() == preview()
    expect receive("viewer") == ""
  })
}

test "a plain command drops a hold from the plan only if it changes the hold" {
  with_watched_gym(_ => {
    plan(["remove 4"])
    before = preview()
    for request in ["move 4 130 120", "turn 4 45", "restore 4"] {
      expect send("sam", request) == "ok 0"
    }

    expect preview() == before
    _ = send("sam", each("move 4 0 0", "turn 4 0", "remove 4"))
    expect preview().1 == "ok 1\nplan MARK"
  })
}

test "restoring a hold at once drops what was planned for it" {
  with_watched_gym(_ => {
    _ = send("sam", "remove 4")
    plan(["restore 4", "move 4 0 0"])
    expect send("sam", "restore 4")
      == "ok 2\naffected 2 version=3 needs=124\nunplanned hold 4 crimp 0 0 45"
    expect preview().1 == "ok 1\nplan MARK"
  })
}

test "a plain command says what it drops from the plan, unless it does just what was planned" {
  with_watched_gym(_ => {
    expect send("ann", "retire 2") == "ok"
    plan(["remove 2", "move 4 140 120"])
    expect send("sam", "turn 2 0") == "ok 0"
    expect send("sam", "turn 2 5") == "ok 2\naffected 1 version=2 needs=120\nunplanned hold 2 gone"
    expect preview().1 == "ok 2\nplan MARK\nhold 4 crimp 140 120 45"
    expect send("sam", "turn 2 10") == "ok 1\naffected 1 version=3 needs=120"

    expect send("sam", "turn 4 50") == "ok 1\nunplanned hold 4 crimp 140 120 45"
    plan(["remove 4"])
    expect send("sam", "remove 4") == "ok 0"
    plan(["restore 4", "move 4 150 120"])
    expect send("sam", "restore 4") == "ok 1\nunplanned hold 4 crimp 150 120 50"
  })
}

test "a plain command that does only half of what was planned cancels all of it" {
  with_example_gym(_ => {
    plan(["move 2 100 100", "turn 2 90"])
    expect send("sam", "move 2 100 100")
      == "ok 2\naffected 1 version=2 needs=140\nunplanned hold 2 crimp 100 100 90"

    plan(["move 2 100 120"])
    expect send("sam", "move 2 100 120") == "ok 1\naffected 1 version=3 needs=120"
    expect preview().1 == "ok 1\nplan MARK"
  })
}

// ## From plan to commit

// Returns the mark of a new preview.
fn new_mark() -> Text { preview().0 }

fn commit(mark: Str) -> Text { send("sam", "commit {mark}") }

// Each stage goes on from the gym that the one before it left.
test "a gym plans, previews and commits one reset after another" {
  with_watched_gym(token => {
    // 1. Staff plan a reset, which nobody else can see or use.
    holds = send("sam", "holds")
    plan(["remove 2", "move 3 100 300"])
    expect send("sam", "plan place pinch 100 150 0") == "ok 5"
    (first_mark, first_shown) = preview()
    expect first_shown == """
      ok 5
      plan MARK
      hold 2 gone
      hold 3 jug 100 300 0
      hold 5 pinch 100 150 0
      affected 1 version=2 needs=300 was=120
      """
    expect send("sam", "holds") == holds
    expect receive("viewer") == ""

    for request in ["plan turn 2 90", "move 5 0 0"] { expect send("sam", request) == "err no_hold" }
    expect send("ann", "set 1,5 Soon") == "err no_hold"
    for request in ["preview", "discard", "restore 2", "commit {first_mark}"] {
      expect send("ann", request) == "err forbidden"
    }

    // 2. A new climb on its holds calls for another preview, but other work and a crash don't.
    expect send("ann", "set 2,3 Top Half") == "ok 3"
    expect commit(first_mark) == "err stale"
    (second_mark, second_shown) = preview()
    expect second_shown
      == "ok 6{first_shown.trim_prefix("ok 5")}\naffected 3 version=2 needs=- was=120"

    expect send("ann", "climbed 3 1") == "ok"
    expect send("ann", "set 4,1 Down") == "ok 4"
    crash_and_bring_everyone_back(token)
    expect commit(second_mark)
      == "ok 2\naffected 1 version=2 needs=300\naffected 3 version=2 needs=-"
    expect receive("viewer") == """
      * hold 2 gone
      * hold 3 jug 100 300 0
      * hold 5 pinch 100 150 0
      * climb 1 too_far version=2 needs=300 author=ann editors=- holds=1,2,3 changed=2,3 title=The Ladder
      * climb 3 broken version=2 needs=- author=ann editors=- holds=2,3 changed=2,3 title=Top Half
      * synced
      """
    expect commit(second_mark) == "err stale"

    // 3. A hold comes back after Ann has replaced it in one of its climbs.
    expect send("ann", "accept 1 2 2 5 pinch 100 150 0") == "ok 3"
    _ = receive("viewer")
    expect send("sam", "restore 2") == "ok 1\naffected 3 version=3 needs=180"
    expect receive("viewer").starts_with("* hold 2 crimp 100 120 0\n")
    expect climb_line(1).contains(" version=3 ") and climb_line(1).contains(" holds=1,5,3 ")
    expect climb_line(3).contains(" changed=3 ")
    expect send("sam", "restore 2") == "ok 0"
    expect send("sam", "restore 99") == "err no_hold"

    // 4. Two holds come off to be washed, and go back.
    plan(["remove 1", "remove 4"])
    expect commit(new_mark()) == """
      ok 3
      affected 1 version=4 needs=-
      affected 2 version=2 needs=-
      affected 4 version=2 needs=-
      """
    crash_and_bring_everyone_back(token)

    plan(["restore 1", "restore 4"])
    expect commit(new_mark()) == """
      ok 3
      affected 1 version=5 needs=150
      affected 2 version=3 needs=124
      affected 4 version=3 needs=124
      """
    expect receive("viewer").contains(
      "* climb 2 reachable version=3 needs=124 author=ann editors=- holds=1,4 changed=- title=Sidestep\n"
    )
    expect send("sam", "show 2 2").ends_with("\nhold 1 gone\nhold 4 gone")
    expect send("sam", "ascents 2").starts_with("ok 1\nascent 2 1 ann ")

    // 5. A plan that has been undone commits nothing.
    plan(["remove 4", "restore 4", "move 1 0 0", "move 1 100 0"])
    expect send("sam", "plan place jug 0 0 0") == "ok 6"
    plan(["remove 6"])
    (empty_mark, empty_shown) = preview()
    expect empty_shown == "ok 1\nplan MARK"
    expect commit(empty_mark) == "ok 0"
    expect send("sam", "restore 6") == "err no_hold"
    expect send("sam", "place jug 0 0 0") == "ok 7"

    // 6. A planned hold cracks, and has to come off at once.
    plan(["move 4 130 100", "turn 2 90"])
    mark_before_crack = new_mark()
    expect send("sam", "remove 4")
      == "ok 3\naffected 2 version=4 needs=-\naffected 4 version=4 needs=-\nunplanned hold 4 crimp 130 100 45"
    expect commit(mark_before_crack) == "err stale"

    (last_mark, last_shown) = preview()
    expect last_shown
      == "ok 3\nplan MARK\nhold 2 crimp 100 120 90\naffected 3 version=4 needs=180 was=180"
    expect send("sam", "discard") == "ok"
    expect commit(last_mark) == "err stale"
    expect send("sam", "holds").contains("hold 2 crimp 100 120 0\n")
  })
}

test "neither the plan, a commit nor a restore takes the wall over 5,000 holds" {
  set_time_limit(120s)
  with_server(() => {
    for id in 1..5_000 { expect send("sam", "place jug 1 2 3") == "ok {id}" }
    expect send("sam", "plan place jug 0 0 0") == "ok 5000"
    expect send("sam", "plan place jug 0 0 0") == "err full"
    expect send("sam", "place jug 9 9 0") == "ok 5001"
    expect commit(new_mark()) == "err full"
    expect commit("guess") == "err stale"

    plan(["remove 1"])
    expect commit(new_mark()) == "ok 0"
    expect send("sam", "holds").starts_with("ok 5000\n")
    expect send("sam", "restore 1") == "err full"
  })
}

// ## Marks

test "a mark stays good through whatever leaves the plan and its climbs' versions alone" {
  with_watched_gym(token => {
    _ = join("bo")
    plan(["move 2 100 100"])
    mark = new_mark()

    for request in [
      "invite 1 bo", "uninvite 1 bo", "climbed 1 1", "edit 1 1 1,2,3", "edit 2 1 1,4,3",
      "set 3,4 Other", "retire 2",
    ] {
      expect send("ann", request).starts_with("ok")
    }

    for request in [
      "place jug 0 0 0",
      "turn 4 0",
      "remove 4",
      "restore 4",
      "move 2 100 120",
      "plan turn 2 0",
      "plan move 2 100 100",
      "plan restore 1",
      "revoke bo",
    ] {
      expect send("sam", request).starts_with("ok")
    }

    expect commit("guess") == "err stale"
    crash_and_bring_everyone_back(token)
    expect commit(mark) == "ok 1\naffected 1 version=2 needs=140"
  })
}

test "a mark is stale once the plan or an affected climb changes, and the plan is kept" {
  with_watched_gym(_ => {
    plan(["move 2 100 100"])
    mark = new_mark()
    (sender, requests) = each(
      ("ann", "retire 1"),
      ("ann", "edit 1 1 1,4,3"),
      ("ann", "edit 1 1 1,2,4,3"),
      ("ann", "edit 2 1 1,2,4"),
      ("ann", "set 2,4 Other"),
      ("sam", "turn 3 1"),
      ("sam", "plan turn 4 1"),
      ("sam", "plan place jug 0 0 0"),
      ("sam", "plan turn 2 1\nplan turn 2 0"),
    )
    expect not send(sender, requests).contains("err")

    before = (preview(), send("sam", "holds"))
    expect commit(mark) == "err stale"
    expect (preview(), send("sam", "holds")) == before
  })
}

// Staff may preview a reset before an upgrade, and commit it afterward.
test "a plan of every kind of change has the mark that earlier builds gave it" {
  with_example_gym(_ => {
    plan(["remove 2", "move 3 100 300", "turn 4 90"])
    expect send("sam", "plan place pinch 100 150 0") == "ok 5"
    expect new_mark() == "c6fb122efeeab661e360a506f78d03dc"
  })
}

// ## Races and failures

test "when two setters commit at once, the reset happens once" {
  with_watched_gym(_ => {
    plan(["move 2 100 100"])
    mark = new_mark()
    sign_in_staff("setter")
    (sam, setter) = simulate(only: [], () => {
      tasks.all(() => commit(mark), () => send("setter", "commit {mark}"))
    })

    expect [sam, setter].sorted() == ["err stale", "ok 1\naffected 1 version=2 needs=140"]
  })
}

test "a commit that meets another setter's plan and a new climb does what it showed, or nothing" {
  with_watched_gym(_ => {
    plan(["remove 2"])
    mark = new_mark()
    sign_in_staff("setter")
    (committed, planned, set) = simulate(only: [], () => {
      tasks.all(
        () => commit(mark),
        () => send("setter", "plan remove 4"),
        () => send("ann", "set 2,3 Top Half"),
      )
    })

    expect (committed, set) is ("ok 1\naffected 1 version=2 needs=240", "err no_hold")
      | ("err stale", "ok 3")
    expect planned == "ok" and preview().1.contains("hold 4 gone")
    expect send("sam", "holds").contains("hold 4 ")
  })
}

test "a viewer isn't synced partway through a commit that takes several batches" {
  with_watched_gym(_ => {
    for id in 5..255 { expect send("sam", "plan place jug 1 2 3") == "ok {id}" }
    plan(["remove 1"])
    expect commit(new_mark()).starts_with("ok 2\n")

    pushed = receive("viewer")
    expect pushed.lines().size == 251 + 2 + 1
    expect pushed.count("* synced") == 1 and pushed.ends_with("* synced")
  })
}

// This runs many times, with a crash, a power loss or a failing disk at each write in turn.
test "whatever fails, a reset is made whole or is still all in the plan" {
  set_time_limit(120s)
  with_watched_gym(_ => {
    plan(["remove 2", "move 1 100 40"])
    expect send("sam", "plan place pinch 100 150 0") == "ok 5"
    (before, holds_before) = (preview(), send("sam", "holds"))

    committed = simulate(() => commit(before.0))
    recover_from_faults()

    if send("sam", "holds") == holds_before {
      expect not committed.starts_with("ok")
      expect preview() == before
      for climb in 1..=2 { expect send("sam", "show {climb} 2") == "err no_version" }
    } else {
      expect send("sam", "holds") == """
        ok 4
        hold 1 jug 100 40 0
        hold 3 jug 100 240 0
        hold 4 crimp 130 120 45
        hold 5 pinch 100 150 0
        """
      expect preview().1 == "ok 1\nplan MARK"
      expect climb_line(1).contains(" version=2 needs=200 ")
      expect climb_line(2).contains(" version=2 needs=86 ")
      expect send("sam", "show 1 2").contains("hold 1 jug 100 40 0\nhold 2 gone\n")
    }
  })
}

// ## Old data

// The built server from before `restore` saved these files, less their spare room. Holds 1 and 2
// were placed, and hold 2 was removed.
const old_wall: [(Str, [u8])] = embed "../test/old_wall/"

test "in old data, only a hold that's removed from now on can come back" {
  with_server_on(old_wall, () => {
    expect preview().1 == "ok 1\nplan MARK"
    expect send("sam", "restore 2") == "err no_hold"
    expect send("sam", "remove 1") == "ok 0"
    expect send("sam", "restore 1") == "ok 0"
    expect send("sam", "holds") == "ok 1\nhold 1 jug 100 0 0"
  })
}

// An earlier build saved these files, less their spare room. They have the example gym, in which
// staff had planned to remove hold 2, and had previewed that.
const old_plan: [(Str, [u8])] = embed "../test/old_plan/"

test "in old data, a plan has the preview that it had, and its mark is still good" {
  with_server_on(old_plan, () => {
    mark = "6c8d3be09680599a59b8733a01d1e27a"
    expect send("sam", "preview") == """
      ok 3
      plan {mark}
      hold 2 gone
      affected 1 version=2 needs=240 was=120
      """
    expect commit(mark) == "ok 1\naffected 1 version=2 needs=240"
  })
}
