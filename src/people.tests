// A name belongs to one person for good. These tests run the real main.
import server/scenarios
import ./scenes { join, send, with_server }

with scenarios

// Ann sets The Ladder and climbs it, and then staff remove its middle hold. Returns her token.
fn open_with_ann() -> Text {
  token = join("ann")
  for i, hold in ["jug 100 0 0", "crimp 100 120 0", "jug 100 240 0", "crimp 130 120 45"] {
    expect send("sam", "place {hold}") == "ok {i + 1}"
  }

  expect send("ann", "set 1,2,3 The Ladder") == "ok 1"
  expect send("ann", "climbed 1 1") == "ok"
  expect send("sam", "remove 2") == "ok 1\naffected 1 version=2 needs=240"
  token
}

test "a second Ann is refused, and the first stays signed in" {
  with_server(() => {
    _ = open_with_ann()
    expect send("sam", "enroll ann") == "err taken"
    expect send("ann", "suggest 1") == "ok 1\nsubstitute 1 2 2 4 crimp 130 120 45 needs=124"
  })
}

test "a second Ann is refused after the first is revoked, and under another name has no say" {
  with_server(() => {
    _ = open_with_ann()
    expect send("sam", "revoke ann") == "ok"
    expect send("sam", "enroll ann") == "err taken"
    _ = join("ann2")
    expect send("ann2", "accept 1 2 2 4 crimp 130 120 45") == "err forbidden"
  })
}
