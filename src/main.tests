// These tests run the real main on a simulated network, disk and clock.
import server/scenarios { power_loss, start, write_bytes }

with scenarios

fn with_server(scenario: fn()) {
  scenarios.run(main, settings: ["--listen", "127.0.0.1:8090"], scenario)
}

// Sends a request on the named connection, which stays open. Returns what arrives, which is empty
// if nothing does.
fn send(connection: Str, request: Str) -> Text {
  write_bytes(connection, "{request}\n", 10s).bytes().utf8_lossy().trim_end()
}

// ## The wall

test "the holds that staff place survive a power failure" {
  with_server(() => {
    expect send("sam", "place jug 100 50 0") == "ok 1"
    expect send("sam", "place crimp 10000 0 359") == "ok 2"

    power_loss()
    start([])
    expect send("after", "holds") == "ok 2\nhold 1 jug 100 50 0\nhold 2 crimp 10000 0 359"
  })
}

test "a bad argument is rejected, and the connection stays open" {
  with_server(() => {
    for rest in [
      "", "jug 1 2", "jug 1 2 3 4", "mug 1 2 3", "jug 10001 2 3", "jug -1 2 3", "jug 1 2 360",
    ] {
      expect send("sam", "place {rest}") == "err bad"
    }

    expect send("sam", "holds") == "ok 0"
  })
}

test "a line that isn't a command closes the connection, and the lines after it aren't run" {
  with_server(() => {
    reply = write_bytes("sam", "hello\nplace jug 1 2 3\n", 1s)
    expect reply.bytes() == "err unknown\n"
    expect reply.is_closed()
    expect send("other", "holds") == "ok 0"
    expect send("other", "x".repeat(5_000)) == "err too_long"
  })
}
