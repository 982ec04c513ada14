// Runs the built server at its limits: 5,000 holds, and 10,000 climbs of 100 holds. All but the
// first climb start on one hold, so moving that rechecks them all while viewers watch.
//
// It runs in an empty folder, with the program's path in PROGRAM and a free port in PORT.
import exec
import net
import settings
import tasks
import ./support/gym {
  Client, climb_count, connect, expect_count, fill_wall, hold_count, staff_token, start_server,
  timed,
}

const viewer_count = 10

fn connect_viewers(port: net.Port) -> List<Client> {
  var viewers = List<Client>()
  for _ in 0..viewer_count { viewers.push(connect(port, "staff {staff_token}")) }
  viewers
}

fn move_shared_hold(edit staff: Client, port: net.Port) {
  var viewers = connect_viewers(port), choosy_viewers = connect_viewers(port)

  timed("send every viewer the wall", () => tasks.each(edit viewers, (_, viewer) => {
    _ = viewer.ask("watch 2000")
    expect_count("reachable climbs", viewer.count_pushes(" reachable "), climb_count)
  }))

  timed(
    "send as many others just what they can reach",
    () => tasks.each(edit choosy_viewers, (_, viewer) => {
      _ = viewer.ask("watch 2000 reachable")
      expect_count("reachable climbs", viewer.count_pushes(" reachable "), climb_count)
    }),
  )

  timed("move the shared hold", () => {
    expect_count("affected climbs", staff.ask_for_lines("move 1 9000 9000").size, climb_count - 1)
  })

  timed("push that to every viewer", () => tasks.each(edit viewers, (_, viewer) => {
    expect_count("climbs out of reach", viewer.count_pushes(" too_far version=2 "), climb_count - 1)
  }))

  tasks.each(edit choosy_viewers, (_, viewer) => {
    expect_count("climbs that went", viewer.count_pushes(" gone"), climb_count - 1)
  })
}

// Only the first climb is still within reach, so each of these goes through all the rest.
fn pass_over_climbs(port: net.Port) {
  var viewer = connect(port, "staff {staff_token}")
  timed("list the one climb that's within reach", () => {
    expect_count("listed climbs", viewer.ask_for_lines("list 2000 reachable").size, 1)
  })

  timed("watch it", () => {
    _ = viewer.ask("watch 2000 reachable")
    expect_count("pushed climbs", viewer.count_pushes("* climb "), 1)
  })
}

fn main() {
  port = settings.port("PORT") else panic("PORT isn't set")
  server = start_server(port)
  var staff = connect(port, "staff {staff_token}")
  timed("fill the wall", () => fill_wall(edit staff, port))
  move_shared_hold(edit staff, port)
  pass_over_climbs(port)

  timed("turn a hundred holds", () => {
    for i in 0..100 {
      expect_count("affected", staff.ask_for_lines("turn {hold_count - i} 90").size, 1)
    }
  })

  timed("suggest substitutes for them all", () => {
    expect_count("substitutes", staff.ask_for_lines("suggest 1").size, 300)
  })

  _ = exec.stop(server, :kill, 10s)
  restarted = start_server(port)
  var after = connect(port, "staff {staff_token}")
  expect_count("holds", after.ask_for_lines("holds").size, hold_count)
  expect_count(
    "a page",
    after.ask_for_lines("list 2000 1").count(line => line.contains(" too_far ")),
    200,
  )
  expect_count("a version", after.ask_for_lines("show {climb_count} 2").size, 101)
  if exec.stop(restarted, :term, 20s) is not :exited(0) { panic("the server didn't stop cleanly") }
}
