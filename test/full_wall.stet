// Runs the built server at its limits: 5,000 holds, and 10,000 climbs of 100 holds. All but the
// first climb start on one hold, so moving that rechecks them all while viewers watch.
import tasks
import ./support/client { Client }
import ./support/report { expect_count, timed }
import ./support/server { Server, with_server }
import ./support/walls { climb_count, fill_grid_with_unchanged_climbs, hold_count }

const viewer_count = 10

fn connect_viewers(server: Server) -> List<Client> {
  var viewers = List<Client>()
  for _ in 0..viewer_count { viewers.push(server.connect_staff()) }
  viewers
}

fn move_shared_hold(edit staff: Client, server: Server) {
  var viewers = connect_viewers(server), choosy_viewers = connect_viewers(server)

  timed("send every viewer the wall", () => tasks.each(edit viewers, (_, viewer) => {
    _ = viewer.ask("watch 2000")
    expect_count("reachable climbs", viewer.count_pushes(" reachable "), climb_count)
  }))

  timed(
    "send as many others just what they can reach",
    () => tasks.each(edit choosy_viewers, (_, viewer) => {
      _ = viewer.ask("watch 2000 reachable")
      expect_count("reachable climbs", viewer.count_pushes(" reachable "), climb_count)
    }),
  )

  timed("move the shared hold", () => {
    expect_count("affected climbs", staff.ask_for_lines("move 1 9000 9000").size, climb_count - 1)
  })

  timed("push that to every viewer", () => tasks.each(edit viewers, (_, viewer) => {
    expect_count("climbs out of reach", viewer.count_pushes(" too_far version=2 "), climb_count - 1)
  }))

  tasks.each(edit choosy_viewers, (_, viewer) => {
    expect_count("climbs that went", viewer.count_pushes(" gone"), climb_count - 1)
  })
}

// Only the first climb is still within reach, so each of these goes through all the rest.
fn pass_over_climbs(server: Server) {
  var viewer = server.connect_staff()
  timed("list the one climb that's within reach", () => {
    expect_count("listed climbs", viewer.ask_for_lines("list 2000 reachable").size, 1)
  })

  timed("watch it", () => {
    _ = viewer.ask("watch 2000 reachable")
    expect_count("pushed climbs", viewer.count_pushes("* climb "), 1)
  })
}

fn main() {
  with_server(server => {
    var staff = server.connect_staff()
    timed("fill the wall", () => fill_grid_with_unchanged_climbs(edit staff, server))
    move_shared_hold(edit staff, server)
    pass_over_climbs(server)

    timed("turn a hundred holds", () => {
      for i in 0..100 {
        expect_count("affected", staff.ask_for_lines("turn {hold_count - i} 90").size, 1)
      }
    })

    timed("suggest substitutes for them all", () => {
      expect_count("substitutes", staff.ask_for_lines("suggest 1").size, 300)
    })

    server.crash_and_restart()
    var after = server.connect_staff()
    expect_count("holds", after.ask_for_lines("holds").size, hold_count)
    expect_count(
      "a page",
      after.ask_for_lines("list 2000 1").count(line => line.contains(" too_far ")),
      200,
    )
    expect_count("a version", after.ask_for_lines("show {climb_count} 2").size, 101)
  })
}
