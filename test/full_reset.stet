// Changes every hold of the largest wall in one reset, on the built server. It prints how long that
// takes, to compare with the move in full_wall.stet.
import ./support/client { Client }
import ./support/report { expect_count, timed }
import ./support/server { with_server }
import ./support/walls { climb_count, fill_grid_with_unchanged_climbs, hold_count }

// Plans to turn every hold. Returns a preview's mark, and what it says that the commit will reply.
fn plan_reset(edit staff: Client) -> (Text, List<Text>) {
  for id in 1..=hold_count { _ = staff.ask("plan turn {id} 180") }

  var shown = List<Text>()
  timed("preview a change to every hold", () => { shown = staff.ask_for_lines("preview") })
  expect_count("previewed lines", shown.size, 1 + hold_count + climb_count)
  (shown[0].trim_prefix("plan "), shown[1 + hold_count..].map(line => line.cut_last(' ').0 + ""))
}

fn main() {
  with_server(server => {
    var staff = server.connect_staff()
    fill_grid_with_unchanged_climbs(edit staff, server)
    (mark, previewed) = plan_reset(edit staff)

    server.crash_and_restart()
    var after = server.connect_staff()
    timed("commit it after a restart", () => {
      if after.ask_for_lines("commit {mark}") != previewed { panic("it wasn't as previewed") }
    })

    turned = after.ask_for_lines("holds").count(line => line.ends_with(" 180"))
    expect_count("turned holds", turned, hold_count)
    expect_count("new versions", previewed.count(line => line.contains(" version=2 ")), climb_count)
  })
}
