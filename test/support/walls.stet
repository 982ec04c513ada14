// Two ways to fill the largest wall, which has 5,000 holds and 10,000 climbs of 100 holds.
import random
import tasks
import ./client { Client }
import ./members { connect_group, enroll }
import ./report { expect_count }
import ./server { Server }

pub const hold_count = 5_000
pub const climb_count = 10_000
const author_count = 20
const climbs_each = climb_count / author_count

// The holds are in a grid, and no climb has a changed hold. The first climb has the top row to
// itself, and all the others start on hold 1.
pub fn fill_grid_with_unchanged_climbs(edit staff: Client, server: Server) {
  for i in 0..hold_count { _ = staff.ask("place jug {i % 100 * 10} {i / 100 * 10} 0") }

  var authors = connect_group(edit staff, server, "author", author_count, 1)
  top_row = List.filled_by(100, i => "{hold_count - i}").join(",")
  _ = authors[0].ask("set {top_row} Traverse")
  tasks.each(edit authors, (i, author) => {
    for seed in max(i * climbs_each, 1)..(i + 1) * climbs_each {
      _ = author.ask("set {spread_holds(seed)} {"t".repeat(100)}")
    }
  })

  var latecomer = server.connect(enroll(edit staff, "late"))
  latecomer.say("set 1,2 One too many\n")
  if latecomer.line() != "err full" { panic("there was room for another climb") }
  staff.say("place jug 0 0 0\n")
  if staff.line() != "err full" { panic("there was room for another hold") }
}

// Hold 1, and then 99 that are spread over the wall, none of them among the last hundred.
fn spread_holds(seed: Int) -> Text {
  "1," + List.filled_by(99, i => "{2 + (seed + i * 47) % (hold_count - 101)}").join(",")
}

// The holds are scattered, and every climb has hold 1 and 99 others at random. A reset has then
// moved them all, so each climb has 100 changed holds, which makes every read slow.
pub fn fill_at_random_and_move_every_hold(edit staff: Client, server: Server) {
  var rng = random.new(1)
  for id in 1..=hold_count {
    (x, y) = (rng.below(1_500), rng.below(500))
    _ = staff.ask("place jug {x} {y} 0")
    _ = staff.ask("plan move {id} {x + 1} {y}")
  }

  var authors = connect_group(edit staff, server, "author", author_count, 1)
  tasks.each(edit authors, (i, author) => {
    var choices = random.new(i)
    for _ in 0..climbs_each {
      var holds = Set.of([1])
      while holds.size < 100 { holds.add(1 + choices.below(hold_count)) }
      _ = author.ask("set {holds.map(id => "{id}").join(",")} {"t".repeat(100)}")
    }
  })

  mark: Text = staff.ask_for_lines("preview")[0].trim_prefix("plan ")
  expect_count("affected climbs", staff.ask_for_lines("commit {mark}").size, climb_count)
}
