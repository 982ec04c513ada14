// A wall on which every read is slow, and members who keep reading it until they're revoked.
import random
import tasks
import ./gym { Client, author_count, climb_count, expect_count, hold_count, timed }
import ./server { Server }

// Every climb has hold 1 and 99 others at random, and a reset has moved them all.
pub fn fill_and_reset(edit staff: Client, server: Server) {
  var rng = random.new(1)
  for id in 1..=hold_count {
    (x, y) = (rng.below(1_500), rng.below(500))
    _ = staff.ask("place jug {x} {y} 0")
    _ = staff.ask("plan move {id} {x + 1} {y}")
  }

  var authors = connect_members(edit staff, server, "author", author_count, 1)
  tasks.each(edit authors, (i, author) => {
    var choices = random.new(i)
    for _ in 0..climb_count / author_count {
      var holds = Set.of([1])
      while holds.size < 100 { holds.add(1 + choices.below(hold_count)) }
      _ = author.ask("set {holds.map(id => "{id}").join(",")} {"t".repeat(100)}")
    }
  })

  mark: Text = staff.ask_for_lines("preview")[0].trim_prefix("plan ")
  expect_count("affected climbs", staff.ask_for_lines("commit {mark}").size, climb_count)
}

// Enrolls a group of members, and opens connections for each.
pub fn connect_members(
  edit staff: Client,
  server: Server,
  group: Str,
  members: Int,
  connections_each: Int,
) -> List<Client> {
  var clients = List<Client>()
  for i in 0..members {
    sign_in = staff.enroll("{group}_{i}")
    for _ in 0..connections_each { clients.push(server.connect(sign_in)) }
  }

  clients
}

pub fn revoke_members(edit staff: Client, group: Str, members: Int) {
  for i in 0..members { _ = staff.ask("revoke {group}_{i}") }
}

// Asks for a listing again as soon as it has come. Returns how many came.
pub fn ask_until_revoked(edit member: Client, request: Str) -> Int {
  var answers = 0
  loop {
    member.say("{request}\n")
    reply = member.line()
    if reply == "err denied" { return answers }
    count = reply.strip_prefix("ok ")?.to_int() else panic("{request} gave {reply}")
    for _ in 0..count { _ = member.line() }
    answers += 1
  }
}

// Turns the hold that every climb uses, a second after each reply.
pub fn turn_shared_hold(edit staff: Client, times: Int) {
  for angle in 1..=times {
    _ = tasks.sleep(1s)
    timed("turn 1 {angle}", () => {
      expect_count("affected climbs", staff.ask_for_lines("turn 1 {angle}").size, climb_count)
    })
  }
}

pub fn revoke_in_time(server: Server, name: Str) {
  began = Clock.monotonic()
  var desk = server.connect_staff()
  _ = desk.ask("revoke {name}")
  if Clock.monotonic() - began >= 5s { panic("signing in and revoking took five seconds or more") }
}
