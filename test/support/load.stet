// Members who keep reading until they're revoked, and what staff have to be able to do meanwhile.
import tasks
import ./client { Client }
import ./report { expect_count, timed }
import ./server { Server }
import ./walls { climb_count }

// Asks for a listing again as soon as it has come. Returns how many came.
pub fn ask_until_revoked(edit member: Client, request: Str) -> Int {
  var answers = 0
  loop {
    member.say("{request}\n")
    reply = member.line()
    if reply == "err denied" { return answers }
    count = reply.strip_prefix("ok ")?.to_int() else panic("{request} gave {reply}")
    for _ in 0..count { _ = member.line() }
    answers += 1
  }
}

// Turns the hold that every climb uses, a second after each reply.
pub fn turn_shared_hold(edit staff: Client, times: Int) {
  for angle in 1..=times {
    _ = tasks.sleep(1s)
    timed("turn 1 {angle}", () => {
      expect_count("affected climbs", staff.ask_for_lines("turn 1 {angle}").size, climb_count)
    })
  }
}

pub fn revoke_in_time(server: Server, name: Str) {
  began = Clock.monotonic()
  var desk = server.connect_staff()
  _ = desk.ask("revoke {name}")
  if Clock.monotonic() - began >= 5s { panic("signing in and revoking took five seconds or more") }
}
