// Whatever members read, on 500 connections at once, staff can sign in and revoke within five
// seconds, the largest change works, and no member is cut off. It takes about five minutes, and
// runs as the scripts in test/ do.
import tasks
import /test/support/client { Client }
import /test/support/load { ask_until_revoked, revoke_in_time, turn_shared_hold }
import /test/support/members { enroll, enroll_group, max_connections_each }
import /test/support/server { Server, with_server }
import /test/support/walls { fill_at_random_and_move_every_hold }

type Habit =
  | suggests
  | lists
  | lists_reachable
  | lists_holds
  | shows_versions
  | lists_ascents
  | finds_chains
  | watches
  | watches_reachable
  | lists_without_reading
  | watches_without_reading

fn keep_up(edit tablet: Client, habit: Habit, climb: Int) {
  match habit {
    :suggests => _ = ask_until_revoked(edit tablet, "suggest {climb}")
    :lists => _ = ask_until_revoked(edit tablet, "list 160 {climb}")
    :lists_reachable => _ = ask_until_revoked(edit tablet, "list 60 reachable")
    :lists_holds => _ = ask_until_revoked(edit tablet, "holds")
    :shows_versions => _ = ask_until_revoked(edit tablet, "show {climb} 1")
    :lists_ascents => _ = ask_until_revoked(edit tablet, "ascents {climb}")
    :finds_chains => {
      loop {
        tablet.say("chain {climb} 400\n")
        if tablet.line() == "err denied" { return }
      }
    }
    :watches => send_and_read(edit tablet, "watch 160\n", after: 0s)
    :watches_reachable => send_and_read(edit tablet, "watch 160 reachable\n", after: 0s)
    :lists_without_reading => send_and_read(edit tablet, "list 160\n".repeat(2_000), after: 40s)
    :watches_without_reading => send_and_read(edit tablet, "watch 160\n", after: 40s)
  }
}

fn send_and_read(edit tablet: Client, requests: Str, after: Duration) {
  tablet.say(requests)
  _ = tasks.sleep(after)
  tablet.read_until_revoked()
}

fn work_beside(edit staff: Client, server: Server, habit: Habit) {
  sign_ins = enroll_group(edit staff, habit.name, 10)
  _ = tasks.all(
    () => {
      // Staff come and go while the members are still arriving.
      for i in 0..10 {
        _ = enroll(edit staff, "{habit.name}_idle_{i}")
        _ = tasks.sleep(1s)
        revoke_in_time(server, "{habit.name}_idle_{i}")
      }

      turn_shared_hold(edit staff, 4)
      for i in 0..sign_ins.size { revoke_in_time(server, "{habit.name}_{i}") }
    },
    () => tasks.each_index(sign_ins.size * max_connections_each, i => {
      _ = tasks.sleep(10ms * i)
      var tablet = server.connect(sign_ins[i / max_connections_each])
      keep_up(edit tablet, habit, i + 1)
    }),
  )
}

fn main() {
  with_server(server => {
    var staff = server.connect_staff()
    fill_at_random_and_move_every_hold(edit staff, server)
    for habit in Habit.all {
      Console.print("every member {habit.name}")
      work_beside(edit staff, server, habit)
    }
  })
}
