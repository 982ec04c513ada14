// How the server's connections are shared out, whatever members do with theirs.
import tasks
import server/scenarios { close, wait, write_bytes }
import ./scenes {
  issue_token, join, kims_token, preview, send, sign_in_staff, with_example_gym, with_server,
}

type Member = ann | bo

// How one of a member's connections ends.
type Ending = hangs_up | sends_nonsense | sends_too_much

type Step =
  | connect(member: Member, is_watching: Bool)
  | end(member: Member, ending: Ending)
  | guess(member: Member)  // A stranger tries the member's name.
  | reissue(member: Member)

const share = 50

// A member's latest token, and the connections that have signed in with it.
data Account { token: Text, open: List<Text> = [] }

data Gym { accounts: Map<Member, Account> = Map(), connections_made: Int = 0 }

fn Gym.new_connection(edit self) -> Text {
  @connections_made += 1
  "tablet-{@connections_made}"
}

fn Gym.take_step(edit self, step: Step) {
  match step {
    :connect(member, is_watching) => {
      tablet = @new_connection()
      edit account = @accounts[member]
      reply = send(tablet, "member {member.name} {account.token}")
      expect reply == if account.open.size < share { "ok" } else { "err busy" }
      if reply != "ok" { return }
      account.open.push(tablet)
      if is_watching { expect send(tablet, "watch 100") == "ok\n* synced" }
    }
    :end(member, ending) => {
      tablet = @accounts[member].open.pop() else return
      match ending {
        :hangs_up => {}
        :sends_nonsense => expect send(tablet, "hello") == "err unknown"
        :sends_too_much => expect send(tablet, "x".repeat(5_000)) == "err too_long"
      }

      close(tablet)
      wait(100ms)
    }
    :guess(member) => expect send(@new_connection(), "member {member.name} guess") == "err denied"
    :reissue(member) => {
      // Whoever has the old token keeps their connections open, but they don't count any more.
      @accounts[member] = Account { token: issue_token("reissue {member.name}") }

      // With one place left, the steps that follow often meet the limit.
      for i in 1..share { @take_step(:connect(member, i % 2 == 0)) }
    }
  }
}

// Nobody who is in has been pushed out.
fn Gym.expect_all_answered(self) {
  expect send("sam", "holds") == "ok 0"
  for _, account in @accounts {
    for tablet in account.open { expect send(tablet, "holds") == "ok 0" }
  }
}

test "a member gets in exactly while their token has fewer than 50 connections" (steps: List<Step>)
    with scenarios {
  set_time_limit(120s)
  with_server(() => {
    var gym = Gym {}
    for member in Member.all {
      expect send("sam", "enroll {member.name}").starts_with("ok ")
      gym.take_step(:reissue(member))
    }

    for i, step in steps {
      gym.take_step(step)
      if i % 100 == 99 { gym.expect_all_answered() }  // or they'd be dropped for their silence
    }

    gym.expect_all_answered()
    sign_in_staff("front desk")
  })
}

test "a member who opens connections without end doesn't shut out the staff" with scenarios {
  set_time_limit(120s)
  with_server(() => {
    token = join("ann")
    var opened = 0
    while send("tablet-{opened}", "member ann {token}\nwatch 100").starts_with("ok") { opened += 1 }

    sign_in_staff("front desk")
    expect send("front desk", "revoke ann") == "ok"
  })
}

// Otherwise a member could leave any number of them waiting, in the room that's kept for staff.
test "a connection that's ending counts until its last replies have been sent" with scenarios {
  set_time_limit(120s)
  with_server(() => {
    token = join("ann")
    for _ in 0..150 { _ = send("sam", "place jug 1000 1000 100") }

    // She reads none of the replies. The padding has the server send them a few at a time, so the
    // network fills up just as it comes to the nonsense.
    requests = "member ann {token}\n{"holds\n".repeat(16)}"
    padded = requests.lines().map(line => "{line.pad_end(4_095)}\n").join("")
    for i in 1..share { _ = write_bytes("tablet-{i}", "{padded}holds\nhello\n", 0s) }

    wait(1s)
    expect send("one more", "member ann {token}") == "err busy"
    wait(2m)
    expect send("later", "member ann {token}") == "ok"
  })
}

test "staff may have more connections than a member, and share the plan on all of them"
    with scenarios {
  with_example_gym(_ => {
    replies = tasks.map_index(60, i => send("kim-{i}", "staff {kims_token}"))
    expect replies.count(reply => reply == "ok") == 60

    expect send("sam", "plan remove 2") == "ok"
    expect send("kim-0", "commit {preview().0}") == "ok 1\naffected 1 version=2 needs=240"
  })
}
