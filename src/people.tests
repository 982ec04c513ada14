// A name belongs to one person for good. These tests run the real main.
import server/scenarios { close, kill, power_loss, start }
import ./scenes { join, send, sign_in_staff, with_server }

with scenarios

// Ann sets The Ladder and climbs it, and then staff remove its middle hold. Returns her token.
fn open_with_ann() -> Text {
  token = join("ann")
  for i, hold in ["jug 100 0 0", "crimp 100 120 0", "jug 100 240 0", "crimp 130 120 45"] {
    expect send("sam", "place {hold}") == "ok {i + 1}"
  }

  expect send("ann", "set 1,2,3 The Ladder") == "ok 1"
  expect send("ann", "climbed 1 1") == "ok"
  expect send("sam", "remove 2") == "ok 1\naffected 1 version=2 needs=240"
  token
}

test "a second Ann is refused, and the first stays signed in" {
  with_server(() => {
    _ = open_with_ann()
    expect send("sam", "enroll ann") == "err taken"
    expect send("ann", "suggest 1") == "ok 1\nsubstitute 1 2 2 4 crimp 130 120 45 needs=124"
  })
}

test "a second Ann is refused after the first is revoked, and under another name has no say" {
  with_server(() => {
    _ = open_with_ann()
    expect send("sam", "revoke ann") == "ok"
    expect send("sam", "enroll ann") == "err taken"
    _ = join("ann2")
    expect send("ann2", "accept 1 2 2 4 crimp 130 120 45") == "err forbidden"
  })
}

// ## Generated steps

// One name begins another, which mustn't matter.
type Person = ann | ann2 | bo

type Step = enroll(Person) | reissue(Person) | revoke(Person) | crash(loses_power: Bool)

// Each token that a person was ever given, in order. Only the last can be good.
data Account { tokens: List<Text>, is_revoked: Bool = false }

data Desk { accounts: Map<Person, Account> = Map() }

fn issue(request: Str) -> Text {
  reply = send("sam", request)
  reply.strip_prefix("ok ") else panic("{request} gave {reply}")
}

fn signs_in(name: Str, token: Str) -> Bool {
  reply = send("tablet", "member {name} {token}")
  close("tablet")
  expect reply is "ok" | "err denied"
  reply == "ok"
}

fn restart() {
  start([])
  close("sam")
  sign_in_staff("sam")
}

fn Desk.take_step(edit self, step: Step) {
  match step {
    :enroll(person) => {
      if @accounts.has(person) {
        expect send("sam", "enroll {person.name}") == "err taken"
      } else {
        @accounts[person] = Account { tokens: [issue("enroll {person.name}")] }
      }
    }
    :reissue(person) => {
      if edit @accounts.get(person) is some(account) {
        account.tokens.push(issue("reissue {person.name}"))
        account.is_revoked = false
      } else {
        expect send("sam", "reissue {person.name}") == "err no_member"
      }
    }
    :revoke(person) => {
      is_member = @accounts.get(person)?.is_revoked == false
      expect send("sam", "revoke {person.name}") == if is_member { "ok" } else { "err no_member" }
      if is_member { @accounts[person].is_revoked = true }
    }
    :crash(loses_power) => {
      if loses_power { power_loss() } else { kill() }
      restart()
    }
  }
}

test "a name is enrolled only once, and only its owner's latest token signs in" (
  steps: List<Step>,
) {
  set_time_limit(120s)
  with_server(() => {
    var desk = Desk {}
    for step in steps {
      desk.take_step(step)
      for person, account in desk.accounts {
        for token in account.tokens.last_items(2) {
          is_good = token == account.tokens.last() and not account.is_revoked
          expect signs_in(person.name, token) == is_good
        }
      }
    }
  })
}
