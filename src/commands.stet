// The commands that write. Each returns its reply. It edits a draft of the State, which is
// discarded if the command is rejected.
import ./people
import ./protocol { StaffCommand }
import ./rejection { Rejection }
import ./state { State }

pub fn run_for_staff(edit state: State, command: StaffCommand) -> Text {
  if state.actor is not some(:staff) { fail Rejection.forbidden }
  match command {
    :enroll(name) => {
      token = people.new_token()
      state.enroll(name, people.hash_token(token))
      "ok {token}"
    }
    :revoke(name) => {
      state.revoke(name)
      "ok"
    }
    :place(hold) => "ok {state.place_hold(hold)}"
  }
}
