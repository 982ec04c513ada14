// The commands that write. Each returns its reply. It edits a draft of the State, which is
// discarded if the command is rejected.
import ./protocol { StaffCommand }
import ./state { State }

pub fn run_for_staff(edit state: State, command: StaffCommand) -> Text {
  match command {
    :place(hold) => "ok {state.place_hold(hold)}"
  }
}
