// Runs reads so that members' can't crowd out the staff.
//
// A read keeps the state that it began with in memory until it ends, and a large change leaves
// little of that in common with the next. So members' reads go one at a time, and take the state
// only when their turn comes. Those that may be slow have queues of their own.
import cores
import server/marks
import server/slots
import server/store
import ./climb { ClimbId }
import ./people { Caller }
import ./protocol { Query }
import ./queries { Search }
import ./rejection { Rejection }
import ./state { State, database }

type Queue = quick | history | searches

type View<T: Any> = pure fn(State) -> T fails Rejection allowing marks.Rows

// A member waits for their turn first. This is for a view that's quick, and doesn't need the disk.
pub fn read_in_turn<T: Copy + Owned>(caller: Caller, view: View<T>) -> T {
  in_turn(caller, :quick, () => read_without_waiting(caller, view))
}

pub fn answer(caller: Caller, query: Query) -> Text {
  queue: Queue = if query is :show(_, _) | :ascents(_, _) { :history } else { :quick }
  in_turn(
    caller,
    queue,
    () => read_without_waiting(caller, state => queries.run(state, caller, query)),
  )
}

// The search is long, so it runs on another thread, and without the state.
pub fn suggest(caller: Caller, id: ClimbId) -> Text {
  in_turn(caller, :searches, () => {
    search = read_without_waiting(caller, state => Search(state, id))
    cores.compute(() => search.run()) else fail Rejection.busy
  })
}

// Only a shutdown ends the wait early.
fn in_turn<T: Owned, E>(caller: Caller, queue: Queue, work: fn() -> T fails E | Rejection) -> T {
  if caller is :staff { return work() }
  slots.run_when_free(queue.name, () => 1, forever, work) else fail Rejection.busy
}

// This is only for a caller whose turn has come.
fn read_without_waiting<T: Copy + Owned>(caller: Caller, view: View<T>) -> T {
  store.read_state(database.state(), state => {
    if not state.admits(caller) { fail Rejection.denied }
    view(state)
  })
}
