// A viewer's live list: first everything that's on the wall, and then whatever changes.
import ./climb { Climb, ClimbId }
import ./news { Stamp, Subject }
import ./route { Status }
import ./state { State }
import ./wall { Hold, HoldId, Span }

const batch_size = 100

// How a hold or a climb now is, or none if it has gone. It replaces what the viewer had.
pub type Update = hold(HoldId, Hold?) | climb(ClimbId, (Climb, Status)?)

fn Update.is_gone(self) -> Bool { self is :hold(_, none) | :climb(_, none) }

// `is_synced` is set if these updates bring the viewer level with the state.
pub data Batch { updates: List<Update> = [], is_synced: Bool = false }

pub type Feed {
  span: Span,
  began: Stamp,
  sent: Stamp? = none,  // This is none until the first batch.
}

pub fn Feed.new(state: State, span: Span) -> Feed { Feed { span, began: state.news.latest } }

pub fn Feed.is_behind(self, state: State) -> Bool { @sent != state.news.latest }

// Returns the next updates to push, and the feed as it is once they're sent.
pub fn Feed.next_batch(take self, state: State) -> (Batch, Feed) {
  if not @is_behind(state) { return (Batch {}, self) }

  var updates = List<Update>(), sent = @sent else 0
  for (stamp, subject) in state.news.after(sent, batch_size) {
    sent = stamp
    update = update_about(state, subject, @span)

    // The viewer has never heard of something that went before they began to watch.
    if stamp <= @began and update.is_gone() { continue }
    updates.push(update)
  }

  @sent = sent
  (Batch { updates, is_synced: sent == state.news.latest }, self)
}

fn update_about(state: State, subject: Subject, span: Span) -> Update {
  match subject {
    :hold(id) => :hold(id, state.holds.get(id))
    :climb(id) => {
      climb = state.climbs.get(id) else return :climb(id, none)
      status = climb.route.status(span)
      :climb(id, (climb, status))
    }
  }
}
