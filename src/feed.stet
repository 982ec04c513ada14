// A viewer's live list: first everything that's on the wall, and then whatever changes.
part proofs/feed

import ./climb { Climb, ClimbId }
import ./news { Stamp, Subject }
import ./reach
import ./route { Status }
import ./state { State }
import ./wall { Hold, HoldId, Span }

const batch_size = 100

// How a hold or a climb now is, or none if it has gone. It replaces what the viewer had.
pub type Update = hold(HoldId, Hold?) | climb(ClimbId, (Climb, Status)?)

fn Update.is_gone(self) -> Bool { self is :hold(_, none) | :climb(_, none) }

fn Update.subject(self) -> Subject {
  match self {
    :hold(id, _) => :hold(id)
    :climb(id, _) => :climb(id)
  }
}

// It has the hold or the climb as it is in `state`, and a climb's status is the one for `span`.
spec fn Update.is_true(self, state: State, span: Span) -> Bool {
  match self {
    :hold(id, now) => state.holds.row(id) == now
    :climb(id, none) => state.climbs.row(id) is none
    :climb(id, some((climb, status))) => {
      state.climbs.row(id) == climb
        and (status is :reachable) == not reach.has_no_chain(climb.route.slots, span)
        and (status is :broken) == route.is_broken(climb.route.slots)
    }
  }
}

// `is_synced` is set if these updates bring the viewer level with the state.
pub data Batch { updates: List<Update> = [], is_synced: Bool = false }

pub type Feed {
  span: Span,
  began: Stamp,
  sent: Stamp? = none,  // This is none until the first batch.
}

pub fn Feed.new(state: State, span: Span) -> Feed { Feed { span, began: state.news.latest } }

pub fn Feed.is_behind(self, state: State) -> Bool { @sent != state.news.latest }

// The stamp of the last entry of the news that the feed has dealt with.
spec fn Feed.position(self) -> Int { @sent else 0 }

// The viewer has never heard of something that went before they began to watch.
spec fn Feed.may_skip(self, state: State, subject: Subject) -> Bool {
  state.news.stamp_of(subject) <= @began and match subject {
    :hold(id) => state.holds.row(id) is none
    :climb(id) => state.climbs.row(id) is none
  }
}

// Returns the next updates to push, and the feed as it is once they're sent.
pub fn Feed.next_batch(take self, state: State) -> (Batch, Feed) {
  spec batch = result.0
  spec advanced = result.1
  spec is_ready = state.news.is_valid() and (old self).position() <= state.news.latest
  claim advanced.span == old @span and advanced.began == old @began
  claim every update in batch.updates { update.is_true(state, old @span) }
  claim if is_ready {
    every subject: Subject {
      if (old self).position() < state.news.stamp_of(subject) <= advanced.position() {
        (old self).may_skip(state, subject)
          or any update in batch.updates { update.subject() == subject }
      }
    }
  }

  // **Catching up.** Each batch gets further through the news, and the one that ends it is synced.
  claim batch.is_synced == ((old self).is_behind(state) and not advanced.is_behind(state))
  claim if is_ready {
    advanced.position() <= state.news.latest
      and (not advanced.is_behind(state) or advanced.position() > (old self).position())
  }

  if not @is_behind(state) { return (Batch {}, self) }

  var updates = List<Update>(), sent = @sent else 0
  entries = state.news.after(sent, batch_size)
  for done, (stamp, subject) in entries {
    invariant every entry in entries[..done] {
      if is_ready {
        @may_skip(state, entry.1) or any each in updates { each.subject() == entry.1 }
      }
    }

    sent = stamp
    update = update_about(state, subject, @span)
    if stamp <= @began and update.is_gone() { continue }
    updates.push(update)
  }

  @sent = sent
  (Batch { updates, is_synced: sent == state.news.latest }, self)
}

fn update_about(state: State, subject: Subject, span: Span) -> Update {
  claim result.subject() == subject and result.is_true(state, span)

  match subject {
    :hold(id) => :hold(id, state.holds.get(id))
    :climb(id) => {
      climb = state.climbs.get(id) else return :climb(id, none)
      status = climb.route.status(span)
      :climb(id, (climb, status))
    }
  }
}
