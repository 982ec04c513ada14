// A viewer's live list: first everything that's on the wall, and then whatever changes.
part proofs/feed

import ./climb { ClimbId }
import ./climb_set { ClimbSet }
import ./listed { Listed }
import ./news { Stamp, Subject }
import ./route { Filter }
import ./state { State }
import ./wall { Hold, HoldId, Span }

const batch_size = 100

// How a hold or a climb now is. It replaces what the viewer had.
pub type Update =
  | hold(HoldId, Hold?)  // This has none if the hold has gone.
  | climb(Listed)
  | unlisted(ClimbId)  // The climb has gone, or is left out.

fn Update.is_gone(self) -> Bool { self is :hold(_, none) | :unlisted(_) }

fn Update.subject(self) -> Subject {
  match self {
    :hold(id, _) => :hold(id)
    :climb(listed) => :climb(listed.id)
    :unlisted(id) => :climb(id)
  }
}

// It has the hold or the climb as it is in `state`. A climb is unlisted exactly when it doesn't
// belong on the viewer's list.
spec fn Update.is_true(self, state: State, span: Span, filter: Filter) -> Bool {
  match self {
    :hold(id, now) => state.holds.row(id) == now
    :climb(listed) => listed.is_true(state, span, filter)
    :unlisted(id) => not state.lists(id, span, filter)
  }
}

// The updates for the news up to `through`. `is_synced` is set if they bring the viewer level with
// the state.
pub data Batch { updates: List<Update> = [], through: Stamp, is_synced: Bool = false }

pub type Feed {
  span: Span,
  filter: Filter,
  began: Stamp,
  sent: Stamp? = none,  // This is none until the first batch.
  // The climbs on the viewer's list. It's kept only for `:reachable`.
  shown: ClimbSet = ClimbSet(),
}

pub fn Feed.new(state: State, span: Span, filter: Filter) -> Feed {
  Feed { span, filter, began: state.news.latest }
}

pub fn Feed.is_behind(self, state: State) -> Bool { @sent != state.news.latest }

// The stamp of the last entry of the news that the feed has dealt with.
spec fn Feed.position(self) -> Int { @sent else 0 }

// The viewer needn't hear of something that went before they began to watch, or of a climb that's
// left out and that they don't have.
spec fn Feed.may_skip(self, state: State, subject: Subject) -> Bool {
  is_old = state.news.stamp_of(subject) <= @began
  match subject {
    :hold(id) => state.holds.row(id) is none and is_old
    :climb(id) => not state.lists(id, @span, @filter) and (is_old or @has_left_out(id))
  }
}

fn Feed.has_left_out(self, id: ClimbId) -> Bool { @filter is :reachable and not @shown.has(id) }

// Returns the next updates to push.
pub fn Feed.next_batch(self, state: State) -> Batch {
  spec is_ready = state.news.is_valid() and @position() <= state.news.latest
  claim every update in result.updates { update.is_true(state, @span, @filter) }
  claim if is_ready {
    every subject: Subject {
      if @position() < state.news.stamp_of(subject) <= result.through {
        @may_skip(state, subject) or any update in result.updates { update.subject() == subject }
      }
    }
  }

  // **Only what I can reach.** Nothing else is pushed, except to take a climb off my list.
  claim if @filter is :reachable {
    every update in result.updates {
      match update {
        :hold(_, _) => true
        :climb(listed) => listed.status is not :too_far | :broken
        :unlisted(id) => @shown.has(id)
      }
    }
  }

  // **Catching up.** Each batch gets further through the news, and the one that ends it is synced.
  spec is_last = result.through == state.news.latest
  claim result.is_synced == (@is_behind(state) and is_last)
  claim if is_ready {
    result.through <= state.news.latest and (is_last or result.through > @position())
  }

  if not @is_behind(state) { return Batch { through: state.news.latest } }

  var updates = List<Update>(), through = @sent else 0
  entries = state.news.after(through, batch_size)
  for done, (stamp, subject) in entries {
    invariant every entry in entries[..done] {
      if is_ready {
        @may_skip(state, entry.1) or any each in updates { each.subject() == entry.1 }
      }
    }

    through = stamp
    update = update_about(state, subject, @span, @filter)
    if stamp <= @began and update.is_gone() { continue }
    if update is :unlisted(id) and @has_left_out(id) { continue }
    updates.push(update)
  }

  Batch { updates, through, is_synced: through == state.news.latest }
}

// All that a feed needs to know of a batch that it sends, which is far smaller than the batch.
pub data Receipt { through: Stamp, mentions: List<Mention> }
pub data Mention { subject: Subject, is_gone: Bool }

pub fn Batch.receipt(self) -> Receipt {
  mentions = @updates.map(each => Mention { subject: each.subject(), is_gone: each.is_gone() })
  Receipt { through: @through, mentions }
}

spec fn Receipt.leaves_shown(self, id: ClimbId, was_shown: Bool) -> Bool {
  last = @mentions.last_where(each => each.subject == :climb(id)) else return was_shown
  not last.is_gone
}

// Moves on past a batch that the viewer is being sent.
pub fn Feed.advance(edit self, receipt: Receipt) {
  claim (@span, @filter, @began) == (old @span, old @filter, old @began)
  claim @sent == receipt.through
  claim if @filter is :reachable {
    every id: ClimbId {
      @shown.has(id) == receipt.leaves_shown(id, (old @shown).has(id))
    }
  }

  @sent = receipt.through
  if @filter is :everything { return }
  for mention in receipt.mentions {
    :climb(id) = mention.subject else continue
    if mention.is_gone { @shown.remove(id) } else { @shown.add(id) }
  }
}

fn update_about(state: State, subject: Subject, span: Span, filter: Filter) -> Update {
  claim result.subject() == subject and result.is_true(state, span, filter)

  match subject {
    :hold(id) => :hold(id, state.holds.get(id))
    :climb(id) => {
      climb = state.climbs.get(id) else return :unlisted(id)
      status = climb.route.status(span)
      if filter.shows(status) { :climb(Listed { id, climb, status }) } else { :unlisted(id) }
    }
  }
}
