// A viewer's live list: first everything that's on the wall, and then whatever changes.
import ./lines
import ./news { Stamp, Subject }
import ./state { State }
import ./wall { Span }

const batch_size = 100

pub type Feed {
  span: Span,
  began: Stamp,
  sent: Stamp? = none,  // This is none until the first batch.
}

pub fn Feed.new(state: State, span: Span) -> Feed { Feed { span, began: state.news.latest } }

pub fn Feed.is_behind(self, state: State) -> Bool { @sent != state.news.latest }

// Returns the next lines to push, and the feed as it is once they're sent. When they bring the
// viewer level with `state`, the last of them says so.
pub fn Feed.next_batch(take self, state: State) -> (Text, Feed) {
  if not @is_behind(state) { return ("", self) }

  var batch = "", sent = @sent else 0
  for (stamp, subject) in state.news.after(sent, batch_size) {
    sent = stamp

    // The viewer has never heard of something that went before they began to watch.
    if stamp <= @began and is_gone(state, subject) { continue }
    batch.add("* {line_about(state, subject, @span)}\n")
  }

  if sent == state.news.latest { batch.add("* synced\n") }
  @sent = sent
  (batch, self)
}

fn is_gone(state: State, subject: Subject) -> Bool {
  match subject {
    :hold(id) => not state.holds.has(id)
    :climb(id) => not state.climbs.has(id)
  }
}

fn line_about(state: State, subject: Subject, span: Span) -> Text {
  match subject {
    :hold(id) => lines.hold(id, state.holds.get(id))
    :climb(id) => lines.climb(id, state.climbs.get(id) else return "climb {id} gone", span)
  }
}
