// Proves that a viewer who applies each batch has a true list. The server calls nothing here.
part of feed

// **Live lists.** A viewer begins to watch in `states[0]`, and gets a batch from each later state.
// Whenever a batch is synced, or the feed has no more to send, the last that they heard of any hold
// or climb is true. Until they hear of one, they take it not to be on their list.
pub fn viewer_is_level(
  states: [State],
  span: Span,
  filter: Filter,
  subject: Subject,
) -> ProofOnly<Bool> {
  // `State.rules` shows this of the states that are saved, however many changes lie between them.
  spec are_saved = (every state in states { state.has_full_news() })
    and every i in 1..states.size { states[i].has_announced_since(states[i - 1]) }
  claim if are_saved { result }

  if states.is_empty() { return proof_only(true) }
  var feed = Feed(states[0], span, filter)
  var heard: Update = match subject {
    :hold(id) => :hold(id, none)
    :climb(id) => :unlisted(id)
  }

  spec var is_level = true
  for i in 1..states.size {
    invariant if are_saved { is_level and feed.covers(states[i - 1], heard) }

    // Whatever has changed since the last batch has a newer stamp than the feed has come to.
    proof change_is_covered(feed, states[i - 1], states[i], heard)
    is_synced = read_batch(edit feed, states[i], edit heard)
    spec is_level = is_level
      and if is_synced or not feed.is_behind(states[i]) { heard.is_true(states[i], span, filter) }
  }

  proof_only(is_level)
}

// What a viewer last heard of a hold or a climb is either still true, or will be put right by an
// entry of the news that's yet to be dealt with, and won't be skipped.
spec fn Feed.covers(self, state: State, heard: Update) -> Bool {
  stamp = state.news.stamp_of(heard.subject())
  is_due = stamp > @position() and (stamp > @began or heard.is_gone())
  max(@began, @position()) <= state.news.latest
    and @remembers(heard)
    and (heard.is_true(state, @span, @filter) or is_due)
}

// A feed that leaves climbs out knows which ones the viewer has.
spec fn Feed.remembers(self, heard: Update) -> Bool {
  if @filter is :reachable and heard.subject() is :climb(id) {
    @shown.has(id) == (heard is not :unlisted(_))
  }
}

proof fn change_is_covered(feed: Feed, earlier: State, later: State, heard: Update) {
  claim if feed.covers(earlier, heard) and later.has_announced_since(earlier) {
    feed.covers(later, heard)
  }
}

// Does what a viewer does with the next batch, for one hold or climb. Returns whether it's synced.
fn read_batch(edit feed: Feed, state: State, edit heard: Update) -> Bool {
  claim feed.span == old feed.span and feed.filter == old feed.filter
  claim heard.subject() == (old heard).subject()
  claim if result { not feed.is_behind(state) }
  claim if state.news.is_valid() and (old feed).covers(state, old heard) {
    feed.covers(state, heard)
      and (feed.is_behind(state) or heard.is_true(state, feed.span, feed.filter))
  }

  batch = feed.next_batch(state)
  feed.advance(batch.receipt())
  subject = heard.subject()
  if batch.updates.last_where(update => update.subject() == subject) is some(update) {
    heard = update
  }

  batch.is_synced
}
