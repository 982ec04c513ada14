// Proves that a suggestion can be accepted as it was given. The server calls nothing here.
part of commands

// **Suggestions.** The author can accept any of them as it's given, and the climb then needs the
// span that it showed.
pub fn suggestion_is_kept(
  edit state: State,
  id: ClimbId,
  at: Size,
  token: TokenHash,
  now: Moment,
) -> Bool fails nothing {
  claim result

  climb = state.climbs.get(id) else return true
  author = Caller.member(climb.author, token)
  if not state.admits(author) { return true }
  search = queries.Search(state, id) catch _ { return false }
  offered = search.suggestions()
  taken = offered.get(at) else return true

  accept = MemberCommand.accept(id, climb.version, taken.replaced, taken.id, taken.hold)
  _ = run(edit state, author, :member(accept), now) catch _ { return false }
  state.climbs.get(id) is some(mended) and mended.route.span_needed() == taken.span_needed
}
