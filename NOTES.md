# Notes

## Open questions about the spec
- **Who may edit a climb?** Members edit together, yet substitutes need the author's consent, and a helper's edit could put a substitute in by hand. So the author invites the editors, and only the author can edit while one of the climb's holds is moved, turned or gone.
- **What is within a span?** We take the straight line between two holds on a flat wall. Feet, overhangs and the way that a hold faces don't count.
- **Does turning a hold change a climb?** We say that it does. The climb gets a new version and its author is offered substitutes, though the span that it needs stays the same.
- **Who is a member?** Staff enroll each by name and hand them a token, and viewers have to sign in too. Staff can issue a new token for a lost tablet, so they're trusted not to sign in as an author themselves.
- **Should an edit say where it expects each new hold to be?** `set` and `edit` take a hold as it is when they arrive, so one that staff moved a moment before goes in unseen, and isn't marked as changed. Only `accept` checks. The alternative is for both to describe their holds too, which changes the protocol.
- **Should `place` and `set` be safe to repeat?** One whose connection drops may be saved after the tablet has reconnected and found nothing, and sending it again then makes a duplicate. The alternative is for each to carry an id that the tablet chooses.
- **Should versions with the same holds share their ascents?** Keeping a moved hold, putting one back, or listing the holds in another order each makes a new version, and earlier ascents stay with the old one.
- **Are the 20 nearest holds enough?** On a crowded wall, the only substitute that keeps a climb's span may be the 21st, and then it isn't offered. Trying more makes `suggest` slower in proportion.
- **May history grow without end?** A member who uses all of their writes adds up to 30 MB a day on disk, and each climb that's ever retired keeps about 250 bytes of memory. The alternative is to drop old versions that nobody climbed.

## Rules that must always hold
1. A climb is listed as reachable for me only if a chain of its holds joins its start to its finish within my span. If there is such a chain, it's listed as reachable.
2. When a hold is moved, turned or removed, every climb that uses it is rechecked at once, and my live list catches up.
3. My ascent stays with the version that I climbed, and that version never changes.
4. No substitute goes into my climb without my consent.
5. Nobody's edit overwrites a change that they haven't seen.
6. Only staff change the wall.
7. What the server has confirmed survives a crash.
8. Enrolling someone never gives them another person's climbs, invitations or ascents, and never signs anyone out.
9. A name that has been enrolled stays taken, through revocation and crashes.

## Other rules
- A hold that's put back exactly as it was chosen no longer counts as changed, though the climb still gets a new version.
- A removed hold never comes back. Placing it again makes a new hold, which is then suggested as a substitute.
- Two holds may be at the same point.
- An edit that keeps a moved or turned hold makes a new version, and so does one that lists the holds in another order. One that changes nothing doesn't.
- Substitutes come from the 20 holds nearest to where the changed one was, within 75 cm. Those that add the least to the climb's span come first, both as it now is and, on a tie, with its other changed holds put back. Then come the same kind, the nearest and the least turned.
- The author may accept any hold as a substitute, but only if it's still as they describe it.
- A member has at most one ascent of each version, with the time that it was first recorded. It may be of an old version or a retired climb, but not of a broken version. It's taken on the member's word.
- A climb's title and author never change.
- A retired climb can't be brought back. Its versions and ascents can still be read.
- When a token is revoked or replaced, its connections end at their next request, or at once if they're watching.
- A revoked member keeps their climbs, invitations and ascents, in case they come back. Meanwhile `revoke` and `invite` give `err no_member` for their name.
- In data from before names were kept, a revoked name is taken, and can be reissued, if it's still on a climb (even a retired one), an invitation or an ascent. Otherwise it's free. A retired climb's invitations went with it, so they don't count.
- A name is 1 to 32 of a-z, 0-9 and _. A title is up to 100 bytes, with no control characters.
- There's room for 5,000 holds, 50,000 members and 10,000 climbs, with up to 500 for one author. A climb has up to 100 holds and 20 editors.
- Revoked names don't count toward the 50,000. At that limit, `enroll` of a new name and `reissue` of a revoked one get `err full`. A used name still gets `err taken`, and a current member can still have a new token.
- A member may send 2,000 writes at once, and 2,000 more a day. Past that they get `err busy`. Rejected writes count, and a restart gives the allowance back.
- A member's token may have 50 connections open at once. Signing in on another gets `err busy`. Staff have no such limit.
- A client has 30 seconds to begin signing in, and 30 to finish any line. It's dropped after 30 minutes of silence unless it's watching, or if it reads nothing for a minute while the server waits to send.
- Other writes wait while a hold's climbs are rechecked. That takes 3 to 4 seconds if all 10,000 use the hold and have 100 holds each.
