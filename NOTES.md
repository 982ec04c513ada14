# Notes

## Open questions about the spec
None.

## Rules that must always hold
1. A climb is listed as reachable for me only if a chain of its holds joins its start to its finish within my span. If there is such a chain, it's listed as reachable.
2. When a hold is moved, turned, removed or restored, every climb that uses it is rechecked at once, and my live list catches up.
3. My ascent stays with the version that I climbed, and that version never changes.
4. No substitute goes into my climb without my consent.
5. Nobody's edit overwrites a change that they haven't seen.
6. Only staff change the wall, or see or change the plan.
7. What the server has confirmed survives a crash.
8. Enrolling someone never gives them another person's climbs, invitations or ascents, and never signs anyone out.
9. A name that has been enrolled stays taken, through revocation and crashes.
10. A commit does exactly what its preview showed, or nothing. No viewer's synced list, saved version or crash ever shows half of one.
11. Planning changes no real hold, climb or live list.
12. When I ask for `reachable`, no climb in that listing or those pushes is `too_far` or `broken`, and my synced list has just the climbs that I can reach. Without the word, none is left out.
13. Members' connections and reads never keep staff from signing in, revoking someone or changing the wall.
14. No plain command cancels planned work without saying what it cancelled.

## Other rules
**Holds and climbs**
- There's room for 5,000 holds and 10,000 climbs, with up to 500 for one author. A climb has up to 100 holds and 20 editors.
- Reach is the straight line between two holds on a flat wall. Feet, overhangs and the way that a hold faces don't count. Two holds may be at the same point.
- Placing a removed hold again makes a new hold, which is then suggested as a substitute. One that was removed before there was a `restore` can't come back.
- `set` and `edit` take each hold as it is when they arrive, so one that staff moved a moment before isn't marked as changed.
- An edit that lists the same holds in another order makes a new version. One that changes nothing doesn't.
- Substitutes come from the 20 holds nearest to where the changed one was, within 75 cm, even if the 21st would be better. Those that add the least to the climb's span come first, both as it now is and, on a tie, with its other changed holds put back. Then come the same kind, the nearest and the least turned.
- A climb's author never changes. If they have left, staff may retire it, and anyone may set it afresh.
- A member has at most one ascent of each version, taken on their word, with the time that it was first recorded. It may be of an old version or a retired climb. Versions never share ascents, even if they have the same holds.
- History is kept for good, and can't be hidden. A retired climb's title, versions and ascents can still be read.

**The plan**
- Nobody can choose the plan's new holds until it's committed, and `plan restore` of one gives `err no_hold`. `plan` in front of anything but the five commands on holds gives `err bad`.
- The plan reserves no room, so plain commands can take the planned wall over 5,000 holds. While it has 5,000 or more, `plan place` gets `err full`, and so does `plan restore` of a hold that it lacks, even to undo a planned removal.
- A mark is good until the plan changes, even if it's then changed back, and only while the same climbs are affected, at the same versions. So an affected climb that's set and then retired doesn't spoil it, and nor does a `plan` or a `discard` that changes nothing. A commit that's both stale and too large gets `err stale`.

**Members**
- A name is 1 to 32 of a-z, 0-9 and _. Staff are trusted to give a token only to the name's owner.
- There's room for 50,000 members, not counting the revoked. At that limit, `enroll` of a new name and `reissue` of a revoked one get `err full`. A used name still gets `err taken`, and a current member can still have a new token.
- A revoked member keeps their climbs, invitations and ascents, in case they come back. Meanwhile `revoke` and `invite` give `err no_member` for their name. In data from before names were kept, a revoked name is taken only if it's still on a climb (even a retired one), an invitation or an ascent. A retired climb's invitations went with it, so they don't count.
- A member's token may send 2,000 writes at once, and 2,000 more a day. Past that they get `err busy`. Rejected writes count, and signing in again gives none back. A reissued token starts with the whole allowance, and a restart gives it back.

**Connections**
- A member's token may have 50 connections open at once, and signing in on another gets `err busy`. Staff have no such limit. When a token is revoked or replaced, its connections end at their next request, or at once if they're watching. Even then, a member's connection takes up room until its last reply has been sent.
- A client has 30 seconds to begin signing in, and 30 to finish any line. It's dropped after 30 minutes of silence unless it's watching, or if it reads nothing for a minute while the server waits to send.
- Members' reads and pushes wait their turn, for as long as it takes, and then see the wall as it is by then. A `suggest` waits only for other `suggest`s, and `show` and `ascents` only for each other. Staff don't wait in those queues. A read that's still waiting when the server shuts down may get `err busy`.
- Other writes wait while a hold's climbs are rechecked.
