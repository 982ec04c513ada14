# Notes

## Open questions about the spec
None.

## Rules that must always hold
1. A climb is listed as reachable for me only if a chain of its holds joins its start to its finish within my span. If there is such a chain, it's listed as reachable.
2. When a hold is moved, turned, removed or restored, every climb that uses it is rechecked at once, and my live list catches up.
3. My ascent stays with the version that I climbed, and that version never changes.
4. No substitute goes into my climb without my consent.
5. Nobody's edit overwrites a change that they haven't seen.
6. Only staff change the wall, or see or change the plan.
7. What the server has confirmed survives a crash.
8. Enrolling someone never gives them another person's climbs, invitations or ascents, and never signs anyone out.
9. A name that has been enrolled stays taken, through revocation and crashes.
10. A commit does exactly what its preview showed, or nothing. No viewer's synced list, saved version or crash ever shows half of one.
11. Planning changes no real hold, climb or live list.
12. When I ask for `reachable`, no climb in that listing or those pushes is `too_far` or `broken`, and my synced list has just the climbs that I can reach. Without the word, none is left out.
13. Members' connections and reads never keep staff from signing in, revoking someone or changing the wall.
14. No plain command cancels planned work without saying what it cancelled.

## Other rules
- The author invites a climb's editors. Only the author can edit it while one of its holds is moved, turned or gone.
- Reach is the straight line between two holds on a flat wall. Feet, overhangs and the way that a hold faces don't count.
- Under `watch SPAN reachable`, a climb that I was shown is pushed as `* climb ID gone` when it goes out of my reach or breaks, just as if it were retired. It's pushed again if it comes back within reach.
- That watch says nothing of a climb that isn't on my list and is out of my reach, even when it's set, changed or retired. Such a change still brings a `* synced`.
- Turning a hold gives its climbs a new version, and their authors are offered substitutes, though the span that they need stays the same.
- Staff issue the tokens, and are trusted to give one only to the name's owner. Viewers have to sign in too.
- `set` and `edit` take each hold as it is when they arrive, so one that staff moved a moment before isn't marked as changed. Only `accept` checks.
- A repeated `place` or `set` may make a duplicate, which can be removed or retired.
- A hold that's put back exactly as it was chosen no longer counts as changed, though the climb still gets a new version.
- A removed hold comes back only by `restore`, with its own id and as it last stood. Placing it again makes a new hold, which is then suggested as a substitute. One that was removed before there was a `restore` can't come back.
- The gym has one plan, which all staff share. It has only the holds that would end up different, and nobody can choose its new ones until it's committed.
- A plain command that changes a hold drops all that was planned for that hold. One that changes nothing, such as a move to where the hold is, leaves the plan alone.
- `plan restore` of a hold that has only been planned gives `err no_hold`. `plan` in front of anything but the five commands on holds gives `err bad`.
- A commit gives each affected climb one new version, however many of its holds changed.
- A mark is good until the plan changes, even if it's then changed back, and only while the same climbs are affected, at the same versions. So an affected climb that's set and then retired doesn't spoil it, and nor does a `plan` or a `discard` that changes nothing.
- A commit that's both stale and too large gets `err stale`.
- The plan reserves no room, so plain commands can take the planned wall over 5,000 holds. While it has 5,000 or more, `plan place` gets `err full`, and so does `plan restore` of a hold that it lacks, even to undo a planned removal.
- Two holds may be at the same point.
- An edit that keeps a moved or turned hold makes a new version, and so does one that lists the holds in another order. One that changes nothing doesn't.
- Substitutes come from the 20 holds nearest to where the changed one was, within 75 cm, even if the 21st would be better. Those that add the least to the climb's span come first, both as it now is and, on a tie, with its other changed holds put back. Then come the same kind, the nearest and the least turned.
- The author may accept any hold as a substitute, but only if it's still as they describe it.
- A member has at most one ascent of each version, with the time that it was first recorded. It may be of an old version or a retired climb, but not of a broken version. It's taken on the member's word.
- Versions never share ascents, even if they have the same holds.
- A climb's title and author never change. If its author has left, staff may retire it, and anyone may set it afresh.
- A retired climb can't be brought back. Its title, versions and ascents can still be read, and nobody can hide them or take back an ascent.
- When a token is revoked or replaced, its connections end at their next request, or at once if they're watching.
- A revoked member keeps their climbs, invitations and ascents, in case they come back. Meanwhile `revoke` and `invite` give `err no_member` for their name.
- In data from before names were kept, a revoked name is taken, and can be reissued, if it's still on a climb (even a retired one), an invitation or an ascent. Otherwise it's free. A retired climb's invitations went with it, so they don't count.
- A name is 1 to 32 of a-z, 0-9 and _.
- There's room for 5,000 holds, 50,000 members and 10,000 climbs, with up to 500 for one author. A climb has up to 100 holds and 20 editors.
- Revoked names don't count toward the 50,000. At that limit, `enroll` of a new name and `reissue` of a revoked one get `err full`. A used name still gets `err taken`, and a current member can still have a new token.
- History is kept for good. A member who uses all of their writes adds up to 30 MB a day on disk, and each retired climb keeps about 250 bytes of memory.
- A member's token may send 2,000 writes at once, and 2,000 more a day. Past that they get `err busy`. Rejected writes count, and signing in again gives none back. A reissued token starts with the whole allowance, and a restart gives it back.
- A member's token may have 50 connections open at once. Signing in on another gets `err busy`. Staff have no such limit.
- A member's connection takes up room until its last reply has been sent, even if its token has been revoked or replaced.
- Members' reads and pushes wait their turn, for as long as it takes, and then see the wall as it is by then. A `suggest` waits only for other `suggest`s, and `show` and `ascents` only for each other. Staff don't wait in those queues. A read that's still waiting when the server shuts down may get `err busy`.
- A client has 30 seconds to begin signing in, and 30 to finish any line. It's dropped after 30 minutes of silence unless it's watching, or if it reads nothing for a minute while the server waits to send.
- Other writes wait while a hold's climbs are rechecked. These times are measurements and not promises. It took 1 to 7 seconds when all 10,000 used the hold and had 100 holds each. Committing a change to every hold of that wall took 2 to 6 seconds, previewing it about 2, and a restart up to a minute.
