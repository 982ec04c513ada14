# Shared Climbing Wall Map

A TCP server that mirrors a gym's wall of holds and the climbs that members invent on it. When staff move, turn or remove a hold, it rechecks every climb that uses the hold, and offers the author substitutes. Each viewer gets a live list for their own arm span.

    stet build
    export STAFF_TOKENS=sam:$(od -An -N16 -tx1 /dev/urandom | tr -d ' ')
    DATA=data tmp/main --listen 127.0.0.1:7000

STAFF_TOKENS is `name:token` pairs with commas between them, and DATA is the folder to save in. Connections aren't encrypted, so use a network that you trust or a TLS proxy. For a wall with 10,000 climbs of 100 holds, allow 1 GB of memory. With much less, changing a hold that they all use drops the connection and changes nothing.

The first start on data from before `reissue` reads the whole history before it listens, to find the names that are taken. That adds a few seconds for a million ascents. An earlier build won't start on the data afterward, so take a backup first.

## An example
Here are two connections, such as `nc 127.0.0.1 7000` makes. Sam is staff, and Ann is a member.

    sam> staff SAMS_TOKEN
         ok
    sam> enroll ann
         ok ANNS_TOKEN
    sam> place jug 100 0 0
         ok 1
    sam> place crimp 100 120 0
         ok 2
    sam> place jug 100 240 0
         ok 3
    sam> place crimp 130 120 45
         ok 4
    ann> member ann ANNS_TOKEN
         ok
    ann> set 1,2,3 The Ladder
         ok 1
    ann> climbed 1 1
         ok
    sam> remove 2
         ok 1
         affected 1 version=2 needs=240
    ann> watch 160
         ok
         * hold 1 jug 100 0 0
         * hold 3 jug 100 240 0
         * hold 4 crimp 130 120 45
         * climb 1 too_far version=2 needs=240 author=ann editors=- holds=1,2,3 changed=2 title=The Ladder
         * synced
    ann> suggest 1
         ok 1
         substitute 1 2 2 4 crimp 130 120 45 needs=124
    ann> accept 1 2 2 4 crimp 130 120 45
         ok 3
         * climb 1 reachable version=3 needs=124 author=ann editors=- holds=1,4,3 changed=- title=The Ladder
         * synced

## The protocol
A request is a line of UTF-8. The first has to be `staff TOKEN` or `member NAME TOKEN`. The reply is `ok …` or `err WORD`, and a listing is `ok N` followed by N lines. Pushes begin with `*`, and never come inside a reply.

Lengths are whole centimeters, with X and Y from 0 to 10,000, and an ANGLE is 0 to 359. A KIND is jug, crimp, sloper, pinch, pocket, edge or volume. HOLDS is ids with commas between them: the start, the holds allowed between in any order, and the finish.

| Who | Request | Reply |
|-|-|-|
| Staff | `enroll NAME` | The new member's token. A name belongs to one person for good, so one that was ever enrolled gets `err taken` |
| | `reissue NAME` | A new token for a member who has lost their tablet, or was revoked and has come back. It replaces any that they had |
| | `revoke NAME` | |
| | `place KIND X Y ANGLE` | The hold's id |
| | `move HOLD X Y`, `turn HOLD ANGLE`, `remove HOLD` | A listing of the affected climbs |
| Members | `set HOLDS TITLE` | The climb's id. It's at version 1 |
| | `climbed CLIMB VERSION` | |
| Author and editors | `edit CLIMB VERSION HOLDS` | The version now. VERSION is the one that you were looking at |
| Author | `invite CLIMB NAME`, `uninvite CLIMB NAME` | |
| | `accept CLIMB VERSION OLD NEW KIND X Y ANGLE` | The version now. Copy the arguments from a suggestion |
| Author and staff | `retire CLIMB` | |
| Anyone | `watch SPAN`, `unwatch` | |
| | `holds` | A listing of the wall |
| | `list SPAN [AFTER_CLIMB]` | A listing of up to 200 climbs |
| | `chain CLIMB SPAN` | The holds of a chain with the fewest moves |
| | `suggest CLIMB` | A listing of up to three substitutes for each changed hold, best first |
| | `show CLIMB VERSION` | A listing of a heading, and then that version's holds as they were |
| | `ascents CLIMB [AFTER_VERSION AFTER_NAME]` | A listing of up to 200 ascents |

A climb is `reachable`, `too_far` for this span, or `broken` if its start or finish is gone. `needs` is the shortest span that it can be done with. `changed` is the holds that staff have changed since they were chosen. The author settles each with `accept`, or all of them with an `edit`, which may keep a moved hold or leave it out.

`watch` pushes every hold and climb, and then each one that changes, with `* hold ID gone` or `* climb ID gone` for one that goes. At each `* synced`, what you have is the wall as it was at one moment. A slow viewer skips to the latest. Clear your list when a new `watch` gets its `ok`.

src/rejection.stet explains the words after `err`, which mean that nothing changed. There are two more: `too_long` for a line over 4,096 bytes, and `down` if the store failed. Those two, `unknown` and `denied` close the connection, and so does `busy` at sign-in. After `err down` or no reply, a write may or may not have been saved, or may still be waiting its turn. So wait a while, and look, before you repeat a `place` or a `set`.

## What's proved
**Reach**
- A climb's status is `reachable` exactly when a chain of its holds joins its start to its finish, with every move within the span. The span that it needs is the shortest for which that's so. It's `broken` exactly when its start or its finish is gone.
- `chain` finds such a chain whenever there is one.

**Changes to the wall**
- After every change, each climb has its holds just as they are on the wall.
- When a hold is moved, turned or removed, the affected climbs are exactly those that use it. Each gets one new version, and the other climbs are left alone.
- A climb's `changed` holds are exactly those that aren't on the wall as they were when they were chosen.
- Only staff change the wall or the members. A command that writes is carried out in its caller's name, and is refused if their token has been revoked or replaced.

**Names**
- A name that's taken is never made free. Every name that's on a token, a climb, an invitation or an ascent is taken, and finding the names in old data misses none of those.
- No command but `reissue` lets a new token into a name that has a climb (even a retired one), an invitation or an ascent.
- Nobody's token stops working except by a `revoke` or a `reissue` of their name.
- Enrolling succeeds exactly when the name isn't taken and there's room for a member. Reissuing succeeds exactly when it's taken, and its owner is a member or there's room. After either, only the new token is good for that name.

**Live lists**
- A viewer who has applied each batch of updates has, whenever one is synced, every hold and climb as it then is, and no others. Each climb has the status for their own span. That holds however far behind they fell, and whatever changed between batches.
- Each batch brings a viewer who is behind closer to the latest change, and the one that reaches it is synced.
- Both are about the updates as values. Wording them, sending them, and waking the connection when there's news are only tested. The first also rests on the rule that's checked at run time, below.

**Versions and ascents**
- A climb's holds, title and author are those saved under its version. Its title never changes, its version never goes down, and once it's retired it never comes back.
- A version or an ascent is never changed or removed once it's saved. A member can add only their own ascents.
- `climbed` is accepted from a member exactly when that version exists and has its start and its finish, and it's filed under that version. No command files any other ascent.

**Edits and substitutes**
- Which holds a climb has is changed only by its author, or by an invited editor while each of them is still as it was when it was chosen. No command does that but an `edit` or an `accept` that names the climb and its latest version. An edit gives it just the holds that were listed.
- Choosing other holds, or keeping one that has changed, makes a new version, so another edit to the same version is refused.
- `accept` goes through exactly when the author sends it, for a changed hold of the latest version, with a substitute that isn't in the climb and is on the wall just as they describe it. It replaces that hold and no other.
- A changed hold is offered a substitute whenever a hold that isn't in the climb is within 75 cm of where it was. The author can accept any suggestion as it's given, and the climb then needs the span that it showed. Which three are offered, and in what order, is only tested.

### Where the proofs stop
They begin at a parsed request from a caller who has signed in, and end before the reply is worded. "Accepted" there leaves out a member who is writing too fast, and a store that fails.

For `move`, `turn`, `remove`, `watch`, `list`, `chain` and `suggest`, it's only tested that the request's own hold, climb and span are the ones handed to the proved code. The same goes for the name in `enroll`, `reissue` and `revoke`, and for the token in the reply.

They take the store's library on trust. What they say of saved data is shown of an empty store and then of each change, so they don't check data that anything else wrote.

### Checked at run time
A change isn't saved unless each hold and climb that it alters is in the news that viewers are sent from.

### Only tested
- Signing in, timeouts, quotas, and the limits on a member's writes and connections.
- That tokens aren't saved or logged, and that no reply to others depends on one.
- Parsing requests, wording the lines, and what `holds`, `list`, `show` and `ascents` put on a page.
- That the other commands accept a valid request and do as it asks, and that a chain has the fewest moves.
- That confirmed writes survive a crash.
- That the names in old data are found before the first request, and that its other names are left free.

src/model.tests compares the server's replies, suggestions and live lists with a plain model, on generated steps, and src/people.tests does so for names and tokens. That file and src/main.tests have races, crashes and failing disks, and test/full_wall.stet runs the built server at its limits.
