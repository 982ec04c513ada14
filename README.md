# Shared Climbing Wall Map

This is a TCP server for a climbing gym whose members invent their own climbs on one crowded wall. It keeps a map of the wall's holds and of those climbs. When staff move, turn or remove a hold, it rechecks every climb that uses the hold, and offers the author substitutes. Staff can also plan a whole reset, see what it would do, and commit it in one step. Each viewer gets a live list of the climbs, which says whether their own arm span is enough for each.

## Trying it
Build the server, and start it on an empty folder. It has one member of staff, Sam, whose token here is only for trying it out.

    stet build
    export STAFF_TOKENS=sam:0123456789abcdef0123456789abcdef
    DATA=$(mktemp -d) tmp/main --listen 127.0.0.1:7000

### Setting a climb, and mending it
Open one terminal for Sam and one for Ann, who is a member. In each, run `nc 127.0.0.1 7000` when that person's turn comes, since a client has 30 seconds to sign in. Type what follows `sam>` or `ann>`, and the server sends the lines below it. Ann's token is random, so sign her in with the one that `enroll` gives you.

    sam> staff 0123456789abcdef0123456789abcdef
         ok
    sam> enroll ann
         ok 5d1f0c7be2a94c38861e7fa0b3d92c64
    sam> place jug 100 0 0
         ok 1
    sam> place crimp 100 120 0
         ok 2
    sam> place jug 100 240 0
         ok 3
    sam> place crimp 130 120 45
         ok 4
    ann> member ann 5d1f0c7be2a94c38861e7fa0b3d92c64
         ok
    ann> set 1,2,3 The Ladder
         ok 1
    ann> climbed 1 1
         ok
    sam> remove 2
         ok 1
         affected 1 version=2 needs=240
    ann> watch 160
         ok
         * hold 1 jug 100 0 0
         * hold 3 jug 100 240 0
         * hold 4 crimp 130 120 45
         * climb 1 too_far version=2 needs=240 author=ann editors=- holds=1,2,3 changed=2 title=The Ladder
         * synced
    ann> suggest 1
         ok 1
         substitute 1 2 2 4 crimp 130 120 45 needs=124
    ann> accept 1 2 2 4 crimp 130 120 45
         ok 3
         * climb 1 reachable version=3 needs=124 author=ann editors=- holds=1,4,3 changed=- title=The Ladder
         * synced

Sam placed four holds, and Ann set a climb on three of them and climbed it. When Sam removed its middle hold, the climb needed a span of 240 cm, which is too far for Ann's 160. The server suggested hold 4, and put it in once Ann had accepted it.

### Planning a reset
Sam now plans three changes, sees what they would do to the climb, and makes them all at once. The mark in the preview ties the commit to what was shown. From here on, only Sam's terminal is shown.

    sam> plan remove 4
         ok
    sam> plan move 3 100 300
         ok
    sam> plan place pinch 100 150 0
         ok 5
    sam> preview
         ok 5
         plan 60153e089615831d1b9763915e7ed505
         hold 3 jug 100 300 0
         hold 4 gone
         hold 5 pinch 100 150 0
         affected 1 version=4 needs=300 was=124
    sam> commit 60153e089615831d1b9763915e7ed505
         ok 1
         affected 1 version=4 needs=300

A command without `plan` still acts at once. If that cancels something that was planned, the reply says so.

    sam> plan remove 3
         ok
    sam> turn 3 5
         ok 2
         affected 1 version=5 needs=300
         unplanned hold 3 gone

## The protocol
A request is a line of UTF-8. The first has to be `staff TOKEN` or `member NAME TOKEN`. The reply is `ok …` or `err WORD`, and a listing is `ok N` followed by N lines. Pushes begin with `*`, and never come inside a reply.

Lengths are whole centimeters, with X and Y from 0 to 10,000, and an ANGLE is 0 to 359. A KIND is jug, crimp, sloper, pinch, pocket, edge or volume. HOLDS is ids with commas between them: the start, the holds allowed between in any order, and the finish.

| Who | Request | Reply |
|-|-|-|
| Staff | `enroll NAME` | The new member's token. A name belongs to one person for good, so one that was ever enrolled gets `err taken` |
| | `reissue NAME` | A new token for a member who has lost their tablet, or was revoked and has come back. It replaces any that they had |
| | `revoke NAME` | |
| | `place KIND X Y ANGLE` | The hold's id |
| | `move HOLD X Y`, `turn HOLD ANGLE`, `remove HOLD`, `restore HOLD` | A listing of the affected climbs, and then an `unplanned` line if it cancelled planned work |
| | `plan`, and then any of those five | The hold's id, for `plan place` |
| | `discard` | |
| | `preview` | A listing of the mark, the plan's holds and the climbs that use them |
| | `commit MARK` | A listing of the affected climbs |
| Members | `set HOLDS TITLE` | The climb's id. It's at version 1 |
| | `climbed CLIMB VERSION` | |
| Author and editors | `edit CLIMB VERSION HOLDS` | The version now. VERSION is the one that you were looking at |
| Author | `invite CLIMB NAME`, `uninvite CLIMB NAME` | |
| | `accept CLIMB VERSION OLD NEW KIND X Y ANGLE` | The version now. Copy the arguments from a suggestion |
| Author and staff | `retire CLIMB` | |
| Anyone | `watch SPAN [reachable]`, `unwatch` | |
| | `holds` | A listing of the wall |
| | `list SPAN [reachable] [AFTER_CLIMB]` | A listing of the next 200 climbs by id, or fewer if there are no more |
| | `chain CLIMB SPAN` | The holds of a chain with the fewest moves |
| | `suggest CLIMB` | A listing of up to three substitutes for each changed hold, best first |
| | `show CLIMB VERSION` | A listing of a heading, and then that version's holds as they were |
| | `ascents CLIMB [AFTER_VERSION AFTER_NAME]` | A listing of up to 200 ascents |

### Climbs
A climb is `reachable`, `too_far` for this span, or `broken` if its start or finish is gone. Its `needs` is the shortest span that it can be done with, and its `changed` is the holds that staff have changed since they were chosen. The author settles each of those with `accept`, or all of them with an `edit`, which may keep a moved hold or leave it out. Until then, the editors whom the author has invited can't edit the climb.

`restore` puts a removed hold back, with its own id and just as it last stood. A climb that chose it that way no longer counts it as changed, so washing holds needs nothing from the authors.

A TITLE is the rest of the line, less the white space at its ends, and is up to 100 bytes. It can't have control characters, line or paragraph separators, or characters that change the direction of text, except the marks U+200E, U+200F and U+061C. Those are kept as sent, and count toward the 100. A new title made only of white space and Unicode's default-ignorable characters gets `err bad`. That's the only test of whether it can be seen, so some other title may still look blank. Titles that are already saved stay as they are.

### Live lists
`watch` pushes every hold and climb, and then each one that changes, with `* hold ID gone` or `* climb ID gone` for one that goes. At each `* synced`, what you have is the wall as it was at one moment. A slow viewer skips to the latest. Clear your list when a new `watch` gets its `ok`.

With the word `reachable`, `list` and `watch` leave out the climbs that are `too_far` or `broken`. That's for the one request, and the other commands still work on those climbs. AFTER_CLIMB may be one of them. Such a watch still has every hold. A climb on your list is pushed as `* climb ID gone` when it goes out of reach or breaks, and is pushed again if it comes back, so there `gone` needn't mean retired. Setting, changing or retiring a climb that stays left out brings just a `* synced`.

### The plan
The gym has one plan, which all staff share and which survives crashes. `plan` in front of a command does it to the wall as planned, and nobody sees that but in a `preview`. `plan restore` goes by the real wall, so it also undoes a planned move, turn or removal. `discard` empties the plan.

In a preview, `version` and `needs` are what the climb would have, `was` is the span that it needs now, and `-` means broken. `commit` gives `err stale`, and keeps the plan, if the plan or the affected climbs have changed since that preview, even by a member's `set`. Then preview again.

A plain command that changes a hold drops all that was planned for that hold. Unless that leaves the hold just as it was planned, the listing then ends with `unplanned` and the line that `preview` had for the hold. A command that changes nothing, such as a move to where the hold is, leaves the plan alone.

### Errors
src/rejection.stet explains the words after `err`, which mean that nothing changed. There are two more: `too_long` for a line over 4,096 bytes, and `down` if the store failed. Those two, `unknown` and `denied` close the connection, and so does `busy` at sign-in. After `err down` or no reply, a write may or may not have been saved, or may still be waiting its turn. So wait a while, and look, before you repeat a `place` or a `set`. A repeat may make a duplicate, which can be removed or retired.

## Running it for a gym
Give each member of staff a random token, and keep it for the next start. STAFF_TOKENS is `name:token` pairs with commas between them, and DATA is the folder to save in.

    export STAFF_TOKENS=sam:$(od -An -N16 -tx1 /dev/urandom | tr -d ' ')
    echo "$STAFF_TOKENS"
    DATA=data tmp/main --listen 127.0.0.1:7000

Connections aren't encrypted, so use a network that you trust or a TLS proxy.

### Memory and time
The server goes by the memory that STET_MEMORY gives, as in `STET_MEMORY=1G`, or else by the container's or the machine's. Allow 1 GB for the largest wall, which has 10,000 climbs of 100 holds. That's enough with 500 viewers watching, even with `reachable`. With much less, changing a hold that every climb uses drops the connection and changes nothing.

On that wall, changing a hold that every climb uses took 1 to 7 seconds. Committing a change to every hold took 2 to 6 seconds, previewing it about 2, and a restart up to a minute. A member who uses all of their writes adds up to 30 MB a day on disk, and each retired climb keeps about 250 bytes of memory. These sizes and times are measurements and not promises.

### Connections
Members may have 512 connections between them for each GB of memory, up to half of the limit on open files (`ulimit -Hn`). One who finds no room gets `err busy` at sign-in. Half as many again, and at least eight, are kept for staff and for clients who have yet to sign in. Nobody who has signed in is cut off to make room.

### Upgrades
Take a backup before you upgrade, since an earlier build may not start on the data afterward. One from before `reissue` won't once this build has started on it. One from before `plan` won't once this build has planned or removed a hold, and one from before direction marks were allowed won't once a title has one.

The first start on data from before `reissue` reads the whole history before it listens, to find the names that are taken. That adds a few seconds for a million ascents.

## What's proved, and what's only tested
Three promises matter most, and they're proved. A climb's status is `reachable` exactly when a chain of its holds is within the viewer's span. An ascent stays with the version that was climbed. No substitute goes into a climb without its author's consent. It's also proved that a change to a hold rechecks every climb that uses it, that only staff change the wall, and that a name can't be enrolled twice.

The proofs are about the decisions that the server makes. Parsing requests, wording and sending replies, signing in, the limits on members and surviving a crash are only tested. `stet prove --thorough` checks the proofs, and `stet test --thorough --scripts` runs the tests.

### Proved
**Reach**
- A climb's status is `reachable` exactly when a chain of its holds joins its start to its finish, with every move within the span. The span that it needs is the shortest for which that's so. It's `broken` exactly when its start or its finish is gone.
- `chain` finds such a chain whenever there is one.

**Changes to the wall**
- After every change, each climb has its holds just as they are on the wall.
- When a hold is moved, turned, removed or restored, the affected climbs are exactly those that use it. Each gets one new version, and the other climbs are left alone. The hold is dropped from the plan, and the rest of the plan stays. If the hold ends up just as it was, nothing changes.
- A removed hold is remembered as it last stood, and `restore` puts it back that way. That succeeds exactly when the hold is remembered and there's room, or is on the wall already.
- A climb's `changed` holds are exactly those that aren't on the wall as they were when they were chosen.
- Only staff change the wall, the plan or the members. A command that writes is carried out in its caller's name, and is refused if their token has been revoked or replaced.

**Resets**
- `plan` and `discard` change no hold, climb, version or ascent. Only staff get a preview.
- A planned command that succeeds changes at most one hold of the planned wall.
- If a staff command other than `plan` or `discard` cancels what was planned for a hold, its reply ends with that hold's `unplanned` line.
- `commit` goes through exactly when staff send it with the mark that a preview would now give, and the server counts 5,000 holds or fewer on the planned wall.
- The wall is then as it was planned, and the plan is empty. Each climb that uses a hold of the plan has one new version, and the others are left alone.
- A commit does just what a preview showed, or nothing, if the plan hasn't changed since and the same climbs are affected, at the same versions.

**Names**
- A name that's taken is never made free. Every name that's on a token, a climb, an invitation or an ascent is taken. In data from before `reissue`, the search for such names misses none.
- Only `reissue` gives a new token for a name that has a climb (even a retired one), an invitation or an ascent.
- Nobody's token stops working except by a `revoke` or a `reissue` of their name.
- Enrolling succeeds exactly when the name isn't taken and there's room for a member. Reissuing succeeds exactly when it's taken, and its owner is a member or there's room. After either, only the new token is good for that name.

**Listings**
- A page of `list` has climbs that come after AFTER_CLIMB, by id, each as it is and with its status for the span. With `reachable`, none is `too_far` or `broken`.
- A page skips no climb, except that `reachable` skips those with no chain within the span. It has at most 200, and fewer only if there are no more.

**The pushes that are due for a live list**
- At each `* synced`, a viewer who has applied every push has each hold and climb as it then is, and no others, however far behind they fell. Each climb has the status for their own span. With `reachable`, they have every hold, and just the climbs that have a chain within that span.
- Each batch of pushes gets further through the changes that a viewer has missed, and the batch that reaches the latest ends with `* synced`.
- With `reachable`, no climb is ever pushed as `too_far` or `broken`, and a climb is pushed as `gone` only if the viewer has it.

**Versions and ascents**
- A climb's holds, title and author are those saved under its version. Its title never changes, its version never goes down, and once it's retired it never comes back.
- A version or an ascent is never changed or removed once it's saved. A member can add only their own ascents.
- `climbed` is accepted from a member exactly when that version exists and has its start and its finish, and it's filed under that version. No command files any other ascent.

**Edits and substitutes**
- Only a climb's author can choose other holds for it, or one of its editors while it has no `changed` holds. Only the author can change who the editors are.
- Holds are swapped only by an `edit` or an `accept` that names the climb and its latest version. An edit gives the climb just the holds that were listed.
- Choosing other holds, or keeping one that has changed, makes a new version, so another edit to the same version is refused.
- `accept` goes through exactly when the author sends it, for a changed hold of the latest version, with a substitute that isn't in the climb and is on the wall just as they describe it. It replaces that hold and no other.
- A changed hold is offered a substitute whenever a hold that isn't in the climb is within 75 cm of where it was.
- If nothing has changed since `suggest`, the author can accept any one suggestion, and the climb then needs the span that it showed. Accepting one makes the rest stale, even those for other holds.

### Where the proofs stop
They begin at a parsed request from a caller who has signed in, and end before the reply is worded, apart from where the `unplanned` line goes. A request that they say succeeds can still be refused if the member is writing too fast, or if the store fails.

They take the store's library on trust. They cover data that this build has saved, starting from an empty store, and not data from an earlier build or from anywhere else, apart from the search for old names.

One rule is checked at run time. Before a change is saved, the server checks that each hold and climb that it alters is marked for sending to viewers. The proof of the live lists relies on that.

### Only tested
All of the following is tested, and isn't proved.

**Requests and replies**
- Requests are parsed, titles are checked and lines are worded as described above. `holds`, `show` and `ascents` put the right lines on a page.
- For `move`, `turn`, `remove`, `restore`, `plan`, `watch`, `list`, `chain`, `suggest`, `enroll`, `reissue` and `revoke`, the proved code gets the request's own arguments, and the reply carries its answer. So `move` puts the hold that you named at the X and Y that you gave, and `revoke` acts on the name that you gave.
- `place`, `set` and `retire` do as they're asked, a valid `edit` is accepted, and `invite` and `uninvite` add and remove the person named.
- A chain has the fewest moves, and the substitutes that are offered are the best three, in order.
- The server notices each change, sends a viewer each batch of pushes in turn, and keeps the viewer's place.

**Resets**
- The mark, which is a hash, changes when the plan, the affected climbs or their versions do, and not otherwise. So a commit gets `err stale` once its preview is out of date.
- The planned wall's holds are counted correctly.
- A reply has no `unplanned` line unless it cancelled planned work.
- The plan has only the holds that would end up different, `discard` empties it, a planned id isn't given again, and no listing but a preview shows it.

**Members and connections**
- Signing in, the timeouts, the quotas, the limits on members' writes and connections, and the room that's kept for staff work as described here and in NOTES.md.
- Members' reads don't hold up the staff, or make their changes fail.
- A revoked or replaced token can no longer read or watch.
- Tokens aren't saved or logged, and no reply to others depends on one.

**Saved data**
- Confirmed writes survive a crash, and no crash leaves half of a commit.
- The names in old data are found before the first request, and its other names are left free.

### The tests
src/model.tests compares the server's replies, suggestions, previews and live lists with a plain model, on generated steps, and src/people.tests does so for names and tokens. That file, src/main.tests and src/reset.tests have races, crashes and failing disks, and src/reachable.tests has races and slow viewers. src/readme.tests plays the sessions on this page.

The scripts in test/ run the built server at its limits. Those in slow/ do so under members' load, and take minutes, so `stet test` leaves them out. Run one in an empty folder, with the server's path in PROGRAM and a free port in PORT, like this:

    stet build
    stet build slow/reachable_viewers.stet -o tmp/reachable_viewers
    (built=$PWD/tmp; cd "$(mktemp -d)" && PROGRAM=$built/main PORT=7001 "$built/reachable_viewers")
