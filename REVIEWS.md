# Reviews

## 2027-01-07, second review, at b77be56
**One bug, which shows only on the largest wall and loses nothing.** This review looked where the one below didn't, all on the built server.

- Timeouts in real time, including 30 minutes of silence and a viewer who stops reading, and the write allowance coming back.
- Pipelined requests that end in an error, half-closed and reset connections, 1,500 strangers with half a line, and 4,950 viewers.
- Every quota full at once: 50,000 members, 5,000 holds, and 10,000 climbs with 100 holds and 20 editors each. Then 200,000 ascents, read by pages before and after a restart.
- Four layouts of the largest wall, 12 staff changing it at once, and 20 memory limits from 200 to 700 MB. Each change was made whole or not at all.
- Going forward from three earlier builds and back again, after a kill and after a shutdown. It went as README.md says.

### Bug: with 1 GB, a member who only reads can make the staff's changes fail
- **Input.** Start with `STET_MEMORY=1G`. Set up 5,000 holds and 10,000 climbs of 100 holds that all use hold 1, much as `fill_wall` in test/support/gym.stet does, and commit a reset that moves every hold 1 cm. Have 100 viewers send `watch 160` and keep reading. One member opens 10 connections, half a second apart, and each sends `suggest` for a climb again as soon as it's answered. Staff send `turn 1 ANGLE` six times, each with a new angle and a second after the last one ended.
- **The right answer** is `ok 10000` each time. README.md says that 1 GB is enough for this wall, and that such a change drops the connection only "with much less". Everyone is within the limits in NOTES.md.
- **What it did.** The fourth `turn` got no reply, its connection was reset, and nothing changed. With 20 editors on each climb and 50,000 members, 5 of 8 turns failed in each of two runs, four of them in a row. On that wall it also happened with no viewers, when the member used 20 or 50 connections. The log says "task stopped: Memory". Every `suggest` was answered, and a `turn` worked again once they stopped.
- **It didn't happen** with 2 GB, with viewers but no `suggest`, or with 20 seconds between the turns.

### For the owner to decide
1. **The largest wall can be slower than NOTES.md says.** It gives 3 to 4 seconds for a move. When the climbs were long traverses, a move took 5 to 6.5 seconds and a restart 14 to 19. After 38 such changes with no pause and then a kill, the restart took 52 seconds. Should the notes allow more?
2. **A title can be invisible, while some visible ones are refused.** `set 1,2` with just a zero-width space (U+200B) gives `ok`. A Hebrew title that ends in a right-to-left mark (U+200F), as pasted text may, gives `err bad`, though NOTES.md rules out only control characters. Is that as it should be?
3. **A lost tablet can use up its owner's writes.** After 2,000 writes on the old token and a `reissue`, the new token's first `set` got `err busy`. One write comes back about every 43 seconds. Should `reissue` give the allowance back, as it does the 50 connections?

## 2027-01-07, at 86bf6c0
**No bug found.** All of this was tried on the built server.

- About 200,000 random steps, with restarts, against a separately written model of the wall, plans, marks, edits, suggestions, ascents, chains, listings and live lists, with and without `reachable`. They agreed.
- Odd titles and numbers, CR LF, lines that are split, cut short or too long, strangers, and a revoked viewer.
- Races between edits, commits and enrollments, and 25 kills and shutdowns during writes. No confirmed write was lost.
- Each data file cut short, altered or deleted, a disk that takes no more, a linked folder, a second server on one folder, and old data. The server either refused to start or had all that was checked.
- The largest wall, with moves, whole resets, restarts, floods of `suggest` and up to 480 viewers. A move or a commit took under 4 seconds, and a restart under 10.

### For the owner to decide
1. **A full server shuts out the staff too.** With 1 GB of memory it takes 512 connections, which neither README.md nor NOTES.md mentions. Eleven members' tokens filled them with watches. `staff TOKEN` then got `err busy`, so nobody could sign in to revoke them. Should some be kept for staff?
2. **README.md allows too little memory for hundreds of `reachable` viewers.** On the largest wall, 480 sent `watch 15000 reachable`, and staff moved a hold that every climb uses. With `STET_MEMORY` at 1 GB, the server reset 64 of them for lack of memory. With README.md's 0.3 MB more for each, it reset 18. Nothing saved was lost. At 1 GB, 200 such viewers were fine, and so were 480 plain ones. It took about a minute for all 480 to catch up. Should it advise more?
3. **A small plain change silently cancels a planned one.** After `plan remove 2` and `turn 2 5`, the plan is empty, and the reply to `turn` doesn't say so. The next preview shows it only by a missing line. Should the reply warn?
4. **Any member can hold up a reset.** One `set` on a planned hold between `preview` and `commit` gives `err stale`. A member may do that 2,000 times a day, until they're revoked. Is that acceptable in opening hours?
5. **A mistaken ascent or an offensive title is there for good.** No command takes back a `climbed`. After staff retire `set 1,3 Rude words`, any member can still read the title with `show`. Should staff be able to hide either?
6. **A tablet can't tell a retired climb from one that's out of reach.** Under `watch 120 reachable`, both `retire 1` and moving a hold 1 cm too far push `* climb 1 gone`. The ticket didn't say what to push. Is one word enough?

These gaps behave as NOTES.md says, and the owner has already ruled on them: an `edit` takes a hold that has just moved, a repeated `set` makes a duplicate, the 21st nearest hold isn't suggested, and editors can't mend a changed climb once its author has left.
