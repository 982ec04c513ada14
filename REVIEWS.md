# Reviews

## 2027-01-07, at 86bf6c0
**No bug found.** All of this was tried on the built server.

- About 200,000 random steps, with restarts, against a separately written model of the wall, plans, marks, edits, suggestions, ascents, chains, listings and live lists, with and without `reachable`. They agreed.
- Odd titles and numbers, CR LF, lines that are split, cut short or too long, strangers, and a revoked viewer.
- Races between edits, commits and enrollments, and 25 kills and shutdowns during writes. No confirmed write was lost.
- Each data file cut short, altered or deleted, a disk that takes no more, a linked folder, a second server on one folder, and old data. The server either refused to start or had all that was checked.
- The largest wall, with moves, whole resets, restarts, floods of `suggest` and up to 480 viewers. A move or a commit took under 4 seconds, and a restart under 10.

### For the owner to decide
1. **A full server shuts out the staff too.** With 1 GB of memory it takes 512 connections, which neither README.md nor NOTES.md mentions. Eleven members' tokens filled them with watches. `staff TOKEN` then got `err busy`, so nobody could sign in to revoke them. Should some be kept for staff?
2. **README.md allows too little memory for hundreds of `reachable` viewers.** On the largest wall, 480 sent `watch 15000 reachable`, and staff moved a hold that every climb uses. With `STET_MEMORY` at 1 GB, the server reset 64 of them for lack of memory. With README.md's 0.3 MB more for each, it reset 18. Nothing saved was lost. At 1 GB, 200 such viewers were fine, and so were 480 plain ones. It took about a minute for all 480 to catch up. Should it advise more?
3. **A small plain change silently cancels a planned one.** After `plan remove 2` and `turn 2 5`, the plan is empty, and the reply to `turn` doesn't say so. The next preview shows it only by a missing line. Should the reply warn?
4. **Any member can hold up a reset.** One `set` on a planned hold between `preview` and `commit` gives `err stale`. A member may do that 2,000 times a day, until they're revoked. Is that acceptable in opening hours?
5. **A mistaken ascent or an offensive title is there for good.** No command takes back a `climbed`. After staff retire `set 1,3 Rude words`, any member can still read the title with `show`. Should staff be able to hide either?
6. **A tablet can't tell a retired climb from one that's out of reach.** Under `watch 120 reachable`, both `retire 1` and moving a hold 1 cm too far push `* climb 1 gone`. The ticket didn't say what to push. Is one word enough?

These gaps behave as NOTES.md says, and the owner has already ruled on them: an `edit` takes a hold that has just moved, a repeated `set` makes a duplicate, the 21st nearest hold isn't suggested, and editors can't mend a changed climb once its author has left.
