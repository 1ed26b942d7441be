# Reviews

## 2027-01-09, at de90f16
**No bug found.**

### What was tried
- Whole harvests with `f` pressed, and loops and bridges closed and opened, at random: 40 seeds on
  each of the three railways, and several thousand scribbled ones with up to seven locos. The track,
  the bins, the order, whom each driver names and each job in the shed were checked at every tick.
  Every harvest came in, and nothing panicked.
- Without `f`, 30 seeds on each railway move every car just as they did before the key was added.
- Nellie on each farm of Sandy Creek, and Goondi on each of the ring's. Neither is starved of track:
  the longest wait was 410 ticks, or 33 seconds at ×1.
- The built program in a terminal: `f` while paused and running, closing a loop beside a train, and
  shrinking the window to 5 by 3 and back.
- Drawings that are empty, cut short, doubled, not UTF-8, in CR LF, behind a link or in a pipe, and
  names with wide characters and escape codes. Each runs, or is refused with a reason.
- Large drawings: 210 loops with 20 locos, trains of 1,000 bins, and 26 locos with 26 farms and 32
  ways to each. The last can't be hurried, as NOTES.md allows, but answers a key within a second.

### For the owner to decide
README.md or NOTES.md gives each of these, so they aren't counted as bugs.

1. **A loco can leave her farm, and doesn't say why.** On Sandy Creek with seed 1, give all five
   Abbott. Once Abbott is finished, the screen says "Nellie's driver, for Abbott: I have the road.
   I'm running light to Cassar." The ticket has no such exception, but without it the harvest would
   never come in. It's the open question in NOTES.md.
2. **"Nothing for me" can be said of a farm that has work.** For 24 ticks after she comes in, which
   is two seconds at ×1, a loco doesn't look for a job. On Sandy Creek with seed 6, give Nellie
   Abbott at the start. From tick 976 she says "Nothing for me at Abbott just now", and at tick 1000
   she sets off for the 14 full bins there. Pause in between and press `f`, and she says it of each
   other farm too, though all of them have full bins. Other words for that rest would be truer.
3. **Looking through the farms can cost a loco her turn.** On Sandy Creek with seed 1, Perth has
   waited 50 ticks in the shed at tick 1895. Pause, and press `f` six times, back to no farm. One of
   the farms had no work, so she has lost her place in the queue for track.
