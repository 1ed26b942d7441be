# Reviews

## 2027-01-09, at de90f16
**No bug found.**

### What was tried
- Whole harvests with `f` pressed, and loops and bridges closed and opened, at random: 40 seeds on
  each of the three railways, and several thousand scribbled ones with up to seven locos. The track,
  the bins, the order, whom each driver names and each job in the shed were checked at every tick.
  Every harvest came in, and nothing panicked.
- Without `f`, 30 seeds on each railway move every car just as they did before the key was added.
- Nellie on each farm of Sandy Creek, and Goondi on each of the ring's. Neither is starved of track:
  the longest wait was 410 ticks, or 33 seconds at ×1.
- The built program in a terminal: `f` while paused and running, closing a loop beside a train, and
  shrinking the window to 5 by 3 and back.
- Drawings that are empty, cut short, doubled, not UTF-8, in CR LF, behind a link or in a pipe, and
  names with wide characters and escape codes. Each runs, or is refused with a reason.
- Large drawings: 210 loops with 20 locos, trains of 1,000 bins, and 26 locos with 26 farms and 32
  ways to each. The last can't be hurried, as NOTES.md allows, but answers a key within a second.

### For the owner to decide
README.md or NOTES.md gives each of these, so they aren't counted as bugs.

1. **A loco can leave her farm, and doesn't say why.** On Sandy Creek with seed 1, give all five
   Abbott. Once Abbott is finished, the screen says "Nellie's driver, for Abbott: I have the road.
   I'm running light to Cassar." The ticket has no such exception, but without it the harvest would
   never come in. It's the open question in NOTES.md.
2. **"Nothing for me" can be said of a farm that has work.** For 24 ticks after she comes in, which
   is two seconds at ×1, a loco doesn't look for a job. On Sandy Creek with seed 6, give Nellie
   Abbott at the start. From tick 976 she says "Nothing for me at Abbott just now", and at tick 1000
   she sets off for the 14 full bins there. Pause in between and press `f`, and she says it of each
   other farm too, though all of them have full bins. Other words for that rest would be truer.
3. **Looking through the farms can cost a loco her turn.** On Sandy Creek with seed 1, Perth has
   waited 50 ticks in the shed at tick 1895. Pause, and press `f` six times, back to no farm. One of
   the farms had no work, so she has lost her place in the queue for track.

## 2027-01-09, at f237c09
**One bug found.**

### 1. A long train can be passed over for nearly the whole season
Run this with `--seed 1`. No key is needed.

```
""""""""""""""""""""""""""""""""""""""""""""""
""""""""""""""""""""""""""""""""""""""""""""""
""""""""""""""""""""""""""""""""""""""""""""""
         +----+    +---+  +-----+
@--------+----+----+---+--+-----+------------A
loco Pip: 4
loco Tom: 4
loco Ivy: 4
loco Ada: 5
loco Nellie: 12
```

**The right answer:** Nellie has a job from the first tick, and should get the road after a few other
trips at most. README.md says that "each driver gets her turn", and lists it as tested, though I
found no test of it. Long trains getting through short loops are what SPEC.md is about.

**What it did:** her row says "in shed, waiting for" one train after another for the first 6,486 of
the season's 6,979 ticks, which is over eight and a half minutes at ×1. The other four start 64 trips
in that time. She gets out once, with 5 bins, when the cane has all but run out. On each of seeds 1 to
20 she waits over 6,100 ticks, and makes one trip.

It isn't just this drawing. On 191 of 1,500 random single lines, each with a loco of 14 and two to
four of 3 to 7, some driver waited more than half of the season at one stretch. A train on the line
can be passed over too. On Sandy Creek with seed 1472, give Nellie and Wattle Bonanno and close loops
2, 4, 5 and 6, all before the first tick. Perth stands for 2,046 ticks while eight other trips start.
With no key pressed, the longest wait on the three railways, on seeds 1 to 6, was 396 ticks.

No single refusal breaks a rule, and every harvest came in. The owner may have to weigh a driver's
turn against rules 9 and 13 in NOTES.md, by which track is never refused without cause, and each
seed runs as it did before.

### What else was tried
- Three seasons running, with and without random keys, on the three railways and on 1,501 random
  networks with up to nine locos. Farms and closures carried over, no train left the mill while
  something was closing, no driver was "following" a train that faced her nose to nose, and nothing
  jammed or panicked.
- The built program at 80 by 24, with long names, 12 and 105 locos, 12 loops, a line that runs down
  the screen, a line of 3,000 characters, and a picture with no blank space.
- Ten seasons at ×64 stay at 4 MB. Paused, it's all but idle, and it ends when its terminal is closed.
  A seed that's out of range, a folder, `-` and two drawings are each refused with a reason.

### For the owner to decide
1. **A sign can be far from what it names.** On Sandy Creek, call farm A "Abbott and Sons, Upper
   Stone". Its sign is five rows below the farm, just over the mill. In a picture with no blank space,
   every sign goes below the picture. If that's off the screen, the map doesn't show which loop is
   selected, or which number closes which.
2. **With many locos, the screen leaves some out.** Add seven to Sandy Creek. At 80 by 24 the order of
   getting home is cut short after eight names, and the train that's expected may be off the list,
   with nothing to show that the list goes on. The waiting driver still names her.
