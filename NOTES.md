# Notes

## Open questions
None.

## Rules that must always hold
1. No two trains are ever on the same track, counting every bin.
2. A train is given track only when there's an order in which every train can get home, from where
   they are, with the track that they've been granted and by the ways that they've planned. The
   screen shows such an order. So a train that has the road into the mill, or is unloading there, is
   first until she's in the shed.
3. No bin ever appears or vanishes.
4. No train is ever on a shut loop or bridge. Closing one never strands a train, or leaves a farm
   with no open way.
5. The railway never jams: every harvest is brought in, whichever loops and bridges are closed, and
   whichever farms the locos have.
6. A train makes one round trip at a time, in one piece and on joined track. She leaves the shed at
   the mill, turns round only at the farm that she set out for, and enters the shed at the mill. She
   runs over no track twice going out, or twice coming home. Until she has the road into the shed,
   she has a route that leads there.
7. Track is never refused without cause. Another driver's turn is a fair cause, but only if that
   driver has a job. Between two grants of track, a driver is passed over fewer than twice as many
   times as there are locos.
8. What a driver says is true. If she's waiting, she names a train that really is in her way, and
   never one that can't move until she has. So no drivers ever wait for each other in a ring, on any
   screen, paused or not. What she says of a loop is so, and she says that there's no job for her
   only if she has looked, and found none.

## Other rules
README.md gives the main rules, and explains the words that these use.

### Drawings
- A drawing that can't be used is refused with exit code 2. The picture's characters and each loco's
  initial have to be one column wide, a count is from 1 to 4,294,967,295, and a farm may have at
  most 32 ways. A byte order mark is ignored, and so is a name for a farm that isn't drawn.
- Two plain roads between the same two `+` are a passing loop even if a road with a bridge joins them
  too. Three plain roads are three ways. A balloon with no farm on it is never used. A bridge has no
  signal.
- Loops are numbered outward from the mill, by the fewest junctions and farms that come before each,
  and not by distance. So on different branches, loop 1 can be further out than loop 2. Bridges come
  after the loops, in reading order.
- A sign takes the nearest run of blanks that has room for it and one more at each end. That may be
  to the right of a narrow picture, out to 79 columns. In a crowded picture it may be far off, or
  below the picture.

### Trips and bins
- A season starts with up to half of the bins already full, at the farms. The next starts 6.4 seconds
  after the harvest is in, at any speed and not counting a pause, and has the next seed.
- The shed has room for every train. A driver rests there after she comes in, for two seconds at ×1.
- A trip's empties are shared out along the shortest open way, and a farm is never sent more than it
  has cane for. A train gains one bin for each character of track that she runs, up to what she can
  pull, so a farm that's very near the mill gets short trains.

### Asking for track
- Plans in which two trains have to shuffle back and forth aren't looked for, so a train may wait
  where a clever shunter wouldn't. The order of getting home goes by the ways that are planned.
- A train keeps to the main road at a loop, unless only the longer road holds her or lets her go on.
- When several trains want track, those on the line ask before those in the shed, and then the one
  that has waited longest. Being held at the mill, or left with no job, starts that wait afresh.

### Ways
- A way's length is in characters, by the main roads. Of two that are as long as each other, a driver
  always tries the same one first.
- In the shed, a driver's way is the shortest open one. Her job is chosen afresh as soon as a bridge
  is closed or opened.
- Going out, she plans to come back as she went. Once she has turned, she may leave her farm by any
  side, unless she was granted track into it and back out all at once.
- She may always keep the way that she has. She may change to another only if:
  - it's open, even where she has already run it, and at most twice as long as the shortest open way,
  - it begins with the track that she has run since the mill or, homeward, since her farm, and
  - going out, it passes every farm that she has empties for, and is long enough for her to draw them
    all out of the mill first. She never takes fewer to suit it.

### Closures
- A loop shuts once no train is in it or needs it, and trains still run by on its main road. A bridge
  shuts once no train is on it or plans to cross it.
- If closing a bridge would leave a farm with no open way, its key only selects it, and it says which
  farm needs it.
- A closure holds everyone at the mill, whoever's turn it is. A driver in the shed who's waiting for a
  train as a loop starts to close still says so until the next tick.

### Turns
- A driver counts as waiting, in the shed or on the line, if she was refused track when she last
  asked, even if her way has only just cleared. One who's held at the mill isn't passed over.
- Her count goes back to zero when a season starts, but not when she's left with no job.
- The turn goes to the driver who has been overdue longest, leaving out any with no job, and ties go
  by the list. It lasts until she's granted track. Trains that are out run on.

### A loco's own farm
- Every loco starts with no farm. `f` works while paused, and does nothing while a loop or a bridge
  is selected. Several locos may have the same farm, and those with none may still go to it. A loco
  with a farm still leaves empties and gathers at the farms that she passes.
- A trip that has been granted track is finished as it was planned. In the shed, `f` has her job
  chosen afresh at once, even if she had none, unless she's resting.
- If every loco has a farm, some farms may be nobody's. The locos go to those only when no train is
  out to any of their own, and:
  - their own are all finished, with no cane left and no bins, or
  - every bin is standing at a farm that's nobody's, and every train is home. Then one loco fetches
    some, and they go back to their own farms.

### What a driver says
- Until she has looked for a job, after her rest or as a season starts, she says "I'll look for a job
  in a moment", unless the harvest is in. One who keeps her farm from last season has looked before
  the first tick. If there's none, she says "No job for me just now", or "Nothing for me at Cassar
  just now" if that's her farm.
- If she's held, she says "I'm held at the mill", and for which closure or whose turn.
- She stops saying that she's waiting as soon as her way is clear, which can be a tick before she
  moves. Until she has the road, she's "at a signal", or in the shed "about to ask".
- With the road, on a way that's longer than the shortest one drawn, she adds "I'm taking the long
  way." While every loco has a farm, one who has the road outward to a farm that's nobody's ends with
  "Cassar has no loco, so I'm helping out", even if she set off before her farm was given to her.
- On the line, she names only a train that has moves still to make, or is ahead of her in the order.
  Where one train stands in the loop ahead and another has been granted track right out of its other
  road, she names the one that's leaving. The loop ahead is the next one on her route, if the line is
  clear up to it.
- She's "following" a train that's running the same way as she is over the track ahead, and is
  "expecting" any other, whichever of them is homeward. "Running light" goes by the bins behind a
  loco, even if she's about to pick some up.
- She mentions the first loop on her way that's closed or too short, looking only as far as the track
  is free. It may be one that she'd reach on the way home. "I'd have 14" is her load at the end of
  its main road, so she doesn't mention a loop that she'd outgrow only by running its longer road.

### The screen
- The list, the driver's words and the "expected" mark all show the same train.
- If the list can't show every train, it says how many it leaves out, as in `+7 more`. It keeps the
  selected train in sight and, if it has room for two, the one that she's waiting for.
- A loco with a farm has a `◆` in her row, and her words are headed "Nellie's driver, for Cassar:".
- A selected loop or bridge is marked on the track, as well as on its sign. A map that's too large
  for the terminal scrolls to follow the selection.
- While it's paused, `+` sets it going again, and `-` doesn't. A railway that's too large to hurry
  runs as fast as it can.
