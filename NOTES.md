# Notes

## Open questions
None.

## Rules that must always hold
1. No two trains are ever on the same track, counting every bin.
2. A train is given track only when there's an order in which every train can get home, from where
   they are, with the track that they've been granted and by the ways that they've planned. The
   screen shows such an order. So a train that has the road into the mill, or is unloading there, is
   first until she's in the shed.
3. No bin ever appears or vanishes.
4. No train is ever on a shut loop or bridge. Closing one never strands a train, or leaves a farm
   with no open way.
5. The railway never jams: every harvest is brought in, whichever loops and bridges are closed, and
   whichever farms the locos have.
6. A train makes one round trip at a time, in one piece and on joined track. She leaves the shed at
   the mill, turns round only at the farm that she set out for, and enters the shed at the mill. She
   runs over no track twice going out, or twice coming home. Until she has the road into the shed,
   she has a route that leads there.
7. Track is never refused without cause. Another driver's turn is a fair cause, but only if that
   driver has a job. Between two grants of track, a driver is passed over fewer than twice as many
   times as there are locos.
8. What a driver says is true. If she's waiting, she names a train that really is in her way, and
   never one that can't move until she has. So no drivers ever wait for each other in a ring, on any
   screen, paused or not. What she says of a loop is so, and she says that there's no job for her
   only if she has looked, and found none.

## Other rules
- An order of getting home is a queue: each train in turn runs the whole of its trip, while the ones
  after it stand still. Plans in which two trains have to shuffle back and forth aren't looked for,
  so a train may wait where a clever shunter wouldn't.
- A loop that a train is in, or needs, closes as soon as it can be spared. No train leaves the mill
  until then.
- Two plain roads between the same two `+` are a passing loop even if a road with a bridge joins them
  too. Three plain roads are three ways. A balloon with no farm on it is never used.
- Of two ways that are as long as each other, a driver always tries the same one first.
- In the shed, a driver's way is the shortest open one. Her job is chosen afresh as soon as a bridge
  is closed or opened.
- A driver never takes fewer empties to suit a way that has just been opened. She keeps off it.
- A bridge behind a driver counts against a way too. So once one that a homeward driver has crossed
  is closing or shut, she keeps the way that she has.
- A loco with a farm makes her trips to it, unless rule 5 needs her elsewhere, and keeps it next
  season. In the shed, `f` has her job chosen afresh at once, even if she had none, unless she has
  only just come in. If that leaves her with no job, she loses her place in the queue for track, but
  keeps her count of times passed over.
- When every loco has a farm, they keep to their own for as long as there's work to come there, and
  then make the trips that nobody else would. README.md says just when. A driver says that she's
  helping out even if she set off before her farm was given to her.
- A driver rests for two seconds after she comes in. Until she has looked for a job, then or as a
  season starts, she says "I'll look for a job in a moment", unless the harvest is in. One who keeps
  her farm from last season has looked before the first tick.
- A driver who's granted track to her farm and back out of it, all at once, comes back as she went
  for that far.
- Trains are always safe in the shed at the mill, which has room for them all.
- A trip goes to one farm and back. All of its empties are left on the way out, so the loco turns
  round alone. It gathers full bins at every farm on the way home, up to what it can pull.
- A train gains one bin for each character of track that it runs, so a farm that's very near the
  mill gets short trains.
- A farm is never sent more empties than it has cane for.
- A season starts with up to half of the bins already full, at the farms.
- Loops are numbered outward from the mill, by the fewest junctions and farms that come before each,
  and not by distance. So on different branches, loop 1 can be further out than loop 2.
- Closing a loop closes its longer road, and trains still run by on the other. It stays closed from
  one season to the next.
- A train keeps to the main road at a loop, unless only the longer road holds it or lets it go on.
- When several trains want track, those on the line ask before those in the shed, and then the one
  that has waited longest. Being held at the mill, for a turn or a closure, starts that wait afresh.
- A driver is passed over if she was refused track when she last asked, even if her way has only
  just cleared when the other loco starts. One who's held at the mill isn't passed over.
- Where one train stands in the loop ahead and another has been granted track right out of its other
  road, a driver names the one that's leaving. The loop ahead is the next one on her route, if the
  line is clear up to it.
- A driver mentions the first loop on her way that's closed or too short, looking only as far as the
  track is free. It may be one that she'd reach on the way home. "I'd have 14" is her load at the end
  of its main road, so she doesn't mention a loop that she'd outgrow only by running its longer road.
- "Running light" goes by the bins behind a loco, even if she's about to pick some up.
- A driver is "following" a train that's running the same way as she is over the track ahead, and is
  "expecting" any other, whichever of them is homeward.
- The list, the driver's words and the "expected" mark all show the same train.
- A driver stops saying that she's waiting as soon as her way is clear, which can be a tick before
  she moves. She says that she has the road only once she's been granted it. Until then she's "at a
  signal", or in the shed "about to ask".
- A map that's too large for the terminal scrolls to follow the selection. A railway that's too
  large to hurry runs as fast as it can.
- A drawing that can't be used is refused with the reason, and exit code 2. The picture's characters
  and each loco's initial have to be one column wide, and a count is from 1 to 4,294,967,295.
