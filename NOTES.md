# Notes

## Open questions
1. Should a driver mention a loop that she'd outgrow only by running its longer road? Today she
   doesn't. With the loop below, which holds 6, a driver who's to draw out 12 empties says only that
   they couldn't all get home, since she'd have just 6 at the end of its main road. The alternative
   is to give her load at the end of the longer road, which would raise some "I'd have 14"s too.
   ```
      +---+
      |   |
   @--+---+------------------A
   ```
2. Should "running light" go by what a loco is about to pick up? Today it goes by the bins behind her,
   so she's "running light" as she leaves the shed to draw out empties, and "running home light" as
   she turns round beside full bins. The alternative is "setting out" and "turning round".
3. Should loops on different branches be numbered by their distance from the mill? Today they go by
   how many junctions and farms come first, so loop 1 can be further out than loop 2.

## Rules that must always hold
1. No two trains are ever on the same track, counting every bin.
2. A train is given track only when there's an order in which every train can get home.
3. No bin ever appears or vanishes.
4. No train is ever on a closed loop, and closing one never strands a train.
5. The railway never jams: every harvest is brought in, whichever loops are closed.
6. A waiting driver names a train that really is in her way, and never one that can't move until she
   has. So no drivers ever wait for each other in a ring, on any screen, paused or not.
7. The order on the screen is one in which the trains really could get home, from where they are and
   with the track that they've been granted. So a train that has the road into the mill, or is
   unloading there, is first until she's in the shed.
8. A train keeps to joined track, in one piece. It turns round only at its farm, and leaves and enters
   the shed only at the mill. Until it has the road into the shed, it has a route that leads there.
9. Track is never refused without cause, and what a driver says of a loop is true.

## Other rules
- An order of getting home is a queue: each train in turn runs the whole of its trip, while the ones
  after it stand still. Plans in which two trains have to shuffle back and forth aren't looked for,
  so a train may wait where a clever shunter wouldn't.
- A loop that a train is in, or needs, closes as soon as it can be spared. No train leaves the mill
  until then.
- Lines branch from one mill, and join up again only as passing loops.
- Trains are always safe in the shed at the mill, which has room for them all.
- A trip goes to one farm and back. All of its empties are left on the way out, so the loco turns
  round alone. It gathers full bins at every farm on the way home, up to what it can pull.
- A train gains one bin for each character of track that it runs, so a farm that's very near the
  mill gets short trains.
- A farm is never sent more empties than it has cane for.
- A season starts with up to half of the bins already full, at the farms.
- Along each line, loops are numbered outward from the mill. Closing one closes its longer road, and
  trains still run by on the other. It stays closed from one season to the next.
- A train keeps to the main road at a loop, unless only the longer road holds it or lets it go on.
- When several trains want track, those on the line ask before those in the shed, and then the one
  that has waited longest.
- Where one train stands in the loop ahead and another has been granted track right out of its other
  road, a driver names the one that's leaving. The loop ahead is the next one on her route, if the
  line is clear up to it.
- A driver mentions the first loop on her way that's closed or too short, looking only as far as the
  track is free. It may be one that she'd reach on the way home. "I'd have 14" is her load at the end
  of its main road, so she doesn't mention a loop that she'd outgrow only by running its longer road.
- The list, the driver's words and the "expected" mark all show the same train.
- A driver stops saying that she's waiting as soon as her way is clear, which can be a tick before
  she moves. She says that she has the road only once she's been granted it. Until then she's "at a
  signal", or in the shed "about to ask".
- A map that's too large for the terminal scrolls to follow the selection. A railway that's too
  large to hurry runs as fast as it can.
- A drawing that can't be used is refused with the reason, and exit code 2. The picture's characters
  and each loco's initial have to be one column wide, and a count is from 1 to 4,294,967,295.
