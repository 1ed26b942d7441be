# Notes

## Open questions about the spec
- **What counts as an order in which all trains can finish?** Here it's a queue: each train in turn
  runs the whole of its trip, while the ones after it stand still. Plans in which two trains have to
  shuffle back and forth aren't looked for, so a train may wait where a clever shunter wouldn't.
- **What if a loop is closed while a train is in it, or needs it?** Closing it at once could strand
  a train, so the loop closes as soon as it can be spared. No train leaves the mill until then.
- **What may a drawing hold?** The spec gives no format, so README.md gives one. Lines branch from
  one mill, and join up again only as passing loops.

## Rules that must always hold
1. No two trains are ever on the same track, counting every bin.
2. A train is given track only when there's an order in which every train can get home.
3. No bin ever appears or vanishes.
4. No train is ever on a closed loop, and closing one never strands a train.
5. The railway never jams: every harvest is brought in, whichever loops are closed.
6. A waiting driver names a train that really is in the way.
