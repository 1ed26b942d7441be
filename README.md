# Cane Railway in Miniature
A desk toy for the terminal. Locos take empty bins (□) out to the farms and gather full ones (■) on the way home, until they're too long for some of the passing loops. A dispatcher grants track only when it can see a way to get every train home, and each driver can tell you whom they're waiting for. When the harvest is in, a new season begins.

```
 Sandy Creek Tramway                    Season 1, crushed 9/131  Mill □3 ■0  ×8
.............ψ     ^  ^^            .............     ≈~   ....................
ψψψψψψψψψψψψψ    ^^^^^^^^  #6 ≤5    ψψψψψψψψψψψψ     ~~           ..ψψψψψψψψψψψ
Abbott □0 ■8               ╭────╮ Bonanno □7 ■12    ≈~ Cassar □0 ■9
   ◆──────────────────┬────┴────┴────────T────────────────────H     ♣  ♣  ♣
                      │                     ~~≈~~~≈~              ♣ ♣
                      │      #5 ≤10      ~~≈~ #4 ≤6                    ........
             ♣  ♣     │    ╭─────────╮  ≈~   ╭─────╮                   ........
           ♣ ♣♣       ╰────┴─────────┴───────┴─────┴─────■■──────────◆ .ψψψψψψψ
                                        ~~                ■   Dhillon □0 ■8
 ▐▌                      ♣ ♣             ~~         ♣ ♣   ■           ψψψ......
 ▐▌▟█▟█▟█      #1 ≤9           #2 ≤5     ~~    #3 ≤7      ■       ψψψψψ.ψψψψψψψ
 ████▀███    ╭────────╮        ╭────╮   ~≈    ╭──────╮    ■  Etxeberria □0 ■7
 ███ ▓───────┴□□□□□□□P┴────────┴────┴W■■■■■───┴━━━N■■■■■■■■────────────────◆
 The mill                               ~~
  N Nellie     homeward                       14/14 ■■■■■■■■■■■■■■
  H Homebush   waiting for Tully               0/12
▸ P Perth      waiting for Wattle               7/9 □□□□□□□
  T Tully      turning round                    0/7
  W Wattle     homeward                         5/5 ■■■■■            ◂ expected
 Perth's driver: I'm expecting Wattle, homeward with 5 full bins. If I went on
 now, we couldn't all get home. Loop 2 holds only 5 bins, and I'd have 7.
 Order of getting home: Wattle, Nellie, Tully, Homebush, Perth.
 ↑↓ train  w waiting  ←→ loop  1-9 close/open  +- speed  space pause  q quit
```

A loco is shown by its initial, and the track that it's been granted is in its color. `#2 ≤5` is loop 2, which holds a loco and five bins. That sign turns red when the selected train is too long for it.

## Running it
    stet release -o out/cane-railway
    out/cane-railway                                  # Sandy Creek, which fits 80 by 24
    out/cane-railway --seed 1 railways/mulgrave.txt   # another drawing, and the same run each time

| Key | What it does |
|-|-|
| ↑ ↓ Tab | Select a train, and hear from its driver |
| w | Select the next train that's waiting for another |
| 1 to 9 | Close that loop, or open it again |
| ← →, then c | Select any loop, and close or open it |
| + - | Hurry time, up to 64 times, or slow it again |
| Space | Pause |
| q | Quit |

## Drawing your own
This is railways/mulgrave.txt:

```
title: Little Mulgrave

                      """"""""""        """"""""""""""
      +------+              +---+       """"""""""""""
@-----+------+-------A------+---+-------------B

farm A: Abbott
farm B: Bonanno
loco Ivy: 10
loco Pip: 3
bins: 30
```

- `-` and `|` are track, and `+` is a corner or a junction. Each has room for a loco or one bin.
- `@` is the mill. A capital letter that a `-` or a `|` runs into is a farm.
- Two plain roads between the same two `+` make a passing loop. Lines may branch, but may not meet again in any other way.
- Each `"` is a bin's worth of cane, for the nearest farm. Every farm needs some.
- Anything else is scenery: `~` ripples, `&` is a tree, and `%` is smoke while the mill is crushing.
- A line with a colon is a setting, and all are optional. A `loco` line gives its name, whose initial has to be one column wide, and the most bins that it can pull. `bins` is how many the railway owns. Without them there are three locos and 60 bins.

## What's proved
These hold for any railway, and whichever loops are closed and opened. Each is about a program that keeps running: that it never stops at one of the checks below is only tested.

**Track and bins**
- No two trains are ever on the same track, counting every bin, and no train runs into its own bins.
- The railway always has as many bins as its drawing gives it. A move changes only the siding that it names.
- A train stays in one piece, and moves one character at a time, where the drawing's rails meet. It leaves and enters the shed only at the mill. It runs away from the mill as far as its own farm, turns round there alone, and runs back, so it never doubles back anywhere else.
- It leaves empties only at a farm on the way out, gathers full bins only from a farm that it stands across on the way home, and unloads only at the mill.

**Getting home**
- At every moment, the dispatcher has an order, with each train in it once, in which each can run the rest of its route, past the places where the later ones will be standing. No grant and no closure leaves it without one.
- That route joins on to the track that the train has been granted, and leads to the mill, by way of its farm if it hasn't been there. A train has no route left only if it's in the shed or has been granted the road into it, and then it comes before every train that still has one.
- The dispatcher refuses a request if, and only if, the track is held by another train, or is closed, or there'd be no such order.
- A driver is refused only if one of those is true of each road to her next signal, and to each one after it, as far as the track is free. She looks beyond a loop by only one of its roads.
- A driver with a clear road home is never refused, though while a loop is closing, those in the shed don't ask. If all the trains are standing, the first in the order that's still out has one, so they can't all be stuck.

**Loops**
- The track that's closed is just the loops that are shut, and no train is on one or has been granted it.
- Opening a loop always works. At every moment, a loop is still closing only if a train holds it or there'd be no order without it. Closing or opening one changes no other, except that one that was closing may close.

**What a driver says**
- A waiting driver names a train that's on her route, or has been granted some of it. Unless she's in the shed, where nobody waits for her, that train either has track to run or is ahead of her in the order. So drivers never wait for each other in a ring.
- If she says "Loop 1 holds only 9 bins, and I'd have 14", that loop is on her route, its longer road has room for just a loco and 9 bins, and she'd be clear of the junction in neither road. 14 is the fewest that she'd have at the end of one, worked out by the same code as the moves that she's granted. If she blames a closed loop, it's on her route and is closed.
- Apart from "Loop 1 holds only…", these are proved of the train and the loop that she picks. Putting them into words is only tested.

### Checked at run time
- As each season starts: that each farm's route follows the track there and back and names its loops rightly, and that no two loops share a road. The proofs above start from those checks. Finding the routes and loops is only tested.
- That a bin is never taken from a siding that has none, and that a driver who's refused always has a train to name.

### Only tested
The tests run Sandy Creek and random railways, against checks that find their own way along the drawn track:
- which characters are track, and that the farms, loops, cane and settings are read rightly
- how many bins a train takes and leaves, that it never has more than it can pull, and that it draws out empties only while it stands across the mill
- that each driver gets her turn, and that every harvest comes in, whichever loops are closed
- that a train with the road into the mill is the next one home
- that a driver says "I have the road" just when she's been granted it
- that a driver who has been refused names a train until her way is clear, that it's the one leaving the loop ahead if another stands in it, and which loop she mentions
- the rest of what she says, what the screen shows, and what the keys do

## The code
| In src/ | What it has |
|-|-|
| drawing, layout | Reading the text, and finding the farms and loops in it |
| train, finishing, dispatcher, railway, waiting | Moves, the search for an order, granting track, the bins, and whom a driver may name. Their claims hold whatever a driver asks for |
| course | Which moves and routes the drawn track allows |
| trip, roster, draft, driver, harvest | Routes, choosing trips, working out moves, asking for track, and the passing of time |
| lemmas/ | Steps of the proofs about course and draft |
| words, signs, map, app, view, main | The screen and the keys |
