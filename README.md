# Cane Railway in Miniature
This is a desk toy for the terminal: a model railway that runs by itself. Locos take empty bins out from a sugar mill to the farms, and gather full ones on the way home, until they're too long for some of the passing loops. A dispatcher grants track only when it can see how to get every train home, and each driver can tell you whom she's waiting for. When the harvest is in, a new season begins.

## Watching a harvest
You need Stet, and a terminal of 80 by 24. In this folder, run:

    stet build -o out/cane-railway
    out/cane-railway --seed 1

Press ↓ twice to select Perth. Just under a minute in, the screen looks like this:

```
 Sandy Creek Tramway                    Season 1, crushed 9/131  Mill □3 ■0  ×1
.............ψ     ^  ^^            .............     ~≈   ....................
ψψψψψψψψψψψψψ    ^^^^^^^^  #6 ≤5    .ψψψψψψψψψψψ     ~~           ..ψψψψψψψψψψψ
Abbott □0 ■8               ╭────╮ Bonanno □6 ■6     ~≈ Cassar □0 ■7
   ◆──────────────────┬────┴━━━T■■■■■■■──◆━━━━━━━━━━━━━━━━━━H■■     ♣  ♣  ♣
                      │                     ~~~≈~~~≈              ♣ ♣
                      │      #5 ≤10      ~~~≈ #4 ≤6                    ........
             ♣  ♣     │    ╭─────────╮  ~≈   ╭─────╮                   ........
           ♣ ♣♣       ╰────┴─────────┴───────┴─────┴──────┬──────────◆ .ψψψψψψψ
                                        ~~                │   Dhillon □0 ■8
 ▐▌                      ♣ ♣             ~~         ♣ ♣   │           ψψψ......
 ▐▌▟█▟█▟█      #1 ≤9           #2 ≤5     ≈~    #3 ≤7      │       ψψψψψ.ψψψψψψψ
 ████▀███    ╭────────╮        ╭────╮   ~~    ╭──────╮    │  Etxeberria □0 ■7
 ███ ▓───────┴□□□□□□□P┴━W■■■■■─┴────┴━N■■■■■■■■■■■■■■┴────┴────────────────◆
 The mill                               ≈~
  N Nellie     homeward                       14/14 ■■■■■■■■■■■■■■
  H Homebush   gathering at Cassar             2/12 ■■
▸ P Perth      waiting for Wattle               7/9 □□□□□□□
  T Tully      homeward                         7/7 ■■■■■■■
  W Wattle     homeward                         5/5 ■■■■■            ◂ expected
 Perth's driver: I'm expecting Wattle, homeward with 5 full bins. She has the
 track ahead.
 Order of getting home: Wattle, Nellie, Tully, Homebush, Perth.
 ↑↓ train  w waiting  f farm  ←→ loop  1-9 close  +- speed  space pause  q quit
```

A loco is shown by its initial, with empty bins (□) or full ones (■) behind it. The mill is ▓, and each farm is a ◆. The sign `#2 ≤5` says that loop 2 holds a loco and five bins, and it turns red when the selected train is too long for it.

The same seed gives the same run, and without `--seed` each run is different. To watch another railway, name its drawing, as in `out/cane-railway railways/goondi.txt`, which is a ring with bridges (═).

| Key | What it does |
|-|-|
| ↑ ↓ Tab | Selects a train, so that you hear from her driver. |
| w | Selects the next train that's waiting for another. |
| f | Gives the selected loco the next farm by letter, or none after the last. |
| 1 to 9 | Closes that loop or bridge, or opens it again. |
| ← →, then c | Selects any loop or bridge, and closes or opens it. |
| + - | Hurries time, up to 64 times, or slows it again. |
| Space | Pauses, or goes on. |
| q | Quits. |

## Drawing your own railway
A railway is a text file. This is railways/mulgrave.txt:

```
title: Little Mulgrave

                      """"""""""        """"""""""""""
      +------+              +---+       """"""""""""""
@-----+------+-------A------+---+-------------B

farm A: Abbott
farm B: Bonanno
loco Ivy: 10
loco Pip: 3
bins: 30
```

- `-` and `|` are track, and `+` is a corner or a junction. Each has room for a loco or one bin.
- `@` is the mill. A capital letter that a `-` or a `|` runs into is a farm.
- A `=` with a `-` on each side is a bridge.
- Lines may branch, and may meet again anywhere, even at the mill or a farm. Exactly two roads with no bridge, between the same two `+`, make a passing loop.
- Each `"` is a bin's worth of cane, for the nearest farm. Every farm needs some.
- Anything else is scenery: `~` ripples, `&` is a tree, and `%` is smoke while the mill is crushing.
- Each farm, loop and bridge gets a sign, so leave some blank space near it.
- A line with a colon is a setting, and all are optional. A `loco` line gives a name, and the most bins that she can pull. `bins` is how many the railway owns. Without those there are three locos and 60 bins.

If a drawing can't be used, the program says why.

## How the railway works
A loco waits in the shed at the mill until she has a **job**, which is a trip to one farm and back. She leaves empties on the way out, turns round alone, and gathers full bins at each farm on the way home.

There's a **signal** before each junction and at each farm, though signals aren't drawn. In the shed and at each signal, a driver asks the dispatcher for the track to a signal further on. Once that's granted she **has the road**: the track is hers alone, and it's drawn in her color. Her **route** is the rest of her trip, beyond that track.

The dispatcher grants track only if there would still be an **order of getting home**. That's a queue in which each train in turn could finish her trip, while the later ones stand still.

A **way** joins the mill to a farm, and uses no track twice. A loop's two roads count as one way. Where there are several ways, a driver takes the shortest on which she can be granted track.

You can close a bridge, or a loop's longer road, and it stays closed next season. It's **closing** until the trains can spare it, and none leaves the mill until it has **shut**. A way is **open** if none of its bridges is closing or shut.

A driver is **passed over** each time another loco starts a trip while she's waiting for a train. When that has happened once for each loco, she's **overdue**, and the others are held at the mill for her **turn**.

If you give a loco a farm, she makes her trips to it, in later seasons too. She helps out at another only when the harvest couldn't come in without her.

NOTES.md has the finer rules.

## What's proved
`stet prove` proves the following for any railway, whichever loops and bridges are closed, and whichever farms the locos are given. The proofs are about the railway's workings, and not the keys or the screen. They also assume that the program doesn't stop at a run-time check.

**Track and bins**
- No two trains are ever on the same track, counting every bin, and no train runs into her own bins.
- The railway always has as many bins as its drawing gives it.
- A train stays in one piece, and moves one character at a time along the drawn track. She leaves and enters the shed only at the mill.
- While she's out, she never changes the farm that she's bound for, and turns round only there. She runs over no track twice going out, or twice coming home.
- She leaves empties only at a farm on the way out, gathers only from a farm that she stands across on the way home, and unloads only at the mill. Each changes the count of bins only there.

**Getting home**
- There's always an order of getting home, with each train in it once. Those that are in the shed, or have the road into it, come first.
- A train's route joins on to her granted track, and leads to the mill, by way of her farm if she hasn't been there.
- The dispatcher refuses track just when another train holds it, or it's shut, or granting it would leave no order.
- A driver waits only if she'd be refused at each signal as far as the track is free, on each way that she may take. She looks beyond a loop by only one of its roads.
- A driver who asks with a clear road home is never refused. If every train is standing, the first in the order that's still out has such a road.

**Turns**
- A driver's count of times passed over stays below twice the number of locos.
- Each trip that starts adds one to the count of every other driver who's waiting. A driver's count is cleared when she's granted track. Otherwise, no key and no tick leaves it lower, until the next season.
- A driver in the shed with a job is held only by a closure, or for the turn of an overdue driver who has a job.

**Loops and bridges**
- Every farm always has an open way, and a closure is refused just when it would leave a farm with none.
- No train is on a loop or a bridge that's shut, or has been granted it. No other track is ever closed.
- Opening one always works, and one that's closing shuts as soon as the trains can spare it. Closing or opening one changes no other that's open or shut.

**A loco's own farm**
- A loco with a farm starts a trip to another only if every loco has a farm, and there's no bin at any of theirs.
- Giving a loco a farm moves no train or bin, and changes no other loco's farm, or the trip of any train that's out.

**What a driver says**
- A waiting driver names a train that's on her route, or has been granted some of it. Drivers never wait for each other in a ring, or for a train in the shed.
- If she says that a loop is closed, it's on her route and is shut.
- If she says "Loop 1 holds only 9 bins, and I'd have 14", that loop is on her route, it holds just 9, and she'd fit in neither of its roads. The 14 comes from the same code that loads her train.

## What's checked as it runs
As each season starts, the program checks that each farm has a way, that each route follows the track and names its loops rightly, and that no two loops or bridges share track. The proofs start from those checks.

It also stops if a bin would be taken from where there's none, if a driver who may change her way has no route on it, or if one who's refused track has no train to name.

## What's only tested
`stet test` runs the three railways and many random ones, against a model that finds its own way along the track. With `--scripts` it also plays the built program in a terminal. These are left to the tests:
- Every harvest comes in, and no run-time check stops it.
- The drawing is read rightly, and all of its farms, loops, bridges and ways are found.
- A driver may take just the ways that NOTES.md allows, and tries the shortest first.
- A train takes and leaves the right number of bins, never has more than she can pull, and draws out empties only while she stands across the mill.
- The drivers who count as waiting are those who were refused track, each has one go in each tick, and the turn goes to the one who has been overdue longest.
- A loco keeps her farm, goes there when there's work, and leaves it only as NOTES.md says.
- A train with the road into the mill is the next one home.
- A driver names the right one of the trains in her way, and the right loop. Everything else that she says is true, such as that she has the road, or has no job.
- The keys and the screen do as this page says, and a seed gives the same run each time.

## The code
| In src/ | What it does |
|-|-|
| drawing | Reads the text of a railway. |
| layout | Finds its track, farms, loops and bridges. |
| ways | Finds the ways to each farm. |
| course | Says which moves and routes the track allows. |
| train | Moves one train. |
| finishing | Searches for an order of getting home. |
| dispatcher | Grants track. Its claims hold whatever a driver asks for. |
| railway | Keeps count of the bins. |
| waiting | Says whom a waiting driver may name. |
| trip | Lays out a trip's route from signal to signal. |
| roster | Picks the trip that would move the most bins. |
| plans | Lists the ways that a driver may take. |
| draft | Works out the moves along a road. |
| driver | Asks for the nearest signal that can be granted. |
| turns | Counts who has been passed over. |
| crew | Holds what one loco's crew know. |
| harvest | Runs the ticks. Its parts in harvest/ deal with jobs, the shed, asking for track, closures, waits and the proofs of safety. |
| app | Holds the speed, the seasons and what the viewer can do. |
| selection | Says what the viewer has picked out. |
| words | Has what the drivers and the signalman say. |
| looks | Has the colors and glyphs of the trains. |
| signs | Finds room for the signs. |
| map | Paints the railway. |
| view | Lays out the screen, and reads the keys. |
| main | Reads the command line, and takes over the terminal. |
| lemmas/ | Has steps of the proofs about course, draft and driver. |

A file's tests are beside it, in a .tests file of the same name. pinned.tests has hashes of whole runs, and the tests share the helpers in desk.tests, model.tests, runs.tests, samples.tests and viewer.tests.
