# Cane Railway in Miniature
A desk toy for the terminal. Locos take empty bins (□) out to the farms and gather full ones (■) on the way home, until they're too long for some of the passing loops. A dispatcher grants track only when it can see a way to get every train home, and each driver can tell you whom they're waiting for. When the harvest is in, a new season begins.

```
 Sandy Creek Tramway                    Season 1, crushed 9/131  Mill □3 ■0  ×8
.............ψ     ^  ^^            .............     ≈~   ....................
ψψψψψψψψψψψψψ    ^^^^^^^^  #6 ≤5    ψψψψψψψψψψψψ     ~~           ..ψψψψψψψψψψψ
Abbott □0 ■8               ╭────╮ Bonanno □7 ■12    ≈~ Cassar □0 ■9
   ◆──────────────────┬────┴────┴────────T────────────────────H     ♣  ♣  ♣
                      │                     ~~≈~~~≈~              ♣ ♣
                      │      #5 ≤10      ~~≈~ #4 ≤6                    ........
             ♣  ♣     │    ╭─────────╮  ≈~   ╭─────╮                   ........
           ♣ ♣♣       ╰────┴─────────┴───────┴─────┴─────■■──────────◆ .ψψψψψψψ
                                        ~~                ■   Dhillon □0 ■8
 ▐▌                      ♣ ♣             ~~         ♣ ♣   ■           ψψψ......
 ▐▌▟█▟█▟█      #1 ≤9           #2 ≤5     ~~    #3 ≤7      ■       ψψψψψ.ψψψψψψψ
 ████▀███    ╭────────╮        ╭────╮   ~≈    ╭──────╮    ■  Etxeberria □0 ■7
 ███ ▓───────┴□□□□□□□P┴────────┴────┴W■■■■■───┴━━━N■■■■■■■■────────────────◆
 The mill                               ~~
  N Nellie     homeward                       14/14 ■■■■■■■■■■■■■■
  H Homebush   waiting for Tully               0/12
▸ P Perth      waiting for Wattle               7/9 □□□□□□□
  T Tully      turning round                    0/7
  W Wattle     homeward                         5/5 ■■■■■            ◂ expected
 Perth's driver: I'm expecting Wattle, homeward with 5 full bins. If I went on
 now, we couldn't all get home. Loop 2 holds only 5 bins, and I'd have 7.
 Order of getting home: Wattle, Nellie, Tully, Homebush, Perth.
 ↑↓ train  w waiting  f farm  ←→ loop  1-9 close  +- speed  space pause  q quit
```

A loco is shown by its initial, and the track that it's been granted is in its color. `#2 ≤5` is loop 2, which holds a loco and five bins. That sign turns red when the selected train is too long for it. A selected loop or bridge is marked on the track, as well as on its sign.

If the list can't show every train, it says how many it leaves out, as in `+7 more`. It keeps the selected train in sight and, if it has room for two, the one that she's waiting for.

## Running it
    stet release -o out/cane-railway
    out/cane-railway                                  # Sandy Creek, which fits 80 by 24
    out/cane-railway railways/goondi.txt              # a ring, with bridges
    out/cane-railway --seed 1 railways/mulgrave.txt   # another drawing, and the same run each time

| Key | What it does |
|-|-|
| ↑ ↓ Tab | Select a train, and hear from its driver |
| w | Select the next train that's waiting for another |
| f | Give the selected loco the next farm, or none after the last |
| 1 to 9 | Close that loop or bridge, or open it again |
| ← →, then c | Select any loop or bridge, and close or open it |
| + - | Hurry time, up to 64 times, or slow it again |
| Space | Pause |
| q | Quit |

## Every driver gets her turn
A driver is **passed over** each time another loco starts a trip while she's waiting for a train, in the shed or on the line. Her count goes back to zero when she's granted track, or a season starts. When it reaches the number of locos, she's **overdue**.

It's then the turn of the driver who has been overdue longest, leaving out any with no job. Ties go by the list. Until she's granted track, no other train leaves the mill, though those that are out run on. A driver who's kept in the shed says "I'm held at the mill. It's Nellie's turn." A loop or a bridge that's closing holds everyone, whoever's turn it is.

## A farm of her own
Every loco starts with no farm. With a train selected, `f` gives her the first farm by letter, then each of the others, and then none again. It works while paused, and does nothing while a loop or a bridge is selected. Her words are then headed "Nellie's driver, for Cassar:", her row has a `◆`, and she keeps the farm next season.

- She makes her trips to it, and leaves trips to other farms to the other locos. If she has looked and found no job, she says "Nothing for me at Cassar just now. The billy's on."
- She still leaves empties and gathers at the farms that she passes, and chooses her way as any driver does. Other locos may still go to her farm, and several may have the same one.
- A trip that has been granted track is finished as it was planned. A job that she's still waiting in the shed to start is chosen afresh at once.

There's one exception, so that every harvest comes in. If every loco has a farm, some farms may be nobody's. The locos go to those only when no train is out to any of their own, and:
- their own are all finished, with no cane left and no bins, or
- every bin is standing at a farm that's nobody's, and every train is home. Then one loco fetches some, and they go back to their own farms.

While every loco has a farm, a driver who has the road outward to one that's nobody's ends with "Cassar has no loco, so I'm helping out."

## Ways round, and bridges
This is railways/goondi.txt, which fits 80 by 24 too:

```
 Goondi Ring                             Season 1, crushed 6/92  Mill □6 ■7  ×1
   ^^  ^                      ~~     ............                    ..........
 ^^^^^^^^^       #1 ≤9        ~~     ...........ψ       #3 ≤7        ψψψψψψψψψψ
               ╭────────╮    ~≈    Amato □0 ■10        ╭──────╮ Brennan □0 ■10
            ╭──┴────────┴────═───────────◆─────┬───────┴──────┴──────◆─────╮
    ░ ▒     │      #5 bridge ~~                │                           │
  ░ ▒       │    ♣  ♣         ~~~≈~~~≈~~~≈~~   │ #6 bridge        ♣  ♣     │
 ▐▌         │  ♣ ♣♣           ≈~         ~≈~~~ ╰───═□□□□        ♣ ♣♣       │
 ▐▌▟█▟█▟█   │                ~~     ♣        ~~≈~~~≈~  □                   │
 ████▀███   │               ≈~    ♣ ♣♣                 □                   │
 ███ ▓──────╯               ~≈                         □                   │
     ┃         #2 ≤10       ~~     Doyle □0 ■10        □  Camuglia □0 ■10  │
     ┗━━━━━M■■■■■■■■■■■┬────═────────────◆─────────────□J━┬─────┬────◆─────╯
 The mill    ╰──□□□□□□□E ~~~≈        ............         ╰─────╯  ..........ψψ
                     ≈~~~ #7 bridge  .........ψψψ         #4 ≤6    ψψψψψψψψψψψψ
  G Goondi     in the shed                     0/13
  M Mena       homeward                       11/11 ■■■■■■■■■■■
▸ J Johnstone  bound for Camuglia               9/9 □□□□□□□□□
  E Ethel      bound for Brennan                7/7 □□□□□□□
  K Kidner     in shed, waiting for Mena        0/5
 Johnstone's driver: I have the road. I'm bound for Camuglia with 9 empties.
 I'm taking the long way.
 Order of getting home: Mena, Johnstone, Ethel.
 ↑↓ train  w waiting  f farm  ←→ loop  1-9 close  +- speed  space pause  q quit
```

A **way** joins the mill to a farm, and uses no track twice. A passing loop's two roads count as one way. Its length is in characters, by the main roads. It's **open** if none of its bridges (═) is shut or closing.

A trip goes to one farm and back, and its empties are shared out along the shortest open way. Going out, a driver plans to come back as she went. Once she has turned at her farm, she may leave it by any side, and gathers at each farm that she passes.

In the shed and at each signal, she takes the shortest way on which she can be granted track. She may always keep the way that she has. She may change to another only if:
- it's open, and at most twice as long as the shortest open way to her farm,
- it begins with the track that she has run since the mill or, homeward, since her farm, and
- going out, it passes every farm that she has empties for, and is long enough for her to draw them all out of the mill first.

The order of getting home goes by the ways that the drivers have planned, and a waiting driver names a train on hers. A driver who has the road, on a way that's longer than the shortest one drawn, adds "I'm taking the long way."

Bridges are numbered after the loops, in reading order, and close as loops do. A bridge shuts as soon as no train is on it or plans to cross it, no train leaves the mill until then, and it stays shut next season. If closing it would leave a farm with no open way, its key only selects it, and it says which farm needs it.

## Drawing your own
This is railways/mulgrave.txt:

```
title: Little Mulgrave

                      """"""""""        """"""""""""""
      +------+              +---+       """"""""""""""
@-----+------+-------A------+---+-------------B

farm A: Abbott
farm B: Bonanno
loco Ivy: 10
loco Pip: 3
bins: 30
```

- `-` and `|` are track, and `+` is a corner or a junction. Each has room for a loco or one bin.
- `@` is the mill. A capital letter that a `-` or a `|` runs into is a farm.
- A `=` with a `-` on each side is a bridge. It's track, and has no signal. Any other `=` is scenery.
- Lines may branch, and may meet again anywhere, even at the mill or a farm. Exactly two plain roads between the same two `+` make a passing loop. A road with a bridge isn't plain.
- A drawing with more than 32 ways to one farm is refused.
- Each `"` is a bin's worth of cane, for the nearest farm. Every farm needs some.
- Anything else is scenery: `~` ripples, `&` is a tree, and `%` is smoke while the mill is crushing.
- Each farm, loop and bridge gets a sign, which needs a gap near what it names: a run of blanks as long as the sign, and one more at each end. It takes the nearest, which may be to the right of a narrow picture, out to 79 columns. In a crowded picture it may be far off, or below the picture.
- A line with a colon is a setting, and all are optional. A `loco` line gives its name, whose initial has to be one column wide, and the most bins that it can pull. `bins` is how many the railway owns. Without them there are three locos and 60 bins.

## What's proved
These hold for any railway, whichever loops and bridges are closed and opened, and whichever farms the locos are given. They share two gaps:
- They're about the railway's workings. That the keys reach those, and that the screen and the drivers' words report them rightly, is only tested.
- They're about a program that keeps running. That it never stops at one of the run-time checks below is only tested.

A train asks for track a signal at a time, and there's a signal before each junction and at each farm. Her **route** is the rest of her trip, beyond the track that she has been granted.

**Track and bins**
- No two trains are ever on the same track, counting every bin, and no train runs into her own bins.
- The railway always has as many bins as its drawing gives it. Leaving or taking a bin changes the count only at that farm, or at the mill.
- A train stays in one piece, and moves one character at a time, where the drawing's rails meet. She leaves and enters the shed only at the mill.
- While she's out, she never changes the farm that she's bound for. She turns round only there, with no bins behind her.
- No train runs over the same track twice going out, or twice coming home, however often she changes her way.
- She leaves empties only at a farm on the way out, gathers full bins only from a farm that she stands across on the way home, and unloads only at the mill.

**Getting home**
- The dispatcher always has an order in which the trains can get home, one at a time, while the later ones stand still. Each train is in it once. No grant and no closure leaves it without one.
- A train's route joins on to the track that she has been granted, and leads to the mill, by way of her farm if she hasn't been there.
- Trains that are in the shed, or have been granted the road into it, come first in the order.
- The dispatcher refuses track if, and only if, another train holds it, or it's closed, or granting it would leave no such order.
- A driver waits only if she'd be refused each road to her next signal, and to every later one as far as the track is free. She looks beyond a loop by only one of its roads.
- She tries that on each way that she may take, and takes the first on which she can be granted track. Which ways those are, and that the shortest comes first, is only tested.
- A driver with a clear road home is never refused, though those in the shed don't ask while a loop or a bridge is closing, or it's another driver's turn.
- The trains can't all be stuck. If they're all standing, the first in the order that's still out has a clear road home. That every harvest comes in is only tested.

**Turns**
- Between two grants of track, a driver is passed over fewer than twice as many times as there are locos. Each trip that starts is counted against every other driver who's waiting, and only a grant clears her count.
- A driver in the shed who has a job is kept from asking for track only by a closure, or for the turn of an overdue driver who has a job. That it's the one who has been overdue longest is only tested.

**Loops and bridges**
- Every farm always has an open way. A closure is refused if, and only if, it would leave a farm with none. Finding the ways is only tested.
- No train is on a loop or a bridge that's shut, or has been granted it. No other track is ever closed.
- Opening one always works. One that's closing shuts as soon as no train holds it, and they can all get home without it.
- Closing or opening one changes no other, except that one that was closing may shut. The proof covers just the others that are open or shut.

**A farm of her own**
- A loco with a farm starts a trip to another only if every loco has a farm, and there's no bin at any of their farms. The other conditions for leaving her farm are only tested. So is that she keeps it from trip to trip, and goes there when there's work.
- Giving a loco a farm moves no train or bin, and changes no other loco's farm. Every train that's out keeps her trip just as it was.

**What a driver says**
- A waiting driver names a train that's on her route, or has been granted some of it.
- Drivers never wait for each other in a ring. On the line, a driver names only a train that has moves still to make, or is ahead of her in the order. Nobody waits for a train in the shed.
- If she says "Loop 1 holds only 9 bins, and I'd have 14", that loop is on her route, and its longer road has room for just a loco and 9 bins. She'd fit in neither road, and 14 is the fewest that she'd have at the end of one. That count comes from the same code that loads her train.
- If she blames a closed loop, it's on her route and is closed.

### Checked at run time
- As each season starts: that each farm has a way, that each way's route follows the track there and back and names its loops rightly, and that no two loops or bridges share any track. The proofs above start from those checks. Finding the ways, routes, loops and bridges is only tested.
- That a bin is never taken from a farm or a mill that has none.
- That a driver who may change her way has a route on from where she stands.
- That a driver who's refused track always has a train to name.

### Only tested
The tests run Sandy Creek, the Goondi Ring and random railways, with and without rings, against checks that find their own way along the drawn track:
- which characters are track, and that the farms, loops, bridges, cane and settings are read rightly
- that all of the ways to a farm are found, with their lengths, and that more than 32 are refused
- which ways a driver may change to, that she plans to come back as she went, and that empties are shared out along the shortest open way
- how many bins a train takes and leaves, that it never has more than it can pull, and that it draws out empties only while it stands across the mill
- whose turn it is when several drivers are overdue
- that every harvest comes in, whichever loops and bridges are closed and whichever farms the locos have
- that `f` takes the farms by letter, that a job in the shed is then chosen afresh, and that a loco keeps her farm next season
- that a train with the road into the mill is the next one home
- that a driver says "I have the road" just when she's been granted it, and that there's no job only if she has looked and found none
- that a driver who has been refused names a train until her way is clear, that it's the one leaving the loop ahead if another stands in it, and which loop she mentions
- that if `f` is never pressed, and nobody is held for another's turn, railways run as they did before there was such a key
- the rest of what she says, which farm a bridge names, what the screen shows, and what the keys do

## The code
| In src/ | What it has |
|-|-|
| drawing, layout, ways | Reading the text, and finding the farms, loops, bridges and ways in it |
| train, finishing, dispatcher, railway, waiting | Moves, the search for an order, granting track, the bins, and whom a driver may name. Their claims hold whatever a driver asks for |
| course | Which moves and routes the drawn track allows |
| trip, roster, plans, draft, driver, turns, harvest | Routes, choosing trips, the ways that a driver may take, working out moves, asking for track, who has been passed over, and the passing of time |
| lemmas/ | Steps of the proofs about course and draft |
| words, signs, map, app, view, main | The screen and the keys |
