import ./desk { Desk }
import ./runs { JamWatch }
import ./samples
import ./view

// Time

test "the railway runs by itself" {
  var desk = Desk.new()
  desk.watch(10)
  expect desk.app.harvest.ticks == 10 and desk.screen().contains("drawing out empties")
}

test "time can be hurried, slowed and stopped" {
  var desk = Desk.new()
  expect desk.press("+=").contains("×4")
  desk.watch(3)
  expect desk.app.harvest.ticks == 12 and desk.press(" ").contains("paused")
  desk.watch(3)
  expect desk.app.harvest.ticks == 12
  expect desk.press("+".repeat(9)).contains("×64") and desk.press("-".repeat(9)).contains("×1")
}

test "while it's paused, - slows it and leaves it paused, but + starts it again" {
  var desk = Desk.new()
  expect desk.press("+++").contains("×8")
  desk.watch(5)
  paused = desk.press(" ")
  expect paused.lines()[0].contains("paused") and desk.press("-") == paused
  desk.watch(5)
  expect desk.screen() == paused and desk.app.harvest.ticks == 40

  expect desk.press(" ").contains("×4")
  desk.watch(1)
  expect desk.app.harvest.ticks == 44

  expect desk.press(" ").contains("paused") and desk.press("+").contains("×8")
  desk.watch(1)
  expect desk.app.harvest.ticks == 52
}

test "a beat that runs out of time is cut short, but still moves the trains" {
  var desk = Desk.new()
  _ = desk.press("+++")
  desk.app.beat(() => false)
  expect desk.app.harvest.ticks == 1
}

// Seasons

test "a new season follows the harvest" {
  var desk = Desk.new("@---A\"\"")
  var jams = JamWatch.new(desk.app.harvest)
  while jams.is_running(desk.app.harvest) { desk.watch(1) }
  expect desk.screen().contains("Season 1, the harvest is in!")
  desk.watch(80)
  expect desk.screen().contains("Season 2, crushed 0/2")
}

test "season 2 starts 6.4 seconds after the harvest is in, at any speed, not counting a pause" {
  var desk = Desk.new("@---A\"\"")
  _ = desk.press(each("++", "++++++"))
  var jams = JamWatch.new(desk.app.harvest)
  while jams.is_running(desk.app.harvest) { desk.watch(1) }
  desk.watch(40)
  _ = desk.press(" ")
  desk.watch(each(0, 200))
  _ = desk.press(" ")
  desk.watch(39)
  expect desk.screen().contains("Season 1, the harvest is in!")
  desk.watch(1)
  expect desk.screen().contains("Season 2, crushed 0/2") and view.beat * 80 == 6.4s
}

test "the next season runs as the next seed's first does, and the last seed is followed by 0" {
  (seed, next_seed) = each((u64(1), u64(2)), (u64.max_value(), u64(0)))
  var later = Desk.new(seed: seed), first = Desk.new(seed: next_seed)
  later.run_while(now => now.season == 1)
  var jams = JamWatch.new(first.app.harvest)
  while jams.is_running(first.app.harvest) {
    first.app.beat(() => true)
    later.app.beat(() => true)
    (second, usual) = (later.app.harvest, first.app.harvest)
    expect second.railway == usual.railway and second.crews == usual.crews
  }

  expect later.screen() == first.screen().replace("Season 1", "Season 2")
}

test "a loop stays closed from one season to the next" {
  var desk = Desk.new("  +-+\n@-+-+-A\"")
  _ = desk.press("1++++++")
  while desk.app.season == 1 { desk.watch(1) }
  expect desk.screen().contains("#1 shut")
}

test "a bridge stays shut from one season to the next" {
  var desk = Desk.new(samples.ring(["Ivy"]))
  expect desk.screen().contains("#1 bridge") and desk.screen().contains("#2 bridge")
  expect desk.press("1++++++").contains("#1 shut")
  expect desk.screen().contains("Bridge 1: It's closed.")
  while desk.app.season == 1 { desk.watch(1) }
  expect desk.screen().contains("#1 shut") and desk.screen().contains("#2 bridge")
}
