// Closing and opening loops and bridges.
import ../desk { Desk, down, left, right, up }
import ../runs { bring_in, bring_in_with }
import ../samples
import ../viewer { Viewer }

test "a loop is closed and opened by its number, or by selecting it" {
  var desk = Desk.new()
  expect desk.press("2").contains("#2 shut") and desk.screen().contains("Loop 2: It's closed.")
  expect desk.press(right + "c").contains("#3 shut")
  expect desk.press(left + "c").contains("Loop 2: It's open, and holds a loco and 5 bins.")
  _ = desk.press("9" + down + "c")
  expect desk.app.harvest.sections == [:open, :open, :closed, :open, :open, :open]
}

test "the tenth loop has no number key, but can be selected and closed" {
  var desk = Desk.new("  {"+-+ ".repeat(10)} \"\"\n@-{"+-".repeat(20)}A")
  before = desk.screen()
  expect desk.press("0") == before
  expect desk.press(left).contains("Loop 10:")
  expect desk.press("c").contains("#10 shut")
  expect desk.app.harvest.sections == List.filled(9, layout.SectionState.open) + [:closed]
}

test "no train leaves the mill while a loop is closing" {
  var state = Harvest.new(layout.read(samples.sandy_creek), 1)
  while not state.sections.has(:closing) {
    state.tick()
    state.toggle(0)
    if state.sections[0] is :closed { state.toggle(0) }
  }

  at_home = state.railway.dispatcher.trains.count(each => each.is_home())
  expect at_home > 0
  while state.sections[0] is :closing {
    expect state.railway.dispatcher.trains.count(each => each.is_home()) >= at_home
    state.tick()
  }
}

test "a loop that's closing shuts behind the train that leaves it, before another can have it" {
  var state = Harvest.new(layout.read(samples.sandy_creek), 18)
  for _ in 0..2960 { state.tick() }
  state.toggle(4)
  road = copy state.layout.sections[4].road
  inside = state.railway.dispatcher.trains.find_where(each => road.any(cell => each.holds(cell)))
    else panic("a train is in the loop")

  // Another train comes up to the loop in the very tick that this one clears it.
  while road.any(cell => state.train(inside).holds(cell)) { state.tick() }
  expect road.all(cell => state.railway.dispatcher.holder(cell, inside) is none)
  expect state.sections[4] is :closed
}

test "a bridge shuts behind the train that planned to cross it, and till then the mill is held" {
  var desk = Desk.new(samples.ring(["Ivy", "Pip"]))
  desk.watch(3)
  expect desk.screen().contains("Ivy's driver: I have the road. I'm running light to Farm B.")
  expect desk.press("1").contains("Bridge 1: It'll close once no train is on it or plans to cross")
  _ = desk.press(up)

  bridge = desk.app.harvest.layout.sections[0].road[0]
  var crossings = 0, was_on_it = false
  while crossings < 2 {
    expect desk.app.harvest.sections[0] is :closing and desk.app.harvest.train(1).is_home()
    expect desk.screen()
      .contains("Pip's driver: I'm held at the mill until bridge 1 has been closed.")
    desk.watch(1)
    is_on_it = desk.app.harvest.train(0).cars.has(bridge)
    if was_on_it and not is_on_it { crossings += 1 }
    was_on_it = is_on_it
  }

  expect desk.screen().contains("#1 shut")
  while desk.app.harvest.train(1).is_home() { desk.watch(1) }
}

test "the last way to a farm has to stay open" {
  var desk = Desk.new(samples.ring(["Ivy"]))
  is_in_use = each(false, true)
  while is_in_use and desk.app.harvest.crews[0].trip?.way != WayId { farm: 2 } { desk.watch(1) }
  expect desk.press("12")
    .contains("Bridge 2: It has to stay open. It's the only way left to Farm B.")
  expect desk.app.harvest.sections == [if is_in_use { :closing } else { :closed }, :open]

  // What it says follows the other bridge.
  expect desk.press("1" + right).contains("Bridge 2: It's open")
  expect desk.press("c").contains("#2 shut")
  expect desk.press("1")
    .contains("Bridge 1: It has to stay open. It's the only way left to Farm B.")
  expect desk.app.harvest.sections == [:open, :closed]
}

test "a bridge is numbered after a loop that's further out, and may never be closed" {
  var desk = Desk.new("           +----+    \"\"\"\"\"\"\n@---=------+----+------A\n   ===")
  expect desk.screen().contains(each("#1 ≤5", "#2 bridge", "==="))
  for _ in 0..3 {
    screen = desk.press("2")
    expect screen.contains("Bridge 2: It has to stay open. It's the only way left to Farm A.")
    expect desk.app.harvest.sections == [:open, :open]
    desk.watch(20)
  }

  expect not desk.app.harvest.train(0).is_home()
}

fn Harvest.has_train_in_loop(self) -> Bool {
  @layout.sections.any(
    each => @railway.dispatcher.trains.any(train => train.cars.has(each.road[0]))
  )
}

test "with every loop closed in the thick of it, they all close, and the harvest takes longer" {
  var usual = Harvest.new(layout.read(samples.sandy_creek), 1)
  for _ in 0..each(300, 600, 900) { usual.tick() }
  while not usual.has_train_in_loop() { usual.tick() }
  var hindered = copy usual
  for id in 0..hindered.sections.size { hindered.toggle(id) }
  expect hindered.sections.has(:closing)

  bring_in(edit usual)
  bring_in(edit hindered)
  expect hindered.sections.all(state => state is :closed) and hindered.ticks > usual.ticks
}

test "every harvest comes in, however often loops are closed and opened" (seed: u64, calm: u8) {
  var state = Harvest.new(layout.read(each(samples.random_railways(seed))), seed)
  var viewer = Viewer.new(seed, calm)
  bring_in_with(edit state, (edit now) => { _ = viewer.maybe_toggle(edit now) })
}
