// Whom a driver who has been refused track says that she's waiting for.
import ../desk { Desk, down }
import ../runs { bring_in_with, sandy_creek_at }
import ../samples { homebush, nellie, perth, tully }
import ../viewer { Viewer }
import ../words

test "a driver doesn't wait for a train that has just got into the shed" {
  before = sandy_creek_at(seed: 1, ticks: 1711, crushed: 55)
  expect words.status(before, nellie) == "waiting for Perth"
  after = sandy_creek_at(seed: 1, ticks: 1712, crushed: 56)
  expect words.status(after, perth) == "in the shed" and words.status(after, nellie) == "homeward"
}

test "where one train stands in the loop ahead and one is leaving it, a driver names the leaver" {
  behind_tully = sandy_creek_at(seed: 4, ticks: 1816, crushed: 69)
  expect words.status(behind_tully, homebush) == "waiting for Tully"
  expect words.driver_says(behind_tully, homebush).starts_with("I'm following Tully")
  expect words.status(behind_tully, perth) == "waiting for Homebush"

  behind_wattle = sandy_creek_at(seed: 1, ticks: 779, crushed: 9)
  expect words.status(behind_wattle, nellie) == "waiting for Wattle"
  expect words.status(behind_wattle, perth) == "waiting for Nellie"
}

test "she names the leaver even if the standing train isn't waiting for her" {
  var state = sandy_creek_at(seed: 1, ticks: 1986, crushed: 87)
  expect words.status(state, homebush) == "waiting for Tully"
  expect words.status(state, nellie) == "waiting for Tully"
  for _ in 0..2 { state.tick() }
  expect state.train(homebush).berth[0] == state.layout.sections[0].road.last()
}

test "she names the leaver from further back too, if the line is clear up to the loop" {
  var state = sandy_creek_at(seed: 1, ticks: 143, crushed: 0)
  expect words.status(state, tully) == "in shed, waiting for Wattle"
  for _ in 0..20 { state.tick() }
  expect not state.train(tully).is_home()
}

test "of two trains in a loop further on, a driver names the one that can go before her" {
  state = sandy_creek_at(seed: 4, ticks: 2836, crushed: 122)
  expect words.status(state, homebush) == "waiting for Wattle"
  expect words.status(state, perth) == "waiting for Homebush"
}

test "the list, the driver and the mark agree on the train that's leaving the loop" {
  var desk = Desk.new(seed: 4)
  while desk.app.harvest.bins_crushed < 69 { desk.app.beat(() => true) }
  screen = desk.press(" " + down)
  expect screen.contains("Homebush   waiting for Tully")
  expect screen.contains("Perth      waiting for Homebush")
  expect screen.contains("Homebush's driver: I'm following Tully")
  expect screen.contains("Order of getting home: Tully, Homebush")
  marked = screen.lines().filter(line => line.contains("◂ expected"))
  expect marked.map(line => line.contains("T Tully")) == [true]
}

// Runs to the end, and checks the excuses after every tick, and after each loop is closed or
// opened.
fn Harvest.hear_out(edit self, seed: u64, calm: u8?) {
  var viewer = Viewer.new(seed, calm)
  bring_in_with(edit self, (edit now) => {
    now.check_excuses()
    if viewer.maybe_toggle(edit now) { now.check_excuses() }
  })
}

test "a driver who waits names a train that's in the way" (seed: u64, calm: u8?) {
  var state = Harvest.new(layout.read(each(samples.random_railways(seed))), seed)
  state.hear_out(seed, calm)
}

test "a driver who waits on Sandy Creek names a train that's in the way" {
  var state = Harvest.new(layout.read(samples.sandy_creek), 4)
  state.hear_out(4, each(none, 40))
}

test "a driver who waits on the Goondi Ring names a train that's in the way" {
  var state = Harvest.new(layout.read(samples.goondi), 4)
  state.hear_out(4, each(none, 40))
}
