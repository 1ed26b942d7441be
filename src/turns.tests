import ./desk { Desk, down, row_of }
import ./harvest { Harvest }
import ./layout
import ./runs { JamWatch }
import ./samples { farm_called, long_loco, nellie, perth, wattle }
import ./viewer { Viewer }
import ./words

// The loco that has left the mill since `before`, a tick ago.
fn starter(before: Harvest, now: Harvest) -> TrainId? {
  for id in 0..now.crews.size {
    if before.train(id).is_home() and not now.train(id).is_home() { return id }
  }

  none
}

// A random railway with more cane, and more locos, of which one is long.
fn busy_railway(seed: u64) -> Text {
  picture = each(samples.random_railways(seed))
  "{"{"\"".repeat(20)}\n".repeat(4)}{picture}\nloco Long: 14\nloco Pip: 2\nloco Tom: 3"
}

// Counting who has been passed over

test "those who become overdue together go by the list, and behind any who were before" {
  var turns = Turns.new(4)
  turns.count_departure(0, [false, false, false, true])
  for _ in 0..3 { turns.count_departure(0, [true, true, true, true]) }
  expect turns.overdue == [3] and turns.times_passed == [0, 3, 3, 4]
  turns.reset(0)
  turns.count_departure(0, [false, true, true, false])
  expect turns.overdue == [3, 1, 2]
  turns.count_departure(3, [false, true, false, true])
  expect turns.overdue == [1, 2] and turns.times_passed == [0, 5, 4, 0]
}

// Runs to the end. For each trip, returns who started it, and whether the long loco was waiting.
fn trips_started(take state: Harvest) -> List<(TrainId, Bool)> {
  var trips = List<(TrainId, Bool)>()
  var jams = JamWatch.new(state)
  while jams.is_running(state) {
    before = copy state
    state.tick()
    id = starter(before, state) else continue
    trips.push((id, words.status(before, long_loco).contains("waiting for")))
  }

  expect state.bins_crushed == 138
  trips
}

test "five trips start while the long train waits, and the next is hers" {
  trips = trips_started(Harvest.new(layout.read(samples.long_and_short()), 1))
  hers = trips.find_where(trip => trip.0 == long_loco) else panic("she makes a trip")
  expect trips[..hers].count(trip => trip.1) == 5
}

test "the long train makes at least two trips in a season" {
  trips = trips_started(Harvest.new(layout.read(samples.long_and_short()), u64(each(1..=20))))
  expect trips.count(trip => trip.0 == long_loco) >= 2
}

// Runs a tick, and counts the trips that have started while each driver's row said that she was
// waiting, since she was last granted track.
fn tick_and_count(edit state: Harvest, edit times_passed: List<Int>) {
  before = copy state
  state.tick()
  has_started = starter(before, state) is not none
  for id, edit times in times_passed {
    if before.train(id).moves.is_empty() and state.train(id) != before.train(id) {
      times = 0
    } else if has_started and before.wait(id) is not none and state.crews[id].trip is not none {
      times += 1
    }
  }
}

test "a driver is passed over fewer than twice as many times as there are locos" (
  seed: u64,
  calm: u8?,
) {
  set_time_limit(120s)
  var state = Harvest.new(layout.read(busy_railway(seed)), seed)
  var viewer = Viewer.patient(seed, calm)
  var times_passed = List.filled(state.crews.size, 0)
  var jams = JamWatch.new(state)
  while jams.is_running(state) {
    viewer.meddle(edit state)
    tick_and_count(edit state, edit times_passed)
    expect times_passed.all(times => times < 2 * state.crews.size)
  }
}

// Holding the mill

// A loco other than Nellie, who's last, that's in the shed with a job.
fn ready_in_shed(state: Harvest) -> TrainId? {
  for id, crew in state.crews[..long_loco] {
    if state.train(id).is_home() and crew.trip is not none { return id }
  }

  none
}

// Pauses once Nellie is overdue, and selects another loco that's ready to go. Returns her name.
fn pause_in_nellies_turn(edit desk: Desk) -> Text {
  desk.run_while(
    now => now.harvest.turns.times_passed[long_loco] < 5 or ready_in_shed(now.harvest) is none
  )
  id = ready_in_shed(desk.app.harvest) else panic("she was just found")
  _ = desk.press(" " + down.repeat(id))
  words.loco_name(desk.app.harvest, id)
}

test "a driver who's held for Nellie's turn says so, and Nellie still names a train" {
  var desk = Desk.new(samples.long_and_short())
  name = pause_in_nellies_turn(edit desk)
  screen = desk.screen()
  expect screen.contains("{name}'s driver: I'm held at the mill. It's Nellie's turn.")
  expect row_of(screen, name).contains("in the shed") and not screen.contains("◂ expected")

  other = desk.app.harvest.wait(long_loco)?.other else panic("Nellie is waiting")
  expected = words.loco_name(desk.app.harvest, other)
  expect row_of(screen, "Nellie").contains("in shed, waiting for {expected}")
  while desk.app.selection != :train(long_loco) { _ = desk.press(down) }
  expect desk.screen().contains("Nellie's driver: I'm ")
  expect row_of(desk.screen(), expected).contains("◂ expected")
}

test "a closing loop holds everyone, whoever's turn it is" {
  var desk = Desk.new(samples.long_and_short())
  name = pause_in_nellies_turn(edit desk)
  _ = desk.press("123 ")
  desk.watch(1)
  closing = desk.app.harvest.sections.find(:closing) else panic("a loop is in use")
  for id, loco in desk.app.harvest.layout.drawing.locos {
    if loco.name != name and loco.name != "Nellie" { continue }
    expect words.driver_says(desk.app.harvest, id)
      == "I'm held at the mill until loop {closing + 1} has been closed."
  }
}

test "nobody is held for a loco that f leaves with no job, but she keeps her count" {
  var desk = Desk.new(samples.long_and_short().replace("A\n", "A\n|\nB\n\"\n"))

  // Farm B has little cane, so it's finished first.
  desk.run_while(now => runs.finished_farm(now.harvest) is none)
  name = pause_in_nellies_turn(edit desk)
  held = "{name}'s driver: I'm held at the mill. It's Nellie's turn."
  expect desk.screen().contains(held)
  while desk.app.harvest.crews[long_loco].trip is not none { desk.app.give_next_farm(long_loco) }
  expect not desk.screen().contains("held") and desk.app.harvest.crews[long_loco].ticks_waited == 0
  expect desk.app.harvest.turns.times_passed[long_loco] == 5

  desk.app.give_next_farm(long_loco)
  expect desk.screen().contains(held)
}

test "once Perth is overdue on the line, only a driver who was overdue by then leaves the mill" {
  var state = Harvest.new(layout.read(samples.sandy_creek), 1472), was_held_for_her = false
  bonanno = farm_called(state.layout, "Bonanno")
  for id in [nellie, wattle] { state.give_farm(id, bonanno) }
  for number in [2, 4, 5, 6] { state.toggle(number - 1) }
  var jams = JamWatch.new(state)
  while jams.is_running(state) {
    before = copy state
    state.tick()
    position = before.turns.overdue.find(perth) else continue
    if not state.turns.overdue.has(perth) { continue }
    started = starter(before, state)
    expect started is none or before.turns.overdue[..position].any(id => started == id)
    for id in 0..state.crews.size {
      if state.held_for(id) == perth and not state.train(perth).is_home() {
        was_held_for_her = true
      }
    }
  }

  expect was_held_for_her and state.bins_crushed == 131
}

// `since` has the tick at which each driver became overdue, if she is.
fn whose_turn(state: Harvest, since: [Int?]) -> TrainId? {
  var waiting = List<(Int, TrainId)>()
  for id, crew in state.crews {
    if crew.trip is not none and since[id] is some(tick) { waiting.push((tick, id)) }
  }

  waiting.min()?.1
}

fn check_who_is_held(state: Harvest, since: [Int?]) {
  turn = whose_turn(state, since)
  for id, crew in state.crews {
    said = words.driver_says(state, id)
    if turn is some(other) and other != id and state.train(id).is_home() and crew.trip is not none {
      expect words.status(state, id) == "in the shed"
      expect if state.sections.has(:closing) {
        said.starts_with("I'm held at the mill until")
      } else {
        said == "I'm held at the mill. It's {words.loco_name(state, other)}'s turn."
      }
    } else {
      expect not said.contains("'s turn")
    }
  }
}

// Compares each driver's count with what it was a tick ago.
fn check_counts(before: Harvest, now: Harvest) {
  started = starter(before, now)
  for id, times in now.turns.times_passed {
    gained = times - before.turns.times_passed[id]
    is_standing = before.train(id).moves.is_empty()
    if is_standing and now.train(id) != before.train(id) {
      expect times == 0
    } else if started is none or not is_standing or before.crews[id].ticks_busy > 0 {
      expect gained == 0
    } else if before.held_for(id) == started {
      expect gained == 0
    } else if before.wait(id) is not none and now.wait(id) is not none {
      expect gained == 1
    } else {
      // She began or stopped waiting in this very tick.
      expect gained is 0 | 1
    }
  }
}

test "the mill is held for whoever has a job and is overdue longest, and the harvest comes in" (
  seed: u64,
  calm: u8?,
) {
  set_time_limit(120s)
  var state = Harvest.new(layout.read(busy_railway(seed)), seed)
  var viewer = Viewer.patient(seed, calm)
  var since: List<Int?> = state.crews.map(_ => none)
  var jams = JamWatch.new(state)
  while jams.is_running(state) {
    counts = copy state.turns
    viewer.meddle(edit state)
    expect state.turns == counts
    check_who_is_held(state, since)

    before = copy state
    state.tick()
    check_counts(before, state)
    if starter(before, state) is some(id) and whose_turn(before, since) is some(other) {
      // She may have lost her job in this tick, or been granted track.
      expect (since[id] is some(mine)
          and since[other] is some(hers)
          and (mine, id) <= (hers, other))
        or state.crews[other].trip is none
        or not state.turns.overdue.has(other)
    }

    for id, edit tick in since {
      tick = if state.turns.times_passed[id] < state.crews.size {
        none
      } else {
        tick else state.ticks
      }
    }
  }
}
