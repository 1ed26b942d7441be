import random
import ./harvest { Harvest }
import ./layout { FarmId }
import ./samples
import ./train { TrainId }
import ./words

const nellie = 4

// The loco that has left the mill since `before`, a tick ago.
fn starter(before: Harvest, now: Harvest) -> TrainId? {
  for id in 0..now.crews.size {
    if before.train(id).is_home() and not now.train(id).is_home() { return id }
  }

  none
}

// Runs to the end. For each trip, returns who started it, and whether Nellie was waiting.
fn trips_started(take state: Harvest) -> List<(TrainId, Bool)> {
  var trips = List<(TrainId, Bool)>()
  while not state.is_in() {
    before = copy state
    state.tick()
    id = starter(before, state) else continue
    trips.push((id, words.status(before, nellie).contains("waiting for")))
  }

  expect state.bins_crushed == 138
  trips
}

test "five trips start while the long train waits, and the next is hers" {
  trips = trips_started(Harvest.new(layout.read(samples.long_and_short()), 1))
  hers = trips.find_where(trip => trip.0 == nellie) else panic("she makes a trip")
  expect trips[..hers].count(trip => trip.1) == 5
}

test "the long train makes at least two trips in a season" {
  trips = trips_started(Harvest.new(layout.read(samples.long_and_short()), u64(each(1..=20))))
  expect trips.count(trip => trip.0 == nellie) >= 2
}

// Runs a tick, and counts the trips that have started while each driver's row said that she was
// waiting, since she was last granted track.
fn tick_and_count(edit state: Harvest, edit times_passed: List<Int>) {
  before = copy state
  state.tick()
  has_started = starter(before, state) is not none
  for id, edit times in times_passed {
    if before.train(id).moves.is_empty() and state.train(id) != before.train(id) {
      times = 0
    } else if has_started and before.wait(id) is not none and state.crews[id].trip is not none {
      times += 1
    }
  }
}

// A random railway with more cane, and more locos, of which one is long.
fn busy_railway(seed: u64) -> Text {
  picture = each(samples.random_railways(seed))
  "{"{"\"".repeat(20)}\n".repeat(4)}{picture}\nloco Long: 14\nloco Pip: 2\nloco Tom: 3"
}

// Now and then, a loco is given a farm or none, or a loop or a bridge is closed or opened.
fn meddle(edit state: Harvest, edit rng: random.Rng, calm: u8?) {
  odds = calm else return
  if rng.below(8 * Int(odds) + 1) == 0 {
    farm = FarmId(rng.below(state.layout.farms.size))
    state.give_farm(rng.below(state.crews.size), if rng.below(5) == 0 { none } else { farm })
  }

  if not state.sections.is_empty() and rng.below(8 * Int(odds) + 1) == 0 {
    state.toggle(rng.below(state.sections.size))
  }
}

test "a driver is passed over fewer than twice as many times as there are locos" (
  seed: u64,
  calm: u8?,
) {
  var state = Harvest.new(layout.read(busy_railway(seed)), seed), rng = random.new(seed)
  var times_passed = List.filled(state.crews.size, 0)
  while not state.is_in() {
    meddle(edit state, edit rng, calm)
    tick_and_count(edit state, edit times_passed)
    expect times_passed.all(times => times < 2 * state.crews.size)
  }
}
