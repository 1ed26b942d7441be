import ./harvest { Harvest }
import ./layout
import ./samples
import ./train { TrainId }
import ./words

const nellie = 4

// The loco that has left the mill since `before`, a tick ago.
fn starter(before: Harvest, now: Harvest) -> TrainId? {
  for id in 0..now.crews.size {
    if before.train(id).is_home() and not now.train(id).is_home() { return id }
  }

  none
}

// Runs to the end. For each trip, returns who started it, and whether Nellie was waiting.
fn trips_started(take state: Harvest) -> List<(TrainId, Bool)> {
  var trips = List<(TrainId, Bool)>()
  while not state.is_in() {
    before = copy state
    state.tick()
    id = starter(before, state) else continue
    trips.push((id, words.status(before, nellie).contains("waiting for")))
  }

  expect state.bins_crushed == 138
  trips
}

test "five trips start while the long train waits, and the next is hers" {
  trips = trips_started(Harvest.new(layout.read(samples.long_and_short()), 1))
  hers = trips.find_where(trip => trip.0 == nellie) else panic("she makes a trip")
  expect trips[..hers].count(trip => trip.1) == 5
}

test "the long train makes at least two trips in a season" {
  trips = trips_started(Harvest.new(layout.read(samples.long_and_short()), u64(each(1..=20))))
  expect trips.count(trip => trip.0 == nellie) >= 2
}
