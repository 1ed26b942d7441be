// Hashes of whole runs. Only a change that's meant to move the trains differently, or to have their
// drivers say something else, should change these numbers.
import fnv
import ./harvest { Harvest }
import ./layout
import ./runs { JamWatch }
import ./samples
import ./words

// Adds what's observed after each tick of a harvest to the hash. Every so many ticks, the next loop
// or bridge is closed or opened.
fn hash_run(
  edit hash: u32,
  picture: Str,
  seed: u64,
  ticks_per_toggle: Int?,
  observe: fn(Harvest) -> Text,
) {
  var state = Harvest.new(layout.read(picture), seed), jams = JamWatch.new(state)
  while jams.is_running(state) {
    state.tick()
    if ticks_per_toggle is some(period)
        and state.ticks % period == 0
        and not state.sections.is_empty() {
      state.toggle(state.ticks / period % state.sections.size)
    }

    hash = fnv.hash_32(observe(state), hash)
  }
}

fn cars(state: Harvest) -> Text { "{state.railway.dispatcher.trains.map(each => each.cars)}" }

fn cars_and_words(state: Harvest) -> Text {
  var text = ""
  for id, each in state.railway.dispatcher.trains {
    text.add("{each.cars} {words.driver_says(state, id)} {words.way_home(state)}")
  }

  text
}

test "with no key pressed, nobody is held on the three railways, and every car moves as pinned" {
  (picture, expected) = each(
    (samples.sandy_creek, 3872220728),
    (samples.goondi, 1885711067),
    (samples.mulgrave, 3873291945),
  )
  var hash: u32 = 0
  for seed in 1..=6 {
    hash_run(edit hash, picture, u64(seed), none, state => {
      for id in 0..state.crews.size { expect state.held_for(id) is none }
      cars(state)
    })
  }

  expect hash == expected
}

test "with loops closed and opened, every car on Sandy Creek moves as pinned" {
  (seed, expected) = each((1, 4030781585), (4, 1092618692))
  var hash: u32 = 0
  hash_run(edit hash, samples.sandy_creek, u64(seed), 300, cars)
  expect hash == expected
}

test "railways whose lines meet only in passing loops run, and are explained, as pinned" {
  var hash: u32 = 0
  hash_run(edit hash, samples.sandy_creek, 7, 70, cars_and_words)
  for seed in 0..40 {
    hash_run(edit hash, samples.random_railway(u64(seed)), u64(seed), 70, cars_and_words)
  }

  expect hash == 1785641036
}

test "railways with rings and bridges run, and are explained, as pinned" {
  var hash: u32 = 0
  hash_run(edit hash, samples.goondi, 7, 70, cars_and_words)
  for seed in 0..40 {
    hash_run(edit hash, samples.random_network(u64(seed)), u64(seed), 70, cars_and_words)
  }

  expect hash == 1420720687
}
