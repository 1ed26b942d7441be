// What a driver in the shed says of why she's there. Being held for a turn is in turns.tests.
import ../desk { Desk, down, row_of }
import ../runs { JamWatch, overheard }
import ../samples
import ../viewer { Viewer }
import ../words

// Having no job

test "with no job, Nellie says there's nothing for her at Abbott, and she keeps it next season" {
  var desk = Desk.new(seed: u64(each(1..=5))), has_said_so = false
  _ = desk.press("f")
  var jams = JamWatch.new(desk.app.harvest)
  while jams.is_running(desk.app.harvest) {
    said = words.driver_says(desk.app.harvest, 0)
    crew = desk.app.harvest.crews[0]
    is_idle = crew.has_looked and crew.trip is none
    expect (said == "Nothing for me at Abbott just now. The billy's on.") == is_idle
    if is_idle { has_said_so = true }
    desk.app.beat(() => true)
  }

  expect has_said_so
  expect desk.screen().contains("Nellie's driver, for Abbott: That's the last of the cane.")
  desk.run_while(now => now.season == 1)
  desk.watch(5)
  expect desk.screen().contains("Nellie's driver, for Abbott: I have the road.")
  expect desk.app.harvest.layout.letter(desk.app.harvest.way(0).farm) == 'A'
  expect desk.app.harvest.crews[1..].all(crew => crew.farm is none)
}

test "a driver who has just come in says that she'll look for a job, whichever farm is hers" {
  var desk = Desk.new(seed: 6)
  _ = desk.press("f")
  desk.run_while(now => now.harvest.crews[0].last_move != :enter_shed)
  abbott = desk.app.harvest.crews[0].farm else panic("it's hers")
  expect desk.app.harvest.railway.farms[abbott].full == 14
  before = desk.press(" ")
  expect before.contains("Nellie's driver, for Abbott: I'll look for a job in a moment.")
  for farm in ["Bonanno", "Cassar", "Dhillon", "Etxeberria"] {
    expect desk.press("f").lines().map(line => Text(line.trim_end()))
      == before.lines().map(line => line.trim_end().replace("for Abbott:", "for {farm}:"))
  }

  expect desk.press("f").contains("Nellie's driver: I'll look for a job in a moment.")
  expect desk.press("f") == before

  _ = desk.press(" ")
  desk.run_while(now => now.harvest.train(0).is_home())
  expect desk.app.harvest.ticks == 1000 and desk.app.harvest.way(0).farm == abbott
}

// Checks what a driver says of her job against the work that there is. `looks_at` has the tick by
// which each will have looked for one.
fn Harvest.check_job_news(self, id: TrainId, looks_at: [Int]) {
  (crew, said) = (@crews[id], words.driver_says(self, id))
  if @is_in() {
    expect said == "That's the last of the cane." and crew.trip is none
  } else if @train(id).is_home() and @ticks < looks_at[id] {
    expect said == "I'll look for a job in a moment." and crew.trip is none
  } else if crew.trip is none {
    expect said.starts_with(if crew.farm is none { "No job for me" } else { "Nothing for me" })
    expect @next_trip(id) is none
  } else {
    jobless = ["last of the cane", "look for a job", "No job", "Nothing for me"]
    expect not jobless.any(news => said.contains(news))
  }
}

fn Harvest.check_all_job_news(self, looks_at: [Int]) {
  for id in 0..@crews.size { @check_job_news(id, looks_at) }
}

test "a driver says that there's no job just when she has looked, and there's none" (
  seed: u64,
  calm: u8,
) {
  var state = Harvest.new(layout.read(each(samples.random_railways(seed))), seed)
  var viewer = Viewer.new(seed, calm), jams = JamWatch.new(state)
  var looks_at = List.filled(state.crews.size, 1)
  gives_farms = each(false, true)
  state.check_all_job_news(looks_at)
  while jams.is_running(state) {
    if not gives_farms {
      if viewer.maybe_toggle(edit state) { state.check_all_job_news(looks_at) }
    } else if viewer.maybe_give_next_farm(edit state) is some(id) {
      // Once her rest is over, a new farm has her look at once. It may make work for another driver
      // too, but she won't look until the next tick.
      if state.ticks + 1 == looks_at[id] { looks_at[id] = state.ticks }
      state.check_job_news(id, looks_at)
    }

    state.tick()

    // She rests for 24 ticks after she comes in.
    for id, edit tick in looks_at {
      if not state.train(id).is_home() { tick = state.ticks + 1 + 24 }
    }

    state.check_all_job_news(looks_at)
  }

  // The viewer can still act once the harvest is in.
  _ = viewer.maybe_toggle(edit state)
  state.check_all_job_news(looks_at)
}

// Being held for a closure

test "a driver says so if the mill is holding trains for a loop to close" {
  var state = Harvest.new(layout.read(samples.one_loop()), 1)
  while not state.railway.dispatcher.trains.any(
    each => each.cars.has(state.layout.sections[0].road[0])
  ) {
    state.tick()
  }

  state.toggle(0)
  expect words.signalman_says(state, 0).starts_with("It'll close once")
  expect overheard(state)
    .any(line => line.ends_with("I'm held at the mill until loop 1 has been closed."))
}

test "a driver who's waiting in the shed as a loop starts to close is held from the next tick" {
  var desk = Desk.with_perth_entering_loop()
  screen = desk.press("1" + down + down)
  expect desk.app.harvest.sections[0] is :closing
  expect row_of(screen, "Homebush").contains("in shed, waiting for Perth")
  expect screen.contains("Homebush's driver: I'm following Perth")

  _ = desk.press(" ")
  desk.watch(1)
  expect row_of(desk.screen(), "Homebush").contains("in the shed")
  expect desk.screen()
    .contains("Homebush's driver: I'm held at the mill until loop 1 has been closed.")
}

test "a driver who was held for a closing loop still has her job once it's opened again" {
  var state = Harvest.new(layout.read(samples.one_loop()), 1)
  while not words.driver_says(state, 2).starts_with("I'm held") {
    if state.sections[0] is :closed { state.toggle(0) }
    state.tick()
    if state.sections[0] is :open { state.toggle(0) }
  }

  state.tick()
  state.toggle(0)
  expect not words.driver_says(state, 2).contains("No job")
}
