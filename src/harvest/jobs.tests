// Which trips a loco makes once she has a farm of her own, and when her job is chosen afresh.
import ../desk { Desk, down, left, right, row_of }
import ../model
import ../runs { JamWatch, bring_in, bring_in_with, patience }
import ../samples { farm_called, nellie, perth, wattle }
import ../viewer { Viewer }
import ../words

// Giving a loco a farm

test "f goes through the farms by letter and back to none, which leaves the run as it was" {
  var desk = Desk.new()
  desk.watch(each(10, 300, 700))
  expect not desk.app.harvest.train(0).is_home()
  before = desk.press(" ")
  var usual = copy desk.app.harvest
  for farm in ["Abbott", "Bonanno", "Cassar", "Dhillon", "Etxeberria"] {
    screen = desk.press("f")
    expect screen.contains(" Nellie's driver, for {farm}: I")
    expect row_of(screen, "Nellie").contains("◆ {words.status(desk.app.harvest, 0)}")
    expect not ["Homebush", "Perth", "Tully", "Wattle"].any(
      name => row_of(screen, name).contains("◆")
    )
  }

  expect desk.press("f") == before and before.contains(" Nellie's driver: I")
  expect not row_of(before, "Nellie").contains("◆")
  _ = desk.press(" ")
  var jams = JamWatch.new(usual)
  while jams.is_running(usual) {
    usual.tick()
    desk.app.beat(() => true)
    expect desk.app.harvest.railway.dispatcher.trains == usual.railway.dispatcher.trains
  }

  expect desk.app.harvest.is_in()
}

test "f does nothing while a loop or a bridge is selected" {
  (picture, keys, name) =
    each((samples.sandy_creek, right, "Loop 1:"), (samples.goondi, left, "Bridge 7:"))
  var desk = Desk.new(picture)
  before = desk.press(keys)
  expect before.contains(name) and desk.press("f") == before
  expect desk.app.harvest.crews.all(crew => crew.farm is none)
}

// Keeping to it

// Runs to the end, and returns the letter of each trip that each loco starts.
fn Harvest.log_trips(edit self, each_tick: fn(Harvest)) -> List<Text> {
  var logs = List.filled(@crews.size, Text(""))
  var was_out = @railway.dispatcher.trains.map(each => not each.is_home())
  bring_in_with(edit self, (edit now) => {
    each_tick(now)
    for id, edit log in logs {
      heading = now.heading(id)
      if not was_out[id] and heading is some((letter, _)) { log.push_char(letter) }
      was_out[id] = heading is not none
    }
  })

  logs
}

fn is_all(log: Str, letter: Char) -> Bool {
  not log.is_empty() and log.count("{letter}") == log.size
}

test "Nellie makes every trip to Abbott once it's hers" {
  var state = Harvest.new(layout.read(samples.sandy_creek), u64(each(1..=5)))
  state.give_farm(nellie, farm_called(state.layout, "Abbott"))
  expect is_all(state.log_trips(_ => {})[nellie], 'A')
}

fn Harvest.taking_empties_to(self, farm: FarmId) -> TrainId? {
  for id, crew in @crews {
    theirs = crew.trip else continue
    if not @train(id).is_home() and theirs.way.farm == farm and not theirs.deliveries.is_empty() {
      return id
    }
  }

  none
}

test "a loco that's bound for Cassar when she's given Abbott finishes that trip first" {
  var state = Harvest.new(layout.read(samples.sandy_creek), 1), bins_left = 0, has_turned = false
  cassar = farm_called(state.layout, "Cassar")
  while state.taking_empties_to(cassar) is none { state.tick() }
  id = state.taking_empties_to(cassar) else panic("she was just found")
  planned = copy (state.crews[id].trip else panic("she's out"))
  state.give_farm(id, farm_called(state.layout, "Abbott"))
  expect state.crews[id].trip == planned
  while not state.train(id).is_home() {
    expect state.way(id).farm == cassar
    next = if state.crews[id].ticks_busy == 0 { state.train(id).moves.first() } else { none }
    if next is some(:uncouple(:farm(_))) { bins_left += 1 }
    if next == :turn_round {
      has_turned = state.train(id).cars == [state.layout.farms[cassar].cell]
    }

    state.tick()
  }

  expect has_turned and bins_left == planned.deliveries.sum(delivery => delivery.bins)
  expect is_all(state.log_trips(_ => {})[id], 'A')
}

test "Ivy goes only to Bonanno, and gathers at Abbott on her way home, while Pip goes to either" {
  (ivy, pip) = (0, 1)
  var has_gathered = false, pips_trips = ""
  for seed in 1..=5 {
    var state = Harvest.new(layout.read(samples.mulgrave), u64(seed))
    state.give_farm(ivy, farm_called(state.layout, "Bonanno"))
    logs = state.log_trips(now => {
      if words.status(now, ivy) == "gathering at Abbott" { has_gathered = true }
    })

    expect is_all(logs[ivy], 'B')
    pips_trips.add(logs[pip])
  }

  expect has_gathered and pips_trips.has('A') and pips_trips.has('B')
}

test "with bridge 7 shut, Goondi takes the long way to Doyle, over bridge 5" {
  var state = Harvest.new(layout.read(samples.goondi), u64(each(1..=3)))
  state.give_farm(0, farm_called(state.layout, "Doyle"))
  state.toggle(6)
  expect state.sections[6] is :closed
  bridge = state.layout.sections[4].road[0]
  logs = state.log_trips(now => {
    if now.train(0).has_the_road() {
      expect now.layout.way(now.way(0)).mileposts.has(bridge)
      expect words.driver_says(now, 0).ends_with("I'm taking the long way.")
    }
  })

  expect is_all(logs[0], 'D')
}

test "whichever farms the locos are given, they keep to them, and the harvest comes in" (
  seed: u64,
  calm: u8,
) {
  var state = Harvest.new(layout.read(each(samples.random_railways(seed))), seed)
  var viewer = Viewer.patient(seed, calm), bound_for: List<FarmId?> = state.crews.map(_ => none)
  viewer.give_every_loco_a_farm(edit state)
  bring_in_with(edit state, (edit now) => {
    for id, edit farm in bound_for {
      if now.train(id).is_home() {
        farm = none
        continue
      }

      if farm is none { model.check_job(now, id) } else { expect farm == now.way(id).farm }
      farm = now.way(id).farm
    }

    viewer.meddle(edit now)
    now.check_excuses()
    for id in 0..now.crews.size {
      if now.train(id).is_home() { model.check_job(now, id) }
    }
  })
}

// Leaving it for a farm that's nobody's

test "the harvest comes in though every loco has Abbott, and Abbott's is fetched first" {
  var state = Harvest.new(layout.read(samples.sandy_creek), u64(each(1..=2)))
  abbott = farm_called(state.layout, "Abbott")
  for id in 0..state.crews.size { state.give_farm(id, abbott) }
  _ = state.log_trips(now => if now.crews.any(crew => crew.has_trip_to_another_farm()) {
    expect now.fields[abbott].cut == now.layout.farms[abbott].field.size
    expect now.railway.farms[abbott].total() == 0
  })
}

test "no loco leaves her farm while every farm has a loco" {
  var state = Harvest.new(layout.read(samples.mulgrave), u64(each(1..=5)))
  state.give_farm(0, farm_called(state.layout, "Abbott"))
  state.give_farm(1, farm_called(state.layout, "Bonanno"))
  logs = state.log_trips(_ => {})
  expect is_all(logs[0], 'A') and is_all(logs[1], 'B')
}

test "no loco leaves her farm for bins that another will gather on her way home" {
  picture = "  ''       ''''''\n@---A---------B\nloco Ivy: 9\nloco Pip: 9"
  var state = Harvest.new(layout.read(samples.with_cane(picture)), u64(each(1..=5)))
  far = farm_called(state.layout, "Farm B")
  for id in 0..2 { state.give_farm(id, far) }
  expect is_all(state.log_trips(_ => {}).join(""), 'B')
}

test "a loco fetches the only bin from a farm that's nobody's, and goes back to her own" {
  picture = "''''''''''''A---@---B'''\nloco Ivy: 1\nbins: 1"
  var state = Harvest.new(layout.read(samples.with_cane(picture)), 1)
  (a, b) = (farm_called(state.layout, "Farm A"), farm_called(state.layout, "Farm B"))
  state.give_farm(0, a)

  // Sooner or later she comes home before it has been filled.
  while state.railway.farms[a].total() == 0 or not state.train(0).is_home() { state.tick() }
  sent = state.fields[a].sent
  expect sent < 12
  state.give_farm(0, b)
  while state.fields[b].cut < 3 {
    state.tick()
    expect state.fields[a].sent == sent and state.ticks < patience
  }

  bring_in(edit state)
}

// Choosing a job afresh

test "a loco in the shed has a job at once if there's one at her new farm" {
  var desk = Desk.new()
  expect desk.press(" ").contains("Nellie's driver: I'll look for a job in a moment.")
  expect desk.press("f").contains("for Abbott: I'm about to ask for the road to Abbott.")
  expect desk.press("f").contains("for Bonanno: I'm about to ask for the road to Bonanno.")
}

test "a loco that's waiting in the shed loses her job at once if there's nothing at her new farm" {
  var desk = Desk.new(seed: 1)
  desk.run_while(
    now => runs.finished_farm(now.harvest) is none
      or not words.status(now.harvest, perth).starts_with("in shed, waiting for")
  )
  farm = runs.finished_farm(desk.app.harvest) else panic("it was just found")
  var screen = desk.press(" " + down + down)
  expect row_of(screen, "Perth").contains("in shed, waiting for") and screen.contains("◂ expected")
  while not screen.contains("for {farm}:") { screen = desk.press("f") }

  expect row_of(screen, "Perth").contains("in the shed") and not screen.contains("◂ expected")
  expect screen.words()
    .list()
    .join(" ")
    .contains("Perth's driver, for {farm}: Nothing for me at {farm} just now. The billy's on.")
}

test "a loco in the shed gives up a job at nobody's farm as soon as another loco may go there" {
  var state = Harvest.new(layout.read(samples.sandy_creek), 1)
  abbott = farm_called(state.layout, "Abbott")
  for id in 0..state.crews.size { state.give_farm(id, abbott) }
  while state.wait(wattle) is none or not state.crews[wattle].has_trip_to_another_farm() {
    state.tick()
  }

  expect state.train(wattle).is_home()
  state.give_farm(nellie, each(none, state.way(wattle).farm))
  expect state.crews[wattle].trip is none and state.wait(wattle) is none
}

test "a driver who waits in the shed gives up a way as soon as its bridge is shut" {
  picture = "  +---+\n@-+-=-+-A\"\"\"\"\"\"\nloco Ivy: 1\nloco Pip: 1"
  var state = Harvest.new(layout.read(picture), 1)
  state.toggle(0)
  state.tick()
  state.toggle(0)
  state.tick()
  expect state.crews[1].trip?.way.rank == 0
  state.toggle(0)
  expect state.sections == [:closed] and state.crews[1].trip?.way.rank == 1
  expect words.status(state, 1) == "in shed, waiting for Ivy"
}
