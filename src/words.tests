import ./model
import ./runs { JamWatch, overheard, sandy_creek_at }
import ./samples { farm_called, nellie, perth }
import ./viewer { Viewer }

fn new_harvest() -> Harvest { Harvest.new(layout.read(samples.one_loop()), 1) }

// Why a driver is waiting. Whom she names is in harvest/waits.tests.

test "a driver says whom they're waiting for, and why" {
  heard = overheard(new_harvest())
  expect heard.has(
    each(
      "Tom (waiting for Ivy): I'm expecting Ivy, homeward with 9 full bins. She has the track ahead.",
      "Pip (in shed, waiting for Tom): I'm following Tom, bound for Abbott with 2 empties. She hasn't cleared the track ahead.",
      "Pip (in shed, waiting for Ivy): I'm expecting Ivy, homeward with 5 full bins. If I went on now, we couldn't all get home.",
      "Ivy (in shed, waiting for Tom): I'm expecting Tom, homeward with 9 full bins. If I went on now, we couldn't all get home. Loop 1 holds only 4 bins, and I'd have 9.",
      "Ivy (gathering at Abbott): I have the road. I'm homeward with 1 full bin.",
      "Ivy (unloading): I have the road. I'm unloading at the mill.",
      "Pip (in the shed): That's the last of the cane.",
    )
  )
}

// If the first track that's held on her next leg has two cars of the train that she names, whether
// that train is facing away from her.
fn sees_its_back(state: Harvest, id: TrainId, other: TrainId) -> Bool? {
  road = (try state.train(id).route.first()).roads[0]
  at = try road.find_where(cell => state.train(other).holds(cell))
  near = try state.train(other).cars.find(road[at])
  far = try state.train(other).cars.find(try road.get(at + 1))
  if (near - far).abs() == 1 { far < near } else { none }
}

test "a driver follows a train that's facing away from her, whichever of them is homeward" {
  var surprises = 0
  for seed in 0..150 {
    var state = Harvest.new(layout.read(samples.random_network(u64(seed))), 1)
    var jams = JamWatch.new(state)
    while jams.is_running(state) {
      state.tick()
      for id in 0..state.crews.size {
        some(Wait { other, holds_track: true, .. }) = state.wait(id) else continue
        is_following = sees_its_back(state, id, other) else continue
        expect driver_says(state, id).starts_with("I'm following") == is_following
        if is_following != (state.is_homeward(id) == state.is_homeward(other)) { surprises += 1 }
      }
    }
  }

  expect surprises > 0
}

// Checks each "Loop 1 holds only 9 bins, and I'd have 14", and returns how many there were.
fn check_loads(take state: Harvest) -> Int {
  var checked = 0, last_said = List.filled(state.crews.size, Text(""))
  var jams = JamWatch.new(state)
  while jams.is_running(state) {
    state.tick()
    for id, edit last in last_said {
      said = driver_says(state, id)
      if said == replace(edit last, said) { continue }
      (_, some(sentence)) = said.cut_text(". Loop ") else continue
      numbers = sentence.trim_suffix(".").words().filter_map(word => word.to_int())
      [number, held, bins] = numbers[..] else panic("no loop is closed")
      expect held + 1 == state.layout.sections[number - 1].road.size and bins > held
      expect model.loads_in_loop(state, id, number - 1).has(bins)
      checked += 1
    }
  }

  checked
}

test "a driver who's too long for a loop says how many bins she'd really have" (seed: u64) {
  _ = check_loads(Harvest.new(layout.read(each(samples.random_railways(seed))), seed))
}

test "Sandy Creek's drivers say how many bins they'd really have" {
  expect check_loads(Harvest.new(layout.read(samples.sandy_creek), 1)) > 20
}

test "a driver says so if a closed loop is why there's nowhere to pass" {
  var state = new_harvest()
  state.toggle(0)
  expect signalman_says(state, 0).starts_with("It's closed.")
  expect overheard(state).has(
    "Pip (in shed, waiting for Tom): I'm expecting Tom, running light to Abbott, to come back. If I went on now, we couldn't all get home. Loop 1 is closed."
  )
}

test "a driver doesn't blame a loop that has been opened while time stands still" {
  var state = new_harvest()
  state.toggle(0)
  while not driver_says(state, 2).ends_with("we couldn't all get home. Loop 1 is closed.") {
    state.tick()
  }

  state.toggle(0)
  expect driver_says(state, 2).ends_with("If I went on now, we couldn't all get home.")

  // Once Ivy is past the loop, it's all that keeps Pip in the shed.
  state.toggle(0)
  while not state.is_homeward(0) { state.tick() }
  expect status(state, 2) == "in shed, waiting for Ivy"
  state.toggle(0)
  expect driver_says(state, 2) == "I'm about to ask for the road to Abbott."
}

// Having the road

test "a driver who stands at a signal with no track granted doesn't say that she has the road" {
  // Perth has come up to track that another train holds, and Nellie is turning round at her farm.
  (ticks, id) = each((110, perth), (337, nellie))
  var state = sandy_creek_at(seed: 1, ticks, crushed: 0)
  said = driver_says(state, id)
  while state.wait(id) is none {
    expect state.train(id).moves.is_empty()
    state.tick()
  }

  expect not said.contains("I have the road")
}

fn check_who_has_the_road(state: Harvest) {
  for id in 0..state.crews.size {
    expect driver_says(state, id).contains("I have the road") == model.will_move_on(state.train(id))
  }
}

test "a driver says that she has the road just when she has" (seed: u64, calm: u8) {
  var state = Harvest.new(layout.read(each(samples.random_railways(seed))), seed)
  var viewer = Viewer.new(seed, calm)
  var jams = JamWatch.new(state)
  while jams.is_running(state) {
    state.tick()
    check_who_has_the_road(state)
    if viewer.maybe_toggle(edit state) { check_who_has_the_road(state) }
  }
}

// Taking the long way

test "a driver says that she's taking the long way just when she has the road on it" {
  (shut, long_trip) = each((none, none), (0, "Farm B"), (1, "Farm C"))
  var state = Harvest.new(layout.read(samples.ring(["Ivy"])), 1), has_said_so = false
  if shut is some(id) { state.toggle(id) }
  var jams = JamWatch.new(state)
  while jams.is_running(state) {
    state.tick()
    is_long = state.train(0).has_the_road() and long_trip == destination(state, 0)[..]
    expect driver_says(state, 0).ends_with(". I'm taking the long way.") == is_long
    if is_long { has_said_so = true }
  }

  expect has_said_so == (shut is not none)
}

test "a way that ties with the shortest isn't the long way" {
  var state = Harvest.new(layout.read("  +-=-+\n@-+   +-A\"\"\n  +-=-+"), 1)
  state.toggle(each(0, 1))
  expect not overheard(state).any(line => line.contains("long way"))
}

// Helping out

test "a driver with Abbott who has the road to Cassar says that she's helping out" {
  var state = Harvest.new(layout.read(samples.sandy_creek), 1)
  abbott = farm_called(state.layout, "Abbott")
  for id in 0..state.crews.size { state.give_farm(id, abbott) }
  while not state.train(nellie).has_the_road() or destination(state, nellie) != "Cassar" {
    for id in 0..state.crews.size {
      if state.crews[id].trip?.way.farm != abbott { continue }
      expect not driver_says(state, id).contains("helping out")
    }

    state.tick()
  }

  expect driver_says(state, nellie).ends_with(". Cassar has no loco, so I'm helping out.")

  var freed = copy state
  freed.give_farm(perth, none)
  expect not driver_says(freed, nellie).contains("helping out")

  while state.crews[nellie].last_move != :turn_round { state.tick() }
  while not state.train(nellie).is_home() {
    expect not driver_says(state, nellie).contains("helping out")
    state.tick()
  }
}

test "a driver who's helping out by the long way ends with the helping" {
  var state = Harvest.new(layout.read(samples.ring(["Ivy"])), 1)
  state.give_farm(0, state.layout.farm_after(none))
  state.toggle(0)
  expect overheard(state)
    .any(line => line.ends_with("I'm taking the long way. Farm B has no loco, so I'm helping out."))
}

// `has_turned` is whether she has been seen to turn round on this trip.
fn check_helping_out(state: Harvest, id: TrainId, has_turned: Bool) {
  said = driver_says(state, id)
  if said.starts_with("I have the road")
      and not has_turned
      and state.crews.all(crew => crew.farm is some(own) and own != state.way(id).farm) {
    expect said.ends_with(". {destination(state, id)} has no loco, so I'm helping out.")
  } else {
    expect not said.contains("helping out")
  }
}

test "whichever farms the locos have, a driver says so just when she's helping out" (
  seed: u64,
  calm: u8,
) {
  var state = Harvest.new(layout.read(each(samples.random_railways(seed))), seed)
  var viewer = Viewer.patient(seed, calm), has_turned = List.filled(state.crews.size, false)
  viewer.give_every_loco_a_farm(edit state)
  var jams = JamWatch.new(state)
  while jams.is_running(state) {
    state.tick()
    viewer.maybe_give_farm(edit state)
    for id, crew in state.crews {
      if crew.last_move is some(:turn_round | :leave_shed(_)) {
        has_turned[id] = crew.last_move == :turn_round
      }

      check_helping_out(state, id, has_turned[id])
    }
  }
}

// The order of getting home

test "the order names just the trains that are out" {
  var state = new_harvest()
  expect way_home(state) == "Every train is home."
  state.tick()
  expect way_home(state) == "Order of getting home: Ivy."
}

test "a train that has been granted the road into the mill is first in the order" {
  expect way_home(sandy_creek_at(seed: 4, ticks: 1816, crushed: 69))
    == "Order of getting home: Tully, Homebush, Wattle, Perth."
  expect way_home(sandy_creek_at(seed: 1, ticks: 779, crushed: 9))
    == "Order of getting home: Wattle, Nellie, Tully, Homebush, Perth."
}

test "a train that's unloading is first in the order" {
  state = sandy_creek_at(seed: 1, ticks: 580, crushed: 0)
  expect status(state, perth) == "unloading"
  expect way_home(state) == "Order of getting home: Perth, Nellie, Homebush, Tully, Wattle."
}

test "whichever loops are closed and opened, a train that's unloading is first" (
  seed: u64,
  calm: u8,
) {
  var state = Harvest.new(layout.read(each(samples.random_railways(seed))), seed)
  var viewer = Viewer.new(seed, calm)
  var jams = JamWatch.new(state)
  while jams.is_running(state) {
    state.tick()
    _ = viewer.maybe_toggle(edit state)
    for id in 0..state.crews.size {
      if status(state, id) != "unloading" { continue }
      expect way_home(state).starts_with("Order of getting home: {loco_name(state, id)}")
    }
  }
}
