// Which way a driver takes, where there's more than one.
import ../model
import ../runs { bring_in, bring_in_with }
import ../samples
import ../viewer { Viewer }
import ../words

// Where the loco is, or (0, 0) in the shed.
fn Harvest.spot(self, id: TrainId) -> (Int, Int) {
  cell = @train(id).cars.first() else return (0, 0)
  (@layout.points[cell].x, @layout.points[cell].y)
}

test "a train that has the ring to herself goes the shortest open way, and comes back by it" {
  (shut, expected) = each(
    (none, [('A', 12), ('B', 24), ('C', 18)]),
    (0, [('A', 12), ('B', 28), ('C', 18)]),
    (1, [('A', 12), ('B', 24), ('C', 34)]),
  )
  var state = Harvest.new(layout.read(samples.ring(["Ivy"])), 1)
  if shut is some(id) { state.toggle(id) }
  var taken = Set<(Char, Int)>(), was_between_b_and_c = false
  bring_in_with(edit state, (edit now) => {
    if now.heading(0) is some(heading) { taken.add(heading) }
    (x, y) = now.spot(0)
    if x > 16 and y > 1 { was_between_b_and_c = true }
  })

  expect taken.keys().sorted() == expected and state.bins_crushed == 18
  expect was_between_b_and_c == (shut is not none)
}

test "on a busy ring, no way is over twice the shortest, or misses a farm that's owed empties" {
  var state = Harvest.new(layout.read(samples.ring(["Ivy", "Pip", "Tom"])), u64(each(1..=10)))
  bring_in_with(
    edit state,
    (edit now) => for id, crew in now.crews {
      expect now.heading(id) != ('A', 40)
      has_empties_for_a = crew.trip is some(theirs)
        and theirs.deliveries.any(delivery => now.layout.letter(delivery.farm) == 'A')
      expect not (has_empties_for_a and now.spot(id).1 > 3)
    },
  )
}

test "a driver takes a bridge that has just been opened, unless she couldn't draw out her empties" {
  (haul, length) = each((6, 6), (7, 12))
  picture = "  +-----+\n@-+-=-A-+\n{"\"".repeat(20)}\nloco Ivy: {haul}"
  var state = Harvest.new(layout.read(picture), 1)
  state.toggle(0)

  // Her first trip fetches the bins that start out full.
  while state.crews[0].trip?.deliveries.size != 1 { state.tick() }
  state.toggle(0)
  while state.spot(0).0 <= 2 { state.tick() }
  expect state.heading(0) == ('A', length)
  bring_in(edit state)
}

// Runs one loco from the shed until it has turned at a farm, while the others stand still.
fn Harvest.send_light(edit self, id: TrainId, farm: FarmId) {
  @crews[id].trip = Trip { way: WayId { farm }, haul: 6 }
  plans = @permitted_plans(id)
  edit current = @crews[id].trip else panic("it was just set")
  expect driver.ask(edit @railway, @layout, id, edit current, plans) is none
  while @crews[id].last_move != :turn_round or @crews[id].ticks_busy > 0 { @work(id) }
}

test "a driver who has turned at B, with a train at A, doesn't wait, and says that she's going round" {
  (ivy, pip) = (0, 1)
  var state = Harvest.new(layout.read(samples.ring(["Ivy", "Pip"])), 1)
  state.send_light(ivy, farm: 2)
  state.send_light(pip, farm: 0)
  expect state.heading(ivy) == ('B', 24) and state.spot(pip) == (10, 1)

  state.tick()
  expect state.heading(ivy) == ('B', 28)
  expect words.driver_says(state, ivy)
    == "I have the road. I'm homeward with 1 full bin. I'm taking the long way."
  while state.spot(ivy) != (5, 5) { state.tick() }
  expect state.train(ivy).bins() == 6 and state.railway.farms[1].full == 0
}

test "on the Goondi Ring, at least a third of the trips go round" {
  var state = Harvest.new(layout.read(samples.goondi), each(1, 2, 3))
  var has_gone_round = List.filled(state.crews.size, false), trips = List<Bool>()
  var was_out = copy has_gone_round
  bring_in_with(
    edit state,
    (edit now) => for id in 0..now.crews.size {
      if words.driver_says(now, id).ends_with("the long way.") { has_gone_round[id] = true }
      is_out = not now.train(id).is_home()
      if replace(edit was_out[id], is_out) and not is_out {
        trips.push(replace(edit has_gone_round[id], false))
      }
    },
  )

  expect trips.size > 10 and 3 * trips.count(went_round => went_round) >= trips.size
}

test "a driver may take just the ways that the rules allow" (seed: u64, calm: u8) {
  var state = Harvest.new(layout.read(samples.random_network(seed)), seed)
  var viewer = Viewer.new(seed, calm)
  var watchers = List.filled(state.crews.size, model.Watcher.new())
  bring_in_with(edit state, (edit now) => {
    _ = viewer.maybe_toggle(edit now)
    for id, crew in now.crews {
      watchers[id].check(now, id)
      if crew.trip is none or not now.train(id).moves.is_empty() { continue }
      expect now.permitted_plans(id).map(plan => plan.way) == model.permitted_ways(now, id)
    }
  })
}
