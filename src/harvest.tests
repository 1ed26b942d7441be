import ./model
import ./runs { JamWatch, bring_in, bring_in_with, patience }
import ./samples { farm_called, nellie, wattle }
import ./viewer { Viewer }
import ./words

test "Sandy Creek's harvest comes in, and its trains outgrow the loops" {
  var state = Harvest.new(layout.read(samples.sandy_creek), each(1, 2, 3))
  var longest = 0, was_too_long = false
  bring_in_with(
    edit state,
    (edit now) => for id in 0..now.crews.size {
      longest = max(longest, now.train(id).bins())
      if now.wait(id)?.snag is some(:too_short(_, _)) { was_too_long = true }
    },
  )
  expect longest == 14 and was_too_long
}

test "every harvest comes in" (seed: u64) {
  var state = Harvest.new(layout.read(each(samples.random_railways(seed))), seed)
  bring_in(edit state)
}

fn Harvest.watch_trains(edit self) {
  var watchers = List.filled(@crews.size, model.Watcher.new())
  bring_in_with(
    edit self,
    (edit now) => for id, edit watcher in watchers { watcher.check(now, id) },
  )
}

test "a train keeps to the track, turns only at its farm and loads only at a siding" (seed: u64) {
  var state = Harvest.new(layout.read(each(samples.random_railways(seed))), seed)
  state.watch_trains()
}

test "Sandy Creek's trains keep to the track, and turn and load where they should" {
  var state = Harvest.new(layout.read(samples.sandy_creek), 2)
  state.watch_trains()
}

test "a harvest comes in at the extremes" {
  picture = each("@A-\"\"\"", "\"\"A-@-B\"\"", "@+A-\"\"\"\n |", "@-----------A\"\"\"\"")
  settings = each("bins: 1", "bins: 4294967295\nloco A: 4294967295\nloco B: 4294967295")
  var state = Harvest.new(layout.read("{picture}\n{settings}"), 0)
  bring_in(edit state)
}

// Checks what's on the screen against where the trains are now.
fn Harvest.check_excuse(self, id: TrainId) {
  if @crews[id].ticks_waited == 0 or @held_for(id) is not none {
    expect @wait(id) is none
    return
  }

  var planned = @crews[id].trip else panic("a train that waits has a trip"), spare = copy @railway
  route = if @train(id).is_home() { trip.route(@layout, planned.way) } else { @train(id).route }
  is_free_to_go = driver.ask(edit spare, @layout, id, edit planned, @permitted_plans(id)) is none
  expect (@wait(id) is none) == is_free_to_go

  wait = @wait(id) else return
  other = @train(wait.other)
  expect wait.other != id
  if wait.snag is some(:closed(loop_id)) { expect @sections[loop_id] is :closed }
  if @leaving_beside_another(id, route) is some(leaver) {
    expect wait.other == leaver and wait.holds_track
  } else if wait.holds_track {
    expect route[0].roads.any(road => road.any(cell => other.holds(cell)))
  } else {
    expect route.any(leg => leg.roads.any(road => road.any(cell => other.berth.has(cell))))

    // Had the other train been able to finish first, it would have been no reason to wait.
    expect not other.route.is_empty()
  }
}

// If the line is clear up to the next loop, and one train stands in it, the train that has been
// granted track right out of its other road.
fn Harvest.leaving_beside_another(self, id: TrainId, route: [Leg]) -> TrainId? {
  next = try route.find_where(each => each.roads.size == 2)
  approach = route[..next].flat_map(each => each.roads[0])
  if approach.any(cell => @railway.dispatcher.holder(cell, id) is not none) { return none }
  leg = route[next]
  roads = leg.roads.map(road => copy road[1..])
  trains = @railway.dispatcher.trains
  for at, road in roads {
    standing =
      trains.find_where(each => each.moves.is_empty() and road.any(cell => each.holds(cell)))
    leaving = trains.find_where(each => {
      roads[1 - at].any(cell => each.holds(cell))
        and not each.berth.any(cell => leg.roads.join([]).has(cell))
    })

    if standing is some(other) and other != id and leaving is not none { return leaving }
  }

  none
}

fn Harvest.check_excuses(self) {
  for id in 0..@crews.size { @check_excuse(id) }
  model.check_waits(self)
}

// Scribbles reach what tidy drawings don't, such as a farm at a junction, or loops that share
// points.
test "a scribble is either refused, or its harvest comes in" {
  set_time_limit(120s)
  var rng = random.new(1), accepted = 0
  glyphs = "     ---|++++".char_list()
  for _ in 0..40_000 {
    var rows = List.filled_by(3, _ => List.filled_by(5, _ => glyphs[rng.below(glyphs.size)]))
    for place in "@AB".chars { rows[rng.below(3)][rng.below(5)] = place }
    picture = rows.map(row => "\"\"\"\"{row.map(char => "{char}").join("")}\"\"\"\"").join("\n")
    layout = layout.read(picture) catch _ { continue }
    var state = Harvest.new(layout, 1)
    bring_in_with(edit state, (edit now) => now.check_excuses())
    accepted += 1
  }

  expect accepted > 100
}

test "a harvest comes in by 32 ways, and by the one that's left when five bridges are shut" {
  var state = Harvest.new(layout.read(samples.pairs_of_roads(5)), 1)
  is_shut = each(false, true)
  for id in 0..5 {
    if is_shut { state.toggle(id) }
  }

  state.watch_trains()
  expect state.sections.all(now => (now is :closed) == is_shut)
}

// The farm that a train on the line turns at, and the length of its way.
fn Harvest.heading(self, id: TrainId) -> (Char, Int)? {
  if @train(id).is_home() { return none }
  way = try @crews[id].trip?.way
  (@layout.letter(way.farm), @layout.way(way).length)
}

// Runs to the end, and returns the letter of each trip that each loco starts.
fn Harvest.log_trips(edit self, each_tick: fn(Harvest)) -> List<Text> {
  var logs = List.filled(@crews.size, Text(""))
  var was_out = @railway.dispatcher.trains.map(each => not each.is_home())
  bring_in_with(edit self, (edit now) => {
    each_tick(now)
    for id, edit log in logs {
      heading = now.heading(id)
      if not was_out[id] and heading is some((letter, _)) { log.push_char(letter) }
      was_out[id] = heading is not none
    }
  })

  logs
}

fn is_all(log: Str, letter: Char) -> Bool {
  not log.is_empty() and log.count("{letter}") == log.size
}

test "Nellie makes every trip to Abbott once it's hers" {
  var state = Harvest.new(layout.read(samples.sandy_creek), u64(each(1..=5)))
  state.give_farm(nellie, farm_called(state.layout, "Abbott"))
  expect is_all(state.log_trips(_ => {})[nellie], 'A')
}

fn Harvest.taking_empties_to(self, farm: FarmId) -> TrainId? {
  for id, crew in @crews {
    theirs = crew.trip else continue
    if not @train(id).is_home() and theirs.way.farm == farm and not theirs.deliveries.is_empty() {
      return id
    }
  }

  none
}

test "a loco that's bound for Cassar when she's given Abbott finishes that trip first" {
  var state = Harvest.new(layout.read(samples.sandy_creek), 1), left = 0, has_turned = false
  cassar = farm_called(state.layout, "Cassar")
  while state.taking_empties_to(cassar) is none { state.tick() }
  id = state.taking_empties_to(cassar) else panic("she was just found")
  planned = copy (state.crews[id].trip else panic("she's out"))
  state.give_farm(id, farm_called(state.layout, "Abbott"))
  expect state.crews[id].trip == planned
  while not state.train(id).is_home() {
    expect state.way(id).farm == cassar
    next = if state.crews[id].ticks_busy == 0 { state.train(id).moves.first() } else { none }
    if next is some(:uncouple(:farm(_))) { left += 1 }
    if next == :turn_round {
      has_turned = state.train(id).cars == [state.layout.farms[cassar].cell]
    }

    state.tick()
  }

  expect has_turned and left == planned.deliveries.sum(delivery => delivery.bins)
  expect is_all(state.log_trips(_ => {})[id], 'A')
}

test "Ivy goes only to Bonanno, and gathers at Abbott on her way home, while Pip goes to either" {
  (ivy, pip) = (0, 1)
  var has_gathered = false, pips_trips = ""
  for seed in 1..=5 {
    var state = Harvest.new(layout.read(samples.mulgrave), u64(seed))
    state.give_farm(ivy, farm_called(state.layout, "Bonanno"))
    logs = state.log_trips(now => {
      if words.status(now, ivy) == "gathering at Abbott" { has_gathered = true }
    })

    expect is_all(logs[ivy], 'B')
    pips_trips.add(logs[pip])
  }

  expect has_gathered and pips_trips.has('A') and pips_trips.has('B')
}

test "with bridge 7 shut, Goondi takes the long way to Doyle, over bridge 5" {
  var state = Harvest.new(layout.read(samples.goondi), u64(each(1..=3)))
  state.give_farm(0, farm_called(state.layout, "Doyle"))
  state.toggle(6)
  expect state.sections[6] is :closed
  bridge = state.layout.sections[4].road[0]
  logs = state.log_trips(now => {
    if now.train(0).has_the_road() {
      expect now.layout.way(now.way(0)).mileposts.has(bridge)
      expect words.driver_says(now, 0).ends_with("I'm taking the long way.")
    }
  })

  expect is_all(logs[0], 'D')
}

test "the harvest comes in though every loco has Abbott, and Abbott's is fetched first" {
  var state = Harvest.new(layout.read(samples.sandy_creek), u64(each(1..=2)))
  abbott = farm_called(state.layout, "Abbott")
  for id in 0..state.crews.size { state.give_farm(id, abbott) }
  _ = state.log_trips(now => if now.crews.any(crew => crew.has_trip_to_another_farm()) {
    expect now.fields[abbott].cut == now.layout.farms[abbott].field.size
    expect now.railway.farms[abbott].total() == 0
  })
}

test "no loco leaves her farm while every farm has a loco" {
  var state = Harvest.new(layout.read(samples.mulgrave), u64(each(1..=5)))
  state.give_farm(0, farm_called(state.layout, "Abbott"))
  state.give_farm(1, farm_called(state.layout, "Bonanno"))
  logs = state.log_trips(_ => {})
  expect is_all(logs[0], 'A') and is_all(logs[1], 'B')
}

test "no loco leaves her farm for bins that another will gather on her way home" {
  picture = "  ''       ''''''\n@---A---------B\nloco Ivy: 9\nloco Pip: 9"
  var state = Harvest.new(layout.read(samples.with_cane(picture)), u64(each(1..=5)))
  far = farm_called(state.layout, "Farm B")
  for id in 0..2 { state.give_farm(id, far) }
  expect is_all(state.log_trips(_ => {}).join(""), 'B')
}

test "a loco fetches the only bin from a farm that's nobody's, and goes back to her own" {
  picture = "''''''''''''A---@---B'''\nloco Ivy: 1\nbins: 1"
  var state = Harvest.new(layout.read(samples.with_cane(picture)), 1)
  (a, b) = (farm_called(state.layout, "Farm A"), farm_called(state.layout, "Farm B"))
  state.give_farm(0, a)

  // Sooner or later she comes home before it has been filled.
  while state.railway.farms[a].total() == 0 or not state.train(0).is_home() { state.tick() }
  sent = state.fields[a].sent
  expect sent < 12
  state.give_farm(0, b)
  while state.fields[b].cut < 3 {
    state.tick()
    expect state.fields[a].sent == sent and state.ticks < patience
  }

  bring_in(edit state)
}

test "a loco in the shed gives up a job at nobody's farm as soon as another loco may go there" {
  var state = Harvest.new(layout.read(samples.sandy_creek), 1)
  abbott = farm_called(state.layout, "Abbott")
  for id in 0..state.crews.size { state.give_farm(id, abbott) }
  while state.wait(wattle) is none or not state.crews[wattle].has_trip_to_another_farm() {
    state.tick()
  }

  expect state.train(wattle).is_home()
  state.give_farm(nellie, each(none, state.way(wattle).farm))
  expect state.crews[wattle].trip is none and state.wait(wattle) is none
}

test "whichever farms the locos are given, they keep to them, and the harvest comes in" (
  seed: u64,
  calm: u8,
) {
  var state = Harvest.new(layout.read(each(samples.random_railways(seed))), seed)
  var viewer = Viewer.patient(seed, calm), bound_for: List<FarmId?> = state.crews.map(_ => none)
  viewer.give_every_loco_a_farm(edit state)
  bring_in_with(edit state, (edit now) => {
    for id, edit farm in bound_for {
      if now.train(id).is_home() {
        farm = none
        continue
      }

      if farm is none { model.check_job(now, id) } else { expect farm == now.way(id).farm }
      farm = now.way(id).farm
    }

    viewer.meddle(edit now)
    now.check_excuses()
    for id in 0..now.crews.size {
      if now.train(id).is_home() { model.check_job(now, id) }
    }
  })
}

// Checks what a driver in the shed says of her job against the work that there is.
fn Harvest.check_job_news(self, id: TrainId, has_looked: Bool) {
  said = words.driver_says(self, id)
  if @is_in() {
    expect said == "That's the last of the cane."
    return
  }

  says_none = said.starts_with("No job for me") or said.starts_with("Nothing for me")
  if says_none { expect @next_trip(id) is none and has_looked }
  expect (said == "I'll look for a job in a moment.") == not has_looked
}

test "a driver says that there's no job only if she has looked, and there's none" (
  seed: u64,
  calm: u8,
) {
  var state = Harvest.new(layout.read(each(samples.random_railways(seed))), seed)
  var viewer = Viewer.new(seed, calm)

  // The tick at which each will have looked. She rests for 24 after she comes in.
  var looks_at = List.filled(state.crews.size, 1), jams = JamWatch.new(state)
  loop {
    for id in 0..state.crews.size {
      if not state.train(id).is_home() {
        looks_at[id] = state.ticks + 1 + 24
        continue
      }

      state.check_job_news(id, state.ticks >= looks_at[id])
    }

    if not jams.is_running(state) { break }

    // Once her rest is over, a new farm has her look at once.
    if viewer.maybe_give_next_farm(edit state) is some(id) and state.train(id).is_home() {
      if state.ticks + 1 == looks_at[id] { looks_at[id] = state.ticks }
      state.check_job_news(id, state.ticks >= looks_at[id])
    }

    state.tick()
  }
}
