import ./model
import ./runs { bring_in, bring_in_with }
import ./samples

// Every harvest comes in

test "Sandy Creek's harvest comes in, and its trains outgrow the loops" {
  var state = Harvest.new(layout.read(samples.sandy_creek), each(1, 2, 3))
  var longest = 0, was_too_long = false
  bring_in_with(
    edit state,
    (edit now) => for id in 0..now.crews.size {
      longest = max(longest, now.train(id).bins())
      if now.wait(id)?.snag is some(:too_short(_, _)) { was_too_long = true }
    },
  )
  expect longest == 14 and was_too_long
}

test "every harvest comes in" (seed: u64) {
  var state = Harvest.new(layout.read(each(samples.random_railways(seed))), seed)
  bring_in(edit state)
}

test "a harvest comes in at the extremes" {
  picture = each("@A-\"\"\"", "\"\"A-@-B\"\"", "@+A-\"\"\"\n |", "@-----------A\"\"\"\"")
  settings = each("bins: 1", "bins: 4294967295\nloco A: 4294967295\nloco B: 4294967295")
  var state = Harvest.new(layout.read("{picture}\n{settings}"), 0)
  bring_in(edit state)
}

test "a harvest comes in by 32 ways, and by the one that's left when five bridges are shut" {
  var state = Harvest.new(layout.read(samples.pairs_of_roads(5)), 1)
  is_shut = each(false, true)
  for id in 0..5 {
    if is_shut { state.toggle(id) }
  }

  state.watch_trains()
  expect state.sections.all(now => (now is :closed) == is_shut)
}

// Scribbles reach what tidy drawings don't, such as a farm at a junction, or loops that share
// points.
test "a scribble is either refused, or its harvest comes in" {
  set_time_limit(120s)
  var rng = random.new(1), accepted = 0
  glyphs = "     ---|++++".char_list()
  for _ in 0..40_000 {
    var rows = List.filled_by(3, _ => List.filled_by(5, _ => glyphs[rng.below(glyphs.size)]))
    for place in "@AB".chars { rows[rng.below(3)][rng.below(5)] = place }
    picture = rows.map(row => "\"\"\"\"{row.map(char => "{char}").join("")}\"\"\"\"").join("\n")
    layout = layout.read(picture) catch _ { continue }
    var state = Harvest.new(layout, 1)
    bring_in_with(edit state, (edit now) => now.check_excuses())
    accepted += 1
  }

  expect accepted > 100
}

// Trains keep to the track

fn Harvest.watch_trains(edit self) {
  var watchers = List.filled(@crews.size, model.Watcher.new())
  bring_in_with(
    edit self,
    (edit now) => for id, edit watcher in watchers { watcher.check(now, id) },
  )
}

test "a train keeps to the track, turns only at its farm and loads only at a siding" (seed: u64) {
  var state = Harvest.new(layout.read(each(samples.random_railways(seed))), seed)
  state.watch_trains()
}

test "Sandy Creek's trains keep to the track, and turn and load where they should" {
  var state = Harvest.new(layout.read(samples.sandy_creek), 2)
  state.watch_trains()
}

// Helpers that the tests in harvest/ share

// The farm that a train on the line turns at, and the length of its way.
fn Harvest.heading(self, id: TrainId) -> (Char, Int)? {
  if @train(id).is_home() { return none }
  way = try @crews[id].trip?.way
  (@layout.letter(way.farm), @layout.way(way).length)
}

fn Harvest.check_excuses(self) {
  for id in 0..@crews.size { @check_excuse(id) }
  model.check_waits(self)
}

// Checks what's on the screen against where the trains are now.
fn Harvest.check_excuse(self, id: TrainId) {
  if @crews[id].ticks_waited == 0 or @held_for(id) is not none {
    expect @wait(id) is none
    return
  }

  var planned = @crews[id].trip else panic("a train that waits has a trip"), spare = copy @railway
  route = if @train(id).is_home() { trip.route(@layout, planned.way) } else { @train(id).route }
  is_free_to_go = driver.ask(edit spare, @layout, id, edit planned, @permitted_plans(id)) is none
  expect (@wait(id) is none) == is_free_to_go

  wait = @wait(id) else return
  other = @train(wait.other)
  expect wait.other != id
  if wait.snag is some(:closed(loop_id)) { expect @sections[loop_id] is :closed }
  if @leaving_beside_another(id, route) is some(leaver) {
    expect wait.other == leaver and wait.holds_track
  } else if wait.holds_track {
    expect route[0].roads.any(road => road.any(cell => other.holds(cell)))
  } else {
    expect route.any(leg => leg.roads.any(road => road.any(cell => other.berth.has(cell))))

    // Had the other train been able to finish first, it would have been no reason to wait.
    expect not other.route.is_empty()
  }
}

// If the line is clear up to the next loop, and one train stands in it, the train that has been
// granted track right out of its other road.
fn Harvest.leaving_beside_another(self, id: TrainId, route: [Leg]) -> TrainId? {
  next = try route.find_where(each => each.roads.size == 2)
  approach = route[..next].flat_map(each => each.roads[0])
  if approach.any(cell => @railway.dispatcher.holder(cell, id) is not none) { return none }
  leg = route[next]
  roads = leg.roads.map(road => copy road[1..])
  trains = @railway.dispatcher.trains
  for at, road in roads {
    standing =
      trains.find_where(each => each.moves.is_empty() and road.any(cell => each.holds(cell)))
    leaving = trains.find_where(each => {
      roads[1 - at].any(cell => each.holds(cell))
        and not each.berth.any(cell => leg.roads.join([]).has(cell))
    })

    if standing is some(other) and other != id and leaving is not none { return leaving }
  }

  none
}
