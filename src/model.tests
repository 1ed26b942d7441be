// Checks the rules from outside. It finds its own way along the drawing's track, and apart from
// `loads_in_loop` it knows nothing of legs, signals or berths.
import ./harvest { Harvest }
import ./layout { Cell, FarmId, Layout, SectionId }
import ./train { Train, TrainId }
import ./trip { Trip }
import ./ways { Way, WayId }

// Every way to a farm, as its cells from the mill on, by the main roads.
pub fn ways_to(layout: Layout, farm: FarmId) -> List<List<Cell>> {
  var found = List<List<Cell>>(), begun: List<List<Cell>> = [[layout.mill]]
  while begun.pop() is some(cells) {
    last = cells[cells.size - 1]
    if last == layout.farms[farm].cell {
      found.push(cells)
      continue
    }

    for next in layout.joins[last] {
      if not cells.has(next) and not is_longer_road(layout, next) { begun.push(cells + [next]) }
    }
  }

  found
}

fn is_longer_road(layout: Layout, cell: Cell) -> Bool {
  layout.sections.any(each => not each.is_bridge and each.road.has(cell))
}

pub fn cells_of(layout: Layout, way: Way) -> List<Cell> {
  [layout.mill] + way.line.flat_map(stretch => stretch.main + [stretch.to])
}

// This goes by what the viewer is told of each loop and bridge.
fn closed_track(state: Harvest) -> List<Bool> {
  var is_closed = List.filled(state.layout.points.size, false)
  for id, each in state.layout.sections {
    for cell in each.road { is_closed[cell] = state.sections[id] is :closed }
  }

  is_closed
}

// Each train is in one piece, on open track, and no cell has two cars.
pub fn check_track(state: Harvest) {
  var is_taken = closed_track(state)
  for train in state.railway.dispatcher.trains {
    for at, cell in train.cars {
      expect not is_taken[cell]
      is_taken[cell] = true
      if at > 0 { expect state.layout.joins[cell].has(train.cars[at - 1]) }
    }
  }
}

// What someone who watches one train from tick to tick remembers of it.
pub type Watcher { cars: List<Cell> = [], run_over: List<Cell> = [], has_turned: Bool = false }

pub fn Watcher.new() -> Watcher { Watcher {} }

// A train moves a character at a time, turns round alone at its farm, runs over no track twice on
// either side of that, and takes bins only from a siding that it stands across.
pub fn Watcher.check(edit self, state: Harvest, id: TrainId) {
  (layout, cars) = (state.layout, state.train(id).cars)
  if cars == @cars { return }
  if @cars.is_empty() or cars.is_empty() {
    expect cars + @cars == [layout.mill] and @has_turned == cars.is_empty()
    (@run_over, @has_turned) = (cars, false)
  } else if cars[0] == @cars[0] {
    expect cars == @cars[..@cars.size - 1]
    expect if @has_turned {
      cars[0] == layout.mill
    } else {
      layout.farms.any(farm => farm.cell == cars[0])
    }
  } else {
    (from, to) = (layout.points[@cars[0]], layout.points[cars[0]])
    expect (from.x - to.x).abs() + (from.y - to.y).abs() == 1
    trip = state.crews[id].trip else panic("a train on the line has a trip")
    if @cars[0] == layout.farms[trip.way.farm].cell {
      expect @cars.size == 1 and not @has_turned
      (@run_over, @has_turned) = (@cars, true)
    }

    expect not @run_over.has(cars[0])

    if cars[1..] == @cars {
      expect if @has_turned {
        layout.farms.any(farm => @cars.has(farm.cell))
      } else {
        @cars.has(layout.mill)
      }
    } else {
      expect cars[1..] == @cars[..@cars.size - 1]
    }

    @run_over.push(cars[0])
    expect state.crews[id].trail == @run_over
  }

  @cars = cars
}

pub fn check_bins(state: Harvest) {
  var count = state.railway.mill.empty + state.railway.mill.full
  for farm in state.railway.farms { count += farm.empty + farm.full }
  for id, train in state.railway.dispatcher.trains {
    if train.cars.is_empty() { continue }
    count += train.cars.size - 1
    expect train.cars.size - 1 <= state.layout.drawing.locos[id].haul
  }

  expect count == state.layout.drawing.bins
}

// In the dispatcher's order, each train can reach its farm and then the mill, by the way that it
// has planned, past the later ones.
pub fn check_order(state: Harvest) {
  dispatcher = state.railway.dispatcher
  expect dispatcher.order.sorted() == List.filled_by(state.crews.size, id => Size(id))
  stops = dispatcher.trains.map(train => where_it_stops(train))
  for at, id in dispatcher.order {
    expect gets_home(state, stops, id, dispatcher.order[at + 1..])
  }
}

// Whether a train can finish its trip while the others in `standing` stay at their stops.
fn gets_home(state: Harvest, stops: [List<Cell>], id: TrainId, standing: [TrainId]) -> Bool {
  loco = stops[id].first() else return true
  var is_blocked = closed_track(state)
  for other in standing.filter(each => each != id) {
    for cell in stops[other] { is_blocked[cell] = true }
  }

  trip = state.crews[id].trip else panic("a train on the line has a trip")
  is_reached = flood(state.layout, state.layout.way(trip.way), loco, is_blocked)
  is_reached[state.layout.mill]
    and (trip.has_turned or is_reached[state.layout.farms[trip.way.farm].cell])
}

// Following "waiting for" ends at a train that isn't waiting, and nobody names a train that can't
// move until she has.
pub fn check_waits(state: Harvest) {
  named = List.filled_by(state.crews.size, id => state.wait(id)?.other)
  for id, first in named {
    other = first else continue
    var last = other
    for _ in named { last = named[last] else last }
    expect named[last] is none
    expect not state.train(other).moves.is_empty() or not stuck_behind(state, id).has(other)
  }
}

// The trains that can't get home, in any order, while this one stays where it is.
fn stuck_behind(state: Harvest, id: TrainId) -> List<TrainId> {
  stops = state.railway.dispatcher.trains.map(train => where_it_stops(train))
  var left = List.filled_by(stops.size, each => TrainId(each))
  while left.find_where(each => each != id and gets_home(state, stops, each, left)) is some(at) {
    _ = left.remove(at)
  }

  left
}

// A train runs over all the track that it's been granted, but doesn't get home before its turn.
fn where_it_stops(train: Train) -> List<Cell> {
  var ahead = copy train
  while ahead.moves.first() is some(move) and move is not :enter_shed { _ = ahead.make_move() }
  ahead.cars
}

// Whether the loco will leave the spot that it's on, without having to ask for anything more.
pub fn will_move_on(train: Train) -> Bool {
  var ahead = copy train
  while not ahead.moves.is_empty() {
    _ = ahead.make_move()
    if ahead.cars.first() != train.cars.first() { return true }
  }

  false
}

fn flood(layout: Layout, way: Way, start: Cell, is_blocked: [Bool]) -> List<Bool> {
  var is_reached = List.filled(is_blocked.size, false), to_visit: List<Cell> = [start]
  while to_visit.pop() is some(cell) {
    if is_reached[cell] or is_blocked[cell] { continue }
    is_reached[cell] = true
    for next in layout.joins[cell] {
      if way.steps.has((cell, next)) or way.steps.has((next, cell)) { to_visit.push(next) }
    }
  }

  is_reached
}

// A train and the farms' full bins, as the loading rules in README.md and NOTES.md have them.
data Load { cars: List<Cell>, trip: Trip, full: List<Size> }

fn Load.run_onto(edit self, layout: Layout, cell: Cell) {
  bins = @cars.size - 1
  var gains = bins < @trip.deliveries.sum(each => each.bins)
  if @trip.has_turned and bins < @trip.haul {
    for id, farm in layout.farms {
      if gains or @full[id] == 0 or not @cars.has(farm.cell) { continue }
      @full[id] -= 1
      gains = true
    }
  }

  @cars = [cell] + @cars[..if gains { bins + 1 } else { bins }]
  here = @trip.deliveries.first_where(each => layout.farms[each.farm].cell == cell)
  @cars.truncate(@cars.size - (here?.bins else 0))
  @trip.deliveries.retain(each => layout.farms[each.farm].cell != cell)
  if cell == layout.farms[@trip.way.farm].cell { @trip.has_turned = true }
}

// How many bins a standing train could have at the end of this loop's main road, on her way out or
// on her way home.
pub fn loads_in_loop(state: Harvest, id: TrainId, loop_id: SectionId) -> List<Int> {
  train = state.train(id)
  planned = state.crews[id].trip else panic("a train that waits has a trip")
  full = state.railway.farms.map(farm => farm.full)
  var loads: List<Load> = [Load { cars: train.cars, trip: planned, full }], found = List<Int>()
  for leg in if train.is_home() { trip.route(state.layout, planned.way) } else { train.route } {
    var onward = List<Load>()
    for load in loads {
      for choice, road in leg.roads {
        var next = copy load
        for cell in road { next.run_onto(state.layout, cell) }
        if leg.loop_id == loop_id and choice == 0 { found.push(next.cars.size - 1) }
        onward.push_unique(next)
      }
    }

    loads = onward
  }

  found
}

// Each farm can be reached without crossing a bridge that's shut or closing.
fn check_farms(state: Harvest) {
  var is_reached = List.filled(state.layout.points.size, false)
  var to_visit: List<Cell> = [state.layout.mill]
  barred = barred_bridges(state)
  while to_visit.pop() is some(cell) {
    if is_reached[cell] or barred.has(cell) { continue }
    is_reached[cell] = true
    to_visit.extend(state.layout.joins[cell])
  }

  expect state.layout.farms.all(farm => is_reached[farm.cell])
}

pub fn barred_bridges(state: Harvest) -> List<Cell> {
  var barred = List<Cell>()
  for id, each in state.layout.sections {
    if each.is_bridge and state.sections[id] is not :open { barred.extend(each.road) }
  }

  barred
}

// The ways that a standing train may take, by the rules in NOTES.md, shortest first.
pub fn permitted_ways(state: Harvest, id: TrainId) -> List<WayId> {
  (layout, barred, trail) = (state.layout, barred_bridges(state), state.crews[id].trail)
  trip = state.crews[id].trip else panic("she has a trip")
  ways = layout.farms[trip.way.farm].ways
  lines = ways.map(way => cells_of(layout, way))
  open = lines.filter(cells => not cells.any(cell => barred.has(cell)))
  shortest = open.map(cells => cells.size - 1).min() else panic("a way is open")
  stops = trip.deliveries.map(each => layout.farms[each.farm].cell)
  empties = trip.deliveries.sum(each => each.bins)

  var permitted = List<WayId>()
  for rank, cells in lines {
    runs =
      every_run(layout, ways[rank]).map(run => if trip.has_turned { run.reversed() } else { run })
    onward = runs.filter(run => run.first_items(trail.size) == trail)
    may_change = open.has(cells)
      and cells.size - 1 <= 2 * shortest
      and not onward.is_empty()
      and stops.all(stop => cells.has(stop))
      and onward.all(run => not run.first_items(empties).any(cell => stops.has(cell)))
    if may_change or rank == trip.way.rank { permitted.push(WayId { ..trip.way, rank }) }
  }

  permitted.sorted_by(way => lines[way.rank].size)
}

// A way's cells, by each choice of roads at its loops.
fn every_run(layout: Layout, way: Way) -> List<List<Cell>> {
  var runs: List<List<Cell>> = [[layout.mill]]
  for stretch in way.line {
    runs = runs.flat_map(run => layout.roads(stretch).map(road => run + road + [stretch.to]))
  }

  runs
}

// A loco with a farm has a job at another only if no loco would go there, and there's nothing to
// fetch from any loco's own farm, and nothing that could be taken to one.
pub fn check_job(state: Harvest, id: TrainId) {
  own = state.crews[id].farm else return
  farm = state.crews[id].trip?.way.farm else return
  if farm == own { return }
  for crew in state.crews {
    theirs = crew.farm else panic("a loco with no farm could have gone")
    has_cane = state.fields[theirs].sent < state.layout.farms[theirs].field.size
    expect theirs != farm and state.railway.farms[theirs].total() == 0
    expect not has_cane or state.railway.mill.total() == 0
  }
}

pub fn check_rules(state: Harvest) {
  check_farms(state)
  check_track(state)
  check_bins(state)
  check_order(state)
}
