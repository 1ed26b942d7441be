// Where a train may go on her way to a farm and back, by the drawn track alone. It says nothing of
// other trains, which are the dispatcher's concern.
part lemmas/course

import ./layout { Cell, Layout }
import ./train { Leg, Move, Train, after, after_all, has_made }
import ./ways { WayId }

// Whether a loco may run from one cell to the other. It keeps going out along its way until it
// reaches its farm, and then keeps going toward the mill, so it can't double back anywhere else.
pub fn may_run(layout: Layout, way: WayId, from: Cell, to: Cell, is_homeward: Bool) -> Bool {
  from < layout.joins.size
    and layout.joins[from].has(to)
    and if is_homeward {
      leads_out(layout, way, to, from) and from != layout.mill
    } else {
      leads_out(layout, way, from, to) and to != layout.mill and not turns_at(layout, way, from)
    }
}

// Whether one cell comes just before the other on the way, and so has a lower milepost.
fn leads_out(layout: Layout, way: WayId, from: Cell, to: Cell) -> Bool {
  milepost(layout, way, from) is some(near)
    and milepost(layout, way, to) is some(far)
    and near < far
    and layout.way(way).steps.has((from, to))
}

fn milepost(layout: Layout, way: WayId, cell: Cell) -> Int? {
  if way.farm >= layout.farms.size or way.rank >= layout.farms[way.farm].ways.size { return none }
  layout.way(way).mileposts.get(cell)
}

pub fn turns_at(layout: Layout, way: WayId, cell: Cell) -> Bool {
  cell != layout.mill and layout.farm_at(cell) == way.farm
}

// Whether the route takes a train from the shed to its farm and back, whichever roads it chooses.
pub fn is_round_trip(layout: Layout, way: WayId, route: [Leg]) -> Bool {
  leads_home(layout, way, none, false, route)
}

// If the leg names a loop, its second road is the junction and then that loop's road, from
// either end, and its first is no longer.
pub fn matches_its_loop(layout: Layout, leg: Leg) -> Bool {
  id = leg.loop_id else return true
  if id >= layout.sections.size { return false }
  [main, longer] = leg.roads[..] else return false
  road = layout.sections[id].road
  main.size <= longer.size
    and longer.size == road.size + 1
    and (longer[1..] == road or every at, cell in road { cell == longer[road.size - at] })
}

// Whether the route joins on to a loco that's at `loco`, or else in the shed, and takes it the rest
// of its way. Only a train that's back in the shed has no route.
pub fn leads_home(
  layout: Layout,
  way: WayId,
  loco: Cell?,
  is_homeward: Bool,
  route: [Leg],
) -> Bool {
  if route.is_empty() { return loco is none and is_homeward }
  joins_on(layout, way, loco, is_homeward, route[0]) and every at, leg in route {
    matches_its_loop(layout, leg) and leg.roads.all(road => {
      is_unbroken(layout, way, road, leg.is_homeward)
        and road.last() is some(end)
        and if at + 1 < route.size {
          joins_on(layout, way, end, leg.is_homeward or turns_at(layout, way, end), route[at + 1])
        } else {
          leg.is_homeward and end == layout.mill
        }
    })
  }
}

// What's left of a round trip for a loco that's at a signal on that way, or else in the shed.
pub fn rest_of(
  layout: Layout,
  way: WayId,
  loco: Cell?,
  is_homeward: Bool,
  route: [Leg],
) -> List<Leg> {
  proved require is_round_trip(layout, way, route)
  claim result.size > 0 and leads_home(layout, way, loco, is_homeward, result)

  if route.find_where(leg => joins_on(layout, way, loco, is_homeward, leg)) is some(at) {
    return route[at..]
  }

  // Where two junctions touch, the signal for one is on the other, and so is a cell into this leg.
  at = route.find_where(leg => {
    leg.is_homeward == is_homeward
      and not leg.roads.is_empty()
      and leg.roads.all(road => road.size > 1 and road[0] == loco)
  }) else panic("the loco is on the way")

  first = Leg { roads: route[at].roads.map(road => copy road[1..]), is_homeward }
  proof one_cell_on(layout, way, loco, route, at, first)
  [first] + route[at + 1..]
}

fn joins_on(layout: Layout, way: WayId, loco: Cell?, is_homeward: Bool, leg: Leg) -> Bool {
  leg.is_homeward == is_homeward and not leg.roads.is_empty() and leg.roads.all(road => {
    road.first() is some(cell) and may_enter(layout, way, loco, cell, is_homeward)
  })
}

pub fn may_enter(layout: Layout, way: WayId, loco: Cell?, cell: Cell, is_homeward: Bool) -> Bool {
  from = loco else return cell == layout.mill and not is_homeward
  may_run(layout, way, from, cell, is_homeward)
}

pub fn is_unbroken(layout: Layout, way: WayId, road: [Cell], is_homeward: Bool) -> Bool {
  every at in 1..road.size { may_run(layout, way, road[at - 1], road[at], is_homeward) }
}

// Whether a train whose cars are on these cells may make the move.
pub spec fn is_allowed(
  layout: Layout,
  way: WayId,
  cars: [Cell],
  is_homeward: Bool,
  move: Move,
) -> Bool {
  loco = cars.first()
  match move {
    :leave_shed(cell) => cars.size == 0 and cell == layout.mill and not is_homeward
    :run(cell) => loco is some(from) and may_run(layout, way, from, cell, is_homeward)
    :couple(cell, siding) => loco is some(from)
      and may_run(layout, way, from, cell, is_homeward)
      and match siding {
        :mill => not is_homeward
        :farm(source) =>
          is_homeward and source < layout.farms.size and cars.has(layout.farms[source].cell)
      }
    :uncouple(:mill) => cars.size > 1 and cars[0] == layout.mill and is_homeward
    :uncouple(:farm(receiver)) => cars.size > 1
      and receiver < layout.farms.size
      and cars[0] == layout.farms[receiver].cell
      and not is_homeward
    :turn_round => cars.size == 1
      and way.farm < layout.farms.size
      and cars[0] == layout.farms[way.farm].cell
      and not is_homeward
    :enter_shed => cars.size == 1 and cars[0] == layout.mill and is_homeward
  }
}

pub spec fn are_allowed(
  layout: Layout,
  way: WayId,
  cars: [Cell],
  is_homeward: Bool,
  moves: [Move],
) -> Bool {
  claim if result and is_homeward { not moves.has(:turn_round) }

  move = moves.first() else return true
  is_allowed(layout, way, cars, is_homeward, move)
    and are_allowed(layout, way, after(cars, move), is_homeward or move is :turn_round, moves[1..])
}

// The moves that the train has been granted are allowed, and its route leads home from where they
// end. `has_turned` says whether it will have turned round by then.
pub spec fn is_on_course(layout: Layout, way: WayId, has_turned: Bool, train: Train) -> Bool {
  (has_turned or not train.moves.has(:turn_round))
    and are_allowed(layout, way, train.cars, is_heading_home(has_turned, train), train.moves)
    and leads_home(layout, way, train.berth.first(), has_turned, train.route)
}

pub spec fn is_heading_home(has_turned: Bool, train: Train) -> Bool {
  has_turned and not train.moves.has(:turn_round)
}

// Each bin is on the cell that the car in front of it has just come from.
pub spec fn is_in_one_piece(layout: Layout, way: WayId, has_turned: Bool, train: Train) -> Bool {
  every at in 1..train.cars.size {
    may_run(layout, way, train.cars[at], train.cars[at - 1], is_heading_home(has_turned, train))
  }
}

// `trail` is the track that the loco has run since the mill or, homeward, since its farm. It keeps
// to the way, and the train stands on the end of it.
pub spec fn is_on_trail(
  layout: Layout,
  way: WayId,
  has_turned: Bool,
  train: Train,
  trail: [Cell],
) -> Bool {
  is_homeward = is_heading_home(has_turned, train)
  start = trail.first() else return train.cars.size == 0
  is_unbroken(layout, way, trail, is_homeward)
    and if is_homeward { layout.farms.get(way.farm)?.cell == start } else { start == layout.mill }
    and 0 < train.cars.size <= trail.size
    and every at, cell in train.cars { cell == trail[trail.size - 1 - at] }
}

pub spec fn trail_after(trail: [Cell], move: Move) -> [Cell] {
  match move {
    :leave_shed(cell) | :run(cell) | :couple(cell, _) => trail + [cell]
    :uncouple(_) => trail
    :turn_round => trail[max(trail.size - 1, 0)..]
    :enter_shed => []
  }
}

pub fn extend_trail(edit trail: List<Cell>, move: Move) {
  claim trail == trail_after(old trail, move)

  if move.target() is some(cell) { trail.push(cell) }
  if move is :turn_round { trail = copy trail.last_items(1) }
  if move is :enter_shed { trail.clear() }
}
