// Where a train on a trip to `farm` may go, by the drawn track alone. It says nothing of other
// trains, which are the dispatcher's concern.
import ./layout { Cell, FarmId, Layout }
import ./train { Leg }

// Whether a loco may run from one cell to the other. It keeps going away from the mill until it
// reaches its farm, and then keeps going toward it, so it can't double back anywhere else.
pub fn may_run(layout: Layout, farm: FarmId, from: Cell, to: Cell, is_homeward: Bool) -> Bool {
  miles = layout.mileposts
  if from >= min(miles.size, layout.joins.size) or to >= miles.size { return false }
  layout.joins[from].has(to)
    and if is_homeward {
      miles[to] < miles[from] and from != layout.mill
    } else {
      miles[to] > miles[from] and to != layout.mill and not turns_at(layout, farm, from)
    }
}

pub fn turns_at(layout: Layout, farm: FarmId, cell: Cell) -> Bool {
  cell != layout.mill and layout.farm_at(cell) == farm
}

// Whether the route takes a train from the shed to its farm and back, whichever roads it chooses.
pub fn is_round_trip(layout: Layout, farm: FarmId, route: [Leg]) -> Bool {
  leads_home(layout, farm, none, false, route)
}

// Whether the route joins on to a loco that's at `loco`, or else in the shed, and takes it the rest
// of its way. Only a train that's back in the shed has no route.
pub fn leads_home(
  layout: Layout,
  farm: FarmId,
  loco: Cell?,
  is_homeward: Bool,
  route: [Leg],
) -> Bool {
  if route.is_empty() { return loco is none and is_homeward }
  joins_on(layout, farm, loco, is_homeward, route[0]) and every at, leg in route {
    leg.roads.all(road => {
      is_unbroken(layout, farm, road, leg.is_homeward)
        and road.last() is some(end)
        and if at + 1 < route.size {
          joins_on(layout, farm, end, leg.is_homeward or turns_at(layout, farm, end), route[at + 1])
        } else {
          leg.is_homeward and end == layout.mill
        }
    })
  }
}

fn joins_on(layout: Layout, farm: FarmId, loco: Cell?, is_homeward: Bool, leg: Leg) -> Bool {
  leg.is_homeward == is_homeward and not leg.roads.is_empty() and leg.roads.all(road => {
    road.first() is some(cell) and may_enter(layout, farm, loco, cell, is_homeward)
  })
}

pub fn may_enter(layout: Layout, farm: FarmId, loco: Cell?, cell: Cell, is_homeward: Bool) -> Bool {
  from = loco else return cell == layout.mill and not is_homeward
  may_run(layout, farm, from, cell, is_homeward)
}

pub fn is_unbroken(layout: Layout, farm: FarmId, road: [Cell], is_homeward: Bool) -> Bool {
  every at in 1..road.size { may_run(layout, farm, road[at - 1], road[at], is_homeward) }
}
