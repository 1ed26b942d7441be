// A trip runs from the mill to one farm and back. It leaves empty bins on the way out, so that the
// loco turns round alone, and gathers full ones all the way home.
import ./course { is_round_trip }
import ./layout { Cell, FarmId, Layout, Stretch }
import ./train { Leg }

pub data Delivery { farm: FarmId, bins: Size }

// This describes the trip as it will be once the train has made the moves that it's been granted.
pub data Trip {
  farm: FarmId,
  // The most bins that the loco can pull.
  haul: Size,
  // The empties that are still to be left.
  deliveries: List<Delivery> = [],
  has_turned: Bool = false,
}

// There's a signal before each junction, and at each farm.
pub fn route(layout: Layout, farm: FarmId) -> List<Leg> {
  claim is_round_trip(layout, farm, result)

  line = layout.farms[farm].line
  var legs = line.map(stretch => leg_along(layout, stretch, is_outward: true))
  for _, stretch in reverse line { legs.push(leg_along(layout, stretch, is_outward: false)) }
  for edit road in legs[0].roads { road.insert(0, layout.mill) }

  // A farm may be right beside a junction.
  legs.retain(leg => not leg.roads[0].is_empty())
  if not is_round_trip(layout, farm, legs) { panic("a farm's line follows the track") }
  legs
}

// A train gains at most one bin for each cell that it runs, so this is also the most that it can
// have drawn out of the mill when it reaches the farm.
pub fn cells_to(layout: Layout, farm: FarmId) -> Int {
  layout.farms[farm].line.sum(stretch => stretch.main.size + 1)
}

fn leg_along(layout: Layout, stretch: Stretch, is_outward: Bool) -> Leg {
  var roads: List<List<Cell>> = [stretch.main]
  if stretch.loop_id is some(id) { roads.push(layout.sections[id].road) }
  (start, end) = if is_outward { (stretch.from, stretch.to) } else { (stretch.to, stretch.from) }
  for edit road in roads {
    if not is_outward { road.reverse() }
    if not layout.is_stop(start) { road.insert(0, start) }
    if layout.is_stop(end) { road.push(end) }
  }

  Leg { roads, loop_id: stretch.loop_id, is_homeward: not is_outward }
}
