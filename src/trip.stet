// A trip runs from the mill to one farm and back. It leaves empty bins on the way out, so that the
// loco turns round alone, and gathers full ones all the way home.
import ./course { is_round_trip }
import ./layout { Cell, FarmId, Layout, Stretch }
import ./train { Leg }
import ./ways { WayId }

pub data Delivery { farm: FarmId, bins: Size }

// This describes the trip as it will be once the train has made the moves that it's been granted.
pub data Trip {
  // The way that she plans to take, which also says which farm she's to turn at.
  way: WayId,
  // The most bins that the loco can pull.
  haul: Size,
  // The empties that are still to be left.
  deliveries: List<Delivery> = [],
  has_turned: Bool = false,
}

pub fn routes(layout: Layout) -> Map<WayId, List<Leg>> {
  claim every way, legs in result { is_round_trip(layout, way, legs) }

  var found = Map<WayId, List<Leg>>()
  for id, farm in layout.farms {
    for rank in 0..farm.ways.size {
      way = WayId { farm: id, rank }
      found[way] = route(layout, way)
    }
  }

  found
}

// There's a signal before each junction, and at each farm.
pub fn route(layout: Layout, way: WayId) -> List<Leg> {
  claim is_round_trip(layout, way, result)

  line = layout.way(way).line
  var legs = line.map(stretch => leg_along(layout, stretch, is_outward: true))
  for _, stretch in reverse line { legs.push(leg_along(layout, stretch, is_outward: false)) }
  for edit road in legs[0].roads { road.insert(0, layout.mill) }

  // A farm may be right beside a junction.
  legs.retain(leg => not leg.roads[0].is_empty())
  if not is_round_trip(layout, way, legs) { panic("a way follows the track") }
  legs
}

fn leg_along(layout: Layout, stretch: Stretch, is_outward: Bool) -> Leg {
  var roads = layout.roads(stretch)
  (start, end) = if is_outward { (stretch.from, stretch.to) } else { (stretch.to, stretch.from) }
  for edit road in roads {
    if not is_outward { road.reverse() }
    if not layout.is_stop(start) { road.insert(0, start) }
    if layout.is_stop(end) { road.push(end) }
  }

  Leg { roads, loop_id: stretch.loop_id, is_homeward: not is_outward }
}
