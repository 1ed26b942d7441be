// Which ways a driver may take from where she stands. Whether she can have the track is left to
// driver.stet.
import ./course { is_round_trip, is_unbroken, leads_home, rest_of }
import ./draft { Draft }
import ./layout { Cell, Layout, SectionState }
import ./train { Leg }
import ./ways { WayId, shortest_open }

// A way, and the rest of her trip if she takes it.
pub data Plan { way: WayId, route: List<Leg> }

// Returns the plan that she has and each that she may change to, shortest first. `standing` is her
// train and her trip, and `trail` is the track that she has run since the mill or her farm.
pub fn permitted(
  layout: Layout,
  states: [SectionState],
  routes: Map<WayId, List<Leg>>,
  standing: Draft,
  trail: [Cell],
  route: [Leg],
) -> List<Plan> {
  proved require every way, whole in routes { is_round_trip(layout, way, whole) }

  spec own = Plan { way: standing.trip.way, route }

  // She may always keep the way that she has.
  claim if own.way.rank < layout.farms[own.way.farm].ways.size { result.has(own) }

  // Any other goes to the same farm, takes in the track that she has run, and leads home from here.
  claim every plan in result {
    plan == own
      or (plan.way != own.way
        and plan.way.farm == own.way.farm
        and plan.route.size > 0
        and is_unbroken(layout, plan.way, trail, standing.trip.has_turned)
        and leads_home(
          layout,
          plan.way,
          standing.cars.first(),
          standing.trip.has_turned,
          plan.route,
        ))
  }

  trip = standing.trip
  var found = List<Plan>()
  for rank in 0..layout.farms[trip.way.farm].ways.size {
    way = WayId { ..trip.way, rank }
    if way == trip.way {
      found.push(Plan { way, route })
    } else if may_change_to(layout, states, standing, trail, way) {
      rest = rest_of(layout, way, standing.cars.first(), trip.has_turned, routes[way])
      if has_room_to_draw_out(layout, standing, rest) { found.push(Plan { way, route: rest }) }
    }
  }

  found
}

fn may_change_to(
  layout: Layout,
  states: [SectionState],
  standing: Draft,
  trail: [Cell],
  id: WayId,
) -> Bool {
  way = layout.way(id)
  way.is_open(layout, states)
    and way.length <= 2 * layout.way(shortest_open(layout, states, id.farm)).length
    and is_unbroken(layout, id, trail, standing.trip.has_turned)
    and standing.trip.deliveries.all(each => way.mileposts.has(layout.farms[each.farm].cell))
}

// A train gains one car for each cell that it runs, and has to be whole before it leaves any bins.
// A way that has been opened since its empties were shared out may be too short for that.
fn has_room_to_draw_out(layout: Layout, standing: Draft, route: [Leg]) -> Bool {
  deliveries = standing.trip.deliveries
  first = route.find_where(
    leg => deliveries.any(each => leg.roads[0].has(layout.farms[each.farm].cell))
  ) else return true
  cars_to_come = 1 + deliveries.sum(each => each.bins) - standing.cars.size
  cars_to_come <= route[..=first].sum(leg => leg.roads[0].size)
}
