import ./trip

// The loop's longer road is 0 1 2. The line is 3 to 11, with the mill at 3, A at 9 and B at 11.
const picture = "  +-+ \" \"\n@-+-+-A-B"
const farm_a = WayId { farm: 0 }
const farm_b = WayId { farm: 1 }

fn outward(take roads: List<List<Cell>>) -> Leg { Leg { roads } }

fn homeward(take roads: List<List<Cell>>) -> Leg { Leg { roads, is_homeward: true } }

test "a route is a round trip only to its own farm" {
  layout = layout.read(picture)
  route = [outward([[3, 4, 5, 6, 7, 8, 9]]), homeward([[8, 7, 6, 5, 4, 3]])]
  expect is_round_trip(layout, farm_a, route) and not is_round_trip(layout, farm_b, route)
  expect not is_round_trip(layout, farm_a, trip.route(layout, farm_b))
}

test "a route that has lost a leg, a cell or all of a leg's roads isn't a round trip" {
  layout = layout.read(picture)
  whole = trip.route(layout, farm_b)
  expect is_round_trip(layout, farm_b, whole) and not is_round_trip(layout, farm_b, [])
  for at, leg in whole {
    expect not is_round_trip(layout, farm_b, whole[..at] + whole[at + 1..])
    var broken = copy whole
    broken[at].roads = []
    expect not is_round_trip(layout, farm_b, broken)
    for choice, road in leg.roads {
      for gap in 0..road.size {
        broken[at] = leg
        _ = broken[at].roads[choice].remove(gap)
        expect not is_round_trip(layout, farm_b, broken)
      }
    }
  }
}

test "a route can't double back, or use a loop to turn round" {
  layout = layout.read(picture)
  home = homeward([[8, 7, 6, 5, 4, 3]])
  expect not is_round_trip(layout, farm_a, [outward([[3, 4, 5, 4, 5, 6, 7, 8, 9]]), home])
  expect not is_round_trip(layout, farm_a, [outward([[3, 4, 5, 0, 1, 2, 7, 6, 7, 8, 9]]), home])
  expect not is_round_trip(layout, farm_a, [
    outward([[3, 4, 5, 0, 1, 2, 7]]),
    homeward([[6, 5, 4, 3]]),
  ])
}

test "a leg can't name a loop that isn't its own" {
  layout = layout.read(picture)
  expect matches_its_loop(layout, Leg { roads: [[5, 6], [5, 0, 1, 2]], loop_id: 0 })
  expect matches_its_loop(layout, Leg {
    roads: [[7, 6], [7, 2, 1, 0]],
    loop_id: 0,
    is_homeward: true,
  })

  expect not matches_its_loop(layout, Leg { roads: [[5, 6], [5, 0, 1, 2]], loop_id: 1 })
  expect not matches_its_loop(layout, Leg { roads: [[5, 0, 1, 2], [5, 6]], loop_id: 0 })
  expect not matches_its_loop(layout, Leg { roads: [[3, 4]], loop_id: 0 })
}

test "a train that's on the line needs a route that joins on to it" {
  layout = layout.read(picture)
  rest = [homeward([[5, 4, 3]])]
  expect leads_home(layout, farm_a, each(6, 0), true, rest)
  expect not leads_home(layout, farm_a, each(none, 7, 4), true, rest)
  expect not leads_home(layout, farm_a, each(3, 4), true, [])
}
