fn columns(layout: Layout, legs: [Leg]) -> List<List<List<Int>>> {
  legs.map(leg => leg.roads.map(road => road.map(cell => layout.points[cell].x)))
}

test "a route runs out to the farm and back, with a choice of roads at a loop" {
  layout = layout.read("  +-+ \" \"\n@-+-+-A-B")
  legs = route(layout, WayId { farm: 1 })
  expect columns(layout, legs) == [
    [[0, 1]],
    [[2, 3], [2, 2, 3, 4]],
    [[4, 5, 6]],
    [[7, 8]],
    [[7, 6]],
    [[5]],
    [[4, 3], [4, 4, 3, 2]],
    [[2, 1, 0]],
  ]
  expect legs.map(leg => leg.loop_id) == [none, 0, none, none, none, none, 0, none]
  expect layout.farms.map(farm => farm.ways[0].length) == [6, 8]
}

test "a junction may touch the mill or a farm" {
  branching = layout.read("@+A- \"\n |")
  expect columns(branching, route(branching, WayId { farm: 0 })) == [[[0]], [[1, 2]], [[1, 0]]]
}
