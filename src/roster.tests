import ./samples
import ./ways { WayId }

// A has 3 bins of cane and B has 6.
const picture = """
         '''       ''''''
  @-------A----------B
  """

const uncut = [Field { sent: 0, cut: 0 }, Field { sent: 0, cut: 0 }]
const all_cut = [Field { sent: 3, cut: 3 }, Field { sent: 6, cut: 6 }]

fn choose(
  bins: Size,
  full: [Size],
  fields: [Field],
  underway: [Trip],
  haul: Size,
  only_to: FarmId? = none,
) -> Trip? {
  layout = layout.read(samples.with_cane(picture))
  next_trip(
    layout,
    [],
    Railway.new(layout.points.size, 1, bins, full),
    fields,
    underway,
    haul,
    only_to,
  )
}

fn shares(chosen: Trip?) -> List<(Int, Int)> {
  (chosen else panic("there's a trip")).deliveries.map(each => (each.farm, each.bins))
}

test "the far farm is served first, and what's left goes to the one on the way" {
  expect shares(choose(20, [0, 0], uncut, [], 7)) == [(1, 6), (0, 1)]
  expect shares(choose(4, [0, 0], uncut, [], 7)) == [(1, 4)]
}

test "a train takes no more than it can draw out of the mill before its first farm" {
  expect shares(choose(20, [0, 0], uncut, [], 20)) == [(1, 6), (0, 2)]
}

test "a loco runs light to fetch full bins, unless another is on its way for them" {
  fetch = Trip { way: WayId { farm: 1 }, haul: 7 }
  expect choose(20, [0, 5], all_cut, [], 7) == fetch
  expect choose(20, [0, 5], all_cut, [fetch], 7) is none
  expect choose(20, [0, 0], all_cut, [], 7) is none
}

test "a loco with a farm goes there or nowhere, and still leaves empties on the way" {
  expect shares(choose(20, [0, 0], uncut, [], 7, only_to: 0)) == [(0, 3)]
  expect shares(choose(20, [0, 0], uncut, [], 7, only_to: 1)) == [(1, 6), (0, 1)]
  expect choose(20, [0, 5], all_cut, [], 7, only_to: 0) is none
}
