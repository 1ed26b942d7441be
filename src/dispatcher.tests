// The line in these tests runs 0 1 2, then through a loop by 3 4 or by 5 6, and then 7 8 9. There's
// a shed at each end.
const west = Leg { roads: [[0, 1, 2]] }
const passing_loop = Leg { roads: [[3, 4], [5, 6]] }
const east = Leg { roads: [[7, 8, 9]] }

const from_east: List<Move> = [:leave_shed(9), :couple(8, :mill), :couple(7, :mill)]
const from_west: List<Move> = [:leave_shed(0), :couple(1, :mill), :run(2)]

fn Dispatcher.run_to_berth(edit self, id: TrainId) {
  while not @trains[id].moves.is_empty() { _ = @make_move(id) }
}

test "track that has been granted is refused to another train until the last bin has left it" {
  var dispatcher = Dispatcher.new(10, 2)
  expect dispatcher.request(0, from_west, [passing_loop, east]) == :granted
  for _ in from_west {
    expect dispatcher.request(1, [:leave_shed(0)], [west]) == :held_by(0)
    _ = dispatcher.make_move(0)
  }

  expect dispatcher.request(1, [:leave_shed(0)], [west]) == :granted
  expect dispatcher.order == [0, 1]
}

test "free track is refused if two trains would face each other, but the loop beyond is granted" {
  var dispatcher = Dispatcher.new(10, 2)
  expect dispatcher.request(1, from_east, [passing_loop, west]) == :granted
  expect dispatcher.request(0, from_west, [passing_loop, east]) == :would_meet(1)
  expect dispatcher.trains[0].is_home()
  expect dispatcher.request(0, from_west + [:run(5), :run(6)], [east]) == :granted
  expect dispatcher.order == [1, 0]

  // The other train has to wait until this one is in the clear.
  dispatcher.run_to_berth(1)
  through: List<Move> = [:run(4), :run(3), :run(2), :run(1), :run(0)]
  expect dispatcher.request(1, through, []) == :held_by(0)
  dispatcher.run_to_berth(0)
  expect dispatcher.request(1, through, []) == :granted
}

test "a loop is refused to a train that's one bin too long for it" {
  var dispatcher = Dispatcher.new(10, 2)
  expect dispatcher.request(1, from_east, [passing_loop, west]) == :granted
  expect dispatcher.request(0, from_west + [:couple(5, :mill), :run(6)], [east]) == :would_meet(1)
}

test "a loop can't be closed while a train holds it or needs it" {
  var dispatcher = Dispatcher.new(10, 2)
  expect dispatcher.request(1, from_east, [passing_loop, west]) == :granted
  expect dispatcher.request(0, from_west + [:run(3), :run(4)], [east]) == :granted
  expect not dispatcher.close([3, 4]) and not dispatcher.close([5, 6])
}

test "a closed loop is refused until it's opened" {
  var dispatcher = Dispatcher.new(10, 1)
  into_loop = from_west + [:run(5), :run(6)]
  expect dispatcher.close([5, 6]) and dispatcher.request(0, into_loop, [east]) == :closed
  dispatcher.open([5, 6])
  expect dispatcher.request(0, into_loop, [east]) == :granted
}

test "closing and opening track leaves the rest as it was" {
  var dispatcher = Dispatcher.new(4, 1)
  expect dispatcher.close([1, 2]) and dispatcher.closed == [false, true, true, false]
  expect dispatcher.close([3]) and dispatcher.closed == [false, true, true, true]
  dispatcher.open([0, 2])
  expect dispatcher.closed == [false, true, false, true]
}
