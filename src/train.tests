const round_trip: List<Move> = [
  :leave_shed(0),
  :couple(1, :mill),
  :run(2),
  :uncouple(:farm(0)),
  :turn_round,
  :couple(1, :farm(0)),
  :couple(0, :farm(0)),
  :uncouple(:mill),
  :uncouple(:mill),
  :enter_shed,
]

test "a train grows as it couples bins, and shrinks as it leaves them" {
  var train = Train.in_shed().granted(round_trip, []), seen = List<List<Cell>>()
  while not train.is_home() {
    _ = train.make_move()
    seen.push(train.cars)
  }

  expect seen == [[0], [1, 0], [2, 1], [2], [2], [1, 2], [0, 1, 2], [0, 1], [0], []]
}

test "it holds the track ahead, and gives up the track behind its last bin" {
  var train = Train.in_shed().granted(round_trip[..3], [])
  expect train.berth == [2, 1] and train.holds(0) and train.holds(2) and not train.holds(3)
  for _ in 0..2 { _ = train.make_move() }
  expect train.holds(0) and train.bins() == 1
  _ = train.make_move()
  expect train.cars == train.berth and not train.holds(0)
}
