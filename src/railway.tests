fn Railway.run(edit self, moves: [Move]) {
  expect @request(0, moves, []) == :granted
  for _ in moves { _ = @make_move(0) }
}

test "a bin goes out empty, comes home full and is tipped" {
  var railway = Railway.new(3, 1, 5, [2])
  expect railway.mill == Bins { empty: 3 } and railway.farms == [Bins { full: 2 }]

  railway.run([:leave_shed(0), :couple(1, :mill), :run(2), :uncouple(:farm(0)), :turn_round])
  expect railway.mill == Bins { empty: 2 } and railway.farms == [Bins { empty: 1, full: 2 }]

  railway.fill_bin(0)
  railway.run([:couple(1, :farm(0)), :couple(0, :farm(0))])
  expect railway.farms == [Bins { full: 1 }] and railway.dispatcher.trains[0].bins() == 2

  railway.run([:uncouple(:mill), :uncouple(:mill), :enter_shed])
  railway.tip_bin()
  expect railway.mill == Bins { empty: 3, full: 1 }
}
