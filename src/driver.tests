import ./layout { Cell, SectionState }
import ./samples
import ./trip { Delivery }
import ./ways { WayId }

// The loop has room for a loco and three bins.
const picture = """
          +--+     "          "
  @-------+--+-----A----------B
  """

type Bench { layout: Layout, railway: Railway, trips: List<Trip>, trails: List<List<Cell>> }

fn Bench.new(trips: [Trip], full: [Size], drawing: Str = picture) -> Bench {
  layout = layout.read(drawing)
  Bench {
    layout,
    railway: Railway.new(layout.points.size, trips.size, 40, full),
    trips,
    trails: List.filled(trips.size, List<Cell>()),
  }
}

// Asks for track, and runs over whatever is granted.
fn Bench.go(edit self, id: TrainId) -> Wait? {
  engine = @railway.dispatcher.trains[id]
  legs = if engine.is_home() { trip.route(@layout, @trips[id].way) } else { engine.route }
  states = @layout.sections.map(_ => SectionState.open)
  standing = Draft { trip: @trips[id], cars: engine.cars }
  permitted = plans.permitted(@layout, states, trip.routes(@layout), standing, @trails[id], legs)
  wait = ask(edit @railway, @layout, id, edit @trips[id], permitted)
  while not @railway.dispatcher.trains[id].moves.is_empty() {
    course.extend_trail(edit @trails[id], @railway.make_move(id))
  }

  wait
}

// The loco's column and row, and how many bins it has.
fn Bench.look(self, id: TrainId) -> (Int, Int, Int) {
  engine = @railway.dispatcher.trains[id]
  point = @layout.points[engine.cars[0]]
  (point.x, point.y, engine.bins())
}

fn Bench.go_to_signal(edit self, id: TrainId, count: Int) {
  for _ in 0..count { expect @go(id) is none }
}

fn taking(bins: Size) -> Trip {
  Trip { way: WayId { farm: 1 }, haul: 9, deliveries: [Delivery { farm: 1, bins }] }
}

test "a train leaves empties on the way out, and gathers what it can pull on the way home" {
  deliveries = [Delivery { farm: 1, bins: 2 }, Delivery { farm: 0, bins: 3 }]
  var bench = Bench.new([Trip { way: WayId { farm: 1 }, haul: 7, deliveries }], [5, 4])
  var loads = List<Int>()
  for _ in 0..7 {
    expect bench.go(0) is none
    loads.push(bench.look(0).2)
  }

  expect loads == [5, 5, 2, 0, 4, 7, 7]
  expect bench.go(0) is none and bench.railway.dispatcher.trains[0].is_home()
  expect bench.railway.farms.map(farm => (farm.empty, farm.full)) == [(3, 2), (2, 0)]
  expect bench.railway.mill.full == 7
}

test "a short train goes into the loop, and waits there for a long one" {
  var bench = Bench.new([taking(0), taking(3)], [0, 9])
  bench.go_to_signal(0, 5)
  expect bench.go(1) is none and bench.look(1) == (11, 0, 3)
  expect bench.go(1) == Wait { other: 0, holds_track: true }
  bench.go_to_signal(0, 3)
  expect bench.railway.dispatcher.trains[0].is_home() and bench.go(1) is none
}

test "a train that's too long for the loop stays at the mill" {
  var bench = Bench.new([taking(0), taking(4)], [0, 9])
  bench.go_to_signal(0, 5)
  expect bench.go(1) == Wait { other: 0, holds_track: false, snag: :too_short(0, 4) }
}

test "a train that would fit the loop stays at the mill if it's closed" {
  var bench = Bench.new([taking(0), taking(1)], [0, 9])
  bench.go_to_signal(0, 5)
  expect bench.railway.close(bench.layout.sections[0].road)

  // The main road would hold this train, but then nothing could get past it.
  expect bench.go(1) == Wait { other: 0, holds_track: false, snag: :closed(0) }
}

// On the ring, farm 0 is A, 1 is C and 2 is B.
fn fetching(farm: Size) -> Trip { Trip { way: WayId { farm }, haul: 6 } }

test "a driver who has turned at B, and finds a train at A, goes home by C and gathers there" {
  var bench = Bench.new([fetching(2), fetching(0)], [3, 3, 2], samples.ring([]))
  bench.go_to_signal(0, 3)
  bench.go_to_signal(1, 2)
  expect bench.look(0) == (22, 1, 0) and bench.look(1) == (10, 1, 0)

  expect bench.go(0) is none and bench.look(0) == (16, 5, 2)
  expect bench.go(0) is none and bench.look(0) == (5, 4, 5)
  expect bench.go(0) is none and bench.railway.mill.full == 5
}

test "going out, a driver changes to a longer way only if it passes the farms she has empties for" {
  deliveries: List<Delivery> = each([], [Delivery { farm: 0, bins: 1 }])
  var bench = Bench.new([Trip { ..fetching(2), deliveries }, fetching(0)], [0; 3], samples.ring([]))
  bench.go_to_signal(1, 2)
  if deliveries.is_empty() {
    expect bench.go(0) is none and bench.trips[0].way == WayId { farm: 2, rank: 1 }
    expect bench.go(0) is none and bench.look(0) == (16, 5, 0)
  } else {
    expect bench.go(0)?.other == 1 and bench.trips[0].way == WayId { farm: 2 }
  }
}

test "a driver who stands on a junction, at the signal for one that it touches, may still turn off" {
  drawing = "  +---+\n@-++--+-A\"\n   |"
  var bench = Bench.new([fetching(0)], [0], drawing)
  bench.go_to_signal(0, 2)
  expect bench.look(0) == (2, 1, 0)

  engine = bench.railway.dispatcher.trains[0]
  standing = Draft { trip: bench.trips[0], cars: engine.cars }
  routes = trip.routes(bench.layout)
  permitted = plans.permitted(bench.layout, [], routes, standing, bench.trails[0], engine.route)
  expect permitted.map(plan => plan.route[0].roads[0].size) == [3, 5]
}
