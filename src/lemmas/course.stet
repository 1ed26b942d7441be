part of course

pub proof fn one_more_move(
  layout: Layout,
  way: WayId,
  cars: [Cell],
  is_homeward: Bool,
  moves: [Move],
  move: Move,
) {
  claim after_all(cars, moves + [move]) == after(after_all(cars, moves), move)
  claim are_allowed(layout, way, cars, is_homeward, moves + [move])
    == (are_allowed(layout, way, cars, is_homeward, moves)
      and is_allowed(
        layout,
        way,
        after_all(cars, moves),
        is_homeward or moves.has(:turn_round),
        move,
      ))

  if moves.first() is some(first) {
    one_more_move(
      layout,
      way,
      after(cars, first),
      is_homeward or first is :turn_round,
      moves[1..],
      move,
    )
  }
}

pub proof fn next_leg(
  layout: Layout,
  way: WayId,
  loco: Cell?,
  is_homeward: Bool,
  route: [Leg],
  road: List<Cell>,
) {
  require route.size > 0
    and leads_home(layout, way, loco, is_homeward, route)
    and route[0].roads.has(road)
  claim road.size > 0
    and may_enter(layout, way, loco, road[0], is_homeward)
    and is_unbroken(layout, way, road, is_homeward)
  claim if is_homeward and road.last() == layout.mill {
    route.size == 1
  } else {
    leads_home(
      layout,
      way,
      road.last(),
      is_homeward or turns_at(layout, way, road[road.size - 1]),
      route[1..],
    )
  }
}

pub proof fn stays_on_course(
  layout: Layout,
  way: WayId,
  has_turned: Bool,
  before: Train,
  move: Move,
  now: Train,
) {
  require is_on_course(layout, way, has_turned, before) and has_made(before, move, now)
  claim is_on_course(layout, way, has_turned, now)
  claim if is_in_one_piece(layout, way, has_turned, before) {
    is_in_one_piece(layout, way, has_turned, now)
  }

  claim now.is_home() == (move is :enter_shed)
  claim if now.is_home() { now.route.size == 0 }
}

// Moves that leave a train off the line end with its going into the shed.
pub proof fn leaves_by_the_shed(
  layout: Layout,
  way: WayId,
  cars: [Cell],
  is_homeward: Bool,
  moves: [Move],
) {
  require moves.size > 0 and are_allowed(layout, way, cars, is_homeward, moves)
  claim if after_all(cars, moves).size == 0 { moves.last() == :enter_shed }

  if moves.size > 1 {
    leaves_by_the_shed(
      layout,
      way,
      after(cars, moves[0]),
      is_homeward or moves[0] is :turn_round,
      moves[1..],
    )
  }
}

pub proof fn cars_are_apart(
  layout: Layout,
  way: WayId,
  has_turned: Bool,
  train: Train,
  count: Int,
) {
  require is_in_one_piece(layout, way, has_turned, train) and 0 <= count <= train.cars.size
  claim every behind in 0..count {
    every ahead in 0..behind {
      milepost(layout, way, train.cars[ahead]) is some(front)
        and milepost(layout, way, train.cars[behind]) is some(back)
        and if is_heading_home(has_turned, train) { front < back } else { front > back }
    }
  }

  if count > 0 { cars_are_apart(layout, way, has_turned, train, count - 1) }
}

// `first` is the leg at `at`, without the cell that the loco is on.
proof fn one_cell_on(layout: Layout, way: WayId, loco: Cell?, route: [Leg], at: Size, first: Leg) {
  require is_round_trip(layout, way, route) and at < route.size and route[at].roads.size > 0
  require first.loop_id is none and first.is_homeward == route[at].is_homeward
  require first.roads.size == route[at].roads.size and every choice, road in route[at].roads {
    road.size > 1 and road[0] == loco and first.roads[choice] == road[1..]
  }

  claim leads_home(layout, way, loco, first.is_homeward, [first] + route[at + 1..])
}

// Mileposts only rise going out and only fall coming home, so the next cell is a new one.
pub proof fn never_comes_back(
  layout: Layout,
  way: WayId,
  trail: [Cell],
  is_homeward: Bool,
  next: Cell,
) {
  require trail.last() is some(last) and may_run(layout, way, last, next, is_homeward)
  require is_unbroken(layout, way, trail, is_homeward)
  claim not trail.has(next)

  lies_behind(layout, way, trail, is_homeward, next, 0)
}

proof fn lies_behind(
  layout: Layout,
  way: WayId,
  trail: [Cell],
  is_homeward: Bool,
  next: Cell,
  from: Int,
) {
  require trail.last() is some(last) and may_run(layout, way, last, next, is_homeward)
  require is_unbroken(layout, way, trail, is_homeward) and 0 <= from < trail.size
  claim every at in from..trail.size {
    milepost(layout, way, next) is some(front)
      and milepost(layout, way, trail[at]) is some(back)
      and if is_homeward { front < back } else { front > back }
  }

  decreases trail.size - from

  if from + 1 < trail.size { lies_behind(layout, way, trail, is_homeward, next, from + 1) }
}
