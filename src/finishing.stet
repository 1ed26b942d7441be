// Looks for an order in which every train can finish: each in turn runs from its berth to the shed,
// while those that come after it stand at theirs. It's the banker's algorithm, with track for
// money.
//
// Throughout, `closed` says whether each cell of the railway is closed, and `gone` lists the trains
// that have finished already.
import ./layout { Cell }
import ./train { Leg, Train, TrainId }

// The trains that are left over can't finish, since each is in the way of another.
pub type Outlook = order(List<TrainId>) | jam(List<TrainId>)

pub spec fn is_passable(
  trains: [Train],
  closed: [Bool],
  gone: [TrainId],
  id: Int,
  cell: Int,
) -> Bool {
  0 <= cell < closed.size and not closed[cell] and every other in 0..trains.size {
    other == id or gone.has(other) or not trains[other].berth.has(cell)
  }
}

pub spec fn can_finish(trains: [Train], closed: [Bool], gone: [TrainId], id: Int) -> Bool {
  0 <= id < trains.size and every leg in trains[id].route {
    any road in leg.roads {
      every cell in road { is_passable(trains, closed, gone, id, cell) }
    }
  }
}

spec fn finish_in_turn(trains: [Train], closed: [Bool], order: [TrainId]) -> Bool {
  every at in 0..order.size { can_finish(trains, closed, order[..at], order[at]) }
}

pub spec fn is_finishing_order(trains: [Train], closed: [Bool], order: [TrainId]) -> Bool {
  finish_in_turn(trains, closed, order) and every id in 0..trains.size { order.has(id) }
}

pub spec fn has_no_repeats(order: [TrainId]) -> Bool {
  every later in 0..order.size {
    every earlier in 0..later { order[earlier] != order[later] }
  }
}

// A train with no route left is home, or has been granted the road there, so none can overtake it.
pub spec fn has_no_overtaking(trains: [Train], order: [TrainId]) -> Bool {
  every later in 0..order.size {
    every earlier in 0..later {
      has_route_left(trains, order[later]) or not has_route_left(trains, order[earlier])
    }
  }
}

spec fn has_route_left(trains: [Train], id: Int) -> Bool {
  0 <= id < trains.size and trains[id].route.size > 0
}

pub spec fn has_no_order(trains: [Train], closed: [Bool]) -> Bool {
  every order: [TrainId] { not is_finishing_order(trains, closed, order) }
}

// A train that finishes only ever frees track, so no choice here has to be taken back.
pub fn search(trains: [Train], closed: [Bool]) -> Outlook {
  claim if result is :order(order) { is_finishing_order(trains, closed, order) }
  claim if result is :order(order) { has_no_overtaking(trains, order) and has_no_repeats(order) }
  claim if result is :jam(_) { has_no_order(trains, closed) }

  var gone =
    List.filled_by(trains.size, id => TrainId(id)).filter(id => trains[id].route.is_empty())
  while sweep(trains, closed, edit gone) {}

  var left = List<TrainId>()
  for id in 0..trains.size {
    invariant if left.is_empty() {
      every earlier in 0..id { gone.has(earlier) }
    }

    invariant every each in left { 0 <= each < trains.size and not gone.has(each) }

    if not gone.has(id) { left.push(id) }
  }

  if left.is_empty() { return :order(gone) }
  prove every order: [TrainId] { not is_finishing_order(trains, closed, order) } by {
    if finish_in_turn(trains, closed, order) {
      gets_no_further(trains, closed, gone, order, order.size)

      // So every order leaves out a train that this one left out.
      prove not order.has(left[0])
    }
  }

  :jam(left)
}

// If no more trains can finish after those in `gone`, no other order gets any more of them home.
proof fn gets_no_further(
  trains: [Train],
  closed: [Bool],
  gone: [TrainId],
  order: [TrainId],
  count: Int,
) {
  require every id in 0..trains.size { gone.has(id) or not can_finish(trains, closed, gone, id) }
  require finish_in_turn(trains, closed, order) and 0 <= count <= order.size
  claim every id in order[..count] { gone.has(id) }

  if count > 0 { gets_no_further(trains, closed, gone, order, count - 1) }
}

// Goes once through the trains, and adds each that can finish. Returns whether there were any.
fn sweep(trains: [Train], closed: [Bool], edit gone: List<TrainId>) -> Bool {
  proved require finish_in_turn(trains, closed, gone)
  proved require every id in 0..trains.size { has_route_left(trains, id) or gone.has(id) }
  proved require has_no_overtaking(trains, gone) and has_no_repeats(gone)
  claim finish_in_turn(trains, closed, gone)
    and has_no_overtaking(trains, gone)
    and has_no_repeats(gone)
  claim every id in old gone { gone.has(id) }
  claim result
    or every id in 0..trains.size { gone.has(id) or not can_finish(trains, closed, gone, id) }

  var has_added = false
  for id in 0..trains.size {
    if not gone.has(id) and first_blocked_leg(trains, closed, gone, id) is none {
      gone.push(id)
      has_added = true
    }
  }

  has_added
}

fn first_blocked_leg(trains: [Train], closed: [Bool], gone: [TrainId], id: TrainId) -> Size? {
  claim (result is none) == can_finish(trains, closed, gone, id)

  is_blocked = obstacles(trains, closed, gone, id)
  trains[id].route.find_where(leg => leg.roads.all(road => road.any(cell => is_blocked[cell])))
}

// Whether train `id` would find each cell closed, or another train standing on it.
fn obstacles(trains: [Train], closed: [Bool], gone: [TrainId], id: TrainId) -> List<Bool> {
  claim result.size == closed.size
  claim every cell in 0..closed.size { result[cell] != is_passable(trains, closed, gone, id, cell) }

  var is_blocked = copy closed
  for other, train in trains {
    if train.berth.is_empty() { continue }
    if other != id and not gone.has(other) { mark(edit is_blocked, train.berth) }
  }

  is_blocked
}

pub fn mark(edit marks: List<Bool>, cells: [Cell]) {
  claim marks.size == (old marks).size
  claim every cell in 0..marks.size { marks[cell] == ((old marks)[cell] or cells.has(cell)) }

  for cell in cells { marks[cell] = true }
}

// The first train that `id` would run up against in a jam, of which it has to be a part, out of the
// trains `ahead`, which it could have got home after. There's always one, unless its route is new.
pub fn first_in_the_way(
  trains: [Train],
  closed: [Bool],
  jam: [TrainId],
  id: TrainId,
  ahead: [TrainId],
) -> TrainId? {
  claim if result is some(other) { other != id and jam.has(other) and ahead.has(other) }
  claim if result is some(other) {
    any leg in trains[id].route { is_on(trains[other], leg) }
  }

  gone = List.filled_by(trains.size, each => TrainId(each)).filter(each => not jam.has(each))
  at = first_blocked_leg(trains, closed, gone, id) else panic("a train in a jam can't finish")
  leg = trains[id].route[at]
  jam.first_where(other => other != id and ahead.has(other) and is_on(trains[other], leg))
}

pub fn is_on(train: Train, leg: Leg) -> Bool {
  leg.roads.any(road => road.any(cell => train.berth.has(cell)))
}
