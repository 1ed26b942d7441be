// Hands out track. Trains move only through this module, so its claims hold whatever their drivers
// ask for.
import ./finishing { has_no_order, has_no_overtaking, has_no_repeats, is_finishing_order }
import ./layout { Cell }
import ./train { Leg, Move, Train, TrainId, after_all, bins_gained, has_made }
import ./waiting { is_true_excuse }

pub type Dispatcher {
  pub readonly trains: List<Train>,
  // Whether each cell is closed.
  pub readonly closed: List<Bool>,
  // Once they've made the moves that they've been granted, the trains can finish in this order.
  pub readonly order: List<TrainId>,
}
  claim are_apart(@trains)
  claim is_finishing_order(@trains, @closed, @order)
  claim has_no_overtaking(@trains, @order)
  claim has_no_repeats(@order)
  claim keep_to_open_track(@trains, @closed)
  claim every method except [make_move] {
    @trains.size == (old @trains).size
      and every id, train in @trains { train.cars == (old @trains)[id].cars }
  }

pub type Answer =
  | granted
  // This train is on the track that was asked for, or has been granted it.
  | held_by(TrainId)
  | closed
  // The track is free, but there'd be no order. This is the first train that would be met, of those
  // that are ahead in the present order. On a way that she hadn't planned, there may be none.
  | would_meet(TrainId?)

spec fn are_apart(trains: [Train]) -> Bool {
  every a in 0..trains.size {
    every b in 0..trains.size {
      a == b or every cell: Cell { not (trains[a].holds(cell) and trains[b].holds(cell)) }
    }
  }
}

spec fn keep_to_open_track(trains: [Train], closed: [Bool]) -> Bool {
  every id in 0..trains.size {
    every cell in 0..closed.size { not (closed[cell] and trains[id].holds(cell)) }
  }
}

// The cell is closed, or a train other than `id` holds it.
pub spec fn is_taken(dispatcher: Dispatcher, id: Int, cell: Cell) -> Bool {
  dispatcher.closed.get(cell) == true or any other in 0..dispatcher.trains.size {
    other != id and dispatcher.trains[other].holds(cell)
  }
}

pub spec fn is_obstructed(dispatcher: Dispatcher, id: Int, moves: [Move]) -> Bool {
  any move in moves {
    move.target() is some(cell) and is_taken(dispatcher, id, cell)
  }
}

// Each leg of the route has a road that's open, and that no other train holds any of.
pub spec fn is_clear(dispatcher: Dispatcher, id: Int, route: [Leg]) -> Bool {
  every leg in route {
    any road in leg.roads {
      every cell in road { not is_taken(dispatcher, id, cell) }
    }
  }
}

// Once train `id` had made these moves, there'd be no order in which they could all finish.
pub spec fn would_jam(dispatcher: Dispatcher, id: Int, moves: [Move], route: [Leg]) -> Bool {
  trains = dispatcher.trains
  0 <= id < trains.size
    and trains[id].granted(moves, route) returns _
    and has_no_order(trains.with_item_at(id, trains[id].granted(moves, route)), dispatcher.closed)
}

// Whether this answer to a request is true of the dispatcher, as it was when it was asked.
pub spec fn is_true_answer(
  answer: Answer,
  dispatcher: Dispatcher,
  id: Int,
  moves: [Move],
  route: [Leg],
) -> Bool {
  match answer {
    :granted =>
      not is_obstructed(dispatcher, id, moves) and not would_jam(dispatcher, id, moves, route)
    :held_by(other) => other != id and other < dispatcher.trains.size and any move in moves {
      move.target() is some(cell) and dispatcher.trains[other].holds(cell)
    }
    :closed => any move in moves {
      move.target() is some(cell) and dispatcher.closed.get(cell) == true
    }
    :would_meet(ahead) => not is_obstructed(dispatcher, id, moves)
      and would_jam(dispatcher, id, moves, route)
      and if ahead is some(other) { is_true_excuse(dispatcher, id, other, route) }
  }
}

// Train `id` has been granted these moves and this route, and no other train or track has changed.
pub spec fn is_grant(
  before: Dispatcher,
  after: Dispatcher,
  id: Int,
  moves: [Move],
  route: [Leg],
) -> Bool {
  changes_only(before, after, id)
    and after.trains[id].cars == before.trains[id].cars
    and after.trains[id].moves == moves
    and after.trains[id].route == route
}

pub spec fn changes_only(before: Dispatcher, after: Dispatcher, id: Int) -> Bool {
  0 <= id < before.trains.size
    and after.trains.size == before.trains.size
    and after.closed == before.closed
    and every other in 0..after.trains.size {
      other == id or after.trains[other] == before.trains[other]
    }
}

// No train holds any of these cells, and they could all get home without them.
pub spec fn can_spare(dispatcher: Dispatcher, cells: [Cell]) -> Bool {
  not dispatcher.trains.any(train => cells.any(cell => train.holds(cell)))
    and not has_no_order(dispatcher.trains, set_all(dispatcher.closed, cells, true))
}

// The same marks, except at these cells.
pub spec fn set_all(marks: [Bool], cells: [Cell], value: Bool) -> [Bool] {
  range_list(0, marks.size).map(at => if cells.any(cell => cell == at) { value } else { marks[at] })
}

// Closing some track never makes other track easier to spare.
pub proof fn closing_spares_nothing(before: Dispatcher, after: Dispatcher, cells: [Cell]) {
  require after.trains == before.trains and after.closed.size == before.closed.size
  require every cell, is_closed in before.closed { after.closed[cell] or not is_closed }
  claim if can_spare(after, cells) { can_spare(before, cells) }

  prove every order: [TrainId] {
    if is_finishing_order(after.trains, set_all(after.closed, cells, true), order) {
      is_finishing_order(before.trains, set_all(before.closed, cells, true), order)
    }
  }
}

// The harm that holding track is meant to prevent.
pub proof fn trains_never_collide(dispatcher: Dispatcher, a: TrainId, b: TrainId) {
  require a < b < dispatcher.trains.size
  claim every cell in dispatcher.trains[a].cars { not dispatcher.trains[b].cars.has(cell) }
}

// The railway never comes to a standstill. If no train has any track left to run, the first in the
// order that's still out has a clear road home.
pub proof fn some_train_can_always_go(dispatcher: Dispatcher, at: Size) {
  require dispatcher.trains.all(train => train.moves.is_empty()) and at < dispatcher.order.size
  require every id in dispatcher.order[..at] { dispatcher.trains.get(id)?.is_home() == true }

  spec first = dispatcher.order[at]
  claim first < dispatcher.trains.size
    and is_clear(dispatcher, first, dispatcher.trains[first].route)
}

// A train that goes all the way home is in nobody's way, so the present order will still do.
pub proof fn going_home_never_jams(dispatcher: Dispatcher, id: TrainId, moves: [Move]) {
  require id < dispatcher.trains.size and after_all(dispatcher.trains[id].cars, moves).size == 0
  claim not would_jam(dispatcher, id, moves, [])
}

pub spec fn bins_in(trains: [Train]) -> Int { trains.sum(train => train.bins()) }

pub fn Dispatcher.new(cell_count: Size, train_count: Size) -> Dispatcher {
  claim bins_in(result.trains) == 0

  Dispatcher {
    trains: List.filled(train_count, Train.in_shed()),
    closed: List.filled(cell_count, false),
    order: List.filled_by(train_count, id => id),
  }
}

// The train, apart from `id`, that holds the cell.
pub fn Dispatcher.holder(self, cell: Cell, id: TrainId) -> TrainId? {
  claim if result is some(other) {
    other != id and other < @trains.size and @trains[other].holds(cell)
  }

  claim if result is none {
    every other in 0..@trains.size { other == id or not @trains[other].holds(cell) }
  }

  for other, train in @trains {
    if other != id and train.holds(cell) { return other }
  }

  none
}

// The trains that can get home while this one stays where it is. In the shed, it holds up nobody.
pub fn Dispatcher.ahead_of(self, id: TrainId) -> List<TrainId> {
  if @trains[id].is_home() { return @order }
  @order[..@order.find(id) else panic("the order has every train")]
}

// Asks for a train that's standing to make these moves, after which `route` will take it home.
pub fn Dispatcher.request(edit self, id: TrainId, moves: [Move], route: [Leg]) -> Answer {
  require id < @trains.size and @trains[id].moves.is_empty()
  claim bins_in(@trains) == bins_in(old @trains)
  claim if result is :granted {
    is_grant(old self, self, id, moves, route)
  } else {
    identical(self, old self)
  }

  // It never refuses without cause.
  claim is_true_answer(result, old self, id, moves, route)

  if @obstruction(id, moves) is some(refusal) { return refusal }
  ahead = @ahead_of(id)
  proposed = @trains[id].granted(moves, route)
  standing = replace(edit @trains[id], proposed)
  match finishing.search(@trains, @closed) {
    :order(order) => {
      @order = order
      :granted
    }
    :jam(jam) => {
      other = finishing.first_in_the_way(@trains, @closed, jam, id, ahead)
      @trains[id] = standing
      :would_meet(other)
    }
  }
}

fn Dispatcher.obstruction(self, id: TrainId, moves: [Move]) -> Answer? {
  claim result is none | some(:held_by(_) | :closed)
  claim if result is some(answer) { is_true_answer(answer, self, id, moves, []) }
  claim if result is none {
    every move in moves {
      if move.target() is some(cell) { @closed.get(cell) == false and @holder(cell, id) is none }
    }
  }

  for move in moves {
    cell = move.target() else continue
    if @closed[cell] { return :closed }
    if @holder(cell, id) is some(other) { return :held_by(other) }
  }

  none
}

// Has a train make the next move that it was granted.
pub fn Dispatcher.make_move(edit self, id: TrainId) -> Move {
  claim bins_in(@trains) == bins_in(old @trains) + bins_gained(result)
  claim changes_only(old self, self, id) and has_made((old @trains)[id], result, @trains[id])

  @trains[id].make_move()
}

// Returns false, and leaves the track open, if a train holds any of it or couldn't do without it.
pub fn Dispatcher.close(edit self, cells: [Cell]) -> Bool {
  claim @trains == old @trains
  claim result == can_spare(old self, cells)
  claim if result {
    @closed == set_all(old @closed, cells, true)
      and every cell in cells { @closed.get(cell) == true }
  } else {
    identical(self, old self)
  }

  if @trains.any(train => cells.any(cell => train.holds(cell))) { return false }
  var closed = copy @closed
  finishing.mark(edit closed, cells)

  // The proof is much quicker with this step.
  prove closed == set_all(@closed, cells, true)
  :order(order) = finishing.search(@trains, closed) else return false
  (@closed, @order) = (closed, order)
  true
}

pub fn Dispatcher.open(edit self, cells: [Cell]) {
  claim @trains == old @trains and @order == old @order
  claim @closed == set_all(old @closed, cells, false)

  var closed = copy @closed
  for cell in cells { closed[cell] = false }
  @closed = closed
}
