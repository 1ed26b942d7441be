// A train as the dispatcher sees it: where it is, what it has been granted, and where it has still
// to go.
import ./layout { Cell, FarmId, SectionId }

pub type TrainId = Size

// Where bins stand when they aren't in a train.
pub type Siding = mill | farm(FarmId)

pub type Move =
  | leave_shed(Cell)
  | run(Cell)
  // The loco moves up, and draws one more bin out of the siding, so the last bin stays where it is.
  | couple(Cell, Siding)
  // The train is one bin shorter, and the loco stays where it is.
  | uncouple(Siding)
  // Only a loco with no bins turns round, so this doesn't change what track it's on.
  | turn_round
  | enter_shed

// The track from one signal to the next. A passing loop has two roads, the main one first, and
// either will do.
pub data Leg { roads: List<List<Cell>>, loop_id: SectionId? = none, is_homeward: Bool = false }

pub type Train {
  // The cell under the loco, and then the one under each bin. In the shed, there are none.
  pub readonly cars: List<Cell> = [],
  // The moves that it has been granted, and hasn't made yet.
  pub readonly moves: List<Move> = [],
  // Where its cars will be after those moves.
  pub readonly berth: List<Cell> = [],
  // The rest of its trip, from the berth to the shed.
  pub readonly route: List<Leg> = [],
}
  claim @berth == after_all(@cars, @moves)

// The cell that a move takes the loco onto.
pub fn Move.target(self) -> Cell? {
  match self {
    :leave_shed(cell) | :run(cell) | :couple(cell, _) => cell
    :uncouple(_) | :turn_round | :enter_shed => none
  }
}

// Whether a train with this many cars, counting the loco, can make the move.
fn Move.suits(self, length: Int) -> Bool {
  match self {
    :leave_shed(_) => length == 0
    :run(_) | :couple(_, _) => length >= 1
    :uncouple(_) => length >= 2
    :turn_round | :enter_shed => length == 1
  }
}

pub spec fn after(cars: [Cell], move: Move) -> [Cell] {
  match move {
    :leave_shed(cell) | :couple(cell, _) => [cell] + cars
    :run(cell) => ([cell] + cars)[..cars.size]
    :uncouple(_) | :enter_shed => cars[..max(cars.size - 1, 0)]
    :turn_round => cars
  }
}

pub spec fn after_all(cars: [Cell], moves: [Move]) -> [Cell] {
  if moves.size == 0 { cars } else { after_all(after(cars, moves[0]), moves[1..]) }
}

pub fn shift(edit cars: List<Cell>, move: Move) {
  require move.suits(cars.size)
  claim cars == after(old cars, move)

  if move.target() is some(cell) { cars.insert(0, cell) }
  if move is :run(_) | :uncouple(_) | :enter_shed { _ = cars.pop() }
}

pub fn Train.in_shed() -> Train { Train {} }

// The same train, with these moves to make and this route beyond them.
pub fn Train.granted(self, moves: [Move], take route: List<Leg>) -> Train {
  claim result.cars == @cars and result.moves == moves and result.route == route

  var berth = copy @cars
  for at, move in moves {
    invariant after_all(berth, moves[at..]) == after_all(@cars, moves)

    shift(edit berth, move)
  }

  Train { cars: @cars, moves, berth, route }
}

pub fn Train.bins(self) -> Size { max(@cars.size - 1, 0) }

pub fn Train.is_home(self) -> Bool { @cars.is_empty() and @moves.is_empty() }

// Whether it has been granted anywhere to go. Leaving bins and turning round are done on the spot.
pub fn Train.has_the_road(self) -> Bool {
  @moves.any(move => move is not :uncouple(_) | :turn_round)
}

// A train holds the track that it's on, and the track that it has been granted.
pub fn Train.holds(self, cell: Cell) -> Bool {
  @cars.has(cell) or @moves.any(move => move.target() == cell)
}

// How many bins a move takes out of a siding. It's negative if it leaves one there.
pub spec fn bins_gained(move: Move) -> Int {
  match move {
    :couple(_, _) => 1
    :uncouple(_) => -1
    else => 0
  }
}

pub spec fn siding_used(move: Move) -> Siding? {
  match move {
    :couple(_, siding) | :uncouple(siding) => siding
    else => none
  }
}

// The train has made this move, which was the next that it had been granted.
pub spec fn has_made(before: Train, move: Move, now: Train) -> Bool {
  before.moves.first() == move
    and now.moves == before.moves[1..]
    and now.cars == after(before.cars, move)
    and now.berth == before.berth
    and now.route == before.route
}

pub fn Train.make_move(edit self) -> Move {
  require not @moves.is_empty()
  claim has_made(old self, result, self)
  claim @bins() == (old self).bins() + bins_gained(result)

  // It never strays from the track that it held.
  claim every cell: Cell {
    if @holds(cell) { (old self).holds(cell) }
  }

  move = @moves.remove(0)
  shift(edit @cars, move)
  move
}
