// What a driver does at a signal: works out the moves to the signals ahead, and asks the dispatcher
// for the nearest one that it will grant.
import ./layout { Cell, FarmId, Layout, LoopId }
import ./railway { Railway }
import ./train { Leg, Move, Siding, TrainId }
import ./trip { Trip }
import ./waiting { is_true_excuse }

// Why a train has to stay where it is.
pub data Wait {
  other: TrainId,
  // If the other train doesn't hold the track ahead, the two would meet further on.
  holds_track: Bool,
  snag: Snag? = none,
}

// Why a loop ahead is no place to wait. `bins` is how many the train would have there.
pub type Snag = closed(LoopId) | too_short(LoopId, bins: Size)

// A request that's being put together, and the train and its trip as that would leave them.
type Draft { trip: Trip, cars: List<Cell>, moves: List<Move> = [] }

// Returns none if track was granted, and then updates the trip. A signal that's refused doesn't end
// the asking, since the train may be out of the way at the one after it.
pub fn ask(
  edit railway: Railway,
  layout: Layout,
  id: TrainId,
  edit trip: Trip,
  route: [Leg],
) -> Wait? {
  require railway.dispatcher.trains[id].moves.is_empty()
  claim if result is some(wait) {
    is_true_excuse((old railway).dispatcher, id, wait.other, route)
  }

  var draft = Draft { trip, cars: railway.dispatcher.trains[id].cars }
  var wait: Wait? = none, snag: Snag? = none
  next_loop = route.find_where(leg => leg.loop_id is not none)
  for at, leg in route {
    invariant identical(railway, old railway)
    invariant if wait is some(named) { is_true_excuse(railway.dispatcher, id, named.other, route) }

    var onward: Draft? = none
    choices = draft.choices(railway, layout, leg)
    for choice in choices {
      invariant if wait is some(named) {
        is_true_excuse(railway.dispatcher, id, named.other, route)
      }

      match railway.request(id, choice.moves, route[at + 1..]) {
        :granted => {
          trip = choice.trip
          return none
        }
        :would_meet(other) => {
          if wait is none { wait = Wait { other, holds_track: false } }
          if onward is none { onward = choice }
        }
        :held_by(other) => {
          if wait is none and waiting.will_clear(railway.dispatcher, id, other, leg) {
            wait = Wait { other, holds_track: true }
          }
        }
        :closed => {}
      }
    }

    if next_loop == at and waiting.leaving_loop(railway.dispatcher, id, leg) is some(other) {
      wait = Wait { other, holds_track: true }
    }

    if snag is none and leg.loop_id is some(loop_id) {
      snag = snag_at(railway, layout, loop_id, choices.map(choice => choice.bins()))
    }

    draft = onward else break
  }

  Wait { ..(wait else panic("each leg has an open road that will be cleared")), snag }
}

// `bins` has the train's load at the end of each road.
fn snag_at(railway: Railway, layout: Layout, id: LoopId, bins: [Size]) -> Snag? {
  fewest = bins.min() else panic("a leg has a road")
  if fewest > layout.loops[id].room() { return :too_short(id, fewest) }
  if railway.dispatcher.closed[layout.loops[id].road[0]] { :closed(id) } else { none }
}

// The ways to run a leg, best first. A train keeps to the main road, unless only the loop holds it.
fn Draft.choices(self, railway: Railway, layout: Layout, leg: Leg) -> List<Draft> {
  var choices = leg.roads.map(road => @along(railway, layout, road))

  // A road begins with the junction, which the train has to be clear of.
  fits = List.filled_by(choices.size, at => choices[at].cars.size < leg.roads[at].size)
  if fits == [false, true] { choices.reverse() }
  choices
}

fn Draft.along(self, railway: Railway, layout: Layout, road: [Cell]) -> Draft {
  var draft = copy self
  for cell in road { draft.drive_onto(railway, layout, cell) }
  draft
}

fn Draft.drive_onto(edit self, railway: Railway, layout: Layout, cell: Cell) {
  if @cars.is_empty() { return @add(:leave_shed(cell)) }
  siding = @siding_to_draw_from(railway, layout)
  @add(if siding is some(source) { :couple(cell, source) } else { :run(cell) })

  if cell == layout.mill {
    for _ in 0..@bins() { @add(:uncouple(:mill)) }
    @add(:enter_shed)
  } else if not @trip.has_turned and layout.farm_at(cell) is some(farm) {
    @deliver(farm)
  }
}

fn Draft.deliver(edit self, farm: FarmId) {
  if @trip.deliveries.find_where(delivery => delivery.farm == farm) is some(at) {
    for _ in 0..@trip.deliveries.remove(at).bins { @add(:uncouple(:farm(farm))) }
  }

  if farm == @trip.farm {
    @add(:turn_round)
    @trip.has_turned = true
  }
}

// A siding is only drawn from while the train stands across its entrance. So no other train can
// take the bins that this one is counting on.
fn Draft.siding_to_draw_from(self, railway: Railway, layout: Layout) -> Siding? {
  if not @trip.has_turned {
    return if @bins() < @trip.deliveries.sum(delivery => delivery.bins) { :mill } else { none }
  }

  if @bins() >= @trip.haul { return none }
  for id, farm in layout.farms {
    if not @cars.has(farm.cell) { continue }
    drawn = @moves.count(move => move is :couple(_, :farm(source)) and source == id)
    if drawn < railway.farms[id].full { return :farm(id) }
  }

  none
}

fn Draft.add(edit self, move: Move) {
  train.shift(edit @cars, move)
  @moves.push(move)
}

fn Draft.bins(self) -> Size { @cars.size - 1 }
