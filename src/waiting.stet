// Whom a driver who has been refused track may say that she's waiting for.
import ./dispatcher { Dispatcher }
import ./finishing { is_on }
import ./layout { Cell }
import ./train { Leg, Train, TrainId }

pub spec fn is_true_excuse(dispatcher: Dispatcher, id: Int, other: Int, route: [Leg]) -> Bool {
  may_wait_for(dispatcher, id, other) and is_in_the_way(dispatcher.trains[other], route)
}

pub spec fn is_in_the_way(other: Train, route: [Leg]) -> Bool {
  any leg in route {
    any road in leg.roads {
      any cell in road { other.holds(cell) or other.berth.has(cell) }
    }
  }
}

// Train `id` is standing, and `other` is out on the line and can move while `id` stays where it is.
// Either it has been granted track, or it can run all the way home first.
pub spec fn may_wait_for(dispatcher: Dispatcher, id: Int, other: Int) -> Bool {
  trains = dispatcher.trains
  0 <= id < trains.size
    and 0 <= other < trains.size
    and trains[id].moves.is_empty()
    and not trains[other].is_home()
    and (not trains[other].moves.is_empty()
      or trains[id].is_home()
      or position(dispatcher.order, other) < position(dispatcher.order, id))
}

spec fn position(order: [TrainId], id: Int) -> Int {
  order.find_where(each => each == id) else order.size
}

// The harm that this is meant to prevent. Following "waiting for" from train to train never leads
// back to the first.
pub proof fn drivers_never_wait_in_a_ring(dispatcher: Dispatcher, chain: [TrainId]) {
  require chain.size >= 2
  require every at in 1..chain.size { may_wait_for(dispatcher, chain[at - 1], chain[at]) }
  claim chain[0] != chain[chain.size - 1]
  claim may_wait_for(dispatcher, chain[0], chain[chain.size - 1])

  if chain.size > 2 {
    drivers_never_wait_in_a_ring(dispatcher, chain[..chain.size - 1])
  }
}

// Whether `other` holds a road of this leg, and can be off it again while `id` stays where it is.
pub fn will_clear(dispatcher: Dispatcher, id: TrainId, other: TrainId, leg: Leg) -> Bool {
  require dispatcher.trains[id].moves.is_empty()
  claim if result { is_true_excuse(dispatcher, id, other, [leg]) }

  train = dispatcher.trains[other]
  is_ahead = dispatcher.ahead_of(id).has(other)
  leg.roads.any(
    road => holds_any(train, road) and (is_ahead or not road.any(cell => train.berth.has(cell)))
  )
}

// If a train stands in one road of this loop, the train that has been granted track right out of
// the other. Both roads begin with the junction, which says nothing of who's in them.
pub fn leaving_loop(dispatcher: Dispatcher, id: TrainId, leg: Leg) -> TrainId? {
  require dispatcher.trains[id].moves.is_empty()
  claim if result is some(other) { is_true_excuse(dispatcher, id, other, [leg]) }

  var leaving: TrainId? = none, is_one_standing = false
  for other, train in dispatcher.trains {
    if other == id or not leg.roads.any(road => holds_any(train, road[1..])) { continue }
    if train.moves.is_empty() {
      is_one_standing = true
    } else if not is_on(train, leg) {
      leaving = other
    }
  }

  if is_one_standing { leaving } else { none }
}

fn holds_any(train: Train, cells: [Cell]) -> Bool { cells.any(cell => train.holds(cell)) }
