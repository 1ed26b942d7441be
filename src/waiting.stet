// Whom a driver who has been refused track may say that she's waiting for.
import ./dispatcher { Dispatcher }
import ./train { Leg, Train, TrainId }

pub spec fn is_in_the_way(other: Train, route: [Leg]) -> Bool {
  any leg in route {
    any road in leg.roads {
      any cell in road { other.holds(cell) or other.berth.has(cell) }
    }
  }
}

// Train `id` is standing, and `other` is out on the line and can move while `id` stays where it is.
// Either it has been granted track, or it can run all the way home first.
pub spec fn may_wait_for(dispatcher: Dispatcher, id: Int, other: Int) -> Bool {
  trains = dispatcher.trains
  0 <= id < trains.size and 0 <= other < trains.size
    and trains[id].moves.is_empty()
    and not trains[other].is_home()
    and (not trains[other].moves.is_empty()
      or trains[id].is_home()
      or place(dispatcher.order, other) < place(dispatcher.order, id))
}

spec fn place(order: [TrainId], id: Int) -> Int {
  order.find_where(each => each == id) else order.size
}

// The harm that this is meant to prevent. Following "waiting for" from train to train never leads
// back to the first.
pub proof fn drivers_never_wait_in_a_ring(dispatcher: Dispatcher, chain: [TrainId]) {
  require chain.size >= 2
  require every at in 1..chain.size { may_wait_for(dispatcher, chain[at - 1], chain[at]) }
  claim chain[0] != chain[chain.size - 1]
  claim may_wait_for(dispatcher, chain[0], chain[chain.size - 1])

  if chain.size > 2 { drivers_never_wait_in_a_ring(dispatcher, chain[..chain.size - 1]) }
}
