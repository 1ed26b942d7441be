// What a driver does at a signal: works out the moves to the signals ahead, and asks the dispatcher
// for the nearest one that it will grant.
import ./course { is_heading_home, is_on_course, leads_home }
import ./dispatcher { changes_only, is_clear, is_obstructed, would_jam }
import ./draft { Draft }
import ./layout { Layout, LoopId }
import ./railway { Railway }
import ./train { Leg, TrainId }
import ./trip { Trip }
import ./waiting { is_true_excuse }

// Why a train has to stay where it is.
pub data Wait {
  other: TrainId,
  // If the other train doesn't hold the track ahead, the two would meet further on.
  holds_track: Bool,
  snag: Snag? = none,
}

// Why a loop ahead is no place to wait. `bins` is how many the train would have there.
pub type Snag = closed(LoopId) | too_short(LoopId, bins: Size)

// Both roads of the next leg are taken, or would leave no order of getting home. And if one isn't
// taken, it's the same at each signal beyond, as far as the track is free.
pub spec fn is_stuck(
  railway: Railway,
  layout: Layout,
  id: TrainId,
  draft: Draft,
  route: [Leg],
) -> Bool {
  leg = route.first() else return true
  dispatcher = railway.dispatcher
  every road in leg.roads {
    any next: Draft {
      draft.becomes(railway, layout, road, next)
        and (is_obstructed(dispatcher, id, next.moves)
          or would_jam(dispatcher, id, next.moves, route[1..]))
    }
  }
    and (every road in leg.roads {
      any next: Draft {
        draft.becomes(railway, layout, road, next) and is_obstructed(dispatcher, id, next.moves)
      }
    }
      or any road in leg.roads {
        any next: Draft {
          draft.becomes(railway, layout, road, next)
            and not is_obstructed(dispatcher, id, next.moves)
            and is_stuck(railway, layout, id, next, route[1..])
        }
      })
}

// Returns none if track was granted, and then updates the trip. A signal that's refused doesn't end
// the asking, since the train may be out of the way at the one after it.
pub fn ask(
  edit railway: Railway,
  layout: Layout,
  id: TrainId,
  edit trip: Trip,
  route: [Leg],
) -> Wait? {
  require railway.dispatcher.trains[id].moves.is_empty()
  proved require id < railway.dispatcher.trains.size
    and leads_home(
      layout,
      trip.farm,
      railway.dispatcher.trains[id].berth.first(),
      trip.has_turned,
      route,
    )
  claim if result is some(wait) {
    identical(railway, old railway)
      and trip == old trip
      and is_true_excuse(railway.dispatcher, id, wait.other, route)
  }

  // She never waits without cause.
  claim if result is not none {
    is_stuck(railway, layout, id, Draft { trip, cars: railway.dispatcher.trains[id].cars }, route)
  }

  // Whatever else the trains are doing, she isn't kept from a clear road home.
  claim if is_clear((old railway).dispatcher, id, route) { result is none }
  claim if result is none {
    train = railway.dispatcher.trains[id]
    changes_only((old railway).dispatcher, railway.dispatcher, id)
      and train.cars == (old railway).dispatcher.trains[id].cars
      and train.moves.size > 0
      and trip.farm == (old trip).farm
      and is_on_course(layout, trip.farm, trip.has_turned, train)
      and (old trip).has_turned == is_heading_home(trip.has_turned, train)
  }

  var draft = Draft { trip, cars: railway.dispatcher.trains[id].cars }
  var wait: Wait? = none, snag: Snag? = none
  spec start = draft
  next_loop = route.find_where(leg => leg.loop_id is not none)
  for at, leg in route {
    invariant identical(railway, old railway) and trip == old trip
    invariant draft.is_on_course(layout, start, route[at..])
    invariant not is_obstructed(railway.dispatcher, id, draft.moves)
    invariant at < route.size or at == 0
    invariant if is_stuck(railway, layout, id, draft, route[at..]) {
      is_stuck(railway, layout, id, start, route)
    }

    invariant if wait is some(named) { is_true_excuse(railway.dispatcher, id, named.other, route) }

    var onward: Draft? = none
    choices = draft.choices(railway, layout, leg)
    prove every choice in choices {
      choice.is_on_course(layout, start, route[at + 1..]) and choice.moves.size > 0
    } by {
      prove every road in leg.roads {
        if choice.has_taken(layout, draft, road) {
          choice.is_on_course(layout, start, route[at + 1..])
        }
      } by {
        course.next_leg(
          layout,
          draft.trip.farm,
          draft.cars.first(),
          draft.trip.has_turned,
          route[at..],
          road,
        )
      }
    }

    for tried, choice in choices {
      invariant every each in choices[..tried] {
        is_obstructed(railway.dispatcher, id, each.moves)
          or (onward is not none and would_jam(railway.dispatcher, id, each.moves, route[at + 1..]))
      }

      invariant identical(railway, old railway) and trip == old trip
      invariant if onward is some(next) {
        choices.has(next)
          and not is_obstructed(railway.dispatcher, id, next.moves)
          and would_jam(railway.dispatcher, id, next.moves, route[at + 1..])
      }

      invariant if wait is some(named) {
        is_true_excuse(railway.dispatcher, id, named.other, route)
      }

      match railway.request(id, choice.moves, route[at + 1..]) {
        :granted => {
          trip = choice.trip
          return none
        }
        :would_meet(other) => {
          if wait is none { wait = Wait { other, holds_track: false } }
          if onward is none { onward = choice }
        }
        :held_by(other) => {
          if wait is none and waiting.will_clear(railway.dispatcher, id, other, leg) {
            wait = Wait { other, holds_track: true }
          }
        }
        :closed => {}
      }
    }

    if next_loop == at and waiting.leaving_loop(railway.dispatcher, id, leg) is some(other) {
      wait = Wait { other, holds_track: true }
    }

    if snag is none and leg.loop_id is some(loop_id) {
      snag = snag_at(railway, layout, loop_id, choices.map(choice => choice.bins()))
    }

    proof if at + 1 == route.size and onward is some(next) {
      dispatcher.going_home_never_jams(railway.dispatcher, id, next.moves)
    }

    draft = onward else break
  }

  Wait { ..(wait else panic("each leg has an open road that will be cleared")), snag }
}

// `bins` has the train's load at the end of each road.
fn snag_at(railway: Railway, layout: Layout, id: LoopId, bins: [Size]) -> Snag? {
  fewest = bins.min() else panic("a leg has a road")
  if fewest > layout.loops[id].room() { return :too_short(id, fewest) }
  if railway.dispatcher.closed[layout.loops[id].road[0]] { :closed(id) } else { none }
}
