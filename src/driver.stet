// What a driver does at a signal: works out the moves to the signals ahead, and asks the dispatcher
// for the nearest one that it will grant, on the shortest way that has one.
part lemmas/driver

import ./course { is_heading_home, is_on_course, leads_home, matches_its_loop }
import ./dispatcher { changes_only, is_clear, is_grant, is_obstructed, would_jam }
import ./draft { Draft, choices_stay_on_course, ends_in_the_shed }
import ./layout { Layout, SectionId }
import ./plans { Plan }
import ./railway { Railway }
import ./train { Leg, TrainId }
import ./trip { Trip }
import ./waiting { is_true_excuse }

// Why a train has to stay where it is.
pub data Wait {
  other: TrainId,
  // If the other train doesn't hold the track ahead, the two would meet further on.
  holds_track: Bool,
  snag: Snag? = none,
}

// Why a loop ahead is no place to wait. `bins` is how many the train would have there.
pub type Snag = closed(SectionId) | too_short(SectionId, bins: Size)

// A way that she hadn't planned may be refused with no train that she could wait for.
type Reply = granted | refused(Wait?)

// What came of asking for each road to one signal. A number is an index into the choices.
type LegReply =
  | granted(Size)
  // This is the first that's free, though there'd be no order of getting home if she stopped there.
  | would_jam(Size)
  // Each is closed, or held by another train.
  | obstructed

// Takes the first of the plans on which she can be granted track, and then updates the trip and
// returns none. Otherwise she keeps the way that she has, which has to be one of them.
pub fn ask(
  edit railway: Railway,
  layout: Layout,
  id: TrainId,
  edit trip: Trip,
  plans: [Plan],
) -> Wait? {
  require railway.dispatcher.trains[id].moves.is_empty()
  proved require railway.dispatcher.trains.get(id) is some(standing) and every plan in plans {
    plan.route.size > 0
      and leads_home(layout, plan.way, standing.berth.first(), trip.has_turned, plan.route)
  }

  spec start = Draft { trip: old trip, cars: (old railway).dispatcher.trains[id].cars }

  // She waits only if she can have no track on any of them, and waiting changes nothing.
  claim if result is not none { are_all_stuck(railway, layout, id, start, plans) }
  claim if result is not none { identical(railway, old railway) and trip == old trip }

  // What she says of it is true of her own way.
  claim if result is some(wait) {
    any plan in plans {
      plan.way == trip.way and wait.is_true(railway, layout, id, start, plan.route)
    }
  }

  // She passes over a plan only if she can have no track on it.
  claim if result is none {
    any at, plan in plans {
      plan.way == trip.way and are_all_stuck(old railway, layout, id, start, plans[..at])
    }
  }

  claim if result is none {
    is_granted_on_course(old railway, railway, layout, id, start, trip)
  }

  var wait: Wait? = none
  for at, plan in plans {
    invariant identical(railway, old railway) and trip == old trip
    invariant are_all_stuck(railway, layout, id, start, plans[..at])

    var planned = Trip { ..trip, way: plan.way }
    match ask_along(edit railway, layout, id, edit planned, plan.route) {
      :granted => {
        trip = planned
        return none
      }
      :refused(reason) => if plan.way == trip.way { wait = reason }
    }
  }

  wait else panic("each leg of her own way has an open road that will be cleared")
}

// Updates the trip if track is granted. A signal that's refused doesn't end the asking, since the
// train may be out of the way at the one after it.
fn ask_along(
  edit railway: Railway,
  layout: Layout,
  id: TrainId,
  edit trip: Trip,
  route: [Leg],
) -> Reply {
  require railway.dispatcher.trains[id].moves.is_empty()
  proved require railway.dispatcher.trains.get(id) is some(standing)
    and route.size > 0
    and leads_home(layout, trip.way, standing.berth.first(), trip.has_turned, route)

  spec start = Draft { trip: old trip, cars: (old railway).dispatcher.trains[id].cars }

  // She never waits without cause, and never if she has a clear road home.
  claim if result is :refused(_) { is_stuck(railway, layout, id, start, route) }
  claim if is_clear((old railway).dispatcher, id, route) { result is :granted }

  // Waiting changes nothing, and what she says of it is true.
  claim if result is :refused(_) { identical(railway, old railway) and trip == old trip }
  claim if result is :refused(some(wait)) { wait.is_true(railway, layout, id, start, route) }

  claim if result is :granted {
    trip.way == start.trip.way
      and is_granted_on_course(old railway, railway, layout, id, start, trip)
  }

  // It's worked out in the same way as the load that she says she'd have in a loop.
  claim if result is :granted {
    train = railway.dispatcher.trains[id]
    any count in 1..=route.size {
      end = Draft { trip, cars: train.berth, moves: train.moves }
      start.comes_to(old railway, layout, route[..count], end) and train.route == route[count..]
    }
  }

  var draft = Draft { trip, cars: railway.dispatcher.trains[id].cars }
  var wait: Wait? = none, snag: Snag? = none
  next_loop = route.find_where(leg => leg.loop_id is not none)
  for at, leg in route {
    invariant identical(railway, old railway) and trip == old trip
    invariant has_asked_up_to(railway, layout, id, start, route, at, draft)
    invariant are_true_so_far(railway, layout, id, start, route, wait, snag)

    choices = draft.road_choices(railway, layout, leg)
    proof one_leg_on(railway, layout, start, route, at, draft, choices)
    reply = ask_for_leg(edit railway, id, route, at, choices, edit wait)
    if reply is :granted(index) {
      trip = choices[index].trip
      return :granted
    }

    if next_loop == at and waiting.leaving_loop(railway.dispatcher, id, leg) is some(other) {
      wait = Wait { other, holds_track: true }
    }

    if snag is none { snag = snag_at(railway, layout, leg, choices) }
    prove if snag is some(given) { is_true_snag(railway, layout, start, route, given) }
    :would_jam(index) = reply else break
    proof has_a_leg_left(railway, layout, id, start, route[at + 1..], choices[index])
    draft = choices[index]
  }

  :refused(wait.map(named => Wait { ..named, snag }))
}

// Asks for each of `choices`, which end at the signal after leg `at`, until one is granted. If she
// has no train to name yet, `wait` gets the first that she may.
fn ask_for_leg(
  edit railway: Railway,
  id: TrainId,
  route: [Leg],
  at: Size,
  choices: [Draft],
  edit wait: Wait?,
) -> LegReply {
  require railway.dispatcher.trains[id].moves.is_empty() and at < route.size

  spec before = (old railway).dispatcher
  spec rest = route[at + 1..]
  claim match result {
    :granted(index) =>
      index < choices.size and is_grant(before, railway.dispatcher, id, choices[index].moves, rest)
    :would_jam(index) =>
      index < choices.size and not is_obstructed(before, id, choices[index].moves)
    :obstructed => every each in choices { is_obstructed(before, id, each.moves) }
  }

  claim result is :granted(_) or identical(railway, old railway)
  claim result is :granted(_) or every each in choices {
    is_obstructed(before, id, each.moves) or would_jam(before, id, each.moves, rest)
  }

  claim wait == old wait or (wait is some(named) and is_true_excuse(before, id, named.other, route))

  var reply = LegReply.obstructed
  for index, choice in choices {
    invariant identical(railway, old railway)

    match railway.request(id, choice.moves, route[at + 1..]) {
      :granted => return :granted(index)
      :would_meet(ahead) => {
        if wait is none and ahead is some(other) { wait = Wait { other, holds_track: false } }
        if reply is :obstructed { reply = :would_jam(index) }
      }
      :held_by(other) => {
        if wait is none and waiting.will_clear(railway.dispatcher, id, other, route[at]) {
          wait = Wait { other, holds_track: true }
        }
      }
      :closed => {}
    }
  }

  reply
}

// `choices` has the train as she'd be at the end of each road of the leg.
fn snag_at(railway: Railway, layout: Layout, leg: Leg, choices: [Draft]) -> Snag? {
  proved require matches_its_loop(layout, leg)
  claim every arriving: Draft {
    if result is some(snag) and arriving.has_road_choices(railway, layout, leg, choices) {
      is_true_at(railway, layout, arriving, leg, snag)
    }
  }

  id = try leg.loop_id
  fewest = choices.map(choice => choice.bins()).min() else panic("a leg has a road")
  if fewest > layout.sections[id].room() { return :too_short(id, fewest) }
  if railway.dispatcher.closed[layout.sections[id].road[0]] { :closed(id) } else { none }
}

// She has been granted some moves, which keep to the track, and no other train has changed. `start`
// is how she stood before, and `trip` is hers now.
pub spec fn is_granted_on_course(
  before: Railway,
  now: Railway,
  layout: Layout,
  id: TrainId,
  start: Draft,
  trip: Trip,
) -> Bool {
  train = now.dispatcher.trains.get(id) else return false
  changes_only(before.dispatcher, now.dispatcher, id)
    and train.cars == start.cars
    and train.moves.size > 0
    and is_on_course(layout, trip.way, trip.has_turned, train)
    and is_heading_home(trip.has_turned, train) == start.trip.has_turned
}

// The train that she names is on her route and can move before her, and any snag is as she says.
pub spec fn Wait.is_true(
  self,
  railway: Railway,
  layout: Layout,
  id: TrainId,
  start: Draft,
  route: [Leg],
) -> Bool {
  is_true_excuse(railway.dispatcher, id, @other, route)
    and if @snag is some(given) { is_true_snag(railway, layout, start, route, given) }
}

// On none of the plans has she a clear road home, or any signal that she could be granted.
pub spec fn are_all_stuck(
  railway: Railway,
  layout: Layout,
  id: TrainId,
  standing: Draft,
  plans: [Plan],
) -> Bool {
  every plan in plans {
    changed = Draft { ..standing, trip: Trip { ..standing.trip, way: plan.way } }
    is_stuck(railway, layout, id, changed, plan.route)
      and not is_clear(railway.dispatcher, id, plan.route)
  }
}

// Both roads of the next leg are taken, or would leave no order of getting home. And if one isn't
// taken, it's the same at each signal beyond, as far as the track is free.
pub spec fn is_stuck(
  railway: Railway,
  layout: Layout,
  id: TrainId,
  draft: Draft,
  route: [Leg],
) -> Bool {
  leg = route.first() else return true
  dispatcher = railway.dispatcher
  every road in leg.roads {
    any next: Draft {
      draft.becomes(railway, layout, road, next)
        and (is_obstructed(dispatcher, id, next.moves)
          or would_jam(dispatcher, id, next.moves, route[1..]))
    }
  }
    and (every road in leg.roads {
      any next: Draft {
        draft.becomes(railway, layout, road, next) and is_obstructed(dispatcher, id, next.moves)
      }
    }
      or any road in leg.roads {
        any next: Draft {
          draft.becomes(railway, layout, road, next)
            and not is_obstructed(dispatcher, id, next.moves)
            and is_stuck(railway, layout, id, next, route[1..])
        }
      })
}

// The snag is at a loop on the route, and is true of the train as she'd come up to that loop.
spec fn is_true_snag(
  railway: Railway,
  layout: Layout,
  start: Draft,
  route: [Leg],
  snag: Snag,
) -> Bool {
  any at, leg in route {
    any arriving: Draft {
      start.comes_to(railway, layout, route[..at], arriving)
        and is_true_at(railway, layout, arriving, leg, snag)
    }
  }
}

spec fn is_true_at(
  railway: Railway,
  layout: Layout,
  arriving: Draft,
  leg: Leg,
  snag: Snag,
) -> Bool {
  opaque

  match snag {
    :closed(id) => leg.loop_id == id
      and id < layout.sections.size
      and any cell in layout.sections[id].road { railway.dispatcher.closed.get(cell) == true }
    :too_short(id, bins) => leg.loop_id == id
      and id < layout.sections.size
      and 1 + bins > layout.sections[id].road.size
      and overhangs(railway, layout, arriving, leg, bins)
  }
}

// In neither road would the train be clear of the junction, which is each road's first cell. `bins`
// is the fewest that she'd have behind her at the end of one.
spec fn overhangs(railway: Railway, layout: Layout, arriving: Draft, leg: Leg, bins: Int) -> Bool {
  every road in leg.roads {
    any inside: Draft {
      arriving.becomes(railway, layout, road, inside)
        and inside.cars.size >= road.size
        and inside.cars.size >= 1 + bins
    }
  }
    and any road in leg.roads {
      any inside: Draft {
        arriving.becomes(railway, layout, road, inside) and inside.cars.size == 1 + bins
      }
    }
}
