part of draft

proof fn adding_carries_on(layout: Layout, before: Draft, move: Move, now: Draft) {
  require now.cars == after(before.cars, move) and now.moves == before.moves + [move]
  require now.trip.way == before.trip.way
    and now.trip.has_turned == (before.trip.has_turned or move is :turn_round)
  claim if is_allowed(layout, before.trip.way, before.cars, before.trip.has_turned, move) {
    now.carries_on(layout, before)
  }

  if is_allowed(layout, before.trip.way, before.cars, before.trip.has_turned, move) {
    prove every start: Draft {
      if before.follows_from(layout, start) { now.follows_from(layout, start) }
    } by {
      course.one_more_move(
        layout, now.trip.way, start.cars, start.trip.has_turned, before.moves, move,
      )
    }
  }
}

pub proof fn choices_stay_on_course(
  railway: Railway,
  layout: Layout,
  start: Draft,
  draft: Draft,
  rest: [Leg],
  choices: [Draft],
) {
  require rest.size > 0 and draft.is_on_course(layout, start, rest)
  require draft.has_road_choices(railway, layout, rest[0], choices)
  claim every choice in choices {
    choice.is_on_course(layout, start, rest[1..]) and choice.moves.size > 0
  }

  prove every road in rest[0].roads {
    every choice in choices {
      if choice.has_taken(layout, draft, road) { choice.is_on_course(layout, start, rest[1..]) }
    }
  } by {
    course.next_leg(layout, draft.trip.way, draft.cars.first(), draft.trip.has_turned, rest, road)
  }
}

pub proof fn ends_in_the_shed(layout: Layout, start: Draft, draft: Draft) {
  require draft.is_on_course(layout, start, [])
  claim after_all(start.cars, draft.moves).size == 0
}
