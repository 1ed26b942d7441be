part of driver

// The legs before `at` are free, and `draft` runs them. She can have no signal on them, so if she
// can have none beyond, she can have none at all.
spec fn has_asked_up_to(
  railway: Railway,
  layout: Layout,
  id: TrainId,
  start: Draft,
  route: [Leg],
  at: Int,
  draft: Draft,
) -> Bool {
  0 <= at < route.size
    and draft.is_on_course(layout, start, route[at..])
    and not is_obstructed(railway.dispatcher, id, draft.moves)
    and start.comes_to(railway, layout, route[..at], draft)
    and if is_stuck(railway, layout, id, draft, route[at..]) {
      is_stuck(railway, layout, id, start, route)
    }
}

spec fn are_true_so_far(
  railway: Railway,
  layout: Layout,
  id: TrainId,
  start: Draft,
  route: [Leg],
  wait: Wait?,
  snag: Snag?,
) -> Bool {
  (if wait is some(named) { is_true_excuse(railway.dispatcher, id, named.other, route) })
    and if snag is some(given) { is_true_snag(railway, layout, start, route, given) }
}

// Whichever road of leg `at` she chooses, the draft is still on course, a leg further on.
proof fn one_leg_on(
  railway: Railway,
  layout: Layout,
  start: Draft,
  route: [Leg],
  at: Size,
  draft: Draft,
  choices: [Draft],
) {
  require at < route.size and draft.is_on_course(layout, start, route[at..])
  require start.comes_to(railway, layout, route[..at], draft)
  require draft.has_road_choices(railway, layout, route[at], choices)
  claim every choice in choices {
    choice.is_on_course(layout, start, route[at + 1..]) and choice.moves.size > 0
  }

  claim every choice in choices { start.comes_to(railway, layout, route[..at + 1], choice) }

  choices_stay_on_course(railway, layout, start, draft, route[at..], choices)
}

// Free track that leads all the way home is never refused. So if it was, there's another leg.
proof fn has_a_leg_left(
  railway: Railway,
  layout: Layout,
  id: TrainId,
  start: Draft,
  rest: [Leg],
  draft: Draft,
) {
  require railway.dispatcher.trains.get(id)?.cars == start.cars
  require draft.is_on_course(layout, start, rest)
  require would_jam(railway.dispatcher, id, draft.moves, rest)
  claim rest.size > 0

  if rest.size == 0 {
    // With no leg left, her moves would take her off the line, where she's in nobody's way.
    ends_in_the_shed(layout, start, draft)
    dispatcher.going_home_never_jams(railway.dispatcher, id, draft.moves)
  }
}
