// Has a driver ask for track, in the shed or at a signal, and records what comes of it.
part of harvest

// A driver in the shed doesn't ask if she has no job, or is held.
type Outcome = granted | refused | not_asked

// The trip is chosen afresh each time, since the bins that it counts on may have gone.
fn Harvest.start_trip(edit self, id: TrainId) -> Outcome {
  require @train(id).is_home()
  claim if @crews[id].trip is some(theirs) {
    may_go_to(old @crews, old @railway.farms, id, theirs.way.farm)
  }

  claim @changes_only(old self, id)
  claim (result is :granted) == not @train(id).is_home()

  // A trip that starts clears her count, and adds to that of every other driver who's waiting.
  claim if @train(id).is_home() {
    @turns == old @turns
  } else {
    every other, times in old @turns.times_passed {
      @turns.times_passed[other]
        == if other == id { 0 } else if @crews[other].is_waiting() { times + 1 } else { times }
    }
  }

  // With a job, she's kept from asking for track only by a closure or another driver's turn.
  claim if result is :not_asked and @crews[id].trip is not none {
    @sections.has(:closing) or @held_for(id) is not none
  }

  if @choose_job(id) is not :free_to_ask { return :not_asked }
  plans = @permitted_plans(id)
  edit job = @crews[id].trip else panic("she's free to ask only if she has a job")

  // A grant that takes her as far as a farm strikes its empties off her trip.
  deliveries = copy job.deliveries
  if driver.ask(edit @railway, @layout, id, edit job, plans) is not none { return :refused }
  for delivery in deliveries { @fields[delivery.farm].sent += delivery.bins }
  @turns.count_departure(id, @crews.map(crew => crew.is_waiting()))
  :granted
}

fn Harvest.continue_trip(edit self, id: TrainId) -> Outcome {
  require not @train(id).is_home()

  // Her way may change, but never her farm, or the track that she has run.
  claim @crews[id].trail == (old @crews)[id].trail
  claim @crews[id].trip?.way.farm == (old @crews)[id].trip?.way.farm
  claim @changes_only(old self, id)

  // A grant, and only a grant, still shows in her train once she has made its first move.
  claim if result is :granted {
    train = @train(id)
    train.cars == (old self).train(id).cars
      and train.moves.size > 0
      and (train.moves != [:turn_round] or train.route != (old self).train(id).route)
  } else {
    @train(id) == (old self).train(id)
  }

  claim every other, times in old @turns.times_passed {
    @turns.times_passed[other] == if other == id and result is :granted { 0 } else { times }
  }

  plans = @permitted_plans(id)
  edit current = @crews[id].trip else panic("a train on the line has a trip")
  if driver.ask(edit @railway, @layout, id, edit current, plans) is not none { return :refused }
  @turns.reset(id)
  close_sections(edit @railway, @layout.sections, edit @sections)
  :granted
}

// A plan for each way that a standing train may take, shortest first.
fn Harvest.permitted_plans(self, id: TrainId) -> List<Plan> {
  require @train(id).moves.is_empty()
  claim @crews[id].trip is some(theirs) and every plan in result {
    plan.way.farm == theirs.way.farm
      and plan.route.size > 0
      and course.leads_home(
        @layout,
        plan.way,
        @train(id).berth.first(),
        theirs.has_turned,
        plan.route,
      )
      and course.is_unbroken(@layout, plan.way, @crews[id].trail, theirs.has_turned)
      and if plan.way == theirs.way { plan.route == @route_ahead(id) }
  }

  theirs = @crews[id].trip else panic("a train that asks for track has a trip")
  standing = Draft { trip: theirs, cars: @train(id).cars }
  plans.permitted(@layout, @sections, @routes, standing, @crews[id].trail, @route_ahead(id))
}

fn Harvest.route_ahead(self, id: TrainId) -> List<Leg> {
  if not @train(id).is_home() { return @train(id).route }
  @routes[@way(id)]
}
