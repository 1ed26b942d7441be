// Answers the screen's questions about a driver who's waiting: for whom, and why. Nothing here
// changes the harvest.
part of harvest

// Why a train that was refused track still can't go on. Other trains and the viewer may have acted
// since, so the driver asks again, on a copy.
pub fn Harvest.wait(self, id: TrainId) -> Wait? {
  spec standing = @crews[id].trip.map(theirs => Draft { trip: theirs, cars: @train(id).cars })

  // She was refused, and can still have no track, on her own way or on any that she may change to.
  claim if result is not none {
    @crews[id].is_waiting()
      and standing is some(start)
      and is_stuck(@railway, @layout, id, start, @route_ahead(id))
      and not is_clear(@railway.dispatcher, id, @route_ahead(id))
      and are_all_stuck(@railway, @layout, id, start, @permitted_plans(id))
  }

  claim if result is some(wait) {
    standing is some(start) and wait.is_true(@railway, @layout, id, start, @route_ahead(id))
  }

  if not @stands_refused(id) { return none }
  var railway = copy @railway, planned = @crews[id].trip else panic("a train that waits has a trip")
  driver.ask(edit railway, @layout, id, edit planned, @permitted_plans(id))
}

// Whether the two are running in the same direction, where `other` first holds the track ahead. On
// a ring, that needn't mean that both are going out, or that both are coming home.
pub fn Harvest.is_following(self, id: TrainId, other: TrainId) -> Bool {
  ahead = @route_ahead(id).flat_map(leg => leg.roads.join([]))
  cell = ahead.first_where(each => @train(other).holds(each)) else return false
  if cell == @layout.mill { return @is_homeward(id) == @is_homeward(other) }
  @layout.joins[cell].any(next => {
    [id, other].all(each => @may_run(each, cell, next))
      or [id, other].all(each => @may_run(each, next, cell))
  })
}

fn Harvest.may_run(self, id: TrainId, from: Cell, to: Cell) -> Bool {
  course.may_run(@layout, @way(id), from, to, @is_homeward(id))
}
