// Gives each loco in the shed her job, which is the trip that she'll ask to start. The roster picks
// it, from the farms that she may go to.
part of harvest

fn Harvest.next_trip(self, id: TrainId) -> Trip? {
  claim if result is some(chosen) { not chosen.has_turned }
  claim if result is some(chosen) { may_go_to(@crews, @railway.farms, id, chosen.way.farm) }

  var underway = List<Trip>()
  for other, crew in @crews {
    if not @train(other).is_home() and crew.trip is some(theirs) { underway.push(theirs) }
  }

  // Every harvest has to come in, even from a farm that no loco would go to.
  own_farms = @crews.map(crew => crew.farm)
  is_stalled = roster.is_stalled(@layout, @railway, @fields, underway, own_farms)
  only_to = if is_stalled { none } else { @crews[id].farm }
  haul = @layout.drawing.locos[id].haul
  roster.next_trip(@layout, @sections, @railway, @fields, underway, haul, only_to)
}

// A loco with a farm goes to another only if every loco has one, and none of those has a bin at it.
spec fn may_go_to(crews: [Crew], sidings: [Bins], id: TrainId, farm: FarmId) -> Bool {
  own = crews.get(id)?.farm else return true
  own == farm or every crew in crews {
    crew.farm is some(theirs) and every at, bins in sidings { at != theirs or bins.total() == 0 }
  }
}

// Has a driver in the shed look for a job, in place of any that she has.
fn Harvest.choose_job(edit self, id: TrainId) -> ShedState {
  require @train(id).is_home()
  claim result == @shed_state(id) and @crews[id].has_looked
  claim if @crews[id].trip is some(theirs) {
    may_go_to(old @crews, old @railway.farms, id, theirs.way.farm)
  }

  claim identical(@railway, old @railway) and @sections == old @sections
  claim every other, crew in old @crews {
    @crews[other].farm == crew.farm and (other == id or @crews[other] == crew)
  }

  @crews[id].trip = @next_trip(id)
  @crews[id].has_looked = true
  state = @shed_state(id)

  // She loses her place in the queue for track. `stands_refused` says why a turn isn't among these.
  if state is :no_job | :held_for_closure(_) { @crews[id].ticks_waited = 0 }
  state
}

// Drivers are heard from between ticks too, so a job can't be left on a way that's no longer open.
fn Harvest.choose_jobs_afresh(edit self) {
  claim @sections == old @sections and identical(@railway, old @railway)
  claim every id, crew in old @crews { @train(id).is_home() or @crews[id] == crew }

  for id in 0..@crews.size {
    if not @train(id).is_home() or @crews[id].trip is none { continue }
    _ = @choose_job(id)
  }
}

// Gives a loco a farm of her own, or leaves her with none. A trip that has been granted track is
// finished as it was planned.
pub fn Harvest.give_farm(edit self, id: TrainId, farm: FarmId?) {
  claim @crews[id].farm == farm
  claim every other, crew in old @crews { other == id or @crews[other].farm == crew.farm }

  // It moves no train or bin, and changes nothing else about a train that's out.
  claim identical(@railway, old @railway)
  claim every other, crew in old @crews {
    @train(other).is_home() or @crews[other] == Crew { ..crew, farm: @crews[other].farm }
  }

  @crews[id].farm = farm
  if @train(id).is_home() and @shed_state(id) is not :resting { _ = @choose_job(id) }

  // Another may have a job at a farm that was nobody's, and not be needed there any more.
  for other in 0..@crews.size {
    if @train(other).is_home() and @crews[other].has_trip_to_another_farm() {
      _ = @choose_job(other)
    }
  }
}
