// Gives each loco in the shed her job, which is the trip that she'll ask to start. The roster picks
// it, from the farms that she may go to.
part of harvest

fn Harvest.next_trip(self, id: TrainId) -> Trip? {
  claim if result is some(chosen) { not chosen.has_turned }
  claim if result is some(chosen) { may_go_to(@crews, @railway.farms, id, chosen.way.farm) }

  var underway = List<Trip>()
  for other, crew in @crews {
    if not @train(other).is_home() and crew.trip is some(theirs) { underway.push(theirs) }
  }

  // Every harvest has to come in, even from a farm that no loco would go to.
  own_farms = @crews.map(crew => crew.farm)
  is_stalled = roster.is_stalled(@layout, @railway, @fields, underway, own_farms)
  only_to = if is_stalled { none } else { @crews[id].farm }
  haul = @layout.drawing.locos[id].haul
  roster.next_trip(@layout, @sections, @railway, @fields, underway, haul, only_to)
}

// A loco with a farm goes to another only if every loco has one, and none of those has a bin at it.
spec fn may_go_to(crews: [Crew], sidings: [Bins], id: TrainId, farm: FarmId) -> Bool {
  own = crews.get(id)?.farm else return true
  own == farm or every crew in crews {
    crew.farm is some(theirs) and every at, bins in sidings { at != theirs or bins.total() == 0 }
  }
}

fn Harvest.replan(edit self, id: TrainId) {
  require @train(id).is_home()
  claim identical(@railway, old @railway) and @sections == old @sections
  claim every other, crew in old @crews {
    @crews[other].farm == crew.farm and (other == id or @crews[other] == crew)
  }

  @crews[id].trip = @next_trip(id)
  @crews[id].has_looked = true
  if @crews[id].trip is none or @sections.has(:closing) { @crews[id].ticks_waited = 0 }
}

// Drivers are heard from between ticks too, so a job can't be left on a way that's no longer open.
fn Harvest.replan_in_shed(edit self) {
  claim @sections == old @sections and identical(@railway, old @railway)
  claim every id, crew in old @crews { @train(id).is_home() or @crews[id] == crew }

  for id in 0..@crews.size {
    if not @train(id).is_home() or @crews[id].trip is none { continue }
    @replan(id)
  }
}

// Gives a loco a farm of her own, or leaves her with none. A trip that has been granted track is
// finished as it was planned.
pub fn Harvest.give_farm(edit self, id: TrainId, farm: FarmId?) {
  claim @crews[id].farm == farm
  claim every other, crew in old @crews { other == id or @crews[other].farm == crew.farm }

  // It moves no train or bin, and changes nothing else about a train that's out.
  claim identical(@railway, old @railway)
  claim every other, crew in old @crews {
    @train(other).is_home() or @crews[other] == Crew { ..crew, farm: @crews[other].farm }
  }

  @crews[id].farm = farm

  // A crew that has only just come in isn't looking for a job yet.
  if @train(id).is_home() and @crews[id].ticks_busy == 0 { @replan(id) }

  // Another may have a job at a farm that was nobody's, and not be needed there any more.
  for other in 0..@crews.size {
    if @train(other).is_home() and @crews[other].is_helping_out() { @replan(other) }
  }
}
