// Closes and opens loops and bridges. One that can't be spared yet is left closing until it can.
part of harvest

// Closes a section that's open, unless a farm needs it, and opens any other.
pub fn Harvest.toggle(edit self, id: SectionId) {
  claim (@sections[id] is :open)
    == ((old @sections)[id] is not :open
      or not reach_every_farm(@layout, (old @sections).with_item_at(id, :closing)))
  claim every other, state in old @sections {
    other == id or state is :closing or @sections[other] == state
  }

  claim every other, crew in old @crews { @train(other).is_home() or @crews[other] == crew }

  if @sections[id] is :open {
    if @farm_that_needs(id) is not none { return }
    @sections[id] = :closing
  } else {
    @railway.open(@layout.sections[id].road)
    @sections[id] = :open
  }

  close_sections(edit @railway, @layout.sections, edit @sections)
  if @layout.sections[id].is_bridge { @choose_jobs_afresh() }
}

// The first farm that would have no open way if this section were closed.
pub fn Harvest.farm_that_needs(self, id: SectionId) -> FarmId? {
  claim (result is none) == reach_every_farm(@layout, @sections.with_item_at(id, :closing))

  var states = copy @sections
  states[id] = :closing
  ways.first_cut_off(@layout, states)
}

// Shuts each closing section that can be spared. Any move, grant or opening may have freed one.
fn close_sections(edit railway: Railway, sections: [Section], edit states: List<SectionState>) {
  proved require are_separate(sections)
    and matches_closures(sections, states, railway.dispatcher.closed)
  claim matches_closures(sections, states, railway.dispatcher.closed)
  claim railway.dispatcher.trains == (old railway).dispatcher.trains
    and railway.bin_count == (old railway).bin_count
  claim every id, state in old states {
    states[id] == state or (state is :closing and states[id] is :closed)
  }

  claim closes_promptly(railway, sections, states)

  for id, edit state in states {
    spec before = railway.dispatcher
    if state is :closing and railway.close(sections[id].road) { state = :closed }
    prove every each in sections {
      if can_spare(railway.dispatcher, each.road) { can_spare(before, each.road) }
    } by {
      dispatcher.closing_spares_nothing(before, railway.dispatcher, each.road)
    }
  }
}

// The dispatcher has closed the sections that are shown as shut, and no other track.
spec fn matches_closures(sections: [Section], states: [SectionState], closed: [Bool]) -> Bool {
  states.size == sections.size
    and every id, each in sections {
      every cell in each.road { (closed.get(cell) == true) == (states[id] is :closed) }
    }
    and every cell, is_closed in closed {
      not is_closed or any each in sections { each.road.has(cell) }
    }
}

// No section is kept waiting to close when it could be spared.
spec fn closes_promptly(railway: Railway, sections: [Section], states: [SectionState]) -> Bool {
  every id, each in sections {
    states.get(id) != :closing or not can_spare(railway.dispatcher, each.road)
  }
}
