// Harms that a harvest's claims rule out, each stated in its own right.
part of harvest

pub proof fn no_train_is_on_a_shut_section(state: Harvest, section: SectionId, id: TrainId) {
  require state.sections.get(section) == :closed and id < state.crews.size
  claim every cell in state.layout.sections[section].road {
    not state.railway.dispatcher.trains[id].holds(cell)
  }
}

// The dispatcher puts a train with no route left first in the order. That's never one that has been
// left standing on the line.
pub proof fn no_train_is_abandoned(state: Harvest, id: TrainId) {
  require id < state.crews.size

  spec train = state.railway.dispatcher.trains[id]
  claim if train.route.size == 0 { train.is_home() or train.moves.last() == :enter_shed }

  if state.crews[id].trip is some(theirs) and train.moves.size > 0 {
    course.leaves_by_the_shed(
      state.layout,
      theirs.way,
      train.cars,
      is_heading_home(theirs.has_turned, train),
      train.moves,
    )
  }
}

// The dispatcher only keeps a train apart from the others, and not from its own bins.
pub proof fn no_train_runs_into_itself(state: Harvest, id: TrainId) {
  require id < state.crews.size

  spec cars = state.railway.dispatcher.trains[id].cars
  claim every behind in 0..cars.size {
    every ahead in 0..behind { cars[ahead] != cars[behind] }
  }

  if state.crews[id].trip is some(theirs) {
    course.cars_are_apart(
      state.layout,
      theirs.way,
      theirs.has_turned,
      state.railway.dispatcher.trains[id],
      cars.size,
    )
  }
}
