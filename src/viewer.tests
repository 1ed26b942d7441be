// A viewer who meddles with a harvest at random.
import random
import ./harvest { Harvest }
import ./layout { FarmId }
import ./train { TrainId }

// On average, the viewer lets `calm` chances to act go by for each that's taken. If it's none, they
// all go by.
pub type Viewer { rng: random.Rng, calm: Int? }

pub fn Viewer.new(seed: u64, calm: u8?) -> Viewer {
  Viewer { rng: random.new(seed), calm: calm.map(chances => Int(chances)) }
}

// One who's eight times as calm, so that a loco has time to make trips to the farm that she's
// given.
pub fn Viewer.patient(seed: u64, calm: u8?) -> Viewer {
  Viewer { rng: random.new(seed), calm: calm.map(chances => 8 * Int(chances)) }
}

fn Viewer.takes_chance(edit self) -> Bool { @calm is some(calm) and @rng.below(calm + 1) == 0 }

// Now and then, closes or opens a loop or a bridge. Returns whether it did.
pub fn Viewer.maybe_toggle(edit self, edit state: Harvest) -> Bool {
  if state.sections.is_empty() or not @takes_chance() { return false }
  state.toggle(@rng.below(state.sections.size))
  true
}

// Now and then, gives a loco any farm, or less often none.
pub fn Viewer.maybe_give_farm(edit self, edit state: Harvest) {
  if not @takes_chance() { return }
  farm = FarmId(@rng.below(state.layout.farms.size))
  state.give_farm(@rng.below(state.crews.size), if @rng.below(5) == 0 { none } else { farm })
}

// Now and then, gives a loco her next farm, as f does. Returns which loco it was.
pub fn Viewer.maybe_give_next_farm(edit self, edit state: Harvest) -> TrainId? {
  id = TrainId(@rng.below(state.crews.size))
  if not @takes_chance() { return none }
  state.give_farm(id, state.layout.farm_after(state.crews[id].farm))
  id
}

pub fn Viewer.give_every_loco_a_farm(edit self, edit state: Harvest) {
  for id in 0..state.crews.size { state.give_farm(id, @rng.below(state.layout.farms.size)) }
}

// Now and then, gives a farm or closes or opens something.
pub fn Viewer.meddle(edit self, edit state: Harvest) {
  @maybe_give_farm(edit state)
  _ = @maybe_toggle(edit state)
}
