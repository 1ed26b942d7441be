// The toy's state, and what the viewer can do to it.
import ./harvest { Harvest }
import ./layout { Layout, SectionId }
import ./selection { Selection }
import ./signs { Signs }
import ./train { TrainId }

// How many beats the railway rests for between one season and the next.
const off_season = 80

// How many ticks there are to a beat.
pub type Speed = Int where 1 <= it <= top_speed

const top_speed = 64

pub type App {
  pub readonly harvest: Harvest,
  pub readonly signs: Signs,
  pub readonly season: Int = 1,
  pub readonly selection: Selection = :train(0),
  pub readonly speed: Speed = 1,
  pub readonly is_paused: Bool = false,
  beats_rested: Int = 0,
  seed: u64,
}

pub fn App.new(take layout: Layout, seed: u64) -> App {
  App { signs: Signs.new(layout), harvest: Harvest.new(layout, seed), seed }
}

// Called at a steady rate. A huge railway may be too slow to hurry, so this does fewer ticks if it
// runs out of time, and doesn't keep the viewer's keys waiting.
pub fn App.beat(edit self, has_time: fn() -> Bool) {
  if @is_paused { return }
  if @harvest.is_in() {
    @beats_rested += 1
    if @beats_rested == off_season { @start_next_season() }
    return
  }

  for _ in 0..@speed {
    @harvest.tick()
    if @harvest.is_in() or not has_time() { break }
  }
}

pub fn App.hurry(edit self) { (@speed, @is_paused) = (min(@speed * 2, top_speed), false) }

pub fn App.slow_down(edit self) { @speed = max(@speed / 2, 1) }

pub fn App.toggle_pause(edit self) { @is_paused = not @is_paused }

// The cane grows back. Sections that were closed stay closed, and each loco keeps her farm.
fn App.start_next_season(edit self) {
  @seed +%= 1
  var next = Harvest.new(@harvest.layout, @seed)
  for id, state in @harvest.sections {
    if state is not :open { next.toggle(id) }
  }

  // Giving a loco a farm, even none, has her look for a job at once. So one with no farm is left
  // alone, and opens the season as she did the first, saying that she'll look in a moment.
  for id, crew in @harvest.crews {
    if crew.farm is not none { next.give_farm(id, crew.farm) }
  }

  (@harvest, @beats_rested) = (next, 0)
  @season += 1
}

// Moves so many steps along the list of trains, which wraps round.
pub fn App.select_train(edit self, step: Int) {
  next = if @selection is :train(id) { id + step } else { min(step, 0) }
  @selection = :train(next.floor_mod(@harvest.crews.size))
}

// Selects the next train that's waiting for another, if there is one.
pub fn App.select_waiting_train(edit self) {
  first = if @selection is :train(id) { id + 1 } else { 0 }
  for offset in 0..@harvest.crews.size {
    next = (first + offset) % @harvest.crews.size
    if @harvest.wait(next) is not none {
      @selection = :train(next)
      return
    }
  }
}

// Gives a loco the next farm by letter, or none after the last.
pub fn App.give_next_farm(edit self, id: TrainId) {
  @harvest.give_farm(id, @harvest.layout.farm_after(@harvest.crews[id].farm))
}

// Moves so many steps along the sections, which wrap round.
pub fn App.select_section(edit self, step: Int) {
  if @harvest.sections.is_empty() { return }
  next = if @selection is :section(id) { id + step } else { min(step, 0) }
  @selection = :section(next.floor_mod(@harvest.sections.size))
}

// This selects the section too, so that the viewer is told if it can't close yet.
pub fn App.toggle(edit self, id: SectionId) {
  @harvest.toggle(id)
  @selection = :section(id)
}
