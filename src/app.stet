// The toy's state, and what the viewer can do to it.
import ./harvest { Harvest }
import ./layout { Layout }
import ./map { Selection }
import ./signs { Signs }

// How many beats the railway rests for between one season and the next.
const off_season = 80

pub type App {
  pub readonly harvest: Harvest,
  pub readonly signs: Signs,
  pub readonly season: Int = 1,
  pub readonly selection: Selection = :train(0),
  beats_rested: Int = 0,
  seed: u64,
}

pub fn App.new(take plan: Layout, seed: u64) -> App {
  App { signs: signs.place(plan), harvest: Harvest.new(plan, seed), seed }
}

// Called at a steady rate.
pub fn App.beat(edit self) {
  if not @harvest.is_in() { return @harvest.tick() }
  @beats_rested += 1
  if @beats_rested == off_season { @start_next_season() }
}

// The cane grows back, and loops that were closed stay closed.
fn App.start_next_season(edit self) {
  @seed +%= 1
  var next = Harvest.new(@harvest.layout, @seed)
  for id, state in @harvest.loops {
    if state is not :open { next.toggle_loop(id) }
  }

  (@harvest, @beats_rested) = (next, 0)
  @season += 1
}

// Moves so many places along the list of trains, which wraps round.
pub fn App.select_train(edit self, step: Int) {
  next = if @selection is :train(id) { id + step } else { min(step, 0) }
  @selection = :train(next.floor_mod(@harvest.crews.size))
}

// Selects the next train that's waiting for another, if there is one.
pub fn App.select_waiting_train(edit self) {
  first = if @selection is :train(id) { id + 1 } else { 0 }
  for offset in 0..@harvest.crews.size {
    next = (first + offset) % @harvest.crews.size
    if @harvest.crews[next].wait is not none {
      @selection = :train(next)
      return
    }
  }
}
