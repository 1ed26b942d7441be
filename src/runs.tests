// Runs a harvest to its end, for tests of any subject.
import ./harvest { Harvest }
import ./layout
import ./model
import ./samples
import ./words

// No test railway goes this long without crushing a bin, unless it has jammed.
pub const patience = 5000

// Any loop that runs until the harvest is in asks one of these, so that a jam fails the test there
// and then.
pub type JamWatch { bins_crushed: Int, last_crush: Int }

pub fn JamWatch.new(state: Harvest) -> JamWatch {
  JamWatch { bins_crushed: state.bins_crushed, last_crush: state.ticks }
}

pub fn JamWatch.is_running(edit self, state: Harvest) -> Bool {
  if state.bins_crushed > @bins_crushed { self = JamWatch.new(state) }
  expect state.ticks - @last_crush < patience
  not state.is_in()
}

// Runs to the end, and checks every rule at every tick.
pub fn bring_in(edit state: Harvest) {
  bring_in_with(edit state, (edit _now) => {})
}

pub fn bring_in_with(edit state: Harvest, before_each_tick: fn(edit Harvest)) {
  var jams = JamWatch.new(state)
  while jams.is_running(state) {
    before_each_tick(edit state)
    state.tick()
    model.check_rules(state)
  }

  expect state.railway.mill.empty == state.layout.drawing.bins
  for id, field in state.fields { expect field.cut == state.layout.farms[id].field.size }
}

// `crushed` checks that the run has reached the scene that the test is about.
pub fn sandy_creek_at(seed: u64, ticks: Int, crushed: Int) -> Harvest {
  var state = Harvest.new(layout.read(samples.sandy_creek), seed)
  for _ in 0..ticks { state.tick() }
  expect state.bins_crushed == crushed
  state
}

// The name of a farm that has no cane left and no bins.
pub fn finished_farm(state: Harvest) -> Text? {
  for id, farm in state.layout.farms {
    if state.fields[id].cut == farm.field.size and state.railway.farms[id].total() == 0 {
      return farm.name
    }
  }

  none
}

// Everything that the drivers say, from now to the end of the harvest.
pub fn overheard(take state: Harvest) -> Set<Text> {
  var heard = Set<Text>()
  var jams = JamWatch.new(state)
  while jams.is_running(state) {
    state.tick()
    for id in 0..state.crews.size {
      heard.add(
        "{words.loco_name(state, id)} ({words.status(state, id)}): {words.driver_says(state, id)}"
      )
    }
  }

  heard
}
