import ./model
import ./samples

// No test railway goes this long without crushing a bin, unless it has jammed.
const patience = 5000

// Runs to the end, and checks every rule at every tick.
fn Harvest.bring_in(edit self, each_tick: fn(edit Harvest)) {
  var last_crush = (@ticks, @bins_crushed)
  while not @is_in() {
    each_tick(edit self)
    @tick()
    model.check_rules(self)
    if @bins_crushed > last_crush.1 { last_crush = (@ticks, @bins_crushed) }
    expect @ticks - last_crush.0 < patience
  }

  expect @railway.mill.empty == @layout.drawing.bins
  for id, field in @fields { expect field.cut == @layout.farms[id].field.size }
}

test "Sandy Creek's harvest comes in, and its trains outgrow the loops" {
  var state = Harvest.new(layout.read(samples.sandy_creek), each(1, 2, 3))
  var longest = 0, was_too_long = false
  state.bring_in(
    (edit now) => for id, crew in now.crews {
      longest = max(longest, now.train(id).bins())
      if crew.wait?.snag is some(:too_short(_, _)) { was_too_long = true }
    }
  )
  expect longest == 14 and was_too_long
}

test "every harvest comes in" (seed: u64) {
  var state = Harvest.new(layout.read(samples.random_railway(seed)), seed)
  state.bring_in((edit _now) => {})
}

test "a harvest comes in at the extremes" {
  picture = each("@A-\"\"\"", "\"\"A-@-B\"\"", "@+A-\"\"\"\n |", "@-----------A\"\"\"\"")
  settings = each("bins: 1", "bins: 4294967295\nloco A: 4294967295\nloco B: 4294967295")
  var state = Harvest.new(layout.read("{picture}\n{settings}"), 0)
  state.bring_in((edit _now) => {})
}
