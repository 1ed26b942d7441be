import ./samples

const picture = """
  '''''''''''' ~
       +----+
  @----+----+------A

  bins: 12
  loco Ivy: 4
  """

fn new_harvest() -> Harvest { Harvest.new(layout.read(picture.replace("'", "\"")), 1) }

fn painted(state: Harvest, size: (Int, Int), selection: Selection = :train(0)) -> Text {
  var frame = Frame.new(size)
  paint(edit frame, state, signs.place(state.layout), selection)
  frame.text()
}

test "a train of empties is granted the loop" {
  var state = new_harvest()
  for _ in 0..20 { state.tick() }
  expect painted(state, (18, 4)).lines() == [
    "......ψψψψψψ ≈",
    "     I━━━━┓",
    "▓─□□□□────┴──────◆",
    "     #1 ≤5",
  ]
}

test "a loaded train comes home toward a closed loop" {
  var state = new_harvest()
  state.toggle_loop(0)
  for _ in 0..90 { state.tick() }
  expect painted(state, (18, 4)).lines()[1..] == [
    "     ╭××××╮",
    "▓────┴────┴━━I■■■■",
    "     #1 shut",
  ]
}

test "every bin in a train is painted, wherever the trains are" (seed: u64, ticks: u8) {
  var state = Harvest.new(layout.read(samples.random_railway(seed)), seed)
  for _ in 0..2 * Int(ticks) { state.tick() }
  text = painted(state, (120, 40))

  // Each farm's sign has one of each glyph, and the mill hides what's under it.
  in_sight = state.railway.dispatcher.trains.sum(each => {
    each.cars.count(cell => cell != each.cars[0] and cell != state.layout.mill)
  })

  expect text.count("■") + text.count("□") == in_sight + 2 * state.layout.farms.size
}

test "a small window follows the selection" {
  var state = Harvest.new(layout.read(samples.sandy_creek), 1)
  expect painted(state, (20, 5), :train(0)).contains("▓")
  expect painted(state, (20, 5), :passing_loop(4)).contains("#5")
  for _ in 0..150 { state.tick() }
  expect painted(state, (20, 5), :train(0)).contains("N")
}

fn named_harvest(loco: Str, farm: Str) -> Harvest {
  field = "\"".repeat(24)
  text = "{field}\n@--------A---------+\n                   |\nloco {loco}: 4\nfarm A: {farm}"
  Harvest.new(layout.read(text), 1)
}

test "a farm's sign doesn't cover the track, even with a tab in its name" {
  expect painted(named_harvest("Ivy", each("Old Abbott", "Old\tAbbott")), (24, 4)).contains("╵")
}
