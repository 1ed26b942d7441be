import ./desk { Desk, down, right }
import ./runs { JamWatch }
import ./samples

const picture = """
  '''''''''''' ~
       +----+
  @----+----+------A

  bins: 12
  loco Ivy: 4
  """

fn new_harvest() -> Harvest { Harvest.new(layout.read(samples.with_cane(picture)), 1) }

fn painted(state: Harvest, size: (Int, Int), selection: Selection = :train(0)) -> Text {
  var frame = Frame.new(size)
  paint(edit frame, state, Signs.new(state.layout), selection)
  frame.text()
}

test "a train of empties is granted the loop" {
  var state = new_harvest()
  for _ in 0..20 { state.tick() }
  expect painted(state, (26, 4)).lines()
    == ["......ψψψψψψ ≈", "     I━━━━┓ Farm A □0 ■6", "▓─□□□□────┴──────◆", "     #1 ≤5"]
}

test "a loaded train comes home toward a closed loop" {
  var state = new_harvest()
  state.toggle(0)
  for _ in 0..90 { state.tick() }
  expect painted(state, (26, 4)).lines()[1..]
    == ["     ╭××××╮ Farm A □3 ■3", "▓────┴────┴━━I■■■■", "     #1 shut"]
}

test "every bin in a train is painted, wherever the trains are" (seed: u64, ticks: u8) {
  var state = Harvest.new(layout.read(each(samples.random_railways(seed))), seed)
  for _ in 0..2 * Int(ticks) { state.tick() }
  text = painted(state, (120, 40))

  // Each farm's sign has one of each glyph, and the mill hides what's under it.
  in_sight = state.railway.dispatcher.trains.sum(each => {
    each.cars.count(cell => cell != each.cars[0] and cell != state.layout.mill)
  })

  expect text.count("■") + text.count("□") == in_sight + 2 * state.layout.farms.size
}

test "a small window follows the selection" {
  var state = Harvest.new(layout.read(samples.sandy_creek), 1)
  expect painted(state, (20, 5), :train(0)).contains("▓")
  expect painted(state, (20, 5), :section(4)).contains("#5")
  for _ in 0..150 { state.tick() }
  expect painted(state, (20, 5), :train(0)).contains("N")
}

fn named_harvest(loco: Str, farm: Str) -> Harvest {
  field = "\"".repeat(24)
  text = "{field}\n@--------A---------+\n                   |\nloco {loco}: 4\nfarm A: {farm}"
  Harvest.new(layout.read(text), 1)
}

test "a farm's sign doesn't cover the track, even with a tab in its name" {
  expect painted(named_harvest("Ivy", each("Old Abbott", "Old\tAbbott")), (24, 4)).contains("╵")
}

// Narrow, wide, zero-width and control characters, and some that join on to the one before.
const odd_chars = "Ié №蔗🚂♥\t\x1b\u{a0}\u{301}\u{200b}\u{200d}\u{202e}\u{fe0f}".char_list()

fn odd_name(choices: [u8]) -> Text {
  choices.first_items(8).map(choice => "{odd_chars[choice % odd_chars.size]}").join("") + "y"
}

// What's shown on each cell of track.
fn track_shown(state: Harvest) -> List<Text> {
  signs = Signs.new(state.layout)
  var frame = Frame.new((signs.columns, signs.rows))
  paint(edit frame, state, signs, :train(0))
  state.layout.points.map(point => {
    (before, through) = (row_up_to(frame, point.y, point.x), row_up_to(frame, point.y, point.x + 1))
    Text(through.trim_prefix(before).trim())
  })
}

// This copies cells, since text that's laid out a second time may join up differently.
fn row_up_to(frame: Frame, row: Int, columns: Int) -> Text {
  var cropped = Frame.new((columns, frame.rows))
  cropped.put_frame(0, 0, frame)
  cropped.runs()[row].map(run => run.text).join("")
}

test "emoji that a direction mark keeps apart don't shift the track" {
  expect track_shown(named_harvest("Ivy", "🚂\u{200d}\u{202e}🚂y")).last() == "╵"
}

test "whatever the names, the map shows the same track and trains, or the loco is refused" (
  loco: List<u8>,
  farm: List<u8>,
  ticks: u8,
) {
  var plain = named_harvest("Zoe", "Abbott")
  var named = named_harvest(odd_name(loco), odd_name(farm)) catch mistake {
    expect mistake.message.starts_with("line 4: a loco")
    named_harvest("Ivy", odd_name(farm))
  }

  for _ in 0..ticks {
    plain.tick()
    named.tick()
  }

  expect track_shown(named) == track_shown(plain).map(text => {
    if text == "Z" { initial(named, 0) } else { text }
  })
}

test "a bridge is painted, with its sign, and is crossed out when it's shut" {
  var state = Harvest.new(layout.read("  +-=-+\n@-+---+-A\""), 1)
  expect painted(state, (12, 4)).lines()[..3] == ["  ╭─═─╮", "▓─┴───┴─◆ψ", "#1 bridge"]
  state.toggle(0)
  expect painted(state, (12, 4)).lines()[..3] == ["  ╭─×─╮", "▓─┴───┴─◆ψ", "#1 shut"]
}

// The style of each cell of track.
fn track_styles(state: Harvest, selection: Selection) -> List<Style> {
  signs = Signs.new(state.layout)
  var frame = Frame.new((signs.columns, signs.rows))
  paint(edit frame, state, signs, selection)
  rows =
    frame.runs().map(runs => runs.flat_map(run => List.filled(run.text.char_count(), run.style)))
  state.layout.points.map(point => rows[point.y][point.x])
}

test "in a picture with no room for signs, just the selected loop's track is marked" {
  (top, settings) = samples.sandy_creek.cut_text("\n\nfarm A")
  dotted = top.lines()[2..].map(line => line.replace(" ", ".").pad_end(79, '.')).join("\n")
  state = Harvest.new(layout.read("{dotted}\nfarm A{settings else ""}"), 1)
  expect Signs.new(state.layout).sections.all(start => start.y >= 14)
  for id in [1, 2] {
    for cell, style in track_styles(state, :section(id)) {
      expect style.reverse == state.layout.sections[id].road.has(cell)
    }
  }

  expect not track_styles(state, :train(0)).any(style => style.reverse)
}

test "a selected loop or bridge looks different, even if it's closed or a train is on it" (
  seed: u64,
  ticks: u8,
  toggled: u8?,
) {
  var state = Harvest.new(layout.read(each(samples.random_railways(seed))), seed)
  if state.sections.size < 2 { return }
  for _ in 0..ticks { state.tick() }
  if toggled is some(number) { state.toggle(number % state.sections.size) }
  for id, each in state.layout.sections {
    selected = track_styles(state, :section(id))
    unselected = track_styles(state, :section((id + 1) % state.sections.size))
    expect each.road.all(cell => selected[cell] != unselected[cell])
  }
}

// The number of each loop whose sign is red.
fn red_signs(frame: Frame) -> List<Text> {
  red = frame.runs().flat_map(row => row.filter(run => run.style.color == warning.color))
  red.map(run => Text(run.text.first_bytes(2))).sorted()
}

test "a loop's sign is red just when the selected train is too long for it" {
  var desk = Desk.with_perth_entering_loop()
  screen = desk.press(down + down)
  expect screen.contains("Perth's driver") and screen.contains("#1 ≤9") and screen.contains("#5 ≤")
  expect red_signs(desk.frame()) == ["#2", "#3", "#4", "#6"]
  expect desk.press(right).contains("Loop 1:") and red_signs(desk.frame()).is_empty()
}

test "there's smoke over the mill just when the heading shows a full bin there" {
  var desk = Desk.new(), seen = Set<Bool>()
  var jams = JamWatch.new(desk.app.harvest)
  while jams.is_running(desk.app.harvest) {
    desk.watch(1)
    screen = desk.screen()
    has_smoke = screen.contains("░") or screen.contains("▒")
    expect has_smoke == not screen.lines()[0].contains("■0 ")
    seen.add(has_smoke)
  }

  expect seen.size == 2
}
