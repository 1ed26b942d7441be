import ./desk { Desk, down, right, row_of, up }
import ./model
import ./runs { JamWatch }
import ./samples { homebush, nellie, wattle }

// Fitting the terminal

test "all of Sandy Creek fits a terminal of 80 by 24" {
  var desk = Desk.new()
  expect desk.screen().contains(
    each(
      "Sandy Creek Tramway",
      "Abbott",
      "Etxeberria",
      "#6",
      "Wattle",
      "Every train is home.",
      "q quit",
    )
  )
  expect not desk.screen().contains("…")
}

test "all of the Goondi Ring fits a terminal of 80 by 24" {
  var desk = Desk.new(samples.goondi)
  expect desk.app.signs.columns <= 80 and desk.app.signs.rows <= 14
  expect desk.screen().contains(
    each("Amato", "Camuglia", "#4 ≤6", "#5 bridge", "#7 bridge", "K Kidner", "Every train is home.")
  )
  expect not desk.screen().contains("…")
}

test "all of the key help shows in 80 columns, whatever is selected" {
  (keys, closing) = each((down, "1-9 close"), (right, "c close"), ("1", "c open"))
  var desk = Desk.new()
  expect desk.press(keys).lines()[23].trim_end()
    == " ↑↓ train  w waiting  f farm  ←→ loop  {closing}  +- speed  space pause  q quit"
}

test "no driver is cut short in a terminal of 80 by 24" {
  picture = each(samples.sandy_creek, samples.goondi)
  var desk = Desk.new(picture), longest = 0

  // Farms lengthen the rows and the speeches. The last by letter has Sandy Creek's longest name.
  if each(false, true) {
    _ = desk.press("f" + down + "f".repeat(desk.app.harvest.layout.farms.size) + down + "ff")
  }

  _ = desk.press("+++")
  var jams = JamWatch.new(desk.app.harvest)
  while jams.is_running(desk.app.harvest) {
    desk.watch(1)
    screen = desk.press("w")
    expect not screen.contains("…")
    if desk.app.selection is :train(id) {
      state = desk.app.harvest
      said = "{words.driver_name(state, id)}: {words.driver_says(state, id)}"
      expect screen.words().list().join(" ").contains(said)
      longest = max(longest, said.size)
    }
  }

  // Some of Sandy Creek's speeches needed a third row.
  if picture == samples.sandy_creek { expect longest > 2 * 78 }
}

test "beside the column of ◆, there's still room for the longest train and its mark" {
  var desk = Desk.new(), has_seen_it = false
  _ = desk.press(up + "f")
  var jams = JamWatch.new(desk.app.harvest)
  while jams.is_running(desk.app.harvest) {
    desk.app.beat(() => true)
    state = desk.app.harvest
    if state.wait(wattle)?.other != nellie or state.train(nellie).bins() < 14 { continue }
    expect row_of(desk.screen(), "Nellie")
      .contains("14/14 {looks.bin_glyph(state, nellie).repeat(14)} ◂ expected")
    has_seen_it = true
    break
  }

  expect has_seen_it
}

test "no keys break a rule, in a terminal of any size" (
  seed: u64,
  choices: List<u8>,
  size: (u8, u8),
) {
  var desk = Desk.new(each(samples.random_railways(seed)), (size.0 / 2, size.1 / 4))
  for choice in choices.first_items(60) {
    events = desk.session.active_events()
    desk.session.send_event(events[choice % events.size])
    desk.watch(2)
    model.check_rules(desk.app.harvest)
  }
}

// The list of trains

test "the list scrolls in a short terminal" {
  var desk = Desk.new(size: (60, 12))
  expect not desk.screen().contains("W Wattle") and desk.press(up).contains("▸ W Wattle")
}

const seven_more = """
  loco Ivy: 6
  loco Ada: 8
  loco Bundy: 10
  loco Kate: 4
  loco Sid: 11
  loco Moreton: 13
  loco Oakey: 3
  """

// The locos that have a row, from the top down.
fn listed(screen: Str, state: Harvest) -> List<TrainId> {
  screen.lines().filter_map(line => {
    state.layout.drawing.locos.find_where(
      loco => line.contains(" {loco.name.first_bytes(1)} {loco.name} ")
    )
  })
}

test "with twelve locos, Homebush and Kate, whom she waits for, are listed, and seven are left out" {
  kate = 8
  var desk = Desk.new(samples.sandy_creek + seven_more)
  desk.run_while(now => now.harvest.wait(homebush)?.other != kate)
  screen = desk.press(" " + down)
  expect listed(screen, desk.app.harvest) == [0, homebush, 2, 3, kate]
  expect row_of(screen, "Kate").contains("◂ expected") and screen.contains("+7 more")
  expect screen.lines()[14].contains("The mill")
}

test "with Sandy Creek's own five, nothing is said of more" {
  var desk = Desk.new()
  expect not desk.screen().contains("more")
}

// The number in "+7 more", or 0 if the screen has none.
fn said_to_be_left_out(screen: Str) -> Int {
  (before, some(_)) = screen.cut_text(" more") else return 0
  (_, some(digits)) = before.cut_last('+') else panic("it has a plus")
  count = digits.to_int() else panic("it has a number")
  expect count > 0
  count
}

test "in any terminal, every train is listed or counted, and the two that matter are listed" (
  seed: u64,
  size: (u8, u8),
  ticks: u8,
) {
  picture = each(samples.random_railways(seed)) + each("", "\n" + seven_more)

  // It has room for at least a loco's name, and one row of the list.
  var desk = Desk.new(picture, (30 + size.0 / 4, 6 + size.1 / 8), seed)
  for _ in 0..ticks { desk.app.beat(() => true) }
  state = desk.app.harvest
  for _ in 0..=state.crews.size {
    screen =
      desk.press(if desk.app.selection == :train(state.crews.size - 1) { right } else { down })
    shown = listed(screen, state)
    expect shown.size + said_to_be_left_out(screen) == state.crews.size
    expect shown.is_sorted() and Set.of(shown).size == shown.size
    :train(id) = desk.app.selection else continue
    expect shown.has(id)
    if shown.size >= 2 and state.wait(id) is some(wait) { expect shown.has(wait.other) }
  }
}
