import ./desk { Desk, down, right, row_of, up }
import ./model
import ./runs { JamWatch }
import ./samples { homebush, long_loco, nellie, wattle }

test "all of Sandy Creek fits a terminal of 80 by 24" {
  var desk = Desk.new()
  expect desk.screen().contains(
    each(
      "Sandy Creek Tramway",
      "Abbott",
      "Etxeberria",
      "#6",
      "Wattle",
      "Every train is home.",
      "q quit",
    )
  )
  expect not desk.screen().contains("…")
}

test "the railway runs by itself" {
  var desk = Desk.new()
  desk.watch(10)
  expect desk.app.harvest.ticks == 10 and desk.screen().contains("drawing out empties")
}

test "the arrows go round the trains" {
  var desk = Desk.new()
  expect desk.press(down).contains("Homebush's driver")
  expect desk.press(up + up).contains("Wattle's driver")
  expect desk.press("\t").contains("Nellie's driver")
}

test "w selects a waiting train, and marks the one that it's waiting for" {
  var desk = Desk.new()
  expect desk.press("w").contains("Nellie's driver")
  desk.watch(5)
  screen = desk.press("w")
  expect screen.contains("Homebush's driver: I'm following Nellie")
  expect screen.lines()
      .filter(line => line.contains("◂ expected"))
      .map(line => line.contains("Nellie"))
    == [true]
}

test "a new season follows the harvest" {
  var desk = Desk.new("@---A\"\"")
  var jams = JamWatch.new(desk.app.harvest)
  while jams.is_running(desk.app.harvest) { desk.watch(1) }
  expect desk.screen().contains("Season 1, the harvest is in!")
  desk.watch(80)
  expect desk.screen().contains("Season 2, crushed 0/2")
}

test "the list scrolls in a short terminal" {
  var desk = Desk.new(size: (60, 12))
  expect not desk.screen().contains("W Wattle") and desk.press(up).contains("▸ W Wattle")
}

test "time can be hurried, slowed and stopped" {
  var desk = Desk.new()
  expect desk.press("+=").contains("×4")
  desk.watch(3)
  expect desk.app.harvest.ticks == 12 and desk.press(" ").contains("paused")
  desk.watch(3)
  expect desk.app.harvest.ticks == 12
  expect desk.press("+".repeat(9)).contains("×64") and desk.press("-".repeat(9)).contains("×1")
}

test "a loop stays closed from one season to the next" {
  var desk = Desk.new("  +-+\n@-+-+-A\"")
  _ = desk.press("1++++++")
  while desk.app.season == 1 { desk.watch(1) }
  expect desk.screen().contains("#1 shut")
}

test "no keys break a rule, in a terminal of any size" (
  seed: u64,
  choices: List<u8>,
  size: (u8, u8),
) {
  var desk = Desk.new(each(samples.random_railways(seed)), (size.0 / 2, size.1 / 4))
  for choice in choices.first_items(60) {
    events = desk.session.active_events()
    desk.session.send_event(events[choice % events.size])
    desk.watch(2)
    model.check_rules(desk.app.harvest)
  }
}

test "a beat that runs out of time is cut short, but still moves the trains" {
  var desk = Desk.new()
  _ = desk.press("+++")
  desk.app.beat(() => false)
  expect desk.app.harvest.ticks == 1
}

test "no driver is cut short in a terminal of 80 by 24" {
  picture = each(samples.sandy_creek, samples.goondi)
  var desk = Desk.new(picture), longest = 0

  // Farms lengthen the rows and the speeches. The last by letter has Sandy Creek's longest name.
  if each(false, true) {
    _ = desk.press("f" + down + "f".repeat(desk.app.harvest.layout.farms.size) + down + "ff")
  }

  _ = desk.press("+++")
  var jams = JamWatch.new(desk.app.harvest)
  while jams.is_running(desk.app.harvest) {
    desk.watch(1)
    screen = desk.press("w")
    expect not screen.contains("…")
    if desk.app.selection is :train(id) {
      state = desk.app.harvest
      said = "{words.driver_name(state, id)}: {words.driver_says(state, id)}"
      expect screen.words().list().join(" ").contains(said)
      longest = max(longest, said.size)
    }
  }

  // Some of Sandy Creek's speeches needed a third row.
  if picture == samples.sandy_creek { expect longest > 2 * 78 }
}

test "a bridge stays shut from one season to the next" {
  var desk = Desk.new(samples.ring(["Ivy"]))
  expect desk.screen().contains("#1 bridge") and desk.screen().contains("#2 bridge")
  expect desk.press("1++++++").contains("#1 shut")
  expect desk.screen().contains("Bridge 1: It's closed.")
  while desk.app.season == 1 { desk.watch(1) }
  expect desk.screen().contains("#1 shut") and desk.screen().contains("#2 bridge")
}

test "all of the Goondi Ring fits a terminal of 80 by 24" {
  var desk = Desk.new(samples.goondi)
  expect desk.app.signs.columns <= 80 and desk.app.signs.rows <= 14
  expect desk.screen().contains(
    each("Amato", "Camuglia", "#4 ≤6", "#5 bridge", "#7 bridge", "K Kidner", "Every train is home.")
  )
  expect not desk.screen().contains("…")
}

test "all of the key help shows in 80 columns, whatever is selected" {
  (keys, closing) = each((down, "1-9 close"), (right, "c close"), ("1", "c open"))
  var desk = Desk.new()
  expect desk.press(keys).lines()[23].trim_end()
    == " ↑↓ train  w waiting  f farm  ←→ loop  {closing}  +- speed  space pause  q quit"
}

test "beside the column of ◆, there's still room for the longest train and its mark" {
  var desk = Desk.new(), has_seen_it = false
  _ = desk.press(up + "f")
  var jams = JamWatch.new(desk.app.harvest)
  while jams.is_running(desk.app.harvest) {
    desk.app.beat(() => true)
    state = desk.app.harvest
    if state.wait(wattle)?.other != nellie or state.train(nellie).bins() < 14 { continue }
    expect row_of(desk.screen(), "Nellie")
      .contains("14/14 {map.bin_glyph(state, nellie).repeat(14)} ◂ expected")
    has_seen_it = true
    break
  }

  expect has_seen_it
}

// A loco other than Nellie, who's last, that's in the shed with a job.
fn ready_in_shed(state: Harvest) -> TrainId? {
  for id, crew in state.crews[..long_loco] {
    if state.train(id).is_home() and crew.trip is not none { return id }
  }

  none
}

// Pauses once Nellie is overdue, and selects another loco that's ready to go. Returns her name.
fn Desk.pause_in_nellies_turn(edit self) -> Text {
  @run_while(
    now => now.harvest.turns.times_passed[long_loco] < 5 or ready_in_shed(now.harvest) is none
  )
  id = ready_in_shed(@app.harvest) else panic("she was just found")
  _ = @press(" " + down.repeat(id))
  words.loco_name(@app.harvest, id)
}

test "a driver who's held for Nellie's turn says so, and Nellie still names a train" {
  var desk = Desk.new(samples.long_and_short())
  name = desk.pause_in_nellies_turn()
  screen = desk.screen()
  expect screen.contains("{name}'s driver: I'm held at the mill. It's Nellie's turn.")
  expect row_of(screen, name).contains("in the shed") and not screen.contains("◂ expected")

  other = desk.app.harvest.wait(long_loco)?.other else panic("Nellie is waiting")
  expected = words.loco_name(desk.app.harvest, other)
  expect row_of(screen, "Nellie").contains("in shed, waiting for {expected}")
  while desk.app.selection != :train(long_loco) { _ = desk.press(down) }
  expect desk.screen().contains("Nellie's driver: I'm ")
  expect row_of(desk.screen(), expected).contains("◂ expected")
}

test "a closing loop holds everyone, whoever's turn it is" {
  var desk = Desk.new(samples.long_and_short())
  name = desk.pause_in_nellies_turn()
  _ = desk.press("123 ")
  desk.watch(1)
  closing = desk.app.harvest.sections.find(:closing) else panic("a loop is in use")
  for id, loco in desk.app.harvest.layout.drawing.locos {
    if loco.name != name and loco.name != "Nellie" { continue }
    expect words.driver_says(desk.app.harvest, id)
      == "I'm held at the mill until loop {closing + 1} has been closed."
  }
}

test "nobody is held for a loco that f leaves with no job, but she keeps her count" {
  var desk = Desk.new(samples.long_and_short().replace("A\n", "A\n|\nB\n\"\n"))

  // Farm B has little cane, so it's finished first.
  desk.run_while(now => runs.finished_farm(now.harvest) is none)
  name = desk.pause_in_nellies_turn()
  held = "{name}'s driver: I'm held at the mill. It's Nellie's turn."
  expect desk.screen().contains(held)
  while desk.app.harvest.crews[long_loco].trip is not none { desk.app.give_next_farm(long_loco) }
  expect not desk.screen().contains("held") and desk.app.harvest.crews[long_loco].ticks_waited == 0
  expect desk.app.harvest.turns.times_passed[long_loco] == 5

  desk.app.give_next_farm(long_loco)
  expect desk.screen().contains(held)
}

const seven_more = """
  loco Ivy: 6
  loco Ada: 8
  loco Bundy: 10
  loco Kate: 4
  loco Sid: 11
  loco Moreton: 13
  loco Oakey: 3
  """

// The locos that have a row, from the top down.
fn listed(screen: Str, state: Harvest) -> List<TrainId> {
  screen.lines().filter_map(line => {
    state.layout.drawing.locos.find_where(
      loco => line.contains(" {loco.name.first_bytes(1)} {loco.name} ")
    )
  })
}

test "with twelve locos, Homebush and Kate, whom she waits for, are listed, and seven are left out" {
  kate = 8
  var desk = Desk.new(samples.sandy_creek + seven_more)
  desk.run_while(now => now.harvest.wait(homebush)?.other != kate)
  screen = desk.press(" " + down)
  expect listed(screen, desk.app.harvest) == [0, homebush, 2, 3, kate]
  expect row_of(screen, "Kate").contains("◂ expected") and screen.contains("+7 more")
  expect screen.lines()[14].contains("The mill")
}

test "with Sandy Creek's own five, nothing is said of more" {
  var desk = Desk.new()
  expect not desk.screen().contains("more")
}

// The number in "+7 more", or 0 if the screen has none.
fn said_to_be_left_out(screen: Str) -> Int {
  (before, some(_)) = screen.cut_text(" more") else return 0
  (_, some(digits)) = before.cut_last('+') else panic("it has a plus")
  count = digits.to_int() else panic("it has a number")
  expect count > 0
  count
}

test "in any terminal, every train is listed or counted, and the two that matter are listed" (
  seed: u64,
  size: (u8, u8),
  ticks: u8,
) {
  picture = each(samples.random_railways(seed)) + each("", "\n" + seven_more)

  // It has room for at least a loco's name, and one row of the list.
  var desk = Desk.new(picture, (30 + size.0 / 4, 6 + size.1 / 8), seed)
  for _ in 0..ticks { desk.app.beat(() => true) }
  state = desk.app.harvest
  for _ in 0..=state.crews.size {
    screen =
      desk.press(if desk.app.selection == :train(state.crews.size - 1) { right } else { down })
    shown = listed(screen, state)
    expect shown.size + said_to_be_left_out(screen) == state.crews.size
    expect shown.is_sorted() and Set.of(shown).size == shown.size
    :train(id) = desk.app.selection else continue
    expect shown.has(id)
    if shown.size >= 2 and state.wait(id) is some(wait) { expect shown.has(wait.other) }
  }
}
