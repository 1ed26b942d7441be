// A Session runs the view with no terminal.
import ./layout
import ./model
import ./samples

const up = "\x1b[A"
const down = "\x1b[B"
const right = "\x1b[C"
const left = "\x1b[D"

type Desk { app: App, session: ui.Session }

fn Desk.new(
  picture: Str = samples.sandy_creek,
  size: (Int, Int) = (80, 24),
  seed: u64 = 1,
) -> Desk {
  var desk = Desk { app: App.new(layout.read(picture), seed), session: ui.Session.new(size) }
  _ = desk.screen()
  desk
}

fn Desk.screen(edit self) -> Text {
  @session.render((edit provider) => with ui.View = edit provider { show(edit @app) }).text()
}

fn Desk.press(edit self, keys: Str) -> Text {
  @session.send_keys(keys)
  @screen()
}

fn Desk.watch(edit self, beats: Int) {
  for _ in 0..beats {
    @session.advance(beat)
    _ = @screen()
  }
}

test "all of Sandy Creek fits a terminal of 80 by 24" {
  var desk = Desk.new()
  expect desk.screen().contains(
    each(
      "Sandy Creek Tramway",
      "Abbott",
      "Etxeberria",
      "#6",
      "Wattle",
      "Every train is home.",
      "q quit",
    )
  )
  expect not desk.screen().contains("…")
}

test "the railway runs by itself" {
  var desk = Desk.new()
  desk.watch(10)
  expect desk.app.harvest.ticks == 10 and desk.screen().contains("drawing out empties")
}

test "the arrows go round the trains" {
  var desk = Desk.new()
  expect desk.press(down).contains("Homebush's driver")
  expect desk.press(up + up).contains("Wattle's driver")
  expect desk.press("\t").contains("Nellie's driver")
}

test "w selects a waiting train, and marks the one that it's waiting for" {
  var desk = Desk.new()
  expect desk.press("w").contains("Nellie's driver")
  desk.watch(5)
  screen = desk.press("w")
  expect screen.contains("Homebush's driver: I'm following Nellie")
  expect screen.lines()
      .filter(line => line.contains("◂ expected"))
      .map(line => line.contains("Nellie"))
    == [true]
}

test "the list, the driver and the mark agree on the train that's leaving the loop" {
  var desk = Desk.new(seed: 4)
  while desk.app.harvest.bins_crushed < 69 { desk.app.beat(() => true) }
  screen = desk.press(" " + down)
  expect screen.contains("Homebush   waiting for Tully")
  expect screen.contains("Perth      waiting for Homebush")
  expect screen.contains("Homebush's driver: I'm following Tully")
  expect screen.contains("Order of getting home: Tully, Homebush")
  marked = screen.lines().filter(line => line.contains("◂ expected"))
  expect marked.map(line => line.contains("T Tully")) == [true]
}

test "a new season follows the harvest" {
  var desk = Desk.new("@---A\"\"")
  while not desk.app.harvest.is_in() { desk.watch(1) }
  expect desk.screen().contains("Season 1, the harvest is in!")
  desk.watch(80)
  expect desk.screen().contains("Season 2, crushed 0/2")
}

test "the list scrolls in a short terminal" {
  var desk = Desk.new(size: (60, 12))
  expect not desk.screen().contains("W Wattle") and desk.press(up).contains("▸ W Wattle")
}

test "time can be hurried, slowed and stopped" {
  var desk = Desk.new()
  expect desk.press("+=").contains("×4")
  desk.watch(3)
  expect desk.app.harvest.ticks == 12 and desk.press(" ").contains("paused")
  desk.watch(3)
  expect desk.app.harvest.ticks == 12
  expect desk.press("+".repeat(9)).contains("×64") and desk.press("-".repeat(9)).contains("×1")
}

test "a loop is closed and opened by its number, or by selecting it" {
  var desk = Desk.new()
  expect desk.press("2").contains("#2 shut") and desk.screen().contains("Loop 2: It's closed.")
  expect desk.press(right + "c").contains("#3 shut")
  expect desk.press(left + "c").contains("Loop 2: It's open, and holds a loco and 5 bins.")
  _ = desk.press("9" + down + "c")
  expect desk.app.harvest.sections == [:open, :open, :closed, :open, :open, :open]
}

test "a loop stays closed from one season to the next" {
  var desk = Desk.new("  +-+\n@-+-+-A\"")
  _ = desk.press("1++++++")
  while desk.app.season == 1 { desk.watch(1) }
  expect desk.screen().contains("#1 shut")
}

test "no keys break a rule, in a terminal of any size" (
  seed: u64,
  choices: List<u8>,
  size: (u8, u8),
) {
  var desk = Desk.new(each(samples.random_railways(seed)), (size.0 / 2, size.1 / 4))
  for choice in choices.first_items(60) {
    events = desk.session.active_events()
    desk.session.send_event(events[choice % events.size])
    desk.watch(2)
    model.check_rules(desk.app.harvest)
  }
}

test "a beat that runs out of time is cut short, but still moves the trains" {
  var desk = Desk.new()
  _ = desk.press("+++")
  desk.app.beat(() => false)
  expect desk.app.harvest.ticks == 1
}

test "no driver is cut short in a terminal of 80 by 24" {
  var desk = Desk.new(), longest = 0
  _ = desk.press("+++")
  while not desk.app.harvest.is_in() {
    desk.watch(1)
    screen = desk.press("w")
    expect not screen.contains("…")
    if desk.app.selection is :train(id) {
      state = desk.app.harvest
      said = "{words.loco_name(state, id)}'s driver: {words.driver_says(state, id)}"
      expect screen.words().list().join(" ").contains(said)
      longest = max(longest, said.size)
    }
  }

  // Some of those speeches needed a third row.
  expect longest > 2 * 78
}
