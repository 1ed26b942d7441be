// Runs the whole toy with no terminal, for tests that press keys and read the screen.
import extra/term_ui as ui
import extra/tui { Frame }
import ./app { App }
import ./layout
import ./samples
import ./view

pub const up = "\x1b[A"
pub const down = "\x1b[B"
pub const right = "\x1b[C"
pub const left = "\x1b[D"

pub type Desk { pub app: App, pub session: ui.Session }

pub fn Desk.new(
  picture: Str = samples.sandy_creek,
  size: (Int, Int) = (80, 24),
  seed: u64 = 1,
) -> Desk {
  var desk = Desk { app: App.new(layout.read(picture), seed), session: ui.Session.new(size) }
  _ = desk.screen()
  desk
}

pub fn Desk.frame(edit self) -> Frame {
  @session.render((edit provider) => with ui.View = edit provider { view.show(edit @app) })
}

pub fn Desk.screen(edit self) -> Text { @frame().text() }

pub fn Desk.press(edit self, keys: Str) -> Text {
  @session.send_keys(keys)
  @screen()
}

pub fn Desk.watch(edit self, beats: Int) {
  for _ in 0..beats {
    @session.advance(view.beat)
    _ = @screen()
  }
}

// Hurries on, with no screen, for as long as the condition holds.
pub fn Desk.run_while(edit self, condition: fn(App) -> Bool) {
  while condition(@app) { @app.beat(() => true) }
}

// The line of the list that has this loco.
pub fn row_of(screen: Str, name: Str) -> Text {
  screen.lines().first_where(line => line.contains(" {name.first_bytes(1)} {name} "))
    else panic("she's listed")
}

// Sandy Creek, paused when Perth first has 9 bins. She's entering loop 1, and Homebush is waiting
// for her in the shed. Nellie is still selected.
pub fn Desk.with_perth_entering_loop() -> Desk {
  var desk = Desk.new()
  desk.run_while(now => now.harvest.train(samples.perth).bins() < 9)
  _ = desk.press(" ")
  desk
}
