// What the screen shows, and what each key does.
import extra/term_ui as ui
import extra/tui { Run, Style }
import ./app { App }
import ./harvest { Harvest }
import ./looks
import ./map
import ./selection { Selection, expected_train }
import ./signs
import ./train { TrainId }
import ./words

pub const beat = 80ms

// The heading, what's said about the selection, and the keys.
const fixed_rows = 1 + speech_rows + 1
const speech_rows = 3
const name_columns = 10
const status_columns = 30

const faint = Style { color: :numbered(245) }

pub fn show(edit app: App) {
  if ui.every("beat", beat) {
    deadline = Clock.monotonic() + beat
    app.beat(() => Clock.monotonic() < deadline)
  }

  handle_keys(edit app)

  ui.with_size((columns, rows) => {
    heading(app)
    ui.canvas((edit frame) => map.paint(edit frame, app.harvest, app.signs, app.selection))
    train_list(app.harvest, app.selection, columns, list_rows(app, rows))
    ui.column(
      height: :fixed(speech_rows),
      padding: (1, 0),
      () => speech(app.harvest, app.selection),
    )
    ui.label(key_help(app.harvest, app.selection), style: faint)
  })
}

// The list gets the rows that the map doesn't need. A tall map would leave it none, so it always
// has a sixth of the terminal, which is four rows of 24, and the map scrolls instead.
fn list_rows(app: App, terminal_rows: Int) -> Int {
  spare = terminal_rows - fixed_rows - app.signs.rows
  fewest = max(terminal_rows / 6, 1)
  min(app.harvest.crews.size, max(spare, fewest))
}

fn handle_keys(edit app: App) {
  if ui.is_pressed(:down) or ui.is_pressed(:tab) { app.select_train(1) }
  if ui.is_pressed(:up) { app.select_train(-1) }
  if ui.is_pressed(:char('w')) { app.select_waiting_train() }
  if app.selection is :train(id) and ui.is_pressed(:char('f')) { app.give_next_farm(id) }
  if ui.is_pressed(:right) { app.select_section(1) }
  if ui.is_pressed(:left) { app.select_section(-1) }
  if app.selection is :section(id) and ui.is_pressed(:char('c')) { app.toggle(id) }
  for id, digit in "123456789".char_list() {
    if id < app.harvest.sections.size and ui.is_pressed(:char(digit)) { app.toggle(id) }
  }

  if ui.is_pressed(:char('+')) or ui.is_pressed(:char('=')) { app.hurry() }
  if ui.is_pressed(:char('-')) { app.slow_down() }
  if ui.is_pressed(:char(' ')) { app.toggle_pause() }
  if ui.is_pressed(:char('q')) { ui.quit() }
}

// This has to fit 80 columns.
fn key_help(state: Harvest, selection: Selection) -> Text {
  closing = match selection {
    :train(_) => "1-9 close"
    :section(id) => if state.sections[id] is :open { "c close" } else { "c open" }
  }

  " ↑↓ train  w waiting  f farm  ←→ loop  {closing}  +- speed  space pause  q quit"
}

fn heading(app: App) {
  state = app.harvest
  mill = state.railway.mill
  progress = if state.is_in() {
    "the harvest is in!"
  } else {
    "crushed {state.bins_crushed}/{state.crop()}"
  }

  ui.row(gap: 2, padding: (1, 0), () => {
    ui.label(state.layout.drawing.title, style: Style { bold: true }, width: :fill)
    ui.label("Season {app.season}, {progress}")
    ui.label(signs.farm_text("Mill", mill.empty, mill.full), style: looks.straw)
    ui.label(if app.is_paused { "paused" } else { "×{app.speed}" }, style: Style {
      reverse: app.is_paused,
    })
  })
}

// The number of trains that are left out takes no row of its own. It goes at the end of the last
// one that has no other mark there.
fn train_list(state: Harvest, selection: Selection, columns: Int, rows: Int) {
  expected = expected_train(state, selection)
  shown = trains_shown(rows, selection, expected)
  left_out = state.crews.size - shown.size
  last_unmarked = shown.last_where(id => expected != id)
  for id in shown {
    more = if left_out > 0 and last_unmarked == id { " +{left_out} more " } else { "" }
    ui.row(() => {
      train_row(state, id, selection, expected, max(columns - more.size, 0))
      ui.label(more)
    })
  }
}

// The list scrolls to keep the selected train in sight. If the one that she's waiting for is out of
// sight, it takes the place of another.
fn trains_shown(rows: Int, selection: Selection, expected: TrainId?) -> List<TrainId> {
  first = if selection is :train(id) { max(id + 1 - rows, 0) } else { 0 }
  var shown = List.filled_by(rows, row => TrainId(first + row))
  if expected is some(other)
      and not shown.has(other)
      and shown.find_last_where(id => selection != :train(id)) is some(spare) {
    shown[spare] = other
    shown.sort()
  }

  shown
}

fn train_row(state: Harvest, id: TrainId, selection: Selection, expected: TrainId?, columns: Size) {
  livery = Style { color: looks.livery(id) }
  is_selected = selection == :train(id)
  is_waiting = state.wait(id) is not none
  bins = state.train(id).bins()
  ui.row(width: :fixed(columns), gap: 1, () => {
    ui.label(if is_selected { "▸" } else { " " }, style: livery)
    ui.label(looks.initial(state, id), style: looks.loco_style(id))
    ui.label(
      words.loco_name(state, id),
      style: Style { ..livery, bold: is_selected },
      width: :fixed(name_columns),
    )

    // This column takes up room only while some loco has a farm.
    if state.crews.any(crew => crew.farm is not none) {
      ui.label(if state.crews[id].farm is none { " " } else { "◆" }, style: livery)
    }

    ui.label(
      words.status(state, id),
      style: if is_waiting { Style {} } else { faint },
      width: :fixed(status_columns),
    )
    ui.label("{bins}/{state.layout.drawing.locos[id].haul}".pad_start(5), style: faint)
    ui.label(looks.bin_glyph(state, id).repeat(bins), style: livery, width: :fill)
    if expected == id { ui.label("◂ expected ", style: livery) }
  })
}

// The dispatcher's order gives way to a long speech.
fn speech(state: Harvest, selection: Selection) {
  (speaker, color, said) = match selection {
    :train(id) => (words.driver_name(state, id), looks.livery(id), words.driver_says(state, id))
    :section(id) =>
      (words.section_name(state, id), tui.Color.usual, words.signalman_says(state, id))
  }

  runs: List<Run> = [
    Run { text: "{speaker}: ", style: Style { color, bold: true } },
    Run { text: said },
  ]
  ui.with_size((columns, rows) => {
    ui.styled_text(runs)
    if tui.wrap(runs, columns).size < rows {
      ui.spacer()
      ui.label(words.way_home(state), style: faint)
    }
  })
}
