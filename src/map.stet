// Paints the railway: its scenery, track, signs and trains.
import extra/tui { Color, Frame, Style }
import ./drawing { Point }
import ./harvest { Harvest }
import ./layout { Cell, Layout, Side, step }
import ./looks { bin_glyph, initial, livery, loco_style, straw }
import ./selection { Selection, expected_train }
import ./signs { Signs, farm_text, open_text, shut_text }
import ./train { TrainId }

const rail = Style { color: :numbered(244) }
const warning = Style { color: :numbered(196) }

// `origin` is the point of the drawing that's at the frame's top left. Whatever is painted on a
// `marked` point is inverted, so the mark shows through granted track and trains too.
type Brush { origin: Point, marked: Set<Point> }

fn Brush.put(self, edit frame: Frame, point: Point, text: Str, style: Style) {
  reverse = style.reverse != @marked.has(point)
  frame.put(point.x - @origin.x, point.y - @origin.y, text, Style { ..style, reverse })
}

pub fn paint(edit frame: Frame, state: Harvest, signs: Signs, selection: Selection) {
  focus = state.layout.points[cell_of(state, selection)]
  brush = Brush {
    origin: Point {
      x: first_shown(signs.columns, frame.columns, focus.x),
      y: first_shown(signs.rows, frame.rows, focus.y),
    },
    marked: selected_track(state.layout, selection),
  }

  brush.scenery(edit frame, state)
  brush.track(edit frame, state)
  brush.signs(edit frame, state, signs, selection)
  expected = expected_train(state, selection)
  for id in 0..state.crews.size { brush.train(edit frame, state, id, selection, expected) }
  brush.put(edit frame, state.layout.points[state.layout.mill], "▓", straw)
}

// A picture that fits is centered. One that doesn't scrolls, to keep the selection in sight.
fn first_shown(size: Int, room: Int, focus: Int) -> Int {
  if size <= room { (size - room) / 2 } else { (focus - room / 2).clamp(0, size - room) }
}

fn cell_of(state: Harvest, selection: Selection) -> Cell {
  match selection {
    :train(id) => state.train(id).cars.first() else state.layout.mill
    :section(id) => state.layout.sections[id].middle()
  }
}

fn selected_track(layout: Layout, selection: Selection) -> Set<Point> {
  :section(id) = selection else return Set()
  Set.of(layout.sections[id].road.map(cell => layout.points[cell]))
}

fn Brush.scenery(self, edit frame: Frame, state: Harvest) {
  is_crushing = state.railway.mill.full > 0
  for y, row in state.layout.drawing.rows {
    for x, char in row {
      if char == ' ' { continue }
      (glyph, color) = scenery_glyph(char, (state.ticks / 6 + x + 3 * y) % 4, is_crushing)
      @put(edit frame, Point { x, y }, "{glyph}", Style { color })
    }
  }

  for id, farm in state.layout.farms {
    for point in farm.field[..state.fields[id].cut] {
      @put(edit frame, point, ".", Style { color: :numbered(137) })
    }
  }
}

// `phase` goes round with the time, so that water ripples and smoke drifts.
fn scenery_glyph(char: Char, phase: Int, is_crushing: Bool) -> (Char, Color) {
  match char {
    '"' => ('ψ', :numbered(if phase == 0 { 76 } else { 70 }))
    '~' => (if phase == 0 { '≈' } else { '~' }, :numbered(32))
    '%' => (if not is_crushing { ' ' } else if phase < 2 { '░' } else { '▒' }, :numbered(246))
    '&' => ('♣', :numbered(28))
    '^' => ('^', :numbered(101))
    else => (char, :numbered(138))
  }
}

fn Brush.track(self, edit frame: Frame, state: Harvest) {
  layout = state.layout
  for cell, point in layout.points {
    @put(edit frame, point, rails(layout, cell, is_granted: false), rail)
  }

  for id, each in layout.sections {
    if state.sections[id] is :open { continue }
    for at, cell in each.road {
      is_crossed = state.sections[id] is :closed and (each.is_bridge or 0 < at < each.road.size - 1)
      glyph = if is_crossed { "×" } else { rails(layout, cell, is_granted: false) }
      @put(edit frame, layout.points[cell], glyph, warning)
    }
  }

  for id, each in state.railway.dispatcher.trains {
    for cell in each.moves.filter_map(move => move.target()) {
      @put(edit frame, layout.points[cell], rails(layout, cell, is_granted: true), Style {
        color: livery(id),
      })
    }
  }
}

// These are indexed by the sides that are joined, with a bit for each, and north the lowest.
const light_rails = "·╵╶╰╷│╭├╴╯─┴╮┤┬┼".char_list()
const heavy_rails = "•╹╺┗╻┃┏┣╸┛━┻┓┫┳╋".char_list()

fn rails(layout: Layout, cell: Cell, is_granted: Bool) -> Text {
  if layout.is_stop(cell) { return "◆" }
  if layout.is_bridge(cell) { return "═" }
  var sides = 0
  for bit, side in Side.all {
    next = step(layout.points[cell], side)
    if layout.joins[cell].any(other => layout.points[other] == next) { sides += 1 << bit }
  }

  "{if is_granted { heavy_rails[sides] } else { light_rails[sides] }}"
}

// A loop's sign is red if the selected train is too long for it.
fn Brush.signs(self, edit frame: Frame, state: Harvest, signs: Signs, selection: Selection) {
  for id, farm in state.layout.farms {
    bins = state.railway.farms[id]
    @put(edit frame, signs.farms[id], farm_text(farm.name, bins.empty, bins.full), straw)
  }

  for id, each in state.layout.sections {
    is_closed = state.sections[id] is :closed
    text = if is_closed { shut_text(id) } else { open_text(id, each) }

    is_too_short = not each.is_bridge
      and selection is :train(chosen)
      and state.train(chosen).bins() > each.room()
    style = if is_closed or is_too_short { warning } else { rail }
    @put(edit frame, signs.sections[id], text, Style {
      ..style,
      reverse: selection == :section(id),
    })
  }
}

fn Brush.train(
  self,
  edit frame: Frame,
  state: Harvest,
  id: TrainId,
  selection: Selection,
  expected: TrainId?,
) {
  style = Style {
    color: livery(id),
    background: if selection == :train(id) { :numbered(239) } else { :usual },
    reverse: expected == id,
  }

  for at, cell in state.train(id).cars {
    point = state.layout.points[cell]
    if at == 0 {
      @put(edit frame, point, initial(state, id), loco_style(id))
    } else {
      @put(edit frame, point, bin_glyph(state, id), style)
    }
  }
}
