// Finds blank space in the drawing for a sign beside each farm, loop and bridge.
import extra/tui
import ./drawing { Point }
import ./layout { Layout, Section }

// Signs may go to the right of a picture that's narrower than this. With the space that follows the
// last of them, that fills a terminal of 80 columns, so they never make its map scroll sideways.
const usable_columns = 79

// Where each sign begins, and the size of the picture with its signs.
pub data Signs { farms: List<Point> = [], sections: List<Point> = [], columns: Int, rows: Int }

pub fn farm_text(name: Str, empty: Int, full: Int) -> Text { "{name} □{empty} ■{full}" }

// A loop's sign has its number, and how many bins it holds.
pub fn open_text(id: Int, section: Section) -> Text {
  if section.is_bridge { "#{id + 1} bridge" } else { "#{id + 1} ≤{section.room()}" }
}

pub fn shut_text(id: Int) -> Text { "#{id + 1} shut" }

pub fn Signs.new(layout: Layout) -> Signs {
  var taken = Set.of(layout.drawing.points().filter(point => layout.drawing.at(point) != ' '))
  columns = layout.drawing.rows.map(row => row.size).max() else panic("there's a mill")
  var signs = Signs { columns, rows: layout.drawing.rows.size }
  for id, each in layout.sections {
    width = max(open_text(id, each).char_count(), shut_text(id).char_count())
    signs.sections.push(signs.put_near(edit taken, layout.points[each.middle()], width))
  }

  for farm in layout.farms {
    most = min(farm.field.size, layout.drawing.bins)
    width = tui.display_width(farm_text(farm.name, most, most))
    signs.farms.push(signs.put_near(edit taken, layout.points[farm.cell], width))
  }

  signs
}

// Takes the nearest gap that's wide enough. The row below the picture always has one.
fn Signs.put_near(edit self, edit taken: Set<Point>, near: Point, width: Int) -> Point {
  room = max(max(@columns, usable_columns), width)
  var best: Point? = none, least_distance = Int.max_value()
  for y in 0..=@rows {
    for x in 0..=room - width {
      distance = layout.distance(Point { x: x + width / 2, y }, near)
      if distance < least_distance and is_gap(taken, Point { x, y }, width) {
        (best, least_distance) = (Point { x, y }, distance)
      }
    }
  }

  start = best else panic("the row below the picture is blank")
  for x in start.x..start.x + width { taken.add(Point { x, y: start.y }) }
  @columns = max(@columns, start.x + width)
  @rows = max(@rows, start.y + 1)
  start
}

// There has to be a space at each end too.
fn is_gap(taken: Set<Point>, start: Point, width: Int) -> Bool {
  for x in start.x - 1..=start.x + width {
    if taken.has(Point { x, y: start.y }) { return false }
  }

  true
}
