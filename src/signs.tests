import ./samples

test "a sign never covers the drawing or another sign" (seed: u64) {
  layout = layout.read(each(samples.random_railways(seed)))
  signs = Signs.new(layout)
  var texts = List<(Point, Text)>(), covered = Set<Point>()
  for id, start in signs.sections { texts.push((start, shut_text(id))) }
  for id, start in signs.farms { texts.push((start, farm_text(layout.farms[id].name, 0, 0))) }
  expect texts.size == layout.sections.size + layout.farms.size
  for (start, text) in texts {
    for x in start.x..start.x + text.char_count() {
      point = Point { x, y: start.y }
      expect layout.drawing.at(point) == ' ' and not covered.has(point)
      expect 0 <= x < signs.columns and 0 <= point.y < signs.rows
      covered.add(point)
    }
  }
}

test "the picture grows if it has no room for a sign" {
  expect Signs.new(layout.read("@-A\""))
    == Signs { farms: [Point { x: 0, y: 1 }], columns: 12, rows: 2 }
}

// The column and row at which each sign begins, with the farms' first.
fn starts(picture: Str) -> Text {
  signs = Signs.new(layout.read(picture))
  (signs.farms + signs.sections).map(start => "{start.x},{start.y}").join(" ")
}

test "the signs of Sandy Creek and the Goondi Ring are where they were pinned" {
  expect starts(samples.sandy_creek) == "61,11 62,8 0,2 34,2 55,2 15,10 31,10 47,10 46,5 29,5 27,1"
  expect starts(samples.goondi) == "35,2 35,10 64,2 58,10 17,1 15,10 56,1 58,13 19,4 49,5 26,13"
}

test "a farm at the right of a narrow picture has its sign just beside it" {
  layout = layout.read(samples.ring([]))
  b = samples.farm_called(layout, "Farm B")
  gate = layout.points[layout.farms[b].cell]
  expect Signs.new(layout).farms[b] == Point { x: gate.x + 2, y: gate.y }
}

// A sign, and the point of the track that it names.
data Sign { start: Point, width: Int, named: Point }

fn Sign.distance(self, start: Point) -> Int {
  layout.distance(Point { x: start.x + @width / 2, y: start.y }, @named)
}

// Whether a sign of this width could begin here, with a space between it and this one.
fn Sign.is_clear_of(self, start: Point, width: Int) -> Bool {
  start.y != @start.y or start.x > @start.x + @width or start.x + width < @start.x
}

fn all_signs(layout: Layout) -> List<Sign> {
  signs = Signs.new(layout)
  var found = List<Sign>()
  for id, each in layout.sections {
    width = max(open_text(id, each).char_count(), shut_text(id).char_count())
    named = layout.points[each.road[each.road.size / 2]]
    found.push(Sign { start: signs.sections[id], width, named })
  }

  for id, farm in layout.farms {
    most = min(farm.field.size, layout.drawing.bins)
    width = farm_text(farm.name, most, most).char_count()
    found.push(Sign { start: signs.farms[id], width, named: layout.points[farm.cell] })
  }

  found
}

test "in the first 79 columns, no blank space is nearer to what a sign names" (seed: u64) {
  layout = layout.read(each(samples.random_railways(seed)))
  found = all_signs(layout)
  for sign in found {
    expect sign.start.x + sign.width <= 79 or layout.drawing.rows.any(row => row.size > 79)
    for y in 0..layout.drawing.rows.size {
      for x in 0..=79 - sign.width {
        start = Point { x, y }
        if sign.distance(start) >= sign.distance(sign.start) { continue }
        under = List.filled_by(sign.width + 2, at => layout.drawing.at(Point { x: x - 1 + at, y }))
        expect under.any(char => char != ' ')
          or found.any(other => other != sign and not other.is_clear_of(start, sign.width))
      }
    }
  }
}
