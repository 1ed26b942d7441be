import ./samples

test "a sign never covers the drawing or another sign" (seed: u64) {
  plan = layout.read(each(samples.random_railways(seed)))
  signs = place(plan)
  var texts = List<(Point, Text)>(), covered = Set<Point>()
  for id, start in signs.sections { texts.push((start, shut_text(id))) }
  for id, start in signs.farms { texts.push((start, farm_text(plan.farms[id].name, 0, 0))) }
  expect texts.size == plan.sections.size + plan.farms.size
  for (start, text) in texts {
    for x in start.x..start.x + text.char_count() {
      point = Point { x, y: start.y }
      expect plan.drawing.at(point) == ' ' and not covered.has(point)
      expect 0 <= x < signs.columns and 0 <= point.y < signs.rows
      covered.add(point)
    }
  }
}

test "the picture grows if it has no room for a sign" {
  expect place(layout.read("@-A\""))
    == Signs { farms: [Point { x: 0, y: 1 }], columns: 12, rows: 2 }
}

// The column and row at which each sign begins, with the farms' first.
fn starts(picture: Str) -> Text {
  signs = place(layout.read(picture))
  (signs.farms + signs.sections).map(start => "{start.x},{start.y}").join(" ")
}

test "the signs of Sandy Creek and the Goondi Ring are where they were pinned" {
  expect starts(samples.sandy_creek) == "61,11 62,8 0,2 34,2 55,2 15,10 31,10 47,10 46,5 29,5 27,1"
  expect starts(samples.goondi) == "35,2 35,10 64,2 58,10 17,1 15,10 56,1 58,13 19,4 49,5 26,13"
}

test "a farm at the right of a narrow picture has its sign just beside it" {
  plan = layout.read(samples.ring([]))
  b = samples.farm_called(plan, "Farm B")
  gate = plan.points[plan.farms[b].cell]
  expect place(plan).farms[b] == Point { x: gate.x + 2, y: gate.y }
}

// A sign, and the point of the track that it names.
data Placed { start: Point, width: Int, named: Point }

fn Placed.distance(self, start: Point) -> Int {
  layout.distance(Point { x: start.x + @width / 2, y: start.y }, @named)
}

// Whether a sign of this width could begin here, with a space between it and this one.
fn Placed.is_clear_of(self, start: Point, width: Int) -> Bool {
  start.y != @start.y or start.x > @start.x + @width or start.x + width < @start.x
}

fn all_placed(plan: Layout) -> List<Placed> {
  signs = place(plan)
  var placed = List<Placed>()
  for id, each in plan.sections {
    width = max(open_text(id, each).char_count(), shut_text(id).char_count())
    named = plan.points[each.road[each.road.size / 2]]
    placed.push(Placed { start: signs.sections[id], width, named })
  }

  for id, farm in plan.farms {
    most = min(farm.field.size, plan.drawing.bins)
    width = farm_text(farm.name, most, most).char_count()
    placed.push(Placed { start: signs.farms[id], width, named: plan.points[farm.cell] })
  }

  placed
}

test "in the first 79 columns, no blank space is nearer to what a sign names" (seed: u64) {
  plan = layout.read(each(samples.random_railways(seed)))
  placed = all_placed(plan)
  for sign in placed {
    expect sign.start.x + sign.width <= 79 or plan.drawing.rows.any(row => row.size > 79)
    for y in 0..plan.drawing.rows.size {
      for x in 0..=79 - sign.width {
        start = Point { x, y }
        if sign.distance(start) >= sign.distance(sign.start) { continue }
        under = List.filled_by(sign.width + 2, at => plan.drawing.at(Point { x: x - 1 + at, y }))
        expect under.any(char => char != ' ')
          or placed.any(other => other != sign and not other.is_clear_of(start, sign.width))
      }
    }
  }
}
