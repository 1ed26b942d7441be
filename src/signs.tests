import ./samples

test "a sign never covers the drawing or another sign" (seed: u64) {
  plan = layout.read(each(samples.random_railways(seed)))
  signs = place(plan)
  var texts = List<(Point, Text)>(), covered = Set<Point>()
  for id, start in signs.sections { texts.push((start, shut_text(id))) }
  for id, start in signs.farms { texts.push((start, farm_text(plan.farms[id].name, 0, 0))) }
  expect texts.size == plan.sections.size + plan.farms.size
  for (start, text) in texts {
    for x in start.x..start.x + text.char_count() {
      point = Point { x, y: start.y }
      expect plan.drawing.at(point) == ' ' and not covered.has(point)
      expect 0 <= x < signs.columns and 0 <= point.y < signs.rows
      covered.add(point)
    }
  }
}

test "the picture grows if it has no room for a sign" {
  expect place(layout.read("@-A\""))
    == Signs { farms: [Point { x: 0, y: 1 }], columns: 12, rows: 2 }
}
