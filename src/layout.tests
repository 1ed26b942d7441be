const branching = """
      +----+           "
  @---+----+--+--+-+---A
              |  +-+
   Mill Road  B ""
  farm A: Abbott
  """

fn complaint(text: Str) -> Text {
  _ = read(text) catch mistake { return mistake.message }
  "none"
}

fn Layout.places_on_way(self, farm: FarmId) -> List<(Int, Int)> {
  @farms[farm].ways[0].line.map(stretch => (@points[stretch.to].x, @points[stretch.to].y))
}

test "it finds the farms, and the way to each" {
  layout = read(branching)
  expect layout.farms.map(farm => farm.name) == ["Farm B", "Abbott"]
  expect layout.places_on_way(0) == [(4, 1), (9, 1), (12, 1), (12, 3)]
  expect layout.places_on_way(1) == [(4, 1), (9, 1), (12, 1), (15, 1), (17, 1), (21, 1)]
}

test "it finds the loops, and the longer road of each is the loop's" {
  layout = read(branching)
  expect layout.sections.map(each => each.room()) == [5, 2]
  expect layout.farms[1].ways[0].line.map(stretch => stretch.loop_id)
    == [none, 0, none, none, 1, none]
  expect layout.points[layout.sections[0].road[0]] == Point { x: 4, y: 0 }
  expect layout.farms[1].ways[0].line[1].main.size == 4
}

test "the mileposts count the longer way round a loop" {
  way = read("  +-+\n@-+-+-A\"").farms[0].ways[0]
  expect List.filled_by(10, cell => way.mileposts[cell]) == [3, 4, 5, 0, 1, 2, 3, 6, 7, 8]
}

test "loops may share a junction, but not a road" {
  var layout = read("  +-+\n@-+-+-+-A\"\n    +-+")
  expect layout.sections.size == 2 and layout.has_separate_sections()
  layout.sections[1].road.push(layout.sections[0].road[1])
  expect not layout.has_separate_sections()
}

test "cane belongs to the nearest farm" {
  expect read(branching).farms.map(farm => farm.field.size) == [2, 1]
}

test "tracks that lie side by side aren't joined" {
  layout = read("@----+\n A---+\n\"")
  expect layout.sections.is_empty() and layout.farms[0].ways[0].line[0].main.size == 9
}

test "a railway needs one mill, a farm and some cane" {
  expect complaint(each("", "---A \"")) == "there's no mill, which is drawn as @"
  expect complaint("@-A-@ \"") == "line 1, column 5: there can be only one mill"
  expect complaint(each("@", "@--- A \"")).starts_with("there's no farm")
  expect complaint("@-A-B \"").starts_with("line 1, column 3: this farm has no cane")
  expect complaint("@-A-A \"") == "line 1, column 5: there's already a farm A"
}

test "track that no train could reach is refused" {
  expect complaint("@--A \"\n\n  --") == "line 3, column 3: this track isn't joined to the mill"
}

test "lines that meet again are refused, unless they make a passing loop" {
  picture = each(
    "  +-B-+\n@-+---+-A",           // a farm in the loop
    "  +---+\n@-+---+-A\n  +---+",  // three roads
    "@-A-+--+\n    +--+",           // a balloon
    "+--+\n@--+-A",                 // a loop that ends at the mill
    "  +-+-+\n@-+-+-+-A",           // a crossover
    "@-++-A\n -++-B",               // four junctions that touch
  )
  expect complaint(picture).ends_with(lines_meet)
}
