import random
import ./model
import ./samples

const branching = """
      +----+           "
  @---+----+--+--+-+---A
              |  +-+
   Mill Road  B ""
  farm A: Abbott
  """

fn complaint(text: Str) -> Text {
  _ = read(text) catch mistake { return mistake.message }
  "none"
}

fn Layout.places_on_way(self, farm: FarmId) -> List<(Int, Int)> {
  @farms[farm].ways[0].line.map(stretch => (@points[stretch.to].x, @points[stretch.to].y))
}

test "it finds the farms, and the way to each" {
  layout = read(branching)
  expect layout.farms.map(farm => farm.name) == ["Farm B", "Abbott"]
  expect layout.places_on_way(0) == [(4, 1), (9, 1), (12, 1), (12, 3)]
  expect layout.places_on_way(1) == [(4, 1), (9, 1), (12, 1), (15, 1), (17, 1), (21, 1)]
}

test "it finds the loops, and the longer road of each is the loop's" {
  layout = read(branching)
  expect layout.sections.map(each => each.room()) == [5, 2]
  expect layout.farms[1].ways[0].line.map(stretch => stretch.loop_id)
    == [none, 0, none, none, 1, none]
  expect layout.points[layout.sections[0].road[0]] == Point { x: 4, y: 0 }
  expect layout.farms[1].ways[0].line[1].main.size == 4
}

test "the mileposts count the longer way round a loop" {
  way = read("  +-+\n@-+-+-A\"").farms[0].ways[0]
  expect List.filled_by(10, cell => way.mileposts[cell]) == [3, 4, 5, 0, 1, 2, 3, 6, 7, 8]
}

test "loops may share a junction, but not a road" {
  var layout = read("  +-+\n@-+-+-+-A\"\n    +-+")
  expect layout.sections.size == 2 and layout.has_separate_sections()
  layout.sections[1].road.push(layout.sections[0].road[1])
  expect not layout.has_separate_sections()
}

test "cane belongs to the nearest farm" {
  expect read(branching).farms.map(farm => farm.field.size) == [2, 1]
}

test "tracks that lie side by side aren't joined" {
  layout = read("@----+\n A---+\n\"")
  expect layout.sections.is_empty() and layout.farms[0].ways[0].line[0].main.size == 9
}

test "a railway needs one mill, a farm and some cane" {
  expect complaint(each("", "---A \"")) == "there's no mill, which is drawn as @"
  expect complaint("@-A-@ \"") == "line 1, column 5: there can be only one mill"
  expect complaint(each("@", "@--- A \"")).starts_with("there's no farm")
  expect complaint("@-A-B \"").starts_with("line 1, column 3: this farm has no cane")
  expect complaint("@-A-A \"") == "line 1, column 5: there's already a farm A"
}

test "track that no train could reach is refused" {
  expect complaint("@--A \"\n\n  --") == "line 3, column 3: this track isn't joined to the mill"
}

fn way_lengths(layout: Layout) -> List<List<Int>> {
  layout.farms.map(farm => farm.ways.map(way => way.length))
}

fn survey_of(picture: Str) -> (List<List<Int>>, Int) {
  layout = read(samples.with_cane(picture))
  (way_lengths(layout), layout.sections.size)
}

test "lines may meet again anywhere, and only two plain roads between junctions are a loop" {
  // A farm in the loop, three roads, and a crossover.
  expect survey_of("  +-B-+ '\n@-+---+-A\n    '") == ([[5, 9], [8, 10]], 0)
  expect survey_of("  +---+\n@-+---+-A'\n  +---+") == ([[8, 10, 10]], 0)
  expect survey_of("  +-+-+\n@-+-+-+-A'") == ([[8, 10, 10, 10]], 0)

  // Roads that meet at the mill or a farm, and an oval.
  expect survey_of("+--+\n@--+-A'") == ([[5, 7]], 0)
  expect survey_of("  +--+\n@-+--A'") == ([[5, 7]], 0)
  expect survey_of("+-@---+\n|     |\n+-A---+'") == ([[6, 10]], 0)

  // A balloon is a second way only to a farm that's on it.
  expect survey_of("@-A-+--+\n  ' +--+") == ([[2]], 0)
  expect survey_of("@---+--+\n  ' +-A+") == ([[7, 9]], 0)

  // Four junctions that touch, and two farms that do.
  expect survey_of("@-++-A'\n -++-B'") == ([[5, 7, 7, 7], [6, 6, 6, 8]], 0)
}

test "the ways to a farm are those that a plain search finds, unless there are over 32" (
  seed: u64,
) {
  var rng = random.new(seed)
  text = samples.random_grid(edit rng)
  var track = lay_track(drawing.read(text)) catch _ { return }
  _ = track.survey() catch _ { return }
  expected = List.filled_by(track.farms.size, farm => model.ways_to(track, farm))
  if expected.find_where(each => each.size > 32) is some(farm) {
    expect complaint(text).ends_with("more than 32 ways to {track.farms[farm].name}")
  } else if not complaint(text).contains("no cane") {
    for id, farm in read(text).farms {
      found = farm.ways.map(way => model.cells_of(track, way))
      expect found.sorted() == expected[id].sorted()
      expect farm.ways.map(way => way.length) == expected[id].map(cells => cells.size - 1).sorted()
    }
  }
}

// A square of junctions, which has more paths through it than could ever be listed.
const maze = "  {"+".repeat(40)}\n".repeat(40)

test "a maze is refused promptly if a farm lies beyond it, and is no trouble otherwise" {
  expect complaint("@-+\n{maze}  +-A\"")
    == "line 42, column 5: there are more than 32 ways to Farm A"
  expect way_lengths(read("@-+-A\"\n  |\n{maze}")) == [[4]]
}

test "a bridge is an = between two rails, and bridges come after the loops, in reading order" {
  layout = read("     +-+ +-=-+\n@-=--+-+-+-=-+-=-=-A\"\n  === =")
  expect layout.sections.map(each => each.is_bridge) == [false, true, true, true, true, true]
  expect layout.sections[1..].map(each => layout.points[each.road[0]]).map(at => (at.x, at.y))
    == [(11, 0), (2, 1), (11, 1), (15, 1), (17, 1)]
  expect layout.points.all(point => point.y < 2)
}

test "any other = isn't track" {
  picture = each("@-==-A\"", "@=-A\"", "@-+=-A\"", "@\n|\n=\n|\nA\"")
  expect complaint(picture).ends_with("this track isn't joined to the mill")
}

test "two plain roads are a loop, even beside a road with a bridge" {
  expect survey_of("  +---+\n@-+---+-A'\n  +-=-+") == ([[8, 10]], 2)
}

test "the ring has two ways to each farm" {
  layout = read(samples.ring([]))
  expect layout.farms.map(farm => farm.name) == ["Farm A", "Farm C", "Farm B"]
  expect way_lengths(layout) == [[12, 40], [18, 34], [24, 28]]
}

test "five pairs of roads make 32 ways if each has a bridge, and one if none has" {
  bridged = read(samples.pairs_of_roads(5))
  expect bridged.farms[0].ways.size == 32
  expect bridged.sections.map(each => each.is_bridge) == [true; 5]

  plain = read(samples.pairs_of_roads(5).replace("=", "-"))
  expect plain.farms[0].ways.size == 1 and plain.sections.map(each => each.is_bridge) == [false; 5]
}

test "33 ways are too many" {
  // The third line runs straight from the mill to the farm.
  picture = samples.pairs_of_roads(5) + "\n+{"-".repeat(40)}+\nfarm A: Abbott"
  expect complaint(picture) == "line 2, column 42: there are more than 32 ways to Abbott"
}
