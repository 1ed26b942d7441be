// Works out what a drawing's track means: where the mill, the farms, the passing loops and the
// bridges are, and the ways from the mill to each farm.
import ./drawing { Drawing, Mistake, Point }
import ./ways { Way, WayId }

// One character of track, which has room for a loco or a bin. It's an index into `Layout.points`.
pub type Cell = Size
pub type FarmId = Size
pub type SectionId = Size

pub table Side | dx: Int | dy: Int {
  north        | 0       | -1
  east         | 1       | 0
  south        | 0       | 1
  west         | -1      | 0
}

// The track between two places, each of which is the mill, a farm, a junction or the end of a line.
// `main` is the cells between the ends, and a loop has a second road.
pub data Stretch { from: Cell, main: List<Cell>, to: Cell, loop_id: SectionId? = none }

// Track that the viewer can close: a passing loop's longer road, or the one cell of a bridge.
pub data Section { road: List<Cell>, is_bridge: Bool = false }

// A section is closing from when the viewer asks until the dispatcher can spare it.
pub type SectionState = open | closing | closed

// The shortest of `ways` is first. `field` has a bin's worth of cane at each point, and is in the
// order that it's cut.
pub data Farm { name: Text, cell: Cell, ways: List<Way> = [], field: List<Point> = [] }

pub data Layout {
  drawing: Drawing,
  points: List<Point>,
  // The cells that each cell is joined to.
  joins: List<List<Cell>>,
  mill: Cell,
  farms: List<Farm> = [],
  // The loops, outward from the mill, and then the bridges, in reading order.
  sections: List<Section> = [],
}

// The mill is the @, and cells are joined only where the drawing has them meet.
spec fn follows_drawing(layout: Layout) -> Bool {
  points = layout.points
  layout.mill < points.size
    and layout.drawing.at(points[layout.mill]) == '@'
    and layout.joins.size == points.size
    and every cell, point in points {
      every other in layout.joins[cell] {
        other < points.size and meet(layout.drawing, point, points[other])
      }
    }
}

// The two are side by side, and each has a rail that leads to the other.
spec fn meet(picture: Drawing, a: Point, b: Point) -> Bool {
  any side in Side.all {
    b.x == a.x + side.dx
      and b.y == a.y + side.dy
      and reaches(picture, a, side)
      and reaches(picture, b, opposite(side))
  }
}

spec fn has_same_track(a: Layout, b: Layout) -> Bool {
  identical(a.drawing, b.drawing)
    and a.points == b.points
    and a.joins == b.joins
    and a.mill == b.mill
}

pub fn read(text: Str) -> Layout {
  claim if succeeds { follows_drawing(result) }

  var layout = lay_track(drawing.read(text))
  exits = layout.survey()
  layout.find_ways(exits)
  layout.plant_fields()
  layout
}

pub fn step(point: Point, side: Side) -> Point {
  Point { x: point.x + side.dx, y: point.y + side.dy }
}

// A character is about twice as tall as it's wide.
pub fn distance(a: Point, b: Point) -> Int { (a.x - b.x).abs() + 2 * (a.y - b.y).abs() }

// The most bins that a loco can have behind it, and stand clear of both ends of the loop.
pub fn Section.room(self) -> Int { @road.size - 1 }

// Where its sign points, and where the map scrolls to when it's selected.
pub fn Section.middle(self) -> Cell { @road[@road.size / 2] }

pub spec fn are_separate(sections: [Section]) -> Bool {
  every later in 0..sections.size {
    every earlier in 0..later {
      every cell in sections[later].road { not sections[earlier].road.has(cell) }
    }
  }
}

// Whether no two sections share a cell, so that opening one can't open part of another.
pub fn Layout.has_separate_sections(self) -> Bool {
  claim result == are_separate(@sections)

  var seen = Set<Cell>()
  for at, each in @sections {
    invariant are_separate(@sections[..at])
    invariant every cell: Cell {
      seen.has(cell) == any earlier in 0..at { @sections[earlier].road.has(cell) }
    }

    if each.road.any(cell => seen.has(cell)) { return false }
    seen.extend(each.road)
  }

  true
}

pub fn Layout.way(self, id: WayId) -> read Way { @farms[id.farm].ways[id.rank] }

// How far a loco runs from one end to the other, by the main road.
pub fn Stretch.length(self) -> Int { @main.size + 1 }

// The cells between the stretch's ends, by its main road and then by any other.
pub fn Layout.roads(self, stretch: Stretch) -> List<List<Cell>> {
  id = stretch.loop_id else return [stretch.main]
  road = @sections[id].road
  [stretch.main, if @joins[stretch.from].has(road[0]) { copy road } else { road.reversed() }]
}

pub fn Layout.farm_at(self, cell: Cell) -> FarmId? { @farms.find_where(farm => farm.cell == cell) }

// Whether this is the mill or a farm.
pub fn Layout.is_stop(self, cell: Cell) -> Bool { @drawing.at(@points[cell]) is '@' | 'A'..='Z' }

pub fn Layout.is_bridge(self, cell: Cell) -> Bool { @drawing.at(@points[cell]) == '=' }

pub fn Layout.letter(self, farm: FarmId) -> Char { @drawing.at(@points[@farms[farm].cell]) }

// The next farm by letter. The first comes after none, and none comes after the last.
pub fn Layout.farm_after(self, farm: FarmId?) -> FarmId? {
  List
    .filled_by(@farms.size, id => FarmId(id))
    .filter(id => if farm is some(last) { @letter(id) > @letter(last) } else { true })
    .min_by(id => @letter(id))
}

// Whether the character at `point` is track that could join what's on that side of it.
fn reaches(picture: Drawing, point: Point, side: Side) -> Bool {
  match picture.at(point) {
    '-' => side is :east | :west
    '=' => side is :east | :west and is_between_rails(picture, point)
    '|' => side is :north | :south
    '+' | '@' => true
    'A'..='Z' => is_farm(picture, point)
    else => false
  }
}

// Any other = is scenery.
fn is_between_rails(picture: Drawing, point: Point) -> Bool {
  picture.at(step(point, :east)) == '-' and picture.at(step(point, :west)) == '-'
}

// Any other capital letter is just part of a label.
fn is_farm(picture: Drawing, point: Point) -> Bool {
  Side.all.any(side => picture.at(step(point, side)) == if side.dy == 0 { '-' } else { '|' })
}

table opposite(side: Side) -> Side {
  :north => :south
  :east  => :west
  :south => :north
  :west  => :east
}

fn lay_track(take picture: Drawing) -> Layout {
  claim if succeeds { follows_drawing(result) }

  points = picture.points().filter(point => Side.all.any(side => reaches(picture, point, side)))
  var cells = Map<Point, Cell>(), mill: Cell? = none
  for cell, point in points {
    invariant every key, value in cells { value < points.size and points[value] == key }
    invariant if mill is some(at) { at < points.size and picture.at(points[at]) == '@' }

    cells[point] = cell
    if picture.at(point) != '@' { continue }
    if mill is not none { fail picture.mistake(point, "there can be only one mill") }
    mill = cell
  }

  joins = points.map(point => Side.all.filter_map(side => {
    next = step(point, side)
    is_joined = reaches(picture, point, side) and reaches(picture, next, opposite(side))
    if is_joined { cells[next] } else { none }
  }))

  found = mill else fail Mistake { message: "there's no mill, which is drawn as @" }
  Layout { drawing: picture, points, joins, mill: found }
}

// Walks outward from the mill, and records each loop, bridge and farm. Returns the stretches
// that lead out of each place.
fn Layout.survey(edit self) -> List<List<Stretch>> {
  claim has_same_track(self, old self)

  var is_seen = List.filled(@points.size, false), is_visited = copy is_seen
  var exits = List.filled(@points.size, List<Stretch>()), to_visit = Deque<Cell>()
  is_seen[@mill] = true
  to_visit.push_back(@mill)
  while to_visit.pop_front() is some(place) {
    is_visited[place] = true
    if place != @mill and @is_stop(place) { @add_farm(place) }
    for end, roads in @joins[place].map(cell => @follow(place, cell)).group_by(road => road.to) {
      if not is_seen[end] { to_visit.push_back(end) }
      for road in roads {
        for cell in road.main + [end] { is_seen[cell] = true }
      }

      // These were found from their other end, or else they're a balloon, which leads nowhere.
      if is_visited[end] { continue }
      for stretch in @combine(roads) {
        exits[end].push(Stretch { ..stretch, from: end, main: stretch.main.reversed(), to: place })
        exits[place].push(stretch)
      }
    }
  }

  if is_seen.find(false) is some(cell) {
    fail @mistake(cell, "this track isn't joined to the mill")
  }

  if @farms.is_empty() {
    fail Mistake { message: "there's no farm, which is drawn as a capital letter on the track" }
  }

  for cell in 0..@points.size {
    if @is_bridge(cell) { @sections.push(Section { road: [cell], is_bridge: true }) }
  }

  exits
}

// Follows the track from a place, through `first`, as far as the next place.
fn Layout.follow(self, from: Cell, first: Cell) -> Stretch {
  var main = List<Cell>(), behind = from, cell = first
  while cell != from and not @is_stop(cell) and @joins[cell][..] is [a, b] {
    main.push(cell)
    (behind, cell) = (cell, if a == behind { b } else { a })
  }

  Stretch { from, main, to: cell }
}

// Makes stretches of all the roads between two places. Just two plain ones, between junctions, are
// a new loop.
fn Layout.combine(edit self, roads: [Stretch]) -> List<Stretch> {
  plain = roads.filter(road => not @has_bridge(road))
  [short, long] = plain.sorted_by(road => road.main.size) else return roads
  if @is_stop(short.from) or @is_stop(short.to) { return roads }
  @sections.push(Section { road: long.main })
  [Stretch { ..short, loop_id: @sections.size - 1 }] + roads.filter(road => @has_bridge(road))
}

fn Layout.has_bridge(self, road: Stretch) -> Bool { road.main.any(cell => @is_bridge(cell)) }

fn Layout.add_farm(edit self, cell: Cell) {
  letter = @drawing.at(@points[cell])
  if @farms.any(farm => @drawing.at(@points[farm.cell]) == letter) {
    fail @mistake(cell, "there's already a farm {letter}")
  }

  name: Text = if @drawing.farm_names.get(letter) is some(given) { given } else { "Farm {letter}" }
  @farms.push(Farm { name, cell })
}

fn Layout.find_ways(edit self, exits: [List<Stretch>]) {
  claim has_same_track(self, old self)

  for id in 0..@farms.size {
    @farms[id].ways = ways.find(self, exits, @farms[id].cell) else {
      name = @farms[id].name
      fail @mistake(@farms[id].cell, "there are more than {ways.most_to_a_farm} ways to {name}")
    }
  }
}

// Gives each " to the nearest farm.
fn Layout.plant_fields(edit self) {
  claim has_same_track(self, old self)

  gates = @farms.map(farm => @points[farm.cell])
  for point in @drawing.points().filter(each => @drawing.at(each) == '"') {
    nearest = gates.find_min_by(gate => distance(gate, point)) else panic("there's a farm")
    @farms[nearest].field.push(point)
  }

  if @farms.first_where(farm => farm.field.is_empty()) is some(bare) {
    fail @mistake(bare.cell, "this farm has no cane, which is drawn as \" near it")
  }
}

fn Layout.mistake(self, cell: Cell, message: Str) -> Mistake {
  @drawing.mistake(@points[cell], message)
}
