// A way joins the mill to a farm, and uses no track twice. A passing loop's two roads count as one
// way.
import ./layout { Cell, FarmId, Layout, SectionState, Stretch }

pub const most_to_a_farm = 32

// `rank` is the way's position among those to its farm, of which the shortest comes first.
pub data WayId { farm: FarmId, rank: Size = 0 }

pub data Way {
  // Each stretch runs away from the mill.
  line: List<Stretch>,
  // In characters, by the main roads.
  length: Int,
  // How far each of its cells is from the mill, by the longer road of each loop.
  mileposts: Map<Cell, Int>,
  // Each pair of cells that come one after the other, going out.
  steps: Set<(Cell, Cell)>,
}

// A way is open if none of its bridges is shut or closing. `states` has one for each section.
pub fn Way.is_open(self, layout: Layout, states: [SectionState]) -> Bool {
  claim result == not @crosses_barred_bridge(layout, states)

  for id, section in layout.sections {
    if not section.is_bridge or states.get(id) == :open { continue }
    if section.road.any(cell => @mileposts.has(cell)) { return false }
  }

  true
}

spec fn Way.crosses_barred_bridge(self, layout: Layout, states: [SectionState]) -> Bool {
  any id, section in layout.sections {
    section.is_bridge
      and states.get(id) != :open
      and any cell in section.road { @mileposts.has(cell) }
  }
}

pub fn shortest_open(layout: Layout, states: [SectionState], farm: FarmId) -> WayId {
  rank = layout.farms[farm].ways.find_where(way => way.is_open(layout, states))
    else panic("every farm has an open way")
  WayId { farm, rank }
}

pub spec fn reach_every_farm(layout: Layout, states: [SectionState]) -> Bool {
  every farm in layout.farms {
    any way in farm.ways { not way.crosses_barred_bridge(layout, states) }
  }
}

// The first farm, by letter, that has no open way.
pub fn first_cut_off(layout: Layout, states: [SectionState]) -> FarmId? {
  claim (result is none) == reach_every_farm(layout, states)

  List
    .filled_by(layout.farms.size, id => FarmId(id))
    .filter(id => not layout.farms[id].ways.any(way => way.is_open(layout, states)))
    .min_by(id => layout.letter(id))
}

// A place that the search has come to, how many of its exits have been tried, and how far the
// search had got before it.
data Visit { place: Cell, tried: Size = 0, found_before: Size = 0, marked_before: Size = 0 }

// Returns the ways to a farm, shortest first, or none if there are too many. `exits` has the
// stretches that lead out of each place.
pub fn find(layout: Layout, exits: [List<Stretch>], farm: Cell) -> List<Way>? {
  var lines = List<List<Stretch>>(), visits: List<Visit> = [Visit { place: layout.mill }]

  // A place that led nowhere stays marked until one before it has led to the farm. So a maze of
  // track with no way through is searched once, and not once for each path in it.
  var marked = Set.of([layout.mill]), in_order: List<Cell> = [layout.mill]
  while visits.pop() is some(visit) {
    stretch = exits[visit.place].get(visit.tried) else {
      if lines.size > visit.found_before {
        for place in in_order.split_off(visit.marked_before) { _ = marked.swap_remove(place) }
      }

      continue
    }

    visits.push(Visit { ..visit, tried: visit.tried + 1 })
    if stretch.to == farm {
      if lines.size == most_to_a_farm { return none }
      lines.push(visits.map(each => exits[each.place][each.tried - 1]))
    } else if not marked.has(stretch.to) {
      visits.push(Visit { place: stretch.to, found_before: lines.size, marked_before: marked.size })
      marked.add(stretch.to)
      in_order.push(stretch.to)
    }
  }

  var found = lines.map(line => Way(layout, line))
  found.sort_by(way => way.length)
  found
}

fn Way.new(layout: Layout, take line: List<Stretch>) -> Way {
  var mileposts = Map.of_pairs([(layout.mill, 0)]), steps = Set<(Cell, Cell)>()
  for stretch in line {
    // The longer road comes last, so it's the one that sets the far end's milepost.
    for road in layout.roads(stretch) {
      var behind = stretch.from
      for cell in road + [stretch.to] {
        mileposts[cell] = mileposts[behind] + 1
        steps.add((behind, cell))
        behind = cell
      }
    }
  }

  Way { length: line.sum(stretch => stretch.length()), line, mileposts, steps }
}
