// A way joins the mill to a farm, and uses no track twice. A passing loop's two roads count as one
// way.
import ./layout { Cell, FarmId, Layout, Stretch }

// `rank` is the way's place among those to its farm, of which the shortest comes first.
pub data WayId { farm: FarmId, rank: Size = 0 }

pub data Way {
  // Each stretch runs away from the mill.
  line: List<Stretch>,
  // In characters, by the main roads.
  length: Int,
  // How far each of its cells is from the mill, by the longer road of each loop.
  mileposts: Map<Cell, Int>,
  // Each pair of cells that come one after the other, going out.
  steps: Set<(Cell, Cell)>,
}

pub fn Way.new(layout: Layout, take line: List<Stretch>) -> Way {
  var mileposts = Map.of_pairs([(layout.mill, 0)]), steps = Set<(Cell, Cell)>()
  for stretch in line {
    // The longer road comes last, so it's the one that sets the far end's milepost.
    for road in layout.roads(stretch) {
      var behind = stretch.from
      for cell in road + [stretch.to] {
        mileposts[cell] = mileposts[behind] + 1
        steps.add((behind, cell))
        behind = cell
      }
    }
  }

  Way { length: line.sum(stretch => stretch.length()), line, mileposts, steps }
}
