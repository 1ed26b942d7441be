import ./train { Move }

// The line in these tests runs 0 1 2, then through a loop by 3 4 or by 5 6, and then 7 8 9.
const west = Leg { roads: [[0, 1, 2]] }
const passing_loop = Leg { roads: [[3, 4], [5, 6]] }
const east = Leg { roads: [[7, 8, 9]] }
const all_open = List.filled(10, false)

// `cells` go from the last bin to the loco.
fn standing(cells: [Cell], take route: List<Leg>) -> Train {
  var moves = List<Move>()
  for cell in cells {
    moves.push(if moves.is_empty() { :leave_shed(cell) } else { :couple(cell, :mill) })
  }

  Train.in_shed().granted(moves, route)
}

test "a train that fits the loop lets a longer one by" {
  trains = [standing([5, 6], [east]), standing([9, 8, 7], [passing_loop, west])]
  expect search(trains, all_open) == :order([1, 0])
}

test "one bin left on the points jams them both" {
  trains = [standing([2, 5, 6], [east]), standing([9, 8, 7], [passing_loop, west]), Train.in_shed()]
  expect search(trains, all_open) == :jam([0, 1])
}

test "a closed road is no way round" {
  trains = [standing([3, 4], [east]), standing([9, 8, 7], [passing_loop, west])]
  var closed = all_open
  expect search(trains, closed) == :order([1, 0])
  mark(edit closed, [5, 6])
  expect search(trains, closed) == :jam([0, 1])
}

test "a train isn't in its own way, and no trains at all can finish" {
  expect search([standing([0, 1, 2], [passing_loop, passing_loop, west])], all_open) == :order([0])
  expect search([], all_open) == :order([])
}
