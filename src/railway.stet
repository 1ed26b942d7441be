// The trains and the sidings together, which is everywhere that a bin can be.
import ./dispatcher {
  Answer, Dispatcher, bins_in, can_spare, changes_only, is_grant, is_true_answer, set_all,
}
import ./layout { Cell, FarmId }
import ./train { Leg, Move, TrainId, has_made, siding_used }

pub data Bins { empty: Size = 0, full: Size = 0 }

pub fn Bins.total(self) -> Int { @empty + @full }

pub type Railway {
  pub readonly dispatcher: Dispatcher,
  pub readonly mill: Bins,
  pub readonly farms: List<Bins>,
  pub readonly bin_count: Size,
}
  // A bin in a train is counted by the track that it takes up.
  claim @bin_count == @mill.total() + @farms.sum(farm => farm.total()) + bins_in(@dispatcher.trains)
  claim every method { @bin_count == old @bin_count }

// Each farm starts with so many full bins, and the rest of the bins are empty, at the mill.
pub fn Railway.new(cell_count: Size, train_count: Size, bin_count: Size, full: [Size]) -> Railway {
  claim result.bin_count == bin_count

  farms = full.map(count => Bins { full: count })
  Railway {
    dispatcher: Dispatcher.new(cell_count, train_count),
    mill: Bins { empty: bin_count - farms.sum(farm => farm.total()) },
    farms,
    bin_count,
  }
}

pub fn Railway.request(edit self, id: TrainId, moves: [Move], route: [Leg]) -> Answer {
  claim @mill == old @mill and @farms == old @farms
  claim if result is :granted {
    is_grant(old @dispatcher, @dispatcher, id, moves, route)
  } else {
    identical(self, old self)
  }

  claim is_true_answer(result, old @dispatcher, id, moves, route)

  @dispatcher.request(id, moves, route)
}

pub fn Railway.close(edit self, cells: [Cell]) -> Bool {
  claim @dispatcher.trains == old @dispatcher.trains
  claim @mill == old @mill and @farms == old @farms
  claim result == can_spare(old @dispatcher, cells)
  claim if result {
    @dispatcher.closed == set_all(old @dispatcher.closed, cells, true)
  } else {
    identical(self, old self)
  }

  @dispatcher.close(cells)
}

pub fn Railway.open(edit self, cells: [Cell]) {
  claim @dispatcher.trains == old @dispatcher.trains
  claim @mill == old @mill and @farms == old @farms
  claim @dispatcher.closed == set_all(old @dispatcher.closed, cells, false)

  @dispatcher.open(cells)
}

// Empty bins go out to the farms, and full ones come home.
pub fn Railway.make_move(edit self, id: TrainId) -> Move {
  claim changes_only(old @dispatcher, @dispatcher, id)
  claim has_made((old @dispatcher.trains)[id], result, @dispatcher.trains[id])

  // Only the siding that the move names gains or loses a bin.
  claim @mill == old @mill or siding_used(result) == :mill
  claim @farms.size == (old @farms).size and every farm, bins in @farms {
    bins == (old @farms)[farm] or siding_used(result) == :farm(farm)
  }

  // No train takes cane away from the mill, or brings it to a farm, or carries empties home.
  claim @mill.full >= (old @mill).full and @mill.empty <= (old @mill).empty
  claim every farm, bins in old @farms {
    @farms[farm].full <= bins.full and @farms[farm].empty >= bins.empty
  }

  move = @dispatcher.make_move(id)
  match move {
    :couple(_, :mill) => @mill.empty -= 1
    :uncouple(:farm(farm)) => @farms[farm].empty += 1
    :couple(_, :farm(farm)) => @farms[farm].full -= 1
    :uncouple(:mill) => @mill.full += 1
    :leave_shed(_) | :run(_) | :turn_round | :enter_shed => {}
  }

  move
}

pub fn Railway.fill_bin(edit self, farm: FarmId) {
  require @farms[farm].empty > 0

  @farms[farm].empty -= 1
  @farms[farm].full += 1
}

pub fn Railway.tip_bin(edit self) {
  require @mill.full > 0

  @mill.full -= 1
  @mill.empty += 1
}
