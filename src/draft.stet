// Works out the moves that take a train along a road, and the bins that it leaves and gathers
// there.
part lemmas/draft

import ./course { are_allowed, is_allowed, is_unbroken, leads_home, may_enter, turns_at }
import ./layout { Cell, FarmId, Layout }
import ./railway { Railway }
import ./train { Leg, Move, Siding, after, after_all }
import ./trip { Trip }

// A request that's being put together, and the train and its trip as that would leave them.
pub data Draft { trip: Trip, cars: List<Cell>, moves: List<Move> = [] }

// The draft as it would be after each road of a leg, best first. A train keeps to the main road,
// unless only the loop holds it.
pub fn Draft.road_choices(self, railway: Railway, layout: Layout, leg: Leg) -> List<Draft> {
  claim @has_road_choices(railway, layout, leg, result)

  var choices = leg.roads.map(road => @along(railway, layout, road))

  // A loop's roads begin with the junction, which the train has to be clear of. If she's on it
  // already, they don't, and the leg names no loop.
  junctions = if leg.loop_id is none { 0 } else { 1 }
  fits = List.filled_by(choices.size, at => choices[at].cars.size + junctions <= leg.roads[at].size)
  if fits == [false, true] { choices.reverse() }
  choices
}

pub fn Draft.along(self, railway: Railway, layout: Layout, road: [Cell]) -> Draft {
  claim result.has_taken(layout, self, road)

  var draft = copy self
  for at, cell in road {
    invariant draft.moves.size >= at and draft.adds_only(self, road)
    invariant if @may_take(layout, road) {
      draft.carries_on(layout, self)
        and if at == 0 {
          draft == self
        } else {
          draft.has_reached(layout, road[at - 1], @trip.has_turned)
        }
    }

    draft.drive_onto(railway, layout, cell)
  }

  draft
}

fn Draft.drive_onto(edit self, railway: Railway, layout: Layout, cell: Cell) {
  claim @adds_only(old self, [cell])
  claim if may_enter(layout, old @trip.way, (old @cars).first(), cell, old @trip.has_turned) {
    @carries_on(layout, old self) and @has_reached(layout, cell, old @trip.has_turned)
  }

  if @cars.is_empty() { return @add(:leave_shed(cell)) }
  siding = @siding_to_draw_from(railway, layout)
  @add(if siding is some(source) { :couple(cell, source) } else { :run(cell) })

  if cell == layout.mill {
    spec arrived = self
    for left in 0..@bins() {
      invariant @trip.has_turned == arrived.trip.has_turned
        and @trip.way == arrived.trip.way
        and @cars.first() == cell
        and @cars.size == arrived.cars.size - left
      invariant if @trip.has_turned { @carries_on(layout, arrived) }

      @add(:uncouple(:mill))
    }

    @add(:enter_shed)
  } else if not @trip.has_turned and layout.farm_at(cell) is some(farm) {
    @deliver(farm)
  }
}

fn Draft.deliver(edit self, farm: FarmId) {
  proved require @cars.size > 0 and not @trip.has_turned
  claim @cars.first() == (old @cars).first() and @trip.way == old @trip.way
  claim @trip.has_turned == (farm == @trip.way.farm) and @adds_only(old self, [])
  claim every layout: Layout {
    if farm < layout.farms.size and (old @cars)[0] == layout.farms[farm].cell {
      @carries_on(layout, old self)
    }
  }

  if @trip.deliveries.find_where(delivery => delivery.farm == farm) is some(at) {
    for _ in 0..@trip.deliveries.remove(at).bins {
      invariant @cars.first() == (old @cars).first()
        and @trip.way == old @trip.way
        and not @trip.has_turned
        and @adds_only(old self, [])

      @add(:uncouple(:farm(farm)))
    }
  }

  if farm == @trip.way.farm { @add(:turn_round) }
}

// A siding is only drawn from while the train stands across its entrance. So no other train can
// take the bins that this one is counting on.
fn Draft.siding_to_draw_from(self, railway: Railway, layout: Layout) -> Siding? {
  claim if result is some(:mill) { not @trip.has_turned }
  claim if result is some(:farm(id)) {
    @trip.has_turned and id < layout.farms.size and @cars.has(layout.farms[id].cell)
  }

  if not @trip.has_turned {
    return if @bins() < @trip.deliveries.sum(delivery => delivery.bins) { :mill } else { none }
  }

  if @bins() >= @trip.haul { return none }
  for id, farm in layout.farms {
    if not @cars.has(farm.cell) { continue }
    drawn = @moves.count(move => move is :couple(_, :farm(source)) and source == id)
    if drawn < railway.farms[id].full { return :farm(id) }
  }

  none
}

fn Draft.add(edit self, move: Move) {
  claim @cars == after(old @cars, move) and @moves == old @moves + [move]
  claim @trip.way == old @trip.way
    and @trip.has_turned == (old @trip.has_turned or move is :turn_round)
  claim every layout: Layout {
    if is_allowed(layout, old @trip.way, old @cars, old @trip.has_turned, move) {
      @carries_on(layout, old self)
    }
  } by {
    adding_carries_on(layout, old self, move, self)
  }

  train.shift(edit @cars, move)
  @moves.push(move)
  if move is :turn_round { @trip.has_turned = true }
}

pub fn Draft.bins(self) -> Size { @cars.size - 1 }

// Taking this road would turn the draft into `next`.
pub spec fn Draft.becomes(
  self,
  railway: Railway,
  layout: Layout,
  road: [Cell],
  next: Draft,
) -> Bool {
  @along(railway, layout, road) returns _ and @along(railway, layout, road) == next
}

// There's a choice for each road of the leg, and no other.
pub spec fn Draft.has_road_choices(
  self,
  railway: Railway,
  layout: Layout,
  leg: Leg,
  choices: [Draft],
) -> Bool {
  every choice in choices {
    any road in leg.roads {
      choice.has_taken(layout, self, road) and @becomes(railway, layout, road, choice)
    }
  }
    and every road in leg.roads {
      any choice in choices {
        choice.has_taken(layout, self, road) and @becomes(railway, layout, road, choice)
      }
    }
}

// Taking one road of each of these legs would turn the draft into `end`.
pub spec fn Draft.comes_to(
  self,
  railway: Railway,
  layout: Layout,
  legs: [Leg],
  end: Draft,
) -> Bool {
  last = legs.last() else return end == self
  any before: Draft {
    @comes_to(railway, layout, legs[..legs.size - 1], before)
      and any road in last.roads { before.becomes(railway, layout, road, end) }
  }
}

// The draft's moves are allowed for a train that starts as `start` does, and leave it as the draft
// says.
spec fn Draft.follows_from(self, layout: Layout, start: Draft) -> Bool {
  opaque

  @trip.way == start.trip.way
    and are_allowed(layout, @trip.way, start.cars, start.trip.has_turned, @moves)
    and @cars == after_all(start.cars, @moves)
    and @trip.has_turned == (start.trip.has_turned or @moves.has(:turn_round))
}

// If the draft `before` kept to the track, so does this one.
spec fn Draft.carries_on(self, layout: Layout, before: Draft) -> Bool {
  @trip.way == before.trip.way and every start: Draft {
    if before.follows_from(layout, start) { @follows_from(layout, start) }
  }
}

// The loco has just come onto this cell, and has done what there was to do there.
spec fn Draft.has_reached(self, layout: Layout, cell: Cell, was_homeward: Bool) -> Bool {
  @trip.has_turned == (was_homeward or turns_at(layout, @trip.way, cell))
    and if was_homeward and cell == layout.mill { @cars.size == 0 } else { @cars.first() == cell }
}

// This draft is `before`, taken to the end of the road.
pub spec fn Draft.has_taken(self, layout: Layout, before: Draft, road: [Cell]) -> Bool {
  @moves.size >= road.size
    and @adds_only(before, road)
    and if before.may_take(layout, road) {
      @carries_on(layout, before)
        and @has_reached(layout, road[road.size - 1], before.trip.has_turned)
    }
}

// The draft asks for no track but these cells, and what `before` asked for.
spec fn Draft.adds_only(self, before: Draft, cells: [Cell]) -> Bool {
  every move in @moves {
    if move.target() is some(cell) { cells.has(cell) or before.moves.has(move) }
  }
}

spec fn Draft.may_take(self, layout: Layout, road: [Cell]) -> Bool {
  road.size > 0
    and may_enter(layout, @trip.way, @cars.first(), road[0], @trip.has_turned)
    and is_unbroken(layout, @trip.way, road, @trip.has_turned)
}

// The draft's moves keep to the track, and `rest` leads home from where they end.
pub spec fn Draft.is_on_course(self, layout: Layout, start: Draft, rest: [Leg]) -> Bool {
  @follows_from(layout, start)
    and leads_home(layout, @trip.way, @cars.first(), @trip.has_turned, rest)
}
