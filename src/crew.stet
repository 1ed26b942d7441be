// What a loco's crew know and are doing, beyond what the dispatcher sees of their train.
import ./course { is_in_one_piece, is_on_course, is_on_trail }
import ./layout { Cell, FarmId, Layout }
import ./train { Move, Train }
import ./trip { Trip }

pub data Crew {
  // The farm that the viewer has given their loco, if any.
  farm: FarmId? = none,
  // In the shed, this is the trip that they've asked to start, if any.
  trip: Trip? = none,
  // Whether they've looked for a job since they came in, or the season started.
  has_looked: Bool = false,
  // The track that they've run since the mill or, once they've turned, since their farm.
  trail: List<Cell> = [],
  // How many times running they've been refused track.
  ticks_waited: Size = 0,
  last_move: Move? = none,
  // How long until they've finished that move.
  ticks_busy: Int = 0,
}

// Whether they have a job, and were refused track when they last asked.
pub fn Crew.is_waiting(self) -> Bool { @trip is not none and @ticks_waited > 0 }

// It's false for a loco with no farm of her own.
pub fn Crew.has_trip_to_another_farm(self) -> Bool {
  @farm is some(own) and @trip is some(theirs) and theirs.way.farm != own
}

pub spec fn Crew.keeps_course(self, layout: Layout, train: Train) -> Bool {
  if train.is_home() {
    return train.route.size == 0 and @trip?.has_turned != true and @trail.size == 0
  }

  @trip is some(theirs)
    and is_on_course(layout, theirs.way, theirs.has_turned, train)
    and is_in_one_piece(layout, theirs.way, theirs.has_turned, train)
    and is_on_trail(layout, theirs.way, theirs.has_turned, train, @trail)
}
