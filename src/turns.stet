// Counts how often each driver has been passed over, so that none is kept waiting all season.
import ./train { TrainId }

pub type Turns {
  // How many trips have started while each driver waited, since she was last granted track.
  pub readonly times_passed: List<Size>,
  // Those who've been passed over once for each loco, in the order that they became overdue.
  pub readonly overdue: List<TrainId> = [],
}

pub fn Turns.new(loco_count: Size) -> Turns { Turns { times_passed: List.filled(loco_count, 0) } }

// A driver has been granted track.
pub fn Turns.reset(edit self, id: TrainId) {
  @times_passed[id] = 0
  @overdue.retain(other => other != id)
}

// A loco has started a trip. `was_waiting` says which drivers were waiting for a train.
pub fn Turns.start_trip(edit self, id: TrainId, was_waiting: [Bool]) {
  @reset(id)
  for other, is_passed in was_waiting {
    if other == id or not is_passed { continue }
    @times_passed[other] += 1
    if @times_passed[other] == @times_passed.size { @overdue.push(other) }
  }
}
