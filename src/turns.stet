// Counts how often each driver has been passed over, so that none is kept waiting all season.
import ./finishing { has_no_repeats }
import ./train { TrainId }

pub type Turns {
  // How many trips have started while each driver waited, since she was last granted track.
  pub readonly times_passed: List<Size>,
  // Those who've been passed over once for each loco, in the order that they became overdue.
  pub readonly overdue: List<TrainId> = [],
}
  claim is_fair(@times_passed, @overdue)
  claim every method { @times_passed.size == (old @times_passed).size }

// Only those who are ahead of an overdue driver can pass her again, and each just once.
spec fn is_fair(times_passed: [Size], overdue: [TrainId]) -> Bool {
  locos = times_passed.size
  has_no_repeats(overdue)
    and every ahead, id in overdue { id < locos and locos <= times_passed[id] < 2 * locos - ahead }
    and every id, times in times_passed { times < locos or overdue.has(id) }
}

// The harm that turns are meant to prevent.
pub proof fn no_driver_is_passed_over_forever(turns: Turns) {
  claim every times in turns.times_passed { times < 2 * turns.times_passed.size }
}

pub fn Turns.new(loco_count: Size) -> Turns { Turns { times_passed: List.filled(loco_count, 0) } }

// A driver has been granted track.
pub fn Turns.reset(edit self, id: TrainId) {
  claim @times_passed == (old @times_passed).with_item_at(id, 0)
  claim @overdue
    == if (old @overdue).find(id) is some(at) {
      (old @overdue)[..at] + (old @overdue)[at + 1..]
    } else {
      old @overdue
    }

  @times_passed[id] = 0
  if @overdue.find(id) is some(at) { _ = @overdue.remove(at) }
}

// A loco has started a trip. `was_waiting` says which drivers were waiting for a train.
pub fn Turns.count_departure(edit self, id: TrainId, was_waiting: [Bool]) {
  proved require was_waiting.size == @times_passed.size
  proved require every ahead, other in @overdue {
    not was_waiting[other] or @overdue[..=ahead].has(id)
  }

  claim every other, times in old @times_passed {
    @times_passed[other]
      == if other == id { 0 } else if was_waiting[other] { times + 1 } else { times }
  }

  @reset(id)
  spec before = self
  for other, is_passed in was_waiting {
    invariant every each, times in before.times_passed {
      @times_passed[each]
        == if each < other and each != id and was_waiting[each] { times + 1 } else { times }
    }

    if other == id or not is_passed { continue }
    @times_passed[other] += 1
    if @times_passed[other] == @times_passed.size { @overdue.push(other) }
    proof pigeonhole_in_range(@overdue, each => each, 0, @times_passed.size)
  }
}
