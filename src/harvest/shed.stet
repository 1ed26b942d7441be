// Works out why a loco is in the shed. Starting a trip, choosing a job and the driver's words all
// go by this.
part of harvest

// Where two of these are true, it's the earlier.
pub type ShedState =
  // She has only just come in, and won't look for a job even if she's given a farm.
  | resting
  // Her rest is over, or the season has just started.
  | about_to_look
  | no_job
  // With no new trains to use it, a closing section is sure to fall free.
  | held_for_closure(SectionId)
  // So is the track that an overdue driver needs.
  | held_for_turn(TrainId)
  // She asks for track at each tick, and is waiting for a train if she's refused.
  | free_to_ask

pub fn Harvest.shed_state(self, id: TrainId) -> ShedState {
  require @train(id).is_home()

  crew = @crews[id]
  if not crew.has_looked {
    return if crew.ticks_busy > 0 { :resting } else { :about_to_look }
  }

  if crew.trip is none { return :no_job }
  if @sections.find(:closing) is some(section) { return :held_for_closure(section) }
  if @held_for(id) is some(other) { :held_for_turn(other) } else { :free_to_ask }
}

// The driver whose turn keeps this one, who has a job, from leaving the mill.
pub fn Harvest.held_for(self, id: TrainId) -> TrainId? {
  claim if result is some(other) {
    other != id and @crews[other].trip is not none and @turns.times_passed[other] >= @crews.size
  }

  if not @train(id).is_home() or @crews[id].trip is none { return none }
  turn = try @turns.overdue.first_where(other => @crews[other].trip is not none)
  if turn == id { none } else { turn }
}

// Whether she was refused track when she last asked, and the screen still goes by that. It may have
// been before she was held, and the two kinds of hold differ here:
// - A turn hides her wait at once. It can begin later in the very tick that she was refused, and it
//   can end again with a key, so her place in the queue is left alone until she next works.
// - A closure hides nothing, but ends her wait when her job is next chosen. For a bridge that's at
//   once. For a loop it's at the next tick, and until then she names the train that's in her way.
fn Harvest.stands_refused(self, id: TrainId) -> Bool {
  @crews[id].ticks_waited > 0 and @held_for(id) is none
}
