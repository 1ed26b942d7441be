// Runs a harvest, a tick at a time. The cutters fill bins, the mill tips them, and the trains take
// them to and fro.
part harvest/asking, harvest/closures, harvest/jobs, harvest/safety, harvest/shed, harvest/waits

import random
import ./course { is_allowed, is_heading_home, is_round_trip, trail_after }
import ./crew { Crew }
import ./dispatcher { can_spare, is_clear }
import ./draft { Draft }
import ./driver { Wait, are_all_stuck, is_stuck }
import ./layout { Cell, FarmId, Layout, Section, SectionId, SectionState, are_separate }
import ./plans { Plan }
import ./railway { Bins, Railway }
import ./roster { Field }
import ./train { Leg, Move, Train, TrainId, has_made }
import ./trip { Trip }
import ./turns { Turns }
import ./ways { WayId, reach_every_farm }
import ./finishing { has_no_repeats }

// On average, a farm fills a bin in this many ticks.
const ticks_to_fill = 16
const ticks_to_tip = 8

pub type Harvest {
  pub readonly layout: Frozen<Layout>,
  pub readonly railway: Railway,
  pub readonly crews: List<Crew>,
  pub readonly turns: Turns,
  pub readonly fields: List<Field>,
  pub readonly sections: List<SectionState>,
  pub readonly ticks: Int = 0,
  pub readonly bins_crushed: Int = 0,
  // The route out along each way and back.
  routes: Map<WayId, List<Leg>>,
  rng: random.Rng,
}
  claim @railway.bin_count == @layout.drawing.bins
  claim every method { identical(@layout, old @layout) }
  claim every way, route in @routes { is_round_trip(@layout, way, route) }
  claim @crews.size == @railway.dispatcher.trains.size
    and every id, crew in @crews { crew.keeps_course(@layout, @railway.dispatcher.trains[id]) }
  claim @turns.times_passed.size == @crews.size
  claim every method except [tick, work, start_trip, continue_trip] { @turns == old @turns }
  claim are_separate(@layout.sections)
    and matches_closures(@layout.sections, @sections, @railway.dispatcher.closed)
  claim closes_promptly(@railway, @layout.sections, @sections)
  claim reach_every_farm(@layout, @sections)

// Up to half of the bins start at the farms, already full, so that the first trains have loads.
pub fn Harvest.new(take layout: Layout, seed: u64) -> Harvest {
  claim identical(result.layout.value, old layout)

  if not layout.has_separate_sections() { panic("the survey follows each road once") }
  if layout.farms.any(farm => farm.ways.is_empty()) { panic("all track is joined to the mill") }
  (bins, loco_count) = (layout.drawing.bins, layout.drawing.locos.size)
  full = layout.farms.map(farm => Size(min(farm.field.size, bins / layout.farms.size) / 2))
  Harvest {
    railway: Railway.new(layout.points.size, loco_count, bins, full),
    crews: List.filled(loco_count, Crew {}),
    turns: Turns.new(loco_count),
    fields: full.map(count => Field { sent: count, cut: count }),
    sections: List.filled(layout.sections.size, SectionState.open),
    routes: trip.routes(layout),
    layout: Frozen.of(layout),
    rng: random.new(seed),
  }
}

pub fn Harvest.train(self, id: TrainId) -> read Train { @railway.dispatcher.trains[id] }

// How many bins the whole crop fills.
pub fn Harvest.crop(self) -> Int { @layout.farms.sum(farm => farm.field.size) }

pub fn Harvest.is_in(self) -> Bool {
  @bins_crushed == @crop() and @railway.dispatcher.trains.all(each => each.is_home())
}

// A train's bins are full if it's homeward, and otherwise empty.
pub fn Harvest.is_homeward(self, id: TrainId) -> Bool {
  @crews[id].trip?.has_turned == true and not @train(id).moves.has(:turn_round)
}

pub fn Harvest.way(self, id: TrainId) -> WayId {
  @crews[id].trip?.way else panic("a train that's out or waiting has a trip")
}

pub fn Harvest.tick(edit self) {
  // A driver's count never goes down unless she's granted track.
  claim every id, times in old @turns.times_passed {
    @turns.times_passed[id] >= times or was_granted((old self).train(id), @train(id))
  }

  @ticks += 1
  @cut_cane()
  if @ticks % ticks_to_tip == 0 and @railway.mill.full > 0 {
    @railway.tip_bin()
    @bins_crushed += 1
  }

  // Trains on the line ask before those in the shed, and then whoever has waited longest.
  ids = List.filled_by(@crews.size, id => TrainId(id))
  queue = ids.sorted_by(each => (@train(each).is_home(), -@crews[each].ticks_waited))
  prove has_no_repeats(queue)
  for at, id in queue {
    invariant every other, times in old @turns.times_passed {
      (before, now) = ((old @railway).dispatcher.trains[other], @railway.dispatcher.trains[other])
      (queue[..at].has(other) or now == before)
        and (@turns.times_passed[other] >= times or was_granted(before, now))
    }

    @work(id)
  }
}

fn Harvest.cut_cane(edit self) {
  for id, edit field in @fields {
    if @rng.below(ticks_to_fill) == 0 and @railway.farms[id].empty > 0 {
      @railway.fill_bin(id)
      field.cut += 1
    }
  }
}

fn Harvest.work(edit self, id: TrainId) {
  // A train that's out never changes the farm that she's bound for.
  claim every other, crew in old @crews {
    (old self).train(other).is_home()
      or @train(other).is_home()
      or @crews[other].trip?.way.farm == crew.trip?.way.farm
  }

  claim @changes_only(old self, id)

  // A grant clears her own count, and nothing else changes it.
  claim @turns.times_passed[id]
    == if was_granted((old self).train(id), @train(id)) { 0 } else { (old @turns).times_passed[id] }

  // Each trip that starts counts against every driver who's waiting, and nothing else does.
  claim every other, times in old @turns.times_passed {
    has_started = (old self).train(id).is_home() and not @train(id).is_home()
    other == id
      or @turns.times_passed[other]
        == if has_started and (old @crews)[other].is_waiting() { times + 1 } else { times }
  }

  if @crews[id].ticks_busy > 0 {
    @crews[id].ticks_busy -= 1
    return
  }

  if @train(id).moves.is_empty() {
    outcome = if @train(id).is_home() { @start_trip(id) } else { @continue_trip(id) }
    edit crew = @crews[id]
    crew.ticks_waited = if outcome is :refused { crew.ticks_waited + 1 } else { 0 }
  }

  if @train(id).moves.is_empty() { return }
  move = @make_move(id)
  @crews[id].last_move = move
  @crews[id].ticks_busy = ticks_for(move, @is_homeward(id) and @train(id).bins() > 0) - 1
}

fn Harvest.make_move(edit self, id: TrainId) -> Move {
  claim (old @crews)[id].trip is some(theirs)
    and is_allowed(
      @layout,
      theirs.way,
      (old self).train(id).cars,
      (old self).is_homeward(id),
      result,
    )

  claim @changes_only(old self, id) and has_made((old self).train(id), result, @train(id))
  claim result is :turn_round or @train(id).cars != (old self).train(id).cars
  claim @train(id).is_home() or @crews[id].trip == (old @crews)[id].trip

  // No train runs over the same track twice going out, or twice coming home.
  claim @crews[id].trail == trail_after((old @crews)[id].trail, result)
  claim if result.target() is some(cell) { not (old @crews)[id].trail.has(cell) }

  move = @railway.make_move(id)
  proof if @crews[id].trip is some(theirs) and move is :run(cell) | :couple(cell, _) {
    course.never_comes_back(@layout, theirs.way, @crews[id].trail, (old self).is_homeward(id), cell)
  }

  course.extend_trail(edit @crews[id].trail, move)
  proof if @crews[id].trip is some(theirs) {
    course.stays_on_course(
      @layout,
      theirs.way,
      theirs.has_turned,
      (old @railway).dispatcher.trains[id],
      move,
      @railway.dispatcher.trains[id],
    )
  }

  if move is :enter_shed { (@crews[id].trip, @crews[id].has_looked) = (none, false) }
  close_sections(edit @railway, @layout.sections, edit @sections)
  move
}

table ticks_for(move: Move, is_loaded: Bool) -> Int {
  :run(_)        | false => 2
  :run(_)        | true  => 3
  :couple(_, _)  | _     => 3
  :uncouple(_)   | _     => 3
  :leave_shed(_) | _     => 4
  :turn_round    | _     => 24
  :enter_shed    | _     => 24
}

// Every crew and train but this one is as it was.
spec fn Harvest.changes_only(self, before: Harvest, id: TrainId) -> Bool {
  every other, crew in before.crews {
    other == id
      or (@crews.get(other) == crew
        and @railway.dispatcher.trains.get(other) == before.railway.dispatcher.trains.get(other))
  }
}

// A train that had no moves left to make has some now, or has made one.
spec fn was_granted(before: Train, now: Train) -> Bool { before.moves.is_empty() and now != before }
