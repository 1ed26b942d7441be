// Runs a harvest, a tick at a time. The cutters fill bins, the mill tips them, and the trains take
// them to and fro.
part harvest/closures, harvest/safety

import random
import ./course {
  is_allowed, is_heading_home, is_in_one_piece, is_on_course, is_on_trail, is_round_trip,
  trail_after,
}
import ./crew { Crew }
import ./dispatcher { can_spare, is_clear }
import ./draft { Draft }
import ./driver { Wait, are_all_stuck, is_stuck, is_true_snag }
import ./layout { Cell, FarmId, Layout, Section, SectionId, SectionState, are_separate }
import ./plans { Plan }
import ./railway { Bins, Railway }
import ./roster { Field }
import ./train { Leg, Move, Train, TrainId }
import ./trip { Trip }
import ./turns { Turns }
import ./waiting { is_in_the_way, may_wait_for }
import ./ways { WayId, reach_every_farm }

// On average, a farm fills a bin in this many ticks.
const ticks_to_fill = 16
const ticks_to_tip = 8

pub type Harvest {
  pub readonly layout: Frozen<Layout>,
  pub readonly railway: Railway,
  pub readonly crews: List<Crew>,
  pub readonly turns: Turns,
  pub readonly fields: List<Field>,
  pub readonly sections: List<SectionState>,
  pub readonly ticks: Int = 0,
  pub readonly bins_crushed: Int = 0,
  // The route out along each way and back.
  routes: Map<WayId, List<Leg>>,
  rng: random.Rng,
}
  claim @railway.bin_count == @layout.drawing.bins
  claim every method { identical(@layout, old @layout) }
  claim every way, route in @routes { is_round_trip(@layout, way, route) }
  claim @crews.size == @railway.dispatcher.trains.size
    and every id, crew in @crews { crew.keeps_course(@layout, @railway.dispatcher.trains[id]) }
  claim @turns.times_passed.size == @crews.size
  claim every method except [tick, work, start_trip, continue_trip] { @turns == old @turns }
  claim are_separate(@layout.sections)
    and matches_closures(@layout.sections, @sections, @railway.dispatcher.closed)
  claim closes_promptly(@railway, @layout.sections, @sections)
  claim reach_every_farm(@layout, @sections)

// Up to half of the bins start at the farms, already full, so that the first trains have loads.
pub fn Harvest.new(take layout: Layout, seed: u64) -> Harvest {
  claim identical(result.layout.value, old layout)

  if not layout.has_separate_sections() { panic("the survey follows each road once") }
  if layout.farms.any(farm => farm.ways.is_empty()) { panic("all track is joined to the mill") }
  (bins, loco_count) = (layout.drawing.bins, layout.drawing.locos.size)
  full = layout.farms.map(farm => Size(min(farm.field.size, bins / layout.farms.size) / 2))
  Harvest {
    railway: Railway.new(layout.points.size, loco_count, bins, full),
    crews: List.filled(loco_count, Crew {}),
    turns: Turns.new(loco_count),
    fields: full.map(count => Field { sent: count, cut: count }),
    sections: List.filled(layout.sections.size, SectionState.open),
    routes: trip.routes(layout),
    layout: Frozen.of(layout),
    rng: random.new(seed),
  }
}

pub fn Harvest.train(self, id: TrainId) -> read Train { @railway.dispatcher.trains[id] }

// How many bins the whole crop fills.
pub fn Harvest.crop(self) -> Int { @layout.farms.sum(farm => farm.field.size) }

pub fn Harvest.is_in(self) -> Bool {
  @bins_crushed == @crop() and @railway.dispatcher.trains.all(each => each.is_home())
}

// A train's bins are full if it's homeward, and otherwise empty.
pub fn Harvest.is_homeward(self, id: TrainId) -> Bool {
  @crews[id].trip?.has_turned == true and not @train(id).moves.has(:turn_round)
}

// The driver whose turn keeps this one, who has a job, from leaving the mill.
pub fn Harvest.held_for(self, id: TrainId) -> TrainId? {
  claim if result is some(other) {
    other != id and @crews[other].trip is not none and @turns.times_passed[other] >= @crews.size
  }

  if not @train(id).is_home() or @crews[id].trip is none { return none }
  turn = try @turns.overdue.first_where(other => @crews[other].trip is not none)
  if turn == id { none } else { turn }
}

// Why a train that was refused track still can't go on. Other trains and the viewer may have acted
// since, so the driver asks again, on a copy.
pub fn Harvest.wait(self, id: TrainId) -> Wait? {
  claim if result is some(wait) { may_wait_for(@railway.dispatcher, id, wait.other) }
  claim if result is some(wait) { is_in_the_way(@train(wait.other), @route_ahead(id)) }
  claim if result is not none {
    @crews[id].trip is some(theirs)
      and are_all_stuck(
        @railway,
        @layout,
        id,
        Draft { trip: theirs, cars: @train(id).cars },
        @options(id),
      )
  }

  claim if result is not none { @crews[id].is_waiting() }
  claim if result is not none { not is_clear(@railway.dispatcher, id, @route_ahead(id)) }
  claim if result is not none {
    @crews[id].trip is some(theirs)
      and is_stuck(
        @railway,
        @layout,
        id,
        Draft { trip: theirs, cars: @train(id).cars },
        @route_ahead(id),
      )
  }

  claim if result?.snag is some(snag) {
    @crews[id].trip is some(theirs)
      and is_true_snag(
        @railway,
        @layout,
        Draft { trip: theirs, cars: @train(id).cars },
        @route_ahead(id),
        snag,
      )
  }

  if @crews[id].ticks_waited == 0 or @held_for(id) is not none { return none }
  var railway = copy @railway, planned = @crews[id].trip else panic("a train that waits has a trip")
  driver.ask(edit railway, @layout, id, edit planned, @options(id))
}

// The ways that a standing train may take, shortest first.
fn Harvest.options(self, id: TrainId) -> List<Plan> {
  require @train(id).moves.is_empty()
  claim @crews[id].trip is some(theirs) and every plan in result {
    plan.way.farm == theirs.way.farm
      and plan.route.size > 0
      and course.leads_home(
        @layout,
        plan.way,
        @train(id).berth.first(),
        theirs.has_turned,
        plan.route,
      )
      and course.is_unbroken(@layout, plan.way, @crews[id].trail, theirs.has_turned)
      and if plan.way == theirs.way { plan.route == @route_ahead(id) }
  }

  theirs = @crews[id].trip else panic("a train that asks for track has a trip")
  standing = Draft { trip: theirs, cars: @train(id).cars }
  plans.choices(@layout, @sections, @routes, standing, @crews[id].trail, @route_ahead(id))
}

fn Harvest.route_ahead(self, id: TrainId) -> List<Leg> {
  if not @train(id).is_home() { return @train(id).route }
  @routes[@way(id)]
}

pub fn Harvest.way(self, id: TrainId) -> WayId {
  @crews[id].trip?.way else panic("a train that's out or waiting has a trip")
}

// Whether the two are running in the same direction, where `other` first holds the track ahead. On
// a ring, that needn't mean that both are going out, or that both are coming home.
pub fn Harvest.is_following(self, id: TrainId, other: TrainId) -> Bool {
  ahead = @route_ahead(id).flat_map(leg => leg.roads.join([]))
  cell = ahead.first_where(each => @train(other).holds(each)) else return false
  if cell == @layout.mill { return @is_homeward(id) == @is_homeward(other) }
  @layout.joins[cell].any(next => {
    [id, other].all(each => @may_run(each, cell, next))
      or [id, other].all(each => @may_run(each, next, cell))
  })
}

fn Harvest.may_run(self, id: TrainId, from: Cell, to: Cell) -> Bool {
  course.may_run(@layout, @way(id), from, to, @is_homeward(id))
}

// Drivers are heard from between ticks too, so a job can't be left on a way that's no longer open.
fn Harvest.replan_in_shed(edit self) {
  claim @sections == old @sections and identical(@railway, old @railway)
  claim every id, crew in old @crews { @train(id).is_home() or @crews[id] == crew }

  for id in 0..@crews.size {
    if not @train(id).is_home() or @crews[id].trip is none { continue }
    @replan(id)
  }
}

fn Harvest.replan(edit self, id: TrainId) {
  require @train(id).is_home()
  claim identical(@railway, old @railway) and @sections == old @sections
  claim every other, crew in old @crews {
    @crews[other].farm == crew.farm and (other == id or @crews[other] == crew)
  }

  @crews[id].trip = @next_trip(id)
  @crews[id].has_looked = true
  if @crews[id].trip is none or @sections.has(:closing) { @crews[id].ticks_waited = 0 }
}

// Gives a loco a farm of her own, or leaves her with none. A trip that has been granted track is
// finished as it was planned.
pub fn Harvest.give_farm(edit self, id: TrainId, farm: FarmId?) {
  claim @crews[id].farm == farm
  claim every other, crew in old @crews { other == id or @crews[other].farm == crew.farm }

  // It moves no train or bin, and changes nothing else about a train that's out.
  claim identical(@railway, old @railway)
  claim every other, crew in old @crews {
    @train(other).is_home() or @crews[other] == Crew { ..crew, farm: @crews[other].farm }
  }

  @crews[id].farm = farm

  // A crew that has only just come in isn't looking for a job yet.
  if @train(id).is_home() and @crews[id].ticks_busy == 0 { @replan(id) }

  // Another may have a job at a farm that was nobody's, and not be needed there any more.
  for other in 0..@crews.size {
    if @train(other).is_home() and @crews[other].is_helping_out() { @replan(other) }
  }
}

pub fn Harvest.tick(edit self) {
  @ticks += 1
  @cut_cane()
  if @ticks % ticks_to_tip == 0 and @railway.mill.full > 0 {
    @railway.tip_bin()
    @bins_crushed += 1
  }

  // Trains on the line ask before those in the shed, and then whoever has waited longest.
  ids = List.filled_by(@crews.size, id => TrainId(id))
  for id in ids.sorted_by(each => (@train(each).is_home(), -@crews[each].ticks_waited)) {
    @work(id)
  }
}

fn Harvest.cut_cane(edit self) {
  for id, edit field in @fields {
    if @rng.below(ticks_to_fill) == 0 and @railway.farms[id].empty > 0 {
      @railway.fill_bin(id)
      field.cut += 1
    }
  }
}

fn Harvest.work(edit self, id: TrainId) {
  // A train that's out never changes the farm that she's bound for.
  claim every other, crew in old @crews {
    (old self).train(other).is_home()
      or @train(other).is_home()
      or @crews[other].trip?.way.farm == crew.trip?.way.farm
  }

  if @crews[id].ticks_busy > 0 {
    @crews[id].ticks_busy -= 1
    return
  }

  if @train(id).moves.is_empty() {
    wait = if @train(id).is_home() { @start_trip(id) } else { @continue_trip(id) }
    edit crew = @crews[id]
    crew.ticks_waited = if wait is none { 0 } else { crew.ticks_waited + 1 }
  }

  if @train(id).moves.is_empty() { return }
  move = @make_move(id)
  @crews[id].last_move = move
  @crews[id].ticks_busy = ticks_for(move, @is_homeward(id) and @train(id).bins() > 0) - 1
}

fn Harvest.make_move(edit self, id: TrainId) -> Move {
  claim (old @crews)[id].trip is some(theirs)
    and is_allowed(
      @layout,
      theirs.way,
      (old self).train(id).cars,
      (old self).is_homeward(id),
      result,
    )

  claim @changes_only(old self, id)
  claim @train(id).is_home() or @crews[id].trip == (old @crews)[id].trip

  // No train runs over the same track twice going out, or twice coming home.
  claim @crews[id].trail == trail_after((old @crews)[id].trail, result)
  claim if result.target() is some(cell) { not (old @crews)[id].trail.has(cell) }

  move = @railway.make_move(id)
  proof if @crews[id].trip is some(theirs) and move is :run(cell) | :couple(cell, _) {
    course.never_comes_back(@layout, theirs.way, @crews[id].trail, (old self).is_homeward(id), cell)
  }

  course.extend_trail(edit @crews[id].trail, move)
  proof if @crews[id].trip is some(theirs) {
    course.stays_on_course(
      @layout,
      theirs.way,
      theirs.has_turned,
      (old @railway).dispatcher.trains[id],
      move,
      @railway.dispatcher.trains[id],
    )
  }

  if move is :enter_shed { (@crews[id].trip, @crews[id].has_looked) = (none, false) }
  close_sections(edit @railway, @layout.sections, edit @sections)
  move
}

table ticks_for(move: Move, is_loaded: Bool) -> Int {
  :run(_)        | false => 2
  :run(_)        | true  => 3
  :couple(_, _)  | _     => 3
  :uncouple(_)   | _     => 3
  :leave_shed(_) | _     => 4
  :turn_round    | _     => 24
  :enter_shed    | _     => 24
}

fn Harvest.next_trip(self, id: TrainId) -> Trip? {
  claim if result is some(chosen) { not chosen.has_turned }
  claim if result is some(chosen) { may_go_to(@crews, @railway.farms, id, chosen.way.farm) }

  var underway = List<Trip>()
  for other, crew in @crews {
    if not @train(other).is_home() and crew.trip is some(theirs) { underway.push(theirs) }
  }

  // Every harvest has to come in, even from a farm that no loco would go to.
  own_farms = @crews.map(crew => crew.farm)
  is_stalled = roster.is_stalled(@layout, @railway, @fields, underway, own_farms)
  only_to = if is_stalled { none } else { @crews[id].farm }
  haul = @layout.drawing.locos[id].haul
  roster.next_trip(@layout, @sections, @railway, @fields, underway, haul, only_to)
}

// A loco with a farm goes to another only if every loco has one, and none of those has a bin at it.
spec fn may_go_to(crews: [Crew], sidings: [Bins], id: TrainId, farm: FarmId) -> Bool {
  own = crews.get(id)?.farm else return true
  own == farm or every crew in crews {
    crew.farm is some(theirs) and every at, bins in sidings { at != theirs or bins.total() == 0 }
  }
}

// Every crew and train but this one is as it was.
spec fn Harvest.changes_only(self, before: Harvest, id: TrainId) -> Bool {
  every other, crew in before.crews {
    other == id
      or (@crews.get(other) == crew
        and @railway.dispatcher.trains.get(other) == before.railway.dispatcher.trains.get(other))
  }
}

// The trip is chosen afresh each time, since the bins that it counts on may have gone.
fn Harvest.start_trip(edit self, id: TrainId) -> Wait? {
  require @train(id).is_home()
  claim if @crews[id].trip is some(theirs) {
    may_go_to(old @crews, old @railway.farms, id, theirs.way.farm)
  }

  claim @changes_only(old self, id)

  // A trip that starts clears her count, and adds to that of every other driver who's waiting.
  claim if @train(id).is_home() {
    @turns == old @turns
  } else {
    every other, times in old @turns.times_passed {
      @turns.times_passed[other]
        == if other == id { 0 } else if @crews[other].is_waiting() { times + 1 } else { times }
    }
  }

  // With a job, she's kept from asking for track only by a closure or another driver's turn.
  claim if result is none and @train(id).is_home() and @crews[id].trip is not none {
    @sections.has(:closing) or @held_for(id) is not none
  }

  chosen = @next_trip(id)
  @crews[id].trip = chosen
  @crews[id].has_looked = true
  planned = try chosen

  // With no new trains to use it, a closing section is sure to fall free. So is the track that an
  // overdue driver needs.
  if @sections.has(:closing) or @held_for(id) is not none { return none }
  options = @options(id)
  edit current = @crews[id].trip else panic("it was just set")
  wait = driver.ask(edit @railway, @layout, id, edit current, options)
  if wait is none {
    for delivery in planned.deliveries { @fields[delivery.farm].sent += delivery.bins }
    @turns.start_trip(id, @crews.map(crew => crew.is_waiting()))
  }

  wait
}

fn Harvest.continue_trip(edit self, id: TrainId) -> Wait? {
  require not @train(id).is_home()

  // Her way may change, but never her farm, or the track that she has run.
  claim @crews[id].trail == (old @crews)[id].trail
  claim @crews[id].trip?.way.farm == (old @crews)[id].trip?.way.farm
  claim @changes_only(old self, id)
  claim every other, times in old @turns.times_passed {
    @turns.times_passed[other] == if other == id and result is none { 0 } else { times }
  }

  options = @options(id)
  edit current = @crews[id].trip else panic("a train on the line has a trip")
  wait = driver.ask(edit @railway, @layout, id, edit current, options)
  if wait is none {
    @turns.reset(id)
    close_sections(edit @railway, @layout.sections, edit @sections)
  }

  wait
}
