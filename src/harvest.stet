// Runs a harvest, a tick at a time. The cutters fill bins, the mill tips them, and the trains take
// them to and fro.
import random
import ./course {
  is_allowed, is_heading_home, is_in_one_piece, is_on_course, is_on_trail, is_round_trip,
  trail_after,
}
import ./dispatcher { can_spare, is_clear }
import ./draft { Draft }
import ./driver { Wait, are_all_stuck, is_stuck, is_true_snag }
import ./layout { Cell, FarmId, Layout, Section, SectionId, SectionState, are_separate }
import ./plans { Plan }
import ./railway { Bins, Railway }
import ./roster { Field }
import ./train { Leg, Move, Train, TrainId }
import ./trip { Trip }
import ./turns { Turns }
import ./waiting { is_in_the_way, may_wait_for }
import ./ways { WayId, reach_every_farm }

// On average, a farm fills a bin in this many ticks.
const ticks_to_fill = 16
const ticks_to_tip = 8

pub data Crew {
  // The farm that the viewer has given their loco, if any.
  farm: FarmId? = none,
  // In the shed, this is the trip that they've asked to start, if any.
  trip: Trip? = none,
  // Whether they've looked for a job since they came in, or the season started.
  has_looked: Bool = false,
  // The track that they've run since the mill or, once they've turned, since their farm.
  trail: List<Cell> = [],
  // How many times running they've been refused track.
  ticks_waited: Size = 0,
  last_move: Move? = none,
  // How long until they've finished that move.
  ticks_busy: Int = 0,
}

// Whether they have a job, and were refused track when they last asked.
fn Crew.is_waiting(self) -> Bool { @trip is not none and @ticks_waited > 0 }

// Whether their loco has a farm, and their trip is to another.
fn Crew.is_helping_out(self) -> Bool {
  @farm is some(own) and @trip is some(theirs) and theirs.way.farm != own
}

pub type Harvest {
  pub readonly layout: Frozen<Layout>,
  pub readonly railway: Railway,
  pub readonly crews: List<Crew>,
  pub readonly turns: Turns,
  pub readonly fields: List<Field>,
  pub readonly sections: List<SectionState>,
  pub readonly ticks: Int = 0,
  pub readonly bins_crushed: Int = 0,
  // The route out along each way and back.
  routes: Map<WayId, List<Leg>>,
  rng: random.Rng,
}
  claim @railway.bin_count == @layout.drawing.bins
  claim every method { identical(@layout, old @layout) }
  claim every way, route in @routes { is_round_trip(@layout, way, route) }
  claim @crews.size == @railway.dispatcher.trains.size
    and every id, crew in @crews { crew.keeps_course(@layout, @railway.dispatcher.trains[id]) }
  claim @turns.times_passed.size == @crews.size
  claim every method except [tick, work, start_trip, continue_trip] { @turns == old @turns }
  claim are_separate(@layout.sections)
    and matches_closures(@layout.sections, @sections, @railway.dispatcher.closed)
  claim closes_promptly(@railway, @layout.sections, @sections)
  claim reach_every_farm(@layout, @sections)

// The dispatcher has closed the sections that are shown as shut, and no other track.
spec fn matches_closures(sections: [Section], states: [SectionState], closed: [Bool]) -> Bool {
  states.size == sections.size
    and every id, each in sections {
      every cell in each.road { (closed.get(cell) == true) == (states[id] is :closed) }
    }
    and every cell, is_closed in closed {
      not is_closed or any each in sections { each.road.has(cell) }
    }
}

pub proof fn no_train_is_on_a_shut_section(state: Harvest, section: SectionId, id: TrainId) {
  require state.sections.get(section) == :closed and id < state.crews.size
  claim every cell in state.layout.sections[section].road {
    not state.railway.dispatcher.trains[id].holds(cell)
  }
}

// No section is kept waiting to close when it could be spared.
spec fn closes_promptly(railway: Railway, sections: [Section], states: [SectionState]) -> Bool {
  every id, each in sections {
    states.get(id) != :closing or not can_spare(railway.dispatcher, each.road)
  }
}

spec fn Crew.keeps_course(self, layout: Layout, train: Train) -> Bool {
  if train.is_home() {
    return train.route.size == 0 and @trip?.has_turned != true and @trail.size == 0
  }

  @trip is some(theirs)
    and is_on_course(layout, theirs.way, theirs.has_turned, train)
    and is_in_one_piece(layout, theirs.way, theirs.has_turned, train)
    and is_on_trail(layout, theirs.way, theirs.has_turned, train, @trail)
}

// The dispatcher puts a train with no route left first in the order. That's never one that has been
// left standing on the line.
pub proof fn no_train_is_abandoned(state: Harvest, id: TrainId) {
  require id < state.crews.size

  spec train = state.railway.dispatcher.trains[id]
  claim if train.route.size == 0 { train.is_home() or train.moves.last() == :enter_shed }

  if state.crews[id].trip is some(theirs) and train.moves.size > 0 {
    course.leaves_by_the_shed(
      state.layout,
      theirs.way,
      train.cars,
      is_heading_home(theirs.has_turned, train),
      train.moves,
    )
  }
}

// The dispatcher only keeps a train apart from the others, and not from its own bins.
pub proof fn no_train_runs_into_itself(state: Harvest, id: TrainId) {
  require id < state.crews.size

  spec cars = state.railway.dispatcher.trains[id].cars
  claim every behind in 0..cars.size {
    every ahead in 0..behind { cars[ahead] != cars[behind] }
  }

  if state.crews[id].trip is some(theirs) {
    course.cars_are_apart(
      state.layout,
      theirs.way,
      theirs.has_turned,
      state.railway.dispatcher.trains[id],
      cars.size,
    )
  }
}

// Up to half of the bins start at the farms, already full, so that the first trains have loads.
pub fn Harvest.new(take layout: Layout, seed: u64) -> Harvest {
  claim identical(result.layout.value, old layout)

  if not layout.has_separate_sections() { panic("the survey follows each road once") }
  if layout.farms.any(farm => farm.ways.is_empty()) { panic("all track is joined to the mill") }
  (bins, loco_count) = (layout.drawing.bins, layout.drawing.locos.size)
  full = layout.farms.map(farm => Size(min(farm.field.size, bins / layout.farms.size) / 2))
  Harvest {
    railway: Railway.new(layout.points.size, loco_count, bins, full),
    crews: List.filled(loco_count, Crew {}),
    turns: Turns.new(loco_count),
    fields: full.map(count => Field { sent: count, cut: count }),
    sections: List.filled(layout.sections.size, SectionState.open),
    routes: trip.routes(layout),
    layout: Frozen.of(layout),
    rng: random.new(seed),
  }
}

pub fn Harvest.train(self, id: TrainId) -> read Train { @railway.dispatcher.trains[id] }

// How many bins the whole crop fills.
pub fn Harvest.crop(self) -> Int { @layout.farms.sum(farm => farm.field.size) }

pub fn Harvest.is_in(self) -> Bool {
  @bins_crushed == @crop() and @railway.dispatcher.trains.all(each => each.is_home())
}

// A train's bins are full if it's homeward, and otherwise empty.
pub fn Harvest.is_homeward(self, id: TrainId) -> Bool {
  @crews[id].trip?.has_turned == true and not @train(id).moves.has(:turn_round)
}

// The driver whose turn keeps this one, who has a job, from leaving the mill.
pub fn Harvest.held_for(self, id: TrainId) -> TrainId? {
  claim if result is some(other) {
    other != id and @crews[other].trip is not none and @turns.times_passed[other] >= @crews.size
  }

  if not @train(id).is_home() or @crews[id].trip is none { return none }
  turn = try @turns.overdue.first_where(other => @crews[other].trip is not none)
  if turn == id { none } else { turn }
}

// Why a train that was refused track still can't go on. Other trains and the viewer may have acted
// since, so the driver asks again, on a copy.
pub fn Harvest.wait(self, id: TrainId) -> Wait? {
  claim if result is some(wait) { may_wait_for(@railway.dispatcher, id, wait.other) }
  claim if result is some(wait) { is_in_the_way(@train(wait.other), @route_ahead(id)) }
  claim if result is not none {
    @crews[id].trip is some(theirs)
      and are_all_stuck(
        @railway,
        @layout,
        id,
        Draft { trip: theirs, cars: @train(id).cars },
        @options(id),
      )
  }

  claim if result is not none { @crews[id].is_waiting() }
  claim if result is not none { not is_clear(@railway.dispatcher, id, @route_ahead(id)) }
  claim if result is not none {
    @crews[id].trip is some(theirs)
      and is_stuck(
        @railway,
        @layout,
        id,
        Draft { trip: theirs, cars: @train(id).cars },
        @route_ahead(id),
      )
  }

  claim if result?.snag is some(snag) {
    @crews[id].trip is some(theirs)
      and is_true_snag(
        @railway,
        @layout,
        Draft { trip: theirs, cars: @train(id).cars },
        @route_ahead(id),
        snag,
      )
  }

  if @crews[id].ticks_waited == 0 or @held_for(id) is not none { return none }
  var railway = copy @railway, planned = @crews[id].trip else panic("a train that waits has a trip")
  driver.ask(edit railway, @layout, id, edit planned, @options(id))
}

// The ways that a standing train may take, shortest first.
fn Harvest.options(self, id: TrainId) -> List<Plan> {
  require @train(id).moves.is_empty()
  claim @crews[id].trip is some(theirs) and every plan in result {
    plan.way.farm == theirs.way.farm
      and plan.route.size > 0
      and course.leads_home(
        @layout,
        plan.way,
        @train(id).berth.first(),
        theirs.has_turned,
        plan.route,
      )
      and course.is_unbroken(@layout, plan.way, @crews[id].trail, theirs.has_turned)
      and if plan.way == theirs.way { plan.route == @route_ahead(id) }
  }

  theirs = @crews[id].trip else panic("a train that asks for track has a trip")
  standing = Draft { trip: theirs, cars: @train(id).cars }
  plans.choices(@layout, @sections, @routes, standing, @crews[id].trail, @route_ahead(id))
}

fn Harvest.route_ahead(self, id: TrainId) -> List<Leg> {
  if not @train(id).is_home() { return @train(id).route }
  @routes[@way(id)]
}

pub fn Harvest.way(self, id: TrainId) -> WayId {
  @crews[id].trip?.way else panic("a train that's out or waiting has a trip")
}

// Whether the two are running in the same direction, where `other` first holds the track ahead. On
// a ring, that needn't mean that both are going out, or that both are coming home.
pub fn Harvest.is_following(self, id: TrainId, other: TrainId) -> Bool {
  ahead = @route_ahead(id).flat_map(leg => leg.roads.join([]))
  cell = ahead.first_where(each => @train(other).holds(each)) else return false
  if cell == @layout.mill { return @is_homeward(id) == @is_homeward(other) }
  @layout.joins[cell].any(next => {
    [id, other].all(each => @may_run(each, cell, next))
      or [id, other].all(each => @may_run(each, next, cell))
  })
}

fn Harvest.may_run(self, id: TrainId, from: Cell, to: Cell) -> Bool {
  course.may_run(@layout, @way(id), from, to, @is_homeward(id))
}

// The first farm that would have no open way if this section were closed.
pub fn Harvest.farm_that_needs(self, id: SectionId) -> FarmId? {
  claim (result is none) == reach_every_farm(@layout, @sections.with_item_at(id, :closing))

  var states = copy @sections
  states[id] = :closing
  ways.first_cut_off(@layout, states)
}

// Closes a section that's open, unless a farm needs it, and opens any other.
pub fn Harvest.toggle(edit self, id: SectionId) {
  claim (@sections[id] is :open)
    == ((old @sections)[id] is not :open
      or not reach_every_farm(@layout, (old @sections).with_item_at(id, :closing)))
  claim every other, state in old @sections {
    other == id or state is :closing or @sections[other] == state
  }

  claim every other, crew in old @crews { @train(other).is_home() or @crews[other] == crew }

  if @sections[id] is :open {
    if @farm_that_needs(id) is not none { return }
    @sections[id] = :closing
  } else {
    @railway.open(@layout.sections[id].road)
    @sections[id] = :open
  }

  close_sections(edit @railway, @layout.sections, edit @sections)
  if @layout.sections[id].is_bridge { @replan_in_shed() }
}

// Drivers are heard from between ticks too, so a job can't be left on a way that's no longer open.
fn Harvest.replan_in_shed(edit self) {
  claim @sections == old @sections and identical(@railway, old @railway)
  claim every id, crew in old @crews { @train(id).is_home() or @crews[id] == crew }

  for id in 0..@crews.size {
    if not @train(id).is_home() or @crews[id].trip is none { continue }
    @replan(id)
  }
}

fn Harvest.replan(edit self, id: TrainId) {
  require @train(id).is_home()
  claim identical(@railway, old @railway) and @sections == old @sections
  claim every other, crew in old @crews {
    @crews[other].farm == crew.farm and (other == id or @crews[other] == crew)
  }

  @crews[id].trip = @next_trip(id)
  @crews[id].has_looked = true
  if @crews[id].trip is none or @sections.has(:closing) { @crews[id].ticks_waited = 0 }
}

// Gives a loco a farm of her own, or leaves her with none. A trip that has been granted track is
// finished as it was planned.
pub fn Harvest.give_farm(edit self, id: TrainId, farm: FarmId?) {
  claim @crews[id].farm == farm
  claim every other, crew in old @crews { other == id or @crews[other].farm == crew.farm }

  // It moves no train or bin, and changes nothing else about a train that's out.
  claim identical(@railway, old @railway)
  claim every other, crew in old @crews {
    @train(other).is_home() or @crews[other] == Crew { ..crew, farm: @crews[other].farm }
  }

  @crews[id].farm = farm

  // A crew that has only just come in isn't looking for a job yet.
  if @train(id).is_home() and @crews[id].ticks_busy == 0 { @replan(id) }

  // Another may have a job at a farm that was nobody's, and not be needed there any more.
  for other in 0..@crews.size {
    if @train(other).is_home() and @crews[other].is_helping_out() { @replan(other) }
  }
}

// Shuts each closing section that can be spared. Any move, grant or opening may have freed one.
fn close_sections(edit railway: Railway, sections: [Section], edit states: List<SectionState>) {
  proved require are_separate(sections)
    and matches_closures(sections, states, railway.dispatcher.closed)
  claim matches_closures(sections, states, railway.dispatcher.closed)
  claim railway.dispatcher.trains == (old railway).dispatcher.trains
    and railway.bin_count == (old railway).bin_count
  claim every id, state in old states {
    states[id] == state or (state is :closing and states[id] is :closed)
  }

  claim closes_promptly(railway, sections, states)

  for id, edit state in states {
    spec before = railway.dispatcher
    if state is :closing and railway.close(sections[id].road) { state = :closed }
    prove every each in sections {
      if can_spare(railway.dispatcher, each.road) { can_spare(before, each.road) }
    } by {
      dispatcher.closing_spares_nothing(before, railway.dispatcher, each.road)
    }
  }
}

pub fn Harvest.tick(edit self) {
  @ticks += 1
  @cut_cane()
  if @ticks % ticks_to_tip == 0 and @railway.mill.full > 0 {
    @railway.tip_bin()
    @bins_crushed += 1
  }

  // Trains on the line ask before those in the shed, and then whoever has waited longest.
  ids = List.filled_by(@crews.size, id => TrainId(id))
  for id in ids.sorted_by(each => (@train(each).is_home(), -@crews[each].ticks_waited)) {
    @work(id)
  }
}

fn Harvest.cut_cane(edit self) {
  for id, edit field in @fields {
    if @rng.below(ticks_to_fill) == 0 and @railway.farms[id].empty > 0 {
      @railway.fill_bin(id)
      field.cut += 1
    }
  }
}

fn Harvest.work(edit self, id: TrainId) {
  // A train that's out never changes the farm that she's bound for.
  claim every other, crew in old @crews {
    (old self).train(other).is_home()
      or @train(other).is_home()
      or @crews[other].trip?.way.farm == crew.trip?.way.farm
  }

  if @crews[id].ticks_busy > 0 {
    @crews[id].ticks_busy -= 1
    return
  }

  if @train(id).moves.is_empty() {
    wait = if @train(id).is_home() { @start_trip(id) } else { @continue_trip(id) }
    edit crew = @crews[id]
    crew.ticks_waited = if wait is none { 0 } else { crew.ticks_waited + 1 }
  }

  if @train(id).moves.is_empty() { return }
  move = @make_move(id)
  @crews[id].last_move = move
  @crews[id].ticks_busy = ticks_for(move, @is_homeward(id) and @train(id).bins() > 0) - 1
}

fn Harvest.make_move(edit self, id: TrainId) -> Move {
  claim (old @crews)[id].trip is some(theirs)
    and is_allowed(
      @layout,
      theirs.way,
      (old self).train(id).cars,
      (old self).is_homeward(id),
      result,
    )

  claim @changes_only(old self, id)
  claim @train(id).is_home() or @crews[id].trip == (old @crews)[id].trip

  // No train runs over the same track twice going out, or twice coming home.
  claim @crews[id].trail == trail_after((old @crews)[id].trail, result)
  claim if result.target() is some(cell) { not (old @crews)[id].trail.has(cell) }

  move = @railway.make_move(id)
  proof if @crews[id].trip is some(theirs) and move is :run(cell) | :couple(cell, _) {
    course.never_comes_back(@layout, theirs.way, @crews[id].trail, (old self).is_homeward(id), cell)
  }

  course.extend_trail(edit @crews[id].trail, move)
  proof if @crews[id].trip is some(theirs) {
    course.stays_on_course(
      @layout,
      theirs.way,
      theirs.has_turned,
      (old @railway).dispatcher.trains[id],
      move,
      @railway.dispatcher.trains[id],
    )
  }

  if move is :enter_shed { (@crews[id].trip, @crews[id].has_looked) = (none, false) }
  close_sections(edit @railway, @layout.sections, edit @sections)
  move
}

table ticks_for(move: Move, is_loaded: Bool) -> Int {
  :run(_)        | false => 2
  :run(_)        | true  => 3
  :couple(_, _)  | _     => 3
  :uncouple(_)   | _     => 3
  :leave_shed(_) | _     => 4
  :turn_round    | _     => 24
  :enter_shed    | _     => 24
}

fn Harvest.next_trip(self, id: TrainId) -> Trip? {
  claim if result is some(chosen) { not chosen.has_turned }
  claim if result is some(chosen) { may_go_to(@crews, @railway.farms, id, chosen.way.farm) }

  var underway = List<Trip>()
  for other, crew in @crews {
    if not @train(other).is_home() and crew.trip is some(theirs) { underway.push(theirs) }
  }

  // Every harvest has to come in, even from a farm that no loco would go to.
  own_farms = @crews.map(crew => crew.farm)
  is_stalled = roster.is_stalled(@layout, @railway, @fields, underway, own_farms)
  only_to = if is_stalled { none } else { @crews[id].farm }
  haul = @layout.drawing.locos[id].haul
  roster.next_trip(@layout, @sections, @railway, @fields, underway, haul, only_to)
}

// A loco with a farm goes to another only if every loco has one, and none of those has a bin at it.
spec fn may_go_to(crews: [Crew], sidings: [Bins], id: TrainId, farm: FarmId) -> Bool {
  own = crews.get(id)?.farm else return true
  own == farm or every crew in crews {
    crew.farm is some(theirs) and every at, bins in sidings { at != theirs or bins.total() == 0 }
  }
}

// Every crew and train but this one is as it was.
spec fn Harvest.changes_only(self, before: Harvest, id: TrainId) -> Bool {
  every other, crew in before.crews {
    other == id
      or (@crews.get(other) == crew
        and @railway.dispatcher.trains.get(other) == before.railway.dispatcher.trains.get(other))
  }
}

// The trip is chosen afresh each time, since the bins that it counts on may have gone.
fn Harvest.start_trip(edit self, id: TrainId) -> Wait? {
  require @train(id).is_home()
  claim if @crews[id].trip is some(theirs) {
    may_go_to(old @crews, old @railway.farms, id, theirs.way.farm)
  }

  claim @changes_only(old self, id)

  // A trip that starts clears her count, and adds to that of every other driver who's waiting.
  claim if @train(id).is_home() {
    @turns == old @turns
  } else {
    every other, times in old @turns.times_passed {
      @turns.times_passed[other]
        == if other == id { 0 } else if @crews[other].is_waiting() { times + 1 } else { times }
    }
  }

  // With a job, she's kept from asking for track only by a closure or another driver's turn.
  claim if result is none and @train(id).is_home() and @crews[id].trip is not none {
    @sections.has(:closing) or @held_for(id) is not none
  }

  chosen = @next_trip(id)
  @crews[id].trip = chosen
  @crews[id].has_looked = true
  planned = try chosen

  // With no new trains to use it, a closing section is sure to fall free. So is the track that an
  // overdue driver needs.
  if @sections.has(:closing) or @held_for(id) is not none { return none }
  options = @options(id)
  edit current = @crews[id].trip else panic("it was just set")
  wait = driver.ask(edit @railway, @layout, id, edit current, options)
  if wait is none {
    for delivery in planned.deliveries { @fields[delivery.farm].sent += delivery.bins }
    @turns.start_trip(id, @crews.map(crew => crew.is_waiting()))
  }

  wait
}

fn Harvest.continue_trip(edit self, id: TrainId) -> Wait? {
  require not @train(id).is_home()

  // Her way may change, but never her farm, or the track that she has run.
  claim @crews[id].trail == (old @crews)[id].trail
  claim @crews[id].trip?.way.farm == (old @crews)[id].trip?.way.farm
  claim @changes_only(old self, id)
  claim every other, times in old @turns.times_passed {
    @turns.times_passed[other] == if other == id and result is none { 0 } else { times }
  }

  options = @options(id)
  edit current = @crews[id].trip else panic("a train on the line has a trip")
  wait = driver.ask(edit @railway, @layout, id, edit current, options)
  if wait is none {
    @turns.reset(id)
    close_sections(edit @railway, @layout.sections, edit @sections)
  }

  wait
}
