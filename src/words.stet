// What the drivers and the signalman say.
import ./driver { Snag, Wait }
import ./harvest { Harvest }
import ./layout { FarmId, SectionId }
import ./train { TrainId }

// A few words for the list of trains.
pub fn status(state: Harvest, id: TrainId) -> Text {
  if state.wait(id) is some(wait) {
    prefix = if state.train(id).is_home() { "in shed, " } else { "" }
    return "{prefix}waiting for {loco_name(state, wait.other)}"
  }

  if state.train(id).is_home() { return "in the shed" }
  match state.crews[id].last_move {
    some(:turn_round) => "turning round"
    some(:couple(_, :mill)) => "drawing out empties"
    some(:couple(_, :farm(farm))) => "gathering at {farm_name(state, farm)}"
    some(:uncouple(:mill)) => "unloading"
    some(:uncouple(:farm(farm))) => "leaving empties at {farm_name(state, farm)}"
    else => if state.is_homeward(id) { "homeward" } else { "bound for {destination(state, id)}" }
  }
}

pub fn driver_says(state: Harvest, id: TrainId) -> Text {
  // A loop's road holds the loco too.
  claim if state.wait(id)?.snag is some(:too_short(loop_id, bins)) {
    held = state.layout.sections[loop_id].road.size - 1
    result.ends_with(
      "Loop {loop_id + 1} holds only {held.with_noun("bin", "bins")}, and I'd have {bins}."
    )
  }

  if state.wait(id) is some(wait) { return explain(state, id, wait) }
  if state.train(id).has_the_road() {
    detour = if is_on_long_way(state, id) { " I'm taking the long way." } else { "" }
    favor = if is_bound_for_nobodys_farm(state, id) {
      " {destination(state, id)} has no loco, so I'm helping out."
    } else {
      ""
    }

    return "I have the road. I'm {errand(state, id)}.{detour}{favor}"
  }

  if not state.train(id).is_home() { return "I'm at a signal. I'm {errand(state, id)}." }
  if state.is_in() { return "That's the last of the cane." }
  why_in_shed(state, id)
}

fn why_in_shed(state: Harvest, id: TrainId) -> Text {
  match state.shed_state(id) {
    :resting | :about_to_look => "I'll look for a job in a moment."
    :no_job => if state.crews[id].farm is some(own) {
      "Nothing for me at {farm_name(state, own)} just now. The billy's on."
    } else {
      "No job for me just now. The billy's on."
    }
    :held_for_closure(section) =>
      "I'm held at the mill until {section_name(state, section).lower_ascii()} has been closed."
    :held_for_turn(other) => "I'm held at the mill. It's {loco_name(state, other)}'s turn."
    :free_to_ask => "I'm about to ask for the road to {destination(state, id)}."
  }
}

// Whether her way is longer than the shortest that's drawn, open or not.
fn is_on_long_way(state: Harvest, id: TrainId) -> Bool {
  way = state.way(id)
  state.layout.way(way).length > state.layout.farms[way.farm].ways[0].length
}

// No farm is nobody's while some loco has none, since she may go anywhere.
fn is_bound_for_nobodys_farm(state: Harvest, id: TrainId) -> Bool {
  farm = state.way(id).farm
  not state.is_homeward(id) and state.crews.all(crew => crew.farm is some(own) and own != farm)
}

fn explain(state: Harvest, id: TrainId, wait: Wait) -> Text {
  other = "{loco_name(state, wait.other)}, {errand(state, wait.other)}"
  reason = if not wait.holds_track {
    back = if state.is_homeward(wait.other) { "" } else { ", to come back" }
    "I'm expecting {other}{back}. If I went on now, we couldn't all get home."
  } else if state.is_following(id, wait.other) {
    "I'm following {other}. She hasn't cleared the track ahead."
  } else {
    "I'm expecting {other}. She has the track ahead."
  }

  if wait.snag is some(snag) { "{reason} {describe(state, snag)}" } else { reason }
}

fn describe(state: Harvest, snag: Snag) -> Text {
  match snag {
    :closed(id) => "Loop {id + 1} is closed."
    :too_short(id, bins) => "Loop {id + 1} holds only {room(state, id)}, and I'd have {bins}."
  }
}

fn errand(state: Harvest, id: TrainId) -> Text {
  if state.crews[id].last_move == :uncouple(:mill) { return "unloading at the mill" }
  bins = state.train(id).bins()
  if state.is_homeward(id) {
    if bins == 0 {
      "running home light"
    } else {
      "homeward with {bins.with_noun("full bin", "full bins")}"
    }
  } else if bins == 0 {
    "running light to {destination(state, id)}"
  } else {
    "bound for {destination(state, id)} with {bins.with_noun("empty", "empties")}"
  }
}

pub fn signalman_says(state: Harvest, id: SectionId) -> Text {
  if state.layout.sections[id].is_bridge { return bridge_report(state, id) }
  match state.sections[id] {
    :open => "It's open, and holds a loco and {room(state, id)}."
    :closing => "It'll close once no train is in it or needs it. Till then, none leaves the mill."
    :closed => "It's closed. Trains can run by on the main road, but can't pass each other there."
  }
}

fn bridge_report(state: Harvest, id: SectionId) -> Text {
  if state.farm_that_needs(id) is some(farm) {
    return "It has to stay open. It's the only way left to {farm_name(state, farm)}."
  }

  match state.sections[id] {
    :open => "It's open, and every farm could do without it."
    :closing =>
      "It'll close once no train is on it or plans to cross it. Till then, none leaves the mill."
    :closed => "It's closed. No train can cross it."
  }
}

// The dispatcher's order, without the trains that are home already.
pub fn way_home(state: Harvest) -> Text {
  out = state.railway.dispatcher.order.filter(id => not state.train(id).is_home())
  if out.is_empty() { return "Every train is home." }
  "Order of getting home: {out.map(id => loco_name(state, id)).join(", ")}."
}

pub fn loco_name(state: Harvest, id: TrainId) -> Text { state.layout.drawing.locos[id].name }

pub fn driver_name(state: Harvest, id: TrainId) -> Text {
  own = state.crews[id].farm else return "{loco_name(state, id)}'s driver"
  "{loco_name(state, id)}'s driver, for {farm_name(state, own)}"
}

pub fn section_name(state: Harvest, id: SectionId) -> Text {
  "{if state.layout.sections[id].is_bridge { "Bridge" } else { "Loop" }} {id + 1}"
}

fn farm_name(state: Harvest, id: FarmId) -> Text { state.layout.farms[id].name }

fn destination(state: Harvest, id: TrainId) -> Text { farm_name(state, state.way(id).farm) }

fn room(state: Harvest, id: SectionId) -> Text {
  state.layout.sections[id].room().with_noun("bin", "bins")
}
