// Chooses the trip that a loco in the shed should make next.
import ./layout { FarmId, Layout, SectionState }
import ./railway { Railway }
import ./trip { Delivery, Trip }
import ./ways { Way }

// How far a farm's field has got, in bins. `sent` is how many have been sent for its cane, and
// `cut` is how many of those have been filled.
pub data Field { sent: Size, cut: Size }

// Returns the trip that would move the most bins, or none if there's nothing to move. If
// `only_to` names a farm, trips to the others aren't looked at.
pub fn next_trip(
  layout: Layout,
  states: [SectionState],
  railway: Railway,
  fields: [Field],
  underway: [Trip],
  haul: Size,
  only_to: FarmId? = none,
) -> Trip? {
  claim if result is some(chosen) { not chosen.has_turned }
  claim if result is some(chosen) and only_to is some(own) { chosen.way.farm == own }

  var best: Trip? = none, best_worth = (0, 0)
  for id, farm in layout.farms {
    if only_to is some(own) and id != own { continue }
    way = ways.shortest_open(layout, states, id)
    deliveries = deliveries_along(layout, fields, layout.way(way), haul, railway.mill.empty)
    spoken_for = underway.sum(other => if other.way.farm == id and not other.has_turned {
      other.haul
    } else {
      0
    })

    to_fetch = max(railway.farms[id].total() - spoken_for, 0)
    if to_fetch == 0 and not deliveries.any(delivery => delivery.farm == id) { continue }

    // A tie goes to the farm that's furthest behind.
    moved = deliveries.sum(delivery => delivery.bins) + min(to_fetch, haul)
    worth = (moved, farm.field.size - fields[id].sent + to_fetch)
    if worth > best_worth { (best, best_worth) = (Trip { way, haul, deliveries }, worth) }
  }

  best
}

// Whether the harvest could never come in if each loco kept to her own farm. `own_farms` has each
// loco's, if any. Either those farms are all finished, or they can't go on, since every bin has
// been left at the others.
pub fn is_stalled(
  layout: Layout,
  railway: Railway,
  fields: [Field],
  underway: [Trip],
  own_farms: [FarmId?],
) -> Bool {
  // A loco is never taken off her farm while another has none, or while any of theirs has a bin.
  claim if result {
    every own in own_farms {
      own is some(id) and every at, bins in railway.farms { at != id or bins.total() == 0 }
    }
  }

  if own_farms.any(own => own is none) { return false }

  // A train that's out to one of them may yet gather what's left at the farms that she passes.
  if underway.any(other => own_farms.has(other.way.farm)) { return false }
  var bins_elsewhere = 0, is_cane_left = false
  for id, bins in railway.farms {
    if not own_farms.has(id) {
      bins_elsewhere += bins.total()
    } else if bins.total() > 0 {
      return false
    } else if fields[id].cut < layout.farms[id].field.size {
      is_cane_left = true
    }
  }

  not is_cane_left or (bins_elsewhere == railway.bin_count and underway.is_empty())
}

// Shares out the empties among the farms on a way, starting from its far end. Empties never
// come home unfilled, so a farm is sent no more than it has cane for.
fn deliveries_along(
  layout: Layout,
  fields: [Field],
  way: Way,
  haul: Size,
  stock: Size,
) -> List<Delivery> {
  var deliveries = List<Delivery>(), load = 0, distance = way.length
  for _, stretch in reverse way.line {
    // A train gains at most one bin for each cell that it runs.
    most_drawn = distance
    distance -= stretch.length()
    farm = layout.farm_at(stretch.to) else continue
    field = fields[farm]
    wanted = min(layout.farms[farm].field.size - field.sent, haul - (field.sent - field.cut))
    room = min(min(haul, stock), most_drawn) - load
    bins = min(wanted, room)
    if bins <= 0 { continue }
    deliveries.push(Delivery { farm, bins })
    load += bins
  }

  deliveries
}
