// Which loops take a parcel toward the place that it's meant for.
import ./cableway { Cableway }
import ./cargo { Parcel }
import ./hill { Place }
import ./pulley { Loop, Side }

// Shopping may ride either side, but laundry and jars only ever go down.
fn may_ride(parcel: Parcel, rope: Loop, side: Side) -> Bool {
  rope.rules.allow(parcel.cargo) and (side is :down or parcel.cargo.is_shopping())
}

// The meters of rope still to ride, from each place that has a way to the parcel's destination.
fn meters_left(loops: [Loop], parcel: Parcel) -> Map<Place, Int> {
  var meters = Map.of(Place.all.filter(place => parcel.is_meant_for(place)), place => (place, 0))
  loop {
    var has_improved = false
    for rope in loops {
      for side in Side.all {
        if not may_ride(parcel, rope, side) { continue }
        beyond = meters.get(rope.end(side)) else continue
        total = beyond + rope.length
        if meters.get(rope.start(side)) is some(known) and known <= total { continue }
        meters[rope.start(side)] = total
        has_improved = true
      }
    }

    if not has_improved { return meters }
  }
}

// Whether some of a household's shopping is waiting where no loops can bring it from.
pub fn is_cut_off(cableway: Cableway, home: Place) -> Bool {
  cableway.waiting.any(
    each => each.parcel.home == home
      and each.parcel.cargo.is_shopping()
      and not meters_left(cableway.loops, each.parcel).has(each.place)
  )
}

// Returns the side of `rope` that a parcel at `place` should ride, or none if that's not its way.
// Shopping keeps to the shortest way. The rest takes any way down to a shop, wherever it's needed.
pub fn side_to_ride(loops: [Loop], rope: Loop, parcel: Parcel, place: Place) -> Side? {
  claim if result is some(side) {
    rope.start(side) == place
      and rope.rules.allow(parcel.cargo)
      and (side is :down or parcel.cargo.is_shopping())
  }

  side = try Side.all.first_where(each => rope.start(each) == place)
  if not may_ride(parcel, rope, side) { return none }
  meters = meters_left(loops, parcel)
  beyond = try meters.get(rope.end(side))
  if parcel.cargo.is_shopping() and meters.get(place) != beyond + rope.length { return none }
  side
}
