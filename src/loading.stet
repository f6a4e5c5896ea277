// Decides what clips on to a loop, by the player's rules.
import ./cableway { Cableway, Waiting }
import ./cargo { Cargo }
import ./pulley { Loop, Side }
import ./routes
import ./rules { may_help }

data Rider { waiting: Waiting, side: Side }

fn Rider.cargo(self) -> Cargo { @waiting.parcel.cargo }

fn kilos_of(queue: [Rider]) -> Int { queue.sum(rider => Int(rider.cargo().kilos)) }

// The parcels that are waiting for this loop. Bread comes first, and then the oldest.
fn riders(cableway: Cableway, rope: Loop) -> List<Rider> {
  claim every rider in result { rope.rules.allow(rider.cargo()) }

  found = cableway.waiting.filter_map(waiting => Rider {
    waiting,
    side: try routes.side_to_ride(cableway.loops, rope, waiting.parcel, waiting.place),
  })

  found.sorted_by(rider => (rider.cargo() is not :bread, rider.waiting.parcel.id))
}

// The laundry and jars at the top of a loop that may go down to move this shopping.
fn counterweights(cableway: Cableway, rope: Loop, shopping: Cargo) -> List<Rider> {
  claim every rider in result { may_help(rope.rules.on(rider.cargo()), shopping) }

  riders(cableway, rope).filter(
    rider => not rider.cargo().is_shopping() and may_help(rope.rules.on(rider.cargo()), shopping)
  )
}

fn spare_water(cableway: Cableway, rope: Loop, shopping: Cargo) -> u16 {
  if may_help(rope.rules.on(:water), shopping) { cableway.butts.kilos_to_pour(rope.top) } else { 0 }
}

// The kilos of laundry, jars and water at the top of a loop that may go down to move this shopping.
pub fn spare_kilos(cableway: Cableway, rope: Loop, shopping: Cargo) -> Int {
  // No loop counts on frozen water.
  claim if cableway.butts.is_frozen(rope.top) {
    result == kilos_of(counterweights(cableway, rope, shopping))
  }

  kilos_of(counterweights(cableway, rope, shopping)) + spare_water(cableway, rope, shopping)
}

// The most urgent shopping that's on a loop.
pub fn shopping_aboard(rope: Loop) -> Cargo? {
  claim if result is some(cargo) { cargo.is_shopping() and rope.carries(cargo) }

  Cargo.all.first_where(
    cargo => cargo.is_shopping() and rope.baskets.any(basket => basket.load.cargo() == cargo)
  )
}

// A loaf that's already under way doesn't count, or groceries could spend what's kept for bread.
fn is_loaf_setting_off(rope: Loop) -> Bool {
  claim result == rope.sends_off(:bread)

  rope.baskets.any(
    basket => basket.load.cargo() is :bread and (basket.height == 0 or basket.height == rope.length)
  )
}

// The weight on the descending side that hasn't left the top yet, and so will last a whole climb.
spec fn kilos_at_top(rope: Loop) -> Int {
  rope.baskets.sum(basket => if basket.side is :down and basket.height >= rope.length {
    Int(basket.load.kilos())
  } else {
    0
  })
}

// The kilos that wait at the top and may go down if this shopping clips on. That takes in all the
// shopping that's going down, which may share the weight that's kept for a loaf setting off with
// it.
fn kilos_waiting(cableway: Cableway, rope: Loop, shopping: Cargo, side: Side) -> Int {
  descending =
    riders(cableway, rope).filter(rider => rider.cargo().is_shopping() and rider.side is :down)
  goes_with_bread = side is :down and is_loaf_setting_off(rope)
  kilos_of(descending)
    + spare_kilos(cableway, rope, if goes_with_bread { :bread } else { shopping })
}

// Whether the weight at hand beats all that's climbing, with this shopping aboard too.
spec fn would_lift(cableway: Cableway, rope: Loop, shopping: Cargo, side: Side) -> Bool {
  kilos_at_top(rope) + kilos_waiting(cableway, rope, shopping, side)
    > rope.kilos_to_beat() + if side is :up { Int(shopping.kilos) } else { 0 }
}

spec fn waited_if_it_must(cableway: Cableway, line: Size, side: Side, cargo: Cargo) -> Bool {
  rope = cableway.loops.get(line) else return false
  rope.rules.on(cargo) is not :if_it_lifts or would_lift(cableway, rope, cargo, side)
}

// The kilos that would be lacking to take this waiting shopping all the way, even with all the
// weight at hand. Counterweights that have already set off don't count, since they'll come off
// first and could leave it hanging.
fn shortfall_to_lift(cableway: Cableway, rope: Loop, shopping: Rider) -> Int {
  claim (result <= 0) == would_lift(cableway, rope, shopping.cargo(), shopping.side)

  under_way = rope.baskets.filter(basket => basket.side is :down and basket.height < rope.length)
  needed = rope.shortfall_now()
    + under_way.sum(basket => Int(basket.load.kilos()))
    + if shopping.side is :up { Int(shopping.cargo().kilos) } else { 0 }
  needed - kilos_waiting(cableway, rope, shopping.cargo(), shopping.side)
}

// The same for the waiting shopping that lacks least. It's none if no shopping waits for this loop.
pub fn least_shortfall_to_lift(cableway: Cableway, rope: Loop) -> Int? {
  queue = riders(cableway, rope).filter(rider => rider.cargo().is_shopping())
  queue.map(rider => shortfall_to_lift(cableway, rope, rider)).min()
}

spec fn is_promised(rope: Loop, shopping: Cargo) -> Bool {
  rope.rules.on(shopping) is :if_it_lifts and rope.sends_off(shopping)
}

// Whether this shopping may have the weight that the loop will lack after `meters`.
spec fn may_call_for(rope: Loop, shopping: Cargo, meters: Size) -> Bool {
  (meters == 0 and shopping.is_shopping() and rope.carries(shopping))
    or (meters < rope.length and rope.makes_promise() and rope.sends_off(shopping))
}

// Whether a loop still has its place, its length, its rules and whatever was setting off on it.
spec fn is_same_loop(before: Cableway, after: Cableway, line: Size) -> Bool {
  rope = before.loops.get(line) else return false
  after.loops.size == before.loops.size
    and after.loops[line].length == rope.length
    and identical(after.loops[line].rules, rope.rules)
    and every cargo: Cargo {
      if rope.sends_off(cargo) { after.loops[line].sends_off(cargo) }
    }
}

// Whether every loop that had a parcel on it still has one.
pub spec fn keeps_parcels(before: Cableway, after: Cableway) -> Bool {
  after.loops.size == before.loops.size and every line, rope in before.loops {
    if rope.has_parcel() { after.loops[line].has_parcel() }
  }
}

// Clips on just enough of the weight that may help this shopping for the loop to move on once it
// has run `meters`, or nothing if there isn't enough. Laundry and jars go before water, since they
// have to go down anyway. Returns whether it added any.
fn add_weight(edit cableway: Cableway, line: Size, shopping: Cargo, meters: Size) -> Bool {
  require line < cableway.loops.size
  proved require line < cableway.loops.size and may_call_for(cableway.loops[line], shopping, meters)
  claim is_same_loop(old cableway, cableway, line)
  claim cableway.butts.has_kept_ice(old cableway.butts)
  claim keeps_parcels(old cableway, cableway)
  claim result or identical(cableway, old cableway)

  // The weight lasts a whole trip, so it helps as much at every point of the way.
  spec before = (old cableway).loops[line]
  claim every point in 0..before.length {
    cableway.loops[line].spec_shortfall_after(point) - before.spec_shortfall_after(point)
      == cableway.loops[line].spec_shortfall_after(meters) - before.spec_shortfall_after(meters)
  }

  // No weight is spent unless it's enough.
  claim if before.spec_shortfall_after(meters) <= spare_kilos(old cableway, before, shopping) {
    cableway.loops[line].spec_shortfall_after(meters) <= 0
  } else {
    identical(cableway, old cableway)
  }

  rope = copy cableway.loops[line]
  if not 0 < rope.shortfall_after(meters) <= spare_kilos(cableway, rope, shopping) { return false }

  weights = counterweights(cableway, rope, shopping)
  for at, rider in weights {
    invariant is_same_loop(old cableway, cableway, line)
    invariant may_call_for(cableway.loops[line], shopping, meters)
    invariant cableway.loops[line].spec_shortfall_after(meters) > 0
    invariant every point in 0..rope.length {
      cableway.loops[line].spec_shortfall_after(point)
        == rope.spec_shortfall_after(point) - kilos_of(weights[..at])
    }

    cableway.clip_parcel(line, :down, rider.waiting)
    if cableway.loops[line].shortfall_after(meters) <= 0 { return true }
  }

  prove may_help(rope.rules.on(:water), shopping)
  cableway.clip_water(line, u16(cableway.loops[line].shortfall_after(meters)))
  true
}

// Adds the weight that the shopping aboard needs to move now. Returns whether it added any.
fn balance(edit cableway: Cableway, line: Size) -> Bool {
  require line < cableway.loops.size
  claim is_same_loop(old cableway, cableway, line)
  claim cableway.butts.has_kept_ice(old cableway.butts)
  claim keeps_parcels(old cableway, cableway)

  // No weight is spent unless the loop then moves.
  claim identical(cableway, old cableway) or cableway.loops[line].shortfall_now() <= 0

  shopping = shopping_aboard(cableway.loops[line]) else return false
  add_weight(edit cableway, line, shopping, 0)
}

// Adds the weight that this shopping, which has just clipped on under "if it lifts", will need on
// its way. If that were left at the top, another loop could take it. Returns whether it added any.
fn keep_promise(edit cableway: Cableway, line: Size, shopping: Cargo) -> Bool {
  require line < cableway.loops.size
  proved require line < cableway.loops.size and is_promised(cableway.loops[line], shopping)
  claim is_same_loop(old cableway, cableway, line)
  claim cableway.butts.has_kept_ice(old cableway.butts)
  claim keeps_parcels(old cableway, cableway)

  // It adds nothing or enough for the whole trip, and it's enough whenever that much is at hand.
  spec before = (old cableway).loops[line]
  claim cableway.loops[line].lasts_a_trip() or identical(cableway, old cableway)
  claim cableway.loops[line].lasts_a_trip() or any meters in 0..before.length {
    before.spec_shortfall_after(meters)
      > spare_kilos(old cableway, before, if before.sends_off(:bread) { :bread } else { shopping })
  }

  most_urgent: Cargo = if is_loaf_setting_off(cableway.loops[line]) { :bread } else { shopping }
  add_weight(edit cableway, line, most_urgent, cableway.loops[line].hardest_point())
}

// The first shopping in the queue whose rule lets it clip on now.
fn next_shopping(cableway: Cableway, rope: Loop) -> Rider? {
  riders(cableway, rope).first_where(
    rider => rider.cargo().is_shopping()
      and (rope.rules.on(rider.cargo()) is :always or shortfall_to_lift(cableway, rope, rider) <= 0)
  )
}

// Each pass takes the first step that it can: clipping on shopping, adding weight to move now, or
// adding weight for the whole trip. So weight is only added once it can suit the whole load. Once
// some that was kept for bread is aboard, more shopping may count on it and follow.
fn load_shopping(edit cableway: Cableway, line: Size) {
  require line < cableway.loops.size
  claim cableway.butts.has_kept_ice(old cableway.butts)
  claim keeps_parcels(old cableway, cableway)

  var promised: Cargo? = none
  loop {
    invariant if promised is some(shopping) { is_promised(cableway.loops[line], shopping) }

    if next_shopping(cableway, cableway.loops[line]) is some(rider) {
      spec before = cableway
      cableway.clip_parcel(line, rider.side, rider.waiting)
      prove is_same_loop(before, cableway, line)
      if cableway.loops[line].rules.on(rider.cargo()) is :if_it_lifts { promised = rider.cargo() }
      continue
    }

    if balance(edit cableway, line) { continue }
    if promised is some(shopping) and keep_promise(edit cableway, line, shopping) { continue }
    return
  }
}

// Clips on whatever may ride this loop now.
pub fn load(edit cableway: Cableway, line: Size) {
  // Shopping under "if it lifts" doesn't count on any weight that's already on its way down.
  claim before Cableway.clip_parcel(state, chosen, side, waiting) {
    waited_if_it_must(state, chosen, side, waiting.parcel.cargo)
  }

  claim cableway.butts.has_kept_ice(old cableway.butts)
  claim keeps_parcels(old cableway, cableway)

  rope = copy cableway.loops[line]
  for rider in riders(cableway, rope) {
    invariant keeps_parcels(old cableway, cableway)

    if not rider.cargo().is_shopping() and rope.rules.on(rider.cargo()) is :always {
      cableway.clip_parcel(line, rider.side, rider.waiting)
    }
  }

  water = cableway.butts.kilos_to_pour(rope.top)
  if water > 0 and rope.rules.on(:water) is :always { cableway.clip_water(line, water) }
  load_shopping(edit cableway, line)
}
