// All the loops on the hill, and where every parcel is. Only this module can move a parcel.
import ./butts { Butts, Improvement }
import ./cargo { Cargo, Load, Parcel }
import ./hill { Place }
import ./pulley { Basket, Length, Loop, Side, in_baskets }
import ./rules { Rules }

// A parcel that's on a landing or at a home.
pub data Waiting { parcel: Parcel, place: Place }

spec fn on_floors(waiting: [Waiting], parcel: Parcel) -> Int {
  waiting.count(each => each.parcel == parcel)
}

spec fn on_loops(loops: [Loop], parcel: Parcel) -> Int {
  loops.sum(each => in_baskets(each.baskets, parcel))
}

// A total that only the proofs keep. A bare `ProofOnly<Int>` has 64 bits, so they'd have to assume
// that it never overflows. A spec type's numbers have no limit.
spec data Meters { total: Int }

pub type Cableway {
  pub readonly loops: List<Loop> = [],
  pub readonly waiting: List<Waiting> = [],
  pub readonly butts: Butts = Butts.new(),
  pub readonly rope_owned: Size,

  // The rope that it began with. That much is never spent, so the player can always build again.
  pub readonly first_rope: Size,

  rope_earned: ProofOnly<Meters> = proof_only(Meters { total: 0 }),
  parcels_packed: Size = 0,
  pub readonly packed: ProofOnly<List<Parcel>> = proof_only([]),
  pub readonly handed_over: ProofOnly<List<Parcel>> = proof_only([]),
}
  // Every parcel that was ever packed is in exactly one place, unless it has been handed over.
  // It's still just as it was packed, and there are no others.
  claim every parcel: Parcel {
    on_floors(@waiting, parcel)
        + on_loops(@loops, parcel)
        + @handed_over.count(each => each == parcel)
      == if @packed.get(parcel.id) == parcel { 1 } else { 0 }
  }
  // A parcel's id is its position among those that were packed, so an older one has a lower id.
  claim @packed.size == @parcels_packed
  claim every id, parcel in @packed { parcel.id == id }
  // Each loop goes uphill, and takes as much rope as its ends are apart.
  claim every rope in @loops {
    rope.bottom.y < rope.top.y and rope.length == hill.distance(rope.bottom, rope.top)
  }
  // No more rope is strung than the village owns.
  claim @loops.sum(each => Int(each.length)) <= @rope_owned
  // The first rope and every meter that was earned is either still owned, or in a butt.
  claim @rope_owned + @butts.rope_spent() == @first_rope + @rope_earned.total
  // The village never owns less than it began with.
  claim @rope_owned >= @first_rope
  claim every method { @first_rope == old @first_rope }
  // No water leaves a frozen butt. The two methods that can thaw one leave its water alone.
  claim every method except [set_frost, improve_butt] { @butts.has_kept_ice(old @butts) }

pub fn Cableway.new(first_rope: Size) -> Cableway {
  Cableway { rope_owned: first_rope, first_rope }
}

pub fn Cableway.spare_rope(self) -> Int {
  claim result + @loops.sum(each => Int(each.length)) == @rope_owned

  @rope_owned - @loops.sum(each => Int(each.length))
}

pub fn Cableway.add_rope(edit self, meters: Size) {
  @rope_owned += meters
  @rope_earned = proof_only(Meters { total: @rope_earned.total + meters })
}

pub fn Cableway.fill_butt(edit self, place: Place, kilos: u16) { @butts.fill(place, kilos) }

pub fn Cableway.set_frost(edit self, has_frost: Bool) {
  claim every place: Place { @butts.kilos(place) == (old @butts).kilos(place) }

  @butts.has_frost = has_frost
}

// Spends spare rope on a butt, for good. Returns what it cost, or fails with a `PurchaseRefusal`.
pub fn Cableway.improve_butt(edit self, place: Place, improvement: Improvement) -> Size {
  spec spendable = min(old @spare_rope(), old @rope_owned - old @first_rope)
  claim succeeds == (old @butts).can_buy(place, improvement, spendable)
  claim if fails { identical(self, old self) }
  claim if succeeds {
    @butts.has_gained(old @butts, place, improvement)
      and @rope_owned == old @rope_owned - result
      and result == if improvement is :wrap { 15 } else { (old @butts).capacity(place) / 2 }
  }

  price = @butts.improve(place, improvement, min(@spare_rope(), @rope_owned - @first_rope))
  @rope_owned -= price
  price
}

pub type StringingRefusal = level | too_far | already_strung | short_of_rope(meters: Int)

spec fn is_between(rope: Loop, one: Place, other: Place) -> Bool {
  (rope.bottom == one and rope.top == other) or (rope.bottom == other and rope.top == one)
}

spec fn Cableway.can_string(self, from: Place, to: Place) -> Bool {
  meters = hill.distance(from, to)
  from.y != to.y
    and 1 <= meters <= 24
    and meters <= @spare_rope()
    and not @loops.any(each => is_between(each, from, to))
}

// Returns the loop that could be strung between two places, or fails with why none can.
pub fn Cableway.plan(self, from: Place, to: Place) -> Loop {
  claim succeeds == @can_string(from, to)

  if from.y == to.y { fail StringingRefusal.level }
  (bottom, top) = if from.y < to.y { (from, to) } else { (to, from) }
  length = Length.of(hill.distance(from, to)) else fail StringingRefusal.too_far
  if @loops.any(each => each.bottom == bottom and each.top == top) {
    fail StringingRefusal.already_strung
  }

  if length > @spare_rope() { fail StringingRefusal.short_of_rope(length - @spare_rope()) }
  Loop.new(bottom, top, length)
}

pub fn Cableway.string(edit self, from: Place, to: Place) {
  claim succeeds == (old self).can_string(from, to)
  claim @rope_owned == old @rope_owned
  claim if succeeds { @spare_rope() == old @spare_rope() - hill.distance(from, to) }
  claim if fails { identical(self, old self) }

  @loops.push(@plan(from, to))
}

pub fn Cableway.set_rules(edit self, line: Size, rules: Rules) { @loops[line].rules = rules }

// The parcels of these baskets, all at one place.
spec fn set_down_at(baskets: [Basket], place: Place) -> [Waiting] {
  basket = baskets.last() else return []
  earlier = set_down_at(baskets[..baskets.size - 1], place)
  :parcel(parcel) = basket.load else return earlier
  earlier + [Waiting { parcel, place }]
}

// The parcels of these baskets, at `top` if they climbed, and otherwise at `bottom`.
spec fn set_down_at_ends(baskets: [Basket], top: Place, bottom: Place) -> [Waiting] {
  basket = baskets.last() else return []
  earlier = set_down_at_ends(baskets[..baskets.size - 1], top, bottom)
  :parcel(parcel) = basket.load else return earlier
  earlier + [Waiting { parcel, place: if basket.side is :up { top } else { bottom } }]
}

spec fn water_in(baskets: [Basket]) -> Int {
  baskets.sum(basket => if basket.load is :water(kilos) { Int(kilos) } else { 0 })
}

// Empties these baskets at one place.
fn unload(edit waiting: List<Waiting>, edit butts: Butts, baskets: [Basket], place: Place) {
  claim waiting == old waiting + set_down_at(baskets, place)
  claim butts.has_kept_ice(old butts)
  claim every other: Place {
    butts.kilos(other)
      <= (old butts).kilos(other) + if other == place { water_in(baskets) } else { 0 }
  }

  claim every parcel: Parcel {
    on_floors(waiting, parcel) == on_floors(old waiting, parcel) + in_baskets(baskets, parcel)
  }

  for basket in baskets {
    match basket.load {
      :parcel(parcel) => waiting.push(Waiting { parcel, place })
      :water(kilos) => butts.fill(place, kilos)
    }
  }
}

// Empties each basket that has come off a loop at the end that it has reached. They go one by one,
// and not a side at a time, since their order decides whose jars are packed first.
fn unload_arrivals(edit waiting: List<Waiting>, edit butts: Butts, baskets: [Basket], rope: Loop) {
  claim waiting == old waiting + set_down_at_ends(baskets, rope.top, rope.bottom)
  claim butts.has_kept_ice(old butts)
  claim every place: Place {
    butts.kilos(place)
      <= (old butts).kilos(place)
        + if place == rope.top or place == rope.bottom { water_in(baskets) } else { 0 }
  }

  claim every parcel: Parcel {
    on_floors(waiting, parcel) == on_floors(old waiting, parcel) + in_baskets(baskets, parcel)
  }

  for basket in baskets {
    unload(edit waiting, edit butts, [basket], rope.end(basket.side))
  }
}

// Takes a loop down. Its baskets are lowered to its bottom end, so nothing gets a free lift.
pub fn Cableway.take_down(edit self, line: Size) {
  require line < @loops.size
  spec gone = (old @loops)[line]
  claim @spare_rope() == old @spare_rope() + gone.length and @rope_owned == old @rope_owned
  claim @waiting == old @waiting + set_down_at(gone.baskets, gone.bottom)

  rope = @loops.remove(line)
  unload(edit @waiting, edit @butts, rope.baskets, rope.bottom)
}

// Empties a loop's baskets, and leaves it strung. Each goes back to the end where it clipped on,
// except that one which is partway down is lowered to the bottom, so nothing gets a free lift.
pub fn Cableway.clear(edit self, line: Size) {
  require line < @loops.size
  spec before = (old @loops)[line]

  // The loop keeps its rope, its rules and its turn, and no other is touched.
  claim identical(@loops, (old @loops).with_item_at(line, @loops[line]))
  claim @loops[line].baskets.is_empty() and @loops[line].is_strung_as(before)
  claim @rope_owned == old @rope_owned and @spare_rope() == old @spare_rope()

  // No parcel is handed over or packed anew, so each is still on its way, and is just as old.
  claim @packed == old @packed and @handed_over == old @handed_over

  // Only what hung at the very top is set down there, and all the rest is at the bottom.
  spec highest = before.baskets.filter(basket => basket.height == before.length)
  spec lower = before.baskets.filter(basket => basket.height != before.length)
  claim @waiting
    == old @waiting + set_down_at(highest, before.top) + set_down_at(lower, before.bottom)

  // No water is lifted: only the butt at the bottom can gain any that had left the top.
  claim every place: Place {
    if place != before.bottom {
      @butts.kilos(place)
        <= (old @butts).kilos(place) + if place == before.top { water_in(highest) } else { 0 }
    }
  }

  baskets = @loops[line].unclip_all()
  rope = @loops[line]
  at_top = baskets.filter(basket => basket.height == rope.length)
  below = baskets.filter(basket => basket.height != rope.length)
  prove at_top == highest and below == lower
  prove every parcel: Parcel {
    in_baskets(at_top, parcel) + in_baskets(below, parcel) == in_baskets(baskets, parcel)
  }

  unload(edit @waiting, edit @butts, at_top, rope.top)
  unload(edit @waiting, edit @butts, below, rope.bottom)
}

// Makes a new parcel, which waits at its shop or at its home.
pub fn Cableway.pack(edit self, cargo: Cargo, home: Place, now: Int) {
  require cargo is not :water
  spec made = Parcel { id: old @parcels_packed, cargo, home, packed_at: now }
  claim @packed == old @packed + [made]
  claim @waiting == old @waiting + [Waiting { parcel: made, place: made.origin() }]

  parcel = Parcel { id: @parcels_packed, cargo, home, packed_at: now }
  @waiting.push(Waiting { parcel, place: parcel.origin() })
  @parcels_packed += 1
  @packed = proof_only(@packed + [parcel])
}

// Puts a parcel that's waiting at one end of a loop in a basket, bound for the other end.
pub fn Cableway.clip_parcel(edit self, line: Size, side: Side, waiting: Waiting) {
  require line < @loops.size and waiting.place == @loops[line].start(side)
  proved require line < @loops.size and @loops[line].permits(:parcel(waiting.parcel), side)
  spec rope = (old @loops)[line]
  claim @loops[line].baskets
    == rope.baskets + [
      Basket {
        load: :parcel(waiting.parcel),
        side,
        height: if side is :up { 0 } else { rope.length },
      },
    ]

  at = @waiting.find(waiting) else panic("only a parcel that's waiting can clip on")
  _ = @waiting.remove(at)
  @loops[line].clip_on(:parcel(waiting.parcel), side)
}

// Pours water from the butt at the top of a loop into a descending basket.
pub fn Cableway.clip_water(edit self, line: Size, kilos: u16) {
  require line < @loops.size
  proved require line < @loops.size and @loops[line].permits(:water(kilos), :down)
  proved require line < @loops.size and not @butts.is_frozen(@loops[line].top)

  @butts.draw(@loops[line].top, kilos)
  @loops[line].clip_on(:water(kilos), :down)
}

// A loop after a minute, and the baskets that came off it. `Loop.turn` edits its loop, so the
// claims below need this to speak of both as values.
spec fn turned(rope: Loop) -> (Loop, List<Basket>) {
  var after = copy rope
  arrived = after.turn()
  (after, arrived)
}

// Lets a minute pass on one loop, and unloads the baskets that reach an end.
pub fn Cableway.turn(edit self, line: Size) {
  require line < @loops.size
  spec rope = (old @loops)[line]

  // That loop turns once, and no other does.
  claim identical(@loops, (old @loops).with_item_at(line, turned(rope).0))

  // What climbed is set down at its top, and what descended at its bottom.
  claim @waiting == old @waiting + set_down_at_ends(turned(rope).1, rope.top, rope.bottom)

  arrived = @loops[line].turn()
  unload_arrivals(edit @waiting, edit @butts, arrived, @loops[line])
}

fn Waiting.has_arrived(self) -> Bool { @parcel.is_meant_for(@place) }

// Removes and returns the parcels that have reached the place that they were meant for.
pub fn Cableway.hand_over(edit self) -> List<Parcel> {
  claim result
    == (old @waiting).filter(each => each.parcel.is_meant_for(each.place)).map(each => each.parcel)
  claim @waiting == (old @waiting).filter(each => not each.parcel.is_meant_for(each.place))
  claim @handed_over == old @handed_over + result

  arrived = @waiting.filter(each => each.has_arrived()).map(each => each.parcel)
  @waiting.retain(each => not each.has_arrived())

  // What left the floors is just what's handed over.
  prove every parcel: Parcel {
    on_floors(@waiting, parcel) + arrived.count(each => each == parcel)
      == on_floors(old @waiting, parcel)
  }

  @handed_over = proof_only(@handed_over + arrived)
  arrived
}

// Every parcel that's on its way, whether it's waiting or in a basket.
pub fn Cableway.parcels(self) -> List<Parcel> {
  riding = @loops.flat_map(each => each.baskets.filter_map(basket => basket.load.parcel_inside()))
  @waiting.map(each => each.parcel) + riding
}

pub fn Cableway.loads_waiting_at(self, place: Place) -> List<Load> {
  @waiting.filter(each => each.place == place).map(each => Load.parcel(each.parcel))
}
