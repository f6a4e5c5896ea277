// One loop of rope around two pulleys, and the weights that move it.
import ./cargo { Cargo, Load, Parcel }
import ./hill { Place }
import ./rules { Rules }

pub const max_length = 24

pub type Side = up | down
pub type Length = Int where 1 <= it <= max_length

// `height` is how far along the rope it hangs from the bottom pulley, in meters.
pub data Basket { load: Load, side: Side, height: Int }

pub type Loop {
  pub readonly bottom: Place,
  pub readonly top: Place,
  pub readonly length: Length,
  pub readonly baskets: List<Basket> = [],
  pub readonly is_running: Bool = false,
  pub rules: Rules = Rules.new(),
}
  // Every basket is on the rope, and has some way still to go.
  claim every basket in @baskets {
    if basket.side is :up { 0 <= basket.height < @length } else { 0 < basket.height <= @length }
  }

pub fn Loop.new(bottom: Place, top: Place, length: Length) -> Loop { Loop { bottom, top, length } }

pub fn Loop.title(self) -> Text { "{@bottom.title}-{@top.title}" }

// The place where baskets clip on to this side.
pub fn Loop.start(self, side: Side) -> Place {
  if side is :up { @bottom } else { @top }
}

// The place where baskets come off this side.
pub fn Loop.end(self, side: Side) -> Place {
  if side is :up { @top } else { @bottom }
}

// One kilo for every eight meters or part of that.
pub fn Loop.friction(self) -> Int {
  claim 8 * (result - 1) < @length <= 8 * result

  (@length + 7) / 8
}

// The friction that it feels now, which is halved while it runs.
pub fn Loop.drag(self) -> Int {
  if @is_running { @friction() / 2 } else { @friction() }
}

pub fn Loop.weight(self, side: Side) -> Int {
  @baskets.sum(basket => if basket.side == side { Int(basket.load.kilos()) } else { 0 })
}

// What the descending side has to outweigh.
pub spec fn Loop.kilos_to_beat(self) -> Int {
  kilos_going(@baskets, :up) + if @is_running { @friction() / 2 } else { @friction() }
}

// The kilos that the descending side needs before the loop moves. At 0 or less, it has enough.
pub fn Loop.shortfall_now(self) -> Int {
  claim result == @kilos_to_beat() + 1 - kilos_going(@baskets, :down)

  @weight(:up) + @drag() + 1 - @weight(:down)
}

// The kilos on one side that are still on the rope after it has run this many meters.
spec fn Loop.kilos_left(self, side: Side, meters: Int) -> Int {
  @baskets.sum(basket => {
    meters_to_go = if basket.side is :up { @length - basket.height } else { basket.height }
    if basket.side == side and meters_to_go > meters { Int(basket.load.kilos()) } else { 0 }
  })
}

// What `shortfall_after` has to return. It's worked out separately, so that no slip changes both.
pub spec fn Loop.spec_shortfall_after(self, meters: Int) -> Int {
  friction = if @is_running or meters > 0 { @friction() / 2 } else { @friction() }
  @kilos_left(:up, meters) + friction + 1 - @kilos_left(:down, meters)
}

// Whether the weight that's aboard will carry a basket that sets off now to the other end.
pub spec fn Loop.lasts_a_trip(self) -> Bool {
  every meters in 0..@length { @spec_shortfall_after(meters) <= 0 }
}

// What the shortfall will be once the loop has run this many meters, if nothing more clips on.
pub fn Loop.shortfall_after(self, meters: Size) -> Int {
  claim result == @spec_shortfall_after(meters)
  claim if meters == 0 { result == @shortfall_now() }

  drag = if meters == 0 { @drag() } else { @friction() / 2 }
  drag + 1 + @baskets.sum(basket => match basket.side {
    :up => if basket.height + meters < @length { Int(basket.load.kilos()) } else { 0 }
    :down => if basket.height - meters > 0 { -Int(basket.load.kilos()) } else { 0 }
  })
}

// How far the loop will have run when it lacks most, before a basket that sets off now arrives.
pub fn Loop.hardest_point(self) -> Size {
  claim result < @length
  claim every meters in 0..@length {
    @spec_shortfall_after(meters) <= @spec_shortfall_after(result)
  }

  var hardest: Size = 0
  for meters in 1..@length {
    if @shortfall_after(meters) > @shortfall_after(hardest) { hardest = meters }
  }

  hardest
}

pub fn Loop.has_parcel(self) -> Bool { @baskets.any(basket => basket.load is :parcel(_)) }

pub spec fn Loop.carries(self, cargo: Cargo) -> Bool {
  @baskets.any(basket => basket.load.cargo() == cargo)
}

// Whether the loop can't move without more weight, and this isn't more water than it lacks.
spec fn Loop.needs(self, load: Load, side: Side) -> Bool {
  down = kilos_going(@baskets, :down)
  poured = if load is :water(kilos) { Int(kilos) } else { 1 }
  side is :down and down <= @kilos_to_beat() and down + poured <= @kilos_to_beat() + 1
}

// Whether this basket is still at the end where it clipped on.
spec fn Loop.is_setting_off(self, basket: Basket) -> Bool {
  basket.height == if basket.side is :up { 0 } else { @length }
}

pub spec fn Loop.sends_off(self, cargo: Cargo) -> Bool {
  @baskets.any(basket => basket.load.cargo() == cargo and @is_setting_off(basket))
}

// Whether some shopping is setting off under "if it lifts".
pub spec fn Loop.makes_promise(self) -> Bool {
  Cargo.all.any(cargo => @rules.on(cargo) is :if_it_lifts and @sends_off(cargo))
}

// Whether shopping is setting off under "if it lifts", the loop would stop before that arrives,
// and this isn't more water than it would lack.
spec fn Loop.will_need(self, load: Load, side: Side) -> Bool {
  poured = if load is :water(kilos) { Int(kilos) } else { 1 }
  side is :down and @makes_promise() and any meters in 0..@length {
    0 < @spec_shortfall_after(meters) and poured <= @spec_shortfall_after(meters)
  }
}

// Whether the player's rule lets this load clip on now. For "if it lifts", that also depends on
// the weight that's waiting at the top, so `loading.load` has a claim of its own.
pub spec fn Loop.permits(self, load: Load, side: Side) -> Bool {
  match @rules.on(load.cargo()) {
    :always => true
    :if_it_lifts => load.cargo().is_shopping()
    :for_shopping => (@needs(load, side)
        and (@carries(:bread) or @carries(:milk) or @carries(:potatoes)))
      or @will_need(load, side)
    :for_bread =>
      (@needs(load, side) and @carries(:bread)) or (@will_need(load, side) and @sends_off(:bread))
    :barred => false
  }
}

// This is the only way onto a loop, so no basket clips on against the rules.
pub fn Loop.clip_on(edit self, load: Load, side: Side) {
  require @rules.allow(load.cargo())
  proved require @permits(load, side)

  // It starts from its own end of the rope, and moves nothing that's already there.
  claim @baskets
    == old @baskets + [Basket { load, side, height: if side is :up { 0 } else { @length } }]
  claim @is_running == old @is_running
  claim @shortfall_now()
    == old @shortfall_now() + if side is :up { Int(load.kilos()) } else { -Int(load.kilos()) }
  claim every meters in 0..@length {
    @spec_shortfall_after(meters)
      == (old self).spec_shortfall_after(meters)
        + if side is :up { Int(load.kilos()) } else { -Int(load.kilos()) }
  }

  @baskets.push(Basket { load, side, height: if side is :up { 0 } else { @length } })
}

// Takes every basket off the rope, and returns them.
pub fn Loop.unclip_all(edit self) -> List<Basket> { replace(edit @baskets, []) }

// Whether this is the same rope as `before`, between the same places and with the same rules.
pub spec fn Loop.is_strung_as(self, before: Loop) -> Bool {
  @bottom == before.bottom
    and @top == before.top
    and @length == before.length
    and identical(@rules, before.rules)
}

pub spec fn kilos_going(baskets: [Basket], side: Side) -> Int {
  baskets.sum(basket => if basket.side == side { Int(basket.load.kilos()) } else { 0 })
}

// The number of baskets that hold this very parcel, with the same cargo, home and age.
pub spec fn in_baskets(baskets: [Basket], parcel: Parcel) -> Int {
  baskets.count(basket => basket.load is :parcel(inside) and inside == parcel)
}

spec fn is_one_meter_on(before: Basket, after: Basket) -> Bool {
  after.load == before.load
    and after.side == before.side
    and after.height - before.height == if before.side is :up { 1 } else { -1 }
}

// Every basket of `baskets` after the rope has moved a meter.
fn hauled(baskets: [Basket]) -> List<Basket> {
  claim result.size == baskets.size
  claim every at in 0..baskets.size { is_one_meter_on(baskets[at], result[at]) }
  claim every parcel: Parcel { in_baskets(result, parcel) == in_baskets(baskets, parcel) }

  baskets.map(basket => Basket {
    ..basket,
    height: basket.height + if basket.side is :up { 1 } else { -1 },
  })
}

fn has_arrived(basket: Basket, length: Length) -> Bool {
  basket.height == if basket.side is :up { length } else { 0 }
}

// Lets a minute pass, in which the loop moves a meter if it can. Returns the baskets that came off.
pub fn Loop.turn(edit self) -> List<Basket> {
  spec up = kilos_going(old @baskets, :up)
  spec down = kilos_going(old @baskets, :down)

  // A resting loop starts when, and only when, one side beats the other plus friction.
  claim if not old @is_running { @is_running == (down > up + @friction()) }
  claim if old @is_running { @is_running == (down > up + @friction() / 2) }

  // Nothing is lifted for free.
  claim if @baskets != old @baskets or not result.is_empty() { down > up }

  // All the baskets move together, or none does.
  claim if @is_running {
    @baskets == hauled(old @baskets).filter(basket => not has_arrived(basket, @length))
      and result == hauled(old @baskets).filter(basket => has_arrived(basket, @length))
  } else {
    @baskets == old @baskets and result.is_empty()
  }

  // What the loop was going to lack a meter further on is just what it lacks once it's there.
  claim every meters: Size {
    if @is_running {
      @spec_shortfall_after(meters) == (old self).spec_shortfall_after(meters + 1)
    }
  }

  // A basket only comes off at the far end.
  claim every basket in result {
    basket.height == if basket.side is :up { @length } else { 0 }
  }

  // A parcel either stays on the loop or comes off it.
  claim every parcel: Parcel {
    in_baskets(@baskets, parcel) + in_baskets(result, parcel) == in_baskets(old @baskets, parcel)
  }

  @is_running = @shortfall_now() <= 0
  if not @is_running { return [] }

  moved = hauled(@baskets)
  length = @length
  @baskets = moved.filter(basket => not has_arrived(basket, length))
  moved.filter(basket => has_arrived(basket, length))
}
