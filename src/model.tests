// A slow, plain version of routes, loading, stalls and clearing, written from NOTES.md and
// README.md. It shares no code with those modules, and mustn't, or one slip would change both.
import ./cableway { Cableway, Waiting }
import ./cargo { Cargo, Load, Parcel }
import ./hill { Place }
import ./pulley { Basket, Loop, Side }

fn is_shopping(cargo: Cargo) -> Bool { cargo is :bread | :milk | :potatoes }

// The side and the far end of this loop, if the parcel may ride it from here.
fn ride(rope: Loop, parcel: Parcel, place: Place) -> (Side, Place)? {
  if rope.rules.on(parcel.cargo) is :barred { return none }
  if place == rope.top { return (Side.down, rope.bottom) }
  if place == rope.bottom and is_shopping(parcel.cargo) { (Side.up, rope.top) } else { none }
}

// The length of the shortest way that avoids `passed`, found by trying them all.
fn shortest_way(loops: [Loop], parcel: Parcel, place: Place, passed: [Place]) -> Int? {
  is_there = if is_shopping(parcel.cargo) {
    place == parcel.home
  } else {
    place is :bakery | :grocer
  }

  if is_there { return 0 }
  if passed.has(place) { return none }

  loops
    .filter_map(rope => {
      (_, next) = try ride(rope, parcel, place)
      rest = try shortest_way(loops, parcel, next, passed + [place])
      rest + rope.length
    })
    .min()
}

pub fn has_no_way(cableway: Cableway, waiting: Waiting) -> Bool {
  shortest_way(cableway.loops, waiting.parcel, waiting.place, []) is none
}

// The basket that a parcel would be in, if this loop is on its way.
fn basket_for(loops: [Loop], rope: Loop, waiting: Waiting) -> Basket? {
  parcel = waiting.parcel
  (side, next) = try ride(rope, parcel, waiting.place)
  rest = try shortest_way(loops, parcel, next, [])
  if is_shopping(parcel.cargo)
      and shortest_way(loops, parcel, waiting.place, []) != rest + rope.length {
    return none
  }

  Basket { load: :parcel(parcel), side, height: if side is :up { 0 } else { rope.length } }
}

// One loop, with the parcels that wait for it in the order of their turns, and the water above it.
type Line { rope: Loop, is_running: Bool, baskets: List<Basket>, queue: List<Basket>, water: Int }

fn Line.new(cableway: Cableway, line: Size) -> Line {
  rope = cableway.loops[line]
  near = cableway.waiting.filter(each => each.place == rope.top or each.place == rope.bottom)
  oldest_first = near.sorted_by(each => (each.parcel.packed_at, each.parcel.id))
  queue = oldest_first.filter_map(each => basket_for(cableway.loops, rope, each))
  is_frozen = cableway.butts.has_frost and not cableway.butts.is_wrapped(rope.top)
  Line {
    rope,
    is_running: rope.is_running,
    baskets: rope.baskets,
    queue: queue.filter(each => each.load.cargo() is :bread)
      + queue.filter(each => each.load.cargo() is not :bread),
    water: if is_frozen { 0 } else { cableway.butts.kilos(rope.top) },
  }
}

// The kilos that these baskets lack to move the loop.
fn Line.lacking(self, baskets: [Basket]) -> Int {
  friction = @rope.length.ceil_div(8) / if @is_running { 2 } else { 1 }
  1 + friction + baskets.sum(each => Int(each.load.kilos()) * if each.side is :up { 1 } else { -1 })
}

fn Line.may_move(self, weight: Cargo, shopping: [Basket]) -> Bool {
  match @rope.rules.on(weight) {
    :always | :for_shopping =>
      not is_shopping(weight) and shopping.any(each => is_shopping(each.load.cargo()))
    :for_bread => shopping.any(each => each.load.cargo() is :bread)
    :if_it_lifts | :barred => false
  }
}

// The kilos at the top that may go down to move the shopping in these baskets.
fn Line.at_hand(self, shopping: [Basket]) -> Int {
  parcels = @queue.filter(each => @may_move(each.load.cargo(), shopping))
  parcels.sum(each => Int(each.load.kilos())) + if @may_move(:water, shopping) { @water } else { 0 }
}

fn Line.lacking_all_the_way(self, shopping: Basket) -> Int {
  lasting = @baskets.filter(each => each.side is :up or each.height == @rope.length)
  downhill = @queue.filter(each => each.side is :down and is_shopping(each.load.cargo()))
  if shopping.side is :up {
    return @lacking(lasting + downhill + [shopping]) - @at_hand([shopping])
  }

  setting_off = lasting.filter(each => each.side is :down or each.height == 0)
  @lacking(lasting + downhill) - @at_hand(setting_off + [shopping])
}

fn Line.ready_shopping(self) -> List<Basket> {
  @queue
    .filter(each => is_shopping(each.load.cargo()))
    .filter(each => @rope.rules.on(each.load.cargo()) is :always or @lacking_all_the_way(each) <= 0)
}

fn Line.clip_on(edit self, basket: Basket) {
  @queue.retain(each => each != basket)
  @baskets.push(basket)
}

fn Line.pour(edit self, kilos: Int) {
  if kilos <= 0 { return }
  @water -= kilos
  @baskets.push(Basket { load: :water(u16(kilos)), side: :down, height: @rope.length })
}

fn Line.add_weight(edit self) {
  if @lacking(@baskets) > @at_hand(@baskets) { return }
  for basket in copy @queue {
    if @lacking(@baskets) > 0 and @may_move(basket.load.cargo(), @baskets) { @clip_on(basket) }
  }

  @pour(@lacking(@baskets))
}

// The most kilos that the loop would lack in any minute of a whole trip, if it were hauled along.
fn Line.lacking_on_the_way(self) -> Int {
  var later = copy self, most = @lacking(@baskets)
  for _ in 1..@rope.length {
    for edit basket in later.baskets {
      basket.height += if basket.side is :up { 1 } else { -1 }
    }

    later.baskets.retain(each => 0 < each.height < @rope.length)
    later.is_running = true
    most = max(most, later.lacking(later.baskets))
  }

  most
}

fn Line.add_weight_early(edit self) {
  setting_off = @baskets.filter(each => each.height == 0 or each.height == @rope.length)
  if @lacking_on_the_way() > @at_hand(setting_off) { return }
  for basket in copy @queue {
    if @lacking_on_the_way() > 0 and @may_move(basket.load.cargo(), setting_off) {
      @clip_on(basket)
    }
  }

  @pour(@lacking_on_the_way())
}

// The baskets that a loop should have once it has been loaded.
pub fn baskets_after_loading(cableway: Cableway, line: Size) -> List<Basket> {
  var plain = Line.new(cableway, line)
  rules = cableway.loops[line].rules
  for basket in plain.queue.filter(each => not is_shopping(each.load.cargo())) {
    if rules.on(basket.load.cargo()) is :always { plain.clip_on(basket) }
  }

  if rules.on(:water) is :always { plain.pour(plain.water) }
  loop {
    while plain.ready_shopping().first() is some(basket) { plain.clip_on(basket) }
    plain.add_weight()
    added = plain.baskets[plain.rope.baskets.size..]
    if added.any(each => rules.on(each.load.cargo()) is :if_it_lifts)
        and plain.ready_shopping().is_empty() {
      plain.add_weight_early()
    }

    if plain.ready_shopping().is_empty() { return plain.baskets }
  }
}

// The kilos that a loop which has been loaded is short by, or none if it isn't stalled.
pub fn kilos_short(cableway: Cableway, line: Size) -> Int? {
  var plain = Line.new(cableway, line)
  if plain.lacking(plain.baskets) <= 0 { return none }

  plain.is_running = false
  if plain.baskets.any(each => each.load is :parcel(_)) {
    return plain.lacking(plain.baskets) - plain.at_hand(plain.baskets)
  }

  shopping = plain.queue.filter(each => is_shopping(each.load.cargo()))
  shopping.map(each => plain.lacking_all_the_way(each)).min()
}

// Where clearing a loop should empty a basket: where it clipped on, unless that would lift it.
pub fn place_after_clearing(rope: Loop, basket: Basket) -> Place {
  clipped_on_at = if basket.side is :up { 0 } else { Int(rope.length) }
  if clipped_on_at == 0 or clipped_on_at > basket.height { rope.bottom } else { rope.top }
}
