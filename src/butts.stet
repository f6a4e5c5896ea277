// The rain butt at each place, which holds water for ballast.
import ./hill { Place }

// Shops have no butt, since water is no use at the bottom of the hill.
table first_capacity(role: hill.Role) -> u16 {
  :shop    => 0
  :home    => 20
  :landing => 60
}

const added_capacity = 20
const max_capacity = 80
const wrapping_price = 15

pub type Butts {
  levels: Map<Place, u16> = Map(),

  // The capacities of those that have been made bigger.
  enlarged: Map<Place, u16> = Map(),

  wrapped: Set<Place> = Set(),
  pub has_frost: Bool = false,
}
  // A butt only grows in steps of 20 kg, up to 80 kg.
  claim every place, kilos in @enlarged { place.role is not :shop and kilos is 40 | 60 | 80 }
  claim every place, kilos in @levels {
    kilos <= (@enlarged.get(place) else first_capacity(place.role))
  }

pub fn Butts.new() -> Butts { Butts {} }

pub fn Butts.kilos(self, place: Place) -> u16 { @levels.get(place) else 0 }

pub fn Butts.capacity(self, place: Place) -> u16 {
  @enlarged.get(place) else first_capacity(place.role)
}

pub fn Butts.is_enlarged(self, place: Place) -> Bool { @enlarged.has(place) }

pub fn Butts.is_wrapped(self, place: Place) -> Bool { @wrapped.has(place) }

pub fn Butts.is_frozen(self, place: Place) -> Bool {
  claim result == (@has_frost and @capacity(place) > 0 and not @is_wrapped(place))

  @has_frost and place.role is not :shop and not @is_wrapped(place)
}

// Whether the same butts are frozen as `before`, and none of them has lost any water.
pub spec fn Butts.has_kept_ice(self, before: Butts) -> Bool {
  @has_frost == before.has_frost and every place: Place {
    @is_wrapped(place) == before.is_wrapped(place)
      and if before.is_frozen(place) { @kilos(place) >= before.kilos(place) }
  }
}

// The water that a loop can count on.
pub fn Butts.kilos_to_pour(self, place: Place) -> u16 {
  if @is_frozen(place) { 0 } else { @kilos(place) }
}

// What doesn't fit overflows, and runs away down the hill.
pub fn Butts.fill(edit self, place: Place, kilos: u16) {
  @levels[place] = u16(min(Int(@kilos(place)) + kilos, @capacity(place)))
}

pub fn Butts.draw(edit self, place: Place, kilos: u16) {
  require kilos <= @kilos_to_pour(place)

  @levels[place] = @kilos(place) - kilos
}

pub type Improvement = enlarge | wrap

pub type PurchaseRefusal =
  | no_butt
  | biggest
  | already_wrapped
  | too_costly(price: Int, spendable: Int)

// The meters of rope that it takes to bring a 20 kg butt to this size.
spec fn rope_to_reach(capacity: Int) -> Int {
  match capacity {
    40 => 10
    60 => 10 + 20
    80 => 10 + 20 + 30
    else => 0
  }
}

spec fn Butts.rope_spent_at(self, place: Place) -> Int {
  rope_to_reach(@capacity(place))
    - rope_to_reach(first_capacity(place.role))
    + if @is_wrapped(place) { 15 } else { 0 }
}

// The rope that has gone into the butts, judging only by how they are now.
pub spec fn Butts.rope_spent(self) -> Int { Place.all.sum(place => @rope_spent_at(place)) }

pub spec fn Butts.can_buy(self, place: Place, improvement: Improvement, meters: Int) -> Bool {
  place.role is not :shop and match improvement {
    :enlarge => @capacity(place) < 80 and @capacity(place) <= 2 * meters
    :wrap => not @is_wrapped(place) and 15 <= meters
  }
}

// Whether this improvement is all that has changed since `before`.
pub spec fn Butts.has_gained(self, before: Butts, place: Place, improvement: Improvement) -> Bool {
  @has_frost == before.has_frost and every other: Place {
    @kilos(other) == before.kilos(other)
      and @capacity(other)
        == before.capacity(other)
          + (if other == place and improvement is :enlarge { 20 } else { 0 })
      and @is_wrapped(other)
        == (before.is_wrapped(other) or (other == place and improvement is :wrap))
  }
}

// Returns the meters of rope that an improvement costs, or fails with why it isn't for sale.
pub fn Butts.price(self, place: Place, improvement: Improvement) -> Size {
  if place.role is :shop { fail PurchaseRefusal.no_butt }
  match improvement {
    :enlarge if @capacity(place) >= max_capacity => fail PurchaseRefusal.biggest
    :enlarge => @capacity(place) / 2
    :wrap if @is_wrapped(place) => fail PurchaseRefusal.already_wrapped
    :wrap => wrapping_price
  }
}

// Improves a butt for at most `spendable` meters of rope, and returns what that cost.
pub fn Butts.improve(edit self, place: Place, improvement: Improvement, spendable: Int) -> Size {
  claim if succeeds { @rope_spent() == old @rope_spent() + result }

  price = @price(place, improvement)
  if price > spendable { fail PurchaseRefusal.too_costly(price, spendable) }
  match improvement {
    :enlarge => @enlarged[place] = @capacity(place) + added_capacity
    :wrap => @wrapped.add(place)
  }

  prove every other: Place {
    @rope_spent_at(other)
      == (old self).rope_spent_at(other) + if other == place { price } else { 0 }
  }

  proof sum_differs_at(
    Place.all,
    Int(place),
    other => @rope_spent_at(other),
    other => (old self).rope_spent_at(other),
  )
  price
}

test "a butt overflows, and gives back what it holds" {
  var butts = Butts {}
  butts.fill(:ada, 25)
  butts.draw(:ada, 6)
  expect butts.kilos(:ada) == 14 and butts.kilos(:well) == 0
}
