// The rain butt at each place, which holds water for ballast.
import ./hill { Place }

// Shops have no butt, since water is no use at the bottom of the hill.
table first_capacity(role: hill.Role) -> u16 {
  :shop    => 0
  :home    => 20
  :landing => 60
}

const added_capacity = 20
const max_capacity = 80
const wrapping_price = 15

pub type Butts {
  levels: Map<Place, u16> = Map(),

  // The capacities of those that have been made bigger.
  enlarged: Map<Place, u16> = Map(),

  wrapped: Set<Place> = Set(),
  pub has_frost: Bool = false,
}

pub fn Butts.new() -> Butts { Butts {} }

pub fn Butts.kilos(self, place: Place) -> u16 { @levels.get(place) else 0 }

pub fn Butts.capacity(self, place: Place) -> u16 {
  @enlarged.get(place) else first_capacity(place.role)
}

pub fn Butts.is_enlarged(self, place: Place) -> Bool { @enlarged.has(place) }

pub fn Butts.is_wrapped(self, place: Place) -> Bool { @wrapped.has(place) }

pub fn Butts.is_frozen(self, place: Place) -> Bool {
  @has_frost and place.role is not :shop and not @is_wrapped(place)
}

// The water that a loop can count on.
pub fn Butts.kilos_to_pour(self, place: Place) -> u16 {
  if @is_frozen(place) { 0 } else { @kilos(place) }
}

// What doesn't fit overflows, and runs away down the hill.
pub fn Butts.fill(edit self, place: Place, kilos: u16) {
  @levels[place] = u16(min(Int(@kilos(place)) + kilos, @capacity(place)))
}

pub fn Butts.draw(edit self, place: Place, kilos: u16) {
  require kilos <= @kilos_to_pour(place)

  @levels[place] = @kilos(place) - kilos
}

pub type Improvement = enlarge | wrap
pub type Refusal = no_butt | biggest | already_wrapped | too_costly(price: Int, spendable: Int)

// Returns the meters of rope that an improvement costs, or fails with why it isn't for sale.
pub fn Butts.price(self, place: Place, improvement: Improvement) -> Size {
  if place.role is :shop { fail Refusal.no_butt }
  match improvement {
    :enlarge if @capacity(place) >= max_capacity => fail Refusal.biggest
    :enlarge => @capacity(place) / 2
    :wrap if @is_wrapped(place) => fail Refusal.already_wrapped
    :wrap => wrapping_price
  }
}

// Improves a butt for at most `spendable` meters of rope, and returns what that cost.
pub fn Butts.improve(edit self, place: Place, improvement: Improvement, spendable: Int) -> Size {
  price = @price(place, improvement)
  if price > spendable { fail Refusal.too_costly(price, spendable) }
  match improvement {
    :enlarge => @enlarged[place] = @capacity(place) + added_capacity
    :wrap => @wrapped.add(place)
  }

  price
}

test "a butt overflows, and gives back what it holds" {
  var butts = Butts {}
  butts.fill(:ada, 25)
  butts.draw(:ada, 6)
  expect butts.kilos(:ada) == 14 and butts.kilos(:well) == 0
}
