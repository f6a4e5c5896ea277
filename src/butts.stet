// The rain butt at each place, which holds water for ballast.
import ./hill { Place }

// Shops have no butt, since water is no use at the bottom of the hill.
pub table capacity(role: hill.Role) -> u16 {
  :shop    => 0
  :home    => 20
  :landing => 60
}

pub type Butts { levels: Map<Place, u16> = Map(), pub has_frost: Bool = false }

pub fn Butts.new() -> Butts { Butts {} }

pub fn Butts.kilos(self, place: Place) -> u16 { @levels.get(place) else 0 }

pub fn Butts.is_frozen(self, place: Place) -> Bool { @has_frost and place.role is not :shop }

// The water that a loop can count on.
pub fn Butts.kilos_to_pour(self, place: Place) -> u16 {
  if @is_frozen(place) { 0 } else { @kilos(place) }
}

// What doesn't fit overflows, and runs away down the hill.
pub fn Butts.fill(edit self, place: Place, kilos: u16) {
  @levels[place] = u16(min(Int(@kilos(place)) + kilos, capacity(place.role)))
}

pub fn Butts.draw(edit self, place: Place, kilos: u16) {
  require kilos <= @kilos_to_pour(place)

  @levels[place] = @kilos(place) - kilos
}

test "a butt overflows, and gives back what it holds" {
  var butts = Butts {}
  butts.fill(:ada, 25)
  butts.draw(:ada, 6)
  expect butts.kilos(:ada) == 14 and butts.kilos(:well) == 0
}
