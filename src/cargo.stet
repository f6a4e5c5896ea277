// The things that ride in baskets. Weights are in whole kilos.
import ./hill { Place }

// What a loop has a rule for. Water is poured by the kilo, and all the rest comes in parcels.
pub table Cargo | kilos: u8 | shop: Place? {
  bread         | 1         | :bakery
  milk          | 3         | :grocer
  potatoes      | 5         | :grocer
  laundry       | 5         | none
  jars          | 2         | none
  water         | 1         | none
}

pub fn Cargo.is_shopping(self) -> Bool { @shop is not none }

// `home` is the household that ordered it or sent it, and `packed_at` is in minutes.
pub data Parcel { id: Int, cargo: Cargo, home: Place, packed_at: Int }

// Shopping starts at its shop, and the rest starts at home.
pub fn Parcel.origin(self) -> Place {
  claim result == match @cargo {
    :bread => Place.bakery
    :milk | :potatoes => Place.grocer
    :laundry | :jars | :water => @home
  }

  @cargo.shop else @home
}

// Shopping goes to the household that ordered it, and either shop takes laundry and jars.
pub fn Parcel.is_meant_for(self, place: Place) -> Bool {
  claim if @cargo is :bread | :milk | :potatoes { result == (place == @home) }
  claim if @cargo is :laundry | :jars { result == (place is :bakery | :grocer) }

  if @cargo.is_shopping() { place == @home } else { place.role is :shop }
}

pub type Load = parcel(Parcel) | water(kilos: u16)

pub fn Load.cargo(self) -> Cargo {
  match self {
    :parcel(parcel) => parcel.cargo
    :water(_) => :water
  }
}

pub fn Load.parcel_inside(self) -> Parcel? {
  if self is :parcel(parcel) { parcel } else { none }
}

pub fn Load.kilos(self) -> u16 {
  claim if self is :parcel(parcel) { result == parcel.cargo.kilos and result > 0 }
  claim if self is :water(poured) { result == poured }

  match self {
    :parcel(parcel) => parcel.cargo.kilos
    :water(kilos) => kilos
  }
}

test "shopping is meant for its own household, and laundry for either shop" {
  loaf = Parcel { id: 0, cargo: :bread, home: :ada, packed_at: 0 }
  wash = Parcel { ..loaf, cargo: :laundry }
  expect loaf.origin() == :bakery and wash.origin() == :ada
  expect Place.all.filter(place => loaf.is_meant_for(place)) == [Place.ada]
  expect Place.all.filter(place => wash.is_meant_for(place)) == [Place.bakery, Place.grocer]
}

test "each cargo has its weight" {
  expect Cargo.all.map(cargo => "{cargo.name} {cargo.kilos}").join(", ")
    == "bread 1, milk 3, potatoes 5, laundry 5, jars 2, water 1"
}
