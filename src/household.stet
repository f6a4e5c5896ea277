// What a household orders and sends down each day, and how its bread arrived.
import random { Rng }
import ./cargo { Cargo, Parcel }
import ./clock { day, hour }
import ./hill { Place }
import ./seasons { season_at }

pub const bakings = [6 * hour, 12 * hour, 18 * hour]
pub const warm_minutes = 60

pub fn is_warm(parcel: Parcel, now: Int) -> Bool {
  claim result == (parcel.cargo is :bread and now <= parcel.packed_at + 60)

  parcel.cargo is :bread and now - parcel.packed_at <= warm_minutes
}

// A parcel that's to be packed at a later minute.
pub data Errand { due: Int, cargo: Cargo, home: Place }

// A household's errands for the day that begins at `midnight`.
pub fn plan_day(home: Place, midnight: Int, edit rng: Rng) -> List<Errand> {
  var times = bakings.map(minute => (minute, Cargo.bread))
  times.push((rng.between(7 * hour, 11 * hour), :milk))
  times.push((rng.between(6 * hour, 14 * hour), :laundry))
  if rng.below(2) == 0 { times.push((rng.between(15 * hour, 23 * hour), :laundry)) }
  if season_at(midnight) is :autumn or (midnight / day + Int(home)) % 2 == 0 {
    times.push((rng.between(13 * hour, 17 * hour), :potatoes))
  }

  times.map(((minute, cargo)) => Errand { due: midnight + minute, cargo, home })
}

// Milk comes in jars, which are empty six hours later.
pub fn empty_jars(home: Place, now: Int) -> Errand {
  Errand { due: now + 6 * hour, cargo: :jars, home }
}

// Nobody orders again before their last order has come, or has more than two loads to send down.
pub fn Errand.is_needed(self, on_their_way: [Parcel]) -> Bool {
  already = on_their_way.count(parcel => parcel.cargo == @cargo and parcel.home == @home)
  already < if @cargo.is_shopping() { 1 } else { 2 }
}

pub data Loaf { baked_at: Int, came_at: Int, was_warm: Bool }

// `loaves` has those that came today, whenever they were baked.
pub data Household { home: Place, loaves: List<Loaf> = [] }

pub fn Household.warm_loaves(self) -> Int { @loaves.count(loaf => loaf.was_warm) }

// The loaf from each of today's bakings, in order, if it has come.
pub fn Household.todays_loaves(self, now: Int) -> List<Loaf?> {
  midnight = now - now % day
  bakings.map(minute => @loaves.first_where(loaf => loaf.baked_at == midnight + minute))
}

// The shopping that it's still waiting for.
pub fn Household.awaited(self, on_their_way: [Parcel]) -> List<Parcel> {
  on_their_way.filter(parcel => parcel.home == @home and parcel.cargo.is_shopping())
}

// Whether it would go to bed happy: every baking came warm, and no shopping is missing.
pub fn Household.is_content(self, on_their_way: [Parcel]) -> Bool {
  @warm_loaves() == bakings.size and @awaited(on_their_way).is_empty()
}
