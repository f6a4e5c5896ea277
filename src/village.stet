// The village, a minute at a time. It knows nothing about the screen, and a seed decides its luck.
import random { Rng }
import ./cableway { Cableway }
import ./cargo { Parcel }
import ./clock { day, hour }
import ./hill { Place }
import ./household { Errand, Household, Loaf }
import ./loading
import ./seasons { days_in_year, season_at }
import ./weather { Weather }

const first_minute = 5 * hour + 40
const first_rope = 90
const first_water = 15

const first_loops = [
  (Place.bakery, Place.well),
  (Place.grocer, Place.well),
  (Place.well, Place.cleo),
]

// How a day went. A feast day is one on which every household was content.
pub data Report { warm_loaves: Int, content_homes: Int, feast_days_running: Int }

// How a year went. `best` is the most feast days that any year has had, including this one.
pub data YearReport { year: Int, feast_days: Int, best: Int }

pub type Village {
  pub cableway: Cableway,
  pub readonly now: Int,
  pub readonly weather: Weather,
  pub readonly households: List<Household>,
  pub readonly yesterday: Report? = none,
  pub readonly feasts_this_year: Int = 0,
  pub readonly last_year: YearReport? = none,
  errands: List<Errand> = [],
  rng: Rng,
}
  // No two households share a home.
  claim every at, family in @households {
    every other in @households[..at] { other.home != family.home }
  }

pub fn Village.new(seed: Int) -> Village {
  claim result.cableway.first_rope == 90 and result.cableway.rope_owned == 90

  var rng = random.new(seed), cableway = Cableway.new(first_rope)
  for place in Place.all { cableway.fill_butt(place, first_water) }
  for (from, to) in first_loops {
    cableway.string(from, to) catch _ { panic("the first loops fit the first rope") }
  }

  weather = Weather.new(:showers, season_at(first_minute + day), edit rng)
  households = hill.homes().map(home => Household { home })
  var village = Village { cableway, now: first_minute, weather, households, rng }
  village.plan_errands()
  village
}

pub fn Village.day_number(self) -> Int { @now / day + 1 }

fn Village.plan_errands(edit self) {
  for home in hill.homes() {
    @errands += household.plan_day(home, @now - @now % day, edit @rng)
  }
}

pub fn Village.is_new_year(self) -> Bool { @now % (days_in_year * day) == 0 }

fn Village.begin_year(edit self) {
  @last_year = YearReport {
    year: @now / day / days_in_year,
    feast_days: @feasts_this_year,
    best: max(@feasts_this_year, @last_year?.best else 0),
  }

  @feasts_this_year = 0
}

fn Village.begin_day(edit self) {
  parcels = @cableway.parcels()
  content_homes = @households.count(family => family.is_content(parcels))
  was_feast = content_homes == @households.size
  feasts_before = @yesterday?.feast_days_running else 0
  @yesterday = Report {
    warm_loaves: @households.sum(family => family.warm_loaves()),
    content_homes,
    feast_days_running: if was_feast { feasts_before + 1 } else { 0 },
  }

  if was_feast { @feasts_this_year += 1 }
  if @is_new_year() { @begin_year() }

  for edit family in @households { family.loaves.clear() }
  @weather = Weather.new(@weather.tomorrow, season_at(@now + day), edit @rng)
  @plan_errands()
}

// Whether `after` is `before` and then some parcels that were all packed at this minute.
spec fn only_adds_fresh(before: [Parcel], after: [Parcel], now: Int) -> Bool {
  after.size >= before.size and every at, parcel in after {
    if at < before.size { parcel == before[at] } else { parcel.packed_at == now }
  }
}

fn Village.run_errands(edit self) {
  claim only_adds_fresh(old @cableway.packed, @cableway.packed, @now)

  now = @now
  for errand in @errands {
    if errand.due <= now and errand.is_needed(@cableway.parcels()) {
      @cableway.pack(errand.cargo, errand.home, now)
    }
  }

  @errands.retain(errand => errand.due > now)
}

spec fn came_in_time(parcel: Parcel, now: Int) -> Bool {
  parcel.cargo is :bread and now <= parcel.packed_at + 60
}

// Each warm loaf earns a meter of rope.
fn Village.receive(edit self, parcel: Parcel) {
  spec in_time = came_in_time(parcel, old @now)
  claim @cableway.rope_owned == old @cableway.rope_owned + if in_time { 1 } else { 0 }

  // A loaf is recorded by the household that ordered it, as warm only if it came in time.
  claim @households.size == (old @households).size
  claim every at, before in old @households {
    @households[at].home == before.home
      and @households[at].loaves
        == if parcel.cargo is :bread and before.home == parcel.home {
          before.loaves + [Loaf { baked_at: parcel.packed_at, came_at: @now, was_warm: in_time }]
        } else {
          before.loaves
        }
  }

  if parcel.cargo is :milk { @errands.push(household.empty_jars(parcel.home, @now)) }

  if parcel.cargo is not :bread { return }

  loaf = Loaf {
    baked_at: parcel.packed_at,
    came_at: @now,
    was_warm: household.is_warm(parcel, @now),
  }

  edit family = @households.first_where(each => each.home == parcel.home)
    else panic("bread is only baked for a household")
  family.loaves.push(loaf)
  if loaf.was_warm { @cableway.add_rope(1) }
}

// Hands over every parcel that has reached the place that it was meant for.
fn Village.deliver(edit self) {
  spec earlier = old @cableway.handed_over.size
  claim @cableway.handed_over.size >= earlier
  claim @cableway.rope_owned
    == old @cableway.rope_owned
      + @cableway.handed_over[earlier..].count(parcel => came_in_time(parcel, @now))

  for parcel in @cableway.hand_over() { @receive(parcel) }
}

// Loading comes last, so that between minutes each loop shows what it's about to do.
pub fn Village.pass_minute(edit self) {
  claim @now == old @now + 1

  // A parcel bears the minute at which it was really packed.
  claim only_adds_fresh(old @cableway.packed, @cableway.packed, @now)

  // Rope is earned by the loaves that have just been handed over in time, and by nothing else.
  spec earlier = old @cableway.handed_over.size
  claim @cableway.handed_over.size >= earlier
  claim @cableway.rope_owned
    == old @cableway.rope_owned
      + @cableway.handed_over[earlier..].count(parcel => came_in_time(parcel, @now))

  // The frost keeps its hours, and no butt that's frozen in this minute has lost water in it.
  claim @cableway.butts.has_frost == seasons.has_frost(@now)
  claim every place: Place {
    if @cableway.butts.is_frozen(place) {
      @cableway.butts.kilos(place) >= (old @cableway.butts).kilos(place)
    }
  }

  @now += 1
  @cableway.set_frost(seasons.has_frost(@now))
  for line in 0..@cableway.loops.size { @cableway.turn(line) }
  @deliver()
  if @now % day == 0 { @begin_day() }
  for place in Place.all {
    @cableway.fill_butt(place, @weather.catch_at(place.role, @now))
  }

  @run_errands()
  for line in 0..@cableway.loops.size { loading.load(edit @cableway, line) }
}
