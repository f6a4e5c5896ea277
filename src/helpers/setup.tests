// Helpers for any test: telling the time, setting rules, stringing loops and running a village.
import ../cableway { Cableway }
import ../cargo { Cargo }
import ../clock { day, hour }
import ../hill { Place }
import ../household { Loaf }
import ../rules { Rule, Rules }
import ../stalls
import ../village { Village }

// The minute at which the clock shows this time on the day with this number.
pub fn on_day(number: Int, hours: Int = 0, minutes: Int = 0) -> Int {
  (number - 1) * day + hours * hour + minutes
}

pub fn step_to(edit rules: Rules, cargo: Cargo, rule: Rule) {
  while rules.on(cargo) != rule { rules.step(cargo) }
}

pub fn set_rule(edit cableway: Cableway, line: Size, cargo: Cargo, rule: Rule) {
  var changed = copy cableway.loops[line].rules
  step_to(edit changed, cargo, rule)
  cableway.set_rules(line, changed)
}

pub fn set_everywhere(edit cableway: Cableway, cargo: Cargo, rule: Rule) {
  for line in 0..cableway.loops.size { set_rule(edit cableway, line, cargo, rule) }
}

// Adds the seven loops, and the rope for them, that join every other home to the first loops.
pub fn string_whole_hill(edit cableway: Cableway) {
  cableway.add_rope(40)
  for (from, to) in [
    (Place.bakery, Place.ada),
    (Place.grocer, Place.bruno),
    (Place.well, Place.chapel),
    (Place.chapel, Place.dov),
    (Place.cleo, Place.edda),
    (Place.chapel, Place.finn),
    (Place.edda, Place.gita),
  ] {
    cableway.string(from, to)
  }
}

// Strings a loop between every two places that can have one.
pub fn string_every_loop(edit cableway: Cableway) {
  cableway.add_rope(1000)
  for from in Place.all {
    // Some are level or too far.
    for to in Place.all {
      cableway.string(from, to) catch _ {}
    }
  }
}

// Packs some shopping, and lifts it to each of these places in turn by a loop that's then taken
// down.
pub fn bring(edit cableway: Cableway, cargo: Cargo, home: Place, stops: [Place], now: Int = 0) {
  cableway.pack(cargo, home, now)
  line = cableway.loops.size
  for stop in stops {
    waiting = copy cableway.waiting[cableway.waiting.size - 1]
    cableway.string(waiting.place, stop)
    cableway.clip_parcel(line, :up, waiting)
    kilos = u16(cableway.loops[line].shortfall_now())
    cableway.fill_butt(stop, kilos)
    cableway.clip_water(line, kilos)
    for _ in 0..cableway.loops[line].length { cableway.turn(line) }
    cableway.take_down(line)
  }
}

pub fn connected_village(seed: Int) -> Village {
  var village = Village.new(seed)
  string_whole_hill(edit village.cableway)
  village
}

pub fn village_without_loops(seed: Int) -> Village {
  var village = Village.new(seed)
  while not village.cableway.loops.is_empty() { village.cableway.take_down(0) }
  village
}

pub fn run_until(edit village: Village, minute: Int) {
  while village.now < minute { village.pass_minute() }
}

// The loaves that have come to this home today.
pub fn loaves_received(village: Village, home: Place) -> List<Loaf> {
  village.households.filter(family => family.home == home).flat_map(family => family.loaves)
}

pub fn is_on_its_way(village: Village, cargo: Cargo, home: Place) -> Bool {
  village.cableway.parcels().any(parcel => parcel.cargo == cargo and parcel.home == home)
}

pub fn status_of(village: Village, line: Size) -> stalls.Status {
  stalls.statuses(village.cableway)[line]
}
