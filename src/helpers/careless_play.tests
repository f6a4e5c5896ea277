// Random play, by a player who strings loops, changes rules and takes loops down with no plan.
import random { Rng }
import ../cableway { Cableway }
import ../cargo { Cargo }
import ../clock { day }
import ../hill { Place }
import ../loading
import ../rules { Rules }
import ../village { Village }
import ./setup { step_to }

// Does something that a careless player might.
pub fn meddle(edit village: Village, edit luck: Rng) {
  (from, to) = (Place.all[luck.below(Place.all.size)], Place.all[luck.below(Place.all.size)])
  village.cableway.string(from, to) catch _ {}  // Many pairs of places are rightly refused.
  if village.cableway.loops.is_empty() { return }

  line = luck.below(village.cableway.loops.size)
  var changed = copy village.cableway.loops[line].rules
  changed.step(Cargo.all[luck.below(Cargo.all.size)])
  village.cableway.set_rules(line, changed)
  if luck.below(12) == 0 { village.cableway.take_down(line) }
}

// The cableway as it will be in the next minute, just before anything clips on.
pub fn before_next_loading(village: Village) -> Cableway {
  var next = copy village, nothing_allowed = Rules.new()
  for cargo in Cargo.all { step_to(edit nothing_allowed, cargo, :barred) }
  for line in 0..village.cableway.loops.size { next.cableway.set_rules(line, nothing_allowed) }
  next.pass_minute()
  for line, rope in village.cableway.loops { next.cableway.set_rules(line, rope.rules) }
  next.cableway
}

// Plays two days with a careless player. Each time that a loop is loaded, `check` gets the
// cableway before and after that, and the loop's position.
pub fn watch_loading(take start: Village, seed: Int, check: fn(Cableway, Cableway, Size)) {
  var village = start, luck = random.new(seed + 200)
  for _ in 0..2 * day {
    if luck.below(20) == 0 { meddle(edit village, edit luck) }
    var cableway = before_next_loading(village)
    for line in 0..cableway.loops.size {
      before = copy cableway
      loading.load(edit cableway, line)
      check(before, cableway, line)
    }

    village.pass_minute()
    expect village.cableway.waiting == cableway.waiting
    expect village.cableway.loops.map(rope => rope.baskets)
      == cableway.loops.map(rope => rope.baskets)
  }
}

pub fn water_on_the_hill(cableway: Cableway) -> Int {
  baskets = cableway.loops.flat_map(rope => rope.baskets).filter(basket => basket.load is :water(_))
  baskets.sum(basket => Int(basket.load.kilos()))
    + Place.all.sum(place => Int(cableway.butts.kilos(place)))
}
