// Cableways that are drawn by lot, to try the loading of their first loop on many cases.
import random
import ../cableway { Cableway }
import ../cargo { Cargo }
import ../hill { Place }
import ../loading
import ../pulley { Basket, Side }
import ./one_loop { add_shopping }

pub const draws = 1500

fn draw_rules(edit cableway: Cableway, edit luck: random.Rng) {
  var changed = copy cableway.loops[0].rules
  for cargo in Cargo.all {
    for _ in 0..luck.below(12) { changed.step(cargo) }
  }

  cableway.set_rules(0, changed)
}

// A loop with rules, water and parcels at both ends that are drawn by lot. It may have baskets from
// earlier minutes on it, running or hanging.
pub fn drawn_loop(seed: Int) -> Cableway {
  var luck = random.new(seed), cableway = Cableway.new(100)
  top = [Place.cleo, Place.edda][luck.below(2)]
  cableway.string(:ada, top)
  cableway.string(:bakery, :ada)  // Laundry and jars need a way to a shop.
  for _ in 0..=luck.below(2) {
    loading.load(edit cableway, 0)
    for _ in 0..luck.below(24) { cableway.turn(0) }
    _ = cableway.hand_over()

    draw_rules(edit cableway, edit luck)
    for _ in 0..luck.below(7) {
      add_shopping(edit cableway, Cargo.all[luck.below(3)], Side.all[luck.below(2)])
    }

    for _ in 0..luck.below(3) {
      cableway.pack([Cargo.laundry, Cargo.jars][luck.below(2)], top, 0)
    }

    cableway.fill_butt(top, u16(luck.below(6)))
  }

  cableway
}

// Has another loop empty the butt above a drawn loop.
pub fn drain_butt(edit cableway: Cableway) {
  top = cableway.loops[0].top
  cableway.string(:well, top)
  cableway.clip_water(2, cableway.butts.kilos(top))
  cableway.take_down(2)
}

// Changes the first loop's rules, brings it more shopping, and has another loop drain its butt.
pub fn disturb_loop(edit cableway: Cableway, edit luck: random.Rng) {
  draw_rules(edit cableway, edit luck)
  add_shopping(edit cableway, Cargo.all[luck.below(3)], Side.all[luck.below(2)])
  drain_butt(edit cableway)
  cableway.fill_butt(cableway.loops[0].top, u16(luck.below(12)))
}

// A drawn loop after a few more loadings, which are close enough for their baskets to overlap.
fn busy_loop(seed: Int) -> Cableway {
  var cableway = drawn_loop(seed), luck = random.new(seed + 2 * draws)
  for _ in 0..=luck.below(3) {
    loading.load(edit cableway, 0)
    for _ in 0..=luck.below(6) { cableway.turn(0) }
    for _ in 0..=luck.below(3) { disturb_loop(edit cableway, edit luck) }
  }

  cableway
}

pub fn drawn_or_busy_loop(seed: Int) -> Cableway {
  if seed < draws { drawn_loop(seed) } else { busy_loop(seed) }
}

// Loads the first loop, and returns the baskets that clipped on.
pub fn load_and_list(edit cableway: Cableway) -> List<Basket> {
  earlier = cableway.loops[0].baskets.size
  loading.load(edit cableway, 0)
  cableway.loops[0].baskets[earlier..]
}
