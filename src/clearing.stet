// Decides when the player may clear a loop. `Cableway.clear` says where its loads then go.
import ./cableway { Cableway }
import ./pulley
import ./stalls { statuses }

pub type ClearingRefusal = not_stalled | no_baskets

// Empties the baskets of a stalled loop, or fails with a `ClearingRefusal`.
pub fn clear_stall(edit cableway: Cableway, line: Size) {
  require line < cableway.loops.size
  spec rope = (old cableway).loops[line]
  claim succeeds == (statuses(old cableway)[line] is :stalled(_) and not rope.baskets.is_empty())
  claim if succeeds { cableway.loops[line].baskets.is_empty() }
  claim if fails { identical(cableway, old cableway) }

  // It never stops a loop that has the weight to move.
  claim if pulley.kilos_going(rope.baskets, :down) > rope.kilos_to_beat() { fails }

  if statuses(cableway)[line] is not :stalled(_) { fail ClearingRefusal.not_stalled }
  if cableway.loops[line].baskets.is_empty() { fail ClearingRefusal.no_baskets }
  cableway.clear(line)
}
