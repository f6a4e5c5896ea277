// Says whether each loop is running, resting or stalled, and what a stalled one lacks.
import ./cableway { Cableway }
import ./loading { keeps_parcels, shopping_aboard, spare_kilos }
import ./pulley { Loop }

pub type Status = running | resting | stalled(shortfall: Int)

// A copy of the cableway as the next loading will leave it, if nothing new comes first. A loop
// that's about to set something down is left where it is, since that weight isn't at hand yet.
fn trial_loading(cableway: Cableway) -> Cableway {
  claim keeps_parcels(cableway, result)

  var next = copy cableway
  for line, rope in cableway.loops {
    invariant keeps_parcels(cableway, next)
    invariant every later in line..next.loops.size {
      identical(next.loops[later], cableway.loops[later])
    }

    var ahead = copy rope
    if ahead.turn().is_empty() { next.turn(line) }
  }

  for line in 0..next.loops.size {
    invariant keeps_parcels(cableway, next)

    loading.load(edit next, line)
  }

  next
}

// The kilos that a loop lacks for what hangs on it, or else for the shopping that waits for it.
// That's only the whole story once every loop has been loaded.
fn shortfall_once_loaded(loaded: Cableway, rope: Loop) -> Int {
  if rope.shortfall_now() <= 0 { return 0 }
  if rope.has_parcel() {
    shopping = shopping_aboard(rope) else return rope.shortfall_now()
    return rope.shortfall_now() - spare_kilos(loaded, rope, shopping)
  }

  loading.least_shortfall_to_lift(loaded, rope) else 0
}

// Whether a loop can move, or carries shopping and has enough weight waiting at its top.
spec fn has_weight_at_hand(loaded: Cableway, line: Size) -> Bool {
  rope = loaded.loops.get(line) else return false
  rope.shortfall_now() <= 0
    or (shopping_aboard(rope) is some(shopping)
      and spare_kilos(loaded, rope, shopping) >= rope.shortfall_now())
}

// Each loop's status. One is stalled if a parcel hangs on it or shopping waits for it, and it can't
// move even with all that may clip on. A key may have changed that since the last loading.
pub fn statuses(cableway: Cableway) -> List<Status> {
  claim result.size == cableway.loops.size

  // It's shown as running when, and only when, it will move in the next minute.
  claim every line, rope in cableway.loops {
    (result[line] is :running) == (pulley.kilos_going(rope.baskets, :down) > rope.kilos_to_beat())
  }

  claim every status in result {
    if status is :stalled(kilos) { kilos > 0 }
  }

  // If a parcel hangs on a loop that can't move, that's a stall unless the weight is at hand.
  claim every line, rope in cableway.loops {
    if rope.shortfall_now() > 0 and rope.has_parcel() {
      result[line] is :stalled(_) or has_weight_at_hand(trial_loading(cableway), line)
    }
  }

  loaded = trial_loading(cableway)
  List.filled_by(cableway.loops.size, line => {
    if cableway.loops[line].shortfall_now() <= 0 { return :running }
    kilos = shortfall_once_loaded(loaded, loaded.loops[line])
    if kilos > 0 { :stalled(kilos) } else { :resting }
  })
}
