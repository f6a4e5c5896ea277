// Small cableways that are set up by hand, to see how their first loop is loaded.
import ../cableway { Cableway }
import ../cargo { Cargo }
import ../hill { Place }
import ../loading
import ../pulley { Side }
import ../rules { Rule }
import ../stalls
import ./setup { bring, set_rule }

// One loop from the bakery to Ada's, whose friction is 2, with this much water at the top.
pub fn adas_loop(water: u16, parcels: [Cargo], settings: [(Cargo, Rule)] = []) -> Cableway {
  var cableway = Cableway.new(100)
  cableway.string(:bakery, :ada)
  cableway.fill_butt(:ada, water)
  for cargo in parcels { cableway.pack(cargo, :ada, 0) }
  for (cargo, rule) in settings { set_rule(edit cableway, 0, cargo, rule) }
  cableway
}

// Brings groceries to the foot of that loop, by lifting them to the well and lowering them again.
pub fn with_groceries(take cableway: Cableway, groceries: [Cargo]) -> Cableway {
  var after = cableway
  after.string(:grocer, :well)
  for cargo in groceries {
    after.pack(cargo, :ada, 0)
    after.clip_parcel(1, :up, after.waiting[after.waiting.size - 1])
  }

  after.fill_butt(:well, 60)
  after.clip_water(1, 60)
  for _ in 0..14 { after.turn(1) }
  after.take_down(1)
  after.string(:bakery, :well)
  for waiting in after.waiting.filter(other => other.place is :well) {
    after.clip_parcel(1, :down, waiting)
  }

  after.take_down(1)
  after
}

// Leaves shopping at one end of the first loop, for the household at its other end.
pub fn add_shopping(edit cableway: Cableway, cargo: Cargo, side: Side) {
  rope = copy cableway.loops[0]
  bring(edit cableway, cargo, rope.end(side), [:well, rope.start(side)])
}

// One loop from Ada's up to Cleo's, whose friction is 2, with shopping that waits to go each way.
pub fn two_way_loop(
  water: u16,
  shopping: [(Cargo, Side)],
  settings: [(Cargo, Rule)] = [],
) -> Cableway {
  var cableway = Cableway.new(100)
  cableway.string(:ada, :cleo)
  for (cargo, side) in shopping { add_shopping(edit cableway, cargo, side) }
  cableway.fill_butt(:cleo, water)
  for (cargo, rule) in settings { set_rule(edit cableway, 0, cargo, rule) }
  cableway
}

// Loads the first loop, and describes its baskets and its status.
pub fn loaded(take cableway: Cableway) -> Text {
  var after = cableway
  loading.load(edit after, 0)
  rope = after.loops[0]
  baskets = rope.baskets.map(basket => "{basket.load.cargo().name} {basket.load.kilos()}")
  state = match stalls.statuses(after)[0] {
    :running => "running"
    :resting => "resting"
    :stalled(kilos) => "{kilos} short"
  }

  "{baskets.join(", ")}: {state}"
}

// Loads every loop and then turns it, once for each minute.
pub fn pass_minutes(edit cableway: Cableway, minutes: Int) {
  for _ in 0..minutes {
    for line in 0..cableway.loops.size { loading.load(edit cableway, line) }
    for line in 0..cableway.loops.size { cableway.turn(line) }
  }
}

pub fn loaves_waiting(cableway: Cableway, place: Place) -> Int {
  cableway.waiting.count(each => each.parcel.cargo is :bread and each.place == place)
}
