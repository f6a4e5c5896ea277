// The rule "if it lifts": when shopping waits, and that once it sets off it arrives without a stop.
import random
import ./cableway { Cableway, Waiting }
import ./cargo { Cargo }
import ./helpers/careless_play { watch_loading }
import ./helpers/drawn_loops { disturb_loop, drawn_loop, draws, load_and_list }
import ./helpers/one_loop {
  adas_loop, add_shopping, loaded, loaves_waiting, pass_minutes, two_way_loop, with_groceries,
}
import ./helpers/setup { connected_village, set_everywhere, set_rule }
import ./loading
import ./pulley { Loop, Side }
import ./rules { Rule }
import ./stalls

test "potatoes that only clip on if they lift let the bread go first" {
  cableway = with_groceries(adas_loop(8, [], [(:potatoes, :if_it_lifts)]), [:potatoes])
  expect loaded(cableway) == "potatoes 5, water 8: running"

  var with_bread = cableway
  with_bread.pack(:bread, :ada, 0)
  expect loaded(with_bread) == "bread 1, water 4: running"
}

test "potatoes that are going down don't leave without the loaf that they'd lift" {
  careful = [(Cargo.bread, Rule.if_it_lifts), (Cargo.potatoes, each(Rule.always, Rule.if_it_lifts))]
  expect loaded(two_way_loop(0, [(:bread, :up), (:potatoes, :down)], careful))
    == "bread 1, potatoes 5: running"
}

test "shopping that must lift doesn't trust laundry that's already on its way down" {
  var cableway = adas_loop(0, [:laundry], [(:bread, :if_it_lifts)])
  loading.load(edit cableway, 0)
  cableway.turn(0)
  cableway.pack(:bread, :ada, 0)
  expect loaded(cableway) == "laundry 5: running"
}

test "potatoes that wait until they'll lift are never left hanging, whatever is already under way" {
  // Five kilos of laundry set off this many minutes ago, and there are jars at the top, or none.
  (head_start, jars) = (each(0..=14), each(0, 1))
  for water in 0..=10 {
    var cableway = adas_loop(u16(water), [], [(:potatoes, :if_it_lifts)])
    cableway.pack(:laundry, :ada, 0)
    if head_start > 0 { loading.load(edit cableway, 0) }
    for _ in 0..head_start { cableway.turn(0) }
    for _ in 0..jars { cableway.pack(:jars, :ada, 0) }
    cableway = with_groceries(cableway, [:potatoes])
    loading.load(edit cableway, 0)

    // The loop's friction is 2 at rest and 1 while it runs. Laundry only counts if it's at the top.
    friction = if 1 <= head_start <= 13 { 1 } else { 2 }
    at_hand = water + 2 * jars + if head_start == 0 { 5 } else { 0 }
    has_clipped_on = loading.shopping_aboard(cableway.loops[0]) == :potatoes
    expect has_clipped_on == (at_hand > 5 + friction)
    if not has_clipped_on { continue }

    for _ in 0..13 {
      cableway.turn(0)
      loading.load(edit cableway, 0)
    }

    expect cableway.hand_over().any(parcel => parcel.cargo is :potatoes)
  }
}

test "another loop can't take the water that a loaf counted on" {
  var cableway = Cableway.new(100)
  cableway.string(:bakery, :well)
  cableway.string(:grocer, :well)
  set_rule(edit cableway, 0, :bread, :if_it_lifts)
  cableway.fill_butt(:well, 6)

  // Cleo's laundry is lowered to the well, and her loop is strung again.
  cableway.string(:well, :cleo)
  cableway.pack(:laundry, :cleo, 0)
  cableway.clip_parcel(2, :down, cableway.waiting[0])
  cableway.take_down(2)
  cableway.string(:well, :cleo)

  pass_minutes(edit cableway, 5)
  cableway.pack(:bread, :cleo, 5)
  expect loaded(cableway) == "laundry 5, bread 1, water 3: running"

  pass_minutes(edit cableway, 1)
  cableway.pack(:milk, :cleo, 6)
  for _ in 6..19 {
    expect loaves_waiting(cableway, :well) == 0
    pass_minutes(edit cableway, 1)
    expect stalls.statuses(cableway)[1] == :stalled(3)
  }

  expect loaves_waiting(cableway, :well) == 1
}

test "a loaf still arrives if the water that it counted on is barred after it has set off" {
  var cableway = adas_loop(10, [:laundry], [(:bread, :if_it_lifts)])
  pass_minutes(edit cableway, 5)
  cableway.pack(:bread, :ada, 5)
  cableway.pack(:jars, :ada, 5)
  expect loaded(cableway) == "laundry 5, bread 1, jars 2, water 1: running"

  pass_minutes(edit cableway, 1)
  set_rule(edit cableway, 0, :water, :barred)
  pass_minutes(edit cableway, 11)
  expect loaves_waiting(cableway, :ada) == 0
  pass_minutes(edit cableway, 1)
  expect loaves_waiting(cableway, :ada) == 1
}

test "a second loaf gets no water for the first, which will be off by the time that it's needed" {
  var cableway = adas_loop(10, [:bread], [(:bread, :if_it_lifts)])
  pass_minutes(edit cableway, 5)
  cableway.pack(:bread, :ada, 5)
  expect loaded(cableway) == "bread 1, water 4, bread 1, water 3: running"

  for minute in 6..=18 {
    pass_minutes(edit cableway, 1)
    expect loaves_waiting(cableway, :ada) == [13, 18].count(arrival => arrival <= minute)
  }

  expect cableway.butts.kilos(:ada) == 3
}

test "no weight is added early if the loop would get there anyway" {
  var cableway = two_way_loop(10, [(:potatoes, :down)], [(:milk, :if_it_lifts)])
  pass_minutes(edit cableway, 5)
  add_shopping(edit cableway, :milk, :down)
  expect loaded(cableway) == "potatoes 5, milk 3: running"
}

// That loop, five minutes after enough water set off to keep it moving for six more.
fn moving_loop(water: u16, shopping: [(Cargo, Side)], settings: [(Cargo, Rule)]) -> Cableway {
  var cableway = two_way_loop(20, [], [(:water, :always)])
  pass_minutes(edit cableway, 5)
  for (cargo, side) in shopping { add_shopping(edit cableway, cargo, side) }
  cableway.fill_butt(:cleo, water)
  set_rule(edit cableway, 0, :water, :for_shopping)
  for (cargo, rule) in settings { set_rule(edit cableway, 0, cargo, rule) }
  cableway
}

test "with shopping that always clips on, early weight is enough for it all, or there's none" {
  (water, added) = each((u16(8), ", water 8"), (u16(7), ""))
  cableway = moving_loop(water, [(:bread, :up), (:potatoes, :up)], [(:bread, :if_it_lifts)])
  expect loaded(cableway) == "water 20, bread 1, potatoes 5{added}: running"
}

test "jars that are kept for bread only go early with a loaf that's setting off" {
  (head_start, added) = each((0, "jars 2, water 4"), (1, "water 6"))
  var cableway = moving_loop(10, [(:bread, :up)], [(:milk, :if_it_lifts), (:jars, :for_bread)])
  pass_minutes(edit cableway, head_start)
  add_shopping(edit cableway, :milk, :up)
  cableway.string(:bakery, :ada)
  cableway.pack(:jars, :cleo, 0)
  expect loaded(cableway) == "water 20, bread 1, milk 3, {added}: running"
}

test "milk that's going down can't count on water that's kept for loaves which set off earlier" {
  loaves = List.filled(3, (Cargo.bread, Side.up))
  var cableway = two_way_loop(20, loaves, [(:milk, :if_it_lifts), (:water, :for_bread)])
  pass_minutes(edit cableway, 1)
  add_shopping(edit cableway, :milk, :down)
  for _ in 1..11 {
    expect loaded(cableway) == "bread 1, bread 1, bread 1, water 6: running"
    pass_minutes(edit cableway, 1)
  }

  expect loaded(cableway) == "milk 3: running" and cableway.butts.kilos(:cleo) == 14
}

// Whether these parcels could all clip on together under "if it lifts", going by NOTES.md.
fn could_go_together(cableway: Cableway, group: [Waiting]) -> Bool {
  rope = cableway.loops[0]
  climbing = group.filter(each => each.place == rope.bottom).map(each => each.parcel.cargo)
  is_for_bread =
    group.any(each => each.parcel.cargo is :bread) and climbing.all(cargo => cargo is :bread)
  above = cableway.waiting.filter(each => each.place == rope.top).map(each => each.parcel.cargo)
  weights = above.filter(cargo => not cargo.is_shopping())
    + List.filled(cableway.butts.kilos(rope.top), Cargo.water)
  descending = group.filter(each => each.place == rope.top).map(each => each.parcel.cargo)
    + weights.filter(cargo => match rope.rules.on(cargo) {
      :always | :for_shopping => true
      :for_bread => is_for_bread
      :if_it_lifts | :barred => false
    })

  at_top = rope.baskets.filter(basket => basket.height == rope.length)
  at_top.sum(basket => Int(basket.load.kilos())) + descending.sum(cargo => Int(cargo.kilos))
    > rope.weight(:up)
      + climbing.sum(cargo => Int(cargo.kilos))
      + rope.friction() / if rope.is_running { 2 } else { 1 }
}

test "no shopping is left behind that could have gone, alone or together" {
  var cableway = drawn_loop(each(0..draws))
  loading.load(edit cableway, 0)

  var groups: List<List<Waiting>> = [[]]
  for left in cableway.waiting {
    if left.parcel.cargo.is_shopping() and cableway.loops[0].rules.allow(left.parcel.cargo) {
      groups += groups.map(group => group + [left])
    }
  }

  expect not groups[1..].any(group => could_go_together(cableway, group))
}

test "shopping that waited until it would lift arrives, whichever way it's going" {
  var cableway = drawn_loop(each(0..draws))
  for cargo in Cargo.all {
    if cargo.is_shopping() { set_rule(edit cableway, 0, cargo, :if_it_lifts) }
  }

  earlier = cableway.loops[0].baskets.size
  loading.load(edit cableway, 0)
  sent = cableway.loops[0].baskets[earlier..].filter_map(basket => basket.load.parcel_inside())
  for _ in 0..cableway.loops[0].length {
    cableway.turn(0)
    loading.load(edit cableway, 0)
  }

  arrived = cableway.hand_over()
  expect sent.all(parcel => not parcel.cargo.is_shopping() or arrived.has(parcel))
}

test "shopping that waited until it would lift never stops, whatever happens around it" {
  set_time_limit(120s)
  var promises_behind_others = 0
  for seed in 0..draws {
    var cableway = drawn_loop(seed), luck = random.new(seed + draws), minutes_promised = 0
    for _ in 0..2 * cableway.loops[0].length {
      was_moving = stalls.statuses(cableway)[0] is :running
      for basket in load_and_list(edit cableway) {
        if cableway.loops[0].rules.on(basket.load.cargo()) is :if_it_lifts {
          minutes_promised = cableway.loops[0].length
          if was_moving { promises_behind_others += 1 }
        } else if basket.side is :up {
          minutes_promised = 0  // Shopping has joined under "always".
        }
      }

      cableway.turn(0)
      expect minutes_promised <= 0 or cableway.loops[0].is_running
      minutes_promised -= 1
      if luck.below(6) == 0 { disturb_loop(edit cableway, edit luck) }
    }
  }

  // The draws have to reach the hard case, where earlier weight is still moving the loop.
  expect promises_behind_others >= 100
}

// Whether a loop runs for its whole length on just the weight that's aboard now.
fn goes_all_the_way(rope: Loop) -> Bool {
  var alone = copy rope
  for _ in 0..rope.length {
    _ = alone.turn()
    if not alone.is_running { return false }
  }

  true
}

test "in random play, shopping that waited until it would lift has the weight to go all the way" {
  set_time_limit(120s)
  var lifted_behind_others = 0
  for seed in 0..8 {
    var village = connected_village(seed)
    for cargo in [Cargo.bread, Cargo.milk, Cargo.potatoes] {
      set_everywhere(edit village.cableway, cargo, :if_it_lifts)
    }

    watch_loading(village, seed, (before, after, line) => {
      rope = after.loops[line]
      added = rope.baskets[before.loops[line].baskets.size..].map(basket => basket.load.cargo())

      // Shopping that always clips on may still stall the loop, so it's the last one that counts.
      last = added.last_where(cargo => cargo.is_shopping()) else return
      if rope.rules.on(last) is not :if_it_lifts { return }
      expect goes_all_the_way(rope)
      if before.loops[line].weight(:down) > 0 { lifted_behind_others += 1 }
    })
  }

  // The play has to reach the hard case, where other weight is already going down.
  expect lifted_behind_others >= 10
}
