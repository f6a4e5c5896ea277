// A loop from the bakery to Ada's, with her loaf and her laundry clipped on.
fn loaded_cableway() -> Cableway {
  var cableway = Cableway.new(20)
  cableway.string(:ada, :bakery)
  cableway.pack(:bread, :ada, 0)
  cableway.pack(:laundry, :ada, 0)
  cableway.clip_parcel(0, :up, cableway.waiting[0])
  cableway.clip_parcel(0, :down, cableway.waiting[0])
  cableway
}

test "a loop is refused if it's level, too long, already there or more than the spare rope" {
  var cableway = loaded_cableway()
  expect cableway.string(:bakery, :grocer) fails :level
  expect cableway.string(:ada, :ada) fails :level
  expect cableway.string(:bakery, :gita) fails :too_far
  expect cableway.string(:bakery, :ada) fails :already_strung
  expect cableway.string(:bakery, :well) fails :short_of_rope(7)
  expect cableway.loops.size == 1 and cableway.spare_rope() == 7

  cableway.add_rope(7)
  cableway.string(:bakery, :well)
  expect cableway.spare_rope() == 0
}

test "laundry lifts a loaf, and both are handed over when they arrive" {
  var cableway = loaded_cableway()
  for _ in 0..13 {
    expect cableway.hand_over().is_empty() and cableway.parcels().size == 2
    cableway.turn(0)
  }

  expect cableway.hand_over().map(parcel => parcel.cargo) == [Cargo.bread, Cargo.laundry]
  expect cableway.parcels().is_empty()
}

test "taking a loop down lowers its parcels, and gives back its rope" {
  var cableway = loaded_cableway()
  for _ in 0..12 { cableway.turn(0) }
  cableway.take_down(0)
  expect cableway.waiting.map(each => each.place) == [Place.bakery, Place.bakery]
  expect cableway.spare_rope() == 20
}

test "ballast ends up in the lower butt, to be used again" {
  var cableway = Cableway.new(20)
  cableway.string(:well, :cleo)
  cableway.fill_butt(:cleo, 10)
  cableway.clip_water(0, 4)
  for _ in 0..14 { cableway.turn(0) }
  expect cableway.butts.kilos(:cleo) == 6 and cableway.butts.kilos(:well) == 4
}

test "a parcel that changes lines is handed over just as it was packed" {
  var cableway = Cableway.new(40)
  cableway.string(:bakery, :well)
  cableway.string(:well, :cleo)
  cableway.pack(:bread, :cleo, 360)
  for line in 0..2 {
    expect cableway.hand_over().is_empty()
    cableway.clip_parcel(line, :up, cableway.waiting[0])
    cableway.fill_butt(cableway.loops[line].top, 4)
    cableway.clip_water(line, 4)
    for _ in 0..14 { cableway.turn(line) }
  }

  expect cableway.hand_over() == [Parcel { id: 0, cargo: :bread, home: :cleo, packed_at: 360 }]
}
