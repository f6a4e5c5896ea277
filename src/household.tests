// The minutes of the day at which this cargo is due.
fn times_of(errands: [Errand], cargo: Cargo) -> List<Int> {
  errands.filter(errand => errand.cargo == cargo).map(errand => errand.due % day)
}

test "a loaf is warm for an hour exactly" {
  loaf = Parcel { id: 0, cargo: :bread, home: :ada, packed_at: 100 }
  expect is_warm(loaf, 160) and not is_warm(loaf, 161)
}

test "contentment takes three warm loaves and all the groceries" {
  warm = Loaf { baked_at: 0, came_at: 0, was_warm: true }
  milk = Parcel { id: 0, cargo: :milk, home: :ada, packed_at: 0 }
  ada = Household { home: :ada, loaves: [warm, warm, warm] }
  expect ada.is_content([Parcel { ..milk, home: :dov }, Parcel { ..milk, cargo: :jars }])
  expect not ada.is_content([milk])
  expect not Household { ..ada, loaves: [warm, warm, Loaf { ..warm, was_warm: false }] }.is_content(
    []
  )
}

test "a day's errands are the ones that a household has, at their times" (seed: u8, home: Place) {
  var rng = random.new(seed), potato_days = List<Int>()
  for today in 0..4 {
    errands = plan_day(home, today * day, edit rng)
    expect errands.all(errand => errand.home == home and errand.due / day == today)
    expect times_of(errands, :bread) == [360, 720, 1080] and times_of(errands, :jars).is_empty()
    expect times_of(errands, :milk) is [minute] and minute < 12 * hour
    expect 1 <= times_of(errands, :laundry).size <= 2
    for due in times_of(errands, :potatoes) {
      expect 12 * hour <= due < 18 * hour
      potato_days.push(today)
    }
  }

  expect potato_days is [0, 2] | [1, 3]
}

test "some days have one load of laundry, and some have two" {
  var rng = random.new(0), loads = Set<Int>()
  for _ in 0..20 {
    loads.add(times_of(plan_day(:ada, 0, edit rng), :laundry).size)
  }

  expect loads == Set.of([1, 2])
}

test "potatoes are due every afternoon in autumn, and every other one otherwise" (seed: u8) {
  (home, new_year) = (each(hill.homes()), each(0, 16))
  var rng = random.new(seed), potato_days = List<Int>()
  for number in 1..=16 {
    for due in times_of(plan_day(home, (new_year + number - 1) * day, edit rng), :potatoes) {
      expect 12 * hour <= due < 18 * hour
      potato_days.push(number)
    }
  }

  expect potato_days is [1, 3, 5, 7, 9, 10, 11, 12, 13, 15] | [2, 4, 6, 8, 9, 10, 11, 12, 14, 16]
}
