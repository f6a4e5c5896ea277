// The weather over many days, and how the map shows it.
import ./helpers/game { Game }
import ./helpers/setup { connected_village, on_day, run_until, village_without_loops }
import ./village { Village, jump_to }

test "the forecast comes true" {
  var village = Village.new(3), seen = Set.of([village.weather.today])
  for days in 1..=6 {
    forecast = village.weather.tomorrow
    run_until(edit village, days * day)
    expect village.weather.today == forecast
    seen.add(forecast)
  }

  expect seen.size > 1
}

test "summer is dry, autumn is wet, and the forecast stays true as seasons change" (seed: Int) {
  var village = Village.new(seed)
  for number in 2..=33 {
    forecast = village.weather.tomorrow
    jump_to(edit village, on_day(number))
    expect village.weather.today == forecast

    has_rain =
      List.filled_by(24, at => on_day(number, at)).any(now => village.weather.is_raining(now))
    if number is 5..=8 | 21..=24 { expect forecast is :dry and not has_rain }
    if number is 9..=12 | 25..=28 { expect forecast is not :dry and has_rain }
  }
}

test "each kind of weather that a season has is about as likely as the others" {
  (number, kinds) = each((4, 3), (9, 2), (12, 2), (13, 3), (16, 3), (17, 3))
  var counts = Map<Outlook, Int>()
  for seed in 0..600 {
    var village = Village.new(seed)
    jump_to(edit village, on_day(number - 1))
    counts.increment(village.weather.tomorrow)
  }

  expect counts.size == kinds and counts.all((_, count) => (count - 600 / kinds).abs() < 45)
}

test "dew still falls in summer" {
  var village = village_without_loops(each(0..4))
  for number in 4..=5 { jump_to(edit village, on_day(number)) }
  before = village.cableway.butts.kilos(:well)
  run_until(edit village, on_day(8, 23, 59))
  expect village.cableway.butts.kilos(:well) == before + 4 * 3
}

test "a seed gives the same weather however the game is played" {
  var idle = Village.new(7), busy = connected_village(7)
  run_until(edit idle, 3 * day)
  run_until(edit busy, 3 * day)
  expect idle.weather == busy.weather
}

test "the moon comes out on a clear night, and rain is drawn when it falls" {
  var game = Game(), has_seen_moon = false
  for hours in 6..50 {
    screen = game.skip_to(hours * hour)
    expect screen.contains("╎") == game.app.village.weather.is_raining(hours * hour)
    if screen.contains("☾") { has_seen_moon = true }
  }

  expect has_seen_moon
}
