// Each day's weather, and the rain and dew that fill the butts.
import random { Rng }
import ./clock { day, hour }
import ./hill
import ./seasons { Season }

pub table Outlook | wet_hours: u8 {
  dry             | 0
  showers         | 4
  rain            | 9
}

pub type Weather {
  pub readonly today: Outlook,
  pub readonly tomorrow: Outlook,
  wet_hours: List<Int>,
}

// The weather that a day may have. Each is as likely as the others.
fn outlooks_in(season: Season) -> List<Outlook> {
  match season {
    :spring | :winter => [:dry, :showers, :rain]
    :summer => [:dry]
    :autumn => [:showers, :rain]
  }
}

fn pick_outlook(season: Season, edit rng: Rng) -> Outlook {
  outlooks = outlooks_in(season)
  outlooks[rng.below(outlooks.size)]
}

// A day that has this outlook, with a forecast for the next.
pub fn Weather.new(today: Outlook, season_tomorrow: Season, edit rng: Rng) -> Weather {
  wet_hours = rng.sample(List.filled_by(24, at => Int(at)), today.wet_hours)
  Weather { today, tomorrow: pick_outlook(season_tomorrow, edit rng), wet_hours }
}

pub fn Weather.is_raining(self, now: Int) -> Bool { @wet_hours.has(now % day / hour) }

// A landing has a wider roof than a home, so it catches more.
table minutes_per_kilo(role: hill.Role) -> Int {
  :landing       => 10
  :home or :shop => 15
}

const dew_time = 4 * hour
const dew_kilos = 3

// The kilos of rain or dew that run into a butt in this minute.
pub fn Weather.catch_at(self, role: hill.Role, now: Int) -> u16 {
  rain: u16 = if @is_raining(now) and now % minutes_per_kilo(role) == 0 { 1 } else { 0 }
  if now % day == dew_time { rain + dew_kilos } else { rain }
}

test "a day's catch follows its outlook" (seed: u8) {
  (outlook, at_home, on_landing) =
    each((Outlook.dry, 3, 3), (Outlook.showers, 19, 27), (Outlook.rain, 39, 57))
  var rng = random.new(seed), home = 0, landing = 0
  weather = Weather.new(outlook, :spring, edit rng)
  for now in day..2 * day {
    home += weather.catch_at(:home, now)
    landing += weather.catch_at(:landing, now)
  }

  expect (home, landing) == (at_home, on_landing)
}

test "dew falls at 04:00" {
  var rng = random.new(0)
  expect Weather.new(:dry, :spring, edit rng).catch_at(each(hill.Role.all), day + 4 * hour) == 3
}
