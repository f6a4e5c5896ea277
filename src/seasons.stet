// The year, which has four seasons of four days each.
import ./clock { day, hour }

pub const days_in_season = 4
pub const days_in_year = 4 * days_in_season

pub table Season | title: Str {
  spring         | "Spring"
  summer         | "Summer"
  autumn         | "Autumn"
  winter         | "Winter"
}

pub fn season_at(now: Int) -> Season { Season.all[now / day / days_in_season % Season.all.size] }

// Which of its season's days it is, counting from 1.
pub fn day_of_season(now: Int) -> Int { now / day % days_in_season + 1 }

// The season that's announced in this minute, which is the next one at noon on the day before it.
pub fn announced_at(now: Int) -> Season? {
  if day_of_season(now) == days_in_season and now % day == 12 * hour {
    season_at(now + day)
  } else {
    none
  }
}

const frost_lifts = 9 * hour
const frost_falls = 17 * hour

pub fn has_frost(now: Int) -> Bool {
  // It's on Days 13 to 16 of each year, until 08:59 and again from 17:00.
  claim if now >= 0 {
    result == (now / 1440 % 16 + 1 is 13..=16 and now % 1440 / 60 is 0..=8 | 17..=23)
  }

  season_at(now) is :winter and not frost_lifts <= now % day < frost_falls
}

test "Day 1 begins spring, each season has four days, and the year repeats" {
  (number, season, of_season) = each(
    (1, Season.spring, 1),
    (4, Season.spring, 4),
    (5, Season.summer, 1),
    (8, Season.summer, 4),
    (9, Season.autumn, 1),
    (12, Season.autumn, 4),
    (13, Season.winter, 1),
    (16, Season.winter, 4),
    (17, Season.spring, 1),
    (22, Season.summer, 2),
    (1615, Season.winter, 3),
  )

  now = (number - 1) * day + each(0, day - 1)
  expect season_at(now) == season and day_of_season(now) == of_season
}
