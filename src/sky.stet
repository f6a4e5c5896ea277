// The light at each time of day, and what's in the sky.
import ./canvas { Percent, Rgb, rgb }
import ./clock { day, hour }

const dawn = 4 * hour
const dusk = 19 * hour
const twilight = 2 * hour

pub data Sky { now: Int, is_raining: Bool }

// Rises from 0 to 100 through dawn, and falls again through dusk.
pub fn Sky.daylight(self) -> Percent {
  minute = @now % day
  (min(minute - dawn, dusk + twilight - minute) * 100 / twilight).clamp(0, 100)
}

pub fn Sky.is_dark(self) -> Bool { @daylight() < 50 }

// The sky's color at `depth` of the way down the picture.
pub fn Sky.color(self, depth: Percent) -> Rgb {
  night = rgb(0x070b22).toward(rgb(0x1c2650), depth)
  noon = rgb(0x4a8fd0).toward(rgb(0xd4ecf6), depth)
  glow = 100 - (2 * @daylight() - 100).abs()
  clear =
    night.toward(noon, @daylight()).toward(rgb(0xff8a4c), glow * min(25 + depth * 3 / 2, 100) / 100)
  if @is_raining { clear.toward(@shade(rgb(0x6c7680)), 70) } else { clear }
}

// How something of this color looks in this light.
pub fn Sky.shade(self, color: Rgb) -> Rgb {
  color.toward(rgb(0x0a1024), (100 - @daylight()) * 65 / 100 + if @is_raining { 12 } else { 0 })
}

// The sun or the moon, with how far it is across the sky.
pub data Lamp { glyph: Str, color: Rgb, progress: Percent }

pub fn Sky.lamp(self) -> Lamp {
  sun_minutes = dusk + twilight - dawn
  since_dawn = (@now - dawn).floor_mod(day)
  if since_dawn < sun_minutes {
    Lamp { glyph: "●", color: rgb(0xfff3a0), progress: since_dawn * 100 / sun_minutes }
  } else {
    Lamp {
      glyph: "☾",
      color: rgb(0xe8ecff),
      progress: (since_dawn - sun_minutes) * 100 / (day - sun_minutes),
    }
  }
}

test "it's dark at midnight, and light for every baking" {
  expect Sky { now: day, is_raining: false }.daylight() == 0
  expect Sky { now: day + each(6, 12, 18) * hour, is_raining: false }.daylight() == 100
}

test "every minute's colors are in range" {
  for now in 0..day {
    sky = Sky { now, is_raining: now % 2 == 0 }
    expect sky.color(0) != sky.color(100) and sky.lamp().progress < 100
  }
}
