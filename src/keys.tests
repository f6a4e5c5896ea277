// The keys for the clock, and keys that are pressed at random.
import random
import ./helpers/game { Game, shift_tab }

test "the clock runs, pauses and speeds up" {
  var game = Game()
  expect game.wait(150ms).contains("05:41")
  expect game.press(" ").contains("PAUSED") and game.wait(1s).contains("05:41")
  expect game.press(" +++").contains("12×") and game.wait(50ms).contains("05:45")
  expect game.press("-----").contains("½×")
}

test "`=` speeds the clock up as `+` does, as far as 12×" {
  var game = Game(seed: 0)
  expect game.screen().contains("05:40  1×")
  for speed in ["3×", "12×", "12×"] { expect game.press("=").contains("05:40  {speed}") }
}

test "no keys lose a parcel or a meter of rope, or leave a loop selected that isn't there" {
  set_time_limit(120s)
  seed = each(0..4)
  keys: List<Text> = ["h", "j", "k", "l", "\r", "\r", "\r", "\t", shift_tab]
    + ["x", "c", "a", "1", "2", "3", "4", "5", "6", "?"]
  var game = Game(), luck = random.new(seed)
  for _ in 0..150 {
    before = copy game.app.village.cableway
    (key, had_selection) = (keys[luck.below(keys.size)], game.app.selected is not none)
    _ = game.press(key)
    after = copy game.app.village.cableway
    expect after.parcels().sorted_by(parcel => parcel.id)
      == before.parcels().sorted_by(parcel => parcel.id)
    expect after.spare_rope() + after.loops.sum(rope => Int(rope.length)) == before.rope_owned
    if game.app.selected is some(line) {
      expect line < after.loops.size
    } else {
      expect not had_selection or key == "x"
    }

    _ = game.skip_to(game.app.village.now + luck.below(30))
  }
}
