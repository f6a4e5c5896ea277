// What the status line says of the place at the cursor.
import ./cargo { Cargo }
import ./helpers/game { Game, up }
import ./helpers/setup { on_day }

test "the status line counts what's at the cursor" {
  var game = Game()
  expect game.skip_to(on_day(1, 6)).contains("Bakery: bread ×6")
  expect game.press(up).contains("Ada: water 15/20 kg")
}

test "a place's status line has its butt's size and state, and the prices of what's for sale" {
  var game = Game()
  game.app.village.cableway.add_rope(75)
  expect game.status() == "Bakery: nothing is waiting"
  _ = game.press(up)
  expect game.status() == "Ada: water 15/20 kg · b bigger 10 m · w wrap 15 m"

  game.app.village.cableway.set_frost(true)
  for (keys, line) in [
    ("b", "Ada: water 15/40 kg, frozen · b bigger 20 m · w wrap 15 m"),
    ("w", "Ada: water 15/40 kg, wrapped · b bigger 20 m"),
    ("bb", "Ada: water 15/80 kg, wrapped"),
  ] {
    _ = game.press("{keys}\t")
    expect game.status() == line
  }
}

test "however crowded a place is, its status line has every parcel and both prices" {
  words = "bread ×7, milk ×7, potatoes ×7, laundry ×14, jars ×14"
  (columns, ending) = each(
    (80, "B7 m7 p7 L14 j14 · b 30 m · w 15 m"),
    (103, "B7 m7 p7 L14 j14 · b 30 m · w 15 m"),
    (104, "{words} · b 30 m · w 15 m"),
    (116, "{words} · b bigger 30 m · w wrap 15 m"),
  )

  var game = Game((columns, 24))
  _ = game.press("x\tx\tx\t")
  edit cableway = game.app.village.cableway

  // This is as many parcels as the village can have at once.
  for kind in [Cargo.bread, Cargo.milk, Cargo.potatoes] {
    cableway.string(if kind is :bread { :bakery } else { :grocer }, :well)
    cableway.string(:well, :chapel)
    for home in hill.homes() { cableway.pack(kind, home, 340) }
    for _ in 0..2 {
      rope = copy cableway.loops[0]
      for waiting in cableway.waiting.filter(other => other.place == rope.bottom) {
        cableway.clip_parcel(0, :up, waiting)
      }

      cableway.fill_butt(rope.top, 60)
      cableway.clip_water(0, 40)
      for _ in 0..rope.length { cableway.turn(0) }
      cableway.take_down(0)
    }
  }

  for kind in [Cargo.laundry, Cargo.jars] {
    for _ in 0..14 { cableway.pack(kind, :chapel, 340) }
  }

  cableway.set_frost(true)
  game.app.cursor = :chapel
  expect game.status() == "Chapel: water 20/60 kg, frozen, {ending}"
}
