// How cargo looks: a letter on a colored tile, with a count if there are several.
import ./canvas { Canvas, Rgb, rgb }
import ./cargo { Cargo, Load }
import ./household

pub data Token { text: Text, color: Rgb }

pub const ink = rgb(0x1c1814)

pub table of_cargo(cargo: Cargo) -> Token {
  :bread    => Token { text: "B", color: rgb(0xffa630) }
  :milk     => Token { text: "m", color: rgb(0xffffff) }
  :potatoes => Token { text: "p", color: rgb(0xc79a66) }
  :laundry  => Token { text: "L", color: rgb(0xf2a0c8) }
  :jars     => Token { text: "j", color: rgb(0x8fdcb4) }
  :water    => Token { text: "~", color: rgb(0x6cb8ff) }
}

pub const cold_bread = Token { text: "b", color: rgb(0x9aa4b4) }

fn of_load(load: Load, now: Int) -> Token {
  if load is :parcel(parcel) and parcel.cargo is :bread and not household.is_warm(parcel, now) {
    return cold_bread
  }

  of_cargo(load.cargo())
}

// One token for each kind of load. Water counts by the kilo.
pub fn of_loads(loads: [Load], now: Int) -> List<Token> {
  var counts = Map<Token, Int>()
  for load in loads.sorted_by(each => Int(each.cargo())) {
    counts.get_or_insert(of_load(load, now), 0) += if load is :water(kilos) {
      Int(kilos)
    } else {
      1
    }
  }

  counts.map((token, count) => if count == 1 {
    token
  } else {
    Token { ..token, text: "{token.text}{count}" }
  })
}

pub fn width(row: [Token]) -> Int { row.sum(token => token.text.size) }

pub fn draw(edit canvas: Canvas, column: Int, row: Int, tiles: [Token]) {
  for at, token in tiles {
    canvas.write(column + width(tiles[..at]), row, token.text, ink, token.color)
  }
}

test "loads are counted by kind, and bread that's gone cold looks different" {
  loaves = [0, 50, 60].map(packed_at => Load.parcel(cargo.Parcel {
    id: 0,
    cargo: :bread,
    home: :ada,
    packed_at,
  }))

  row = of_loads([Load.water(3), Load.water(4)] + loaves, 100)
  expect row.map(token => token.text).join(" ") == "b B2 ~7"
}
