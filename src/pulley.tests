const sack = Load.parcel(Parcel { id: 0, cargo: :potatoes, home: :ada, packed_at: 0 })

// A loop of 12 meters, whose friction is 2, with 5 kilos going up.
fn loop_with_sack(water: u16) -> Loop {
  var rope = Loop.new(:bakery, :ada, 12)
  rope.clip_on(sack, :up)
  rope.clip_on(:water(water), :down)
  rope
}

fn Loop.run(edit self, minutes: Int) {
  for _ in 0..minutes { _ = @turn() }
}

fn Loop.heights(self) -> List<Int> { @baskets.map(basket => basket.height) }

test "friction is a kilo for every eight meters" {
  (length, friction) = each((1, 1), (8, 1), (9, 2), (16, 2), (17, 3), (24, 3))
  expect Loop.new(:bakery, :ada, length).friction() == friction
}

test "a tie with the other side plus friction doesn't start a loop" {
  var rope = loop_with_sack(7)
  expect rope.turn().is_empty() and not rope.is_running
  expect rope.heights() == [0, 12] and rope.shortfall_now() == 1
}

test "one kilo more starts it, and both baskets arrive together" {
  var rope = loop_with_sack(8)
  rope.run(11)
  expect rope.heights() == [11, 1]
  expect rope.turn().map(basket => basket.load) == [sack, Load.water(8)]
  expect rope.turn().is_empty() and not rope.is_running
}

test "a running loop carries a load that couldn't have started it" {
  var rope = loop_with_sack(12)
  rope.run(1)
  rope.clip_on(sack, :up)
  rope.run(1)
  expect rope.heights() == [2, 10, 1]
}

test "a basket is left hanging when its counterweight comes off, and doesn't slide back" {
  var rope = loop_with_sack(20)
  rope.run(4)
  rope.clip_on(sack, :up)
  rope.run(100)
  expect rope.heights() == [8] and rope.shortfall_now() == 8
}
