import ./samples { square, surveyed }

const breeze = Weather { speed: 36, has_banners: true }

fn sized(text: Str, to_beat: Cost?) -> Layout? {
  ballasted(surveyed(text), List.filled_by(4, spot => Stay { spot, tension: 5 }), [breeze], to_beat)
}

fn bags_at_each(text: Str) -> List<Int> {
  (sized(text, none) else panic("there's nothing to beat")).anchors.map(anchor => Int(anchor.bags))
}

test "each anchor gets the ballast for its own worst wind, on its own ground" {
  // The windward rope lifts 33.8 kg and drags 25.6 kg, so it needs 1.5 × (33.8 + 25.6 / 0.5) =
  // 127.5 kg. Where the friction is 0.25, it needs 204.3 kg.
  expect bags_at_each(square) == [6, 6, 6, 6]
  expect bags_at_each(square.replace("0,-6 friction=0.5", "0,-6 friction=0.25")) == [6, 6, 9, 6]
}

test "a spot takes no more bags than it has room for" {
  expect bags_at_each(square.replace("east 6,0", "east 6,0 max-bags=6")) == [6, 6, 6, 6]
  expect sized(square.replace("east 6,0", "east 6,0 max-bags=5"), none) fails :too_many_bags
}

test "only a layout that costs less is returned" {
  expect sized(square, (25, 3, 0.0)) is not none
  expect sized(square, (24, 4, 1.0)) is not none
  expect sized(square, each((23, 5, 1.0), (24, 3, 1.0), (24, 4, 0.1))) is none
}

test "the check passes the sized ballast, but not a bag less or a stronger wind" {
  yard = surveyed(square)
  var layout = sized(square, none) else panic("there's nothing to beat")
  expect layout.withstands(yard, breeze)
  expect not layout.withstands(yard, Weather { ..breeze, speed: 40 })

  layout.anchors[each(0..4)].bags -= 1
  expect not layout.withstands(yard, breeze)
}

test "no ballast makes up for a side that has no rope" {
  anchors = List.filled_by(3, spot => Anchor { stay: Stay { spot, tension: 5 }, bags: 1000 })
  expect not Layout { anchors, lean: 0.0 }.withstands(surveyed(square), breeze)
}
