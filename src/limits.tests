import ./samples { rigging, square, steel, surveyed, top_heavy }
import ./search

test "rounding the ballast up buys a little more wind than was asked for" {
  // With light tensions an anchor needs 133.5 kg at 36 km/h, so its 150 kg last until 38 km/h.
  yard = surveyed(square)
  anchors =
    List.filled_by(4, spot => layout.Anchor { stay: trial.Stay { spot, tension: 5 }, bags: 6 })
  expect top_speed(Layout { anchors, lean: 0.0 }, yard, true, 300) == 38
  expect top_speed(Layout { anchors, lean: 0.0 }, yard, true, 20) == 20
  expect top_speed(Layout { anchors: anchors[..3], lean: 0.0 }, yard, true, 300) is none
}

test "a limit comes down until it holds between the coarse directions too" {
  (yard, rigged) = (surveyed(steel), rigging([(73, 16), (47, 13), (28, 15), (6, 18)]))
  expect top_speed(rigged, yard, true, 300) == 38
  expect wind_limit(rigged, yard, true, 300) == 37
}

test "a limit comes down until the pole has its reserve" {
  (yard, rigged) = (surveyed(top_heavy), rigging([(73, 8), (24, 6), (121, 11)]))
  expect top_speed(rigged, yard, true, 300) == 32
  expect wind_limit(rigged, yard, true, 300) == 29
  expect search.sized_in_full(yard, rigged.stays(), none) fails :unstable
  expect search.sized_in_full(
    yard,
    rigging([(76, 0), (25, 0), (125, 0)]).stays(),
    none,
  ) fails :no_reserve
}
