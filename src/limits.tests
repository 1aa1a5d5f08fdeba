import ./samples { rigging, square, steel, surveyed, top_heavy }
import ./sizing

test "rounding the ballast up buys a little more wind than was asked for" {
  // With light tensions an anchor needs 133.5 kg at 36 km/h, so its 150 kg last until 38 km/h.
  yard = surveyed(square)
  anchors =
    List.filled_by(4, spot => layout.Anchor { stay: trial.Stay { spot, tension: 5 }, bags: 6 })
  expect top_speed(Layout { anchors, lean: 0.0 }, yard, true, 300) == 38
  expect top_speed(Layout { anchors, lean: 0.0 }, yard, true, 20) == 20
  expect top_speed(Layout { anchors: anchors[..3], lean: 0.0 }, yard, true, 300) is none
}

test "a limit comes down until it holds between the coarse directions too" {
  (yard, rigged) = (surveyed(steel), rigging([(73, 16), (47, 13), (28, 15), (6, 18)]))
  expect top_speed(rigged, yard, true, 300) == 38
  expect wind_limit(rigged, yard, true, :coarse, 300) == 37
}

test "a limit comes down until the pole has its reserve" {
  (yard, rigged) = (surveyed(top_heavy), rigging([(73, 8), (24, 6), (121, 11)]))
  expect top_speed(rigged, yard, true, 300) == 32
  expect wind_limit(rigged, yard, true, :coarse, 300) == 29
  expect sizing.in_full(yard, rigged.stays(), none) fails :unstable
  expect sizing.in_full(yard, rigging([(76, 0), (25, 0), (125, 0)]).stays(), none) fails :no_reserve
}

test "layouts share the lower of each limit, and have none if one fails in a calm" {
  // Tight ropes run out of ballast, and loose ones let the pole lean.
  yard = surveyed(square.replace("weight=40", "weight=40 max-lean=0.3"))
  (tight, loose) = (rigging(List.filled(4, (35, 9))), rigging(List.filled(4, (5, 9))))
  alone =
    [tight, loose].map(rigged => Limits.highest(rigged, yard, :coarse) else panic("it stands"))
  expect alone[0] != alone[1]
  expect Limits.shared_by([tight, loose], yard, :coarse, greatest) == Limits {
    take_down: min(alone[0].take_down, alone[1].take_down),
    bare_limit: min(alone[0].bare_limit, alone[1].bare_limit),
  }

  expect Limits.shared_by([loose, rigging(List.filled(4, (99, 9)))], yard, :coarse, greatest)
    is none
}
