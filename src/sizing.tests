import ./samples { inner_peak, rigging, square, surveyed, top_heavy, with_tolerance }

test "a layout is sized for the corners of its ranges, and fails if one of them does" {
  stays = rigging(List.filled(4, (40, 0))).stays()
  expect in_full(surveyed(square), stays, none)?.bags() == 32
  expect in_full(surveyed(with_tolerance(square, 50)), stays, none)?.bags() == 44

  barely = rigging([(97, 0), (32, 0), (160, 0)]).stays()
  expect in_full(surveyed(top_heavy), barely, none) is not none
  expect in_full(surveyed(with_tolerance(top_heavy, 10)), barely, none) fails :no_reserve
}

test "a layout is sized for a peak inside its ranges" {
  (yard, stays) = (surveyed(inner_peak), rigging([(20, 0), (26, 0), (19, 0), (23, 0)]).stays())
  at_corners = for_mixes(yard, stays, mixes.to_check(yard, stays), none, :careful)
  expect at_corners.map(found => found.anchors[0].bags) == 61
  expect in_full(yard, stays, none).map(found => found.anchors[0].bags) == 62
}
