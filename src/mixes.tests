import ./samples { rigging, square, surveyed, with_tolerance }

fn corner_tensions(percent: Int) -> List<List<Int>> {
  rope = surveyed(with_tolerance(square, percent)).site.rope
  corners(rope, rigging([(42, 0), (30, 0)]).stays()).map(mix => mix.map(stay => stay.tension))
}

test corner_tensions {
  0  => [[42, 30]]
  1  => [[43, 31], [41, 31], [43, 29], [41, 29]]
  20 => [[51, 36], [33, 36], [51, 24], [33, 24]]
  50 => [[63, 45], [21, 45], [63, 15], [21, 15]]
}

test "a corner's index finds it without listing the others" {
  rope = surveyed(with_tolerance(square, each(0, 1, 50))).site.rope
  stays = rigging([(42, 0), (2, 0), (30, 0)]).stays()
  expect List.filled_by(corner_count(rope, 3), corner => at_corner(rope, stays, corner))
    == corners(rope, stays)
}

test "exact tensions are their own corner, even with more ropes than a corner has bits" {
  stays = List.filled_by(100, spot => Stay { spot, tension: 20 })
  expect at_corner(surveyed(square).site.rope, stays, 0) == stays
}
