import ./samples { rigging, square, surveyed, with_tolerance }

fn corner_tensions(percent: Int) -> List<List<Int>> {
  rope = surveyed(with_tolerance(square, percent)).site.rope
  corners(rope, rigging([(42, 0), (30, 0)]).stays()).map(mix => mix.map(stay => stay.tension))
}

test corner_tensions {
  0  => [[42, 30]]
  1  => [[43, 31], [41, 31], [43, 29], [41, 29]]
  20 => [[51, 36], [33, 36], [51, 24], [33, 24]]
  50 => [[63, 45], [21, 45], [63, 15], [21, 15]]
}
