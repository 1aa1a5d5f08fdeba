import ./samples { rigging, square, surveyed, with_tolerance }

test "a layout that's ruled out gives way to another" {
  set_time_limit(120s)
  yard = surveyed(
    square.replace("banners=36 storm=54", "banners=9 storm=9") + "anchor lawn -7,0 friction=0.9\n"
  )
  best = choose(yard, []).stays()
  expect choose(yard, [best]).stays() != best
}

test "a later search's layout is taken if it's the only one, and never if it has more sandbags" {
  (cheap, dear) = (rigging([(9, 2), (9, 2), (9, 2)]), rigging([(9, 2), (9, 2), (9, 3)]))
  pairs: List<(Layout?, Layout?)> = [(cheap, dear), (dear, cheap), (cheap, none), (none, cheap)]
  for (new, best) in pairs {
    expect unless_dearer(new, best) == cheap and if_fewer_bags(new, best) == cheap
  }
}

test "with as many sandbags, stepping wins a tie, and the second tuning loses even with less lean" {
  (kept, new) = (rigging([(9, 2), (9, 2), (9, 2)]), rigging([(8, 2), (8, 2), (8, 2)]))
  expect unless_dearer(new, kept) == new
  expect unless_dearer(Layout { ..new, lean: 1.0 }, kept) == kept
  expect if_fewer_bags(new, Layout { ..kept, lean: 1.0 })?.anchors == kept.anchors
}

test "a site that has a layout is only tuned again with two use lines, five ropes and no ranges" {
  (uses, max_count, tolerance) = (each(1, 2), each(4, 5), each(0, 5))
  text = square.replace("rope ", "rope max-count={max_count} ")
    + ["use east\n", "use west\n"][..uses].join("")
  on = surveyed(with_tolerance(text, tolerance)).site
  expect is_worth_tuning_again(on) == ((uses, max_count, tolerance) == (2, 5, 0))
  expect is_worth_stepping(on) == (tolerance == 0)
}
