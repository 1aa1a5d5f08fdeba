import ./samples { square, surveyed }

test "rounding the ballast up buys a little more wind than was asked for" {
  // With light tensions an anchor needs 127.5 kg at 36 km/h, so its 150 kg last until 39 km/h.
  yard = surveyed(square)
  anchors =
    List.filled_by(4, spot => layout.Anchor { stay: trial.Stay { spot, tension: 5 }, bags: 6 })
  expect top_speed(Layout { anchors, lean: 0.0 }, yard, true, 300) == 39
  expect top_speed(Layout { anchors, lean: 0.0 }, yard, true, 20) == 20
  expect top_speed(Layout { anchors: anchors[..3], lean: 0.0 }, yard, true, 300) is none
}

test "a plan's limits are the last speeds that it withstands" {
  yard = surveyed(square)
  plan = make(yard)
  expect plan.layout.bags() == 24
  expect not plan.layout.withstands(yard, Weather { speed: plan.take_down + 1, has_banners: true })
  expect not plan.layout.withstands(yard, Weather {
    speed: plan.bare_limit + 1,
    has_banners: false,
  })
}

test "the storm decides the ballast when it's the harder test" {
  plan = make(surveyed(square.replace("storm=54", "storm=100")))
  expect plan.bare_limit >= 100 and plan.take_down > 50 and plan.layout.bags() > 24
}

test "a pole that's too heavy for its ropes gets no plan" {
  text = square.replace("weight=40", "weight=4000").replace("stretch=1 at=200", "stretch=20 at=100")
  yard = surveyed(text)
  _ = make(yard) catch none_found {
    expect none_found.rejected.keys() == [:unstable]
    return
  }

  panic("it was given a plan")
}
