import ./samples { inner_peak, rigging, square, surveyed }

fn planned() -> List<Stay> { rigging([(20, 0), (26, 0), (19, 0), (23, 0)]).stays() }

test "with no tolerance, there's only one mix" {
  expect find(surveyed(square), planned(), 36, 54) == [planned()]
}

test "no mix is harder than those that are found, one of which is no corner" (picks: [u8; 4]) {
  (yard, stays) = (surveyed(inner_peak), planned())
  rope = yard.site.rope
  found = find(yard, stays, 35, 40)
  expect found.any(mix => 18 < mix[1].tension < 34)

  // Each rope is at an end of its range about half the time.
  var drawn = copy stays
  for i, edit stay in drawn {
    (low, high) = (rope.low_end(stay.tension), rope.high_end(stay.tension))
    stay.tension = (stay.tension + Int(picks[i]) % 25 - 12).clamp(low, high)
  }

  weathers = [Weather { speed: 35, has_banners: true }, Weather { speed: 40, has_banners: false }]
  worst = found.map(mix => worst_figures(yard, mix, weathers, :careful) else panic("it's safe"))
  for i, figure in worst_figures(yard, drawn, weathers, :careful) else panic("it's safe") {
    expect worst.any(each => each[i] >= figure)
  }
}
