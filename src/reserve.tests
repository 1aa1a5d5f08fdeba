import ./samples { narrow_valley, rigging, square, surveyed, top_heavy, with_tolerance }

test top_gust {
  1   => 2
  30  => 33
  33  => 37
  300 => 330
}

test "a pole that falls in a wind of 33 km/h keeps its reserve only up to 29" {
  (yard, stays) = (surveyed(top_heavy), rigging([(73, 0), (24, 0), (121, 0)]).stays())
  expect stays_up(yard, stays, Weather { speed: 32, has_banners: true })
  expect not stays_up(yard, stays, Weather { speed: 33, has_banners: true })
  expect keeps(yard, stays, true, 29, :coarse) and not keeps(yard, stays, true, 30, :coarse)
  expect keeps(yard, stays, false, 30, :coarse)
}

test "in its reserve a pole may pass its lean limit, but not by more than 5°" {
  // On these ropes it leans between 7° and 7.5° in this wind.
  stays = rigging([(5, 0), (5, 0), (5, 0), (5, 0)]).stays()
  gale = Weather { speed: 65, has_banners: true }
  stretchy = square.replace("stretch=1 ", "stretch=8 ")
  expect stays_up(surveyed(stretchy.replace("weight=40", "weight=40 max-lean=2.5")), stays, gale)
  expect not stays_up(surveyed(stretchy.replace("weight=40", "weight=40 max-lean=2")), stays, gale)
}

fn keeps_in_a_plan(text: Str, stays: [Stay]) -> Bool {
  yard = surveyed(text)
  keeps(yard, stays, true, yard.site.wind.banners, top_sweep_for(yard.site.rope))
}

test "with a tolerance, a fall between two coarse directions is found" {
  // Let down from 8°, it falls in a wind of 26 km/h from 172.75°.
  text = narrow_valley.replace("weight=400", "weight=479.1 max-lean=8")
  stays = rigging([(222, 0), (178, 0), (45, 0)]).stays()
  expect keeps_in_a_plan(text, stays)
  expect not keeps_in_a_plan(with_tolerance(text, 5), stays)
}

test "a pole that rests in a narrow valley keeps its reserve in a plan" {
  stays = rigging([(222, 0), (178, 0), (each(45, 46), 0)]).stays()
  expect keeps_in_a_plan(with_tolerance(narrow_valley, each(0, 5)), stays)
}
