import ./samples { rigging, square, surveyed, top_heavy, with_tolerance }

test top_gust {
  1   => 2
  30  => 33
  33  => 37
  300 => 330
}

test "a pole that falls in a wind of 33 km/h keeps its reserve only up to 29" {
  (yard, stays) = (surveyed(top_heavy), rigging([(73, 0), (24, 0), (121, 0)]).stays())
  expect stays_up(yard, stays, Weather { speed: 32, has_banners: true })
  expect not stays_up(yard, stays, Weather { speed: 33, has_banners: true })
  expect keeps(yard, stays, true, 29) and not keeps(yard, stays, true, 30)
  expect keeps(yard, stays, false, 30)
}

test "in its reserve a pole may pass its lean limit, but not by more than 5°" {
  // On these ropes it leans between 7° and 7.5° in this wind.
  stays = rigging([(5, 0), (5, 0), (5, 0), (5, 0)]).stays()
  gale = Weather { speed: 65, has_banners: true }
  stretchy = square.replace("stretch=1 ", "stretch=8 ")
  expect stays_up(surveyed(stretchy.replace("weight=40", "weight=40 max-lean=2.5")), stays, gale)
  expect not stays_up(surveyed(stretchy.replace("weight=40", "weight=40 max-lean=2")), stays, gale)
}

test "with a tolerance, a fall between two coarse directions is found" {
  text = """
    pole height=12 collar=10.2 diameter=0.1 weight=400
    lamp height=11.75 area=0.4 weight=4
    banner height=9.9 area=1.3 weight=1
    banner height=7.1 area=2.3 weight=1
    banner height=7.2 area=1.5 weight=1
    rope stretch=1.5 at=200 safe-load=2000 diameter=0.002 weight=0.001
    wind banners=23 storm=44
    sandbag weight=5
    anchor a -3.56,-7.14 friction=0.7
    anchor b 6.37,7.48 friction=0.7
    anchor c -9.35,6.14 friction=0.7
    """

  // It falls in a wind from 115° with rope c at 45 kg, and from 114.75° with it at 46.
  (inside, corner) =
    (rigging([(222, 0), (178, 0), (45, 0)]), rigging([(222, 0), (178, 0), (46, 0)]))
  expect not keeps(surveyed(text), inside.stays(), true, 23)
  expect keeps(surveyed(text), corner.stays(), true, 23)
  expect not keeps(surveyed(with_tolerance(text, 5)), corner.stays(), true, 23)
}
