import ./plan
import ./samples { false_fall, narrow_valley, square, steel, surveyed, top_heavy, with_tolerance }
import ./site

// Takes the tension and the bags for each of a site's first spots.
fn judged(text: Str, ropes: [(Int, Int)]) -> Verdict {
  spots = surveyed(text).site.spots
  lines = List.filled_by(
    ropes.size,
    i => "rigged {spots[i].name} tension={ropes[i].0} bags={ropes[i].1}\n",
  )
  judge(surveyed(lines.join("") + text))
}

const fallen = Verdict { limits: none, reasons: [:can_fall] }

test "a mast that's rigged as its plan says gets the plan's limits, in any order" {
  text = each(square, top_heavy)
  var yard = copy surveyed(text).site
  made = plan.make(surveyed(text))
  yard.rigged = made.layout.anchors.map(each => site.Rigged {
    spot: each.stay.spot,
    tension: each.stay.tension,
    bags: each.bags,
  })

  for _ in 0..2 {
    expect as_rigged(Survey.new(yard)).anchors == made.layout.anchors
    expect judge(Survey.new(yard)) == Verdict { limits: made.limits, reasons: [] }
    yard.rigged.reverse()
  }
}

test "a rope under its least tension is all that's reported" {
  heavy = square.replace("weight=0.07", "weight=0.5")
  expect judged(heavy, [(7, 0), (6, 0)]) == Verdict { limits: none, reasons: [:too_loose(1, 7)] }
}

test "anchors that don't surround the pole let it fall, even in a calm" {
  expect judged(square, List.filled(each(1..=3), (20, 99))) == fallen
}

test "a pole with no rest can fall, and nothing else is reported" {
  text = square.replace("weight=40", "weight=4000").replace("stretch=1 ", "stretch=40 ")
  expect judged(text, List.filled(4, (20, 0))) == fallen
}

test "a pole that stands the site's winds without its reserve can fall" {
  // It falls at 33 km/h.
  ropes = [(73, 99), (24, 99), (121, 99)]
  verdict = judged(top_heavy.replace("banners=33 storm=59", "banners=30 storm=30"), ropes)
  expect verdict.reasons == [:can_fall] and verdict.limits?.take_down == 29
  expect judged(top_heavy.replace("banners=33 storm=59", "banners=29 storm=30"), ropes).reasons
    == []
}

test "the site's winds get the fine sweep" {
  // The coarse sweep passes these bags at 38 km/h.
  text = steel.replace("banners=45 storm=83", "banners=38 storm=38")
  verdict = judged(text, [(73, 16), (47, 13), (28, 15), (6, 18)])
  expect verdict.reasons == [:too_few_bags(0, 17)]
  expect verdict.limits?.take_down == 37
}

test "a pole isn't taken to fall in a wind between two coarse directions, if it rests there" {
  expect judged(false_fall, [(41, 99), (13, 99), (69, 99)]).reasons == []
}

test "a pole that's slow to settle isn't taken to have fallen" {
  text = """
    pole height=6 collar=4.1 diameter=0.1 weight=400
    banner height=3.1 area=1.5 weight=1
    banner height=4.2 area=0.6 weight=1
    banner height=4.3 area=2.0 weight=1
    rope stretch=0.05 at=200 safe-load=2000 diameter=0.012 weight=0.1
    wind banners=24 storm=58
    sandbag weight=5
    anchor a -6.17,-4.48 friction=0.8
    anchor b 9.25,0 friction=0.4
    anchor c 1,5.21 friction=0.6
    """
  expect judged(text, [(each(5, 7, 15), 21), (3, 35), (3, 26)]).reasons == []
}

test "a pole that comes to rest in a narrow valley isn't taken to have fallen" {
  verdict = judged(narrow_valley, [(222, 1000), (178, 1000), (each(43..=47), 1000)])
  expect verdict.reasons == []
  expect verdict.limits is some(found) and found.take_down >= 25 and found.bare_limit >= 51
}

test "a tolerance doesn't change a verdict" {
  // A plan with ranges would find that this pole can fall in its reserve, between two coarse winds.
  text =
    narrow_valley.replace("weight=400", "weight=479.1 max-lean=8").replace("storm=44", "storm=23")
  ropes = [(222, 1000), (178, 1000), (45, 1000)]
  expect judged(text, ropes).reasons == []
  expect judged(with_tolerance(text, 5), ropes) == judged(text, ropes)
}

test "bags that only hold in a calm give a limit of 0 km/h, and one fewer gives none" {
  // At 50 kg a rope lifts 41.028 kg and drags 30.771, which takes 10 × 102.57 = 1025.7 kg.
  text =
    square.replace("sandbag weight=25", "sandbag weight=1 safety=10").replace("area=3", "area=9")
  expect judged(text, List.filled(4, (50, 1026))).limits?.take_down == 0
  expect judged(text, List.filled(4, (50, 1025))).limits is none
}

type Tension = Int where 1 <= it <= 150

test "the bags that are asked for are the fewest that pass" (readings: [Tension; 4]) {
  text =
    square.replace("banners=36 storm=54", "banners=12 storm=15").replace("weight=25", "weight=2")
  var ropes = readings.map(tension => (Int(tension), 0))
  for reason in judged(text, ropes).reasons {
    :too_few_bags(spot, needed) = reason else panic("only the bags are at fault")
    ropes[spot].1 = needed
  }

  expect judged(text, ropes).reasons == []
  ropes[0].1 -= 1
  expect judged(text, ropes).reasons == [:too_few_bags(0, ropes[0].1 + 1)]
}

test "a rope that's thousands of tonnes overloaded still has its bags counted" {
  text = """
    pole height=100 collar=1 diameter=0.1 weight=40
    banner height=100 area=1000 weight=1
    rope stretch=0.01 at=100000 safe-load=100000 diameter=0.01 weight=0.1
    wind banners=100 storm=100
    sandbag weight=1 safety=10
    anchor a 0,1 friction=2
    anchor b 1,-1 friction=2
    anchor c -1,-1 friction=2
    """
  reasons = judged(text, List.filled(3, (100_000, 100_000))).reasons
  expect reasons.has(:overloaded(0))
  expect reasons.any(reason => reason is :too_few_bags(0, needed) and needed > 50_000_000)
}
