import vectors
import ./samples { square, surveyed, top_heavy, with_tolerance }
import ./sizing
import ./smooth_tuning
import ./whole_tuning

type Tuning = smooth | whole

fn Tuning.start(self, yard: Survey) -> Tuner {
  spots = tensions.counterclockwise(yard, yard.site.all_spots())
  even = tensions.balanced(yard, spots) else panic("they surround the pole")
  (set, winds) = (AnchorSet { spots, even }, probe.few(yard.site.wind))
  match self {
    :smooth => smooth_tuning.start(yard, set, winds)
    :whole => whole_tuning.start(yard, set, winds, even)
  }
}

fn Tuning.tuned(self, yard: Survey, passes: Int, draws: Int, winds: [Probe]) -> Tuner {
  var tuner = @start(yard)
  tuner.improve(yard, :cost, passes, winds, :careful, (edit entrant, moves) => match self {
    :smooth => smooth_tuning.draw_more(edit entrant, yard, moves, draws)
    :whole => whole_tuning.draw_more(edit entrant, yard, moves, draws)
  })

  tuner
}

fn Tuner.is_safe(self, yard: Survey) -> Bool {
  stays = @best() else return false
  (sizing.in_full(yard, stays, none) catch _ { none }) is not none
}

test "tensions that break a rule are tuned until they keep them all" {
  yard = surveyed(
    each(
      square.replace("north 0,6", "north 0,6 max-bags=6") + "path width=1 headroom=3.1 -3,-9 -3,9",
      top_heavy.replace("safe-load=800", "safe-load=200"),
      with_tolerance(top_heavy.replace("safe-load=800", "safe-load=260"), 15),
    )
  )

  // In whole kilograms there are more near misses, and a pass can only rule out a few.
  (tuning, passes) = each((Tuning.smooth, 3), (Tuning.whole, 4))
  expect not tuning.start(yard).is_safe(yard)
  expect tuning.tuned(yard, passes, 300, probe.all(yard.site.wind)).is_safe(yard)
}

test "a pole that falls at every tension leaves nothing to tune" {
  yard = surveyed(square.replace("weight=40", "weight=4000").replace("stretch=1 ", "stretch=40 "))
  tuner = each(Tuning.all).tuned(yard, 1, 10, probe.strongest(yard.site.wind))
  expect tuner.best() is none
}

test "tensions still balance after a long way down a narrow valley" {
  yard = surveyed("""
    pole height=7 collar=6 diameter=0.1 weight=1370 max-lean=0.2
    banner height=5 area=0.7 weight=2
    rope stretch=4 at=200 safe-load=90000 diameter=0.012 weight=0.08
    wind banners=36 storm={each(79, 100, 150)}
    sandbag weight=2.5
    anchor a 5.63,2.91 friction=0.5
    anchor b -4.84,-0.2 friction=0.6
    anchor c -0.35,-5.28 friction=0.3
    anchor d 6.36,-8.83 friction=0.3
    anchor e -3.25,3.41 friction=0.6
    """)
  tuner = Tuning.smooth.tuned(yard, 3, 1500, probe.strongest(yard.site.wind))
  expect tuner.ranking.size > 100
  for (_, entry) in tuner.ranking {
    var net = vectors.vec2(0.0, 0.0)
    for i, spot in tuner.set.spots {
      net += yard.site.spots[spot].place.vector().scale(entry.kilograms[i] / yard.span(spot))
    }

    expect net.length() < 0.001
  }
}
