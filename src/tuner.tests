import ./samples { square, surveyed, top_heavy }
import ./search

fn tuner_for(yard: Survey) -> Tuner {
  spots = tensions.counterclockwise(yard, List.filled_by(yard.site.spots.size, i => i))
  even = tensions.balanced(yard, spots) else panic("they surround the pole")
  Tuner.new(yard, AnchorSet { spots, even }, probe.few(yard.site.wind), :ballast(2.0))
}

fn Tuner.is_safe(self, yard: Survey) -> Bool {
  stays = @best() else return false
  (search.sized_in_full(yard, stays, none) catch _ { none }) is not none
}

test "tensions that break a rule are tuned until they keep them all" {
  yard = surveyed(
    each(
      square.replace("north 0,6", "north 0,6 max-bags=6") + "path width=1 headroom=3.1 -3,-9 -3,9",
      top_heavy.replace("safe-load=800", "safe-load=200"),
    )
  )
  var tuner = tuner_for(yard)
  expect not tuner.is_safe(yard)
  tuner.improve(yard, :cost, 3, 300, probe.all(yard.site.wind))
  expect tuner.is_safe(yard)
}

test "a pole that falls at every tension leaves nothing to tune" {
  yard = surveyed(square.replace("weight=40", "weight=4000").replace("stretch=1 ", "stretch=40 "))
  var tuner = tuner_for(yard)
  tuner.improve(yard, :cost, 1, 10, probe.strongest(yard.site.wind))
  expect tuner.best() is none
}
