import ./samples { false_fall, inner_peak, rigging, square, surveyed, top_heavy }
import ./sizing
import ./tensions
import ./trial { Weather }

test "a plan's limits are the last speeds that it withstands" {
  yard = surveyed(square)
  plan = make(yard)
  expect plan.layout.bags() == 24
  expect not plan.layout.withstands(yard, Weather {
    speed: plan.limits.take_down + 1,
    has_banners: true,
  })

  expect not plan.layout.withstands(yard, Weather {
    speed: plan.limits.bare_limit + 1,
    has_banners: false,
  })
}

test "a peak inside the ranges lowers a limit that every corner reaches" {
  set_time_limit(120s)
  (yard, rigged) = (surveyed(inner_peak), rigging([(20, 61), (26, 99), (19, 99), (23, 99)]))
  at_corners = mixes.to_check(yard, rigged.stays()).map(mix => rigged.set_to(mix))
  expect Limits.shared_by(at_corners, yard, :fine, limits.greatest)?.take_down == 35
  expect with_limits(yard, rigged)?.limits.take_down == 34
}

test "the bare pole needs its reserve too" {
  yard = surveyed(top_heavy.replace("banners=33", "banners=10"))
  stays = rigging([(76, 0), (25, 0), (125, 0)]).stays()
  expect sizing.in_full(yard, stays, none) fails :no_reserve
  expect reserve.keeps(yard, make(yard).layout.stays(), false, 59, :coarse)
}

test "a pole that falls when one rope goes slack gets a plan that keeps that rope tight" {
  yard = surveyed(top_heavy)
  plan = make(yard)
  stays = plan.layout.stays()
  gust = Weather { speed: plan.limits.take_down + each(0, 1, 4), has_banners: true, sweep: :fine }
  test_run = trial.Trial.new(yard, stays, gust)
  for from in 4 * 60..4 * 75 {
    tilt = test_run.rest(from, :left).tilt
    for stay in stays {
      toward = yard.site.spots[stay.spot].place.vector().dot(tilt)
      span = (yard.span(stay.spot).powi(2) - 2.0 * 6.4 * toward).sqrt()
      expect span > trial.unstretched_length(yard, stay)
    }
  }
}

test "the storm decides the ballast when it's the harder test" {
  plan = make(surveyed(square.replace("storm=54", "storm=100")))
  expect plan.limits.bare_limit >= 100 and plan.limits.take_down > 50 and plan.layout.bags() > 24
}

test "two cramped spots share a side's ballast, but only if max-count allows another rope" {
  cramped =
    square.replace("east 6,0", "east 6,0 max-bags=4") + "anchor far 7,1 friction=0.5 max-bags=4\n"
  expect make(surveyed(cramped)) fails search.NoLayout { .. }

  plan = make(surveyed(cramped.replace("weight=0.07", "weight=0.07 max-count=5")))
  expect plan.layout.anchors.map(anchor => Int(anchor.stay.spot)).sorted() == [0, 1, 2, 3, 4]
  for anchor in plan.layout.anchors {
    if anchor.stay.spot is 1 | 4 { expect anchor.bags <= 4 }
  }
}

test "a site gets its plan when only a narrow range of tensions works" {
  // With rope c at 149 kg the pole has no reserve, and at 186 kg a rope is overloaded.
  yard = surveyed(top_heavy.replace("safe-load=800", "safe-load=200"))
  expect sizing.in_full(yard, rigging([(97, 0), (32, 0), (160, 0)]).stays(), none) is not none
  expect make(yard).limits.take_down >= 33
}

test "a site gets its plan when one pair of ropes has to be much tighter than the other" {
  // The west rope has to be tight to clear the path, and the north spot has little room.
  cramped = square.replace("north 0,6", "north 0,6 max-bags=6")
  yard = surveyed(cramped + "path width=1 headroom=3.1 -3,-9 -3,9")
  stays = rigging([(10, 0), (60, 0), (10, 0), (60, 0)]).stays()
  expect sizing.in_full(yard, stays, none) is not none
  expect make(yard).limits.take_down >= 36
}

test "a site gets its plan when a hasty search takes its cheapest layout to fall" {
  yard = surveyed(false_fall.replace("safe-load=800", "safe-load=79"))
  seems_to_fall = rigging([(41, 0), (13, 0), (69, 0)]).stays()
  expect sizing.in_full(yard, seems_to_fall, none, :hasty) fails :unstable
  expect sizing.in_full(yard, seems_to_fall, none) is not none
  expect sizing.in_full(yard, rigging([(42, 0), (13, 0), (70, 0)]).stays(), none) is not none
  expect make(yard).limits.take_down >= 20
}

type Skew = Int where 0 <= it <= 9

test "three anchors get a plan even if the rope is only just strong enough" (skews: [Skew; 3]) {
  text = top_heavy
    .replace("a -3.4", "a -3.{skews[0]}")
    .replace("c 2.2", "c 2.{skews[1]}")
    .replace("weight=90", "weight=1{skews[2]}0")
    .replace("banners=33 storm=59", "banners=20 storm=20")
  yard = surveyed(text)
  shares = tensions.balanced(yard, [0, 1, 2]) else panic("they surround the pole")
  for tightest in 1..=150 {
    kilograms = shares.map(share => (share * F64(tightest)).round().to_int_clamped(1, 150))
    stays = rigging(kilograms.map(tension => (tension, Size(0)))).stays()
    _ = sizing.in_full(yard, stays, none) catch _ { continue }
    weak = text.replace("safe-load=800", "safe-load={greatest_pull(yard, stays).ceil()}")
    expect make(surveyed(weak)).limits.take_down >= 20
    return
  }

  panic("some tension holds it up")
}

fn greatest_pull(yard: Survey, stays: [Stay]) -> F64 {
  var greatest = 0.0
  weathers = trial.weathers_up_to(yard.site.wind.banners, yard.site.wind.storm)
  trial.for_each_wind(yard, stays, weathers, :careful, (test_run, from, side) => {
    for rope in test_run.rest(from, side).ropes { greatest = max(greatest, rope.peak) }
  })

  greatest
}

test "a pole that's too heavy for its ropes gets no plan" {
  text = square.replace("weight=40", "weight=4000").replace("stretch=1 at=200", "stretch=20 at=100")
  yard = surveyed(text)
  _ = make(yard) catch none_found {
    expect none_found.rejected.keys() == [:unstable]
    return
  }

  panic("it was given a plan")
}

type Extreme = low | usual | high

fn Extreme.pick(self, low: Str, usual: Str, high: Str) -> Text {
  match self {
    :low => low
    :usual => usual
    :high => high
  }
}

test "numbers at the ends of their ranges give a plan or a refusal" (ends: [Extreme; 14]) {
  (height, reach) = (ends[0].pick("1", "9", "100"), ends[1].pick("0.001", "6", "1000"))
  speed = ends[2].pick("1", "30", "300")
  friction = ends[3].pick("0.05", "0.5", "2")
  pole = "collar={ends[4].pick("0.5", "1", height)} weight={ends[5].pick("0.1", "40", "10000")}"
  stretch = "stretch={ends[6].pick("0.01", "1", "50")} at={ends[7].pick("1", "200", "100000")}"
  rope = "{stretch} {ends[8].pick("weight=0.001", "weight=0.1", "weight=20")}"
  yard = surveyed("""
    pole height={height} {pole} diameter=0.1 max-lean={ends[9].pick("0.1", "3", "15")}
    banner height={height} area={ends[10].pick("0", "2", "1000")} weight=1
    rope {rope} diameter={ends[11].pick("0.001", "0.01", "0.2")} safe-load=100000
    wind banners={speed} storm={speed}
    sandbag weight={ends[12].pick("1", "25", "2000")} safety={ends[13].pick("1", "1.5", "10")}
    anchor a 0,{reach} friction={friction}
    anchor b {reach},-{reach} friction={friction}
    anchor c -{reach},-{reach} friction={friction}
    path width=0.001 headroom=0.001 -1000,1000 -900,1000
    """)
  plan = make(yard) catch _ { return }
  expect plan.layout.anchors.all(anchor => anchor.bags >= 1 and anchor.stay.tension >= 1)
}
