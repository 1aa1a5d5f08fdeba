import ./samples { rigging, square, steel, surveyed, top_heavy }

const breeze = Weather { speed: 36, has_banners: true }

fn sized(text: Str, to_beat: Cost?) -> Layout? {
  ballasted(surveyed(text), List.filled_by(4, spot => Stay { spot, tension: 5 }), [breeze], to_beat)
}

fn bags_at_each(text: Str) -> List<Int> {
  (sized(text, none) else panic("there's nothing to beat")).anchors.map(anchor => Int(anchor.bags))
}

test "each anchor gets the ballast for its own worst wind, on its own ground" {
  // The windward rope lifts 33.8 kg and drags 25.6 kg, so it needs 1.5 × (33.8 + 25.6 / 0.5) =
  // 127.5 kg. Where the friction is 0.25, it needs 204.3 kg.
  expect bags_at_each(square) == [6, 6, 6, 6]
  expect bags_at_each(square.replace("0,-6 friction=0.5", "0,-6 friction=0.25")) == [6, 6, 9, 6]
}

test "a spot takes no more bags than it has room for" {
  expect bags_at_each(square.replace("east 6,0", "east 6,0 max-bags=6")) == [6, 6, 6, 6]
  expect sized(square.replace("east 6,0", "east 6,0 max-bags=5"), none) fails :too_many_bags
}

test "a layout fits only with three ropes to max-count, each on its own spot, within max-bags" {
  site = surveyed(square.replace("east 6,0", "east 6,0 max-bags=6")).site
  var rigged = rigging([(1, 9), (1, 6), (1, 9), (1, 9)])
  expect rigged.fits(site) and rigging([(1, 9), (1, 6), (1, 9)]).fits(site)
  expect not rigging([(1, 9), (1, 6)]).fits(site)
  expect not rigging([(1, 9), (1, 7), (1, 9)]).fits(site)
  expect not rigging([(0, 9), (1, 6), (1, 9)]).fits(site)
  expect not rigged.fits(surveyed(square.replace("weight=0.07", "weight=0.07 max-count=3")).site)

  rigged.anchors[3].stay.spot = each(0, 2, 4)
  expect not rigged.fits(site)
}

test "only a layout that costs less is returned" {
  expect sized(square, (25, 3, 0.0)) is not none
  expect sized(square, (24, 4, 1.0)) is not none
  expect sized(square, each((23, 5, 1.0), (24, 3, 1.0), (24, 4, 0.1))) is none
}

test "the check passes the sized ballast, but not a bag less or a stronger wind" {
  yard = surveyed(square)
  var layout = sized(square, none) else panic("there's nothing to beat")
  expect layout.withstands(yard, breeze)
  expect not layout.withstands(yard, Weather { ..breeze, speed: 40 })

  layout.anchors[each(0..4)].bags -= 1
  expect not layout.withstands(yard, breeze)
}

test "no ballast makes up for a side that has no rope" {
  anchors = List.filled_by(3, spot => Anchor { stay: Stay { spot, tension: 5 }, bags: 1000 })
  expect not Layout { anchors, lean: 0.0 }.withstands(surveyed(square), breeze)
}

test "a pole that stands in winds from 65° and 70°, but not from 67°, fails either sweep" {
  (yard, rigged) = (surveyed(top_heavy), rigging([(73, 8), (24, 5), (121, 11)]))
  (stays, gust) = (rigged.stays(), Weather { speed: 33, has_banners: true, sweep: :fine })
  test_run = Trial.new(yard, stays, gust)
  expect test_run.rest(4 * each(65, 70), :left).lean.is_near(0.7, 0.05)
  expect test_run.rest(4 * 67, :left) fails :unstable
  expect not rigged.withstands(yard, Weather { ..gust, sweep: each(trial.Sweep.all) })
}

test "a pull that peaks between two coarse directions is caught by the fine sweep" {
  (yard, rigged) = (surveyed(steel), rigging([(1, 12), (49, 21), (23, 17), (69, 24)]))
  storm = Weather { speed: 92, has_banners: false }
  expect rigged.withstands(yard, storm)
  expect not rigged.withstands(yard, Weather { ..storm, sweep: :fine })

  resized = ballasted(yard, rigged.stays(), trial.weathers_up_to(1, 92), none) else panic("it fits")
  expect resized.withstands(yard, Weather { ..storm, sweep: :fine })
}

type Tight = Int where 60 <= it <= 120
type Offset = Int where -3 <= it <= 3

test "while no rope goes slack, the coarse sweep's ballast holds in every direction" (
  tension: Tight,
  offset: Offset,
) {
  // Skewed anchors have their worst winds between the coarse directions, and small bags hide
  // little.
  yard = surveyed(
    square
      .replace("sandbag weight=25", "sandbag weight=1 safety=10")
      .replace("north 0,6", "north {offset}.3,6")
  )
  stays = List.filled_by(4, spot => Stay { spot, tension })
  rigged = ballasted(yard, stays, [breeze], none) else panic("there's nothing to beat")
  expect rigged.withstands(yard, Weather { ..breeze, sweep: :fine })
}
