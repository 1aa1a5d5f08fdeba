import ./samples { rigging, square, steel, surveyed, top_heavy, wire, with_tolerance }

const breeze = Weather { speed: 36, has_banners: true }

fn sized(text: Str, to_beat: Cost?) -> Layout? {
  stays = List.filled_by(4, spot => Stay { spot, tension: 5 })
  ballasted(surveyed(text), stays, [stays], [breeze], to_beat)
}

fn bags_at_each(text: Str) -> List<Int> {
  (sized(text, none) else panic("there's nothing to beat")).anchors.map(anchor => Int(anchor.bags))
}

test "each anchor gets the ballast for its own worst wind, on its own ground" {
  // The windward rope lifts 35.4 kg and drags 26.8 kg, so it needs 1.5 × (35.4 + 26.8 / 0.5) =
  // 133.5 kg. Where the friction is 0.25, it needs 213.9 kg.
  expect bags_at_each(square) == [6, 6, 6, 6]
  expect bags_at_each(square.replace("0,-6 friction=0.5", "0,-6 friction=0.25")) == [6, 6, 9, 6]
}

test "a spot takes no more bags than it has room for" {
  expect bags_at_each(square.replace("east 6,0", "east 6,0 max-bags=6")) == [6, 6, 6, 6]
  expect sized(square.replace("east 6,0", "east 6,0 max-bags=5"), none) fails :too_many_bags
}

test "a layout fits only with three ropes to max-count, each on its own spot, within max-bags" {
  site = surveyed(square.replace("east 6,0", "east 6,0 max-bags=6")).site
  var rigged = rigging([(1, 9), (1, 6), (1, 9), (1, 9)])
  expect rigged.fits(site) and rigging([(1, 9), (1, 6), (1, 9)]).fits(site)
  expect not rigging([(1, 9), (1, 6)]).fits(site)
  expect not rigging([(1, 9), (1, 7), (1, 9)]).fits(site)
  expect not rigging([(0, 9), (1, 6), (1, 9)]).fits(site)
  expect not rigged.fits(surveyed(square.replace("weight=0.07", "weight=0.07 max-count=3")).site)

  rigged.anchors[3].stay.spot = each(0, 2, 4)
  expect not rigged.fits(site)
}

test "a layout fits only if each rope is tight enough for its weight" {
  // A 10 m rope that weighs 5 kg sags by an eighth of the collar's 8 m under 5 × 10 / 8 = 6.25 kg.
  site = surveyed(square.replace("weight=0.07", "weight=0.5")).site
  expect rigging([(7, 9), (7, 9), (7, 9)]).fits(site)
  expect not rigging([(7, 9), (6, 9), (7, 9)]).fits(site)
}

test "a layout fits only if no range goes under its rope's least tension" {
  site = surveyed(with_tolerance(square.replace("weight=0.07", "weight=0.5"), 20)).site
  expect rigging([(9, 9), (9, 9), (9, 9)]).fits(site)
  expect not rigging([(9, 9), (8, 9), (9, 9)]).fits(site)
}

test "only a layout that costs less is returned" {
  expect sized(square, (25, 3, 0.0)) is not none
  expect sized(square, (24, 4, 1.0)) is not none
  expect sized(square, each((23, 5, 1.0), (24, 3, 1.0), (24, 4, 0.1))) is none
}

test "the check passes the sized ballast, but not a bag less or a stronger wind" {
  yard = surveyed(square)
  var layout = sized(square, none) else panic("there's nothing to beat")
  expect layout.withstands(yard, breeze)
  expect not layout.withstands(yard, Weather { ..breeze, speed: 40 })

  layout.anchors[each(0..4)].bags -= 1
  expect not layout.withstands(yard, breeze)
}

test "no ballast makes up for a side that has no rope" {
  anchors = List.filled_by(3, spot => Anchor { stay: Stay { spot, tension: 5 }, bags: 1000 })
  expect not Layout { anchors, lean: 0.0 }.withstands(surveyed(square), breeze)
}

test "a pole that stands in winds from 65° and 70°, but not from 67°, fails either sweep" {
  (yard, rigged) = (surveyed(top_heavy), rigging([(73, 8), (24, 5), (121, 11)]))
  (stays, gust) = (rigged.stays(), Weather { speed: 33, has_banners: true, sweep: :fine })
  test_run = Trial.new(yard, stays, gust)
  expect test_run.rest(4 * each(65, 70), :left).lean.is_near(0.9, 0.05)
  expect test_run.rest(4 * 67, :left) fails :unstable
  expect not rigged.withstands(yard, Weather { ..gust, sweep: each(trial.Sweep.all) })
}

test "a pull that peaks between two coarse directions is caught by the fine sweep" {
  (yard, rigged) = (surveyed(steel), rigging([(73, 16), (47, 13), (28, 15), (6, 18)]))
  gust = Weather { speed: 38, has_banners: true }
  expect rigged.withstands(yard, gust)
  expect not rigged.withstands(yard, Weather { ..gust, sweep: :fine })

  stays = rigged.stays()
  resized = ballasted(yard, stays, [stays], trial.weathers_up_to(38, 1), none) else panic("it fits")
  expect resized.withstands(yard, Weather { ..gust, sweep: :fine })
}

test "a heavy rope that's set loosely hangs into the path, even in a calm" {
  // Straight, the west rope is 2.67 m up at the path's edge. But it weighs 5 kg, so under a pull of
  // 6 kg it hangs about 0.7 m lower there.
  yard = surveyed(
    wire.replace("weight=0.1", "weight=0.5") + "path width=1.5 headroom=2.4 -3.25,-9 -3.25,9"
  )
  calm = Weather { speed: 0, has_banners: true }
  expect not rigging([(6, 99), (6, 99), (6, 99), (6, 99)]).withstands(yard, calm)
  expect rigging([(60, 99), (60, 99), (60, 99), (60, 99)]).withstands(yard, calm)
}

test "a rope that the wind bows pulls harder on its anchor" {
  // At 65 km/h the wind puts 3.2 kg on a rope that's across it, and this one is too short to hold
  // that with less than 50 kg. So it lifts 40 kg and drags 30, which takes 6 bags or more.
  (yard, storm) = (surveyed(wire), Weather { speed: 65, has_banners: false })
  expect not rigging([(19, 5), (19, 5), (19, 5), (19, 5)]).withstands(yard, storm)
  expect rigging([(19, 10), (19, 10), (19, 10), (19, 10)]).withstands(yard, storm)
}

type Tight = Int where 60 <= it <= 120
type Offset = Int where -3 <= it <= 3

test "while no rope goes slack, the coarse sweep's ballast holds in every direction" (
  tension: Tight,
  offset: Offset,
) {
  // Skewed anchors have their worst winds between the coarse directions, and small bags hide
  // little.
  yard = surveyed(
    square
      .replace("sandbag weight=25", "sandbag weight=1 safety=10")
      .replace("north 0,6", "north {offset}.3,6")
  )
  stays = List.filled_by(4, spot => Stay { spot, tension })
  rigged = ballasted(yard, stays, [stays], [breeze], none) else panic("there's nothing to beat")
  expect rigged.withstands(yard, Weather { ..breeze, sweep: :fine })
}
