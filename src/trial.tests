import random
import ./samples { narrow_valley, square, surveyed }
import ./tensions

// The fine sweep's allowance is too small to show in a calculation by hand.
const breeze = Weather { speed: 36, has_banners: true, sweep: :fine }
const east_wind = 360

fn stays_at(tension: Int) -> List<Stay> { List.filled_by(4, spot => Stay { spot, tension }) }

fn rest_in(text: Str, tension: Int, weather: Weather, from: Direction) -> Rest {
  (yard, stays) = (surveyed(text), stays_at(tension))
  Trial.new(yard, stays, weather).rest(from, :left)
}

// One of the square's ropes. 0.42 kg of its weight is across it, and its lower half has 0.28 kg
// along it.
fn unstretched_at(tension: F64) -> F64 {
  middle = (tension * tension - 0.21 * 0.21).sqrt() + 0.28
  10.0 * (1.0 + (0.42 / middle).powi(2) / 24.0) / (1.0 + middle / 20_000.0)
}

test "in a calm, each rope has the tension that it was given" {
  rest = rest_in(square, 50, Weather { speed: 0, has_banners: true }, 0)
  expect rest.lean < 1e-6
  for rope in rest.ropes {
    // It's given at the anchor, which holds up half of the rope's 0.7 kg.
    expect (0.8 * rope.tension - 0.35).hypot(0.6 * rope.tension).is_near(50.0, 1e-6)

    // That's 50.28 kg at the middle, and the ballast is sized for 2% more.
    expect (rope.pull.lift - 41_028).abs() <= 1 and (rope.pull.slide - 30_771).abs() <= 1
  }

  expect rest.foot_down.is_near(40.0 + 2.0 + 1.4 + 4.0 * 0.8 * 50.279559, 1e-6)
}

test "the loads in a wind agree with a calculation by hand" {
  // The leeward rope has 2.2 cm to spare and 0.23 kg across it, so it still pulls with
  // 0.23 × √(10 / (24 × 0.022)) = 1 kg.
  rest = rest_in(square, 5, breeze, east_wind)
  expect rest.ropes[3].tension.is_near(1.0, 0.01)

  // 10 m/s gives 8.119 kg/m². The pole, the ropes and the banner have 1 × 5 + 0.2 × 8 + 3 × 6 =
  // 24.6 m³ of area times height, so the moment is 199.7 kg·m. A rope's lever is 4.8 m, so the
  // windward one needs 41.6 kg, 0.3 kg more for the pole's lean, and 1 kg for the leeward rope.
  expect rest.ropes[1].tension.is_near(42.9, 0.1)
  expect rest.tilt.x < 0.0

  // With its 2%, it lifts 0.8 of that and drags 0.6, with 0.4 kg of wind on the rope itself.
  expect (rest.ropes[1].pull.lift - 35_400).abs() < 200
  expect (rest.ropes[1].pull.slide - 26_650).abs() < 200

  // The wind pushes with 34.10 kg, and the leeward rope adds 0.60 kg. With the collar 3.5 cm
  // downwind, the windward rope takes 25.85 kg of that, and the two side ropes take 0.06 kg.
  expect rest.foot_sideways.is_near(8.79, 0.01)

  // Without the banner there's 6.6 m³, which takes 11.2 kg, and the leeward rope pulls with 2.1 kg.
  bare = rest_in(square, 5, Weather { ..breeze, has_banners: false }, east_wind)
  expect bare.ropes[1].tension.is_near(13.3, 0.1)
}

test "each limit is enforced" {
  expect rest_in(square.replace("weight=40", "weight=40 max-lean=0.1"), 5, breeze, 0) fails :leans
  expect rest_in(square.replace("safe-load=300", "safe-load=41"), 5, breeze, 0) fails :overloaded
  expect rest_in(square.replace("0,6", "1,-5"), 5, breeze, 0) fails :unstable
}

test "a rope that clears the path while it's tight is refused when the wind slackens it" {
  // At the path's outer edge, the straight west rope is 3.33 m up.
  text = square + "path width=1 headroom=2.9 -3,-9 -3,9"
  expect not surveyed(text).is_blocked(3)
  expect rest_in(text, 5, breeze, 3 * east_wind).ropes[3].tension > 40.0
  expect rest_in(text, 5, breeze, east_wind) fails :too_low
  expect rest_in(text, 60, breeze, east_wind).ropes[3].tension > 30.0
  expect surveyed(text.replace("2.9", "3.4")).is_blocked(3)
}

type Millimeters = Int where 0 <= it <= 999

test "a spot is blocked wherever its straight rope runs through the procession" (
  east: Millimeters,
  north: Millimeters,
) {
  moved = square.replace("north 0,6", "north 0.{east.zero_pad(3)},6.{north.zero_pad(3)}")
  expect surveyed(moved + "path width=1 headroom=2.5 -3,5.4 3,5.4").is_blocked(0)
}

test "a rope's hanging length is at least that of the elastic parabola" (
  tension: u8,
  from: Direction,
) {
  rest = rest_in(square, Int(tension) + 1, breeze, from)
  for i, anchor in [vec2(0.0, 6.0), vec2(6.0, 0.0), vec2(0.0, -6.0), vec2(-6.0, 0.0)] {
    span = (100.0 - 16.0 * anchor.dot(rest.tilt)).sqrt()
    length = F64(rest.ropes[i].length) / 1e6

    // The pull that holds that much rope in a parabola mustn't stretch it to any more.
    sag = (3.0 * span * (length - span) / 8.0).sqrt()
    pull = (0.07 + 0.0811) * span * span / (8.0 * sag)
    unstretched = unstretched_at(F64(tension) + 1.0)
    expect unstretched * (1.0 + pull / 20_000.0) <= length
  }
}

test "the winds that are tried come from every direction, clockwise from the north" {
  for (from, toward) in [(0, vec2(0.0, -1.0)), (east_wind, vec2(-1.0, 0.0))] {
    expect (downwind(from) - toward).length() < 1e-12
  }

  // The straight line from each of a sweep's winds to the next stays outside the true wind.
  sweep = each(Sweep.all)
  expect directions / sweep.spacing == if sweep == :fine { 1440 } else { 72 }
  for from in 0..directions by sweep.spacing {
    between = downwind(from).mix(downwind((from + sweep.spacing) % directions), 0.5)
    expect (between.length() * sweep.allowance()).is_near(1.0, 1e-12)
  }
}

type Breeze = Int where 0 <= it <= 60

// The claims repeat the code's formulas, so this checks a rest against the laws behind them.
test "the pulls on the anchors balance the wind and the weight, at the collar that's reported" (
  tension: u8,
  speed: Breeze,
  from: Direction,
) {
  strong = square.replace("safe-load=300", "safe-load=1000")
  rest = rest_in(strong, Int(tension) + 1, Weather { ..breeze, speed }, from)
  collar =
    vectors.vec3(F64(rest.collar.east), F64(rest.collar.north), F64(rest.collar.up)).scale(1e-6)
  expect collar.length().is_near(8.0, 1e-5)
  expect collar.xy().length().atan2(collar.z).to_degrees().is_near(rest.lean, 1e-4)

  // 36 km/h gives 8.119 kg/m², on 24.6 m³ of area times height. The weights have 223.2 kg·m.
  on_area = 8.119 * (F64(speed) / 36.0).powi(2)
  bearing = (F64(from) / 4.0).to_radians()
  push = vec2(-bearing.sin(), -bearing.cos()).scale(24.6 * on_area)
  var moment = collar.scale(1.0 / 8.0).cross(vectors.Vec3.of(push, -223.2))
  for i, anchor in [vec2(0.0, 6.0), vec2(6.0, 0.0), vec2(0.0, -6.0), vec2(-6.0, 0.0)] {
    (rope, line) = (rest.ropes[i], vectors.Vec3.of(anchor, 0.0) - collar)
    drag = on_area * 0.01 * line.length() / 2.0
    lift = (F64(rope.pull.lift) / 1000.0 - drag) / 1.02
    slide = (F64(rope.pull.slide) / 1000.0 - drag) / 1.02
    expect lift.hypot(slide).is_near(rope.tension, 0.002)
    moment += collar.cross(vectors.Vec3.of(line.xy().normalize_or_zero().scale(slide), -lift))

    // A rope reaches the collar, and a slack one doesn't shrink.
    unstretched = unstretched_at(F64(tension) + 1.0)
    expect F64(rope.length) / 1e6 >= max(line.length(), unstretched)
  }

  expect moment.length() < 0.1
}

test "a pole on one tight rope is tried at the rest on each side" {
  // Slack ropes still pull a little, and would hold a lighter pole in the middle.
  threads = square
    .replace("weight=40", "weight=200")
    .replace("diameter=0.01 weight=0.07", "diameter=0.001 weight=0.001")
  yard = surveyed(threads.replace("east 6,0", "east 5,-3").replace("south 0,-6", "south -5,-3"))
  stays = stays_at(1)[..3]
  test_run = Trial.new(yard, stays, breeze)
  (left, right) = (test_run.rest(0, :left), test_run.rest(0, :right))
  expect left.tilt.x > 0.001 and right.tilt.x.is_near(-left.tilt.x, 1e-9)
}

test "ballast is sized at every speed up to each limit, and finely at the limits" {
  expect weathers_up_to(1, 2).map(each => (Int(each.speed), each.has_banners, each.sweep)) == [
    (1, true, :coarse),
    (0, true, :coarse),
    (2, false, :coarse),
    (1, false, :coarse),
    (0, false, :coarse),
    (1, true, :fine),
    (2, false, :fine),
  ]
}

test "the walk over the winds takes each direction of each sweep once from each side" {
  (yard, stays) = (surveyed(square), stays_at(5))
  var winds = List<(u64, Int, Side)>()
  for_each_wind(
    yard,
    stays,
    [breeze, Weather { speed: 9, has_banners: false }],
    :careful,
    (test_run, from, side) => { winds.push((test_run.push.bits(), from, side)) },
  )

  expect winds.size == 2 * (1440 + 72)
  expect Set.of(winds).size == winds.size
}

test "a rest's condition has every rule that it breaks, and not just the first" {
  text =
    square.replace("weight=40", "weight=40 max-lean=0.1").replace("safe-load=300", "safe-load=41")
  (yard, stays) = (surveyed(text + "path width=1 headroom=2.9 -3,-9 -3,9"), stays_at(5))
  found = Trial.new(yard, stays, breeze).condition(east_wind, :left) else panic("it stands")
  expect found.leans_too_far
  expect found.ropes[1] == RopeCondition { is_overloaded: true, bags: 6 }
  expect found.ropes[3] == RopeCondition { is_too_low: true, bags: 1 }
}

type Tension = Int where 1 <= it <= 90

test "a rest's condition is sound just when the rest is safe" (tension: Tension, from: Direction) {
  yard = surveyed(
    each(
      square.replace("safe-load=300", "safe-load=60"),
      square.replace("weight=40", "weight=40 max-lean=0.16"),
      square.replace("0,6", "1,-5"),
      square + "path width=1 headroom=3.05 -3,-9 -3,9",
    )
  )
  stays = stays_at(tension)
  test_run = Trial.new(yard, stays, breeze)
  is_sound = test_run.condition(from, :left) is some(found)
    and not found.leans_too_far
    and not found.ropes.any(rope => rope.is_too_low or rope.is_overloaded)
  _ = test_run.rest(from, :left) catch _ {
    expect not is_sound
    return
  }

  expect is_sound
}

// The plainest way to let a pole down: thousands of tiny moves, each the way that it's pushed.
// Returns its lean, or none if that passes 30°.
fn Trial.lean_if_lowered(self, from: Direction, side: Side) -> F64? {
  mast = @bowed(from)
  limit = F64(@survey.site.pole.max_lean).to_radians().sin()
  var tilt = downwind(from).perpendicular().scale(if side == :left { limit } else { -limit })

  // All the ropes together are less stiff than this, so no move passes a rest.
  drag = mast.guys.sum(guy => {
    mast.stiffness * (guy.anchor.length() * mast.collar).powi(2) / guy.unstretched.powi(3)
  })

  while tilt.length() < 0.5 {
    collar = mast.collar_at(tilt)
    var force = vectors.Vec3.of(downwind(from).scale(@push_moment), -mast.weight_moment)
    for guy in mast.guys {
      line = vectors.Vec3.of(guy.anchor, 0.0) - collar
      force += line.scale(mast.collar * mast.tension(guy, line.length()) / line.length())
    }

    push = force.xy() - collar.xy().scale(force.z / collar.z)
    if push.length() < 0.001 { return lean.degrees(tilt) }
    tilt += push.scale(min(1.0 / drag, 0.0005 / push.length()))
  }

  none
}

// A heavy pole, with two of its three ropes nearly in line.
fn draw_narrow_mast(seed: u64) -> (Survey, List<Stay>, Weather) {
  var rng = random.new(seed)
  yard = surveyed(
    narrow_valley
      .replace("weight=400", "weight={200 + rng.below(300)} max-lean={1 + rng.below(8)}")
      .replace("b 6.37", "b {5 + rng.below(3)}.{rng.below(10)}")
      .replace("c -9.35", "c -{4 + rng.below(8)}")
  )
  shares = tensions.balanced(yard, [0, 1, 2]) else panic("they surround the pole")
  tightest = F64(100 + rng.below(200))
  stays = tensions.to_stays(yard, [0, 1, 2], shares.map(share => share * tightest))
  (yard, stays, Weather { speed: 15 + rng.below(20), has_banners: true })
}

test "a pole stands a wind, and keeps its lean limit, just if it does when it's let down slowly" {
  set_time_limit(120s)
  var seen = Set<(Bool, Bool)>()
  for seed in 0..40 {
    (yard, stays, weather) = draw_narrow_mast(u64(seed))
    (test_run, limit) = (Trial.new(yard, stays, weather), F64(yard.site.pole.max_lean))
    var worst = 0.0, stands = true, keeps_limit = true
    for from in 0..directions by weather.sweep.spacing {
      for side in Side.all {
        worst = max(worst, test_run.lean_if_lowered(from, side) else 90.0)
        stands = stands and test_run.stands(from, side)
        keeps_limit = keeps_limit and test_run.condition(from, side)?.leans_too_far == false
      }
    }

    expect (seed, stands, keeps_limit) == (seed, worst <= limit + 5.0, 1.1 * worst <= limit)
    seen.add((stands, keeps_limit))
  }

  expect seen.has((true, true)) and seen.has((false, false))
}
