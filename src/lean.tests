import vectors { vec3 }

const upright = vec2(0.0, 0.0)

fn toward(degrees: F64) -> Vector { vec2(degrees.to_radians().cos(), degrees.to_radians().sin()) }

// The collar is 8 m up and each anchor is 6 m out, so every rope spans 10 m.
fn mast(angles: [F64], tension: F64, stiffness: F64, weight_moment: F64) -> Mast {
  unstretched = 10.0 / (1.0 + tension / stiffness)
  guys = angles.map(angle => Guy { anchor: toward(angle).scale(6.0), unstretched })
  Mast { collar: 8.0, stiffness, weight_moment, guys }
}

fn Mast.tensions(self, tilt: Vector) -> List<F64> {
  @guys.map(guy => @tension(guy, @span(guy, tilt)))
}

fn Mast.let_go(self, wind: Vector, start: Vector) -> Vector? {
  @settle(wind, start, each(Pace.all), 200)
}

const cross = [0.0, 90.0, 180.0, 270.0]

test "a light wind tightens the windward rope as much as it eases the leeward one" {
  // Each rope has a lever of 4.8 m, so 96 kg·m moves 10 kg from one to the other.
  pole = mast(cross, 50.0, 1e6, 1.0)
  tensions = pole.tensions(pole.let_go(vec2(96.0, 0.0), upright) else panic("it stands"))
  for i, expected in [40.0, 50.0, 60.0, 50.0] { expect tensions[i].is_near(expected, 0.01) }
}

test "in a strong wind the leeward rope goes slack, and the windward one takes it all" {
  pole = mast(cross, 50.0, 1e6, 1.0)
  tensions = pole.tensions(pole.let_go(vec2(960.0, 0.0), upright) else panic("it stands"))
  expect tensions[0] == 0.0 and tensions[2].is_near(200.0, 0.1)
}

test "an upright pole is stable only while its ropes are stiffer than its weight" {
  // Two opposite ropes resist a tilt with 2 × 100 / 10 × 4.8² = 460.8 kg·m.
  expect mast(cross, 20.0, 100.0, 460.0).is_stable_rest(upright, upright)
  expect not mast(cross, 20.0, 100.0, 461.0).is_stable_rest(upright, upright)
  expect mast(cross, 20.0, 100.0, 900.0).let_go(upright, vec2(0.01, 0.0)) is none
}

test "a pole falls in a wind from a side with no anchor" {
  pole = mast([-60.0, 0.0, 60.0], 0.0, 5000.0, 200.0)
  expect pole.let_go(vec2(500.0, 0.0), vec2(0.0, 0.01)) is none
}

test "held by one tight rope, a pole swings to either side until a second one catches it" {
  pole = mast([60.0, 180.0, 300.0], 1.0, 5000.0, 200.0)
  left = pole.let_go(vec2(500.0, 0.0), vec2(0.0, 0.05)) else panic("it stands")
  right = pole.let_go(vec2(500.0, 0.0), vec2(0.0, -0.05)) else panic("it stands")
  expect left.y > 0.01 and right.y.is_near(-left.y, 1e-9)
  expect pole.tensions(left)[0] == 0.0 and pole.tensions(left)[2] > 0.0
}

// The moment about the hinge, from each force in three dimensions.
fn net_moment(pole: Mast, wind: Vector, tilt: Vector) -> Vec3<F64> {
  axis = vec3(tilt.x, tilt.y, (1.0 - tilt.dot(tilt)).sqrt())
  var moment = axis.cross(vec3(wind.x, wind.y, -pole.weight_moment))
  for guy in pole.guys {
    rope = Vec3.of(guy.anchor, 0.0) - axis.scale(pole.collar)
    pull = pole.stiffness * max(rope.length() - guy.unstretched, 0.0) / guy.unstretched
    moment += axis.scale(pole.collar).cross(rope.scale(pull / rope.length()))
  }

  moment
}

type Skew = Int where -20 <= it <= 20
type RopeCount = Int where 3 <= it <= 6

test "a well-guyed pole finds a rest, where the moments cancel and every nudge is pushed back" (
  skews: [Skew; 6],
  count: RopeCount,
  tension: u8,
  is_steel: Bool,
  gust: u8,
  direction: u16,
) {
  angles = List.filled_by(count, i => 360.0 * F64(i) / F64(count) + F64(skews[i]))
  pole = mast(angles, F64(tension) + 1.0, if is_steel { 2e6 } else { 20_000.0 }, 300.0)
  wind = toward(F64(direction)).scale(F64(gust) * 4.0)
  tilt = pole.let_go(wind, toward(F64(direction) + each(90.0, -90.0)).scale(0.05))
    else panic("it stands")

  moment = net_moment(pole, wind, tilt)
  expect moment.length() < 1e-3
  for step in 0..12 {
    nudge = toward(30.0 * F64(step)).scale(1e-7)
    push = net_moment(pole, wind, tilt + nudge) - moment
    expect push.dot(pole.collar_at(tilt).cross(pole.collar_at(tilt + nudge))) < 0.0
  }
}

type Hundredths = Int where -50 <= it <= 50

test "the curvature that decides stability is the rate at which the slope changes, at any lean" (
  east: Hundredths,
  north: Hundredths,
  direction: u16,
) {
  load = vec3(0.3, -0.2, -0.5).scale(each(0.0, 1.0))
  pole = mast([10.0, 130.0, 250.0], 33.3, 500.0, 300.0).bowed_by(load)
  (tilt, nudge) = (vec2(F64(east), F64(north)).scale(0.01), toward(F64(direction)))
  here = pole.balance(upright, tilt)
  change = (pole.balance(upright, tilt + nudge.scale(1e-8)).slope - here.slope).scale(1e8)
  curvature = here.ropes.plus(here.gravity, -1.0)
  expected = vec2(
    curvature.xx * nudge.x + curvature.xy * nudge.y,
    curvature.xy * nudge.x + curvature.yy * nudge.y,
  )
  expect (change - expected).length() < 0.01
}
