// Finds where a rigid pole on a ball hinge comes to rest. Its ropes stretch and sag, and can pull
// but can't push. Forces are in kilograms, and lengths in meters.
//
// The pole's position is its tilt: the level part of a unit vector along it. Its energy is that of
// the stretched ropes and of its raised weight, less the wind's work, and a stable rest is a
// minimum.
import vectors { Vec2, Vec3, vec2 }
import ./sag

pub type Vector = Vec2<F64>

// `bow` is as sag.bow gives it, and is 0 for a straight rope.
pub data Guy { anchor: Vector, unstretched: F64, bow: F64 = 0.0 }

pub data Mast {
  collar: F64,
  stiffness: F64,      // the pull that would double a rope's length
  weight_moment: F64,  // each weight on the pole times its height
  guys: List<Guy>,
}

const fallen_tilt = 0.9  // about 64 degrees
const tolerance = 1e-11

// Striding takes few steps, but one can cross a ridge that the pole never would, and so miss its
// rest. Creeping keeps to the way that the pole goes if it's let down slowly.
pub table Pace | longest_step: F64 {
  striding     | 0.05
  creeping     | 0.002
}

pub fn degrees(tilt: Vector) -> F64 { tilt.length().asin().to_degrees() }

pub fn Mast.collar_at(self, tilt: Vector) -> Vec3<F64> {
  Vec3.of(tilt, (1.0 - tilt.length_squared()).sqrt()).scale(@collar)
}

// The straight distance from a rope's anchor to the collar.
pub fn Mast.span(self, guy: Guy, tilt: Vector) -> F64 {
  (@collar * @collar + guy.anchor.length_squared() - 2.0 * @collar * guy.anchor.dot(tilt)).sqrt()
}

// The same mast, with this force on each meter of its ropes. It leans too little to change how much
// of that is across them.
pub fn Mast.bowed_by(self, load: Vec3<F64>) -> Mast {
  guys = @guys.map(guy => {
    line = Vec3.of(-guy.anchor, @collar)
    Guy {
      ..guy,
      bow: sag.bow(line.length(), line.cross(load).length(), @stiffness, guy.unstretched),
    }
  })

  Mast { collar: @collar, stiffness: @stiffness, weight_moment: @weight_moment, guys }
}

// The pull along the straight line between a rope's ends. Each end also takes half of its load.
pub fn Mast.tension(self, guy: Guy, span: F64) -> F64 {
  sag.tension(@straight_tension(guy, span), guy.bow)
}

// The longest that a rope can be stretched to by this load, which is when it's all across the rope.
pub fn Mast.hanging_length(self, guy: Guy, span: F64, load: F64) -> F64 {
  bowed = Guy { ..guy, bow: sag.bow(span, load, @stiffness, guy.unstretched) }
  guy.unstretched * (1.0 + @tension(bowed, span) / @stiffness)
}

fn Mast.straight_tension(self, guy: Guy, span: F64) -> F64 {
  @stiffness * (span / guy.unstretched - 1.0)
}

// Lets the pole go from `start`, and returns where it stops, or none if it finds no stable rest.
// `wind` is the sum of each level push on the pole times its height.
pub fn Mast.settle(self, wind: Vector, start: Vector, pace: Pace, max_steps: Int) -> Vector? {
  claim if result is some(tilt) { @is_stable_rest(wind, tilt) }

  var tilt = start, balance = @balance(wind, start)
  for _ in 0..max_steps {
    if balance.is_stable_rest() { return tilt }
    (tilt, balance) = @advance(wind, tilt, balance, pace)
    if tilt.length() > fallen_tilt { return none }
  }

  none
}

pub fn Mast.is_stable_rest(self, wind: Vector, tilt: Vector) -> Bool {
  @balance(wind, tilt).is_stable_rest()
}

// Moves downhill, and backs up if that overshoots, as it does when a slack rope comes tight.
fn Mast.advance(
  self,
  wind: Vector,
  tilt: Vector,
  balance: Balance,
  pace: Pace,
) -> (Vector, Balance) {
  claim identical(result.1, @balance(wind, result.0))

  step = balance.downhill(pace)
  near_level = 0.1 * balance.slope.dot(step).abs()
  var low = 0.0, high = 1.0, share = 1.0
  loop {
    next = tilt + step.scale(share)
    there = @balance(wind, next)
    rise = there.slope.dot(step)
    if rise.abs() <= near_level or high - low < tolerance { return (next, there) }
    if rise > 0.0 { high = share } else { low = share }
    share = (low + high) / 2.0
  }
}

// The first and second derivatives of the energy by the tilt.
data Balance { slope: Vector, ropes: Symmetric, gravity: Symmetric }

fn Mast.balance(self, wind: Vector, tilt: Vector) -> Balance {
  upright = (1.0 - tilt.length_squared()).sqrt()
  tipping = @weight_moment / upright
  gravity = Symmetric { xx: tipping, xy: 0.0, yy: tipping }.plus(
    Symmetric.outer(tilt),
    tipping / (upright * upright),
  )

  var slope = -wind - tilt.scale(tipping), ropes = Symmetric { xx: 0.0, xy: 0.0, yy: 0.0 }
  for guy in @guys {
    span = @span(guy, tilt)
    tension = @tension(guy, span)
    if tension == 0.0 { continue }
    lever = guy.anchor.scale(@collar / span)
    slope -= lever.scale(tension)
    spring = sag.tension_rate(@straight_tension(guy, span), tension) * @stiffness / guy.unstretched
    ropes = ropes.plus(Symmetric.outer(lever), spring - tension / span)
  }

  Balance { slope, ropes, gravity }
}

// The moments cancel, and the ropes resist a nudge in any direction by more than gravity helps it.
fn Balance.is_stable_rest(self) -> Bool {
  curvature = @ropes.plus(@gravity, -1.0)
  curvature.is_positive() and curvature.solve(@slope).length() < tolerance
}

fn Balance.downhill(self, pace: Pace) -> Vector {
  (curvature, longest) = (@ropes.plus(@gravity, -1.0), pace.longest_step)
  bowl = match pace {
    // Newton's step would lead to an unstable balance as readily as to a stable one. So where the
    // pole is unstable, gravity's curvature is turned over, and the step falls away instead.
    :striding => if curvature.is_positive() { curvature } else { @ropes.plus(@gravity, 1.0) }

    // This is an implicit step in time, against a drag that's the same in every direction.
    :creeping => {
      drag = max(-curvature.least(), 0.0) + @slope.length() / longest
      curvature.plus(Symmetric { xx: 1.0, xy: 0.0, yy: 1.0 }, drag)
    }
  }

  step = -bowl.solve(@slope)
  if step.length() > longest { step.scale(longest / step.length()) } else { step }
}

// A symmetric 2 by 2 matrix.
data Symmetric { xx: F64, xy: F64, yy: F64 }

fn Symmetric.outer(v: Vector) -> Symmetric {
  Symmetric { xx: v.x * v.x, xy: v.x * v.y, yy: v.y * v.y }
}

fn Symmetric.plus(self, other: Symmetric, times: F64) -> Symmetric {
  Symmetric { xx: @xx + times * other.xx, xy: @xy + times * other.xy, yy: @yy + times * other.yy }
}

fn Symmetric.determinant(self) -> F64 { @xx * @yy - @xy * @xy }

// The lesser eigenvalue.
fn Symmetric.least(self) -> F64 { (@xx + @yy) / 2.0 - vec2((@xx - @yy) / 2.0, @xy).length() }

fn Symmetric.is_positive(self) -> Bool { @xx > 0.0 and @determinant() > 0.0 }

fn Symmetric.solve(self, v: Vector) -> Vector {
  vec2(@yy * v.x - @xy * v.y, @xx * v.y - @xy * v.x).scale(1.0 / @determinant())
}
