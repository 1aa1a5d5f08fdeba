// Keeps a rope out of the whole procession path. This module only aims the fences, so a slip in its
// floating point could refuse a good rope, but couldn't allow a bad one.
import vectors { Vec2, Vec3, vec2, vec3 }
import ./fence { Bearing, Component, Fence, Point }
import ./site { Leg, Length, Place }

// What the rope from one anchor has to stay clear of.
pub type Clearance { pub readonly anchor: Place, fences: List<Fence> }
  claim every each in @fences { each.anchor == @anchor }

pub spec fn Clearance.legs(self) -> [Leg] { @fences.map(each => each.leg) }

pub fn Clearance.new(legs: [Leg], anchor: Place, collar_height: Length) -> Clearance {
  claim result.anchor == anchor and result.legs() == legs

  Clearance { anchor, fences: legs.map(leg => aim_fence(leg, anchor, collar_height)) }
}

// Whether a rope of this many microns is sure to stay out of the procession, whatever shape it
// hangs in.
pub fn Clearance.allows(self, collar: Point, length: Int) -> Bool {
  claim if result {
    every leg in @legs() { fence.is_out_of_reach(leg, @anchor, collar, length) }
  }

  @fences.all(each => each.allows(collar, length))
}

// Roughly the longest rope that's allowed, in microns.
pub fn Clearance.reach(self, collar: Point) -> F64 {
  var shortest = F64.infinity()
  for each in @fences {
    shortest = min(shortest, F64(each.bound(collar)) / F64(fence.unit))
  }

  shortest
}

// Roughly how much of its room to sag a rope uses, which is over 1 if it isn't allowed. A rope sags
// as the square root of its length beyond the span, which is in meters.
pub fn Clearance.share_used(self, collar: Point, span: F64, length: Int) -> F64 {
  room = @reach(collar) - span * 1e6

  // A rope is at least a micron longer than its span, so half a micron can stand for no room.
  ((F64(length) - span * 1e6) / max(room, 0.5)).sqrt()
}

pub fn to_point(meters: Vec3<F64>) -> Point {
  Point { east: to_microns(meters.x), north: to_microns(meters.y), up: to_microns(meters.z) }
}

// In microns. A straight rope through the procession is refused by a hair, so this rounds up, and
// adds one more for the rounding of the collar.
pub fn to_length(meters: F64) -> Int {
  claim F64(result - 1) >= meters * 1e6

  ((meters * 1e6).ceil().to_int(0, 1 << 52) else panic("a rope on a site isn't that long")) + 1
}

fn to_microns(meters: F64) -> Int {
  (meters * 1e6).round().to_int() else panic("every length on a site is finite")
}

fn aim_fence(leg: Leg, anchor: Place, collar_height: Length) -> Fence {
  claim result.leg == leg and result.anchor == anchor

  turn = shortest_detour_turn(leg, anchor.vector(), F64(collar_height))
  from_anchor = to_bearing(turn - Vec3.of(anchor.vector(), 0.0))
  from_collar = to_bearing(turn - vec3(0.0, 0.0, F64(collar_height)))
  Fence.new(leg, anchor, from_anchor, from_collar)
}

// Finds the point in the procession that the least rope can reach. The detour's length is convex,
// and so is the leg, so it's enough to search along the leg, and across it at each place.
fn shortest_detour_turn(leg: Leg, anchor: Vec2<F64>, collar_height: F64) -> Vec3<F64> {
  course = leg.to.vector() - leg.from.vector()
  length = course.length()
  forward = course.normalize() else vec2(1.0, 0.0)  // A leg with no length is a disc.
  radius = F64(leg.width) / 2.0
  least(-radius, length + radius, along => {
    past_end = along - along.clamp(0.0, length)
    half_width = max(radius * radius - past_end * past_end, 0.0).sqrt()
    least(-half_width, half_width, across => {
      ground = leg.from.vector() + forward.scale(along) + forward.perpendicular().scale(across)
      turn_above(ground, F64(leg.headroom), anchor, collar_height)
    })
  }).point
}

data Turn { point: Vec3<F64>, detour: F64 }

// The shortest detour over a place climbs at one slope, unless that takes it above the headroom.
fn turn_above(ground: Vec2<F64>, headroom: F64, anchor: Vec2<F64>, collar_height: F64) -> Turn {
  (to_anchor, to_pole) = ((ground - anchor).length(), ground.length())
  up = min(collar_height * to_anchor / (to_anchor + to_pole), headroom)
  Turn {
    point: Vec3.of(ground, up),
    detour: vec2(to_anchor, up).length() + vec2(to_pole, collar_height - up).length(),
  }
}

// A ternary search, which narrows the range by a factor of about a billion.
fn least(from: F64, to: F64, turn_at: fn(F64) -> Turn) -> Turn {
  var low = from, high = to
  for _ in 0..50 {
    third = (high - low) / 3.0
    if turn_at(low + third).detour < turn_at(high - third).detour {
      high -= third
    } else {
      low += third
    }
  }

  turn_at((low + high) / 2.0)
}

// It's a hair short, so that rounding can't make it longer than a bearing may be.
fn to_bearing(toward: Vec3<F64>) -> Bearing {
  scaled = toward.normalize_or_zero().scale(F64(fence.unit - 1))
  Bearing {
    east: to_component(scaled.x),
    north: to_component(scaled.y),
    up: to_component(scaled.z),
  }
}

fn to_component(parts: F64) -> Component {
  parts.trunc().to_int(-fence.unit, fence.unit) else panic("a bearing is at most one unit long")
}
