// The exact test that a rope can't reach into the procession.
//
// However a rope sags or swings, it can only pass through a point if it's long enough to go from
// its anchor to that point, and on to the collar. So it's clear of a leg of the path if it's
// shorter than every such detour through the space below the leg's headroom.
//
// No part of a detour is shorter than its projection on a fixed bearing. With one bearing for each
// of the two parts, that gives a lower bound that's linear in the point, and so is easy to minimize
// over the leg. Any bearings give a safe bound, and good ones give a tight one.
import ./site { Leg, Place }

pub type Microns = Int where -2_000_000_000 <= it <= 2_000_000_000
pub data Point { east: Microns, north: Microns, up: Microns }

// A bearing is a vector whose length is at most 1, counted in these parts.
pub const unit = 100_000_000
pub type Component = Int where -unit <= it <= unit

pub data Bearing { east: Component, north: Component, up: Component }
  where east * east + north * north + up * up <= unit * unit

// A way for a rope to pass through a point, which is `along` of the way down a leg or beside it.
// All the other fields are divided by `scale`, so they can be any fractions of a micron.
pub spec data Detour {
  scale: Int,
  along: Int,
  east: Int,
  north: Int,
  up: Int,
  from_anchor: Int,
  from_collar: Int,
}

spec fn is_within(east: Int, north: Int, up: Int, distance: Int) -> Bool {
  distance >= 0 and east * east + north * north + up * up <= distance * distance
}

// A coordinate of the leg's center line, in the detour's scale.
spec fn center(detour: Detour, from_mm: Int, to_mm: Int) -> Int {
  1000 * ((detour.scale - detour.along) * from_mm + detour.along * to_mm)
}

// The point is within half the path's width of its center line, and isn't above the headroom.
spec fn enters(detour: Detour, leg: Leg) -> Bool {
  detour.scale > 0
    and 0 <= detour.along <= detour.scale
    and 0 <= detour.up <= detour.scale * 1000 * leg.headroom.units
    and is_within(
      detour.east - center(detour, leg.from.east.units, leg.to.east.units),
      detour.north - center(detour, leg.from.north.units, leg.to.north.units),
      0,
      detour.scale * 500 * leg.width.units,
    )
}

spec fn joins(detour: Detour, anchor: Place, collar: Point) -> Bool {
  is_within(
    detour.east - detour.scale * 1000 * anchor.east.units,
    detour.north - detour.scale * 1000 * anchor.north.units,
    detour.up,
    detour.from_anchor,
  )
    and is_within(
      detour.east - detour.scale * collar.east,
      detour.north - detour.scale * collar.north,
      detour.up - detour.scale * collar.up,
      detour.from_collar,
    )
}

// Every detour through the procession takes more rope than there is.
pub spec fn is_out_of_reach(leg: Leg, anchor: Place, collar: Point, length: Int) -> Bool {
  every detour: Detour {
    if enters(detour, leg) and joins(detour, anchor, collar) {
      detour.from_anchor + detour.from_collar > detour.scale * length
    }
  }
}

// Keeps the rope from one anchor out of one leg. The bearings should point from the anchor and from
// the collar to the turn of the shortest detour.
pub type Fence {
  pub readonly leg: Leg,
  pub readonly anchor: Place,
  from_anchor: Bearing,
  from_collar: Bearing,
  tilt: Int,  // the length of the level part of the bearings' sum, rounded up
}
  claim 0 <= @tilt <= 3 * unit
  claim is_within(
    @from_anchor.east + @from_collar.east,
    @from_anchor.north + @from_collar.north,
    0,
    @tilt,
  )

pub fn Fence.new(leg: Leg, anchor: Place, from_anchor: Bearing, from_collar: Bearing) -> Fence {
  claim result.leg == leg and result.anchor == anchor

  east = from_anchor.east + from_collar.east
  north = from_anchor.north + from_collar.north
  tilt = (east * east + north * north).isqrt() + 1
  Fence { leg, anchor, from_anchor, from_collar, tilt }
}

fn project(east: Int, north: Int, place: Place) -> Int {
  1000 * (east * place.east.units + north * place.north.units)
}

// No detour through the leg is shorter than this, in microns times `unit`.
pub fn Fence.bound(self, collar: Point) -> Int {
  east = @from_anchor.east + @from_collar.east
  north = @from_anchor.north + @from_collar.north
  up = @from_anchor.up + @from_collar.up
  least = min(project(east, north, @leg.from), project(east, north, @leg.to))
    - @tilt * 500 * @leg.width.units
    + min(up, 0) * 1000 * @leg.headroom.units
  least
    - project(@from_anchor.east, @from_anchor.north, @anchor)
    - @from_collar.east * collar.east
    - @from_collar.north * collar.north
    - @from_collar.up * collar.up
}

pub fn Fence.allows(self, collar: Point, length: Int) -> Bool {
  claim if result { is_out_of_reach(@leg, @anchor, collar, length) }

  prove every detour: Detour {
    if enters(detour, @leg) and joins(detour, @anchor, collar) {
      unit * (detour.from_anchor + detour.from_collar) >= detour.scale * @bound(collar)
    }
  } by {
    bound_is_low(self, collar, detour)
  }

  i128(length) * unit < @bound(collar)
}

proof fn bound_is_low(fence: Fence, collar: Point, detour: Detour) {
  claim if enters(detour, fence.leg) and joins(detour, fence.anchor, collar) {
    unit * (detour.from_anchor + detour.from_collar) >= detour.scale * fence.bound(collar)
  }

  if not (enters(detour, fence.leg) and joins(detour, fence.anchor, collar)) { return }
  (u, v, leg, scale) = (fence.from_anchor, fence.from_collar, fence.leg, detour.scale)
  cauchy_schwarz(
    u.east,
    u.north,
    u.up,
    unit,
    detour.east - scale * 1000 * fence.anchor.east.units,
    detour.north - scale * 1000 * fence.anchor.north.units,
    detour.up,
    detour.from_anchor,
  )
  cauchy_schwarz(
    v.east,
    v.north,
    v.up,
    unit,
    detour.east - scale * collar.east,
    detour.north - scale * collar.north,
    detour.up - scale * collar.up,
    detour.from_collar,
  )
  (east, north, up) = (u.east + v.east, u.north + v.north, u.up + v.up)
  center_east = center(detour, leg.from.east.units, leg.to.east.units)
  center_north = center(detour, leg.from.north.units, leg.to.north.units)
  cauchy_schwarz(
    -east,
    -north,
    0,
    fence.tilt,
    detour.east - center_east,
    detour.north - center_north,
    0,
    scale * 500 * leg.width.units,
  )
  (first, last) = (project(east, north, leg.from), project(east, north, leg.to))
  prove (scale - detour.along) * first + detour.along * last >= scale * min(first, last)
  prove up * detour.up >= scale * min(up, 0) * 1000 * leg.headroom.units
}

// A dot product is at most the product of the two vectors' lengths.
proof fn cauchy_schwarz(a: Int, b: Int, c: Int, m: Int, x: Int, y: Int, z: Int, n: Int) {
  require is_within(a, b, c, m), is_within(x, y, z, n)
  claim a * x + b * y + c * z <= m * n

  dot = a * x + b * y + c * z
  (p, q, r) = (a * y - b * x, a * z - c * x, b * z - c * y)

  // By Lagrange's identity, the dot product's square falls short by the cross product's.
  prove dot * dot + p * p + q * q + r * r == (a * a + b * b + c * c) * (x * x + y * y + z * z)
  bound_by_squares(dot, a * a + b * b + c * c, x * x + y * y + z * z, m, n)
}

proof fn bound_by_squares(dot: Int, first: Int, second: Int, m: Int, n: Int) {
  require m >= 0, n >= 0, 0 <= first <= m * m, 0 <= second <= n * n, dot * dot <= first * second
  claim dot <= m * n

  prove first * second <= (m * m) * (n * n)
}
