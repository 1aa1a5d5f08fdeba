// Finds what stands in the procession's way. The arithmetic is exact, so that exactly 1 m counts.
import ./site { Leg, Place }

// The point that's `along / scale` of the way down a leg's center line.
pub spec data Station { along: Int, scale: Int }

// The station is on a line from the origin to (run_x, run_y), and (x, y) is within half of `width`
// of it.
spec fn is_beside(at: Station, x: Int, y: Int, run_x: Int, run_y: Int, width: Int) -> Bool {
  (east, north) = (at.scale * x - at.along * run_x, at.scale * y - at.along * run_y)
  at.scale > 0
    and 0 <= at.along <= at.scale
    and 4 * (east * east + north * north) <= at.scale * at.scale * width * width
}

// The place would be on the leg if that were 1 m wider on each side.
pub spec fn is_within_a_meter(place: Place, leg: Leg) -> Bool {
  any at: Station {
    is_beside(
      at,
      place.east.units - leg.from.east.units,
      place.north.units - leg.from.north.units,
      leg.to.east.units - leg.from.east.units,
      leg.to.north.units - leg.from.north.units,
      leg.width.units + 2 * 1000,
    )
  }
}

// Whether a place is inside any path, or no more than 1 m from its edge.
pub fn is_in_the_way(place: Place, legs: [Leg]) -> Bool {
  claim result == any leg in legs { is_within_a_meter(place, leg) }

  legs.any(leg => is_near(place, leg))
}

const margin_mm = 1000

fn is_near(place: Place, leg: Leg) -> Bool {
  claim result == is_within_a_meter(place, leg)
  claim never panics

  (x, y) = offset(leg.from, place)
  (run_x, run_y) = offset(leg.from, leg.to)
  is_on_strip(x, y, run_x, run_y, leg.width.units + 2 * margin_mm)
}

type Millimeters = Int where -2_000_000 <= it <= 2_000_000

fn offset(from: Place, to: Place) -> (Millimeters, Millimeters) {
  (to.east.units - from.east.units, to.north.units - from.north.units)
}

// The strip runs from the origin to (run_x, run_y), and has rounded ends.
fn is_on_strip(
  x: Millimeters,
  y: Millimeters,
  run_x: Millimeters,
  run_y: Millimeters,
  width: Millimeters,
) -> Bool {
  claim if result {
    any at: Station { is_beside(at, x, y, run_x, run_y, width) }
  }

  claim every at: Station {
    if is_beside(at, x, y, run_x, run_y, width) { result }
  }

  along = x * run_x + y * run_y
  whole = run_x * run_x + run_y * run_y
  if along <= 0 {
    proof nearest_at_start(x, y, run_x, run_y, width)
    return 4 * (x * x + y * y) <= width * width
  }

  if along >= whole {
    proof nearest_at_end(x, y, run_x, run_y, width)
    return 4 * ((x - run_x) * (x - run_x) + (y - run_y) * (y - run_y)) <= width * width
  }

  proof nearest_between(x, y, run_x, run_y, width)
  across = i128(x * run_y - y * run_x)
  4 * across * across <= i128(width * width) * whole
}

proof fn nearest_at_start(x: Int, y: Int, run_x: Int, run_y: Int, width: Int) {
  require x * run_x + y * run_y <= 0
  claim is_beside(Station { along: 0, scale: 1 }, x, y, run_x, run_y, width)
    == (4 * (x * x + y * y) <= width * width)
  claim every at: Station {
    if is_beside(at, x, y, run_x, run_y, width) { 4 * (x * x + y * y) <= width * width }
  }
}

proof fn nearest_at_end(x: Int, y: Int, run_x: Int, run_y: Int, width: Int) {
  require x * run_x + y * run_y >= run_x * run_x + run_y * run_y

  spec is_close = 4 * ((x - run_x) * (x - run_x) + (y - run_y) * (y - run_y)) <= width * width
  claim is_beside(Station { along: 1, scale: 1 }, x, y, run_x, run_y, width) == is_close
  claim every at: Station {
    if is_beside(at, x, y, run_x, run_y, width) { is_close }
  } by {
    moving_away(x - run_x, y - run_y, -run_x, -run_y, width, at.scale - at.along, at.scale)
  }
}

proof fn nearest_between(x: Int, y: Int, run_x: Int, run_y: Int, width: Int) {
  require 0 < x * run_x + y * run_y < run_x * run_x + run_y * run_y

  spec whole = run_x * run_x + run_y * run_y
  spec across = x * run_y - y * run_x
  spec is_close = 4 * across * across <= width * width * whole
  claim is_beside(Station { along: x * run_x + y * run_y, scale: whole }, x, y, run_x, run_y, width)
      == is_close by {
    along = x * run_x + y * run_y
    (east, north) = (whole * x - along * run_x, whole * y - along * run_y)
    prove east * east + north * north == whole * (across * across)
    cancel(whole, 4 * across * across, width * width * whole)
  }

  claim every at: Station {
    if is_beside(at, x, y, run_x, run_y, width) { is_close }
  } by {
    (east, north) = (at.scale * x - at.along * run_x, at.scale * y - at.along * run_y)
    beyond = east * run_x + north * run_y

    // By Pythagoras, no station is nearer than the one that's straight across from the place.
    prove whole * (east * east + north * north)
      == at.scale * at.scale * (across * across) + beyond * beyond
    cancel(whole, 4 * (east * east + north * north), at.scale * at.scale * width * width)
    cancel(at.scale * at.scale, 4 * across * across, width * width * whole)
  }
}

proof fn moving_away(x: Int, y: Int, run_x: Int, run_y: Int, width: Int, along: Int, scale: Int) {
  require x * run_x + y * run_y <= 0
  claim if is_beside(Station { along, scale }, x, y, run_x, run_y, width) {
    4 * (x * x + y * y) <= width * width
  }
}

proof fn cancel(factor: Int, a: Int, b: Int) {
  claim if factor > 0 { (factor * a <= factor * b) == (a <= b) }
}
