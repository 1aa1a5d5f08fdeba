// A path runs north between the pole and an anchor 7 m to the east. The top of its outer edge is
// 4 m from the anchor and 3 m up. That's 5 m from the anchor, and 5 m from a collar that's 7 m up.
const leg = Leg {
  from: Place { east: 2, north: -20 },
  to: Place { east: 2, north: 20 },
  width: 2,
  headroom: 3,
}

const anchor = Place { east: 7, north: 0 }
const collar = Point { east: 0, north: 0, up: 7_000_000 }

test "with the best bearings, any rope that's too short to touch the procession is allowed" {
  from_anchor = Bearing { east: -80_000_000, north: 0, up: 60_000_000 }
  from_collar = Bearing { east: 60_000_000, north: 0, up: -80_000_000 }
  fence = Fence.new(leg, anchor, from_anchor, from_collar)
  expect fence.allows(collar, 9_999_999)
  expect not fence.allows(collar, 10_000_000)
}

test "no bearings allow a rope that can touch it" (from_anchor: Bearing, from_collar: Bearing) {
  expect not Fence.new(leg, anchor, from_anchor, from_collar).allows(collar, 10_000_000)
}
