type Meters = Int where -8 <= it <= 8
type Small = Int where 1 <= it <= 5

const collar = Point { east: 0, north: 0, up: 7_000_000 }

fn place(east: Meters, north: Meters) -> Place {
  Place { east: site.Number(east), north: site.Number(north) }
}

test "a rope over the path is allowed until it's slack enough to touch the headroom" {
  // The top of the path's outer edge is 5 m from both the anchor and the collar.
  leg = Leg { from: place(2, -8), to: place(2, 8), width: 2, headroom: 3 }
  clearance = Clearance.new([leg], place(7, 0), 7)
  expect clearance.allows(collar, 9_999_990)
  expect not clearance.allows(collar, 10_000_000)
}

test "an anchor on any leg of the path is refused, and with no path anything goes" {
  far = Leg { from: place(-8, -8), to: place(-8, 8), width: 1, headroom: 3 }
  near = Leg { from: place(-8, 8), to: place(8, -1), width: 2, headroom: 0.1 }
  expect Clearance.new([far], place(7, 0), 7).allows(collar, 9_900_000)
  expect not Clearance.new([far, near], place(7, 0), 7).allows(collar, 9_900_000)
  expect Clearance.new([], place(7, 0), 7).allows(collar, 100_000_000)
}

// Tries points all over the sides of the procession, at most 10 cm apart.
fn sampled_detour(leg: Leg, anchor: Place) -> F64 {
  (from, to, radius) = (leg.from.vector(), leg.to.vector(), F64(leg.width) / 2.0)
  var outline = List<Vec2<F64>>()
  for step in 0..160 {
    rim = vec2((F64(step) * 2.25).to_radians().cos(), (F64(step) * 2.25).to_radians().sin())
    outline.extend([from + rim.scale(radius), to + rim.scale(radius)])
  }

  side = (to - from).normalize_or_zero().perpendicular().scale(radius)
  for step in 0..=240 {
    middle = from.mix(to, F64(step) / 240.0)
    outline.extend([middle + side, middle - side])
  }

  var shortest = F64.infinity()
  for ground in outline + [anchor.vector()].filter(at => distance_to(at, from, to) <= radius) {
    for step in 0..=50 {
      point = Vec3.of(ground, F64(leg.headroom) * F64(step) / 50.0)
      detour =
        (point - Vec3.of(anchor.vector(), 0.0)).length() + (point - vec3(0.0, 0.0, 7.0)).length()
      shortest = min(shortest, detour)
    }
  }

  shortest
}

fn distance_to(at: Vec2<F64>, from: Vec2<F64>, to: Vec2<F64>) -> F64 {
  share = if from == to { 0.0 } else { (at - from).dot(to - from) / (to - from).length_squared() }
  (at - from.mix(to, share.clamp(0.0, 1.0))).length()
}

test "the longest rope that's allowed is close to the shortest detour found by sampling" (
  ends: [Meters; 6],
  width: Small,
  headroom: Small,
) {
  anchor = place(ends[4], ends[5])
  if anchor == place(0, 0) { return }  // A site file can't have that.
  leg = Leg {
    from: place(ends[0], ends[1]),
    to: place(ends[2], ends[3]),
    width: site.Number(width),
    headroom: site.Number(headroom),
  }

  clearance = Clearance.new([leg], anchor, 7)
  detour = sampled_detour(leg, anchor)
  expect not clearance.allows(collar, to_microns(detour + 1e-6))

  straight = Vec3.of(anchor.vector(), 7.0).length()
  if detour - 0.03 > straight { expect clearance.allows(collar, to_microns(detour - 0.03)) }
}
