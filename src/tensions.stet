// Initial tensions that cancel, so that the pole stands upright in a calm. Each function takes
// spots in counterclockwise order around the pole.
import vectors { Vec2, vec2 }
import ./site { Place }
import ./survey { Survey }
import ./trial { Fault, Stay }

const least_required_share = 0.1  // of the greatest tension. In trials, 0.25 did no better.

pub fn counterclockwise(survey: Survey, spots: [Size]) -> List<Size> {
  spots.sorted_by(spot => survey.site.spots[spot].place.angle())
}

// These are exact, so that two spots in line with the pole are never taken to surround it.
fn cross(a: Place, b: Place) -> Int { a.east.units * b.north.units - a.north.units * b.east.units }
fn dot(a: Place, b: Place) -> Int { a.east.units * b.east.units + a.north.units * b.north.units }

// Returns tensions that cancel, of which the greatest is 1. Returns none unless every gap between
// the spots is less than half a turn, since the pole would fall away from that gap.
pub fn balanced(survey: Survey, spots: [Size]) -> List<F64>? {
  // A level pull of tan(gap / 2) for the gap on each side gives the mean value coordinates.
  var level_pulls = List.filled(spots.size, 0.0)
  for i, spot in spots {
    next = (i + 1) % spots.size
    (a, b) = (survey.site.spots[spot].place, survey.site.spots[spots[next]].place)
    if cross(a, b) < 0 or (cross(a, b) == 0 and dot(a, b) < 0) { return none }
    share = (F64(cross(a, b)).atan2(F64(dot(a, b))) / 2.0).tan()
    level_pulls[i] += share
    level_pulls[next] += share
  }

  shares = try to_tensions(survey, spots, level_pulls)

  // That gives next to nothing to a rope between two close neighbors. The search would just do
  // without such a rope, but it can't if the rope is required.
  for i, spot in spots {
    if spots.size > 3 and shares[i] < least_required_share and survey.site.required.has(spot) {
      return to_tensions(survey, spots, equal_pulls(survey, spots))
    }
  }

  shares
}

// A level pull of 1 on every rope, and more on the two neighbors that can cancel what's left over.
fn equal_pulls(survey: Survey, spots: [Size]) -> List<F64> {
  places = spots.map(spot => survey.site.spots[spot].place)
  var net = vec2(0.0, 0.0)
  for place in places { net += place.vector().normalize_or_zero() }

  var pairs = List<List<F64>>()
  for i, a in places {
    next = (i + 1) % places.size
    b = places[next]
    if cross(a, b) == 0 { continue }
    area = F64(cross(a, b)) / 1e6  // in square meters
    var pulls = List.filled(places.size, 1.0)
    pulls[i] += b.vector().cross(net) * a.vector().length() / area
    pulls[next] += net.cross(a.vector()) * b.vector().length() / area
    pairs.push(pulls)
  }

  // Any other pair would have to ease a rope.
  pairs.max_by(pulls => pulls.min() else panic("there are ropes"))
    else panic("the spots surround the pole")
}

// Ways to move tension among three neighbors without moving the pole. In each, the greatest change
// is 1. Between them, they lead from one set of balanced tensions to the others.
pub fn shifts(survey: Survey, spots: [Size]) -> List<List<F64>> {
  var found = List<List<F64>>()
  for i in 0..spots.size {
    trio = [i, (i + 1) % spots.size, (i + 2) % spots.size]
    places = trio.map(at => survey.site.spots[spots[at]].place)
    var level_pulls = List.filled(spots.size, 0.0)
    for k, at in trio {
      opposite = cross(places[(k + 1) % 3], places[(k + 2) % 3])
      level_pulls[at] = F64(opposite) * places[k].vector().length()
    }

    if to_tensions(survey, spots, level_pulls) is some(shift) { found.push(shift) }
  }

  found
}

// Other tensions that cancel, of which the greatest is 1. Each follows a shift from `even`, one way
// or the other, until some rope has a quarter of its tension left.
pub fn uneven(survey: Survey, spots: [Size], even: [F64]) -> List<List<F64>> {
  var found = List<List<F64>>()
  for shift in shifts(survey, spots) {
    for sign in [1.0, -1.0] {
      eased = List.filled_by(spots.size, i => i).filter(i => sign * shift[i] < 0.0)
      room = eased.map(i => even[i] / shift[i].abs()).min() else continue
      moved = List.filled_by(spots.size, i => even[i] + 0.75 * room * sign * shift[i])
      greatest = moved.max() else panic("there are spots")
      found.push(moved.map(tension => tension / greatest))
    }
  }

  found
}

// Tensions that cancel with all but three ropes slack, in every way that they can.
pub fn tripods(survey: Survey, spots: [Size]) -> List<List<F64>> {
  var found = List<List<F64>>()
  for a in 0..spots.size {
    for b in a + 1..spots.size {
      for c in b + 1..spots.size {
        three = balanced(survey, [spots[a], spots[b], spots[c]]) else continue
        var shares = List.filled(spots.size, 0.0)
        for i, at in [a, b, c] { shares[at] = three[i] }
        found.push(shares)
      }
    }
  }

  found
}

// No tension moves by more than 1 kg, or they'd no longer balance with the pole upright.
pub fn to_stays(survey: Survey, spots: [Size], kilograms: [F64]) -> List<Stay> {
  on = survey.site
  List.filled_by(spots.size, i => {
    tension = kilograms[i].round().to_int() else panic("a tension is finite")
    least = on.rope.least_above(on.least_tension(on.spots[spots[i]].place))
    if kilograms[i] < F64(least - 1) { fail Fault.too_loose }
    Stay { spot: spots[i], tension: max(tension, least) }
  })
}

// Like to_stays, for tensions that needn't balance or be tight enough. They're moved until, when
// rounded, each is within 1 kg of a set that balances. Returns none if that doesn't soon happen.
pub fn to_nearby_stays(survey: Survey, spots: [Size], take kilograms: List<F64>) -> List<Stay>? {
  on = survey.site
  ways = spots.map(spot => on.spots[spot].place.vector().scale(1.0 / survey.span(spot)))
  floors = spots.map(spot => F64(on.rope.least_above(on.least_tension(on.spots[spot].place))))
  for i, edit tension in kilograms { tension = max(tension, floors[i]) }
  for _ in 0..20 {
    if nearly_cancels(ways, kilograms.map(tension => tension.round())) {
      return to_stays(survey, spots, kilograms) catch _ { panic("none is under its floor") }
    }

    // Each rope in turn cancels half of what it could.
    for i, way in ways {
      surplus = net_pull(ways, kilograms).dot(way) / way.length_squared()
      kilograms[i] = max(kilograms[i] - surplus / 2.0, floors[i])
    }
  }

  none
}

// `ways` has each rope's level pull for 1 kg of tension.
fn net_pull(ways: [Vec2<F64>], kilograms: [F64]) -> Vec2<F64> {
  var net = vec2(0.0, 0.0)
  for i, way in ways { net += way.scale(kilograms[i]) }
  net
}

// The pulls that 1 kg or less on each rope can cancel fill a polygon, with sides along the ropes.
fn nearly_cancels(ways: [Vec2<F64>], kilograms: [F64]) -> Bool {
  net = net_pull(ways, kilograms)
  ways.all(side => net.cross(side).abs() <= ways.sum(way => way.cross(side).abs()))
}

// Returns none if every pull is zero, as it is for spots that are all in one line with the pole.
fn to_tensions(survey: Survey, spots: [Size], level_pulls: [F64]) -> List<F64>? {
  tensions = List.filled_by(spots.size, i => {
    level_pulls[i] * survey.span(spots[i]) / survey.site.spots[spots[i]].place.vector().length()
  })

  greatest = try tensions.map(tension => tension.abs()).max()
  if greatest == 0.0 { return none }
  tensions.map(tension => tension / greatest)
}
