// What it means for a rest to be safe. These rules start from the site's own measurements and the
// pole's tilt. They repeat the code's formulas on purpose, so that a slip there fails a proof, but
// they take a rope's sag from the code as it is.
part of trial

// The pole is stable and within its lean, and each rope is within its load and clear of the path.
// The lean, the collar and the ropes are all those that the tilt gives.
pub spec fn Trial.is_safe(self, from: Direction, rest: Rest) -> Bool {
  is_rigged_as(@mast, @survey.site, @stays)
    and @is_balanced(from, rest.tilt)
    and rest.lean == rest.tilt.length().asin().to_degrees()
    and rest.lean * 1.1 <= F64(@survey.site.pole.max_lean)
    and rest.collar == headroom.to_point(collar_for(@survey.site, rest.tilt))
    and rest.ropes.size == @stays.size
    and every i, stay in @stays {
      @is_safe_rope(stay, @bowed(from).guys[i].bow, rest.tilt, rest.collar, rest.ropes[i])
    }
}

spec fn Trial.is_safe_rope(
  self,
  stay: Stay,
  bow: F64,
  tilt: Vector,
  collar: Point,
  rope: RopeAtRest,
) -> Bool {
  on = @survey.site
  stay.spot < on.spots.size
    and @follows_tilt(stay, bow, tilt, rope)
    and rope.peak <= F64(on.rope.safe_load)
    and every leg in on.legs {
      fence.is_out_of_reach(leg, on.spots[stay.spot].place, collar, rope.length)
    }
}

// The mast that's solved has the site's collar and rope, and one guy for each stay.
spec fn is_rigged_as(mast: Mast, on: site.Site, stays: [Stay]) -> Bool {
  identical(mast.collar, F64(on.pole.collar))
    and identical(mast.stiffness, stiffness_for(on))
    and mast.guys.size == stays.size
    and every i, stay in stays {
      stay.spot < on.spots.size and identical(mast.guys[i], guy_for(on, on.spots[stay.spot], stay))
    }
}

// The rope has the tension that its stretch and its bow give. Its anchor takes the upward and the
// level part of that tension, each with 2% more and half the wind on the rope, and rounding never
// loses a gram. Its length has a micron to spare, which is more than rounding moves the collar.
spec fn Trial.follows_tilt(self, stay: Stay, bow: F64, tilt: Vector, rope: RopeAtRest) -> Bool {
  on = @survey.site
  spot = on.spots.get(stay.spot) else return false
  guy = guy_for(on, spot, stay)
  (height, collar) = (F64(on.pole.collar), collar_for(on, tilt))
  span =
    (height * height + guy.anchor.length_squared() - 2.0 * height * guy.anchor.dot(tilt)).sqrt()
  tension = sag.tension(stiffness_for(on) * (span / guy.unstretched - 1.0), bow)
  load = (F64(on.rope.weight) + @rope_drag) * span
  force = (vectors.Vec3.of(guy.anchor, 0.0) - collar).scale(tension / span).scale(1.02)
  drag = @rope_drag * span / 2.0
  identical(rope.tension, tension)
    and identical(rope.peak, tension * 1.02 + load / 2.0)
    and F64(rope.pull.lift) >= (drag - force.z) * 1000.0
    and F64(rope.pull.slide) >= (drag + force.xy().length()) * 1000.0
    and F64(rope.length - 1) >= @mast.hanging_length(Guy { ..guy, bow }, span, load) * 1e6
}

spec fn collar_for(on: site.Site, tilt: Vector) -> vectors.Vec3<F64> {
  vectors.Vec3.of(tilt, (1.0 - tilt.length_squared()).sqrt()).scale(F64(on.pole.collar))
}

spec fn stiffness_for(on: site.Site) -> F64 {
  100.0 * F64(on.rope.stretch_at) / F64(on.rope.stretch)
}

// Its length is the one that has the stay's tension at the anchor while the pole is upright.
spec fn guy_for(on: site.Site, spot: site.Spot, stay: Stay) -> Guy {
  anchor = vec2(F64(spot.place.east), F64(spot.place.north))
  upright = vectors.Vec3.of(anchor, F64(on.pole.collar)).length()
  across = F64(on.rope.weight) * anchor.length()
  along = F64(on.rope.weight) * F64(on.pole.collar)
  middle = (F64(stay.tension).powi(2) - across * across / 4.0).sqrt() + along / 2.0
  Guy { anchor, unstretched: sag.unstretched(upright, across, stiffness_for(on), middle) }
}
