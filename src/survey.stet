// A site, with the clearance of each of its spots worked out once for all the layouts that use it.
import vectors { Vec3, vec3 }
import ./headroom { Clearance }
import ./site { Site }

// A pole that's about to flip to its other rest moves very slowly, and counts as fallen if it
// hasn't settled in `max_steps`. With 200, that can fail one mix and pass those on both sides of
// it. Only exact plans keep that number, so that they stay as they've always been.
pub table Purpose | max_steps: Int {
  exact_plan      | 200
  ranged_plan     | 5000
  inspection      | 5000
}

pub type Survey {
  pub readonly site: Site,
  pub readonly clearances: List<Clearance>,
  pub readonly purpose: Purpose,
}
  claim @clearances.size == @site.spots.size
  claim every i, clearance in @clearances {
    clearance.anchor == @site.spots[i].place and clearance.legs() == @site.legs
  }

pub fn Survey.new(site: Site) -> Survey {
  claim result.site == site

  clearances = site.spots.map(spot => Clearance.new(site.legs, spot.place, site.pole.collar))
  purpose: Purpose = if site.rope.tolerance == 0 { :exact_plan } else { :ranged_plan }
  Survey { site, clearances, purpose }
}

pub fn Survey.for_inspection(site: Site) -> Survey {
  claim result.site == site

  Survey { ..Survey.new(site), purpose: :inspection }
}

// The distance from a spot to the collar of the upright pole.
pub fn Survey.span(self, spot: Size) -> F64 {
  Vec3.of(@site.spots[spot].place.vector(), F64(@site.pole.collar)).length()
}

// Whether even a straight rope from this spot would be too low over the path.
pub fn Survey.is_blocked(self, spot: Size) -> Bool {
  collar = headroom.to_point(vec3(0.0, 0.0, F64(@site.pole.collar)))
  not @clearances[spot].allows(collar, headroom.to_length(@span(spot)))
}
