// A site, with the clearance of each of its spots worked out once for all the layouts that use it.
import vectors { Vec3, vec3 }
import ./headroom { Clearance }
import ./site { Site }

pub type Survey {
  pub readonly site: Site,
  pub readonly clearances: List<Clearance>,
  pub readonly is_hasty: Bool = false,
}
  claim @clearances.size == @site.spots.size
  claim every i, clearance in @clearances {
    clearance.anchor == @site.spots[i].place and clearance.legs() == @site.legs
  }

pub fn Survey.new(site: Site) -> Survey {
  claim result.site == site

  clearances = site.spots.map(spot => Clearance.new(site.legs, spot.place, site.pole.collar))
  Survey { site, clearances }
}

// For sifting many layouts. A pole that seems to fall isn't let down again slowly, so a few sound
// layouts are passed over.
pub fn Survey.hasty(self) -> Survey {
  claim result.site == @site

  Survey { ..self, is_hasty: true }
}

// A pole that's about to flip to its other rest moves very slowly, and counts as fallen if it
// hasn't settled in this many steps. With 200, that can fail one mix and pass those on both sides
// of it.
pub fn Survey.max_steps(self) -> Int {
  if @is_hasty and not @site.rope.has_ranges() { 200 } else { 5000 }
}

// The distance from a spot to the collar of the upright pole.
pub fn Survey.span(self, spot: Size) -> F64 {
  Vec3.of(@site.spots[spot].place.vector(), F64(@site.pole.collar)).length()
}

// Whether even a straight rope from this spot would be too low over the path.
pub fn Survey.is_blocked(self, spot: Size) -> Bool {
  collar = headroom.to_point(vec3(0.0, 0.0, F64(@site.pole.collar)))
  not @clearances[spot].allows(collar, headroom.to_length(@span(spot)))
}
