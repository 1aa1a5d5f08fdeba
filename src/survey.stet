// A site, with the clearance of each of its spots worked out once for all the layouts that use it.
import vectors { Vec3, vec3 }
import ./headroom { Clearance }
import ./site { Site }

pub type Survey { pub readonly site: Site, pub readonly clearances: List<Clearance> }
  claim @clearances.size == @site.spots.size
  claim every i, clearance in @clearances {
    clearance.anchor == @site.spots[i].place and clearance.legs() == @site.legs
  }

pub fn Survey.new(site: Site) -> Survey {
  claim result.site == site

  clearances = site.spots.map(spot => Clearance.new(site.legs, spot.place, site.pole.collar))
  Survey { site, clearances }
}

// The distance from a spot to the collar of the upright pole.
pub fn Survey.span(self, spot: Size) -> F64 {
  Vec3.of(@site.spots[spot].place.vector(), F64(@site.pole.collar)).length()
}

// Whether even a straight rope from this spot would be too low over the path.
pub fn Survey.is_blocked(self, spot: Size) -> Bool {
  collar = headroom.to_point(vec3(0.0, 0.0, F64(@site.pole.collar)))
  not @clearances[spot].allows(collar, headroom.to_length(@span(spot)))
}
