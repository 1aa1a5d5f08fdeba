// Checks the layout that the search chooses, and finds the winds that it's good for. The claims
// here are what every printed plan promises.
import ./layout { Layout }
import ./limits { Limits }
import ./mixes { Mix }
import ./peaks
import ./reserve
import ./search
import ./survey { Survey }
import ./trial { Stay }

pub data Plan { layout: Layout, limits: Limits, checked: List<Mix> }

// With the plan's sandbags, its limits are safe at its own tensions, at every corner of its ranges,
// and in each other mix that it lists.
pub spec fn Plan.covers_its_mixes(self, survey: Survey) -> Bool {
  every mix: Mix {
    if mix == @layout.stays()
        or mixes.is_corner(mix, survey.site.rope, @layout.stays())
        or @checked.has(mix) {
      mix.size == @layout.anchors.size and @limits.are_safe(@layout.set_to(mix), survey)
    }
  }
}

pub fn make(survey: Survey) -> Plan {
  claim if succeeds {
    result.limits.take_down >= survey.site.wind.banners
      and result.limits.bare_limit >= survey.site.wind.storm
  }

  claim if succeeds { result.limits.are_safe(result.layout, survey) }
  claim if succeeds { result.covers_its_mixes(survey) }
  claim if succeeds { result.layout.keeps_to(survey.site) }
  claim if succeeds {
    every spot in survey.site.required {
      any anchor in result.layout.anchors { anchor.stay.spot == spot }
    }
  }

  // The ballast was sized for the site's winds. But a mix that's only found at the limits could
  // still break a rule in those, and then the next best layout is taken.
  var ruled_out = List<List<Stay>>()
  loop {
    chosen = search.choose(survey, ruled_out)
    if not chosen.fits(survey.site) { panic("the search keeps to the site's limits") }
    if not survey.site.required.all(spot => chosen.has_rope_to(spot)) {
      panic("every set of anchors has the required spots")
    }

    if with_limits(survey, chosen) is some(made) and made.limits.reach(survey.site.wind) {
      return made
    }

    ruled_out.push(chosen.stays())
  }
}

// Returns none if some mix breaks a rule in a calm.
fn with_limits(survey: Survey, chosen: Layout) -> Plan? {
  claim if result is some(made) {
    identical(made.layout, chosen) and made.covers_its_mixes(survey)
  }

  stays = chosen.stays()
  reserve_sweep = reserve.top_sweep_for(survey.site.rope)
  var checked = mixes.to_check(survey, stays)

  // The tightest corner usually sets the limits, which saves trying the others in stronger winds.
  var found = try Limits.highest(chosen.set_to(checked[0]), survey, reserve_sweep)
  if checked.size == 1 { return Plan { layout: chosen, limits: found, checked } }
  loop {
    invariant every mix: Mix {
      if mix == stays or mixes.is_corner(mix, survey.site.rope, stays) { checked.has(mix) }
    }

    layouts = checked.map(mix => chosen.set_to(mix))
    found = try Limits.shared_by(layouts, survey, reserve_sweep, found)
    prove every i, mix in checked {
      mix.size == chosen.anchors.size
        and identical(layouts[i], chosen.set_to(mix))
        and found.are_safe(layouts[i], survey)
    }

    prove every mix in checked { found.are_safe(chosen.set_to(mix), survey) }
    hardest = peaks.find(survey, stays, found.take_down, found.bare_limit)
    inside = hardest.filter(mix => not checked.has(mix))
    if inside.is_empty() { return Plan { layout: chosen, limits: found, checked } }
    checked += inside
  }
}
