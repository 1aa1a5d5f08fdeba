// Chooses a layout, and finds the winds that it's good for.
import ./contest
import ./layout { Cost, Layout }
import ./limits { Limits }
import ./mixes { Mix }
import ./search
import ./survey { Survey }
import ./trial { Fault, Stay }

pub data Plan { layout: Layout, limits: Limits, checked: List<Mix> }

// How many of the layouts that were tried broke each rule.
pub data NoLayout { rejected: Map<Fault, Int> }

pub fn make(survey: Survey) -> Plan {
  claim if succeeds {
    result.limits.take_down >= survey.site.wind.banners
      and result.limits.bare_limit >= survey.site.wind.storm
  }

  claim if succeeds { result.limits.are_safe(result.layout, survey) }
  claim if succeeds {
    every mix: Mix {
      if result.checked.has(mix) or mixes.is_corner(mix, survey.site.rope, result.layout.stays()) {
        result.limits.are_safe(result.layout.set_to(mix), survey)
      }
    }
  }

  claim if succeeds { result.layout.keeps_to(survey.site) }

  chosen = choose(survey)
  if not chosen.fits(survey.site) { panic("the search keeps to the site's limits") }
  checked = mixes.to_check(survey, chosen.stays())
  layouts = checked.map(mix => chosen.set_to(mix))
  var found = Limits.highest(layouts[0], survey) else panic("it stands in a calm")
  if layouts.size > 1 {
    found = Limits.shared_by(layouts, survey, found) else panic("it stands in a calm")
  }

  if not found.reach(survey.site.wind) { panic("the ballast was sized for these winds") }
  Plan { layout: chosen, limits: found, checked }
}

// Tuning nearly always does as well as stepping through the tensions, but it draws them by chance.
// So both are run, and no site gets a worse layout than stepping gives it. With a tolerance that
// would take too long, so stepping is only run before a site is refused.
fn choose(survey: Survey) -> Layout {
  claim if stepped(survey) returns floor {
    succeeds and (if survey.site.rope.tolerance == 0 { result.bags() <= floor.bags() })
  }

  tuned = cheapest(survey, contest.finalists(survey)) else return stepped(survey)
  if survey.site.rope.tolerance > 0 { return tuned }
  other = stepped(survey) catch _ { return tuned }
  if tuned.cost() < other.cost() { tuned } else { other }
}

// The quick search only sweeps the extremes, and coarsely, so each finalist is sized again in full.
fn stepped(survey: Survey) -> Layout {
  quick = search.search(survey).finalists.map(finalist => finalist.stays())
  if cheapest(survey, quick) is some(found) { return found }
  findings = search.search_thoroughly(survey)
  findings.finalists.first() else fail NoLayout { rejected: findings.rejected }
}

fn cheapest(survey: Survey, candidates: [List<Stay>]) -> Layout? {
  var best: Layout? = none
  for stays in candidates {
    to_beat = best.map(found => found.cost())
    sized = search.sized_in_full(survey, stays, to_beat) catch _ { continue }
    if sized is some(better) { best = better }
  }

  best
}
