// Chooses a layout, and finds the winds that it's good for.
import ./contest
import ./layout { Cost, Layout }
import ./reserve
import ./search
import ./site { Speed }
import ./survey { Survey }
import ./trial { Fault, Stay, Weather }

pub data Plan {
  layout: Layout,
  take_down: Speed,   // the strongest gust with the banners up
  bare_limit: Speed,  // the strongest with them down
}

// How many of the layouts that were tried broke each rule.
pub data NoLayout { rejected: Map<Fault, Int> }

pub spec fn holds_up_to(rigged: Layout, survey: Survey, has_banners: Bool, top: Int) -> Bool {
  every speed: Speed {
    if speed <= top { rigged.withstands(survey, Weather { speed, has_banners }) }
  }
}

// What a printed limit promises.
pub spec fn is_safe_limit(rigged: Layout, survey: Survey, has_banners: Bool, top: Speed) -> Bool {
  holds_up_to(rigged, survey, has_banners, top)
    and rigged.withstands(survey, Weather { speed: top, has_banners, sweep: :fine })
    and reserve.is_kept(survey, rigged.stays(), has_banners, top)
}

pub fn make(survey: Survey) -> Plan {
  claim if succeeds {
    result.take_down >= survey.site.wind.banners and result.bare_limit >= survey.site.wind.storm
  }

  claim if succeeds {
    is_safe_limit(result.layout, survey, true, result.take_down)
      and is_safe_limit(result.layout, survey, false, result.bare_limit)
  }

  // Taking the banners down when the plan says to never leaves the mast in a wind it can't stand.
  claim if succeeds { holds_up_to(result.layout, survey, false, result.take_down) }

  claim if succeeds { result.layout.keeps_to(survey.site) }

  chosen = choose(survey)
  if not chosen.fits(survey.site) { panic("the search keeps to the site's limits") }
  bare_limit = wind_limit(chosen, survey, false, site.max_speed) else panic("it stands in a calm")
  take_down = wind_limit(chosen, survey, true, bare_limit) else panic("it stands in a calm")
  if take_down < survey.site.wind.banners or bare_limit < survey.site.wind.storm {
    panic("the ballast was sized for these winds")
  }

  Plan { layout: chosen, take_down, bare_limit }
}

// Tuning nearly always does as well as stepping through the tensions, but it draws them by chance.
// So both are run, and no site gets a worse layout than stepping gives it.
fn choose(survey: Survey) -> Layout {
  claim if stepped(survey) returns floor { succeeds and result.bags() <= floor.bags() }

  tuned = cheapest(survey, contest.finalists(survey)) else return stepped(survey)
  other = stepped(survey) catch _ { return tuned }
  if tuned.cost() < other.cost() { tuned } else { other }
}

// The quick search only sweeps the extremes, and coarsely, so each finalist is sized again in full.
fn stepped(survey: Survey) -> Layout {
  quick = search.search(survey).finalists.map(finalist => finalist.stays())
  if cheapest(survey, quick) is some(found) { return found }
  findings = search.search_thoroughly(survey)
  findings.finalists.first() else fail NoLayout { rejected: findings.rejected }
}

fn cheapest(survey: Survey, candidates: [List<Stay>]) -> Layout? {
  var best: Layout? = none
  for stays in candidates {
    to_beat = best.map(found => found.cost())
    sized = search.sized_in_full(survey, stays, to_beat) catch _ { continue }
    if sized is some(better) { best = better }
  }

  best
}

// Starts from the highest speed that the coarse sweep allows, and comes down until the slower
// checks pass too.
fn wind_limit(rigged: Layout, survey: Survey, has_banners: Bool, ceiling: Speed) -> Speed? {
  claim if result is some(top) {
    top <= ceiling and is_safe_limit(rigged, survey, has_banners, top)
  }

  highest = try top_speed(rigged, survey, has_banners, ceiling)
  stays = rigged.stays()
  for speed in reverse 0..=highest {
    if not reserve.keeps(survey, stays, has_banners, speed) { continue }
    if rigged.withstands(survey, Weather { speed, has_banners, sweep: :fine }) { return speed }
  }

  none
}

// Raises the wind 1 km/h at a time, since a layout that holds in one wind needn't in every lighter
// one. Returns none if it fails in a calm.
fn top_speed(rigged: Layout, survey: Survey, has_banners: Bool, ceiling: Speed) -> Speed? {
  claim if result is some(top) {
    top <= ceiling and holds_up_to(rigged, survey, has_banners, top)
  }

  claim if result is some(top) and top < ceiling {
    not rigged.withstands(survey, Weather { speed: top + 1, has_banners })
  }

  for speed in 0..=ceiling {
    if not rigged.withstands(survey, Weather { speed, has_banners }) { return Speed.of(speed - 1) }
  }

  ceiling
}
