// Judges the mast as it's rigged, by the rules that a plan keeps.
import ./layout { Anchor, Layout }
import ./limits { Limits }
import ./reserve
import ./survey { Survey }
import ./tensions
import ./trial { Condition, Fault, RopeCondition, Stay, Sweep }
import ./site

// Readings are exact, whatever the site's tolerance, so the reserve is that of a plan with no
// ranges.
const reserve_sweep = Sweep.coarse

pub type Reason =
  | too_loose(spot: Size, least: Int)
  | can_fall
  | leans
  | too_low(spot: Size)
  | overloaded(spot: Size)
  | too_few_bags(spot: Size, needed: Size)

// There are no limits if the mast isn't safe in a calm. The reasons are why the site's winds can't
// be promised.
pub data Verdict { limits: Limits?, reasons: List<Reason> }

pub fn judge(survey: Survey) -> Verdict {
  claim if result.limits is some(found) {
    found.are_safe(as_rigged(survey), survey) and every rope in survey.site.rigged {
      rope.tension >= survey.site.least_tension(survey.site.spots[rope.spot].place)
    }
  }

  // A mast is never passed for winds above its limits, or failed without a reason.
  claim result.reasons.is_empty()
    == (result.limits is some(found)
      and found.take_down >= survey.site.wind.banners
      and found.bare_limit >= survey.site.wind.storm)

  var loose = List<Reason>()
  for rope in survey.site.rigged {
    least = survey.site.least_tension(survey.site.spots[rope.spot].place)
    if rope.tension < least { loose.push(:too_loose(rope.spot, least)) }
  }

  if not loose.is_empty() { return Verdict { limits: none, reasons: loose } }
  mast = as_rigged(survey)
  stays = mast.stays()
  if tensions.balanced(survey, stays.map(stay => stay.spot)) is none {
    return Verdict { limits: none, reasons: [:can_fall] }
  }

  highest = Limits.highest(mast, survey, reserve_sweep)
  if highest is some(found) and found.reach(survey.site.wind) {
    return Verdict { limits: highest, reasons: [] }
  }

  reasons = shortfalls(survey, stays)
  if reasons.is_empty() {
    panic("only a broken rule keeps a limit under the site's winds")
  }

  Verdict { limits: highest, reasons }
}

// The ropes are put in a plan's order, so that floating point adds up their pulls as a plan does,
// whatever the order of their lines.
pub fn as_rigged(survey: Survey) -> Layout {
  claim is_permutation(
    result.anchors.map(each => site.Rigged {
      spot: each.stay.spot,
      tension: each.stay.tension,
      bags: each.bags,
    }),
    survey.site.rigged,
  )

  ropes =
    survey.site.rigged.sorted_by(rope => (survey.site.spots[rope.spot].place.angle(), rope.spot))
  anchors = ropes.map(rope => Anchor {
    stay: Stay { spot: rope.spot, tension: rope.tension },
    bags: rope.bags,
  })

  Layout { anchors, lean: 0.0 }
}

fn shortfalls(survey: Survey, stays: [Stay]) -> List<Reason> {
  if not reserve.keeps_for_site(survey, stays, reserve_sweep) { return [:can_fall] }
  worst = worst_condition(survey, stays) else return [:can_fall]

  var reasons = List<Reason>()
  if worst.leans_too_far { reasons.push(:leans) }
  for rope in survey.site.rigged {
    found = worst.ropes[stays.find_where(stay => stay.spot == rope.spot) else panic("it's rigged")]
    if found.is_too_low { reasons.push(:too_low(rope.spot)) }
    if found.is_overloaded { reasons.push(:overloaded(rope.spot)) }
    if found.bags > rope.bags { reasons.push(:too_few_bags(rope.spot, found.bags)) }
  }

  reasons
}

// Over every wind that a plan would be sized for. Returns none if the pole has no rest in one.
fn worst_condition(survey: Survey, stays: [Stay]) -> Condition? {
  var worst = Condition { leans_too_far: false, ropes: List.filled(stays.size, RopeCondition {}) }
  weathers = trial.weathers_up_to(survey.site.wind.banners, survey.site.wind.storm)
  trial.for_each_wind(survey, stays, weathers, :careful, (test_run, from, side) => {
    include(edit worst, test_run.condition(from, side) else fail Fault.unstable)
  }) catch _ {
    return none
  }

  worst
}

fn include(edit worst: Condition, other: Condition) {
  worst.leans_too_far = worst.leans_too_far or other.leans_too_far
  for i, edit rope in worst.ropes {
    rope.is_too_low = rope.is_too_low or other.ropes[i].is_too_low
    rope.is_overloaded = rope.is_overloaded or other.ropes[i].is_overloaded
    rope.bags = max(rope.bags, other.ropes[i].bags)
  }
}
