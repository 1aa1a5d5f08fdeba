// Turns the tensions that any search proposes into a layout, with ballast for all the site's winds.
import ./care { Care }
import ./layout { Cost, Layout }
import ./mixes { Mix }
import ./peaks
import ./reserve
import ./survey { Survey }
import ./trial { Fault, Stay }

// Fails with a rule that some mix breaks. Returns none if it won't cost less than `to_beat`.
pub fn in_full(survey: Survey, stays: [Stay], to_beat: Cost?, care: Care = :careful) -> Layout? {
  tried = mixes.to_check(survey, stays)
  sized = try for_mixes(survey, stays, tried, to_beat, care)

  // Few layouts get this far, so the peaks are looked for last.
  hardest = peaks.find(survey, stays, survey.site.wind.banners, survey.site.wind.storm, care)
  inside = hardest.filter(mix => not tried.has(mix))
  if inside.is_empty() { sized } else { for_mixes(survey, stays, inside + tried, to_beat, care) }
}

fn for_mixes(survey: Survey, stays: [Stay], tried: [Mix], to_beat: Cost?, care: Care) -> Layout? {
  wind = survey.site.wind
  weathers = trial.weathers_up_to(wind.banners, wind.storm)
  sized = try layout.ballasted(survey, stays, tried, weathers, to_beat, care)
  top_sweep = reserve.top_sweep_for(survey.site.rope)
  if not tried.all(mix => reserve.keeps_for_site(survey, mix, top_sweep, care)) {
    fail Fault.no_reserve
  }

  sized
}

// Returns none if every candidate is ruled out or breaks a rule.
pub fn cheapest(
  survey: Survey,
  candidates: [List<Stay>],
  ruled_out: [List<Stay>],
  care: Care,
) -> Layout? {
  var best: Layout? = none
  for stays in candidates {
    if ruled_out.has(stays) { continue }
    to_beat = best.map(found => found.cost())
    sized = in_full(survey, stays, to_beat, care) catch _ { continue }
    if sized is some(better) { best = better }
  }

  best
}
