// Looks for cheap layouts by stepping through tensions in fixed proportions.
import parallel
import ./anchor_sets { AnchorSet }
import ./ballast { Pull }
import ./care { Care }
import ./layout { Cost, Layout }
import ./mixes
import ./reserve
import ./sizing
import ./survey { Survey }
import ./tensions
import ./trial { Fault, Stay, Weather }

const finalist_count = 8
const coarse_ratio = 1.25  // from one tension that's tried to the next
const fine_ratio = 1.01

type Effort = quick | thorough

// The best layouts so far, cheapest first, and how many others broke each rule.
type Findings {
  finalists: List<Layout> = [],
  rejected: Map<Fault, Int> = Map(),
  effort: Effort = :quick,
}

// If there's no layout, `rejected` says how many broke each rule.
pub data Outcome { best: Layout?, rejected: Map<Fault, Int> = Map() }

pub fn search(survey: Survey, ruled_out: [List<Stay>]) -> Outcome {
  // The quick search only sweeps the extremes, and coarsely, so its finalists are sized again.
  quick = search_quickly(survey).finalists.map(finalist => finalist.stays())
  best = sizing.cheapest(survey, quick, ruled_out, Care.for_sifting(survey.site.rope))
  if best is not none { return Outcome { best } }

  findings = search_thoroughly(survey)
  Outcome {
    best: findings.finalists.first_where(found => not ruled_out.has(found.stays())),
    rejected: findings.rejected,
  }
}

fn search_quickly(survey: Survey) -> Findings {
  var findings = shortlist(survey, :quick)
  rough = replace(edit findings.finalists, [])
  for found in rough { findings.keep(findings.refined(survey, found)) }
  findings
}

// Tries more tensions, and sizes each layout in full. It takes over ten times as long.
fn search_thoroughly(survey: Survey) -> Findings { shortlist(survey, :thorough) }

fn shortlist(survey: Survey, effort: Effort) -> Findings {
  var findings = Findings { effort }
  anchor_sets.for_each_batch(survey, batch => {
    to_qualify = findings.cost_to_qualify()
    for found in parallel.map(batch, set => try_tensions(survey, effort, set, to_qualify)) {
      for finalist in found.finalists { findings.keep(finalist) }
      for fault, count in found.rejected { findings.rejected.get_or_insert(fault, 0) += count }
    }
  })

  findings
}

// Tightens the ropes together, from 1 kg up to their safe load, and keeps the best.
fn try_tensions(survey: Survey, effort: Effort, set: AnchorSet, to_qualify: Cost?) -> Findings {
  AnchorSet { spots, even } = set
  var ladders: List<(List<F64>, F64)> = [
    (even, if effort == :quick { coarse_ratio } else { fine_ratio }),
  ]

  // Three ropes balance in only one proportion.
  if effort == :thorough and spots.size > 3 {
    for shares in tensions.uneven(survey, spots, even) { ladders.push((shares, coarse_ratio)) }
  }

  var findings = Findings { effort }, best: Layout? = none
  for (shares, ratio) in ladders {
    var tightest = 1.0
    while tightest <= F64(survey.site.rope.safe_load) {
      kilograms = shares.map(share => share * tightest)
      to_beat = best.map(found => found.cost()) else to_qualify
      if findings.attempt(survey, spots, kilograms, to_beat) is some(better) { best = better }
      tightest = max(tightest + 1.0, (tightest * ratio).round())
    }
  }

  if best is some(found) { findings.keep(found) }
  findings
}

// Tightens or eases all the ropes, or shifts tension among them, in ever smaller steps for as long
// as that lowers the cost. The tensions are kept unrounded, so that they stay balanced.
fn Findings.refined(edit self, survey: Survey, rough: Layout) -> Layout {
  spots = rough.anchors.map(anchor => anchor.stay.spot)
  shares = tensions.balanced(survey, spots) else panic("a finalist surrounds the pole")
  tightest = F64(rough.anchors.map(anchor => anchor.stay.tension).max() else panic("it has ropes"))
  moves = ([shares] + tensions.shifts(survey, spots)).flat_map(move => [
    move,
    move.map(change => -change),
  ])

  var best = rough, kilograms = shares.map(share => share * tightest), step = tightest
  while step >= 0.5 {
    var has_improved = false
    for move in moves {
      moved = List.filled_by(spots.size, i => kilograms[i] + step * move[i])
      if moved.any(tension => tension < 0.0) { continue }
      best = @attempt(survey, spots, moved, best.cost()) else continue
      (kilograms, has_improved) = (moved, true)
    }

    if not has_improved { step /= 2.0 }
  }

  best
}

fn Findings.attempt(
  edit self,
  survey: Survey,
  spots: [Size],
  kilograms: [F64],
  to_beat: Cost?,
) -> Layout? {
  @effort.sized(survey, tensions.to_stays(survey, spots, kilograms), to_beat) catch fault {
    @rejected.increment(fault)
    none
  }
}

fn Effort.sized(self, survey: Survey, stays: [Stay], to_beat: Cost?) -> Layout? {
  if stays.any(stay => is_far_too_tight(survey, stay)) { fail Fault.too_many_bags }
  care = Care.for_sifting(survey.site.rope)
  rough = try sized_for_extremes(survey, stays, to_beat, care)
  if self == :quick { rough } else { sizing.in_full(survey, stays, to_beat, care) }
}

// Whether the spot has no room for the bags that even half the tension would need, after allowing
// 1 kg for rounding. In a crowded courtyard, that rules out most layouts with no need to solve
// them.
fn is_far_too_tight(survey: Survey, stay: Stay) -> Bool {
  spot = survey.site.spots[stay.spot]
  most = spot.max_bags else return false
  per_meter = F64(stay.tension - 1) / 2.0 / survey.span(stay.spot)
  pull = Pull {
    lift: trial.to_grams(per_meter * F64(survey.site.pole.collar)),
    slide: trial.to_grams(per_meter * spot.place.vector().length()),
  }

  ballast.bags_for(survey.site.sandbag, spot.friction, pull) > most
}

// Tries only the strongest and the calmest weathers, which nearly always decide the ballast.
fn sized_for_extremes(survey: Survey, stays: [Stay], to_beat: Cost?, care: Care) -> Layout? {
  wind = survey.site.wind
  weathers = [
    Weather { speed: wind.banners, has_banners: true },
    Weather { speed: wind.storm, has_banners: false },
    Weather { speed: 0, has_banners: true },
  ]

  corners = mixes.corners(survey.site.rope, stays)
  sized = try layout.ballasted(survey, stays, corners, weathers, to_beat, care)
  for (limit, has_banners) in [(wind.banners, true), (wind.storm, false)] {
    beyond = Weather { speed: reserve.top_gust(limit), has_banners }
    if not corners.all(mix => reserve.stays_up(survey, mix, beyond, care)) { fail Fault.no_reserve }
  }

  sized
}

fn Findings.cost_to_qualify(self) -> Cost? {
  @finalists.get(finalist_count - 1).map(last => last.cost())
}

fn Findings.keep(edit self, take found: Layout) {
  @finalists.push(found)
  @finalists.sort_by(each => each.cost())
  @finalists.truncate(finalist_count)
}
