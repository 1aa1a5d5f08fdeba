// Gives every set of anchors a little tuning, and ever more to ever fewer of the best. Nothing here
// is trusted: plan.stet checks whichever layout it offers.
import parallel
import ./anchor_sets { AnchorSet }
import ./care { Care }
import ./probe { Probe }
import ./site { Site }
import ./survey { Survey }
import ./tensions
import ./trial { Stay }
import ./tuner { Goal, Grain, Tuner }

const max_tripods = 8  // for one set. Six ropes have no more than this.

// These figures come from trials. After changing one, measure README.md's rates again.
table Round | sets: Size | goal: Goal     | passes: Int | smooth_draws: Int | whole_draws: Int {
  first     | 256        | :ballast(2.0)  | 1           | 30                | 15
  second    | 48         | :ballast(20.0) | 3           | 50                | 25
  third     | 16         | :bags(20.0)    | 3           | 200               | 80
  final     | 4          | :cost          | 3           | 1500              | 300
}

fn Round.winds(self, on: Site) -> List<Probe> {
  if self != :final { return probe.strongest(on.wind) }

  // With a tolerance, each wind is tried at every corner, so there's only time for the extremes.
  if on.rope.has_ranges() { probe.extremes(on.wind) } else { probe.all(on.wind) }
}

// Returns the best first. They may all break a rule.
pub fn finalists(survey: Survey, grain: Grain, care: Care) -> List<List<Stay>> {
  few = probe.few(survey.site.wind)
  var field = List<Tuner>()
  anchor_sets.for_each_batch(survey, batch => {
    for found in parallel.map(batch, set => entrants(survey, set, few, grain)) {
      field.append(found)
    }

    keep_best(edit field, Round.first.sets)
  })

  for round in Round.all {
    field.truncate(round.sets)
    winds = round.winds(survey.site)
    draws = if grain == :smooth { round.smooth_draws } else { round.whole_draws }
    field.parallel_each((_, edit each) => {
      each.improve(survey, round.goal, round.passes, draws, winds, care)
    })

    keep_best(edit field, round.sets)
  }

  field.filter_map(each => each.best())
}

// A named rope is often best left slack, which is a long way from even tensions. So in whole
// kilograms, a set also enters once for each three of its ropes that could hold the pole.
fn entrants(survey: Survey, set: AnchorSet, winds: [Probe], grain: Grain) -> List<Tuner> {
  care = Care.for_sifting(survey.site.rope)
  var found: List<Tuner> = [Tuner.new(survey, set, set.even, winds, Round.first.goal, grain, care)]
  if grain == :smooth or set.spots.size == 3 { return found }

  // Three ropes seldom do with less tension than all of them need.
  tightest = (found[0].best() else []).map(stay => F64(stay.tension)).max() else return found
  tripods = tensions.tripods(survey, set.spots)
  count = min(tripods.size, max_tripods)
  for i in 0..count {
    start = tripods[i * tripods.size / count].map(share => share * tightest)
    found.push(Tuner.new(survey, set, start, winds, Round.first.goal, grain, care))
  }

  found
}

fn keep_best(edit field: List<Tuner>, count: Size) {
  field.retain(each => each.score() is not none)
  field.sort_by(each => each.score() else panic("those with no score were dropped"))
  field.truncate(count)
}
