// Gives every set of anchors a little tuning, and ever more to ever fewer of the best. Nothing here
// is trusted: plan.stet checks whichever layout it offers.
import parallel
import ./anchor_sets
import ./probe { Probe }
import ./site { Site }
import ./survey { Survey }
import ./trial { Stay }
import ./tuner { Goal, Tuner }

// These figures come from trials. After changing one, measure README.md's rates again.
table Round | sets: Size | goal: Goal     | passes: Int | draws: Int {
  first     | 256        | :ballast(2.0)  | 1           | 30
  second    | 48         | :ballast(20.0) | 3           | 50
  third     | 16         | :bags(20.0)    | 3           | 200
  final     | 4          | :cost          | 3           | 1500
}

fn Round.winds(self, on: Site) -> List<Probe> {
  if self != :final { return probe.strongest(on.wind) }

  // With a tolerance, each wind is tried at every corner, so there's only time for the extremes.
  if on.rope.tolerance == 0 { probe.all(on.wind) } else { probe.extremes(on.wind) }
}

// Returns the best first. They may all break a rule.
pub fn finalists(survey: Survey) -> List<List<Stay>> {
  few = probe.few(survey.site.wind)
  var field = List<Tuner>()
  anchor_sets.for_each_batch(survey, batch => {
    field.append(parallel.map(batch, set => Tuner.new(survey, set, few, Round.first.goal)))
    keep_best(edit field, Round.first.sets)
  })

  for round in Round.all {
    field.truncate(round.sets)
    winds = round.winds(survey.site)
    field.parallel_each((_, edit each) => {
      each.improve(survey, round.goal, round.passes, round.draws, winds)
    })

    keep_best(edit field, round.sets)
  }

  field.filter_map(each => each.best())
}

fn keep_best(edit field: List<Tuner>, count: Size) {
  field.retain(each => each.score() is not none)
  field.sort_by(each => each.score() else panic("those with no score were dropped"))
  field.truncate(count)
}
