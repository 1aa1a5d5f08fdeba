// Gives every set of anchors a little tuning, and ever more to ever fewer of the best.
import parallel
import ./anchor_sets { AnchorSet }
import ./care { Care }
import ./probe { Probe }
import ./site { Site }
import ./survey { Survey }
import ./trial { Stay }
import ./tuner { Goal, Move, Tuner }

// These figures come from trials. After changing one, measure README.md's rates again.
pub table Round | sets: Size | goal: Goal     | passes: Int {
  first         | 256        | :ballast(2.0)  | 1
  second        | 48         | :ballast(20.0) | 3
  third         | 16         | :bags(20.0)    | 3
  final         | 4          | :cost          | 3
}

fn Round.winds(self, on: Site) -> List<Probe> {
  if self != :final { return probe.strongest(on.wind) }

  // With a tolerance, each wind is tried at every corner, so there's only time for the extremes.
  if on.rope.has_ranges() { probe.extremes(on.wind) } else { probe.all(on.wind) }
}

// Returns the best first. They may all break a rule. `enter` gives a set its tuners, after a try in
// a few winds, and `draw_more` gives a tuner the draws for one pass of a round.
pub fn finalists(
  survey: Survey,
  care: Care,
  enter: pure fn(AnchorSet, [Probe]) -> List<Tuner>,
  draw_more: pure fn(edit Tuner, Round, [Move]),
) -> List<List<Stay>> {
  few = probe.few(survey.site.wind)
  var field = List<Tuner>()
  anchor_sets.for_each_batch(survey, batch => {
    for found in parallel.map(batch, set => enter(set, few)) { field.append(found) }

    keep_best(edit field, Round.first.sets)
  })

  for round in Round.all {
    field.truncate(round.sets)
    winds = round.winds(survey.site)
    field.parallel_each((_, edit each) => {
      each.improve(survey, round.goal, round.passes, winds, care, (edit entrant, moves) => {
        draw_more(edit entrant, round, moves)
      })
    })

    keep_best(edit field, round.sets)
  }

  field.filter_map(each => each.best())
}

fn keep_best(edit field: List<Tuner>, count: Size) {
  field.retain(each => each.score() is not none)
  field.sort_by(each => each.score() else panic("those with no score were dropped"))
  field.truncate(count)
}
