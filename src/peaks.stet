// A load can peak with some rope in the middle of its range, a little above what any corner gives.
// This module looks for such mixes, by climbing from the hardest corner for each figure.
import parallel
import ./ballast
import ./care { Care }
import ./mixes { Mix }
import ./site { Rope, Speed }
import ./survey { Survey }
import ./trial { Rest, Stay, Weather }

// Returns the hardest mix for each figure in these two winds, or else one that breaks a rule. No
// step of 1, 2, 4… kg in one rope makes the hardest any harder.
pub fn find(
  survey: Survey,
  stays: [Stay],
  with_banners: Speed,
  without: Speed,
  care: Care = :careful,
) -> List<Mix> {
  weathers = [
    Weather { speed: with_banners, has_banners: true },
    Weather { speed: without, has_banners: false },
  ]

  var hardest = List<(F64, Mix)>(), untried = mixes.corners(survey.site.rope, stays)
  var seen = Set.of(untried)
  loop {
    for at, found in parallel.map(untried, mix => worst_figures(survey, mix, weathers, care)) {
      worst = found else return [untried[at]]
      hardest.grow_to(worst.size, (-F64.infinity(), untried[at]))
      for i, figure in worst {
        if figure > hardest[i].0 { hardest[i] = (figure, untried[at]) }
      }
    }

    leaders = Set.of(hardest.map(((_, mix)) => mix)).keys()
    untried.clear()
    for mix in leaders.flat_map(leader => neighbors(survey.site.rope, stays, leader)) {
      if seen.add(mix) { untried.push(mix) }
    }

    if untried.is_empty() { return leaders }
  }
}

fn neighbors(rope: Rope, stays: [Stay], mix: [Stay]) -> List<Mix> {
  var found = List<Mix>()
  for i, stay in stays {
    for sign in [1, -1] {
      var step = sign
      while rope.low_end(stay.tension) <= mix[i].tension + step <= rope.high_end(stay.tension) {
        var moved = copy mix
        moved[i].tension += step
        found.push(moved)
        step *= 2
      }
    }
  }

  found
}

// Returns none if the mix breaks a rule.
fn worst_figures(survey: Survey, mix: [Stay], weathers: [Weather], care: Care) -> List<F64>? {
  var worst = List<F64>()
  trial.for_each_wind(survey, mix, weathers, care, (test_run, from, side) => {
    found = figures(survey, mix, test_run.rest(from, side))
    worst.grow_to(found.size, -F64.infinity())
    for i, figure in found { worst[i] = max(worst[i], figure) }
  }) catch _ {
    return none
  }

  worst
}

// All that a rule limits or a plan prints. Higher is worse.
fn figures(survey: Survey, mix: [Stay], rest: Rest) -> List<F64> {
  var found: List<F64> = [rest.lean, rest.foot_down, rest.foot_sideways]
  for i, rope in rest.ropes {
    spot = mix[i].spot
    found.extend([
      rope.peak,
      ballast.unrounded_bags(survey.site.sandbag, survey.site.spots[spot].friction, rope.pull),
      F64(rope.length) - survey.clearances[spot].reach(rest.collar),
    ])
  }

  found
}
