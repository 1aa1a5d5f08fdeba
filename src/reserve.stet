// Ballast has a safety factor and rope has a working load, but a pole gives no warning before it
// falls. So it also has to stay up in winds that are a tenth faster than a plan's limits.
import ./care { Care }
import ./site { Rope, Speed }
import ./survey { Survey }
import ./trial { Direction, Gust, Side, Stay, Sweep, Trial, Weather }

pub fn top_gust(limit: Speed) -> Gust { limit + limit.ceil_div(10) }

// The pole stays up at every whole speed above the limit, as far as a tenth more, rounded up.
pub spec fn is_kept(
  survey: Survey,
  stays: [Stay],
  has_banners: Bool,
  limit: Speed,
  care: Care,
) -> Bool {
  every speed: Gust {
    if limit < speed and 10 * (speed - 1) < 11 * limit {
      stays_up(survey, stays, Weather { speed, has_banners }, care)
    }
  }
}

// The sweep that a plan gives the strongest wind of its reserve. Let go from its lean limit, a pole
// may fall in only a sliver of directions, which moves with the tensions. With ranges, the coarse
// sweep could miss that at every corner, and meet it in a mix between them.
pub fn top_sweep_for(rope: Rope) -> Sweep {
  if rope.has_ranges() { :fine } else { :coarse }
}

// Every speed gets the coarse sweep, and the strongest gets `top_sweep` too.
pub fn keeps(
  survey: Survey,
  stays: [Stay],
  has_banners: Bool,
  limit: Speed,
  top_sweep: Sweep,
  care: Care = :careful,
) -> Bool {
  claim if result { is_kept(survey, stays, has_banners, limit, care) }

  for speed in limit + 1..=top_gust(limit) {
    if not stays_up(survey, stays, Weather { speed, has_banners }, care) { return false }
  }

  top_sweep == :coarse
    or stays_up(
      survey,
      stays,
      Weather { speed: top_gust(limit), has_banners, sweep: top_sweep },
      care,
    )
}

// It has its reserve above both of the winds that were asked for.
pub fn keeps_for_site(
  survey: Survey,
  stays: [Stay],
  top_sweep: Sweep,
  care: Care = :careful,
) -> Bool {
  wind = survey.site.wind
  keeps(survey, stays, true, wind.banners, top_sweep, care)
    and keeps(survey, stays, false, wind.storm, top_sweep, care)
}

pub fn stays_up(survey: Survey, stays: [Stay], weather: Weather, care: Care = :careful) -> Bool {
  claim if result {
    every from: Direction, side: Side {
      if from % weather.sweep.spacing == 0 {
        Trial.new(survey, stays, weather, care).is_standing(from, side)
      }
    }
  }

  test_run = Trial.new(survey, stays, weather, care)
  for from in 0..trial.directions {
    invariant every earlier: Direction, side: Side {
      if earlier < from and earlier % weather.sweep.spacing == 0 {
        test_run.is_standing(earlier, side)
      }
    }

    if from % weather.sweep.spacing != 0 { continue }
    if not (test_run.stands(from, :left) and test_run.stands(from, :right)) { return false }
  }

  true
}
