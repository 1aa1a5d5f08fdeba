// A layout has to stand thousands of winds, but a handful decide its ballast and its limits. This
// module finds those, so that the search can try many tensions in just them.
import ./care { Care }
import ./mixes { Corner }
import ./reserve
import ./site { Rope, Wind }
import ./strain { Strain }
import ./survey { Survey }
import ./trial { Direction, Fault, Side, Stay, Sweep, Trial, Weather }

// One wind, at one corner of the ropes' ranges. In a wind of the reserve, the pole only has to stay
// up.
pub data Probe {
  weather: Weather,
  from: Direction,
  side: Side,
  is_reserve: Bool,
  corner: Corner = 0,
}

// Nine directions of each wind that was asked for.
pub fn few(wind: Wind) -> List<Probe> {
  sweeps(asked_for(wind), false).filter(each => each.from % 160 == 0 and each.side == :left)
}

// The coarse sweep of each wind that was asked for, and of the strongest gust of its reserve.
pub fn strongest(wind: Wind) -> List<Probe> {
  sweeps(top_gusts(wind, :coarse), true) + sweeps(asked_for(wind), false)
}

// Every wind that a layout is sized for.
pub fn all(wind: Wind) -> List<Probe> {
  var beyond = List<Weather>()
  for each in asked_for(wind) {
    for speed in reverse each.speed + 1..=reserve.top_gust(each.speed) {
      beyond.push(Weather { ..each, speed })
    }
  }

  sweeps(beyond, true) + sweeps(trial.weathers_up_to(wind.banners, wind.storm), false)
}

// The winds that a layout with ranges is sized for, without the speeds between a calm and those
// asked for, which hardly ever decide.
pub fn extremes(wind: Wind) -> List<Probe> {
  all(wind).filter(each => not (0 < each.weather.speed < wind.asked(each.weather.has_banners)))
    + sweeps(top_gusts(wind, :fine), true)
}

// These winds with every rope tight, and with every rope loose.
pub fn tight_and_loose(rope: Rope, ropes: Size, winds: [Probe]) -> List<Probe> {
  loosest = mixes.corner_count(rope, ropes) - 1
  if loosest == 0 { winds } else { winds + winds.map(each => Probe { ..each, corner: loosest }) }
}

fn asked_for(wind: Wind) -> List<Weather> {
  [
    Weather { speed: wind.banners, has_banners: true },
    Weather { speed: wind.storm, has_banners: false },
  ]
}

fn top_gusts(wind: Wind, sweep: Sweep) -> List<Weather> {
  asked_for(wind).map(each => Weather { ..each, speed: reserve.top_gust(each.speed), sweep })
}

fn sweeps(weathers: [Weather], is_reserve: Bool) -> List<Probe> {
  var probes = List<Probe>()
  for weather in weathers {
    for from in 0..trial.directions by weather.sweep.spacing {
      for side in Side.all { probes.push(Probe { weather, from, side, is_reserve }) }
    }
  }

  probes
}

// Returns none if the layout fails outright in one of these winds.
pub fn measure(survey: Survey, stays: [Stay], probes: [Probe], care: Care = :careful) -> Strain? {
  var worst = Strain.zero(stays.size)
  for_each_strain(survey, stays, probes, care, (_, found) => worst.include(found)) catch _ {
    return none
  }

  worst
}

// Tries these winds at every corner. Returns the hardest for each figure that they take past
// `known`, or else the first in which the layout fails outright.
pub fn hardest(
  survey: Survey,
  stays: [Stay],
  winds: [Probe],
  known: Strain,
  care: Care = :careful,
) -> List<Probe> {
  var found = Hardest { figures: known.figures() }
  for corner in 0..mixes.corner_count(survey.site.rope, stays.size) {
    probes = winds.map(each => Probe { ..each, corner })
    found.try_in(survey, stays, probes, care) catch failure { return [failure.probe] }
  }

  Set.of(found.culprits.values()).keys()
}

// The same for every figure, with each probe at just its own corner.
pub fn deciding(
  survey: Survey,
  stays: [Stay],
  probes: [Probe],
  care: Care = :careful,
) -> List<Probe> {
  var found = Hardest { figures: Strain.zero(stays.size).figures() }
  found.try_in(survey, stays, probes, care) catch failure { return [failure.probe] }
  found.culprits.values()
}

// The greatest that each figure has been, and the probe that took it there.
data Hardest { figures: List<F64>, culprits: Map<Int, Probe> = Map() }

fn Hardest.try_in(edit self, survey: Survey, stays: [Stay], probes: [Probe], care: Care) {
  for_each_strain(survey, stays, probes, care, (probe, found) => {
    for i, figure in found.figures() {
      if figure > @figures[i] {
        @figures[i] = figure
        @culprits[i] = probe
      }
    }
  })
}

data FailedIn { probe: Probe }

fn for_each_strain(
  survey: Survey,
  stays: [Stay],
  probes: [Probe],
  care: Care,
  handle: fn(Probe, Strain),
) {
  for alike in probes.chunks_by(probe => (probe.weather, probe.corner)) {
    mix = mixes.at_corner(survey.site.rope, stays, alike[0].corner)
    test_run = Trial.new(survey, mix, alike[0].weather, care)
    for probe in alike {
      if not probe.is_reserve {
        handle(probe, test_run.strain(probe.from, probe.side) else fail FailedIn { probe })
      } else if not test_run.stands(probe.from, probe.side) {
        fail FailedIn { probe }
      }
    }
  }
}
