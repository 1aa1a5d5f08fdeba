// A layout is a set of stays with their ballast. This module sizes the ballast, and has the check
// that every printed plan has passed.
import ./ballast
import ./care { Care }
import ./mixes { Mix }
import ./site { Site }
import ./survey { Survey }
import ./trial { Direction, Fault, Rest, Side, Stay, Trial, Weather }

pub data Anchor { stay: Stay, bags: Size }

// The lean is the greatest in the winds that the ballast was sized for, in degrees.
pub data Layout { anchors: List<Anchor>, lean: F64 }

// Lower is better: the sandbags, then the ropes, then the lean.
pub type Cost = (Int, Int, F64)

pub fn Layout.stays(self) -> List<Stay> {
  // The checks take their ropes from here, while the printed table takes them from the anchors.
  claim result.size == @anchors.size and every i, anchor in @anchors { result[i] == anchor.stay }

  @anchors.map(anchor => anchor.stay)
}

// The same sandbags, with the ropes at other tensions.
pub fn Layout.set_to(self, mix: [Stay]) -> Layout {
  require mix.size == @anchors.size
  claim result.anchors.size == mix.size and every i, anchor in result.anchors {
    anchor.stay == mix[i] and anchor.bags == @anchors[i].bags
  }

  Layout {
    anchors: List.filled_by(mix.size, i => Anchor { stay: mix[i], bags: @anchors[i].bags }),
    lean: @lean,
  }
}

pub fn Layout.has_rope_to(self, spot: Size) -> Bool {
  @anchors.any(anchor => anchor.stay.spot == spot)
}

pub fn Layout.bags(self) -> Int { @anchors.sum(anchor => anchor.bags) }

pub fn Layout.cost(self) -> Cost { (@bags(), @anchors.size, @lean) }

// Gives each stay the least ballast that holds it in all these mixes and weathers, from every
// direction. Gives up and returns none as soon as it's clear that the layout won't cost less than
// `to_beat`.
pub fn ballasted(
  survey: Survey,
  stays: [Stay],
  tried: [Mix],
  weathers: [Weather],
  to_beat: Cost?,
  care: Care = :careful,
) -> Layout? {
  var layout = Layout { anchors: stays.map(stay => Anchor { stay, bags: 0 }), lean: 0.0 }

  // Any of the weathers may be the hardest, so each gets a few directions before any gets them all.
  for (first, end) in [(0, 60), (60, 240), (240, trial.directions)] {
    for weather in weathers {
      for mix in tried {
        test_run = Trial.new(survey, mix, weather, care)
        for step in first..end by weather.sweep.spacing {
          // 29 shares no factor with 1440, so this takes each of the sweep's directions once. It
          // jumps around the compass to find a weak side early.
          from = step * 29 % trial.directions
          for side in Side.all { layout.add_ballast(survey, test_run.rest(from, side)) }
          if to_beat is some(cost) and layout.cost() >= cost { return none }
        }
      }
    }
  }

  layout
}

fn Layout.add_ballast(edit self, survey: Survey, rest: Rest) {
  @lean = max(@lean, rest.lean)
  for i, edit anchor in @anchors {
    spot = survey.site.spots[anchor.stay.spot]
    needed = ballast.bags_for(survey.site.sandbag, spot.friction, rest.ropes[i].pull)
    if spot.max_bags is some(most) and needed > most { fail Fault.too_many_bags }
    anchor.bags = max(anchor.bags, needed)
  }
}

// It can be rigged with the ropes and the room that the site has.
pub spec fn Layout.keeps_to(self, site: Site) -> Bool {
  3 <= @anchors.size <= site.rope.max_count and every i, anchor in @anchors {
    anchor.stay.spot < site.spots.size
      and site.rope.low_end(anchor.stay.tension) >= 1
      and anchor.stay.tension >= site.least_tension(site.spots[anchor.stay.spot].place)
      and site.rope.low_end(anchor.stay.tension)
        >= site.least_tension(site.spots[anchor.stay.spot].place)
      and (if site.spots[anchor.stay.spot].max_bags is some(most) { anchor.bags <= most })
      and every j, other in @anchors {
        if other.stay.spot == anchor.stay.spot { i == j }
      }
  }
}

pub fn Layout.fits(self, site: Site) -> Bool {
  claim result == @keeps_to(site)

  if not (3 <= @anchors.size <= site.rope.max_count) { return false }
  for i, anchor in @anchors {
    spot = site.spots.get(anchor.stay.spot) else return false
    if site.rope.low_end(anchor.stay.tension) < max(site.least_tension(spot.place), 1) {
      return false
    }

    if spot.max_bags is some(most) and anchor.bags > most { return false }
    for j in 0..i {
      if @anchors[j].stay.spot == anchor.stay.spot { return false }
    }
  }

  true
}

// From every direction of this weather's sweep and on either side, the pole has a safe rest in
// which no anchor lifts or slides.
pub fn Layout.withstands(self, survey: Survey, weather: Weather) -> Bool {
  claim if result {
    every from: Direction, side: Side {
      if from % weather.sweep.spacing == 0 {
        Trial.new(survey, @stays(), weather).rest(from, side) returns rest
          and Trial.new(survey, @stays(), weather).is_safe(from, rest)
          and @is_held_down(survey, rest)
      }
    }
  }

  stays = @stays()
  test_run = Trial.new(survey, stays, weather)
  for from in 0..trial.directions {
    if from % weather.sweep.spacing != 0 { continue }
    if not (@holds(test_run, from, :left) and @holds(test_run, from, :right)) { return false }
  }

  true
}

spec fn Layout.is_held_down(self, survey: Survey, rest: Rest) -> Bool {
  rest.ropes.size == @anchors.size and every i, anchor in @anchors {
    anchor.stay.spot < survey.site.spots.size
      and ballast.resists(
        anchor.bags,
        survey.site.sandbag,
        survey.site.spots[anchor.stay.spot].friction,
        rest.ropes[i].pull,
      )
  }
}

fn Layout.holds(self, test_run: Trial, from: Direction, side: Side) -> Bool {
  require test_run.stays.size == @anchors.size
  claim if result {
    test_run.rest(from, side) returns rest
      and test_run.is_safe(from, rest)
      and @is_held_down(test_run.survey, rest)
  }

  rest = test_run.rest(from, side) catch _ { return false }
  site = test_run.survey.site
  for i, anchor in @anchors {
    friction = site.spots[anchor.stay.spot].friction
    if anchor.bags < ballast.bags_for(site.sandbag, friction, rest.ropes[i].pull) { return false }
  }

  true
}
