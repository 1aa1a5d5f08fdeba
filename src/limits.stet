// Finds the strongest winds that a layout is good for.
import parallel
import ./layout { Layout }
import ./reserve
import ./site { Speed, Wind }
import ./survey { Survey }
import ./trial { Sweep, Weather }

pub data Limits {
  take_down: Speed,   // the strongest gust with the banners up
  bare_limit: Speed,  // the strongest with them down
}

pub const greatest = Limits { take_down: site.max_speed, bare_limit: site.max_speed }

pub fn Limits.reach(self, wind: Wind) -> Bool {
  @take_down >= wind.banners and @bare_limit >= wind.storm
}

pub spec fn holds_up_to(rigged: Layout, survey: Survey, has_banners: Bool, top: Int) -> Bool {
  every speed: Speed {
    if speed <= top { rigged.withstands(survey, Weather { speed, has_banners }) }
  }
}

// What a printed limit promises.
pub spec fn is_safe_limit(rigged: Layout, survey: Survey, has_banners: Bool, top: Speed) -> Bool {
  asked = Weather { speed: survey.site.wind.asked(has_banners), has_banners, sweep: :fine }
  holds_up_to(rigged, survey, has_banners, top)
    and (if asked.speed <= top { rigged.withstands(survey, asked) })
    and rigged.withstands(survey, Weather { speed: top, has_banners, sweep: :fine })
    and reserve.is_kept(survey, rigged.stays(), has_banners, top, :careful)
}

pub spec fn Limits.are_safe(self, rigged: Layout, survey: Survey) -> Bool {
  is_safe_limit(rigged, survey, true, @take_down)
    and is_safe_limit(rigged, survey, false, @bare_limit)
    // Taking the banners down at their limit never leaves the mast in a wind that it can't stand.
    and holds_up_to(rigged, survey, false, @take_down)
}

// Returns none if the layout breaks a rule in a calm, with its banners or without. `reserve_sweep`
// is for the strongest wind of each limit's reserve.
pub fn Limits.highest(
  rigged: Layout,
  survey: Survey,
  reserve_sweep: Sweep,
  ceiling: Limits = greatest,
) -> Limits? {
  claim if result is some(found) { found.are_safe(rigged, survey) }

  bare_limit = try wind_limit(rigged, survey, false, reserve_sweep, ceiling.bare_limit)
  take_down =
    try wind_limit(rigged, survey, true, reserve_sweep, min(bare_limit, ceiling.take_down))
  Limits { take_down, bare_limit }
}

// The highest that are safe for all of these. A limit gets checks that the speeds under it don't,
// so when one layout lowers it, the others are tried again.
pub fn Limits.shared_by(
  layouts: [Layout],
  survey: Survey,
  reserve_sweep: Sweep,
  ceiling: Limits,
) -> Limits? {
  claim if result is some(found) {
    every rigged in layouts { found.are_safe(rigged, survey) }
  }

  var common = ceiling
  loop {
    reached = parallel.map(layouts, rigged => Limits.highest(rigged, survey, reserve_sweep, common))
    if reached.all(found => found == common) { return common }
    for found in reached {
      common.take_down = min(common.take_down, (try found).take_down)
      common.bare_limit = min(common.bare_limit, (try found).bare_limit)
    }
  }
}

// Starts from the highest speed that the coarse sweep allows, and comes down until the slower
// checks pass too.
fn wind_limit(
  rigged: Layout,
  survey: Survey,
  has_banners: Bool,
  reserve_sweep: Sweep,
  ceiling: Speed,
) -> Speed? {
  claim if result is some(top) {
    top <= ceiling and is_safe_limit(rigged, survey, has_banners, top)
  }

  highest = try top_speed(rigged, survey, has_banners, ceiling)
  stays = rigged.stays()
  asked = Weather { speed: survey.site.wind.asked(has_banners), has_banners, sweep: :fine }
  stands_as_asked = rigged.withstands(survey, asked)
  for speed in reverse 0..=highest {
    if speed >= asked.speed and not stands_as_asked { continue }
    if not reserve.keeps(survey, stays, has_banners, speed, reserve_sweep) { continue }
    if rigged.withstands(survey, Weather { speed, has_banners, sweep: :fine }) { return speed }
  }

  none
}

// Raises the wind 1 km/h at a time, since a layout that holds in one wind needn't in every lighter
// one. Returns none if it fails in a calm.
fn top_speed(rigged: Layout, survey: Survey, has_banners: Bool, ceiling: Speed) -> Speed? {
  claim if result is some(top) {
    top <= ceiling and holds_up_to(rigged, survey, has_banners, top)
  }

  claim if result is some(top) and top < ceiling {
    not rigged.withstands(survey, Weather { speed: top + 1, has_banners })
  }

  for speed in 0..=ceiling {
    if not rigged.withstands(survey, Weather { speed, has_banners }) { return Speed.of(speed - 1) }
  }

  ceiling
}
