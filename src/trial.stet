// Puts a rigged pole in one wind, and judges where it comes to rest.
part safe_rest

import math { pi }
import vectors { vec2 }
import ./ballast { Grams, Pull }
import ./care { Care }
import ./fence { Point }
import ./lean { Guy, Mast, Vector }
import ./sag
import ./site { Fitting, Speed }
import ./strain { Strain }
import ./survey { Survey }
import ./headroom

const air_density = 1.225  // kg/m³
const gravity = 9.80665    // m/s²
const drag_coefficient = 1.3

// A rope doesn't hang in quite a parabola. These cover what that's been seen to add to its pull,
// and to the pole's lean.
const pull_margin = 1.02
pub const lean_margin = 1.1

// A pole counts as fallen if its ropes only catch it more than this many degrees past its limit.
const reserve_lean = 5.0

// The search doesn't try to mend a layout that puts over this many times its safe load on a rope.
const hopeless_overload = 4.0

// Where the wind comes from, in quarters of a degree clockwise from the north.
pub const directions = 1440
pub type Direction = Int where 0 <= it < directions

// Which directions are tried. A load can peak sharply between two coarse ones, just where a rope
// goes slack, so the strongest winds get the fine sweep too.
pub table Sweep | spacing: Int {
  coarse        | 20
  fine          | 1
}

// A pole that's held by one tight rope can swing to either side, and has a rest on each. So for
// each wind it's let go twice, from its greatest allowed lean across the wind.
pub type Side = left | right

// In km/h. It goes a tenth past the fastest wind that a plan can allow, for the reserve.
pub type Gust = Int where 0 <= it <= site.max_speed + site.max_speed / 10

pub data Weather { speed: Gust, has_banners: Bool, sweep: Sweep = :coarse }

// Every whole speed up to each limit, strongest first, and then the fine sweep at each limit.
pub fn weathers_up_to(with_banners: Speed, without: Speed) -> List<Weather> {
  var weathers = List<Weather>()
  for speed in reverse 0..=with_banners { weathers.push(Weather { speed, has_banners: true }) }
  for speed in reverse 0..=without { weathers.push(Weather { speed, has_banners: false }) }
  weathers.push(Weather { speed: with_banners, has_banners: true, sweep: :fine })
  weathers.push(Weather { speed: without, has_banners: false, sweep: :fine })
  weathers
}

// A rope to one of the site's spots. Its tension is set in whole kilograms, at the anchor, with the
// pole upright in a calm.
pub data Stay { spot: Size, tension: Int }

pub table Fault | complaint: Str {
  too_loose     | "left a rope too loose for its own weight"
  unstable      | "had no stable rest in some wind"
  leans         | "let the pole lean too far"
  overloaded    | "put more than its safe load on a rope"
  too_low       | "let a rope sag or swing into the headroom"
  too_many_bags | "needed more sandbags than a spot can take"
  no_reserve    | "would let the pole fall in a wind only a tenth faster"
}

pub data Rest {
  tilt: Vector,
  lean: F64,  // degrees
  collar: Point,
  ropes: List<RopeAtRest>,
  foot_down: F64,
  foot_sideways: F64,
}

pub data RopeAtRest {
  span: F64,     // from its anchor to the collar
  tension: F64,  // at its middle
  peak: F64,     // no part of it carries more
  pull: Pull,
  length: Int,  // microns, along the curve that it hangs in
}

// Every rule that a rest breaks, and the ballast that it takes.
pub data Condition { leans_too_far: Bool, ropes: List<RopeCondition> }
pub data RopeCondition { is_too_low: Bool = false, is_overloaded: Bool = false, bags: Size = 0 }

pub type Trial {
  pub readonly survey: read Survey,
  pub readonly stays: [Stay],
  care: Care,
  mast: Mast,   // before its ropes are bowed, which depends on the wind's direction
  weight: F64,  // all that stands on the foot
  push: F64,    // the wind's force on all that the pole carries
  push_moment: F64,
  rope_drag: F64,  // the wind's force on a meter of rope
}
  claim is_rigged_as(@mast, @survey.site, @stays)

// The pull that would double the length of the site's rope.
fn stiffness(rope: site.Rope) -> F64 { 100.0 * F64(rope.stretch_at) / F64(rope.stretch) }

pub fn unstretched_length(survey: Survey, stay: Stay) -> F64 {
  (rope, place) = (survey.site.rope, survey.site.spots[stay.spot].place)
  across = F64(rope.weight) * place.vector().length()
  along = F64(rope.weight) * F64(survey.site.pole.collar)

  // The pull at the anchor is that at the middle, less the weight of the rope's lower half.
  middle = (F64(stay.tension).powi(2) - across * across / 4.0).sqrt() + along / 2.0
  sag.unstretched(survey.span(stay.spot), across, stiffness(rope), middle)
}

// Kilograms on each square meter that faces the wind.
fn pressure(speed: Gust) -> F64 {
  meters_per_second = F64(speed) / 3.6
  drag_coefficient * 0.5 * air_density * meters_per_second * meters_per_second / gravity
}

// Drawn as vectors, a sweep's winds are the corners of a polygon. They push this much harder so
// that it encloses the winds from every other direction, which takes 0.1% for the coarse sweep.
fn Sweep.allowance(self) -> F64 { 1.0 / (pi * F64(@spacing) / F64(directions)).cos() }

data Load { height: F64, area: F64, weight: F64 }

fn Load.of(fitting: Fitting) -> Load {
  Load { height: F64(fitting.height), area: F64(fitting.area), weight: F64(fitting.weight) }
}

fn loads(survey: Survey, stays: [Stay], has_banners: Bool) -> List<Load> {
  (pole, rope) = (survey.site.pole, survey.site.rope)

  // The anchors take the other half.
  carried_rope = stays.sum(stay => survey.span(stay.spot)) / 2.0
  var all: List<Load> = [
    Load {
      height: F64(pole.height) / 2.0,
      area: F64(pole.height) * F64(pole.diameter),
      weight: F64(pole.weight),
    },
    Load {
      height: F64(pole.collar),
      area: carried_rope * F64(rope.diameter),
      weight: carried_rope * F64(rope.weight),
    },
  ]

  for lamp in survey.site.lamps { all.push(Load.of(lamp)) }
  if has_banners {
    for banner in survey.site.banners { all.push(Load.of(banner)) }
  }

  all
}

pub fn Trial.new(survey: Survey, stays: [Stay], weather: Weather, care: Care = :careful) -> Trial {
  claim identical(result.survey, survey) and result.stays == stays

  carried = loads(survey, stays, weather.has_banners)
  guys = stays.map(stay => Guy {
    anchor: survey.site.spots[stay.spot].place.vector(),
    unstretched: unstretched_length(survey, stay),
  })

  on_area = pressure(weather.speed) * weather.sweep.allowance()
  Trial {
    survey,
    stays,
    care,
    mast: Mast {
      collar: F64(survey.site.pole.collar),
      stiffness: stiffness(survey.site.rope),
      weight_moment: carried.sum(load => load.weight * load.height),
      guys,
    },
    weight: carried.sum(load => load.weight),
    push: on_area * carried.sum(load => load.area),
    push_moment: on_area * carried.sum(load => load.area * load.height),
    rope_drag: on_area * F64(survey.site.rope.diameter),
  }
}

// Passes on each wind of these weathers: every direction of its sweep, and both sides for each.
pub fn for_each_wind<E>(
  survey: Survey,
  stays: [Stay],
  weathers: [Weather],
  care: Care,
  handle: fn(Trial, Direction, Side) fails E,
) {
  for weather in weathers {
    test_run = Trial.new(survey, stays, weather, care)
    for from in 0..directions by weather.sweep.spacing {
      for side in Side.all { handle(test_run, from, side) }
    }
  }
}

// Every rest needs its wind's direction several times, so these are worked out just once.
const downwinds: List<Vector> = List.filled_by(directions, from => {
  angle = (360.0 * F64(from) / F64(directions)).to_radians()
  vec2(-angle.sin(), -angle.cos())
})

fn downwind(from: Direction) -> Vector { downwinds[from] }

fn Trial.bowed(self, from: Direction) -> Mast {
  @mast.bowed_by(vectors.Vec3.of(downwind(from).scale(@rope_drag), -F64(@survey.site.rope.weight)))
}

// A quick look for a rest can step over it. This says which of that look's answers are doubted, so
// that the pole is let down again slowly.
type Doubt = fall | fall_or_lean_over(degrees: F64)

fn Doubt.applies_to(self, quick: Vector?) -> Bool {
  tilt = quick else return true
  self is :fall_or_lean_over(degrees) and lean.degrees(tilt) > degrees
}

fn Trial.settle(self, bowed: Mast, from: Direction, side: Side, doubt: Doubt) -> Vector? {
  claim if result is some(tilt) {
    bowed.is_stable_rest(downwind(from).scale(@push_moment), tilt)
  }

  toward = downwind(from)
  across = toward.perpendicular().scale(F64(@survey.site.pole.max_lean).to_radians().sin())
  (wind, start) = (toward.scale(@push_moment), if side == :left { across } else { -across })
  quick = bowed.settle(wind, start, :striding, @care.max_steps)
  if not (@care.looks_again and doubt.applies_to(quick)) { return quick }
  bowed.settle(wind, start, :creeping, @care.max_steps)
}

// Where the pole has stopped, before its ropes are measured.
data Pose { from: Direction, bowed: Mast, tilt: Vector, lean: F64 }

// Returns none if the pole has no rest.
fn Trial.let_go(self, from: Direction, side: Side, doubt: Doubt) -> Pose? {
  claim if result is some(pose) {
    identical(pose.bowed, @bowed(from))
      and identical(pose.lean, lean.degrees(pose.tilt))
      and @is_balanced(from, pose.tilt)
  }

  bowed = @bowed(from)
  tilt = try @settle(bowed, from, side, doubt)
  Pose { from, bowed, tilt, lean: lean.degrees(tilt) }
}

spec fn Trial.is_balanced(self, from: Direction, tilt: Vector) -> Bool {
  @bowed(from).is_stable_rest(downwind(from).scale(@push_moment), tilt)
}

// This spells out the 5° of the reserve on purpose, so that a slip in `reserve_lean` fails a proof.
pub spec fn Trial.is_standing(self, from: Direction, side: Side) -> Bool {
  @settle(@bowed(from), from, side, :fall_or_lean_over(F64(@survey.site.pole.max_lean) + 5.0))
      is some(tilt)
    and @is_balanced(from, tilt)
    and lean.degrees(tilt) <= F64(@survey.site.pole.max_lean) + 5.0
}

pub fn Trial.stands(self, from: Direction, side: Side) -> Bool {
  claim result == @is_standing(from, side)

  fallen = F64(@survey.site.pole.max_lean) + reserve_lean
  @let_go(from, side, :fall_or_lean_over(fallen)) is some(pose) and pose.lean <= fallen
}

// Fails with the first rule that the rest breaks. It doesn't look at the ballast.
pub fn Trial.rest(self, from: Direction, side: Side) -> Rest {
  claim if succeeds { @is_safe(from, result) }

  pose = @let_go(from, side, @doubt_at_limit()) else fail Fault.unstable
  if @leans_too_far(pose.lean) { fail Fault.leans }
  prove pose.lean * 1.1 <= F64(@survey.site.pole.max_lean)
  prove pose.lean == pose.lean  // A NaN would have leaned too far.

  found = @measure(pose)
  for i, rope in found.ropes {
    invariant every j in 0..i {
      @is_safe_rope(@stays[j], pose.bowed.guys[j].bow, found.tilt, found.collar, found.ropes[j])
    }

    if @is_overloaded(rope) { fail Fault.overloaded }
    if @is_too_low(found, i) { fail Fault.too_low }
  }

  found
}

// Judges a rest as `rest` does, but goes on past a broken rule. Returns none if there's no rest.
pub fn Trial.condition(self, from: Direction, side: Side) -> Condition? {
  found = @measure(try @let_go(from, side, @doubt_at_limit()))
  ropes = List.filled_by(found.ropes.size, i => RopeCondition {
    is_too_low: @is_too_low(found, i),
    is_overloaded: @is_overloaded(found.ropes[i]),
    bags: ballast.bags_for(@survey.site.sandbag, @friction(i), found.ropes[i].pull),
  })

  Condition { leans_too_far: @leans_too_far(found.lean), ropes }
}

// Says how near a rest is to each limit, whether or not it keeps them. Returns none if there's no
// rest, or if a rope is hopelessly overloaded.
pub fn Trial.strain(self, from: Direction, side: Side) -> Strain? {
  on = @survey.site

  // The search measures a great many rests that lean too far, so those get no second look.
  found = @measure(try @let_go(from, side, :fall))
  var shares = Strain { bags: [], lean: found.lean * lean_margin / F64(on.pole.max_lean) }
  for i, rope in found.ropes {
    if rope.peak > hopeless_overload * F64(on.rope.safe_load) { return none }
    clearance = @survey.clearances[@stays[i].spot]
    shares.bags.push(ballast.unrounded_bags(on.sandbag, @friction(i), rope.pull))
    shares.load = max(shares.load, rope.peak / F64(on.rope.safe_load))
    shares.sag = max(shares.sag, clearance.share_used(found.collar, rope.span, rope.length))
  }

  shares
}

fn Trial.doubt_at_limit(self) -> Doubt {
  :fall_or_lean_over(F64(@survey.site.pole.max_lean) / lean_margin)
}

fn Trial.leans_too_far(self, degrees: F64) -> Bool {
  not (degrees * lean_margin <= F64(@survey.site.pole.max_lean))
}

fn Trial.is_overloaded(self, rope: RopeAtRest) -> Bool {
  not (rope.peak <= F64(@survey.site.rope.safe_load))
}

fn Trial.is_too_low(self, rest: Rest, index: Size) -> Bool {
  not @survey.clearances[@stays[index].spot].allows(rest.collar, rest.ropes[index].length)
}

fn Trial.friction(self, index: Size) -> site.Friction {
  @survey.site.spots[@stays[index].spot].friction
}

// Works out the collar's place and each rope's load, without judging them.
fn Trial.measure(self, pose: Pose) -> Rest {
  claim identical(result.tilt, pose.tilt)
    and identical(result.lean, pose.lean)
    and result.collar == headroom.to_point(@mast.collar_at(pose.tilt))
    and result.ropes.size == @stays.size
    and every i, stay in @stays {
      @follows_tilt(stay, pose.bowed.guys[i].bow, pose.tilt, result.ropes[i])
    }

  Pose { from, bowed, tilt, .. } = pose
  var ropes = List<RopeAtRest>(), down = @weight, sideways = downwind(from).scale(@push)
  ropes.reserve(@stays.size)
  for i in 0..@stays.size {
    invariant ropes.size == i

    (rope, on_pole) = @rope_at(i, bowed.guys[i].bow, tilt)
    ropes.push(rope)
    down -= on_pole.z
    sideways += on_pole.xy()
  }

  collar = headroom.to_point(@mast.collar_at(tilt))
  Rest { tilt, lean: pose.lean, collar, ropes, foot_down: down, foot_sideways: sideways.length() }
}

// Also returns the rope's force on the pole.
fn Trial.rope_at(self, index: Size, bow: F64, tilt: Vector) -> (RopeAtRest, vectors.Vec3<F64>) {
  require index < @stays.size
  claim @follows_tilt(@stays[index], bow, tilt, result.0)

  guy = Guy { ..@mast.guys[index], bow }
  span = @mast.span(guy, tilt)
  tension = @mast.tension(guy, span)
  load = (F64(@survey.site.rope.weight) + @rope_drag) * span
  peak = tension * pull_margin + load / 2.0
  on_pole = (vectors.Vec3.of(guy.anchor, 0.0) - @mast.collar_at(tilt)).scale(tension / span)

  // The anchor's half of the wind on the rope could act in any direction, so it's added to both.
  drag = @rope_drag * span / 2.0
  most = on_pole.scale(pull_margin)
  pull = Pull { lift: to_grams(drag - most.z), slide: to_grams(drag + most.xy().length()) }
  length = headroom.to_length(@mast.hanging_length(guy, span, load))
  (RopeAtRest { span, tension, peak, pull, length }, on_pole)
}

pub fn to_grams(kilograms: F64) -> Grams {
  claim F64(result) >= kilograms * 1000.0

  (kilograms * 1000.0).ceil().to_int(0, ballast.max_grams) else panic("no rope pulls that hard")
}
