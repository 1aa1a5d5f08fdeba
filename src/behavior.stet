// Words how a mast will behave in the wind, so that volunteers know what's normal.
import parallel
import unicode
import ./limits { Limits }
import ./plan { Plan }
import ./survey { Survey }
import ./trial { Direction, Rest, Side, Stay, Trial, Weather }

const compass: List<Text> = ["N", "NE", "E", "SE", "S", "SW", "W", "NW"]

pub fn describe(survey: Survey, chosen: Plan) -> Text {
  "Lean and rope tensions at {chosen.limits.take_down} km/h, with everything up:\n"
    + compass_table(survey, chosen)
    + "\n"
    + extremes(survey, chosen)
}

fn safe_rest(test_run: Trial, from: Direction, side: Side) -> Rest {
  test_run.rest(from, side) catch _ { panic("the mast withstands this wind") }
}

fn compass_table(survey: Survey, chosen: Plan) -> Text {
  stays = chosen.layout.stays()
  strongest = Weather { speed: chosen.limits.take_down, has_banners: true, sweep: :fine }
  test_run = Trial.new(survey, stays, strongest)
  var rows: List<List<Text>> = [["Wind from", "Lean"]]
  for stay in stays { rows[0].push(survey.site.spots[stay.spot].name) }
  for i, point in compass {
    from = i * trial.directions / compass.size
    rest = Side.all.map(side => safe_rest(test_run, from, side)).max_by(each => each.lean)
      else panic("there are two sides")
    var row: List<Text> = [point, "{rest.lean.to_fixed(1)}°"]
    for rope in rest.ropes { row.push("{rope.tension.ceil()} kg") }
    rows.push(row)
  }

  unicode.format_table(rows, List.filled_by(rows[0].size, i => if i == 0 { :left } else { :right }))
}

data Worst { lean: F64 = 0.0, tension: F64 = 0.0, down: F64 = 0.0, sideways: F64 = 0.0 }

fn Worst.include(edit self, other: Worst) {
  @lean = max(@lean, other.lean)
  @tension = max(@tension, other.tension)
  @down = max(@down, other.down)
  @sideways = max(@sideways, other.sideways)
}

fn worst_for(survey: Survey, mix: [Stay], up_to: Limits) -> Worst {
  var worst = Worst {}
  weathers = trial.weathers_up_to(up_to.take_down, up_to.bare_limit)
  trial.for_each_wind(survey, mix, weathers, :careful, (test_run, from, side) => {
    rest = safe_rest(test_run, from, side)
    worst.lean = max(worst.lean, rest.lean * trial.lean_margin)
    worst.down = max(worst.down, rest.foot_down)
    worst.sideways = max(worst.sideways, rest.foot_sideways)
    for rope in rest.ropes { worst.tension = max(worst.tension, rope.peak) }
  })

  worst
}

// The worst over every wind that the plan allows and every mix that was checked, rounded up.
fn extremes(survey: Survey, chosen: Plan) -> Text {
  var worst = Worst {}
  for found in parallel.map(chosen.checked, mix => worst_for(survey, mix, chosen.limits)) {
    worst.include(found)
  }

  degrees = ((worst.lean * 10.0).ceil() / 10.0).to_fixed(1)
  "At worst, the pole leans {degrees}° and a rope carries {worst.tension.ceil()} kg.\n"
    + worst.hinge_note()
}

// The limits have to be safe for these ropes.
pub fn describe_hinge(survey: Survey, stays: [Stay], up_to: Limits) -> Text {
  worst_for(survey, stays, up_to).hinge_note()
}

fn Worst.hinge_note(self) -> Text {
  "The hinge and its base must take {@down.ceil()} kg down and {@sideways.ceil()} kg sideways.\n"
}
