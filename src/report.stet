// Words a plan, the lack of one, or the verdict on a rigged mast, for the volunteers.
import printf
import unicode
import ./behavior
import ./inspection { Reason, Verdict }
import ./layout { Anchor, Layout }
import ./limits { Limits }
import ./mixes
import ./obstacle
import ./plan { Plan }
import ./search { NoLayout }
import ./site { Number, Place, Rope }
import ./survey { Survey }
import ./trial { Fault, Stay }

const no_path_note = "No procession path was given, so headroom wasn't checked.\n"
const strength_note = "The pole's own strength wasn't checked.\n"

pub fn describe(survey: Survey, chosen: Plan) -> Text {
  sections = [
    wind_limits(survey, chosen.limits),
    rigging(survey, chosen.layout),
    path_note(survey, chosen.layout),
    behavior.describe(survey, chosen),
  ]
  sections.join("\n") + strength_note
}

fn wind_limits(survey: Survey, found: Limits) -> Text {
  limit = "the mast holds in gusts up to {found.bare_limit} km/h. Keep everyone away above that.\n"
  if survey.site.banners.is_empty() { return "There are no banners, and {limit}" }
  "Take the banners down before gusts pass {found.take_down} km/h.\nWithout them, {limit}"
}

fn rigging(survey: Survey, chosen: Layout) -> Text {
  rope_table(survey, chosen)
    + "\n"
    + totals(survey, chosen)
    + spots_note(survey, "As you asked, the ropes include", survey.site.required)
    + advice(survey.site.rope)
}

table Column   | heading: Str   | alignment: unicode.Align {
  anchor       | "Anchor"       | :left
  place        | "Place"        | :left
  cut_length   | "Cut length"   | :right
  tight_length | "Tight length" | :right
  tension      | "Tension"      | :right
  range        | "Range"        | :right
  sandbags     | "Sandbags"     | :right
}

fn Column.cell(self, survey: Survey, anchor: Anchor) -> Text {
  (stay, rope) = (anchor.stay, survey.site.rope)
  spot = survey.site.spots[stay.spot]
  match self {
    :anchor => spot.name
    :place => "{plain(spot.place.east)},{plain(spot.place.north)}"
    :cut_length => "{(cut_decimeters(survey, stay) / 10.0).to_fixed(1)} m"
    :tight_length => "{survey.span(stay.spot).to_fixed(2)} m"
    :tension => "{stay.tension} kg"
    :range => "{rope.low_end(stay.tension)}-{rope.high_end(stay.tension)} kg"
    :sandbags => "{anchor.bags}"
  }
}

fn rope_table(survey: Survey, chosen: Layout) -> Text {
  columns = Column.all.filter(column => column != :range or survey.site.rope.has_ranges())
  var rows: List<List<Text>> = [columns.map(column => copy column.heading)]
  for anchor in chosen.anchors {
    rows.push(columns.map(column => column.cell(survey, anchor)))
  }

  unicode.format_table(rows, columns.map(column => column.alignment))
}

fn totals(survey: Survey, chosen: Layout) -> Text {
  meters = chosen.anchors.sum(anchor => cut_decimeters(survey, anchor.stay)) / 10.0
  (bag, knots) = (plain(survey.site.sandbag.weight), plain(survey.site.rope.knots))
  "Bring {chosen.bags()} sandbags of {bag} kg and {meters.to_fixed(1)} m of rope, "
    + "with {knots} m of each length for knots.\n"
}

fn advice(rope: Rope) -> Text {
  setting = "Set the tensions at the anchors, in still air, with the pole upright.\n"
  if not rope.has_ranges() { return setting }
  setting + "Measure them each day with the pole upright, and keep each within its range.\n"
}

// A rope is longest at the low end of its range.
fn cut_decimeters(survey: Survey, stay: Stay) -> F64 {
  eased = Stay { ..stay, tension: survey.site.rope.low_end(stay.tension) }
  (10.0 * (trial.unstretched_length(survey, eased) + F64(survey.site.rope.knots))).ceil()
}

fn path_note(survey: Survey, chosen: Layout) -> Text {
  if survey.site.legs.is_empty() { return no_path_note }

  "Every rope clears the procession path, even when it's slack.\n"
    + blocked_note(survey)
    + obstacle_note(survey, chosen)
}

fn obstacle_note(survey: Survey, chosen: Layout) -> Text {
  var names = List<Text>()
  if obstacle.is_in_the_way(Place { east: 0, north: 0 }, survey.site.legs) {
    names.push("the pole")
  }

  for anchor in chosen.anchors {
    spot = survey.site.spots[anchor.stay.spot]
    if obstacle.is_in_the_way(spot.place, survey.site.legs) { names.push(spot.name) }
  }

  names_note("Fence off what stands in the path or within 1 m of it", names)
}

fn blocked_note(survey: Survey) -> Text {
  blocked = survey.site.all_spots().filter(spot => survey.is_blocked(spot))
  spots_note(survey, "Left out, as a rope from there would be too low over the path", blocked)
}

fn spots_note(survey: Survey, opening: Str, spots: [Size]) -> Text {
  names_note(opening, spots.map(spot => survey.site.spots[spot].name))
}

// With no names, there's no note.
fn names_note(opening: Str, names: [Text]) -> Text {
  if names.is_empty() { return "" }
  "{opening}: {printf.replace_control_chars(names.join(", "))}.\n"
}

pub fn explain(survey: Survey, failure: NoLayout) -> Text {
  "No safe layout was found.\n"
    + cause(survey, failure)
    + spots_note(survey, "Only layouts that include these were tried", survey.site.required)
}

fn cause(survey: Survey, failure: NoLayout) -> Text {
  too_low = survey.site.required.filter(spot => survey.is_blocked(spot))
  if not too_low.is_empty() {
    return spots_note(
      survey,
      "A rope from these named spots would be too low over the path",
      too_low,
    )
  }

  var text = ""
  if not mixes.can_count_corners(survey.site.rope, survey.site.required.size) {
    text += "With a tolerance, that many ropes have too many mixes of tensions to check.\n"
  } else if failure.rejected.is_empty() {
    most = survey.site.rope.max_count
    text += "No set of up to {most} usable anchors surrounds the pole, with every gap under 180°.\n"
  } else {
    text += "Of the anchor sets and tensions that were tried:\n"
  }

  for fault in Fault.all {
    if failure.rejected.get(fault) is some(count) { text += "  {count} {fault.complaint}\n" }
  }

  text + blocked_note(survey)
}

pub fn describe_verdict(survey: Survey, verdict: Verdict) -> Text {
  var text = judgment(survey, verdict)
  if survey.site.legs.is_empty() { text += no_path_note }
  if verdict.limits is some(found) {
    text += behavior.describe_hinge(survey, inspection.as_rigged(survey).stays(), found)
  }

  text + strength_note
}

fn judgment(survey: Survey, verdict: Verdict) -> Text {
  opening = verdict.limits.map(found => wind_limits(survey, found))
    else "The mast isn't safe even in still air. Keep everyone away.\n"
  if verdict.reasons.is_empty() { return opening + "It stands the winds asked for.\n" }
  lines =
    verdict.reasons.map(reason => "  {printf.replace_control_chars(sentence(survey, reason))}\n")
  opening + "It doesn't stand the winds asked for:\n" + lines.join("")
}

fn sentence(survey: Survey, reason: Reason) -> Text {
  spots = survey.site.spots
  match reason {
    :too_loose(spot, least) => "{spots[spot].name} needs at least {least} kg."
    :can_fall => "The pole can fall."
    :leans => "The pole leans too far."
    :too_low(spot) => "{spots[spot].name} can hang too low."
    :overloaded(spot) => "{spots[spot].name} is overloaded."
    :too_few_bags(spot, needed) => "{spots[spot].name} needs more sandbags: {needed} in all."
  }
}

fn plain(number: Number) -> Text { number.text().without_trailing_zeros() }
