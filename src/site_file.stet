// Reads a site file, which README.md describes.
import ./site {
  Coordinate, Fitting, Leg, Number, Place, Pole, Rigged, Rope, Sandbag, Site, Spot, Wind,
}
import ./statement { Mistake, Statement }

const keywords: List<Text> = [
  "pole", "lamp", "banner", "rope", "wind", "sandbag", "anchor", "path", "rigged", "use",
]

pub fn parse(text: Str) -> Site {
  var statements = List<Statement>()
  for index, line in text.trim_prefix("\u{feff}").lines() {
    found = Statement.parse(index + 1, line) else continue
    if not keywords.has(found.keyword) {
      fail found.mistake("a line starts with one of {keywords.join(", ")}, not {found.keyword}")
    }

    statements.push(found)
  }

  pole = read_pole(only(statements, "pole"))
  var found = Site {
    pole,
    lamps: each_of(statements, "lamp").map(line => read_fitting(line, pole)),
    banners: each_of(statements, "banner").map(line => read_fitting(line, pole)),
    rope: read_rope(only(statements, "rope")),
    wind: read_wind(only(statements, "wind")),
    sandbag: read_sandbag(only(statements, "sandbag")),
    spots: read_spots(each_of(statements, "anchor")),
    legs: each_of(statements, "path").flat_map(line => read_path(line)),
    rigged: [],
    required: [],
  }

  found.rigged = read_rigging(each_of(statements, "rigged"), found.spots)
  found.required = read_required(each_of(statements, "use"), found.spots, found.rope.max_count)
  found
}

fn each_of(statements: [Statement], keyword: Str) -> List<Statement> {
  statements.filter(line => line.keyword == keyword)
}

fn only(statements: [Statement], keyword: Str) -> Statement {
  found = each_of(statements, keyword)
  if found.get(1) is some(second) { fail second.mistake("there's already a {keyword} line") }
  found.first() else fail Mistake { line: none, message: "there's no {keyword} line" }
}

fn read_pole(take line: Statement) -> Pole {
  height = line.number("height", 1, 100)
  pole = Pole {
    height,
    collar: line.number("collar", 0.5, height),
    diameter: line.number("diameter", 0.001, 2),
    weight: line.number("weight", 0.1, 10_000),
    max_lean: if line.has("max-lean") { line.number("max-lean", 0.1, 15) } else { 3 },
  }

  line.finish()
  pole
}

fn read_fitting(take line: Statement, pole: Pole) -> Fitting {
  fitting = Fitting {
    height: line.number("height", 0.001, pole.height),
    area: line.number("area", 0, 1000),
    weight: line.number("weight", 0, 10_000),
  }

  line.finish()
  fitting
}

fn read_rope(take line: Statement) -> Rope {
  rope = Rope {
    stretch: line.number("stretch", 0.01, 50),
    stretch_at: line.number("at", 1, 100_000),
    safe_load: line.number("safe-load", 1, 100_000),
    diameter: line.number("diameter", 0.001, 0.2),
    weight: line.number("weight", 0.001, 20),
    knots: if line.has("knots") { line.number("knots", 0, 100) } else { 2 },
    max_count: if line.has("max-count") { line.whole_number("max-count", 3, 100) } else { 4 },
    tolerance: if line.has("tolerance") { line.whole_number("tolerance", 0, 50) } else { 0 },
  }

  line.finish()
  rope
}

fn read_wind(take line: Statement) -> Wind {
  banners = line.whole_number("banners", 1, site.max_speed)
  storm = line.whole_number("storm", banners, site.max_speed)
  line.finish()
  Wind { banners, storm }
}

fn read_sandbag(take line: Statement) -> Sandbag {
  sandbag = Sandbag {
    weight: line.number("weight", 1, 2000),
    safety: if line.has("safety") { line.number("safety", 1, 10) } else { 1.5 },
  }

  line.finish()
  sandbag
}

fn read_spots(lines: [Statement]) -> List<Spot> {
  var spots = List<Spot>()
  for line in lines {
    spot = read_spot(line)
    for other in spots {
      if other.name == spot.name { fail line.mistake("there's already an anchor {spot.name}") }
      if other.place == spot.place { fail line.mistake("{other.name} is already at that place") }
    }

    spots.push(spot)
  }

  spots
}

fn read_spot(take line: Statement) -> Spot {
  [name, place] = line.take_words()
    else fail line.mistake("anchor needs a one-word name and a place, as in: anchor well 5,-2")
  spot = Spot {
    name,
    place: read_place(line, place),
    friction: line.number("friction", 0.05, 2),
    max_bags: if line.has("max-bags") { line.whole_number("max-bags", 1, 1_000_000) } else { none },
  }

  if spot.place == Place { east: 0, north: 0 } { fail line.mistake("0,0 is the foot of the pole") }
  line.finish()
  spot
}

fn read_path(take line: Statement) -> List<Leg> {
  width = line.number("width", 0.001, 100)
  headroom = line.number("headroom", 0.001, 100)
  places = line.take_words().map(word => read_place(line, word))
  if places.size < 2 {
    fail line.mistake("path needs at least two places, as in: -9,4 9,4")
  }

  line.finish()
  List.filled_by(places.size - 1, i => Leg { from: places[i], to: places[i + 1], width, headroom })
}

fn read_rigging(lines: [Statement], spots: [Spot]) -> List<Rigged> {
  var ropes = List<Rigged>()
  for line in lines {
    rope = read_rigged(line, spots)
    if ropes.any(other => other.spot == rope.spot) {
      fail line.mistake("there's already a rigged line for {spots[rope.spot].name}")
    }

    ropes.push(rope)
  }

  ropes
}

fn read_rigged(take line: Statement, spots: [Spot]) -> Rigged {
  [name] = line.take_words()
    else fail line.mistake("rigged needs one anchor's name, as in: rigged well tension=40 bags=8")
  rope = Rigged {
    spot: find_spot(line, spots, name),
    tension: line.whole_number("tension", 0, 100_000),
    bags: line.whole_number("bags", 0, 100_000),
  }

  line.finish()
  rope
}

fn read_required(lines: [Statement], spots: [Spot], max_count: Int) -> List<Size> {
  var required = List<Size>()
  for line in lines {
    spot = read_use(line, spots)
    if required.has(spot) {
      fail line.mistake("there's already a use line for {spots[spot].name}")
    }

    if required.size >= max_count {
      fail line.mistake("there are more use lines than max-count={max_count} allows")
    }

    required.push(spot)
  }

  required
}

fn read_use(take line: Statement, spots: [Spot]) -> Size {
  [name] = line.take_words() else fail line.mistake("use needs one anchor's name, as in: use well")
  line.finish()
  find_spot(line, spots, name)
}

fn find_spot(line: Statement, spots: [Spot], name: Str) -> Size {
  spots.find_where(spot => spot.name == name) else fail line.mistake("there's no anchor {name}")
}

fn read_place(line: Statement, word: Str) -> Place {
  try_place(word) else fail line.mistake(
    "{word} isn't a place: write east,north, each from -1000 to 1000 with at most 3 decimal places"
  )
}

fn try_place(word: Str) -> Place? {
  (east, north) = word.cut(',')
  Place {
    east: try Coordinate.of(try Number.read(east)),
    north: try Coordinate.of(try Number.read(try north)),
  }
}
