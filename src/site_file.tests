const sample = """
  # A comment, and then a blank line.

  pole height=9 collar=7.5 diameter=0.1 weight=40
  banner weight=2 height=6 area=2.5  # Settings come in any order.
  rope stretch=2 at=100 safe-load=300 diameter=0.012 weight=0.07
  wind banners=35 storm=60
  sandbag weight=25
  anchor मंडप 5,-2.25 friction=0.5 max-bags=20
  path width=3 headroom=2.5 -9,4 0,4 9,6
  rigged मंडप tension=47 bags=7
  """

// Returns the line and the message for the sample, with one part of it replaced.
fn refusal(part: Str, replacement: Str) -> Text {
  _ = parse(sample.replace(part, replacement)) catch e { return "{e.line else 0}: {e.message}" }
  "accepted"
}

test "every part of a site is read, and what's left out gets its default" {
  bend = Place { east: 0, north: 4 }
  expect parse(sample) == Site {
    pole: Pole { height: 9, collar: 7.5, diameter: 0.1, weight: 40, max_lean: 3 },
    lamps: [],
    banners: [Fitting { height: 6, area: 2.5, weight: 2 }],
    rope: Rope {
      stretch: 2,
      stretch_at: 100,
      safe_load: 300,
      diameter: 0.012,
      weight: 0.07,
      knots: 2,
      max_count: 4,
      tolerance: 0,
    },
    wind: Wind { banners: 35, storm: 60 },
    sandbag: Sandbag { weight: 25, safety: 1.5 },
    spots: [
      Spot { name: "मंडप", place: Place { east: 5, north: -2.25 }, friction: 0.5, max_bags: 20 },
    ],
    legs: [
      Leg { from: Place { east: -9, north: 4 }, to: bend, width: 3, headroom: 2.5 },
      Leg { from: bend, to: Place { east: 9, north: 6 }, width: 3, headroom: 2.5 },
    ],
    rigged: [Rigged { spot: 0, tension: 47, bags: 7 }],
    required: [],
  }
}

test "a file from Notepad is read" {
  expect parse("\u{feff}" + sample.replace("\n", "\r\n")) == parse(sample)
}

test "a comment can't hide what looks like the next line" {
  mark = each("\r", "\u{b}", "\u{c}", "\u{85}", "\u{2028}", "\u{2029}")
  expect refusal("banner ", "# The big one.{mark}banner ")
    == "4: lines have to end with LF or CR LF, and this one hides another"
  expect refusal("\nwind", "\r\r\nwind") == "accepted"
}

test "a misspelled, missing or repeated part is refused" {
  expect refusal("banner ", "baner ").starts_with("4: a line starts with one of pole, lamp,")
  expect refusal("max-bags", "maxbags") == "8: anchor has no setting maxbags="
  expect refusal(" weight=40", "") == "3: pole needs weight="
  expect refusal("weight=40", "weight=40 kg") == "3: expected name=value, but found kg"
  expect refusal("weight=40", "weight=40 weight=4") == "3: weight= is given twice"
  expect refusal("sandbag weight=25", "") == "0: there's no sandbag line"
  expect refusal("sandbag", "wind") == "7: there's already a wind line"
}

test "a number that makes no sense is refused" {
  expect refusal("collar=7.5", "collar=9.5")
    .starts_with("3: collar= must be a number from 0.5 to 9,")
  expect refusal("height=6", "height=10")
    .starts_with("4: height= must be a number from 0.001 to 9,")
  expect refusal("area=2.5", each("area=-1", "area=", "area=nan", "area=2,5", "area=2.5001"))
    .starts_with("4: area= must be")
  expect refusal("storm=60", "storm=30") == "6: storm= must be a whole number from 35 to 300"
}

// Every setting is given, at a value that leaves the others their whole range.
const full = """
  pole height=100 collar=0.5 diameter=0.1 weight=40 max-lean=2
  lamp height=0.1 area=0.2 weight=8
  banner height=0.2 area=2.5 weight=2
  rope stretch=2 at=100 safe-load=300 diameter=0.012 weight=0.07 knots=1.5 max-count=5 tolerance=20
  wind banners=1 storm=300
  sandbag weight=25 safety=1.75
  anchor well 5,-2 friction=0.5 max-bags=20
  path width=3 headroom=2.5 -9,4 0,4
  rigged well tension=47 bags=7
  use well

  """

data Range { setting: Text, low: Number, high: Number, step: Number = 0.001 }

const ranges: List<Range> = [
  Range { setting: "height=100", low: 1, high: 100 },
  Range { setting: "collar=0.5", low: 0.5, high: 100 },
  Range { setting: "diameter=0.1", low: 0.001, high: 2 },
  Range { setting: "weight=40", low: 0.1, high: 10_000 },
  Range { setting: "max-lean=2", low: 0.1, high: 15 },
  Range { setting: "height=0.1", low: 0.001, high: 100 },
  Range { setting: "area=0.2", low: 0, high: 1000 },
  Range { setting: "weight=8", low: 0, high: 10_000 },
  Range { setting: "stretch=2", low: 0.01, high: 50 },
  Range { setting: "at=100", low: 1, high: 100_000 },
  Range { setting: "safe-load=300", low: 1, high: 100_000 },
  Range { setting: "diameter=0.012", low: 0.001, high: 0.2 },
  Range { setting: "weight=0.07", low: 0.001, high: 20 },
  Range { setting: "knots=1.5", low: 0, high: 100 },
  Range { setting: "max-count=5", low: 3, high: 100, step: 1 },
  Range { setting: "tolerance=20", low: 0, high: 50, step: 1 },
  Range { setting: "banners=1", low: 1, high: 300, step: 1 },
  Range { setting: "storm=300", low: 1, high: 300, step: 1 },
  Range { setting: "weight=25", low: 1, high: 2000 },
  Range { setting: "safety=1.75", low: 1, high: 10 },
  Range { setting: "friction=0.5", low: 0.05, high: 2 },
  Range { setting: "max-bags=20", low: 1, high: 1_000_000, step: 1 },
  Range { setting: "width=3", low: 0.001, high: 100 },
  Range { setting: "headroom=2.5", low: 0.001, high: 100 },
  Range { setting: "tension=47", low: 0, high: 100_000, step: 1 },
  Range { setting: "bags=7", low: 0, high: 100_000, step: 1 },
]

fn Range.site_with(self, value: Number) -> Site {
  parse(full.replace(@setting, "{@setting.cut('=').0}={value.text().without_trailing_zeros()}"))
}

test "each setting takes both ends of its range, and nothing past them" {
  for range in ranges {
    expect range.site_with(range.low) != range.site_with(range.high)
    expect range.site_with(range.low - range.step) fails Mistake { .. }
    expect range.site_with(range.high + range.step) fails Mistake { .. }
  }
}

test "the optional settings are read when they're given" {
  given = parse(full)
  expect given.pole.max_lean == 2 and given.sandbag.safety == 1.75
  expect given.rope.knots == 1.5 and given.rope.max_count == 5 and given.rope.tolerance == 20
}

test "every kind of line refuses a stray setting or word" {
  var lines = full.lines().map(line => "{line}")
  index = each(0..keywords.size)
  lines[index] += each(" color=red", " red")
  _ = parse(lines.join("\n")) catch mistake {
    expect mistake.line == index + 1
    return
  }

  panic("it was accepted")
}

test "every lamp, banner, anchor and path is kept" {
  more = parse(
    full + """
      path width=1 headroom=4 1,1 2,2 3,3
      anchor gate 0,9 friction=1
      banner height=4 area=1 weight=1
      lamp height=3 area=1 weight=1
      """
  )
  expect more.lamps.map(lamp => lamp.height) == [0.1, 3]
  expect more.banners.map(banner => banner.height) == [0.2, 4]
  expect more.spots.map(spot => spot.name) == ["well", "gate"]
  expect more.legs.map(leg => Number(leg.headroom)) == [2.5, 4, 4]
}

test "anchors and paths need proper places" {
  expect refusal("5,-2.25", each("5", "5,", "5,1001", "5,1,2")).contains("isn't a place")
  expect refusal("5,-2.25", "0,0") == "8: 0,0 is the foot of the pole"
  expect refusal("मंडप", "north gate").starts_with("8: anchor needs a one-word name")
  expect refusal(" 0,4 9,6", "").starts_with("9: path needs at least two places")
  expect refusal("path", "anchor मंडप 1,1 friction=1\npath") == "9: there's already an anchor मंडप"
  expect refusal("path", "anchor b 5,-2.25 friction=1\npath") == "9: मंडप is already at that place"
}

test "a rigged line names an anchor from anywhere in the file, and only once" {
  early = parse("rigged gate bags=1 tension=2\n{full}anchor gate 0,9 friction=1")
  expect early.rigged
    == [Rigged { spot: 1, tension: 2, bags: 1 }, Rigged { spot: 0, tension: 47, bags: 7 }]
  expect refusal("rigged मंडप", "rigged peepal") == "10: there's no anchor peepal"
  expect refusal("path", "rigged मंडप tension=1 bags=1\npath")
    == "11: there's already a rigged line for मंडप"
  expect refusal("rigged मंडप", each("rigged", "rigged मंडप मंडप"))
    .starts_with("10: rigged needs one anchor's name")
}

test "a rigged line needs two whole numbers" {
  expect refusal(" bags=7", "") == "10: rigged needs bags="
  expect refusal("tension=47", "tension=47.5")
    == "10: tension= must be a whole number from 0 to 100000"
}

const more_anchors = """
  anchor a 1,9 friction=1
  anchor b 2,9 friction=1
  anchor c 3,9 friction=1
  anchor d 4,9 friction=1

  """

test "use lines name anchors from anywhere in the file, and keep their order" {
  expect parse("use c\n{more_anchors}use मंडप  # by custom\n{sample}\nuse a").required == [2, 4, 0]
}

test "a use line needs the name of one anchor, which no other use line has" {
  expect refusal("path", "use peepal\npath") == "9: there's no anchor peepal"
  expect refusal("path", "use मंडप\nuse मंडप\npath") == "10: there's already a use line for मंडप"
  expect refusal("path", each("use", "use मंडप मंडप", "use name=मंडप") + "\npath")
    == "9: use needs one anchor's name, as in: use well"
}

test "there may be as many use lines as max-count, and no more" {
  four = more_anchors + "use a\nuse b\nuse c\nuse d\n"
  expect refusal("path", "{four}path") == "accepted"
  expect refusal("path", "{four}use मंडप\npath")
    == "17: there are more use lines than max-count=4 allows"
  expect refusal("rope ", "{four}rope max-count=3 ")
    == "12: there are more use lines than max-count=3 allows"
}

test "a damaged file is read or refused, without a panic" (position: u16, byte: u8) {
  var bytes = copy sample.bytes
  bytes[Int(position) % bytes.size] = byte
  _ = parse(bytes.utf8_lossy()) catch _ { return }
}
