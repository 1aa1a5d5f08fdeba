// Sites that several modules' tests share.
import ./layout { Anchor, Layout }
import ./site_file
import ./survey { Survey }
import ./trial { Stay }

const courtyard_file: [u8] = embed "../examples/courtyard.txt"
pub const courtyard: Text = courtyard_file.utf8_lossy()
pub const exact_courtyard: Text = courtyard.replace("tolerance=20", "")

// The collar is 8 m up and each anchor is 6 m out, so every rope spans 10 m.
pub const square = """
  pole height=10 collar=8 diameter=0.1 weight=40
  banner height=6 area=3 weight=2
  rope stretch=1 at=200 safe-load=300 diameter=0.01 weight=0.07
  wind banners=36 storm=54
  sandbag weight=25
  anchor north 0,6 friction=0.5
  anchor east 6,0 friction=0.5
  anchor south 0,-6 friction=0.5
  anchor west -6,0 friction=0.5

  """

// Ropes a and c are nearly in line, so the pole falls as soon as b goes slack. They're threads,
// which go slack all at once, and the second lamp stands for the load of a thicker rope.
pub const top_heavy = """
  pole height=7 collar=6.4 diameter=0.1 weight=90
  lamp height=6.8 area=0.3 weight=33
  lamp height=6.4 area=0.17 weight=1.77
  banner height=6 area=2.3 weight=1
  rope stretch=4 at=200 safe-load=800 diameter=0.001 weight=0.001
  wind banners=33 storm=59
  sandbag weight=40
  anchor a -3.4,12.3 friction=0.5
  anchor b -10.5,-6.7 friction=0.4
  anchor c 2.2,-3.2 friction=0.5

  """

// With its ropes at 41, 13 and 69 kg, this pole only seems to fall in a wind of 20 km/h from
// 64.75°. Striding misses its rest there, and creeping finds it.
pub const false_fall: Text = top_heavy
  .replace("a -3.4", "a -3")
  .replace("c 2.2", "c 2")
  .replace("weight=90", "weight=140")
  .replace("banners=33 storm=59", "banners=20 storm=20")

// Ropes a and b are nearly in line, so the pole rests in a long, narrow valley, with a ridge in it.
pub const narrow_valley = """
  pole height=12 collar=10.2 diameter=0.1 weight=400
  lamp height=11.75 area=0.4 weight=4
  banner height=9.9 area=1.3 weight=1
  banner height=7.1 area=2.3 weight=1
  banner height=7.2 area=1.5 weight=1
  rope stretch=1.5 at=200 safe-load=2000 diameter=0.002 weight=0.001
  wind banners=23 storm=44
  sandbag weight=5
  anchor a -3.56,-7.14 friction=0.7
  anchor b 6.37,7.48 friction=0.7
  anchor c -9.35,6.14 friction=0.7

  """

// These ropes are so stiff and thin that one's pull peaks sharply in the wind that slackens
// another.
pub const steel = """
  pole height=9 collar=8.3 diameter=0.1 weight=151 max-lean=8
  lamp height=8.8 area=0.3 weight=8
  banner height=8 area=3.9 weight=1
  rope stretch=0.05 at=200 safe-load=200 diameter=0.001 weight=0.001
  wind banners=45 storm=83
  sandbag weight=15
  anchor a -10.8,-3.8 friction=0.5
  anchor b -1.5,-7 friction=0.6
  anchor c 11.3,2.9 friction=0.7
  anchor d -1.5,3.6 friction=0.6

  """

// The square again, with a rope that hardly stretches, so that a little sag takes a hard pull.
pub const wire = """
  pole height=10 collar=8 diameter=0.1 weight=40
  banner height=6 area=1 weight=2
  rope stretch=0.05 at=200 safe-load=500 diameter=0.012 weight=0.1
  wind banners=25 storm=60
  sandbag weight=25
  anchor north 0,6 friction=0.5
  anchor east 6,0 friction=0.5
  anchor south 0,-6 friction=0.5
  anchor west -6,0 friction=0.5

  """

// At 20, 26, 19 and 23 kg, rope a pulls hardest when b is in the middle of its range.
pub const inner_peak = """
  pole height=6 collar=4.3 diameter=0.1 weight=400
  lamp height=5.75 area=0.2 weight=21
  banner height=5.1 area=1.6 weight=1
  banner height=4.2 area=0.9 weight=1
  rope stretch=0.3 at=200 safe-load=2000 diameter=0.012 weight=0.5 tolerance=30
  wind banners=35 storm=40
  sandbag weight=5.052
  anchor a -2.58,-2.71 friction=0.3
  anchor b 9.75,-5.58 friction=0.3
  anchor c 2.9,8.91 friction=0.5
  anchor d -4.75,1.44 friction=0.5

  """

// Each spot has room for just the bags that the best layout puts there.
pub const just_enough_room = """
  pole height=9 collar=5.7 diameter=0.15 weight=131
  banner height=7.2 area=2.2 weight=1
  rope stretch=10 at=200 safe-load=350 diameter=0.012 weight=0.1
  wind banners=27 storm=65
  sandbag weight=40
  anchor south 0.1,-9 friction=0.8 max-bags=4
  anchor east 4.8,1.4 friction=0.7 max-bags=4
  anchor north 3.1,7.6 friction=0.6 max-bags=3
  anchor west -6.8,1.8 friction=0.6 max-bags=5
  path width=3 headroom=2.5 -3.6,13.5 -0.9,2.3 -7.3,-11.9
  """

// Takes the tension and the bags for each of a site's first spots.
pub fn rigging(anchors: [(Int, Size)]) -> Layout {
  Layout {
    anchors: List.filled_by(anchors.size, spot => {
      Anchor { stay: Stay { spot, tension: anchors[spot].0 }, bags: anchors[spot].1 }
    }),
    lean: 0.0,
  }
}

pub fn with_tolerance(text: Str, percent: Int) -> Text {
  text.replace(" stretch=", " tolerance={percent} stretch=")
}

pub fn surveyed(text: Str) -> Survey { Survey.new(site_file.parse(text)) }
