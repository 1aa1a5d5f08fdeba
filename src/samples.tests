// Sites that several modules' tests share.
import ./site_file
import ./survey { Survey }

// The collar is 8 m up and each anchor is 6 m out, so every rope spans 10 m.
pub const square = """
  pole height=10 collar=8 diameter=0.1 weight=40
  banner height=6 area=3 weight=2
  rope stretch=1 at=200 safe-load=300 diameter=0.01 weight=0.07
  wind banners=36 storm=54
  sandbag weight=25
  anchor north 0,6 friction=0.5
  anchor east 6,0 friction=0.5
  anchor south 0,-6 friction=0.5
  anchor west -6,0 friction=0.5

  """

pub fn surveyed(text: Str) -> Survey { Survey.new(site_file.parse(text)) }
