// How hard some winds work a layout. Unlike the checks, which only pass or fail it, this tells the
// search how near it is to each limit, from either side.

// `bags` has each anchor's ballast, unrounded. The others are shares of what the site allows.
pub data Strain { bags: List<F64>, lean: F64 = 0.0, load: F64 = 0.0, sag: F64 = 0.0 }

pub fn Strain.zero(ropes: Size) -> Strain { Strain { bags: List.filled(ropes, 0.0) } }

// Keeps the greater of each figure.
pub fn Strain.include(edit self, other: Strain) {
  for i, edit bags in @bags { bags = max(bags, other.bags[i]) }
  @lean = max(@lean, other.lean)
  @load = max(@load, other.load)
  @sag = max(@sag, other.sag)
}

pub fn Strain.figures(self) -> List<F64> { @bags + [@lean, @load, @sag] }
