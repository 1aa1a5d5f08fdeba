// What the volunteers measured. Lengths are in meters, weights and pulls in kilograms, and wind
// speeds in km/h. Places are measured from the foot of the pole, on level ground.
import vectors { Vec2, vec2 }

pub type Number = Decimal(3)
pub type Coordinate = Number where -1000 <= it <= 1000
pub type Length = Number where 0.001 <= it <= 100
pub type BagWeight = Number where 1 <= it <= 2000
pub type Friction = Number where 0.05 <= it <= 2
pub type SafetyFactor = Number where 1 <= it <= 10
pub type Tolerance = Int where 0 <= it <= 50  // percent

pub const max_speed = 300
pub type Speed = Int where 0 <= it <= max_speed

pub data Place { east: Coordinate, north: Coordinate }

pub fn Place.vector(self) -> Vec2<F64> { vec2(F64(@east), F64(@north)) }

// Counterclockwise from the east, as seen from the pole.
pub fn Place.angle(self) -> F64 { F64(@north).atan2(F64(@east)) }

pub data Pole {
  height: Length,
  collar: Length,  // the height at which the ropes are tied
  diameter: Length,
  weight: Number,
  max_lean: Number,  // degrees
}

// A lamp or a banner. The height is that of its middle, and the area is in square meters.
pub data Fitting { height: Length, area: Number, weight: Number }

// The rope that every guy is cut from.
pub data Rope {
  stretch: Number,  // percent, under a pull of `stretch_at`
  stretch_at: Number,
  safe_load: Number,
  diameter: Length,
  weight: Number,  // of one meter
  knots: Number,   // the length that each guy needs for tying
  max_count: Int,
  tolerance: Tolerance,
}

// Without ranges, the tensions are exact.
pub fn Rope.has_ranges(self) -> Bool { @tolerance > 0 }

// The ends of a tension's range, in whole kilograms.
pub fn Rope.low_end(self, tension: Int) -> Int {
  claim 100 * result <= tension * (100 - @tolerance) < 100 * (result + 1)

  tension - (tension * @tolerance).ceil_div(100)
}

pub fn Rope.high_end(self, tension: Int) -> Int {
  claim 100 * (result - 1) < tension * (100 + @tolerance) <= 100 * result

  tension + (tension * @tolerance).ceil_div(100)
}

// The least tension whose whole range is at or above `floor`.
pub fn Rope.least_above(self, floor: Int) -> Int {
  claim (result - 1) * (100 - @tolerance) < 100 * floor <= result * (100 - @tolerance)

  (100 * floor).ceil_div(100 - @tolerance)
}

// The gusts that a layout has to stand, with the banners up and with them down.
pub data Wind { banners: Speed, storm: Speed }

pub fn Wind.asked(self, has_banners: Bool) -> Speed {
  if has_banners { @banners } else { @storm }
}

pub data Sandbag { weight: BagWeight, safety: SafetyFactor }

// A spot where an anchor may go.
pub data Spot { name: Text, place: Place, friction: Friction, max_bags: Int? }

// One straight stretch of a procession path. Its ends are rounded, so that corners are covered.
pub data Leg { from: Place, to: Place, width: Length, headroom: Length }

// A rope that's up, with the tension that was read at its anchor and the bags that are on it.
pub data Rigged { spot: Size, tension: Int, bags: Size }

pub data Site {
  pole: Pole,
  lamps: List<Fitting>,
  banners: List<Fitting>,
  rope: Rope,
  wind: Wind,
  sandbag: Sandbag,
  spots: List<Spot>,
  legs: List<Leg>,
  rigged: List<Rigged>,
  required: List<Size>,  // the spots that a plan has to use, in the order of their lines
}

pub fn Site.all_spots(self) -> List<Size> { List.filled_by(@spots.size, spot => Size(spot)) }

// In whole kilograms. With any less, a rope could sag by more than an eighth of the collar's
// height. Much less would leave it on the ground, where a pull no longer says how long it is.
pub fn Site.least_tension(self, place: Place) -> Int {
  (east, north, up) = (place.east.units, place.north.units, @pole.collar.units)
  (@rope.weight.units * (east * east + north * north + up * up)).ceil_div(1_000_000 * up)
}
