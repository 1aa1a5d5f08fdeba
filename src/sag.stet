// A rope's weight and the wind bow it into a parabola, so it needs more length than its span. Under
// a tension T, with a force `across` spread along it, its stretched length is
//
//   unstretched × (1 + T / stiffness) = span × (1 + (across / T)² / 24)
//
// This module solves that each way. Forces are in kilograms, and lengths in meters.

pub fn unstretched(span: F64, across: F64, stiffness: F64, tension: F64) -> F64 {
  span * (1.0 + (across / tension).powi(2) / 24.0) / (1.0 + tension / stiffness)
}

// The tension that its bow alone would give a rope that only just reached, if it were straight.
pub fn bow(span: F64, across: F64, stiffness: F64, unstretched_length: F64) -> F64 {
  (stiffness * across * across * span / (24.0 * unstretched_length)).cbrt()
}

// Solves T² × (T - straight) = bowed³, where `bowed` comes from `bow`. `straight` is the tension of
// a straight spring across the span, which is negative if the rope is longer than that.
pub fn tension(straight: F64, bowed: F64) -> F64 {
  if bowed == 0.0 { return max(straight, 0.0) }

  // The first guess is within 7%, and each of Newton's steps doubles the digits that are right.
  cube = bowed * bowed * bowed
  var found = if straight > 0.0 {
    straight + cube / (straight * straight + bowed * bowed)
  } else {
    (cube / (bowed - straight)).sqrt()
  }

  for _ in 0..4 {
    found -= (found * found * (found - straight) - cube) / (found * (3.0 * found - 2.0 * straight))
  }

  found
}

// How much the tension rises for each kilogram that `straight` does.
pub fn tension_rate(straight: F64, found: F64) -> F64 { found / (3.0 * found - 2.0 * straight) }
