// How many sandbags hold an anchor down. The arithmetic is exact, so no rounding can lose a bag.
import ./site { Friction, Sandbag }

// A rigged rope can be far past its safe load. But a million tonnes would double the length of the
// stiffest rope that a site can have, and a pole falls before it stretches one by half.
pub const max_grams = 1_000_000_000_000
pub type Grams = Int where 0 <= it <= max_grams

// What a rope does to its anchor, upward and along the ground.
pub data Pull { lift: Grams, slide: Grams }

// The weight that still presses on the ground, in milligrams, with the safety factor on the lift.
spec fn pressing(bags: Int, sandbag: Sandbag, pull: Pull) -> Int {
  1000 * bags * sandbag.weight.units - sandbag.safety.units * pull.lift
}

// The anchor stays down, and the friction of the weight that's left holds it in place.
pub spec fn resists(bags: Int, sandbag: Sandbag, friction: Friction, pull: Pull) -> Bool {
  pressing(bags, sandbag, pull) >= 0
    and friction.units * pressing(bags, sandbag, pull) >= 1000 * sandbag.safety.units * pull.slide
}

pub fn bags_for(sandbag: Sandbag, friction: Friction, pull: Pull) -> Size {
  claim never panics

  // That many bags or more resist both lifting and sliding, and no fewer do.
  claim every bags: Int { resists(bags, sandbag, friction, pull) == (bags >= result) }

  // Whatever the safety factor is, the bags weigh at least as much as the rope lifts, and a rope
  // that pulls at all is never left without a bag.
  claim result * sandbag.weight.units >= pull.lift
  claim if pull.lift > 0 or pull.slide > 0 { result >= 1 }

  needed = i128(sandbag.safety.units) * (friction.units * pull.lift + 1000 * pull.slide)
  per_bag = 1000 * friction.units * sandbag.weight.units
  Size((needed + per_bag - 1) / per_bag)
}

// This only guides the search, which needs to know how near an anchor is to saving a bag.
pub fn unrounded_bags(sandbag: Sandbag, friction: Friction, pull: Pull) -> F64 {
  kilograms = (F64(pull.lift) + F64(pull.slide) / F64(friction)) / 1000.0
  F64(sandbag.safety) * kilograms / F64(sandbag.weight)
}

const sample = Sandbag { weight: 25, safety: 1.5 }

test "lift takes weight off the ground, so its bags are added to those for sliding" {
  expect bags_for(sample, 0.5, Pull { lift: 100_000, slide: 0 }) == 6
  expect bags_for(sample, 0.5, Pull { lift: 0, slide: 50_000 }) == 6
  expect bags_for(sample, 0.5, Pull { lift: 100_000, slide: 50_000 }) == 12
}

test "one more gram takes a whole bag" {
  expect bags_for(sample, 0.5, Pull { lift: 100_001, slide: 50_000 }) == 13
}

test "the greatest pull on the worst ground is still counted exactly" {
  pull = Pull { lift: max_grams, slide: max_grams }
  expect bags_for(Sandbag { weight: 1, safety: 10 }, 0.05, pull) == 210_000_000_000
}
