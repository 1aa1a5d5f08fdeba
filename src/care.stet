// How hard the solver looks for a rest, before the pole counts as fallen or as leaning too far.
import ./site { Rope }

// A pole that's about to flip to its other rest moves very slowly, and counts as fallen if it
// hasn't settled in `max_steps`. `looks_again` lets it down slowly if a quick look is in doubt.
// Wind limits and verdicts are always worked out carefully, and only the searches ask for less.
pub table Care | max_steps: Int | looks_again: Bool {
  careful      | 5000           | true
  brisk        | 5000           | false
  hasty        | 200            | false
}

// For sifting many layouts, where it's worth passing over a few sound ones to save time.
//
// 200 steps can fail one mix and pass those on both sides of it, which won't do for ranges. Exact
// tensions have only one mix, and keep the 200: with more steps, other layouts would get through,
// which could change the plan or the refusal's counts that a site gets.
pub fn Care.for_sifting(rope: Rope) -> Care {
  if rope.has_ranges() { :brisk } else { :hasty }
}
