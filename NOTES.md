# Notes

## Open questions
None.

## Rules that must always hold
1. No rope comes below the headroom anywhere over the procession path, however the pole leans or the rope sags. That goes for slack ropes as well as tight ones, even in the storm.
2. No anchor lifts or slides. Its ballast is whole sandbags, rounded up, and resists both at once.
3. No layout is offered if the pole has no stable rest in a wind from any tested direction.
4. No rope carries more than its safe load, and the pole leans no more than its limit.
5. The mast holds, from any direction, at every wind speed up to the one at which the banners come down.
6. The pole has a reserve. In a wind that's up to a tenth faster than a printed limit, rounded up to whole km/h, it doesn't fall, or lean more than 5° past its limit. Loads and headroom aren't checked there.
7. A mistake in the site file is refused, and never guessed at.
8. A plan names the pole and each chosen anchor that's in a path or within 1 m of one, and warns of no others.
9. A change to the search never costs a site its plan, or adds a sandbag to it.
10. Every safety rule holds at a plan's limits for any mix of tensions within its ranges. With the plan's sandbags, any such readings pass `--check`, with limits no lower than the plan's.
11. `--check` never gives a wind limit at or below which the rigged mast breaks a rule.
12. Every plan has a rope to each spot that a `use` line names, and that never overrides a safety rule. If a named spot's rope would be too low over the path, the refusal names that spot, and gives no other reason.

## Other rules
The owner has settled these:
- Everything has a drag coefficient of 1.3, in air of 1.225 kg/m³, and always faces the wind.
- A real rope isn't quite a parabola, so its pull is taken to be 2% more for the ballast and the safe load, and the lean a tenth more for its limit.
- The best layout has the fewest sandbags, then the fewest ropes, then the least lean, among those that have every named spot.
- A tension gives a rope its length as if the pole were held upright, so a mix of tensions needn't balance.
- The last line of every plan and every `--check` says that the pole's own strength wasn't checked.
- The search may miss at most one drawn site in a hundred, as README.md counts misses. That goes for each kind of site in its table on its own.
- The example takes under 2 seconds. 30 spots with 4 ropes take under 10 seconds for a plan, and under 30 for a refusal. With a `tolerance`, each may take three times as long. A plan that only the second tuning finds is allowed a refusal's time.

And these are the program's own:
- A rope is refused if it could reach the headroom in any shape, so one that would only just clear as it really hangs may be refused too.
- With no path, a plan is still made, and says that headroom wasn't checked.
- Anchors have to surround the pole, with every gap under 180°, which fewer than three never do.
- The winds that were asked for are tried every quarter of a degree, as the printed limits are. So is the strongest wind of the reserve, in a plan with a `tolerance`. Each other whole km/h is tried from just 72 directions.
- In each wind the pole is let go from its lean limit on both sides, across the wind, and has to settle safely both times. One that's very slow to settle counts as having no stable rest. For a plan's limits and for `--check`, it only counts as falling or leaning too far if it does so when it's let down slowly.
- Half the wind on a rope is carried by the pole. The other half is added to both the lift and the slide at its anchor.
- Tensions are set at the anchor, in whole kilograms. Each printed one is within 1 kg of a set that balances with the pole upright.
- A rope's least tension is the one at which it would sag by an eighth of the collar's height, rounded up, so a long or heavy rope can't be left hand tight. A range is never cut short there: the printed tension has to be high enough for all of it. A named rope may be set as loose as that allows.
- A site with a `tolerance` that names more than 56 spots has too many mixes even to count, and gets no plan.
- Before a site is refused, stepping tries each set of anchors with its tightest rope at every whole kilogram up to 150, and in steps of 1% above that. Sets of four or more are also tried with some ropes eased to a quarter. The counts in a refusal are from those steps, and a layout that breaks several rules counts under one of them.
- The banners' limit is never above the bare mast's, and neither is above 300 km/h. A rigged mast that's safe in a calm, but not at 1 km/h, gets a limit of 0 km/h.
- Cut lengths are unstretched, and rounded up to 10 cm. A tight length is the straight distance from the anchor to the collar.
- The worst lean and tension include the margins of a tenth and 2%, but the compass table, the load on the hinge and the reserve don't. The ballast, the worst figures and the load on the hinge include the 0.1% more push that covers the winds between the 72 directions.
- The compass table gives the tension at a rope's middle. A slack rope still pulls a little, so it shows as a few kilograms.
- Numbers have at most 3 decimal places, and places are within 1 km of the pole in each coordinate. A number that's out of range is refused with its range.
- Lines end with LF or CR LF. Any other line break inside a line is refused, even in a comment.
- Two anchors can't share a name or a place.
