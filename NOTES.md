# Notes

## Open questions
None.

## Rules that must always hold
1. No rope comes below the headroom anywhere over the procession path, however the pole leans or the rope sags.
2. No anchor lifts or slides. Its ballast is whole sandbags, rounded up, and resists both at once.
3. No layout is offered if the pole has no stable rest in a wind from any tested direction.
4. No rope carries more than its safe load, and the pole leans no more than its limit.
5. The mast holds, from any direction, at every wind speed up to the one at which the banners come down.
6. The pole doesn't fall in a wind that's up to a tenth faster than a printed limit, rounded up to whole km/h.
7. A mistake in the site file is refused, and never guessed at.
8. A plan names the pole and each chosen anchor that's in a path or within 1 m of one, and warns of no others.
9. A change to the search never costs a site its plan, or adds a sandbag to it.
10. Every safety rule holds at a plan's limits for any mix of tensions within its ranges.
11. A mast with a plan's sandbags, and readings within its ranges, passes `--check` with limits no lower than the plan's.
12. `--check` never gives a wind limit at or below which the rigged mast breaks a rule.
13. Every plan that's printed has a rope to each spot that a `use` line names.
14. A site that's refused because a named spot's rope would be too low is told which spot.

## Other rules
The owner has settled these:
- A layout has to stand two gust speeds from the site file, one with the banners up and one with them down.
- An anchor's pull is multiplied by 1.5, unless the site file gives another factor. Everything has a drag coefficient of 1.3, in air of 1.225 kg/m³, and always faces the wind.
- In the winds of rule 6, the pole leans at most 5° past its limit. Only falling is checked there, and not loads or headroom.
- A real rope isn't quite a parabola, so its pull is taken to be 2% more for the ballast and the safe load, and the lean a tenth more for its limit.
- Headroom applies in a wind, even in the storm, and to slack ropes as well as tight ones.
- The best layout has the fewest sandbags, then the fewest ropes, then the least lean. With `use` lines, it's the best of those that have every named spot, and those ropes count toward `max-count`.
- The pole's own strength isn't checked, and the last line of every plan and every `--check` says so.
- Pass or fail, `--check` says that headroom wasn't checked if there's no path. If it gives wind limits, it gives the load on the hinge up to them, worked out as a plan's is.
- What stands in or near a path only gets a warning, which changes neither the layout nor the exit code.
- With no `tolerance`, tensions are exact. With one, each rope may be anywhere in its range, whatever the others are. A tension gives a rope its length as if the pole were held upright, so a mix needn't balance.
- The sandbags, wind limits, worst figures and load on the hinge cover every mix. Cut lengths are for the low ends, and the compass table is for the printed tensions.
- `--check` judges just the rigged ropes, by a plan's rules and margins. Readings are exact and taken with the pole upright, and `tolerance`, `max-bags` and `max-count` don't apply. It refuses a mistake in the `use` lines, even that there are more than `max-count`, and otherwise ignores them.
- The search has no cutoff by the clock, so the same site always gets the same plan.
- The search needn't be perfect, with or without a `tolerance` or `use` lines. If the chosen spots' `max-bags` are cut to what a plan uses, or `safe-load` to its worst load, at most one drawn site in a hundred is refused, or has its total change by more than both one bag and a tenth. That also goes for sites with six named ropes, and for those with 15 to 30 spots, two `use` lines and `max-count=5`, each on their own.
- The example takes under 2 seconds. 30 spots with 4 ropes take under 10 seconds for a plan, and under 30 for a refusal. With a `tolerance`, each may take three times as long.

And these are the program's own:
- A rope is refused if it could reach the headroom in any shape, so one that would only just clear as it really hangs may be refused too.
- A path's ends and corners are rounded, with a radius of half its width. With no path, a plan is still made, and says that headroom wasn't checked.
- Every whole km/h is tried from 72 directions, with 0.1% more push to cover the directions between them. The winds that were asked for, and the printed limits, are also tried every quarter of a degree. The ballast, the worst figures and the load on the hinge include that 0.1%.
- With a `tolerance`, a plan's strongest wind of rule 6 is tried every quarter of a degree too.
- A pole that's very slow to settle counts as having no stable rest.
- Before a site is refused, its most promising sets of anchors are tuned, and each set of anchors is tried with its tightest rope at every whole kilogram up to 150, and in steps of 1% above that. Sets of four or more are also tried with some ropes eased to a quarter. The counts in a refusal are from those steps, and a layout that breaks several rules counts under one of them.
- The tensions are tuned a second time, in whole kilograms, before any refusal, and for a site with two or more `use` lines, a `max-count` of five or more and no `tolerance`. That layout is only taken if there's no other, or if it saves a sandbag.
- A `use` line never overrides a safety rule. If a rope from its spot would be too low over the path, the site gets no plan, with exit 1, and no other reason is given. A named rope may be set as loose as its least tension allows.
- With a `tolerance`, each rope doubles the mixes to check. A site that names more than 56 spots has too many even to count, and gets no plan.
- Anchors have to surround the pole, with every gap under 180°.
- In each wind the pole is let go from its lean limit on both sides, across the wind. It has to settle safely both times. For a plan's limits and for `--check`, it only counts as falling or leaning too far if it does so when it's let down slowly. Most of the search skips that second look, and so do the counts in a refusal.
- Tensions are set at the anchor, in whole kilograms. Each printed one is within 1 kg of a set that balances with the pole upright.
- A rope's least tension is the one at which it would sag by an eighth of the collar's height, rounded up. So a long or heavy rope can't be left hand tight.
- A range is never cut short at the least tension. The printed tension has to be high enough for its whole range.
- Cut lengths are unstretched, and rounded up to 10 cm. A tight length is the straight distance from the anchor to the collar.
- The worst lean and tension include the margins of a tenth and 2%. The compass table, the load on the hinge and rule 6 don't.
- The compass table gives the tension at a rope's middle. A slack rope still pulls a little, so it shows as a few kilograms.
- The banners' limit is never above the bare mast's, and neither is above 300 km/h.
- Half the wind on a rope is carried by the pole. The other half is added to both the lift and the slide at its anchor.
- Numbers have at most 3 decimal places, and places are within 1 km of the pole in each coordinate. A number that's out of range is refused with its range.
- Lines end with LF or CR LF. Any other line break inside a line is refused, even in a comment.
- A rigged mast that's safe in a calm, but not at 1 km/h, gets a limit of 0 km/h. Fewer than three ropes never surround the pole.
- Two anchors can't share a name or a place.
