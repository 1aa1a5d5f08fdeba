# Notes

## Open questions
The spec gives no engineering figures. Someone who answers for the mast's safety should confirm these.

- **Which wind must a layout stand?** The site file gives two gust speeds, one with the banners up and one with them down.
- **How much margin?** An anchor's pull is multiplied by 1.5, unless the site file gives another factor. Everything has a drag coefficient of 1.3, in air of 1.225 kg/m³, and always faces the wind.
- **How near to falling may the pole be?** It has to stay up in winds a tenth faster than the printed limits, leaning at most 5° past its limit. Only falling is checked in those winds, and not loads or headroom.
- **Does headroom apply in a wind?** It's taken to, even in the storm, and to slack ropes as well as tight ones.
- **Which layout is best?** The one with the fewest sandbags, then the fewest ropes, then the least lean.
- **Should the pole's own strength be checked?** It isn't, so the example gets a plan even with a pole 5 mm thick. A check would need the pole's material.
- **Should anything but ropes be kept out of the path?** Nothing else is. A plan is made with the pole in the path, a banner 1 m above it, or a pile of bags centered 5 cm from its edge. The alternative is to refuse or warn.
- **How exactly can a tension be set and kept?** It's taken to be exact. With every rope a fifth looser, about one drawn plan in twenty passes its lean limit. The alternative is to check a range of tensions, at a cost in sandbags.
- **How long may the search take?** It has no limit, and tries every set of anchors but only some tensions. A wider search would save a few bags on about one drawn site in ten, and would wrongly refuse fewer.

## Rules that must always hold
1. No rope comes below the headroom anywhere over the procession path, however the pole leans or the rope sags.
2. No anchor lifts or slides. Its ballast is whole sandbags, rounded up, and resists both at once.
3. No layout is offered if the pole has no stable rest in a wind from any tested direction.
4. No rope carries more than its safe load, and the pole leans no more than its limit.
5. The mast holds, from any direction, at every wind speed up to the one at which the banners come down.
6. The pole doesn't fall in a wind that's up to a tenth faster than a printed limit, rounded up to whole km/h.
7. A mistake in the site file is refused, and never guessed at.

## Other rules
- A rope is refused if it could reach the headroom in any shape, so one that would only just clear as it really hangs may be refused too.
- A path's ends and corners are rounded, with a radius of half its width. With no path, a plan is still made, and says that headroom wasn't checked.
- Every whole km/h is tried from 72 directions, with 0.1% more push to cover the directions between them. The winds that were asked for, and the printed limits, are also tried every quarter of a degree. The ballast, the worst figures and the load on the hinge include that 0.1%.
- Before a site is refused, each set of anchors is tried with its tightest rope at every whole kilogram up to 150, and in steps of 1% above that. Sets of four or more are also tried with some ropes eased to a quarter. The counts in a refusal are from that search.
- Anchors have to surround the pole, with every gap under 180°.
- In each wind the pole is let go from its lean limit on both sides, across the wind. It has to settle safely both times.
- Tensions are set at the anchor, in whole kilograms. Each is within 1 kg of a set that balances with the pole upright.
- A rope's least tension is the one at which it would sag by an eighth of the collar's height, rounded up. So a long or heavy rope can't be left hand tight.
- Cut lengths are unstretched, and rounded up to 10 cm. A tight length is the straight distance from the anchor to the collar.
- A real rope isn't quite a parabola, so its pull is taken to be 2% more for the ballast and the safe load, and the lean a tenth more for its limit. The worst lean and tension include those margins. The compass table, the load on the hinge and rule 6 don't.
- The compass table gives the tension at a rope's middle. A slack rope still pulls a little, so it shows as a few kilograms.
- The banners' limit is never above the bare mast's, and neither is above 300 km/h.
- Half the wind on a rope is carried by the pole. The other half is added to both the lift and the slide at its anchor.
- Numbers have at most 3 decimal places, and places are within 1 km of the pole in each coordinate. A number that's out of range is refused with its range.
- Lines end with LF or CR LF. Any other line break inside a line is refused, even in a comment.
- Two anchors can't share a name or a place.
