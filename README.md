# guyropes

This command helps volunteers put up a temporary mast for a festival's lamps and banners. You describe the pole, the rope, the spots where anchors could go and the procession's path. It works out how the hinged pole leans in winds from all round the compass, and tells you which spots to use, how long and how tight each rope should be, how many sandbags each anchor needs, and in what wind the banners should come down. Once the mast is up, it can also check the ropes as you've rigged them.

## Before you rely on it
Have someone competent look over the plan, and check the tensions each day. The program leaves these things to you:
- It doesn't check that the pole won't bend or buckle, or that the hinge, collar and knots hold.
- It keeps the ropes clear of the procession, but it doesn't check the lamps and banners.
- It takes the wind to be a steady push, with no flapping or shock. It takes the pole to be rigid and on level ground, and the ropes to be springs that don't creep.
- The load that it gives for the hinge is for all the banners up or all of them down. With only some down, the sideways load can be higher.
- It makes sure that the pole stays up in a wind a tenth faster than each limit, but that reserve takes the anchors to stay put. A sandbag line with `safety=1` doesn't ensure that they do.
- With no `tolerance`, the tensions have to be exact. One kilogram off can lower a limit.
- A plan says what to fence off, but `--check` doesn't. If you move a rope to a spot beside the path, you won't be warned.

## Planning a mast
Build the program, and give it a file that describes your site. This plans the example, [examples/courtyard.txt](examples/courtyard.txt):

    stet build
    tmp/main examples/courtyard.txt

It prints:

    Take the banners down before gusts pass 35 km/h.
    Without them, the mast holds in gusts up to 60 km/h. Keep everyone away above that.

    Anchor   Place   Cut length  Tight length  Tension     Range  Sandbags
    kitchen  4,-6.5      12.7 m       10.70 m    19 kg  15-23 kg         8
    tulsi    6,3         12.1 m       10.06 m    19 kg  15-23 kg         8
    hall     -8,2.5      13.3 m       11.25 m    26 kg  20-32 kg         8

    Bring 24 sandbags of 25 kg and 38.1 m of rope, with 2 m of each length for knots.
    Set the tensions at the anchors, in still air, with the pole upright.
    Measure them each day with the pole upright, and keep each within its range.

    Every rope clears the procession path, even when it's slack.
    Left out, as a rope from there would be too low over the path: gate.

    Lean and rope tensions at 35 km/h, with everything up:
    Wind from  Lean  kitchen  tulsi   hall
    N          0.7°     2 kg  56 kg  48 kg
    NE         0.4°     7 kg  56 kg  25 kg
    E          0.2°    24 kg  41 kg  11 kg
    SE         0.2°    44 kg  18 kg  13 kg
    S          0.6°    57 kg   4 kg  33 kg
    SW         0.7°    51 kg   1 kg  54 kg
    W          0.3°    19 kg   3 kg  49 kg
    NW         0.4°     2 kg  28 kg  50 kg

    At worst, the pole leans 1.0° and a rope carries 64 kg.
    The hinge and its base must take 133 kg down and 8 kg sideways.
    The pole's own strength wasn't checked.

The program reads standard input if no file is named. It exits with 0 for a plan, 1 if it finds no safe layout (and says why), 2 if the site can't be read, and 3 if the output was lost. A closed pipe ends it with 141.

### Describing your site
Start from a copy of the example. Lengths are in meters, weights and pulls in kilograms, and winds are gusts in km/h. A place is `east,north` from the foot of the pole, with no space. `#` starts a comment. Settings in brackets can be left out.

| Line | How many | Meaning |
|-|-|-|
| `pole height= collar= diameter= weight= [max-lean=3]` | one | The ropes are tied at the height `collar`. The lean is in degrees. |
| `lamp height= area= weight=` | any | This is anything that stays up. The height is that of its middle, and the area is in m². |
| `banner height= area= weight=` | any | This is like a lamp, but comes down in a wind. |
| `rope stretch= at= safe-load= diameter= weight= [knots=2] [max-count=4] [tolerance=0]` | one | It stretches `stretch` percent under a pull of `at`. `safe-load` is its working load, not its breaking load. The weight is for one meter. `knots` is added to each length, and at most `max-count` ropes are used. `tolerance` is how far off a tension may be, as a whole percent from 0 to 50. |
| `wind banners= storm=` | one | These are the gusts to stand with the banners up, and with them down. |
| `sandbag weight= [safety=1.5]` | one | Each anchor's pull is multiplied by `safety`. |
| `anchor NAME PLACE friction= [max-bags=]` | three or more | This is a spot where an anchor may go. `friction` is the pull that drags a bag over that ground, divided by the bag's weight. Measure it wet. |
| `path width= headroom= PLACE PLACE …` | any | The places give the center line of a procession path. Add to its width if piles of bags need room beside it. |
| `use NAME` | at most one for each anchor, and `max-count` in all | The plan has to have a rope to this anchor. `--check` refuses a mistake in these lines, and otherwise ignores them. |
| `rigged NAME tension= bags=` | at most one for each anchor | This is a rope that's up, for `--check`. Both numbers are whole, from 0 to 100,000. Planning refuses a mistake in these lines, and otherwise ignores them. |

### Allowing for tensions that aren't exact
Nobody can set or keep an exact tension, so give the rope a `tolerance`, as the example does. Each rope then gets a range, from its tension less that percent, rounded down, to its tension plus that percent, rounded up. It may be anywhere in that range, whatever the others are. The sandbags, wind limits, worst figures and load on the hinge are for the worst mix of tensions. Cut lengths are for the low ends, and the compass table is for the printed tensions.

### Saying where a rope must go
If a rope has to come down at a certain spot, for the lamps' cable or by custom, name that anchor in a `use` line, anywhere in the file:

    { cat examples/courtyard.txt; echo "use hall"; echo "use kitchen"; } | tmp/main

The plan has a rope to every spot that's named, even if that takes more sandbags. These ropes count toward `max-count`, and the program chooses the rest. The cable is taken to weigh nothing. The plan gains this line:

    As you asked, the ropes include: hall, kitchen.

A named rope keeps every safety rule, so naming a spot whose rope would be too low over the path leaves no plan. If the named spots are all on one side, try a higher `max-count`. Any refusal ends by listing the spots that you named.

### What to fence off
Bags and banners have no width in the site file, so there's one simple rule. A plan names the pole's foot, and each chosen anchor, that's inside any path or no more than 1 m from its edge. A path's ends and corners are rounded, with a radius of half its width, and exactly 1 m counts. The line looks like this:

    Fence off what stands in the path or within 1 m of it: the pole, neem, bell.

It's only a warning, and changes neither the layout nor the exit code. With nothing to name, there's no such line.

### If your site is refused
A refusal says why. Usually it counts the layouts that broke each rule, which shows you what to change. Those counts may include falls that a slow second look would clear, since most of the search skips that look. The search doesn't try every tension, so on rare occasions it refuses a site where a layout only just works, or misses a cheaper one.

## Checking a rigged mast
Add a `rigged` line to the site for each rope that's up, with the tension that you measure at its anchor in still air. Take each day's readings with the pole upright. A pole that's been let go evens its ropes out by leaning, so its readings can look right while it leans.

In [examples/rigged.txt](examples/rigged.txt), the example's ropes are too tight, and one anchor has lost a bag:

    rigged kitchen tension=30 bags=8
    rigged tulsi tension=31 bags=8
    rigged hall tension=42 bags=7

This checks the example with those lines added:

    cat examples/courtyard.txt examples/rigged.txt | tmp/main --check

It prints:

    Take the banners down before gusts pass 27 km/h.
    Without them, the mast holds in gusts up to 45 km/h. Keep everyone away above that.
    It doesn't stand the winds asked for:
      kitchen needs more sandbags: 9 in all.
      tulsi needs more sandbags: 9 in all.
      hall needs more sandbags: 9 in all.
    The hinge and its base must take 132 kg down and 5 kg sideways.
    The pole's own strength wasn't checked.

The check judges just the rigged ropes, by a plan's rules and margins. Each reading is taken as exact, and as made with the pole held upright. `tolerance`, `max-bags` and `max-count` don't apply. A mast that breaks a rule in a calm gets no limits, but "The mast isn't safe even in still air. Keep everyone away." The program exits with 0 if the mast stands the site's winds, 1 if it doesn't, and 2 if there's no `rigged` line.

Only the first of these kinds of reason that applies is given, so check again after mending it:
1. Some ropes are under their least tension.
2. The pole can fall.
3. The pole leans too far, or some ropes can hang too low, are overloaded or need more sandbags.

Whether the mast passes or fails, the check says that the pole's own strength wasn't checked, and that headroom wasn't if the site has no path. If there are limits, it gives the load on the hinge over every wind up to them, worked out as a plan's is. Tight ropes can take that load far past the plan's.

## What is proved, and what is only tested
These are **proved,** in exact arithmetic:
- For a given pull, the number of sandbags resists lifting and sliding together, with the safety factor, and one bag fewer wouldn't.
- A rope of a given length, to a given position of the collar, passes the headroom test only if it's too short to reach below the headroom anywhere over the path, whatever shape it hangs in.
- A place counts as in the procession's way exactly when it's in a path or within 1 m of one. It's only tested that a plan asks this of the pole and each chosen anchor.
- A range's ends are its tension less and plus the tolerance, rounded outward.
- If the first tuning or stepping finds a layout (see [How the search works](#how-the-search-works)), the search chooses one. It has no more sandbags than the first tuning's, or, with no `tolerance`, than stepping's, and the second tuning never adds a sandbag. It's only tested that sites do as well as in earlier versions.

These are **checked on every run,** and proved never to be skipped for a plan that's printed:
- The plan is for the site that was read. It has from 3 to `max-count` ropes, each to a different spot and with its whole range at or above its least tension, and no spot has more than its `max-bags`.
- It has a rope to each spot that a `use` line names.
- Its wind limits are at least the winds that were asked for.
- At every whole km/h up to each limit, the pole has a stable rest within its lean limit. No rope is over its safe load or can reach below the headroom, and no anchor lifts or slides.
- At every whole km/h up to a tenth over each limit, the pole still has a stable rest, at most 5° past its lean limit. Nothing else is checked in those winds.
- With a `tolerance`, all those winds are checked at the printed tensions and at every corner of the ranges, with the plan's sandbags. A corner has each rope at one end of its range.

The same winds are proved never to be skipped for a limit that `--check` gives, with just the ropes and bags of the `rigged` lines, each at or above its least tension. It passes a mast exactly when both limits reach the site's winds.

All these checks are on the mast as the program's formulas work it out, in floating point. Its pulls are then rounded up to grams, and its ropes' lengths to microns.

These are **only tested,** and not proved:
- The formulas are right, and accurate enough. That goes for the wind's loads, the weights on the pole, the test of stability, the collar's position, and each rope's stretch, sag, pull and least tension.
- Real ropes behave like the formulas' parabolas. To allow for the difference, the checks up to each limit add 2% to a pull and a tenth to the lean, and that isn't always enough. With steep, heavy ropes, a finer model has needed 2.5% more ballast, and has leaned 2.4% past the lean limit. The winds over a limit have no such margin, and that model has fallen half a km/h sooner.
- The rest that's found is the one that the pole would reach. It's looked for in long steps, and again in short ones before a limit is lowered for a fall or a lean. On drawn masts with two ropes nearly in line, that passes and fails the same ones as a plain model that lets the pole down in tiny moves.
- Each wind is tried from 72 directions, and each limit from 1,440. The proofs take the directions from the code as they are.
- The mast holds in winds between the directions and speeds that are checked. The checked winds push 0.1% harder, which covers a load that changes smoothly with the direction, and the 1,440 directions are for one that peaks as a rope goes slack. Neither is a proof, and a sharp peak could still be missed by a hair.
- The mast holds for mixes between the corners, so every reading within a plan's ranges passes `--check` with limits no lower. The search for harder mixes could miss one. Of 414 drawn layouts, two had a load that peaked inside the ranges, by at most 0.2%. Of some 7,000 sets of readings drawn for 173 plans with heavy poles, all passed.
- The limits from `--check` are the highest, and its reasons and numbers of sandbags are right.
- Sites get plans at all, and rigged masts pass. A program that refused every site would meet the claims.
- The search finds good layouts, and tries every set of anchors that has the named spots.
- The site is read correctly, including its paths and its `use` and `rigged` lines.
- The exit codes and all the printed text are right, including the ropes' lengths, the compass table, the worst figures and the load on the hinge.

## How the search works
Every set of anchors that has the named spots is tried. There's no cutoff by the clock, so the same site always gets the same plan. There are three searches:
1. The first tuning tries each set at a few tensions, and then adjusts those of the most promising sets. It always runs.
2. Stepping tightens each set's ropes together, step by step. It runs if there's no `tolerance`, or if nothing has been found yet.
3. The second tuning works in whole kilograms, and starts with some ropes slack. It runs before any site is refused, and for a site with two or more `use` lines, a `max-count` of five or more and no `tolerance`. Its layout is taken only if there's no other, or if it saves a sandbag.

With a `tolerance`, there are too many mixes of tensions to try them all. Every run gives all its checks to the printed tensions, and to every corner. It also looks for harder mixes inside the ranges, which are rare. For the lean, each load on the hinge, and each rope's load, ballast and headroom, it starts at the hardest corner in the winds of the printed limits. It then moves one rope at a time by 1, 2, 4… kg for as long as that makes the figure worse.

### How long it takes
These times are for four cores, and one core takes nearly four times as long.

| Site | With no `tolerance` | With one |
|-|-|-|
| The example | about 1 s | about 3 s, or up to 6 s with `use` lines |
| 30 spots and 4 ropes, for a plan | up to 6 s | up to 17 s |
| 30 spots and 4 ropes, for a refusal | up to 15 s | up to 35 s |

A plan that only the second tuning finds may take as long as a refusal. The time also grows quickly with `max-count`. 30 spots take up to 7 seconds with two `use` lines and 5 ropes, and half a minute or more with 6 ropes. With a `tolerance`, each further rope doubles the work for a set of anchors. Naming very many spots is slow too: 30 take 45 seconds with no `tolerance`, and 8 take a minute with one.

### How often it misses
To measure that, drawn sites were planned, and then planned again with a limit cut to exactly what the plan needs. One cut is to the chosen spots' `max-bags`, and the other is to `safe-load`. A miss is a refusal, or a total that changes by more than both one bag and a tenth.

| Sites | Plans | Misses with `max-bags` cut | Misses with `safe-load` cut |
|-|-|-|-|
| With no `tolerance` or `use` lines | 626 | 0 | 0 |
| With a `tolerance` | 338 | 0 | 1 |
| With one to three `use` lines | 169 | 1 | 0 |
| With both | 30 | 0 | 0 |
| With six named ropes | 236 | 0 | 0 |
| With 15 to 30 spots, two `use` lines and `max-count=5` | 190 | 1 | 0 |

The first four rows were measured without the second tuning, and the last two on sites with no path or `tolerance`. Other draws have had a rare miss too, such as one refusal among some 400 plans.

## Working on the program
[NOTES.md](NOTES.md) has the rules that the program has to keep. A change has to pass `stet prove --thorough`, and then `stet test --thorough --scripts`.

Among those scripts, test/audit.py plans drawn sites, and checks each plan's printed figures against a separate model. It checks that the wind limits are safe, but not that they're the highest. It also tries each plan at bearings and speeds that the program doesn't check, and with ropes that hang as exact catenaries. test/rigged.py does the same for sites with a `tolerance`. It then rigs each plan both within its ranges and far outside them, and compares what `--check` prints with the plan and the model. These try more sites, and take about ten minutes each:

    SITES=300 PROGRAM=tmp/main test/audit.py
    SITES=70 PROGRAM=tmp/main test/rigged.py

The scripts in slow/ have to be run by hand. `PROGRAM=tmp/main slow/speed.py` times the program, and the other two audit and cut sites with `use` lines. Measuring the misses again takes about two hours:

    SITES=1000 RANGED_SITES=600 PROGRAM=tmp/main test/cuts.py
    SITES=400 RANGED_SITES=100 PROGRAM=tmp/main slow/use_lines.py
    SIX_SITES=260 MANY_SITES=200 PROGRAM=tmp/main slow/many_ropes.py
