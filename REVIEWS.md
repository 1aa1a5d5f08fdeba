# Reviews
The two bugs below have been fixed, and `--check` now gives the warnings that it lacked. The owner has accepted the other gaps.

## 2027-01-08, at ab77d98
A second review, of what the one below didn't try. The code is the same, so that one's bug and gaps still stand. There's one new bug, a wrong refusal. There was no panic.

### Bug: with six named ropes and just enough room, safe sites are refused too often
    pole height=7 collar=5.1 diameter=0.1 weight=125 max-lean=1
    rope stretch=1.5 at=200 safe-load=800 diameter=0.012 weight=0.1 max-count=6
    wind banners=32 storm=58
    sandbag weight=25
    banner height=6.1 area=2.3 weight=1
    banner height=4.7 area=3.0 weight=1
    anchor a0 7.6,3.4 friction=0.4 max-bags=2
    anchor a1 3.1,9.4 friction=0.7 max-bags=6
    anchor a2 -5.6,6.0 friction=0.6 max-bags=2
    anchor a3 -7.8,-2.8 friction=0.6 max-bags=7
    anchor a4 -3.4,-10.5 friction=0.3 max-bags=3
    anchor a5 7.4,-7.6 friction=0.8 max-bags=5
    use a0
    use a1
    use a2
    use a3
    use a4
    use a5

**The right answer** is a plan. With the six `max-bags` deleted, the program finds one of 25 bags that keeps to them all: a0 (2 kg, 2 bags), a1 (16, 6), a2 (2, 2), a3 (13, 7), a4 (3, 3) and a5 (11, 5). `--check` passes it.

**The program** prints "No safe layout was found", and exits with 1. It does so without the `use` lines too.

**Why it's a bug:** NOTES.md allows one miss in a hundred drawn sites, for any number of ropes. I drew `crowded` masts from test/sites.py, with six spots spread round the pole at 4 to 13 m, all named, `max-count=6`, no path and no tolerance. Cutting `max-bags` to the plan's got 18 of 1,134 refused, or 1.6%. `--check` passed the first layout of all 18. I picked this kind after seeing two misses, and counted only fresh draws. It's only a little over: a true rate of 1% would give as many about one time in 25. With five spots, all named, 0 of 274 missed, and with eight, 1 of 98.

### Gaps, for the owner to decide
1. **The sideways load on the hinge is for all the banners or none.** A banner above the collar cancels one below it, so taking them down one at a time can load the hinge more. The plan for this site says "4 kg sideways", up to 45 km/h. In that wind, test/model.py gives 15 kg with just the upper banner, and 13 with just the lower.

       pole height=9 collar=5.5 diameter=0.1 weight=40
       rope stretch=1.5 at=200 safe-load=350 diameter=0.012 weight=0.1
       wind banners=45 storm=60
       sandbag weight=25
       lamp height=8.8 area=0.25 weight=10
       banner height=7.5 area=3 weight=1
       banner height=3.5 area=3 weight=1
       anchor a 0,7 friction=0.5
       anchor b 6,-3.5 friction=0.5
       anchor c -6,-3.5 friction=0.5

2. **Rule 6's reserve takes the anchors to stay put, and with `safety=1` they don't.** The example with `safety=1` gets a limit of 35 km/h, so it should stay up at 39. In test/catenary.py each anchor can drag by 37, and at 39 kitchen needs 151 kg and has 125. NOTES.md says that loads aren't checked there, but the plan doesn't.
3. **The limits are for "gusts", but the wind is taken to be steady.** I gave the example's pole its inertia in test/model.py, with no damping but the air's, and raised the wind from half of 35 km/h to all of it. Over one second, kitchen needs 144 kg before the safety factor, and over half a second, 161. It has 200, so its factor of 1.5 becomes 1.39 or 1.24. It holds, but a low `safety` wouldn't. README.md names this gap, and the plan doesn't.
4. **Nothing that's printed says that banners weren't checked against the procession.** In the example, lower the second banner to `height=1.8`, and make the path `path width=1 headroom=2.5 -9,1.6 9,1.6`. That hangs 1.5 m² at head height on a pole 1.1 m from the path, and the plan gives no warning. README.md names this gap too.
5. **`--check` never says what to fence off.** Add `path width=1 headroom=2.5 7,3.5 12,6` to the example, with `use tulsi`, and the plan says to fence off tulsi. Rig the example's usual plan there, and `--check` passes it with no such line. So volunteers who move a rope to a spot beside the path aren't told.

### What else was tried
- 197 walled courtyards on a one-meter grid, half of them symmetric, for ties and for spots exactly opposite each other. Their 154 plans kept their totals with a stronger rope, with the chosen spots named, and with `max-bags` cut. With `max-lean=15`, one went from 65 bags to 72. Forty of the sites printed the same as they did before `use` lines were added.
- Both of NOTES.md's cuts, with no miss, on 116 plans for narrow courtyards with a tolerance, 94 with a path that circles the pole, and 46 with 15 to 30 spots, `use` lines and a tolerance. Each that had ranges passed `--check` at ten mixes within them, with limits no lower.
- 1,500 rigged masts. All 286 that lacked only sandbags passed with the numbers that `--check` asked for, and failed with one bag fewer. All 921 with limits passed when those were the site's winds, and failed with a storm 1 km/h faster.
- 600 sites with numbers out to both ends of every range, planned and checked. Each exited with 0 or 1, within 30 s.
- Repeated, misspelled and misplaced options, two files, and a folder.
- Times, which were within NOTES.md's, for a ring of 30 equal spots with one-tonne blocks, wire, very stretchy rope or a path of 36 legs. With a tolerance, a plan took at most 13 s and a refusal 32 s.

## 2027-01-08, at a768e2f
One bug, which costs sandbags and not safety. There was no panic, and no fall at or below a printed limit.

### Bug: with two `use` lines and many spots, the search misses more often than it may
    pole height=10 collar=7.5 diameter=0.1 weight=111 max-lean=3
    rope stretch=0.3 at=200 safe-load=800 diameter=0.012 weight=0.1 knots=2 max-count=5 tolerance=0
    wind banners=20 storm=24
    sandbag weight=15 safety=1.5
    lamp height=9.75 area=0.2 weight=22
    banner height=5.1 area=2.6 weight=1
    banner height=8.4 area=3.0 weight=1
    banner height=6.6 area=2.9 weight=1
    anchor a7 0.1,5.1 friction=0.4 max-bags=2
    anchor a8 -1.6,10.6 friction=0.8 max-bags=5
    anchor a11 -6.3,6.6 friction=0.8
    anchor a12 -6.6,4.4 friction=0.7 max-bags=1
    anchor a13 -5.1,1.6 friction=0.7
    anchor a14 -7.3,0.5 friction=0.6
    anchor a15 -8.7,-0.8 friction=0.6
    anchor a16 -3.6,-1.3 friction=0.5
    anchor a17 -9.0,-5.0 friction=0.5
    anchor a18 -8.9,-7.3 friction=0.8 max-bags=6
    anchor a20 -4.1,-8.8 friction=0.5
    anchor a21 -1.1,-5.3 friction=0.8
    anchor a22 -0.4,-6.5 friction=0.8
    anchor a23 1.2,-9.1 friction=0.4
    anchor a24 3.1,-9.5 friction=0.3
    anchor a25 6.8,-9.4 friction=0.6
    anchor a26 3.3,-3.1 friction=0.5
    anchor a27 6.5,-4.1 friction=0.5
    anchor a28 6.9,-3.0 friction=0.7 max-bags=8
    anchor a29 5.5,-1.1 friction=0.5
    use a12
    use a7

**The right answer** has at most 22 bags, or 24 with the tenth that the search is allowed. With the five `max-bags` deleted, the program finds a layout of 22 that keeps to all five: a18 (6 kg, 6 bags), a28 (8, 8), a7 (2, 2), a8 (6, 5) and a12 (2, 1). `--check` passes it, and adding `use a8` to the site above also gives 22.

**The program** prints a plan with 35 bags, on a17, a29, a7, a8 and a12, and exits with 0.

**Why it's a bug:** NOTES.md allows one such miss in a hundred drawn sites, with or without `use` lines. I drew `crowded` sites from test/sites.py, with 15 to 30 spots, no path, no tolerance, two `use` lines and `max-count=5`. Cutting `max-bags` to the plan's made 7 of 283 miss: 10→13, 15→17 (twice), 22→27, 30→35, 33→38 and 64→76. The site above is the 22→27 one, with ten unused spots deleted. The last is `thirty_spots(random.Random(11), 9999)` from slow/speed.py, with `max_count` 5 and a0 and a1 named. I picked this kind of site after seeing it miss, so the rate is rough.

These had no miss: 118 such sites with one or two `use` lines and `max-count=4`, 71 with `max-count=5` and no `use` line, and 170 with the example's mast, 12 to 20 spots, `max-count=5` and two neighbors named.

### Gaps, for the owner to decide
1. **`--check` doesn't say what it left unchecked.** Rig the example with gate at 40 kg, and shoerack and kitchen at 35, with 20 bags each. The mast "isn't safe even in still air", as gate hangs too low. Without the `path` line, it "stands the winds asked for", with no word that headroom wasn't checked, which a plan would say.
2. **`--check` gives no load on the hinge.** The example's plan says 133 kg down. Rigged with kitchen and tulsi at 200 kg (40 bags each) and hall at 270 (50 bags), it passes up to 113 km/h, with over 500 kg on the hinge in a calm.
3. **The pole's strength isn't checked.** The example with a 9 m pole of `diameter=0.02 weight=4` "holds in gusts up to 65 km/h". Only a plan's last line warns of it, and `--check` never does.
4. **With ropes that hang as real ones do, the pole can fall just inside rule 6's reserve.** That happened in 11 of 1,637 plans for narrow courtyards. The site below gets a bare limit of 36 km/h, so it should stay up at 40. It falls at 39.7 from 246°, with the wind raised slowly. README.md names this gap.

       pole height=9 collar=7.6 diameter=0.1 weight=45
       rope stretch=3 at=200 safe-load=350 diameter=0.016 weight=0.115
       wind banners=19 storm=36
       sandbag weight=25
       lamp height=9 area=0.2 weight=11
       banner height=6.3 area=1.1 weight=1
       anchor a 3.9,2.2 friction=0.5
       anchor b -1.6,2.5 friction=0.5
       anchor c 0.6,-2.5 friction=0.5

5. **A plan with no `tolerance` doesn't say that its tensions have to be exact.** In that same plan, c at 97 kg in place of 98 makes `--check` say "The pole can fall", with a limit of 35 km/h. With every rope a fifth looser, the limit is 31.
6. **The margins of 2% and a tenth don't always cover steep, heavy ropes.** With real ropes, 2 of those 1,637 plans were short of ballast at their limit, by at most 0.4%. At limits from `--check`, the worst were 2.5% short of ballast, 2.4% over the lean limit and 0.2% over the safe load. The usual `safety=1.5` covers the ballast, but `safety=1` wouldn't. `--check` gives the mast below 37 km/h. In that wind from 330°, a1 needs 256 kg and has 250.

       pole height=6 collar=5.1 diameter=0.1 weight=72 max-lean=10
       rope stretch=1 at=200 safe-load=900 diameter=0.032 weight=0.7
       wind banners=34 storm=70
       sandbag weight=25
       lamp height=6 area=0.3 weight=16
       anchor a0 2.9,1.8 friction=0.5
       anchor a1 -1.7,-0.2 friction=0.4
       anchor a2 1.4,-1.8 friction=0.6
       rigged a0 tension=7 bags=10
       rigged a1 tension=18 bags=10
       rigged a2 tension=38 bags=10

### What else was tried
- Mistakes in `use` lines, each spot of the example named in turn, and named spots that are blocked, all on one side, or 1 mm or over 1 km from the pole.
- Devanagari and control characters in names, odd numbers, UTF-16, an empty file, one cut short, the site twice, a plan as input, a link, a full disk and one core.
- 760 drawn sites with poles of 3 to 20 m, and ropes from thin wire to 32 mm. All 445 plans passed `--check` with limits no lower, and kept their lean, load and ballast in test/catenary.py.
- Some 4,000 rigged masts through `--check`, with those that got limits held against that model. The falls and the ballast shown in gaps 4 and 6 were confirmed with a new model, of ropes as chains of 40 links.
- Every whole mix in the ranges of the example with `use well` (4,235) and with `use steps` (4,455). All passed `--check` with limits no lower.
- Times, which were within NOTES.md's. 30 spots with 4 ropes took at most 4 s for a plan and 9 s for a refusal. Naming 5 to 8 of the example's spots, with `max-count=8`, took 23 to 33 s.
