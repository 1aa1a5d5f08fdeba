# Reviews

## 2027-01-08, at a768e2f
One bug, which costs sandbags and not safety. There was no panic, and no fall at or below a printed limit.

### Bug: with two `use` lines and many spots, the search misses more often than it may
    pole height=10 collar=7.5 diameter=0.1 weight=111 max-lean=3
    rope stretch=0.3 at=200 safe-load=800 diameter=0.012 weight=0.1 knots=2 max-count=5 tolerance=0
    wind banners=20 storm=24
    sandbag weight=15 safety=1.5
    lamp height=9.75 area=0.2 weight=22
    banner height=5.1 area=2.6 weight=1
    banner height=8.4 area=3.0 weight=1
    banner height=6.6 area=2.9 weight=1
    anchor a7 0.1,5.1 friction=0.4 max-bags=2
    anchor a8 -1.6,10.6 friction=0.8 max-bags=5
    anchor a11 -6.3,6.6 friction=0.8
    anchor a12 -6.6,4.4 friction=0.7 max-bags=1
    anchor a13 -5.1,1.6 friction=0.7
    anchor a14 -7.3,0.5 friction=0.6
    anchor a15 -8.7,-0.8 friction=0.6
    anchor a16 -3.6,-1.3 friction=0.5
    anchor a17 -9.0,-5.0 friction=0.5
    anchor a18 -8.9,-7.3 friction=0.8 max-bags=6
    anchor a20 -4.1,-8.8 friction=0.5
    anchor a21 -1.1,-5.3 friction=0.8
    anchor a22 -0.4,-6.5 friction=0.8
    anchor a23 1.2,-9.1 friction=0.4
    anchor a24 3.1,-9.5 friction=0.3
    anchor a25 6.8,-9.4 friction=0.6
    anchor a26 3.3,-3.1 friction=0.5
    anchor a27 6.5,-4.1 friction=0.5
    anchor a28 6.9,-3.0 friction=0.7 max-bags=8
    anchor a29 5.5,-1.1 friction=0.5
    use a12
    use a7

**The right answer** has at most 22 bags, or 24 with the tenth that the search is allowed. With the five `max-bags` deleted, the program finds a layout of 22 that keeps to all five: a18 (6 kg, 6 bags), a28 (8, 8), a7 (2, 2), a8 (6, 5) and a12 (2, 1). `--check` passes it, and adding `use a8` to the site above also gives 22.

**The program** prints a plan with 35 bags, on a17, a29, a7, a8 and a12, and exits with 0.

**Why it's a bug:** NOTES.md allows one such miss in a hundred drawn sites, with or without `use` lines. I drew `crowded` sites from test/sites.py, with 15 to 30 spots, no path, no tolerance, two `use` lines and `max-count=5`. Cutting `max-bags` to the plan's made 7 of 283 miss: 10→13, 15→17 (twice), 22→27, 30→35, 33→38 and 64→76. The site above is the 22→27 one, with ten unused spots deleted. The last is `thirty_spots(random.Random(11), 9999)` from slow/speed.py, with `max_count` 5 and a0 and a1 named. I picked this kind of site after seeing it miss, so the rate is rough.

These had no miss: 118 such sites with one or two `use` lines and `max-count=4`, 71 with `max-count=5` and no `use` line, and 170 with the example's mast, 12 to 20 spots, `max-count=5` and two neighbors named.

### Gaps, for the owner to decide
1. **`--check` doesn't say what it left unchecked.** Rig the example with gate at 40 kg, and shoerack and kitchen at 35, with 20 bags each. The mast "isn't safe even in still air", as gate hangs too low. Without the `path` line, it "stands the winds asked for", with no word that headroom wasn't checked, which a plan would say.
2. **`--check` gives no load on the hinge.** The example's plan says 133 kg down. Rigged with kitchen and tulsi at 200 kg (40 bags each) and hall at 270 (50 bags), it passes up to 113 km/h, with over 500 kg on the hinge in a calm.
3. **The pole's strength isn't checked.** The example with a 9 m pole of `diameter=0.02 weight=4` "holds in gusts up to 65 km/h". Only a plan's last line warns of it, and `--check` never does.
4. **With ropes that hang as real ones do, the pole can fall just inside rule 6's reserve.** That happened in 11 of 1,637 plans for narrow courtyards. The site below gets a bare limit of 36 km/h, so it should stay up at 40. It falls at 39.7 from 246°, with the wind raised slowly. README.md names this gap.

       pole height=9 collar=7.6 diameter=0.1 weight=45
       rope stretch=3 at=200 safe-load=350 diameter=0.016 weight=0.115
       wind banners=19 storm=36
       sandbag weight=25
       lamp height=9 area=0.2 weight=11
       banner height=6.3 area=1.1 weight=1
       anchor a 3.9,2.2 friction=0.5
       anchor b -1.6,2.5 friction=0.5
       anchor c 0.6,-2.5 friction=0.5

5. **A plan with no `tolerance` doesn't say that its tensions have to be exact.** In that same plan, c at 97 kg in place of 98 makes `--check` say "The pole can fall", with a limit of 35 km/h. With every rope a fifth looser, the limit is 31.
6. **The margins of 2% and a tenth don't always cover steep, heavy ropes.** With real ropes, 2 of those 1,637 plans were short of ballast at their limit, by at most 0.4%. At limits from `--check`, the worst were 2.5% short of ballast, 2.4% over the lean limit and 0.2% over the safe load. The usual `safety=1.5` covers the ballast, but `safety=1` wouldn't. `--check` gives the mast below 37 km/h. In that wind from 330°, a1 needs 256 kg and has 250.

       pole height=6 collar=5.1 diameter=0.1 weight=72 max-lean=10
       rope stretch=1 at=200 safe-load=900 diameter=0.032 weight=0.7
       wind banners=34 storm=70
       sandbag weight=25
       lamp height=6 area=0.3 weight=16
       anchor a0 2.9,1.8 friction=0.5
       anchor a1 -1.7,-0.2 friction=0.4
       anchor a2 1.4,-1.8 friction=0.6
       rigged a0 tension=7 bags=10
       rigged a1 tension=18 bags=10
       rigged a2 tension=38 bags=10

### What else was tried
- Mistakes in `use` lines, each spot of the example named in turn, and named spots that are blocked, all on one side, or 1 mm or over 1 km from the pole.
- Devanagari and control characters in names, odd numbers, UTF-16, an empty file, one cut short, the site twice, a plan as input, a link, a full disk and one core.
- 760 drawn sites with poles of 3 to 20 m, and ropes from thin wire to 32 mm. All 445 plans passed `--check` with limits no lower, and kept their lean, load and ballast in test/catenary.py.
- Some 4,000 rigged masts through `--check`, with those that got limits held against that model. The falls and the ballast shown in gaps 4 and 6 were confirmed with a new model, of ropes as chains of 40 links.
- Every whole mix in the ranges of the example with `use well` (4,235) and with `use steps` (4,455). All passed `--check` with limits no lower.
- Times, which were within NOTES.md's. 30 spots with 4 ropes took at most 4 s for a plan and 9 s for a refusal. Naming 5 to 8 of the example's spots, with `max-count=8`, took 23 to 33 s.
