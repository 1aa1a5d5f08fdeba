Take the banners down before gusts pass 36 km/h.
Without them, the mast holds in gusts up to 60 km/h. Keep everyone away above that.

Anchor  Place  Cut length  Tight length  Tension  Sandbags
neem    -2,-7      12.5 m       10.45 m    35 kg         7
tulsi   6,3        12.1 m       10.06 m    27 kg         8
bell    -4,7       13.0 m       11.01 m    25 kg         8

Bring 23 sandbags of 25 kg and 37.6 m of rope, with 2 m of each length for knots.
Set the tensions at the anchors, in still air, with the pole upright.

Every rope clears the procession path, even when it's slack.
Left out, as a rope from there would be too low over the path: gate.

Lean and rope tensions at 36 km/h, with everything up:
Wind from  Lean   neem  tulsi   bell
N          0.2°  18 kg  33 kg  46 kg
NE         0.2°  19 kg  54 kg  25 kg
E          0.4°  34 kg  61 kg   7 kg
SE         0.4°  53 kg  51 kg   2 kg
S          0.2°  57 kg  23 kg   7 kg
SW         0.3°  57 kg   3 kg  28 kg
W          0.5°  51 kg   3 kg  53 kg
NW         0.3°  29 kg  11 kg  56 kg

At worst, the pole leans 0.6° and a rope carries 64 kg.
The hinge and its base must take 135 kg down and 8 kg sideways.
The pole's own strength wasn't checked.
