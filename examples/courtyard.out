Take the banners down before gusts pass 35 km/h.
Without them, the mast holds in gusts up to 61 km/h. Keep everyone away above that.

Anchor  Place  Cut length  Tight length  Tension  Sandbags
neem    -2,-7      12.5 m       10.45 m    33 kg         6
tulsi   6,3        12.1 m       10.06 m    25 kg         7
bell    -4,7       13.0 m       11.01 m    23 kg         7

Bring 20 sandbags of 25 kg and 37.6 m of rope, with 2 m of each length for knots.
Set the tensions in still air, with the pole upright.

Every rope clears the procession path, even when it's slack.

Lean and rope tensions at 35 km/h, with everything up:
Wind from  Lean   neem  tulsi   bell
N          0.2°  16 kg  31 kg  42 kg
NE         0.2°  17 kg  50 kg  23 kg
E          0.3°  27 kg  54 kg   4 kg
SE         0.4°  48 kg  46 kg  slack
S          0.2°  52 kg  20 kg   5 kg
SW         0.2°  51 kg   1 kg  25 kg
W          0.4°  45 kg  slack  48 kg
NW         0.3°  25 kg   9 kg  51 kg

At worst, the pole leans 0.5° and a rope carries 55 kg.
The hinge and its base must take 123 kg down and 8 kg sideways.
