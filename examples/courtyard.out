Take the banners down before gusts pass 35 km/h.
Without them, the mast holds in gusts up to 60 km/h. Keep everyone away above that.

Anchor   Place   Cut length  Tight length  Tension     Range  Sandbags
kitchen  4,-6.5      12.7 m       10.70 m    19 kg  15-23 kg         8
tulsi    6,3         12.1 m       10.06 m    19 kg  15-23 kg         8
hall     -8,2.5      13.3 m       11.25 m    26 kg  20-32 kg         8

Bring 24 sandbags of 25 kg and 38.1 m of rope, with 2 m of each length for knots.
Set the tensions at the anchors, in still air, with the pole upright.
Measure them each day with the pole upright, and keep each within its range.

Every rope clears the procession path, even when it's slack.
Left out, as a rope from there would be too low over the path: gate.

Lean and rope tensions at 35 km/h, with everything up:
Wind from  Lean  kitchen  tulsi   hall
N          0.7°     2 kg  56 kg  48 kg
NE         0.4°     7 kg  56 kg  25 kg
E          0.2°    24 kg  41 kg  11 kg
SE         0.2°    44 kg  18 kg  13 kg
S          0.6°    57 kg   4 kg  33 kg
SW         0.7°    51 kg   1 kg  54 kg
W          0.3°    19 kg   3 kg  49 kg
NW         0.4°     2 kg  28 kg  50 kg

At worst, the pole leans 1.0° and a rope carries 64 kg.
The hinge and its base must take 133 kg down and 8 kg sideways.
The pole's own strength wasn't checked.
