Take the banners down before gusts pass 35 km/h.
Without them, the mast holds in gusts up to 61 km/h. Keep everyone away above that.

Anchor  Place  Cut length  Tight length  Tension  Sandbags
neem    -2,-7      12.5 m       10.45 m    33 kg         6
tulsi   6,3        12.1 m       10.06 m    25 kg         7
bell    -4,7       13.0 m       11.01 m    23 kg         7

Bring 20 sandbags of 25 kg and 37.6 m of rope, with 2 m of each length for knots.
Set the tensions in still air, with the pole upright.

Every rope clears the procession path, even when it's slack.
