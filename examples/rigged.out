Take the banners down before gusts pass 27 km/h.
Without them, the mast holds in gusts up to 45 km/h. Keep everyone away above that.
It doesn't stand the winds asked for:
  kitchen needs more sandbags: 9 in all.
  tulsi needs more sandbags: 9 in all.
  hall needs more sandbags: 9 in all.
The hinge and its base must take 132 kg down and 5 kg sideways.
The pole's own strength wasn't checked.
