# The example's three ropes, as they were found one morning.
rigged kitchen tension=30 bags=8
rigged tulsi tension=31 bags=8
rigged hall tension=42 bags=7
