# A lamp mast in a temple courtyard. Places are east,north in meters from the foot of the pole.

pole    height=9 collar=7.5 diameter=0.1 weight=40
lamp    height=8.8 area=0.25 weight=10
banner  height=6.5 area=1.5 weight=1
banner  height=5 area=1.5 weight=1

# 12 mm polyester
rope    stretch=1.5 at=200 safe-load=350 diameter=0.012 weight=0.1 tolerance=20

wind    banners=35 storm=60
sandbag weight=25

anchor  gate      0.5,9    friction=0.5
anchor  steps     1,4.5    friction=0.5  max-bags=8
anchor  tulsi     6,3      friction=0.5
anchor  well      7,-2     friction=0.4  max-bags=12
anchor  kitchen   4,-6.5   friction=0.5
anchor  neem      -2,-7    friction=0.6
anchor  shoerack  -6,-3.5  friction=0.4
anchor  hall      -8,2.5   friction=0.5
anchor  bell      -4,7     friction=0.5

# The palanquin comes in by the gate, passes west of the mast, and leaves by the south.
path    width=2 headroom=2.5  0,12 -0.5,6 -2.5,1 -2,-2 1,-5 1,-12
