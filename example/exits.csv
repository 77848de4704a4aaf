exit,track
NORTH,east-straight
NORTH,east-north
NORTH,west-north
NORTH,river
EAST,east-straight
EAST,east-south
EAST,west-north
EAST,hills
EAST,coast
SOUTH,east-south
SOUTH,west-straight
SOUTH,west-south
SOUTH,moor
SOUTH,coast
WEST,east-north
WEST,west-straight
WEST,west-north
WEST,west-south
WEST,river
WEST,moor
