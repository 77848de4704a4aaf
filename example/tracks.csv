track,runway,x_m,y_m
east-straight,09,3000,0
east-north,09,3500,0
east-north,09,5500,900
east-north,09,9000,6000
east-south,09,3500,0
east-south,09,5500,-900
east-south,09,9000,-5500
west-straight,27,-3000,0
west-north,27,-3500,0
west-north,27,-5500,900
west-north,27,-8500,6000
west-south,27,-4500,0
west-south,27,-6500,-800
west-south,27,-11000,-5000
river,04,2800,1200
river,04,3600,3400
river,04,3300,9000
hills,04,2800,1200
moor,22,-2000,-4500
coast,22,-1400,-3800
coast,22,-1800,-6000
coast,22,0,-11000
