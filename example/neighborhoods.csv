neighborhood,x_m,y_m,population
Old Town,-9000,300,31000
Westgate,-5800,-300,9500
University,-12500,900,14000
Mill End,-7600,3600,1200
Highfield,-10500,6800,2600
Canal Side,-9200,-3900,4300
Southmoor,-4600,-6300,700
Fen Farms,-2600,-3300,150
Seaview,400,-8600,5200
Airport Village,300,1900,1800
Northcote,-2500,5200,8800
Riverside,4100,5600,2100
Ashby,7400,6300,3900
Eastfield,6400,200,12500
Newbridge,10800,-400,22000
Brook Green,7900,2900,900
Oakley,7500,-4000,1500
Sandford,11500,-6800,6400
