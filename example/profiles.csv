aircraft,distance_m,height_m,speed_kt,thrust
turboprop,0,0,0,100
turboprop,1100,0,115,100
turboprop,4000,350,130,100
turboprop,4500,400,140,85
turboprop,30000,2700,200,85
narrowbody,0,0,0,100
narrowbody,1800,0,155,100
narrowbody,4800,450,165,100
narrowbody,5300,490,175,80
narrowbody,11000,900,240,80
narrowbody,30000,2900,280,80
widebody,0,0,0,100
widebody,2400,0,175,100
widebody,6500,450,185,100
widebody,7000,480,190,85
widebody,15000,900,250,85
widebody,30000,2100,285,85
