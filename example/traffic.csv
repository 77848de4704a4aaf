period,aircraft,exit,track,flights
day-westerly,turboprop,NORTH,west-north,2600
day-westerly,turboprop,EAST,coast,5200
day-westerly,narrowbody,WEST,west-straight,12750
day-westerly,narrowbody,SOUTH,west-straight,5460
day-westerly,narrowbody,NORTH,west-north,3470
day-westerly,narrowbody,SOUTH,west-south,4340
day-westerly,narrowbody,SOUTH,moor,4340
day-westerly,widebody,WEST,west-straight,5200
day-easterly,turboprop,WEST,east-north,1180
day-easterly,turboprop,NORTH,river,2370
day-easterly,narrowbody,EAST,east-straight,5800
day-easterly,narrowbody,NORTH,east-straight,2480
day-easterly,narrowbody,WEST,east-north,1580
day-easterly,narrowbody,SOUTH,east-south,1970
day-easterly,narrowbody,EAST,hills,1970
day-easterly,widebody,EAST,east-straight,2370
day-light,turboprop,EAST,east-straight,950
day-light,turboprop,NORTH,river,1890
day-light,narrowbody,WEST,west-straight,4640
day-light,narrowbody,SOUTH,west-straight,1980
day-light,narrowbody,EAST,east-straight,890
day-light,narrowbody,NORTH,east-straight,370
day-light,narrowbody,SOUTH,west-south,1580
day-light,narrowbody,SOUTH,moor,1580
day-light,widebody,WEST,west-straight,1890
evening-westerly,turboprop,NORTH,west-north,570
evening-westerly,turboprop,EAST,coast,1140
evening-westerly,narrowbody,WEST,west-straight,2800
evening-westerly,narrowbody,SOUTH,west-straight,1190
evening-westerly,narrowbody,NORTH,west-north,760
evening-westerly,narrowbody,SOUTH,west-south,950
evening-westerly,narrowbody,SOUTH,moor,950
evening-westerly,widebody,WEST,west-straight,1140
evening-easterly,turboprop,WEST,east-north,280
evening-easterly,turboprop,NORTH,river,570
evening-easterly,narrowbody,EAST,east-straight,1400
evening-easterly,narrowbody,NORTH,east-straight,590
evening-easterly,narrowbody,WEST,east-north,380
evening-easterly,narrowbody,SOUTH,east-south,470
evening-easterly,narrowbody,EAST,hills,470
evening-easterly,widebody,EAST,east-straight,570
evening-light,turboprop,EAST,east-straight,280
evening-light,turboprop,NORTH,river,570
evening-light,narrowbody,WEST,west-straight,1400
evening-light,narrowbody,SOUTH,west-straight,590
evening-light,narrowbody,EAST,east-straight,270
evening-light,narrowbody,NORTH,east-straight,110
evening-light,narrowbody,SOUTH,west-south,470
evening-light,narrowbody,SOUTH,moor,470
evening-light,widebody,WEST,west-straight,570
night-westerly,turboprop,NORTH,west-north,110
night-westerly,turboprop,EAST,coast,210
night-westerly,narrowbody,WEST,west-straight,520
night-westerly,narrowbody,SOUTH,west-straight,220
night-westerly,narrowbody,NORTH,west-north,140
night-westerly,narrowbody,SOUTH,west-south,180
night-westerly,narrowbody,SOUTH,moor,180
night-westerly,widebody,WEST,west-straight,210
night-easterly,turboprop,WEST,east-north,50
night-easterly,turboprop,NORTH,river,110
night-easterly,narrowbody,EAST,east-straight,260
night-easterly,narrowbody,NORTH,east-straight,110
night-easterly,narrowbody,WEST,east-north,70
night-easterly,narrowbody,SOUTH,east-south,90
night-easterly,narrowbody,EAST,hills,90
night-easterly,widebody,EAST,east-straight,110
night-light,turboprop,EAST,east-straight,110
night-light,turboprop,NORTH,river,210
night-light,narrowbody,WEST,west-straight,520
night-light,narrowbody,SOUTH,west-straight,220
night-light,narrowbody,EAST,east-straight,100
night-light,narrowbody,NORTH,east-straight,40
night-light,narrowbody,SOUTH,west-south,180
night-light,narrowbody,SOUTH,moor,180
night-light,widebody,WEST,west-straight,210
