period,aircraft,track,flights
day-westerly,turboprop,west-north,2600
day-westerly,turboprop,coast,5200
day-westerly,narrowbody,west-straight,18210
day-westerly,narrowbody,west-north,3470
day-westerly,narrowbody,west-south,4340
day-westerly,narrowbody,moor,4340
day-westerly,widebody,west-straight,5200
day-easterly,turboprop,east-north,1180
day-easterly,turboprop,river,2370
day-easterly,narrowbody,east-straight,8280
day-easterly,narrowbody,east-north,1580
day-easterly,narrowbody,east-south,1970
day-easterly,narrowbody,hills,1970
day-easterly,widebody,east-straight,2370
day-light,turboprop,east-straight,950
day-light,turboprop,river,1890
day-light,narrowbody,west-straight,6620
day-light,narrowbody,east-straight,1260
day-light,narrowbody,west-south,1580
day-light,narrowbody,moor,1580
day-light,widebody,west-straight,1890
evening-westerly,turboprop,west-north,570
evening-westerly,turboprop,coast,1140
evening-westerly,narrowbody,west-straight,3990
evening-westerly,narrowbody,west-north,760
evening-westerly,narrowbody,west-south,950
evening-westerly,narrowbody,moor,950
evening-westerly,widebody,west-straight,1140
evening-easterly,turboprop,east-north,280
evening-easterly,turboprop,river,570
evening-easterly,narrowbody,east-straight,1990
evening-easterly,narrowbody,east-north,380
evening-easterly,narrowbody,east-south,470
evening-easterly,narrowbody,hills,470
evening-easterly,widebody,east-straight,570
evening-light,turboprop,east-straight,280
evening-light,turboprop,river,570
evening-light,narrowbody,west-straight,1990
evening-light,narrowbody,east-straight,380
evening-light,narrowbody,west-south,470
evening-light,narrowbody,moor,470
evening-light,widebody,west-straight,570
night-westerly,turboprop,west-north,110
night-westerly,turboprop,coast,210
night-westerly,narrowbody,west-straight,740
night-westerly,narrowbody,west-north,140
night-westerly,narrowbody,west-south,180
night-westerly,narrowbody,moor,180
night-westerly,widebody,west-straight,210
night-easterly,turboprop,east-north,50
night-easterly,turboprop,river,110
night-easterly,narrowbody,east-straight,370
night-easterly,narrowbody,east-north,70
night-easterly,narrowbody,east-south,90
night-easterly,narrowbody,hills,90
night-easterly,widebody,east-straight,110
night-light,turboprop,east-straight,110
night-light,turboprop,river,210
night-light,narrowbody,west-straight,740
night-light,narrowbody,east-straight,140
night-light,narrowbody,west-south,180
night-light,narrowbody,moor,180
night-light,widebody,west-straight,210
