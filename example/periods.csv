period,hours,wind_from_deg,wind_kt,penalty_db
day-westerly,2409,250,12,0
day-easterly,1095,70,9,0
day-light,876,200,3,0
evening-westerly,730,250,10,5
evening-easterly,365,70,8,5
evening-light,365,200,3,5
night-westerly,1168,250,8,10
night-easterly,584,70,7,10
night-light,1168,200,2,10
