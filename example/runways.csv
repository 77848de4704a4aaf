runway,strip,x_m,y_m,heading_deg,max_tailwind_kt,departures_per_hour
09,09/27,-1600,0,90,5,16
27,09/27,1600,0,270,5,16
04,04/22,-400,-2600,40,5,8
22,04/22,1200,-700,220,5,8
