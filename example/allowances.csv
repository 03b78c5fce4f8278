measurement,under,over,min_gap,max_gap
chest,0.5,0.5,1.5,2.5
sleeve,0.25,0.5,0.25,1.25
back length,0.5,0.5,1,3
