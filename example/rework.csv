layer,measurement,shorten,lengthen
shell,sleeve,2,0.5
liner,sleeve,2,0
liner,chest,1,0
liner,back length,2,0
