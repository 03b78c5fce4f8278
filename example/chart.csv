size,layer,chest,sleeve,back length
42,shell,50,34,32
42,liner,48,33.25,30
46,shell,54,35,32
46,liner,52,34.25,30
50,shell,58,36,35
50,liner,56,35.25,33
