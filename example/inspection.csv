piece,layer,fabric,label,chest,sleeve,back length
S1,shell,PBI Max,F-101,50.25,34,32
L1,liner,Glide,F-101,48,33.25,30.125
S2,shell,PBI Max,F-102,58,36.25,33
L2,liner,Glide,F-102,52,35.75,30
S3,shell,PBI Max,F-103,54.125,36.5,32
L3,liner,Glide,F-103,56,35.25,31
S4,shell,Nomex,F-104,54,34,35
L4,liner,Glide,F-104,52,33.25,30
S5,shell,Nomex,F-105,57.5,36,35
L5,liner,Glide,F-105,56.5,35.25,33
S6,shell,PBI Max,F-106,51,34,32
L6,liner,Glide,F-106,49,33.25,30
