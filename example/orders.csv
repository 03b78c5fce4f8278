order,size,shell_fabric,liner_fabric,alterations,note
F-101,42,PBI Max,Glide,,Engine 4
F-102,46,PBI Max,Glide,sleeve +1.5,Engine 4
F-103,50,PBI Max,Glide,back length -2,Ladder 2
F-104,46,Nomex,Glide,sleeve -1; back length +3,Ladder 2
F-105,50,Nomex,Glide,,Rescue 1
F-106,42,Nomex,Glide,chest +1,Rescue 1
