6 orders: 1 ready to ship, 2 ready after relabeling, 1 waiting for rework, 2 waiting for a remake

READY TO SHIP
  Order  Size  Shell  Liner
  F-101  42    S1     L1

RELABEL
  shell S3, labeled F-103: relabel as F-102
    its label looks switched with that of shell S2
    chest is 54.125, and F-103 needs 57.5 to 58.5
    back length is 32, and F-103 needs 32.5 to 33.5
  shell S2, labeled F-102: relabel as F-103
    its label looks switched with that of shell S3
    chest is 58, and F-102 needs 53.5 to 54.5
    back length is 33, and F-102 needs 31.5 to 32.5

READY TO SHIP AFTER RELABELING
  Order  Size  Shell  Liner
  F-102  46    S3     L2
  F-103  50    S2     L3

REWORK
  F-105: liner L5, to fit shell S5
    shorten chest from 56.5 to between 55.5 and 56

REMAKE
  F-104: new liner, size 46 in Glide, to fit shell S4
    make it to chest 51.5 to 52.5, sleeve 33 to 33.75, back length 32.5 to 33.5
    liner L4: back length is 30, and F-104 needs 32.5 to 33.5: the +3 alteration looks omitted
  F-106: new shell, size 42 in Nomex, to fit liner L6
    make it to chest 50.5 to 51.5, sleeve 33.75 to 34.5, back length 31.5 to 32.5
    shell S6: the fabric is PBI Max, and F-106 needs Nomex

SET ASIDE
  liner L4, labeled F-104
    back length is 30, and F-104 needs 32.5 to 33.5: the +3 alteration looks omitted
    it meets no other order
  shell S6, labeled F-106
    the fabric is PBI Max, and F-106 needs Nomex
    it meets no other order
