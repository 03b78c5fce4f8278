#!/bin/sh
# One more rival order than the matching can weigh. Each has a shell that fails, and they all want
# the one spare shell.
set -e

printf 'measurement,under,over,min_gap,max_gap\nchest,1,1,5,7\n' > allowances.csv
printf 'size,layer,chest\nM,shell,110\nM,liner,104\n' > chart.csv
echo order,size,shell_fabric,liner_fabric,alterations > orders.csv
printf 'piece,layer,fabric,label,chest\nspare,shell,PBI,,110\n' > inspection.csv
awk 'BEGIN {
  for (n = 0; n < 32768; n++) {
    print "O" n ",M,PBI,quilt," >> "orders.csv"
    print "S" n ",shell,PBI,O" n ",100" >> "inspection.csv"
  }
}'

code=0
"$PROGRAM" orders.csv inspection.csv --chart chart.csv --allowances allowances.csv \
  > out 2> err || code=$?
[ "$code" = 2 ] || { echo "expected exit code 2, but got $code: $(cat err)"; exit 1; }
grep -qx 'coats: 32,768 orders compete for the same pieces, and the limit is 32,767: split the batch' err
[ ! -s out ]
