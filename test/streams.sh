#!/bin/sh
# What a simulated machine doesn't show: a file that isn't text, and a report that can't be written.
set -e

printf 'measurement,under,over,min_gap,max_gap\nchest,1,1,5,7\n' > allowances.csv
printf 'size,layer,chest\nM,shell,110\nM,liner,104\n' > chart.csv
printf 'order,size,shell_fabric,liner_fabric,alterations\nA,M,PBI,quilt,\n' > orders.csv
printf 'piece,layer,fabric,label,chest\nS,shell,PBI,A,110\nL,liner,quilt,A,104\n' > inspection.csv

# Takes the expected exit code. The report goes to standard output.
expect_exit() {
  code=0
  "$PROGRAM" orders.csv inspection.csv --chart chart.csv --allowances allowances.csv \
    2> err || code=$?
  [ "$code" = "$1" ] || { echo "expected exit code $1, but got $code: $(cat err)" >&2; exit 1; }
}

expect_exit 0 > out
grep -q '^1 order: 1 ready to ship' out

if [ -w /dev/full ]; then
  expect_exit 3 > /dev/full
  grep -q 'the report is incomplete' err
fi

# This leaves 4 as a pipe whose reader has gone.
mkfifo pipe
exec 3<> pipe 4> pipe 3<&-
expect_exit 3 >&4
grep -q 'the report is incomplete' err

# A u with an umlaut, as a spreadsheet saves it in Windows-1252.
printf 'M\374ller,M,PBI,quilt,\n' >> orders.csv
expect_exit 2 > out
grep -q '^coats: orders.csv, line 3: ' err
[ ! -s out ]
