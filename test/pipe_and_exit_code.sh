#!/bin/sh
# The built program, $PROGRAM, reads a log from a real pipe, and exits with 2 for a missing file.
set -eu

printf 'firm,seats,timeout_minutes\nAcme,1,30\n' > licenses.csv
printf 'time,firm,reader,event\n2026-01-05T09:00:00Z,Acme,ann,sign_in\n' > log.csv
for second in 0 1 2 3 4 5 6 7 8 9; do
  echo "2026-01-05T09:20:0${second}Z,Acme,bob,refusal" >> log.csv
done
echo "2026-01-05T09:30:00Z,Acme,cy,refusal" >> log.csv

cat log.csv | "$PROGRAM" licenses.csv > out
grep -q 'Lockouts  *1 (from 10 refusals)$' out
grep -q 'Refusals while a seat was free  *1$' out

code=0
"$PROGRAM" licenses.csv missing.csv 2> err || code=$?
test "$code" = 2
grep -q 'no such file or folder' err
