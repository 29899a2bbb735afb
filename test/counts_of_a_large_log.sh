#!/bin/sh
# Runs about a million events from one large, busy firm through the built program. The generator
# acts as the publisher's server, and counts the lockouts for itself. It logs the timeouts of half
# of the readers, after any other reader's event in that second. DAYS may be up to 365.
# It starts on January 25, so that the house is full at a month's end.
set -eu

printf 'firm,seats,timeout_minutes\nAcme,1000,30\n' > licenses.csv
awk -v days="${DAYS:-14}" 'function emit(reader, event) {
  printf "%sT%02d:%02d:%02dZ,Acme,r%d,%s\n", date[int(now / 86400)],
    int(now / 3600) % 24, int(now / 60) % 60, now % 60, reader, event
}
BEGIN {
  split("31 28 31 30 31 30 31 31 30 31 30 31", days_in)
  for (year = 2026; year <= 2027; year++) for (month = 1; month <= 12; month++)
    for (day = dates ? 1 : 25; day <= days_in[month]; day++)
      date[dates++] = sprintf("%d-%02d-%02d", year, month, day)

  print "time,firm,reader,event"
  srand(1)
  for (now = 0; now < days * 86400; now++) {
    earlier = asked[now % 1800]
    reader = asked[now % 1800] = int(rand() * 1800)
    is_due = earlier in seen && seen[earlier] == now - 1800
    is_logged = is_due && earlier % 2 && earlier != reader
    if (is_due && !is_logged) { delete seen[earlier]; held-- }
    if (reader in seen) {
      if (rand() < 0.2) { emit(reader, "sign_out"); delete seen[reader]; held-- }
      else { emit(reader, "page"); seen[reader] = now }
    } else if (held < 1000) {
      emit(reader, "sign_in"); seen[reader] = now; held++; delete refused[reader]
    } else {
      emit(reader, "refusal"); refusals++
      if (!(reader in refused) || now - refused[reader] > 600) {
        lockouts++; by_month[substr(date[int(now / 86400)], 1, 7)]++
      }
      refused[reader] = now
    }
    if (is_logged) { emit(earlier, "timeout"); delete seen[earlier]; held-- }
  }
  print lockouts, refusals > "truth"
  for (month in by_month) print month, by_month[month], 0, 1000 > "months"
}' > log.csv

read -r lockouts refusals < truth
test "$lockouts" -gt 0
"$PROGRAM" licenses.csv log.csv --by-month --details --timeline > report
tr -d , < report > out
grep -q "Lockouts  *$lockouts (from $refusals refusals)$" out
grep -q "As licensed  *1000  *30m  *$lockouts " out
grep -q 'Refusals while a seat was free  *0$' out

# Each month's lockouts, refusals while a seat was free, and peak.
test "$(awk '$1 ~ /^....-..$/ { print $1, $3, $5, $6 }' out)" = "$(sort months)"
