#!/bin/sh
# A year of a firm with 200 readers, about a million events, gets its recommendation within a
# minute. The Replay section then has to agree that those seats are enough, and one fewer isn't.
set -eu

printf 'firm,seats,timeout_minutes\nAcme,100,90\n' > licenses.csv
awk 'function emit(event) {
  printf "2026-%02d-%02dT%02d:%02d:%02dZ,Acme,r%d,%s\n", month, day,
    int(now / 3600), int(now / 60) % 60, now % 60, reader, event
}
BEGIN {
  split("31 28 31 30 31 30 31 31 30 31 30 31", days_in)
  print "time,firm,reader,event"
  srand(1)
  for (month = 1; month <= 12; month++) for (day = 1; day <= days_in[month]; day++) {
    split("", seen); held = 0
    for (now = 9 * 3600; now < 17 * 3600; now += 10) {
      earlier = asked[now % 5400]
      if (earlier in seen && seen[earlier] == now - 5400) { delete seen[earlier]; held-- }
      reader = asked[now % 5400] = int(rand() * 200)
      if (reader in seen) {
        if (rand() < 0.4) { emit("sign_out"); delete seen[reader]; held-- }
        else { emit("page"); seen[reader] = now }
      } else if (held < 100) { emit("sign_in"); seen[reader] = now; held++ }
      else emit("refusal")
    }
  }
}' > log.csv

timeout 60 "$PROGRAM" licenses.csv log.csv --target 1000 --cut-offs 0 --csv > out
tail -n 1 out | cut -d , -f 7-9 > new
IFS=, read -r seats minutes lockouts < new
test "$minutes" = 90
test "$lockouts" -le 1000

lockouts_with() {
  "$PROGRAM" licenses.csv log.csv --add-seats $(($1 - 100)) | tr -d , |
    awk '/More seats/ { print $(NF - 3) }'
}

test "$(lockouts_with "$seats")" = "$lockouts"
test "$(lockouts_with $((seats - 1)))" -gt 1000
