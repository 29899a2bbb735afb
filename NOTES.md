# Notes

## Rules that must always hold
1. A reader's quick retries count as one lockout, however many there are, in the log, in a replay and by month.
2. A session with no sign-out ends at its timeout.
3. A replay never seats more readers than there are seats, and turns nobody away while one is free.
4. A refusal while a seat was free is reported separately, and never counts toward a lockout.
5. No refusal is lost or counted twice.
6. If the log kept to the license, replaying it with nothing changed gives the lockouts that really happened. It kept to the license if each logged timeout was on time, and it never had more readers signed in than seats.
7. The order of rows with different times makes no difference to the report.
8. The recommended license keeps the replay's lockouts within the target, and so does any larger number of seats. One seat fewer, if that leaves any, doesn't.
9. No qualifying timeout needs fewer seats than the recommended one.
10. A given license has the same figures wherever they're shown: under Replay, under Renewal or in the CSV.
11. With `--by-month`, every month from a firm's earliest event to its latest has exactly one row.
12. `--by-month` changes nothing else in the report.
13. A recommendation that leaves out more free-seat refusals than the lockouts allowed always says so, both in the report and in the CSV.
14. In a file of well-formed CSV in UTF-8, blank rows and unused columns never change a report, or get the file refused.
15. One busy evening makes a renewal take three times as long at most.

## Other rules
- Seats count readers, so one on two devices takes one seat. A reader who is refused behind their own abandoned session had a seat, and isn't locked out.
- A logged timeout is believed, early or late, and the report says how many were off, and by how much. Replays time out punctually, so "As licensed" can have fewer lockouts than the log, or more.
- A sign-out at or after the license's timeout holds no seat and has no session to end, and nor has a timeout that's logged after it. With one seat and a 30m timeout, a sign-in at 9:00 and a sign-out at 9:40 make another reader's refusal at 9:35 one "while a seat was free".
- A page request with no session starts one, and a sign-out or a timeout with no session is ignored. The report counts both under "Check the log".
- If the log has more readers signed in than there are seats, the occupancy shows them all, with a warning. Only replays are held to the seat count.
- A refusal while a seat was free doesn't split a run of retries.
- The log's edges aren't set apart. A seat isn't seen until its first request in the log. A session that's open when the log stops is abandoned, and a reader who's still waiting gave up.
- Among events at one time, a timeout that isn't logged comes first, and the steps of a session that a replay moved sooner come last. A logged timeout keeps its row's place, and so does a replay's that falls at the very time it was logged.
- Times are read to the microsecond, so two that differ only in finer digits are the same time. They're printed in UTC.
- Names are compared exactly, apart from spaces around them. The same reader name at two firms is two readers.
- A file's header is its first row that isn't blank, even if that looks like data. So a file has no header only if it has no such row.
- A blank row's cells may be `""`. If it has spaces or line breaks inside quotes, it's only skipped below the header, and only if it has as many cells as the header.
- Every licensed firm is reported, in the order of its name's bytes, even with no events. A logged firm with no license is an error, and so is a firm with two.
- A license applies to the whole log. Seats and minutes of timeout run from 1 to a billion, which keeps the arithmetic exact.
- A `--timeout` that isn't shorter than a firm's is replayed anyway, and labeled as the same or longer.
- A LIMIT or an offered timeout is written in plain digits, with no sign, separator or spaces. A percentage's point needs a digit on each side.
- If an option is given twice, even `--offer`, the last value is used.
- The CSV has each firm's name as it was read. Unlike the report it keeps control characters, and it doesn't mark a name that a spreadsheet would take for a formula.
- Giving up belongs to the month of the lockout's first try. A reader who's refused at 23:58 on a month's last day, and gets in at 00:02, didn't give up.
- A month's peak is the most seats held at any of its sign-ins, page requests and refusals. So a seat that only runs on into a month adds no row, and doesn't change a row of zeros.
