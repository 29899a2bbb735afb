# Notes

## Open questions
- **Which timeout counts when the log and the license disagree?** A logged timeout is believed, early or late, since it says when the seat really came back. The report says how many were off, and by how much. Replays use the license's timeout, so "As licensed" can have fewer lockouts than the log after late timeouts, and more after early ones. The report then gives both counts. The alternative is to carry each timeout's error into every replay.
- **Does a sign-out after the license's timeout show that the seat was still held?** It's taken not to, though a late timeout does. So with one seat and a 30m timeout, a sign-in at 9:00 and a sign-out at 9:40 make another reader's refusal at 9:35 one "while a seat was free". A timeout that's logged after such a sign-out is ignored too, since nobody holds a seat once they've signed out.
- **Does a reader on two devices take two seats?** The spec counts readers, so no. A reader who is refused by a full house while holding one of its seats isn't counted as locked out, and is reported separately. So ten refusals behind a reader's own abandoned session are no lockout, and no replay shows that a change would help. If the server counts sessions, they should be one.
- **Should the edges of the log be treated differently?** They aren't. A seat isn't seen until its first request in the log, so an early refusal can look like one at a free seat. A session that's open when the log stops is abandoned, and a reader who's still waiting gave up. The alternative is to report the first and last timeout's worth separately.
- **How quick is a quick retry, and when is a seat idle?** Within 10 minutes of the last try, and from 5 minutes after the last request. Both are options.
- **How long would a reader who gave up have stayed?** The log can't say. A replay gives them the firm's median visit.

## Rules that must always hold
1. A reader's quick retries count as one lockout, however many there are, in the log and in a replay.
2. A session with no sign-out ends at its timeout.
3. A replay never seats more readers than there are seats, and turns nobody away while one is free.
4. A refusal while a seat was free is reported separately, and never counts toward a lockout.
5. No refusal is lost or counted twice.
6. If the log kept to the license, replaying it with nothing changed gives the lockouts that really happened. It kept to the license if each logged timeout was on time, and it never had more readers signed in than seats.
7. The order of rows with different times makes no difference to the report.

## Other rules
- Names are compared exactly, apart from spaces around them. The same reader name at two firms is two readers.
- Every licensed firm is reported, in the order of its name's bytes, even with no events. A logged firm with no license is an error, and so is a firm with two.
- A license applies to the whole log. Seats and minutes of timeout run from 1 to a billion, which keeps the arithmetic exact.
- A timeout that isn't logged comes before anything that's logged at the same time. A logged one keeps its row's place, and so does a replay's timeout that falls at the very time it was logged.
- When a replay moves a session sooner, its steps come after whatever was logged at their new times.
- A page request with no session starts one, and a sign-out or a timeout with no session is ignored. The report counts both under "Check the log".
- A sign-out at or after the license's timeout has no session to end, and nor has a timeout that's logged after that sign-out.
- If the log has more readers signed in than there are seats, the occupancy shows them all, with a warning. Only replays are held to the seat count.
- A refusal while a seat was free doesn't split a run of retries.
- A `--timeout` that isn't shorter than a firm's is replayed anyway, and labeled as the same or longer.
- Times are read to the microsecond, so two that differ only in finer digits are the same time. They're printed in UTC.
