# Turned Away at the Library

A command for a publisher's licensing team. From a log of sign-ins, page requests, sign-outs, timeouts and refusals, it rebuilds each firm's active and idle occupancy, finds seats held by abandoned sessions, and joins a reader's retries into one lockout. Then it replays the demand with more seats, and with a shorter idle timeout. Given a target, it recommends a license for each renewal.

    stet build
    tmp/main sample/licenses.csv sample/log.csv
    tmp/main sample/licenses.csv --add-seats 2 --timeout 10m --details < sample/log.csv
    tmp/main sample/licenses.csv sample/log.csv --target 0.5% --csv

The first run prints [sample/report.txt](sample/report.txt), where each firm's report ends like this:

                     Seats  Timeout  Lockouts  Gave up  Cut off  Peak
    As licensed          2      30m         1        0        0     2
    More seats           3      30m         0        0        0     3
    Shorter timeout      2      15m         0        0        1     2
    Both changes reduce lockouts equally.

*Gave up* counts the lockouts in which the reader never got in. *Cut off* is the cost of a shorter timeout: how often a reader came back from a pause to find the session gone. *Peak* is the most seats held at once. The verdict weighs both changes against *As licensed*. If the log didn't keep to the license, that row's lockouts can differ from the log's, and a line below the table says so.

| Option | Default | |
|-|-|-|
| `--add-seats N` | a tenth more, rounded up | the seats to add in the replay |
| `--timeout TIME` | half the firm's | the idle timeout to try in the replay |
| `--retry-gap TIME` | `10m` | a refusal this soon after the reader's last is a retry |
| `--idle-after TIME` | `5m` | a seat is idle after this long without a request |
| `--by-month` | | shows the log's figures for each calendar month |
| `--details` | | lists each lockout, abandoned session and other refusal |
| `--timeline` | | lists each change in occupancy |
| `--target LIMIT` | | recommends a license with at most this many lockouts |
| `--cut-offs LIMIT` | `10%` | the most cut-offs for a shorter timeout to qualify |
| `--offer 20,10` | `60,45,30,20,15,10,5` | the timeouts on offer, in whole minutes |
| `--csv` | | prints one row for each firm in place of the report |

The last three need `--target`, and `--csv` can't be used with `--by-month`, `--details`, `--timeline`, `--add-seats` or `--timeout`.

It exits with 1 for a mistake in a file, and names the line. For a mistake in the header that's the header's own, and for a file with no header it's line 1. It exits with 2 for a bad option, or if it can't read or write.

## Renewals

With `--target 0 --cut-offs 1 --offer 15,5`, this follows the table above:

    Visits: 4. Lockouts allowed: 0. Cut-offs allowed: 1.
                      Seats  Timeout  Lockouts  Gave up  Cut off  Peak
    Meets the target      3      30m         0        0        0     3
    Recommended           2      15m         0        0        1     2
    Too many cut off      2       5m         0        0        4     2
    Renew at 2 seats (now 2), 15m idle timeout (now 30m).
    Check the log: this leaves out 1 refusal while a seat was free.

A LIMIT is a whole number up to a billion, or a percentage with at most two decimals. A percentage is of the firm's **visits**, rounded down. Those are the log's sessions, plus its lockouts where the reader gave up. A firm with no visits gets no recommendation.

There's a row for the firm's own timeout, and for each shorter one on offer. It has the fewest seats such that they, and every larger number, meet the target, since a very small license can merge lockouts and look better than it is. A timeout qualifies if its cut-offs are within their limit, and the firm's own always does. The qualifying one with the fewest seats is recommended, and on a tie the longest.

The last line above is a warning. It's there when a firm has a recommendation, and more refusals while a seat was free than its lockouts allowed. The log can't say why those readers were refused, so the figures leave them out. But a log looks like this if the firm has since bought a seat, and then the recommendation may be too small.

The CSV has these columns:

    firm,seats,timeout_minutes,visits,lockouts,free_seat_refusals,new_seats,new_timeout_minutes,new_lockouts,new_cut_offs,check_log

`lockouts` and `free_seat_refusals` are the log's. The `new_` cells are the recommendation's, or empty. `check_log` is `yes` if the firm's report would have that warning, or the section "Check the log".

The search takes away one seat at a time, and replays only the stretches of the log that this can change. It shares the timeouts among the cores. On four cores, five weeks of 2,000 readers, about a million events, take 1 to 2 seconds with `--target 2%`, even if they all try on one evening. A year of them takes about 10 seconds and 2 GB. The slowest is a target so loose that the seats are full all day: `--target 100%` takes 10 to 20 seconds for a million events.

## By month

`--by-month` adds this after Replay and any Renewal:

    Month    Sessions  Lockouts  Gave up  Free-seat refusals  Peak
    2026-11         1         0        0                   1     1
    2026-12         0         0        0                   0     0
    2027-01         3         2        1                   0     2

These are the log's figures, and not a replay's. There's a row for each calendar month in UTC, from the firm's earliest event to its latest. A firm with no events has no such section.

A row is what the report would say of that month's part of the log, unless something runs over a month's end. Then a run of retries is still one lockout, in the month of its first try, and a seat is still held until its session ends. So the lockouts, those given up and the free-seat refusals add up to the firm's. A session counts in each month in which it has a request, so the sessions can add up to more.

## Input

Both files are CSV with a header. Columns may be in any order, and others are ignored. So are spaces around a cell, though a quoted one has to touch its commas. A needed column can't be given twice. A row with nothing but spaces and commas is skipped wherever it is, but counts when lines are numbered.

A file has to be well-formed CSV in UTF-8 throughout, even in an unused column. So a stray quote or a Latin-1 letter in a note is a mistake, and so is a row that leaves off an unused cell. A row with nothing but a note isn't blank, and is refused for its empty cells.

- **Licenses:** `firm,seats,timeout_minutes`, with one row for each firm.
- **Log:** `time,firm,reader,event`. A time needs its zone, as in `2026-11-02T09:00:00Z`. An event is `sign_in`, `page`, `sign_out`, `timeout` or `refusal`. Rows may be in any order, but those with the same time must be in the order that they happened.

Without `--target`, a firm with ten million events takes about 20 seconds and 2.5 GB of memory, or 4 GB with `--details --timeline`. `--by-month` adds about 2 seconds.

## How it counts

- A session with no sign-out is **abandoned**. It ends at its logged timeout, or else one idle timeout after its last request. An idle seat is **paused** if its reader comes back.
- A **lockout** is one reader's run of retries while others held every seat. It ends when they get in, or stop for longer than the retry gap. Refusals while a seat was free, or while the reader had one, are reported separately and aren't replayed.
- In a **replay**, readers ask at their logged times. One who gets in sooner than they really did has the same session, that much sooner. One who had given up stays for the median length of the firm's sessions under the replayed timeout. One who is newly refused tries again at each remaining request of their session, as one lockout. That lockout goes on into their next session, if it starts within the retry gap.

A replay is an estimate, since no log shows people who had stopped trying, or how they'd act under another license. These limits can change a figure too:

- The median of an even number of sessions is the longer of the middle two. For a firm with few sessions, that can add a seat.
- Coming back only to sign out isn't a cut-off, however long the pause.
- Repeated rows count twice, so exports that overlap have too many refusals.

## What's proved, and what's tested

Proved, for every log, however little it keeps to the license:

- **Sessions.** A session ends at its logged timeout, or at a sign-out that comes before the idle timeout is up. With neither, it ends exactly one idle timeout after its last request. No session runs past its reader's sign-out or timeout, or overlaps their next. Each of a reader's requests is in exactly one of their sessions.
- **Occupancy.** The seats held at any instant are the firm's sessions that have begun and not ended.
- **Refusals.** Each refusal is counted once. It's "while a seat was free" exactly when fewer seats were held than the firm has. Otherwise it's of "a reader who had a seat" if they held one, and part of exactly one lockout if they didn't.
- **The log's lockouts.** Quick retries make exactly one lockout, however many there are. A pause longer than the retry gap, or getting in, separates two. The number of lockouts in which the reader gave up is exact. Which ones those were is only tested.
- **Replays.** Occupancy never exceeds the seat count, even at the start of a stretch. A reader who asks gets a seat unless others hold every one. A seat is freed when its reader signs out or its deadline comes, and never to make room for someone else. When each reader asks or signs out, and each seat's deadline, are only tested. A long log is replayed in stretches, and it's only tested that each takes up where the last left off.
- **Renewals.** The timeouts tried are exactly the firm's own and the shorter ones on offer. Each one's seats keep the replay's lockouts within the target, and so does any larger number. One seat fewer, if that leaves any, doesn't. Each row's figures are those of a fresh replay of its license, though the search reuses stretches. The recommended timeout qualifies, none that qualifies needs fewer seats, and a tie goes to the longest. A percentage is rounded down. The replay's counts and the number of visits, on which all of this rests, are only tested.
- **By month.** Every month from a firm's earliest event to its latest has exactly one row, oldest first, and no other month has one. A row counts exactly its month's refusals while a seat was free, the lockouts that began in it, and those of them that are marked as given up. Its peak is at least the seats held at any of its refusals. Which month a time falls in is only tested, and so are a month's sessions and its exact peak.

These rules are proved of the parts that do the counting, and not of reading the files or printing the report. The rules on sessions, refusals and lockouts also rely on those parts being handed each reader's sign-outs, timeouts and refusals as they were logged, in the order of time. That is only tested.

Only tested:

- **That an unchanged replay gives the real lockouts,** if the log kept to the license. It's tried on logs from a model of the publisher's server, with ties between timeouts and other events, on generated logs that no server wrote, on every short log in a small world of two readers and one seat, and on a million events.
- **The counts of any replay,** including that its quick retries make one lockout, against a slow model. The logs have early and late timeouts, missing sign-ins and more readers than seats. Putting their newest rows first has to change nothing, and so does replaying them in very short stretches.
- **The printed report,** with its active and idle time, peaks, warnings, verdict, `--details` and `--timeline`, against slow models on the same kind of logs.
- **The Renewal section and the CSV,** by examples, and on generated logs, where a license has to have the same figures in both and under Replay. Both have to warn of refusals that are left out exactly when a model server's own counts call for it.
- **That a short rush doesn't make a renewal over three times as slow,** on a million events, with the rush at several times of day.
- **The By month section,** and that it changes nothing else in the report, by examples and on generated logs. Where nothing runs over a month's end, each row has to match the report of that month's part. Where something does, the figures have to match a slow count, and the lockouts and free-seat refusals have to add up to the firm's.
- **Reading the files and the options,** by examples, padded cells and damaged files. Generated blank rows and unused columns have to change nothing, and generated mistakes in a header have to name its line. Two firms' generated logs go through the whole command, which has to print their servers' counts.

Checked at run time: that each event's time is before the year 10000, which the proofs rely on. The command refuses a later one as a mistake in the file.
