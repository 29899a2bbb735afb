# Turned Away at the Library

A legal publisher licenses its research service by the seat. Each firm may have a fixed number of readers signed in at once, and a reader who does nothing for the firm's idle timeout loses their seat. When every seat is taken, the next reader is refused.

This command helps the publisher's licensing team to prepare a renewal. It reads the server's log, and works out how often readers were really kept out. Then it estimates whether more seats or a shorter timeout would help, and recommends a license for each firm.

## The two files

The first file has a row for each firm's license. This is [sample/licenses.csv](sample/licenses.csv):

    firm,seats,timeout_minutes
    Abbott & Cole,2,30
    "Birch, Dunn LLP",1,20

The second is the log, which has a row for each event. [sample/log.csv](sample/log.csv) begins like this:

    time,firm,reader,event
    2026-11-02T09:00:00Z,Abbott & Cole,ann,sign_in
    2026-11-02T09:04:00Z,Abbott & Cole,ann,page
    2026-11-02T09:10:00Z,Abbott & Cole,bob,sign_in
    2026-11-02T09:14:00Z,Abbott & Cole,bob,page
    2026-11-02T09:19:00Z,Abbott & Cole,bob,page
    2026-11-02T09:20:00Z,Abbott & Cole,cy,refusal
    2026-11-02T09:20:30Z,Abbott & Cole,cy,refusal

An event is `sign_in`, `page`, `sign_out`, `timeout` or `refusal`, and a time needs its zone. [Reading the files](#reading-the-files) has the other rules.

## Preparing a renewal

The report uses these words:

- A **session** is one reader's time in a seat. It's **abandoned** if they never sign out, so that the seat stays taken until it times out.
- A **lockout** is one reader's run of tries while others hold every seat, so ten quick retries are one lockout. The reader **gave up** if they didn't get in at the end of it.
- A **replay** goes through the log again under a given license, to estimate what would have happened.
- A reader is **cut off** when they come back from a pause to find their session gone. That's the cost of a shorter timeout.

These commands build the program and run it on the sample, from the project's top folder. They ask for a license with no lockouts and at most one cut-off, where timeouts of 15 and 5 minutes are on offer:

    stet build
    tmp/main sample/licenses.csv sample/log.csv --target 0 --cut-offs 1 --offer 15,5

It prints this for the first firm, and then a report of the same form for the second:

    Abbott & Cole: 2 seats, 30m idle timeout, 3 readers

      Occupancy
        Sessions                   4 (1 abandoned)
        Most seats held at once    2
        Most seats active at once  2
        Time with no seat free     29m 50s
        Seat time active           52m 50s (52%)
        Seat time idle, paused     24m 10s (24%)
        Seat time idle, abandoned  25m (25%)

      Refusals
        Lockouts                             1 (from 10 refusals)
          where the reader gave up           0
          begun while a seat was abandoned   1
        Readers locked out                   1
        Refusals while a seat was free       1
        Refusals of a reader who had a seat  0

      Replay
                         Seats  Timeout  Lockouts  Gave up  Cut off  Peak
        As licensed          2      30m         1        0        0     2
        More seats           3      30m         0        0        0     3
        Shorter timeout      2      15m         0        0        1     2
        Both changes reduce lockouts equally.

      Renewal
        Visits: 4. Lockouts allowed: 0. Cut-offs allowed: 1.
                          Seats  Timeout  Lockouts  Gave up  Cut off  Peak
        Meets the target      3      30m         0        0        0     3
        Recommended           2      15m         0        0        1     2
        Too many cut off      2       5m         0        0        4     2
        Renew at 2 seats (now 2), 15m idle timeout (now 30m).
        Check the log: this leaves out 1 refusal while a seat was free.

*Occupancy* and *Refusals* say what really happened. One reader was refused ten times while an abandoned session held a seat, which is one lockout.

*Replay* tries more seats and a shorter timeout, and its last line weighs both against *As licensed*. *Peak* is the most seats held at once. If the log didn't keep to the license, the lockouts under *As licensed* can differ from the log's, and a line below the table says so. A report also has a section called *Check the log* if the log has gaps or doesn't fit the license.

*Renewal* has the recommendation. This firm needs a third seat at its present timeout, but it can keep to two if the timeout is 15 minutes. Without `--target` that section is left out, as in [sample/report.txt](sample/report.txt).

The last line is a warning. It's there when a firm has a recommendation, and more refusals while a seat was free than its lockouts allowed. The log can't say why those readers were refused, so the figures leave them out. But a log looks like this if the firm has since bought a seat, and then the recommendation may be too small.

### How a license is chosen

`--target` and `--cut-offs` each take a LIMIT, which is a whole number up to a billion, or a percentage with at most two decimals. A percentage is of the firm's **visits**, rounded down. Those are the log's sessions, plus its lockouts where the reader gave up. A firm with no visits gets no recommendation.

There's a row for the firm's own timeout, and for each shorter one on offer. It has the fewest seats such that they, and every larger number, meet the target, since a very small license can merge lockouts and look better than it is. A timeout qualifies if its cut-offs are within their limit, and the firm's own always does. The qualifying one with the fewest seats is recommended, and on a tie the longest.

### One row for each firm

With `--csv`, the command prints a table for a spreadsheet in place of the report:

    tmp/main sample/licenses.csv sample/log.csv --target 0 --csv

That prints:

    firm,seats,timeout_minutes,visits,lockouts,free_seat_refusals,new_seats,new_timeout_minutes,new_lockouts,new_cut_offs,check_log
    Abbott & Cole,2,30,4,1,1,3,30,0,0,yes
    "Birch, Dunn LLP",1,20,3,1,0,2,20,0,0,no

`lockouts` and `free_seat_refusals` are the log's. The `new_` cells are the recommendation's, or empty. `check_log` is `yes` if the firm's report would have the warning above, or the section "Check the log".

## Options

The command is `tmp/main LICENSES [LOG] [OPTIONS]`. It reads the log from standard input if LOG is left out, or is `-`.

| Option | Default | What it does |
|-|-|-|
| `--target LIMIT` | | Recommends a license with at most this many lockouts. |
| `--cut-offs LIMIT` | `10%` | Sets the most cut-offs for a shorter timeout to qualify. |
| `--offer 20,10` | `60,45,30,20,15,10,5` | Lists the timeouts on offer, in whole minutes. |
| `--csv` | | Prints one row for each firm in place of the report. |
| `--add-seats N` | a tenth more, rounded up | Sets the seats to add under Replay. |
| `--timeout TIME` | half the firm's | Sets the idle timeout to try under Replay. |
| `--retry-gap TIME` | `10m` | Counts a refusal as a retry if it's this soon after the reader's last. |
| `--idle-after TIME` | `5m` | Counts a seat as idle after this long without a request. |
| `--by-month` | | Shows the log's figures for each calendar month. |
| `--details` | | Lists each lockout, abandoned session and other refusal. |
| `--timeline` | | Lists each change in the seats that are held. |

`--cut-offs`, `--offer` and `--csv` need `--target`. `--csv` can't be used with `--by-month`, `--details`, `--timeline`, `--add-seats` or `--timeout`.

The command exits with 1 for a mistake in a file, and names the line. For a mistake in the header that's the header's own, and for a file with no header it's line 1. It exits with 2 for a bad option, or if it can't read or write.

## By month

`--by-month` adds a section after Replay and any Renewal. For a log of three months, it looks like this:

    Month    Sessions  Lockouts  Gave up  Free-seat refusals  Peak
    2026-11         1         0        0                   1     1
    2026-12         0         0        0                   0     0
    2027-01         3         2        1                   0     2

These are the log's figures, and not a replay's. There's a row for each calendar month in UTC, from the firm's earliest event to its latest. A firm with no events has no such section.

The months are counted from the whole log. A row is what the report would say of that month's part, unless something runs over a month's end. Then a run of retries is still one lockout, in the month of its first try, and a seat is still held until its session ends. So the lockouts, those given up and the free-seat refusals add up to the firm's. A session counts in each month in which it has a request, so the sessions can add up to more.

## Reading the files

Both files are CSV with a header. Columns may be in any order, and others are ignored. So are spaces around a cell, though a quoted one has to touch its commas. A needed column can't be given twice. A row with nothing but spaces and commas is skipped wherever it is, but counts when lines are numbered.

A file has to be well-formed CSV in UTF-8 throughout, even in an unused column. So a stray quote or a Latin-1 letter in a note is a mistake, and so is a row that leaves off an unused cell. A row with nothing but a note isn't blank, and is refused for its empty cells.

The log's rows may be in any order, but those with the same time must be in the order that they happened.

## How it counts

- An abandoned session ends at its logged timeout, or else one idle timeout after its last request. An idle seat is **paused** if its reader comes back.
- A lockout ends when the reader gets in, or stops trying for longer than the retry gap. Refusals while a seat was free, or while the reader had one, are reported separately and aren't replayed.
- In a replay, readers ask at their logged times. One who gets in sooner than they really did has the same session, that much sooner. One who had given up stays for the median length of the firm's sessions under the replayed timeout. One who is newly refused tries again at each remaining request of their session, as one lockout. That lockout goes on into their next session, if it starts within the retry gap.

A replay is an estimate, since no log shows people who had stopped trying, or how they'd act under another license. These limits can change a figure too:

- The median of an even number of sessions is the longer of the middle two. For a firm with few sessions, that can add a seat.
- Coming back only to sign out isn't a cut-off, however long the pause.
- Repeated rows count twice, so exports that overlap have too many refusals.

## Time and memory

Without `--target`, a firm with ten million events takes about 20 seconds and 2.5 GB of memory, or 4 GB with `--details --timeline`. `--by-month` adds about 2 seconds.

A renewal's search takes away one seat at a time. It divides the log into **stretches**, and replays only those that losing the seat can change. It shares the timeouts among the cores. On four cores, five weeks of 2,000 readers, about a million events, take 1 to 2 seconds with `--target 2%`, even if they all try on one evening. A year of them takes about 10 seconds and 2 GB. The slowest is a target so loose that the seats are full all day: `--target 100%` takes 10 to 20 seconds for a million events.

## What's proved, and what's tested

These rules are proved for every log, however little it keeps to the license:

- **Sessions.** A session ends at its logged timeout, or at a sign-out that comes before the idle timeout is up. With neither, it ends exactly one idle timeout after its last request. No session runs past its reader's sign-out or timeout, or overlaps their next. Each of a reader's requests is in exactly one of their sessions.
- **Occupancy.** The seats held at any instant are the firm's sessions that have begun and not ended.
- **Refusals.** Each refusal is counted once. It's "while a seat was free" exactly when fewer seats were held than the firm has. Otherwise it's of "a reader who had a seat" if they held one, and part of exactly one lockout if they didn't.
- **The log's lockouts.** Quick retries make exactly one lockout, however many there are. A pause longer than the retry gap, or getting in, separates two. The number of lockouts in which the reader gave up is exact. Which ones those were is only tested.
- **Replays.** Occupancy never exceeds the seat count, even at the start of a stretch. A reader who asks gets a seat unless others hold every one. A seat is freed when its reader signs out or its deadline comes, and never to make room for someone else. When each reader asks or signs out, and each seat's deadline, are only tested. A long log is replayed in stretches, and it's only tested that each takes up where the last left off.
- **Renewals.** The timeouts tried are exactly the firm's own and the shorter ones on offer. Each one's seats keep the replay's lockouts within the target, and so does any larger number. One seat fewer, if that leaves any, doesn't. Each row's figures are those of a fresh replay of its license, though the search reuses stretches. The recommended timeout qualifies, none that qualifies needs fewer seats, and a tie goes to the longest. A percentage is rounded down. The replay's counts and the number of visits, on which all of this rests, are only tested.
- **By month.** Every month from a firm's earliest event to its latest has exactly one row, oldest first, and no other month has one. A row counts exactly its month's refusals while a seat was free, the lockouts that began in it, and those of them that are marked as given up. Its peak is at least the seats held at any of its refusals. Which month a time falls in is only tested, and so are a month's sessions and its exact peak.

These rules are proved of the parts that do the counting, and not of reading the files or printing the report. The rules on sessions, refusals and lockouts also rely on those parts being handed each reader's sign-outs, timeouts and refusals as they were logged, in the order of time. That is only tested.

The rest is only tested:

- **An unchanged replay gives the real lockouts,** if the log kept to the license. This is tried on logs from a model of the publisher's server, with ties between timeouts and other events, on generated logs that no server wrote, on every short log in a small world of two readers and one seat, and on a million events.
- **The counts of any replay** are compared with a slow model's, which also checks that quick retries make one lockout. The logs have early and late timeouts, missing sign-ins and more readers than seats. Putting their newest rows first has to change nothing, and so does replaying them in very short stretches.
- **The printed report** is compared with slow models on the same kind of logs. That covers its active and idle time, peaks, warnings, verdict, `--details` and `--timeline`.
- **The Renewal section and the CSV** are tested by examples, and on generated logs, where a license has to have the same figures in both and under Replay. Both have to warn of refusals that are left out exactly when a model server's own counts call for it.
- **A short rush doesn't make a renewal over three times as slow.** This is timed on a million events, with the rush at several times of day.
- **The By month section** is tested by examples and on generated logs, and has to change nothing else in the report. Where nothing runs over a month's end, each row has to match the report of that month's part. Where something does, the figures have to match a slow count, and the lockouts and free-seat refusals have to add up to the firm's.
- **Reading the files and the options** is tested by examples, padded cells and damaged files. Generated blank rows and unused columns have to change nothing, and generated mistakes in a header have to name its line. Two firms' generated logs go through the whole command, which has to print their servers' counts.

The proofs rely on each event's time being before the year 10000, which is checked at run time. The command refuses a later one as a mistake in the file.

## Working on the code

`stet prove --thorough` checks the proofs, and `stet test --thorough --scripts` runs the tests. [NOTES.md](NOTES.md) lists the rules that a change has to keep.

- src/input.stet reads the files, and src/history.stet rebuilds what happened from them.
- src/replay.stet replays that history. It goes by stretches (stretch.stet), in which agenda.stet orders the readers' steps and house.stet takes each one.
- src/renewal.stet, src/months.stet and src/doubts.stet work out the recommendation, the months and the warnings. The files in src/output/ put the figures into words.
- A module's tests are beside it. Those in src/end_to_end/ run the whole command through the helpers in src/main.tests, and the scripts in test/ run the built program.
