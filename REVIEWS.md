# Reviews

## 2027-01-08, at fb48961

No wrong figure was found. There are two small bugs, and both refuse a good file with an error.

### What I tried
- 14,000 generated firms against a separate model, with many ties, mixed zones and a year's end. Half kept to the license and half were messy. The replays, the CSV's recommendation and the By month rows all matched. Reordering rows changed nothing, and nor did `--by-month` outside its section.
- Odd times (years 0000 and 9999, a leap second, nanoseconds), odd names and CSV, the edges of each option, files cut short or given twice, links, pipes, a full disk, and the program's own output as input.
- Size, on four cores. Ten million events took 18 s and 2.4 GB with `--by-month`, and 70 s with `--target 0.5%`. The slowest year of 200 readers that I could make took 31 s. 50,000 firms, half a million retries, and a million events at one instant each took under 5 s.

### Bugs
**1. A file is refused if two of its unused columns have the same name.** With any log, these licenses:

    firm,seats,timeout_minutes,note,note
    A,1,30,x,y

should give A's report, since README.md says that other columns are ignored. The program exits with 1: `two columns have the same name, on line 1`. A log is refused in the same way. So is the header `time,firm,reader,event, , ` (with a space after each of the last two commas), though `time,firm,reader,event,,` is accepted.

**2. A line with nothing but spaces gets a file refused.** With any log, the licenses from

    printf 'firm,seats,timeout_minutes\nA,1,30\n \n'

should give A's report, since README.md says that spaces around a cell are ignored, and both an empty line and ` , , ` are skipped. The program exits with 1: `a row has a different number of cells than the header, on line 3`. A log is refused in the same way.

### For the owner to decide
These follow README.md and NOTES.md, but could mislead a user. The timeout is 30m in each.

- **A renewal can drop seats from a firm whose readers were refused, with `check_log` at `no`.** There are 2 seats. Ann is in from 9:00 to 9:04, Bob is refused at 9:01 and Cy at 9:02. `--target 0 --csv` recommends 1 seat, with no lockouts, since refusals while a seat was free aren't replayed. A log looks like this if the firm had only 1 seat at the time, and has bought another since. The only sign is `free_seat_refusals`, and the Renewal section has none. Should such refusals set `check_log`?
- **The CSV hides refusals of a reader who had a seat.** There's 1 seat. Ann signs in at 9:00, and is refused at 9:10 and 9:20. The row has no lockouts, no free-seat refusals and `check_log` at `no`, just as if nobody had been turned away.
- **A recommendation assumes that the server times out punctually.** There's 1 seat. Ann signs in at 9:00 and is timed out at 9:40, and Bob is refused at 9:35. `--target 0` recommends the very license that locked Bob out. `check_log` is `yes`.
- **A month's peak can be below the seats held in it.** Two readers sign in at 23:50 and 23:51 on November 30, and sign out at 00:10 and 00:15. December's peak is 0. One page request at 00:01 would make it 2.
- **Repeated rows count twice.** The sample log, given twice under one header, has twice the refusals and the same lockouts. It's flagged only by its repeated sign-outs and timeouts, so overlapping exports without those get no warning.
- **A mistyped year gets no warning.** One row in 2062, in a log of November 2026, gives 433 rows under By month.
- **A firm's name goes into the CSV as it is,** even `=1+1` or a terminal's escape code. The last ticket lets this stand.

## 2027-01-08, at dcbebcd

This looked where the review above didn't. No wrong figure was found. There are three more bugs: one busy evening makes a large firm's renewal very slow, and two small ones are about a file's header. The two bugs above are still there.

### What I tried
- 12,000 generated firms against a separate model of Occupancy, Refusals, "Check the log", the Replay rows, `--details` and `--timeline`. The logs were messy and shuffled, with many ties. `--retry-gap`, `--idle-after` and `--timeout` ran from 1s to 1h. Every figure matched, and rule 6 held wherever a log kept to the license.
- Files as other programs export them: byte-order marks, Latin-1, UTF-16, bare CRs, stray quotes, line breaks in cells, and columns with nearly the same name. Control characters in readers' names, and twenty ways to write a TIME.
- Renewals for 2,000 readers, and with 60 timeouts on offer. Ten million events with `--details --timeline --by-month` took 11 s and 1.7 GB. All times are on four cores.

### Bugs
**1. One busy evening turns a large firm's renewal from seconds into minutes.** The license is `A,700,30`. This writes five weeks of 2,000 readers, a million events with no refusals. Then it adds one evening on which they all try within ten minutes, so 700 get in and 1,300 are refused:

    import datetime, random
    r = random.Random(1)
    print("time,firm,reader,event")
    def row(day, t, who, event):
        print(f"{day}T{t//3600:02}:{t//60%60:02}:{t%60:02}Z,A,r{who},{event}")
    for d in range(35):
        day = datetime.date(2026, 1, 5) + datetime.timedelta(d)
        if day.weekday() > 4: continue
        for who in range(2000):
            for hour in 8, 13:
                t = hour * 3600 + r.randrange(3 * 3600)
                row(day, t, who, "sign_in")
                for _ in range(8):
                    t += min(1500, 1 + int(r.expovariate(1 / 200)))
                    row(day, t, who, "page")
                if r.random() < 0.6: row(day, t + 60, who, "sign_out")
                else: row(day, t + 1800, who, "timeout")
    for who in range(2000):  # the busy evening
        t = 19 * 3600 + who // 200 * 60 + who % 200 // 4
        row("2026-01-20", t, who, "sign_in" if who < 700 else "refusal")

Without the evening, `--target 2% --csv` takes about 5 s and recommends 389 seats. With it, the time should be about the same, since it adds 0.2% to the rows and is over within an hour. The program took 109 s in one run and 165 s in another, and recommends 402 seats. A year of this firm (364 days, ten million events) with `--target 1% --csv` takes 58 s without the evening. With it, I stopped the program after 9 minutes, with no answer. README.md does say that there's a replay for each seat, but it gives times only for 200 readers, and the ticket's one minute was for that size too.

**2. A blank spreadsheet row above the header gets a file refused.** With any log, the licenses from

    printf ',,\nfirm,seats,timeout_minutes\nA,1,30\n'

should give A's report, since an empty first line is skipped, and so is `,,` anywhere below the header. The program exits with 1: `firm: there's no column with this name (no field matches '' or '' or ''), on line 2`. A log is refused in the same way.

**3. A mistake in the header is put on the wrong line.** The licenses from

    printf 'firm,seats,timeout\nA,1,30\n'

should be refused "on line 1", since README.md says that a mistake's line is named. The program says `timeout_minutes: there's no column with this name (no field matches 'timeout'), on line 2`, and there's nothing wrong on line 2. With two empty lines after the header it says line 4. The other way round, a log of `\n\ntime,firm,reader\n` is refused on line 1, though its header is on line 3.

### For the owner to decide
There's 1 seat and a 30m timeout in each.

- **With an even number of sessions, the "median" is the longer of the middle two, and that can add a seat.** Ann is in from 9:00 to 9:02, and Cy from 9:20 to 9:48. Bob is refused at 9:01, and Dee at 9:21. The usual median is 15m, so 2 seats would do. The program uses 28m, and `--target 0` recommends 3. Neither README.md nor NOTES.md says which median is meant. It matters most for a firm with few sessions.
- **A reader who comes back only to sign out is never cut off.** Ann signs in at 9:00 and signs out at 9:25, and Bob is refused at 9:10. The report calls her idle time "paused", and README.md's cut-off is a reader who "came back from a pause to find the session gone". But every shorter timeout shows none, so `--target 0 --cut-offs 0` recommends 10m.
- **A longer `--timeout` keeps a seat after a late sign-out.** Ann signs in at 9:00 and signs out at 9:35, and Bob is in from 9:40 to 9:45. `--timeout 60m` locks Bob out, though Ann's sign-out would have been in time under that license. NOTES.md drops a late sign-out by the firm's own timeout. The report does have "Check the log".
- **One reader, spelled two ways, is two lockouts with no warning.** Ann signs in at 9:00, `bob` is refused at 9:01 and `Bob` at 9:02. `--target 0` recommends 3 seats and not 2, with `check_log` at `no`. A no-break space after the name does the same, and can't be seen. This would matter if the log has names as readers typed them.
