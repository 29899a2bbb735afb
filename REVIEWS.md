# Reviews

## 2027-01-08, at fb48961

No wrong figure was found. There are two small bugs, and both refuse a good file with an error.

### What I tried
- 14,000 generated firms against a separate model, with many ties, mixed zones and a year's end. Half kept to the license and half were messy. The replays, the CSV's recommendation and the By month rows all matched. Reordering rows changed nothing, and nor did `--by-month` outside its section.
- Odd times (years 0000 and 9999, a leap second, nanoseconds), odd names and CSV, the edges of each option, files cut short or given twice, links, pipes, a full disk, and the program's own output as input.
- Size, on four cores. Ten million events took 18 s and 2.4 GB with `--by-month`, and 70 s with `--target 0.5%`. The slowest year of 200 readers that I could make took 31 s. 50,000 firms, half a million retries, and a million events at one instant each took under 5 s.

### Bugs
**1. A file is refused if two of its unused columns have the same name.** With any log, these licenses:

    firm,seats,timeout_minutes,note,note
    A,1,30,x,y

should give A's report, since README.md says that other columns are ignored. The program exits with 1: `two columns have the same name, on line 1`. A log is refused in the same way. So is the header `time,firm,reader,event, , ` (with a space after each of the last two commas), though `time,firm,reader,event,,` is accepted.

**2. A line with nothing but spaces gets a file refused.** With any log, the licenses from

    printf 'firm,seats,timeout_minutes\nA,1,30\n \n'

should give A's report, since README.md says that spaces around a cell are ignored, and both an empty line and ` , , ` are skipped. The program exits with 1: `a row has a different number of cells than the header, on line 3`. A log is refused in the same way.

### For the owner to decide
These follow README.md and NOTES.md, but could mislead a user. The timeout is 30m in each.

- **A renewal can drop seats from a firm whose readers were refused, with `check_log` at `no`.** There are 2 seats. Ann is in from 9:00 to 9:04, Bob is refused at 9:01 and Cy at 9:02. `--target 0 --csv` recommends 1 seat, with no lockouts, since refusals while a seat was free aren't replayed. A log looks like this if the firm had only 1 seat at the time, and has bought another since. The only sign is `free_seat_refusals`, and the Renewal section has none. Should such refusals set `check_log`?
- **The CSV hides refusals of a reader who had a seat.** There's 1 seat. Ann signs in at 9:00, and is refused at 9:10 and 9:20. The row has no lockouts, no free-seat refusals and `check_log` at `no`, just as if nobody had been turned away.
- **A recommendation assumes that the server times out punctually.** There's 1 seat. Ann signs in at 9:00 and is timed out at 9:40, and Bob is refused at 9:35. `--target 0` recommends the very license that locked Bob out. `check_log` is `yes`.
- **A month's peak can be below the seats held in it.** Two readers sign in at 23:50 and 23:51 on November 30, and sign out at 00:10 and 00:15. December's peak is 0. One page request at 00:01 would make it 2.
- **Repeated rows count twice.** The sample log, given twice under one header, has twice the refusals and the same lockouts. It's flagged only by its repeated sign-outs and timeouts, so overlapping exports without those get no warning.
- **A mistyped year gets no warning.** One row in 2062, in a log of November 2026, gives 433 rows under By month.
- **A firm's name goes into the CSV as it is,** even `=1+1` or a terminal's escape code. The last ticket lets this stand.
