#!/usr/bin/env python3
# A short rush mustn't make a large firm's renewal much slower. The firm has 700 seats, and five
# weeks of 2,000 readers. Times are the processor's, since other scripts run beside this one.
import datetime, os, random, resource, subprocess

START = datetime.date(2026, 1, 5)
HOUR = 3600
DAY = 24 * HOUR
DATES = [str(START + datetime.timedelta(day)) for day in range(40)]


def row(t, who, event):
    return f"{DATES[t // DAY]}T{t // HOUR % 24:02}:{t // 60 % 60:02}:{t % 60:02}Z,A,r{who},{event}\n"


# A million events, with no refusals.
def office_hours():
    r = random.Random(1)
    for day in range(35):
        if day % 7 > 4: continue
        for who in range(2000):
            for hour in 8, 13:
                t = day * DAY + hour * HOUR + r.randrange(3 * HOUR)
                yield row(t, who, "sign_in")
                for _ in range(8):
                    t += min(1500, 1 + int(r.expovariate(1 / 200)))
                    yield row(t, who, "page")
                if r.random() < 0.6: yield row(t + 60, who, "sign_out")
                else: yield row(t + 1800, who, "timeout")


# They all try within ten minutes, and 1,300 are refused.
def rush(start):
    return "".join(
        row(start + who // 200 * 60 + who % 200 // 4, who, "sign_in" if who < 700 else "refusal")
        for who in range(2000)
    )


# Returns the firm's row and the seconds that it took. The program is stopped at the limit.
def renew(log, limit):
    with open("log.csv", "w") as file: file.write("time,firm,reader,event\n" + log)
    before = sum(os.times()[2:4])
    ran = subprocess.run(
        [os.environ["PROGRAM"], "licenses.csv", "log.csv", "--target", "2%", "--csv"],
        preexec_fn=lambda: resource.setrlimit(resource.RLIMIT_CPU, (int(limit) + 1,) * 2),
        stdout=subprocess.PIPE,
        text=True,
    )

    seconds = sum(os.times()[2:4]) - before
    assert seconds <= limit, f"it took over {limit:.1f} s"
    assert ran.returncode == 0
    return ran.stdout.splitlines()[1], seconds


with open("licenses.csv", "w") as file: file.write("firm,seats,timeout_minutes\nA,700,30\n")

log = "".join(office_hours())
calm, seconds = renew(log, limit=120)
assert calm == "A,700,30,100000,0,0,389,15,1785,8842,no", calm
busy, _ = renew(log + rush(15 * DAY + 19 * HOUR), limit=3 * seconds)
assert busy == "A,700,30,102000,1300,0,402,15,2000,8862,no", busy

# The same goes for a rush at any time, from the log's start to its end, and at a firm that's never
# quiet. This one has three more readers, who take turns around the clock.
draw = random.Random(2)
log += "".join(
    row(t, 2000 + t // (8 * HOUR) % 3, "page") for t in range(HOUR, 35 * DAY, 4 * 60)
)

_, seconds = renew(log, limit=120)
weekday = 7 * draw.randrange(5) + draw.randrange(5)
at_work = weekday * DAY + draw.randrange(9 * HOUR, 16 * HOUR)
for start in 0, at_work, draw.randrange(35 * DAY), 35 * DAY:
    renew(log + rush(start), limit=3 * seconds)
