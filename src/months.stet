// Divides what happened at one firm among the calendar months, in UTC.
import time { YearMonth }
import ./coverage { Coverage }
import ./events { Instant }
import ./firms { Firm }
import ./history { History }
import ./sessions { Session }

pub data Figures {
  month: YearMonth,
  sessions: Int,
  lockouts: Int,
  gave_up: Int,
  free_seat_refusals: Int,
  peak: Int,
}

fn month_of(at: Instant) -> YearMonth { time.date(at.time).year_month() }

// This takes the firm, since its history leaves out the sign-outs and timeouts that end nothing.
pub fn covered(firm: Firm) -> List<YearMonth> {
  var logged = List<YearMonth>()
  for _, log in firm.readers {
    for event in log { logged.push(month_of(event.at)) }
  }

  first = logged.min() else return []
  last = logged.max() else return []
  first.through(last)
}

fn count_by_month(instants: [Instant]) -> Map<YearMonth, Int> {
  var counts = Map<YearMonth, Int>()
  for at in instants { counts.increment(month_of(at)) }
  counts
}

fn peak_by_month(instants: [Instant], held: Coverage) -> Map<YearMonth, Int> {
  var peaks = Map<YearMonth, Int>()

  // On a large log, looking up the seats in order saves more time than the sort takes.
  for at in instants.sorted() {
    edit peak = peaks.get_or_insert(month_of(at), 0)
    peak = max(peak, held.count_at(at))
  }

  peaks
}

// A session's first request in each month in which it has any.
fn first_requests(session: Session) -> List<Instant> {
  session.requests.chunks_by(request => month_of(request)).map(run => run[0])
}

// `past` is the whole log's history. Rebuilding each month's part would split a run of retries at
// the month's end, and free the seats that were still held.
pub fn divide(past: History, months: [YearMonth]) -> List<Figures> {
  arrivals =
    past.readers.flat_map(reader => reader.sessions.flat_map(session => first_requests(session)))
  all = past.readers.flat_map(reader => reader.lockouts)
  refusals = past.readers.flat_map(reader => reader.refusals)

  sessions = count_by_month(arrivals)
  lockouts = count_by_month(all.map(lockout => lockout.start()))
  gave_up =
    count_by_month(all.filter(lockout => lockout.session is none).map(lockout => lockout.start()))
  seat_free = count_by_month(
    refusals.filter(refusal => refusal.cause == :seat_free).map(refusal => refusal.at)
  )

  // Only a new session takes a seat, so no later request can find more of them held.
  peaks = peak_by_month(arrivals + refusals.map(refusal => refusal.at), past.occupancy.held)
  months.map(month => Figures {
    month,
    sessions: sessions.get(month) else 0,
    lockouts: lockouts.get(month) else 0,
    gave_up: gave_up.get(month) else 0,
    free_seat_refusals: seat_free.get(month) else 0,
    peak: peaks.get(month) else 0,
  })
}
