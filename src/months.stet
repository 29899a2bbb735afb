// Divides what happened at one firm among the calendar months, in UTC.
import time { YearMonth }
import ./coverage { Coverage }
import ./events { Instant }
import ./firms { Firm }
import ./history { History }
import ./lockouts { Lockout, never_got_in }
import ./sessions { Session }

pub data Figures {
  month: YearMonth,
  sessions: Int,
  lockouts: Int,
  gave_up: Int,
  free_seat_refusals: Int,
  peak: Int,
}

fn month_of(at: Instant) -> YearMonth { time.date(at.time).year_month() }

spec fn has_event(firm: Firm, month: YearMonth) -> Bool {
  any _, log in firm.readers {
    any event in log { month_of(event.at) == month }
  }
}

fn from_to(first: YearMonth, last: YearMonth) -> List<YearMonth> {
  proved require first <= last
  claim result.size == first.months_until(last) + 1
  claim every i, month in result { first.months_until(month) == i }
  claim result[0] == first and result[result.size - 1] == last
  claim every month: YearMonth {
    if first <= month <= last { result[first.months_until(month)] == month }
  }

  List.filled_by(first.months_until(last) + 1, i => {
    first.plus_months(i) else panic("it's no later than the last month")
  })
}

// This takes the firm, since its history leaves out the sign-outs and timeouts that end nothing.
pub fn covered(firm: Firm) -> List<YearMonth> {
  // The months follow one another, oldest first, so none is skipped or repeated.
  claim every i, month in result { result[0].months_until(month) == i }

  // No event falls outside them, and they run no further than the events do.
  claim every _, log in firm.readers, event in log { result.has(month_of(event.at)) }
  claim result.is_empty()
    or (has_event(firm, result[0]) and has_event(firm, result[result.size - 1]))

  logged = firm.readers.values().flat_map(log => log.map(event => month_of(event.at)))
  first = logged.min() else return []
  last = logged.max() else return []
  from_to(first, last)
}

fn count_by_month(instants: [Instant]) -> Map<YearMonth, Int> {
  claim every month: YearMonth {
    (result.get(month) else 0) == instants.count(at => month_of(at) == month)
  }

  var counts = Map<YearMonth, Int>()
  for at in instants { counts.increment(month_of(at)) }
  counts
}

fn peak_by_month(instants: [Instant], held: Coverage) -> Map<YearMonth, Int> {
  claim every at in instants { (result.get(month_of(at)) else 0) >= held.count_at(at) }

  var peaks = Map<YearMonth, Int>()

  // On a large log, looking up the seats in order saves more time than the sort takes.
  in_order = instants.sorted()
  for i, at in in_order {
    invariant every k in 0..i {
      (peaks.get(month_of(in_order[k])) else 0) >= held.count_at(in_order[k])
    }

    edit peak = peaks.get_or_insert(month_of(at), 0)
    peak = max(peak, held.count_at(at))
  }

  // Without this step, the proof takes a minute.
  prove every at in instants { in_order.has(at) }
  peaks
}

// A session's first request in each month in which it has any.
fn first_requests(session: Session) -> List<Instant> {
  session.requests.chunks_by(request => month_of(request)).map(run => run[0])
}

spec fn all_lockouts(past: History) -> [Lockout] {
  past.readers.flat_map(reader => reader.lockouts)
}

// `past` is the whole log's history. Rebuilding each month's part would split a run of retries at
// the month's end, and free the seats that were still held.
pub fn divide(past: History, months: [YearMonth]) -> List<Figures> {
  claim result.map(row => row.month) == months

  // A lockout counts only where it began, however far its retries run into the next month.
  claim every row in result {
    row.lockouts == all_lockouts(past).count(lockout => month_of(lockout.tries[0].at) == row.month)
  }

  claim every row in result {
    row.gave_up == all_lockouts(past)
      .count(lockout => never_got_in(lockout) and month_of(lockout.tries[0].at) == row.month)
  }

  // A month's end never changes why a reader was refused.
  claim every row in result {
    row.free_seat_refusals == past.readers
      .flat_map(reader => reader.refusals)
      .count(refusal => refusal.cause == :seat_free and month_of(refusal.at) == row.month)
  }

  // A month never looks as if it had room when a reader was turned away from a full house.
  claim every row in result, refusal in past.readers.flat_map(reader => reader.refusals) {
    if month_of(refusal.at) == row.month { row.peak >= past.occupancy.held.count_at(refusal.at) }
  }

  arrivals =
    past.readers.flat_map(reader => reader.sessions.flat_map(session => first_requests(session)))
  all = past.lockouts()
  refusals = past.readers.flat_map(reader => reader.refusals)

  sessions = count_by_month(arrivals)
  lockouts = count_by_month(all.map(lockout => lockout.start()))
  gave_up = count_by_month(all.filter(lockout => lockout.gave_up()).map(lockout => lockout.start()))
  seat_free = count_by_month(
    refusals.filter(refusal => refusal.cause == :seat_free).map(refusal => refusal.at)
  )

  // Only a new session takes a seat, so no later request can find more of them held.
  peaks = peak_by_month(arrivals + refusals.map(refusal => refusal.at), past.occupancy.held)
  months.map(month => Figures {
    month,
    sessions: sessions.get(month) else 0,
    lockouts: lockouts.get(month) else 0,
    gave_up: gave_up.get(month) else 0,
    free_seat_refusals: seat_free.get(month) else 0,
    peak: peaks.get(month) else 0,
  })
}
