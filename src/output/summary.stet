// Writes the top of a firm's report: its heading, Occupancy, Refusals and "Check the log".
import printf
import ../doubts
import ../history { History }
import ./wording { columns, duration, micros, number, section, share }

pub fn describe(name: Str, past: History) -> Text {
  seats = past.license.seats.with_noun("seat", "seats")
  readers = past.readers.size.with_noun("reader", "readers")
  timeout = duration(past.license.timeout)
  "{printf.replace_control_chars(name)}: {seats}, {timeout} idle timeout, {readers}\n"
    + section("Occupancy", seat_use(past))
    + section("Refusals", refusals(past))
    + section("Check the log", warnings(past).join("\n"))
}

fn seat_use(past: History) -> Text {
  seats = past.occupancy
  held = seats.held.total_micros()
  active = seats.active.total_micros()
  abandoned = seats.abandoned.total_micros()
  paused = held - active - abandoned
  rows: List<List<Text>> = [
    [
      "Sessions",
      "{number(seats.held.spans.size)} ({number(seats.abandoned.spans.size)} abandoned)",
    ],
    ["Most seats held at once", number(seats.held.peak())],
    ["Most seats active at once", number(seats.active.peak())],
    ["Time with no seat free", duration(seats.held.time_with_at_least(past.license.seats))],
    ["Seat time active", "{micros(active)} ({share(active, held)})"],
    ["Seat time idle, paused", "{micros(paused)} ({share(paused, held)})"],
    ["Seat time idle, abandoned", "{micros(abandoned)} ({share(abandoned, held)})"],
  ]

  columns(rows, text_columns: 2)
}

fn refusals(past: History) -> Text {
  all = past.lockouts()
  tries = past.count_refusals(:full).with_noun("refusal", "refusals")
  beside_abandoned = all.count(lockout => past.occupancy.abandoned.count_at(lockout.start()) > 0)
  rows: List<List<Text>> = [
    ["Lockouts", "{number(past.count_lockouts())} (from {tries})"],
    ["  where the reader gave up", number(all.count(lockout => lockout.gave_up()))],
    ["  begun while a seat was abandoned", number(beside_abandoned)],
    ["Readers locked out", number(past.readers.count(reader => not reader.lockouts.is_empty()))],
    ["Refusals while a seat was free", number(past.count_refusals(:seat_free))],
    ["Refusals of a reader who had a seat", number(past.count_refusals(:own_seat))],
  ]

  columns(rows, text_columns: 2)
}

fn warnings(past: History) -> List<Text> {
  doubts.about_log(past).map(doubt => match doubt {
    :missing_sign_ins(count) => "Sessions that begin with a page request: {number(count)}"
    :stray_ends(count) => "Sign-outs and timeouts with no session to end: {number(count)}"
    :mistimed_timeouts(count, worst) =>
      "Timeouts logged early or late: {number(count)}, by up to {duration(worst)}"
    :overfull(length) => "More readers were signed in than there are seats, for {duration(length)}"
  })
}
