import ./publisher { FewSeats, Move, Truth, serve, thresholds }

const micros_per_minute = 60_000_000

test "the history is what the server saw" (
  moves: List<Move>,
  seats: FewSeats,
  logs_timeouts: Bool,
) {
  (firm, truth) = serve(moves, seats, logs_timeouts)
  past = History(firm, thresholds)
  expect truth == Truth {
    sessions: past.readers.sum(reader => reader.sessions.size),
    peak: past.occupancy.held.peak(),
    held_minutes: Int(past.occupancy.held.total_micros() / micros_per_minute),
    active_minutes: Int(past.occupancy.active.total_micros() / micros_per_minute),
    abandoned_minutes: Int(past.occupancy.abandoned.total_micros() / micros_per_minute),
    lockouts: past.count_lockouts(),
    gave_up: past.readers.sum(reader => reader.lockouts.count(lockout => lockout.session is none)),
    full_refusals: past.count_refusals(:full),
    free_refusals: past.count_refusals(:seat_free),
    own_seat_refusals: past.count_refusals(:own_seat),
  }
}
