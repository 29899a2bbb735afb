// Finds the reasons to check a firm's log before relying on its figures.
import ./history { History }
import ./renewal { Renewal }

// A sign that the log is incomplete, or that the license isn't the one that the server enforced.
pub type Doubt =
  | missing_sign_ins(count: Int)
  | stray_ends(count: Int)
  | mistimed_timeouts(count: Int, worst: Duration)
  | overfull(length: Duration)

pub fn about_log(past: History) -> List<Doubt> {
  var found = List<Doubt>()
  if past.missing_sign_ins > 0 { found.push(:missing_sign_ins(past.missing_sign_ins)) }
  if past.stray_ends > 0 { found.push(:stray_ends(past.stray_ends)) }

  errors = timeout_errors(past)
  if errors.max() is some(worst) { found.push(:mistimed_timeouts(errors.size, worst)) }

  held = past.occupancy.held
  if held.peak() > past.license.seats {
    found.push(:overfull(held.time_with_at_least(past.license.seats + 1)))
  }

  found
}

// How far each logged timeout was from the license's, where they differ.
fn timeout_errors(past: History) -> List<Duration> {
  past.readers
    .flat_map(reader => reader.sessions.filter(session => session.ending == :timed_out))
    .map(session => (session.end.time - session.last_request().time - past.license.timeout).abs())
    .filter(error => error > 0s)
}

// The log can't say why a reader was refused while a seat was free, so no replay counts them. But
// the firm may have had fewer seats then. Returns their number if they alone could miss the target.
pub fn refusals_left_out(past: History, planned: Renewal) -> Int? {
  count = past.count_refusals(:seat_free)
  if count > planned.lockouts_allowed { count } else { none }
}

pub fn needs_check(past: History, planned: Renewal?) -> Bool {
  not about_log(past).is_empty()
    or (planned is some(found) and refusals_left_out(past, found) is not none)
}
