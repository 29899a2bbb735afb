// A model of the publisher's server, which keeps to the license. It writes a log, and separately
// notes the truth that the program should recover from that log. It uses none of the program's
// logic.
import ./events { Event, Kind }
import ./firms { Firm, License }
import ./helpers { Person, instant }
import ./history { Thresholds }

pub type Action = browse | leave | hit_glitch
pub type Pause = Int where 0 <= it <= 12
pub type FewSeats = Int where 1 <= it <= 3

// A timeout to replay the server's log with, on either side of its own.
pub type TrialMinutes = Int where 1 <= it <= 25

// Someone acts, `pause` minutes after the last move. If the server logs its timeouts, a quick move
// comes before those that other readers have in the same minute.
pub data Move { pause: Pause, person: Person, action: Action, is_quick: Bool }

pub const timeout_minutes = 20
const retry_minutes = 10
const active_minutes = 5

// The program has to be given these to agree with the server's counts. They're also its defaults.
pub const thresholds = Thresholds { retry_gap: retry_minutes * 1m, idle_after: active_minutes * 1m }

pub data Truth {
  sessions: Int = 0,
  peak: Int = 0,
  held_minutes: Int = 0,
  active_minutes: Int = 0,
  abandoned_minutes: Int = 0,
  lockouts: Int = 0,
  gave_up: Int = 0,
  full_refusals: Int = 0,
  free_refusals: Int = 0,
  own_seat_refusals: Int = 0,
}

type Server {
  firm: Firm,
  logs_timeouts: Bool,
  now: Int = 0,
  lines: Size = 0,
  last_request: Map<Person, Int> = Map(),  // for those who hold a seat
  last_refusal: Map<Person, Int> = Map(),  // for those who are locked out
  truth: Truth = Truth {},
}

fn Server.log(edit self, person: Person, kind: Kind) {
  @lines += 1
  @firm.readers.get_or_insert(person.name, []).push(Event { at: instant(@now, @lines), kind })
}

fn Server.time_out_if_due(edit self, person: Person) {
  if @last_request.get(person) == @now - timeout_minutes {
    _ = @last_request.swap_remove(person)
    @truth.abandoned_minutes += timeout_minutes - active_minutes
    if @logs_timeouts { @log(person, :timeout) }
  }
}

fn Server.sweep(edit self) {
  for person in Person.all { @time_out_if_due(person) }
}

fn Server.tick(edit self) {
  @sweep()
  @truth.held_minutes += @last_request.size
  @truth.active_minutes += @last_request.values().count(at => @now - at < active_minutes)
  @now += 1
  for person in Person.all {
    if @last_refusal.get(person) == @now - retry_minutes - 1 {
      _ = @last_refusal.swap_remove(person)
      @truth.gave_up += 1
    }
  }
}

fn Server.refuse(edit self, person: Person) {
  @log(person, :refusal)
  if @last_refusal.has(person) { @last_refusal[person] = @now }
  if @last_request.size < @firm.license.seats {
    @truth.free_refusals += 1
  } else if @last_request.has(person) {
    @truth.own_seat_refusals += 1
  } else {
    @truth.full_refusals += 1
    if @last_refusal.put(person, @now) is none { @truth.lockouts += 1 }
  }
}

fn Server.browse(edit self, person: Person) {
  has_seat = @last_request.has(person)
  if not has_seat and @last_request.size == @firm.license.seats { return @refuse(person) }
  @log(person, if has_seat { :page } else { :sign_in })
  if not has_seat { @truth.sessions += 1 }
  @last_request[person] = @now
  _ = @last_refusal.swap_remove(person)
  @truth.peak = max(@truth.peak, @last_request.size)
}

pub fn serve(moves: [Move], seats: FewSeats, logs_timeouts: Bool) -> (Firm, Truth) {
  license = License { seats, timeout: timeout_minutes * 1m }
  var server = Server { firm: Firm { license, readers: Map() }, logs_timeouts }
  for move in moves {
    for _ in 0..move.pause { server.tick() }
    if logs_timeouts and move.is_quick {
      server.time_out_if_due(move.person)
    } else {
      server.sweep()
    }

    match move.action {
      :browse => server.browse(move.person)
      :hit_glitch => server.refuse(move.person)
      :leave => if server.last_request.swap_remove(move.person) is not none {
        server.log(move.person, :sign_out)
      }
    }
  }

  for _ in 0..=timeout_minutes { server.tick() }
  (server.firm, server.truth)
}
