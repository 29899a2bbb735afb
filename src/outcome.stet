// The figures of a replay, or of one stretch of it.

pub data Outcome {
  lockouts: Int = 0,
  gave_up: Int = 0,   // lockouts in which the reader never got in
  cut_offs: Int = 0,  // times that a reader came back from a pause to find the session timed out
  peak: Size = 0,
}

pub fn Outcome.plus(self, later: Outcome) -> Outcome {
  Outcome {
    lockouts: @lockouts + later.lockouts,
    gave_up: @gave_up + later.gave_up,
    cut_offs: @cut_offs + later.cut_offs,
    peak: max(@peak, later.peak),
  }
}
