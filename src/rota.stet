// Shares a limited time in each turn among numbered jobs, such as clients' requests, readers that
// are behind or excerpts to sift. When the time runs out, the next turn goes on from there.

pub type Rota {
  time_per_turn: Duration,
  // The index of the job that this turn starts from.
  first: Size = 0,
  deadline: MonotonicTime? = none,
  first_put_off: Size? = none,
}

pub fn Rota.new(time_per_turn: Duration) -> Rota { Rota { time_per_turn } }

// Whether the job at this index has to wait for a later turn. Ask in the order of the indexes.
pub fn Rota.puts_off(edit self, index: Size) -> Bool {
  if index < @first or @first_put_off is not none { return true }
  now = Clock.monotonic()
  deadline = @deadline else (now + @time_per_turn)
  @deadline = deadline
  if now > deadline { @first_put_off = index }
  now > deadline
}

pub fn Rota.end_turn(edit self) {
  self = Rota { time_per_turn: @time_per_turn, first: @first_put_off else 0 }
}
