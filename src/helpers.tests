import ./choice { Choice, Symbol }
import ./feed { Feed }
import ./message { Terms }
import ./source { Source }

pub fn terms_of(quantity: Size, symbol: Str = "ACME") -> Terms {
  message.parse_terms("{symbol} buy 10 {quantity}") else panic("these terms are valid")
}

pub fn choice_of(symbols: Str) -> Choice {
  Choice.of(symbols.words().map(symbol => Symbol("{symbol}"))) else panic("there's a symbol")
}

// Applies these lines as if the source had sent them. A refresh has to be whole within one call.
pub fn publish(edit feed: Feed, lines: [Str]) {
  var source = Source.new()
  for line in lines { source.receive("{line}\n") }
  while source.next() is some(event) { feed.apply(event) }
  feed.drop_far_backlog()
}

// Stands in for work that takes time, by moving on whenever it's read.
pub shared type TickingClock { pub tick: Duration, pub elapsed: Duration = 0s }

pub TickingClock is Clock {
  fn now(self) -> Moment { Moment.epoch() + @elapsed }
  fn monotonic_micros(self) -> Int { @elapsed.micros() }

  fn monotonic(edit self) -> MonotonicTime {
    @elapsed += @tick
    MonotonicTime.distant_past() + @elapsed
  }
}
