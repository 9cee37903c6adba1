import ./book { Book }
import ./helpers { TickingClock }

with Clock = TickingClock { tick: 100us }

fn Discards.time_slice(edit self) -> Duration {
  start = Clock.elapsed
  @free_slice()
  Clock.elapsed - start
}

test "slices are short for a second, then longer until all is freed, and then short again" {
  var discards = Discards.new()
  for _ in 0..2 {
    for _ in 0..20 { discards.add(Book.new().listing()) }

    start = Clock.elapsed
    while Clock.elapsed - start < 1s { expect discards.time_slice() == 600us }
    expect discards.time_slice() == 4100us
    while not discards.listings.is_empty() { expect discards.time_slice() <= 4100us }

    // That's 20 lists of 1,024 shards, at a tick each.
    expect 2s < Clock.elapsed - start < 3s
    expect discards.time_slice() == 0s
  }
}
