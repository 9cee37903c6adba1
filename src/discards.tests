import ./book { Book }
import ./helpers { TickingClock }
import ./message { Update }

with Clock = TickingClock { tick: 100us }

// Frees 20 lists of 1,024 shards, at a tick each, and returns how long the longest slice took.
fn Discards.do_two_seconds_of_work(edit self, turn_time: Duration) -> Duration {
  for _ in 0..20 { @add_listing(Book.new().listing()) }

  var longest = 0s
  while not @listings.is_empty() {
    start = Clock.elapsed
    @free_slice()
    longest = max(longest, Clock.elapsed - start)
    Clock.elapsed += turn_time
  }

  longest
}

test "slices grow to finish in a few seconds beside a busy source, and are short otherwise" {
  var discards = Discards.new()
  expect discards.do_two_seconds_of_work(turn_time: each(1ms, 3ms)) == 4100us
  expect 2s < Clock.elapsed < 6s

  expect discards.do_two_seconds_of_work(turn_time: 100us) == 600us
}

test "a long backlog takes several slices" {
  var backlog = Backlog.new(), discards = Discards.new()
  for sequence in 1..=50_000 { backlog.push(Update { sequence, id: 7, action: :remove }) }
  discards.add_backlog(backlog)
  for left in [1, 0] {
    discards.free_slice()
    expect discards.count() == left
  }
}
