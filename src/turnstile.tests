import ./helpers { publish }

test "the wait goes by how much of the list may have been copied, and has a limit" {
  (changes, pause) = each((0, 0s), (512, 500us), (1024, 1ms), (3000, 1ms))
  (inflow, pauses) = each((Inflow.steady, 1), (Inflow.ahead, 4))
  var feed = Feed.new(0), turnstile = Turnstile.new()
  for id in 1..=5000 { publish(edit feed, ["add {id} {id} A buy 1 1"]) }

  start = Clock.monotonic()
  expect turnstile.admits(feed, inflow, false, start)
  for id in 1..=changes { publish(edit feed, ["change {5000 + id} {id} A buy 1 2"]) }

  expect turnstile.admits(feed, :over, false, start)
  due = start + pause * pauses
  if changes > 0 { expect not turnstile.admits(feed, inflow, false, due - 1us) }
  expect turnstile.admits(feed, inflow, false, due)
}

test "a fourth group waits until the sifting has finished, unless the feed is quiet" {
  changes = each(1, 1024)
  var feed = Feed.new(0), turnstile = Turnstile.new(), now = Clock.monotonic()
  for group in 1..=4 {
    expect turnstile.admits(feed, :steady, group > 1, now) == (group < 4 or changes == 1)
    for _ in 0..changes {
      id = feed.state.sequence + 1
      publish(edit feed, ["add {id} {id} A buy 1 1"])
    }

    now += 1s
  }

  expect turnstile.admits(feed, :steady, false, now)
}
