import ./helpers { choice_of, publish }

// Returns a feed with an order in each of A and B, and an excerpt for A with its snapshot's point.
fn measured(far_bytes: Size) -> (Feed, Excerpt, Point) {
  var feed = Feed.new(far_bytes)
  publish(edit feed, ["add 1 7 A buy 1 1", "add 2 8 B buy 1 {"9".repeat(200)}"])
  var excerpt = Excerpt.new(feed, choice_of("A"))
  excerpt.begin_snapshot(feed)
  excerpt.sift()
  snapshot = excerpt.take_snapshot() else panic("it's sifted")
  expect snapshot.order_count == 1 and snapshot.point.sequence == 2
  (feed, excerpt, snapshot.point)
}

fn Excerpt.hear(edit self, edit feed: Feed, lines: [Str]) -> ignorable Discards {
  var discards = Discards.new()
  publish(edit feed, lines)
  @keep_up(feed, edit discards)
  @drop_far_backlog(feed)
  feed.forget_changes()
  discards
}

test "a backlog is weighed, with its skips, against the reader's own snapshot" {
  var (feed, excerpt, point) = measured(0)
  (quantity, kept) = each(("1234", some(39)), ("12345", none))

  // "snapshot 5 1", "order 7 A buy 1 1" and "ready 5" have 39 bytes.
  excerpt.hear(edit feed, ["add 3 9 A buy 1 {quantity}", "skip 4", "change 5 9 B buy 1 1"])
  expect excerpt.journal.bytes_after(point) == kept
}

test "updates to other symbols neither add to a backlog nor push it out" {
  var (feed, excerpt, point) = measured(0)
  excerpt.hear(edit feed, ["change 3 7 A buy 1 2"])
  for sequence in 4..200 { excerpt.hear(edit feed, ["change {sequence} 8 B buy 1 1"]) }
  expect excerpt.journal.version == point.version + 1 and excerpt.journal.bytes_after(point) == 21
}

test "a backlog is weighed as soon as the snapshot is sifted, even if that can't be sent yet" {
  var (feed, _, _) = measured(0)
  var excerpt = Excerpt.new(feed, choice_of("A"))
  point = Point { version: excerpt.journal.version, sequence: 2 }
  excerpt.begin_snapshot(feed)
  excerpt.hear(edit feed, ["change 3 7 A buy 1 2", "change 4 7 A buy 1 3"])
  expect excerpt.journal.bytes_after(point) == 42
  excerpt.sift()
  expect excerpt.take_snapshot() is not none
  excerpt.drop_far_backlog(feed)
  expect excerpt.journal.backlog.count() == 1
}

test "a later snapshot doesn't put off the weighing, or count the orders twice" {
  var (feed, excerpt, _) = measured(0)
  excerpt.begin_snapshot(feed)
  excerpt.sift()
  if each(true, false) { _ = excerpt.take_snapshot() }
  excerpt.hear(edit feed, ["change 3 7 A buy 1 2", "change 4 7 A buy 1 3"])
  expect excerpt.journal.backlog.count() == 1
}

test "a snapshot that began before a new list doesn't give that list's size" {
  var (feed, excerpt, _) = measured(0)
  excerpt.begin_snapshot(feed)
  excerpt.hear(edit feed, ["snapshot 2 0", "ready 2"])
  for stage in [Stage.idle, :measured(Tally {})] {
    excerpt.begin_snapshot(feed)
    excerpt.sift()
    expect excerpt.take_snapshot() is not none and excerpt.stage == stage
  }
}

test "updates that have been read aren't kept" {
  var (feed, excerpt, point) = measured(1000)
  var discards = excerpt.hear(edit feed, ["change 3 7 A buy 1 2", "skip 4", "remove 5 7"])
  read_to = Point { version: point.version + 1, sequence: 3 }
  excerpt.drop_unneeded(read_to.version, edit discards)
  expect excerpt.journal.backlog.count() == 1
  expect excerpt.journal.bytes_after(read_to) == "skip 4\nremove 5 7\n".size
}

test "a gap sets aside the backlog, and a list that's being sifted" {
  var (feed, excerpt, _) = measured(1000)
  excerpt.begin_snapshot(feed)
  discards = excerpt.hear(edit feed, ["remove 3 7", "remove 9 8"])
  expect discards.listings.size == 1 and discards.backlogs.size == 1
  expect excerpt.journal.stale_reason() == :gap and not excerpt.has_pending_snapshot()
}

test "all that a reader leaves is set aside, and then freed" {
  var (feed, excerpt, _) = measured(1000)
  excerpt.begin_snapshot(feed)
  var discards = excerpt.hear(edit feed, ["remove 3 7"])
  excerpt.leave(edit discards)
  expect (discards.listings.size, discards.backlogs.size, discards.choices.size) == (1, 1, 1)
  discards.free_slice()
  expect discards.count() == 0
}
