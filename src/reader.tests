import ./feed { Feed }
import ./helpers { publish }
import ./offers { whole_snapshot }

fn joined(feed: Feed) -> Reader {
  Reader.new(feed.journal, feed.state.sequence, slot: none, choice: proof_only(none))
}

fn Reader.batch(
  edit self,
  feed: Feed,
  phase: Phase = :live,
  end: BatchEnd = :when_full,
) -> List<u8> {
  var batch = List<u8>(), discards = Discards.new()
  offer = if feed.is_stale() { none } else { some(whole_snapshot(feed)) }
  @next_batch(feed.journal, offer, phase, edit batch, edit discards, end)
  @add_write(Charge(batch.size), ends_batch: true)
  batch
}

test "lag goes by what was read, and not by what was sent" {
  var feed = Feed.new(1000), reader = joined(feed)
  _ = reader.batch(feed)
  expect reader.standing(feed.journal) is :joining and reader.lag(feed.journal) is none
  reader.confirm(0)
  expect reader.standing(feed.journal) is :current

  publish(edit feed, ["add 1 7 A buy 1 1", "remove 2 7"])
  _ = reader.batch(feed)
  reader.confirm(1)
  expect reader.standing(feed.journal) is :behind and reader.lag(feed.journal) == 2
  reader.confirm(0)
  expect reader.standing(feed.journal) is :current and reader.lag(feed.journal) == 0
}

test "a snapshot counts once it's read, even if updates were waiting behind it" {
  var feed = Feed.new(1000)
  for id in 1..=8 {
    publish(edit feed, ["add {id} {id} A buy 1 {"9".repeat(4000)}"])
  }

  var reader = joined(feed)
  _ = reader.batch(feed)
  publish(edit feed, ["remove 9 7"])

  expect reader.batch(feed).ends_with("\nready 8\n")
  unread = reader.batch(feed)
  reader.confirm(Charge(unread.size))
  expect unread == "remove 9 7\n" and reader.lag(feed.journal) == 1
}

test "a snapshot can be taken in one batch, and have its orders listed in the next" {
  var feed = Feed.new(1000), reader = joined(feed)
  publish(edit feed, ["add 1 7 A buy 1 1"])
  expect reader.batch(feed, end: :before_orders) == "snapshot 1 1\n"
  publish(edit feed, ["remove 2 7"])
  expect reader.batch(feed) == "order 7 A buy 1 1\nready 1\n"
}

test "a reader is stale from the gap until it has read the refresh" {
  var feed = Feed.new(1000), reader = joined(feed)
  if each(true, false) {
    _ = reader.batch(feed)
    reader.confirm(0)
  }

  publish(edit feed, ["remove 2 7"])
  expect reader.standing(feed.journal) is :stale
  publish(edit feed, ["snapshot 2 0", "ready 2"])
  expect reader.batch(feed) == "stale gap\nsnapshot 2 0\nready 2\n"
  expect reader.standing(feed.journal) is :stale and joined(feed).standing(feed.journal) is :joining
  reader.confirm(0)
  expect reader.standing(feed.journal) is :current
}

test "a reader that has yet to read a refresh has no figure for lag, even if it joined in the gap" {
  var feed = Feed.new(1000), early = joined(feed)
  _ = early.batch(feed)
  early.confirm(0)
  publish(edit feed, ["remove 2 7"])
  late = joined(feed)
  publish(edit feed, ["snapshot 2 0", "ready 2"])
  for reader in [early, late] {
    expect reader.standing(feed.journal) is :stale and reader.lag(feed.journal) is none
  }
}

test "a long snapshot comes in batches of whole lines, and the end comes once, after it" {
  var feed = Feed.new(1000)
  for id in 1..=100 {
    publish(edit feed, ["add {id} {id} A buy 1 {"9".repeat(4000)}"])
  }

  var reader = joined(feed), sent = List<u8>()
  while not reader.has_ended {
    batch = reader.batch(feed, :ended)
    expect batch.size < 32 << 10 and batch.ends_with("\n")
    sent.append(batch)
  }

  expect sent.ends_with("\nready 100\nend\n") and reader.batch(feed, :ended).is_empty()
}

test "a skip is no part of the lag, and counts in the backlog of a reader that will get it" {
  var feed = Feed.new(1000), readers = List<Reader>()
  for skip in ["skip 3", "skip 5"] {
    publish(edit feed, [skip])
    var reader = joined(feed)
    _ = reader.batch(feed)
    reader.confirm(0)
    readers.push(reader)
  }

  expect readers[0].batch(feed).is_empty() and readers[0].standing(feed.journal) is :current

  publish(edit feed, ["add 6 7 A buy 1 1"])
  for index, lines in ["skip 5\nadd 6 7 A buy 1 1\n", "add 6 7 A buy 1 1\n"] {
    expect readers[index].batch(feed) == lines
    expect readers[index].lag(feed.journal) == 1
      and readers[index].backlog_bytes(feed.journal) == lines.size
  }
}

test "no batch ends between a skip and its update" {
  var feed = Feed.new(1 << 20), reader = joined(feed)
  _ = reader.batch(feed)
  for id in 1..=4 {
    publish(edit feed, ["add {id} {id} A buy 1 ".pad_end(4094, '9')])
  }

  publish(edit feed, ["skip 8", "remove 9 1", "remove 10 2"])
  expect reader.batch(feed).ends_with("\nskip 8\nremove 9 1\n")
}
