import ./helpers { terms_of }

fn add(sequence: Sequence, id: OrderId) -> Event {
  :update(Update { sequence, id, action: :add(terms_of(1)) })
}

fn change(sequence: Sequence, id: OrderId) -> Event {
  :update(Update { sequence, id, action: :change(terms_of(1)) })
}

fn refresh(sequence: Sequence, ids: [OrderId]) -> Event {
  var book = Book.new()
  for id in ids { book.set_order(id, Tagged.of(terms_of(1))) }
  :refresh(State { sequence, book })
}

fn feed_after(events: [Event], far_bytes: Size = 1000) -> Feed {
  var feed = Feed.new(far_bytes)
  for event in events { feed.apply(event) }
  feed.drop_far_backlog()
  feed
}

test "any sequence number but the next is a gap" {
  feed = feed_after([add(1, 7), add(each(0, 1, 3, Int.max_value()), 8)])
  expect feed.stale_reason() == :gap
  expect feed.state.sequence == 1 and feed.state.book.get(8) is none
}

test "an update that doesn't fit the list makes it stale" {
  expect feed_after([add(1, 7), add(2, 7)]).stale_reason() == :conflict
  expect feed_after([add(1, 7), change(2, 8)]).stale_reason() == :conflict
}

test "the missing update doesn't end an outage, but a refresh does" {
  var feed = feed_after([add(1, 7), add(3, 9), add(2, 8)])
  expect feed.is_stale()

  feed.apply(refresh(0, [5]))
  feed.apply(add(1, 7))
  expect not feed.is_stale() and feed.state.book.order_count == 2
}

test "nothing follows the largest sequence number" {
  expect feed_after([refresh(Int.max_value(), []), add(0, 7)]).stale_reason() == :gap
}

test "a refresh keeps the backlog only if it confirms the list" {
  expect feed_after([add(1, 7), refresh(1, [7])]).journal.backlog.count() == 1
  expect feed_after([add(1, 7), refresh(1, [8])]).journal.backlog.count() == 0
}

test "a backlog is kept while it's no larger than the snapshot, or isn't far" {
  events = [refresh(0, [1, 2, 3]), change(1, 1), change(2, 1), change(3, 1), change(4, 1)]

  // The snapshot has 87 bytes, and each update 25.
  expect feed_after(events).state.snapshot_byte_size() == 87
  expect feed_after(events, far_bytes: 0).journal.backlog.count() == 3
  expect feed_after(events, far_bytes: 99).journal.backlog.count() == 3
  expect feed_after(events, far_bytes: 100).journal.backlog.count() == 4
}

test "the start of a refresh from another sequence number is a gap" {
  expect not feed_after([add(1, 7), :refresh_start(1)]).is_stale()
  expect feed_after([add(1, 7), :refresh_start(each(0, 2))]).stale_reason() == :gap
}

test "a skip has to go forward, and doesn't mend a stale feed" {
  expect not feed_after([add(1, 7), :skip(2), :skip(5), change(6, 7)]).is_stale()
  expect feed_after([add(1, 7), :skip(each(0, 1))]).stale_reason() == :gap
  expect feed_after([:skip(5), add(each(1, 5, 7), 7)]).stale_reason() == :gap

  feed = feed_after([add(2, 7), :skip(5)])
  expect feed.is_stale() and feed.state.sequence == 0
}

test "a refresh at a skip's sequence number can confirm the list" {
  expect feed_after([add(1, 7), :skip(5), :refresh_start(5), refresh(5, [7])]).journal.version == 1
}
