import ./helpers { publish }

fn Cursor.lines(edit self, feed: Feed, max_lines: Int = 1000) -> List<Text> {
  var bytes = List<u8>(), discards = Discards.new()
  for _ in 0..max_lines {
    next = @next(feed, edit discards) else break
    next.write(edit bytes)
  }

  bytes.utf8_lossy().lines().map(line => "{line}")
}

// Returns a feed with one order, and a reader that's current.
fn followed_feed(far_bytes: Size) -> (Feed, Cursor) {
  var feed = Feed.new(far_bytes)
  publish(edit feed, ["add 1 7 A buy 1 1"])
  var cursor = Cursor.new(feed)
  expect cursor.lines(feed) == ["snapshot 1 1", "order 7 A buy 1 1", "ready 1"]
  (feed, cursor)
}

test "a snapshot stays as it began, and is followed by what came meanwhile" {
  var (feed, _) = followed_feed(1000)
  var cursor = Cursor.new(feed)
  expect cursor.lines(feed, 1) == ["snapshot 1 1"]
  publish(edit feed, ["remove 2 7", "add 3 8 B sell 2 2"])
  expect cursor.lines(feed) == ["order 7 A buy 1 1", "ready 1", "remove 2 7", "add 3 8 B sell 2 2"]
}

test "a reader far behind gets the backlog on a tie, and the snapshot if that's a byte smaller" {
  var (feed, cursor) = followed_feed(0)
  is_tie = each(true, false)
  first = if is_tie { "add 2 8 B buy 1 12345678901" } else { "add 2 8 B buy 1 123456789012" }
  publish(edit feed, [first, "remove 3 8"])
  expected = if is_tie { "{first}\nremove 3 8" } else { "snapshot 3 1\norder 7 A buy 1 1\nready 3" }
  expect cursor.lines(feed).join("\n") == expected and expected.size == 38
}

test "a gap is told once to a follower, a reader in a snapshot and a newcomer" {
  var (feed, follower) = followed_feed(1000)
  var loading = Cursor.new(feed)
  _ = loading.lines(feed, 2)
  publish(edit feed, ["remove 3 7", "remove 4 8"])

  var cursors: List<Cursor> = [follower, loading, Cursor.new(feed)]
  for edit cursor in cursors { expect cursor.lines(feed) == ["stale gap"] }
  publish(edit feed, ["snapshot 9 0"])
  for edit cursor in cursors { expect cursor.lines(feed).is_empty() }
  publish(edit feed, ["snapshot 9 0", "ready 9"])
  for edit cursor in cursors { expect cursor.lines(feed) == ["snapshot 9 0", "ready 9"] }
}

// The rest is a model: a venue and its traders, which share only text with the code.

type Few = Int where 0 <= it < 4
type Step = place(Few, u8) | cancel(Few) | lose_update | refresh | join(Few) | receive(Few, Few)

data Trader { orders: Map<Text, Text> = Map(), sequence: Int? = none, is_stale: Bool = false }

fn Trader.take_line(edit self, line: Str, lists: [Map<Text, Text>]) {
  words = line.words().list()
  match words {
    ["stale", _] => self = Trader { is_stale: true }
    ["snapshot", sequence, count] => {
      expect sequence.to_int() is some(at) and count.to_int() == lists[at].size
      self = Trader { is_stale: @is_stale }
    }
    ["order", id, ..] => expect @orders.put(id, words[2..].join(" ")) is none
    ["ready", sequence] => self = Trader { orders: @orders, sequence: sequence.to_int() }
    [kind, sequence, id, ..] => {
      expect @sequence is some(last) and sequence.to_int() == last + 1
      @sequence = sequence.to_int()
      if kind == "remove" { @orders.swap_remove(id) } else { @orders[id] = words[3..].join(" ") }
    }
    else => panic("an unknown message")
  }

  if @sequence is some(at) { expect @orders == lists[at] }
}

test "every trader's list is the venue's at its sequence number" (steps: List<Step>, far: u8) {
  var feed = Feed.new(far), lists: List<Map<Text, Text>> = [Map()], is_stale = false
  var cursors = List.filled(4, Cursor.new(feed)), traders = List.filled(4, Trader {})
  for step in steps {
    sequence = lists.size
    var orders = copy lists[sequence - 1]
    match step {
      :place(id, quantity) => {
        kind = if orders.put("{id}", "A buy 1 {quantity}") is none { "add" } else { "change" }
        publish(edit feed, ["{kind} {sequence} {id} A buy 1 {quantity}"])
        lists.push(orders)
      }
      :cancel(id) => if orders.swap_remove("{id}") is not none {
        publish(edit feed, ["remove {sequence} {id}"])
        lists.push(orders)
      }
      :lose_update => {
        orders["9"] = "A buy 1 1"
        publish(edit feed, ["change {sequence + 1} 9 A buy 1 1"])
        lists.grow_by(2, orders)
        is_stale = true
      }
      :refresh => {
        lines = orders.map((id, terms) => "order {id} {terms}\n").join("")
        publish(edit feed, ["snapshot {sequence - 1} {orders.size}\n{lines}ready {sequence - 1}"])
        is_stale = false
      }
      :join(who) => {
        cursors[who] = Cursor.new(feed)
        traders[who] = Trader {}
      }
      :receive(who, count) => for line in cursors[who].lines(feed, count) {
        traders[who].take_line(line, lists)
      }
    }
  }

  for who in 0..4 {
    for line in cursors[who].lines(feed) { traders[who].take_line(line, lists) }
    expect traders[who].is_stale == is_stale
    expect is_stale or traders[who].sequence == lists.size - 1
  }
}
