import ./choice { Choice }
import ./excerpts { Excerpts, Need, Slot }
import ./feed { Feed }
import ./helpers { choice_of, publish }
import ./offers { SnapshotMaker }

data Seat { slot: Slot?, cursor: Cursor }

// A feed and its readers, who are known by their positions.
data Desk { feed: Feed, excerpts: Excerpts = Excerpts.new(), seats: List<Seat> = [] }

fn Desk.join(edit self, choice: Choice? = none) -> Size {
  var discards = Discards.new()
  @excerpts.keep_up(@feed, edit discards)
  slot = @excerpts.join(@feed, choice)
  @seats.push(Seat {
    slot,
    cursor: Cursor.new(@excerpts.journal(slot, @feed), @feed.state.sequence),
  })

  @seats.size - 1
}

fn Desk.lines(edit self, who: Size, max_lines: Int = 1000) -> List<Text> {
  var bytes = List<u8>(), discards = Discards.new()
  @excerpts.keep_up(@feed, edit discards)
  edit seat = @seats[who]
  for _ in 0..max_lines {
    is_wanted = seat.cursor.needs_snapshot(@excerpts.journal(seat.slot, @feed))
    awaited = List.filled(Int(is_wanted), seat.slot)
    var snapshots = SnapshotMaker.new()  // Nobody has to wait at a new one's turnstile.
    snapshots.sift(edit @excerpts)
    offers = snapshots.make_offers(awaited, @feed, :steady, edit @excerpts)
    journal = @excerpts.journal(seat.slot, @feed)
    next = seat.cursor.next(journal, offers.get(seat.slot), edit discards) else break
    next.write(edit bytes)
  }

  @excerpts.drop_far_backlogs(@feed)
  @excerpts.drop_unneeded(@seats.filter_map(other => @need_of(other)), edit discards)

  bytes.utf8_lossy().lines().map(line => "{line}")
}

fn Desk.need_of(self, seat: Seat) -> Need? {
  next_from = seat.cursor.snapshot?.point else seat.cursor.point
  has_backlog = seat.cursor.has_backlog(@excerpts.journal(seat.slot, @feed))
  Need { slot: try seat.slot, backlog_from: if has_backlog { next_from?.version } else { none } }
}

// Returns a desk with one order, and a reader that's current.
fn followed_feed(far_bytes: Size) -> (Desk, Size) {
  var desk = Desk { feed: Feed.new(far_bytes) }
  publish(edit desk.feed, ["add 1 7 A buy 1 1"])
  reader = desk.join()
  expect desk.lines(reader) == ["snapshot 1 1", "order 7 A buy 1 1", "ready 1"]
  (desk, reader)
}

test "a snapshot stays as it began, and is followed by what came meanwhile" {
  var (desk, _) = followed_feed(1000)
  reader = desk.join()
  expect desk.lines(reader, 1) == ["snapshot 1 1"]
  publish(edit desk.feed, ["remove 2 7", "add 3 8 B sell 2 2"])
  expect desk.lines(reader) == ["order 7 A buy 1 1", "ready 1", "remove 2 7", "add 3 8 B sell 2 2"]
}

test "a reader far behind gets the backlog on a tie, and the snapshot if that's a byte smaller" {
  var (desk, reader) = followed_feed(0)
  is_tie = each(true, false)
  first = if is_tie { "add 2 8 B buy 1 12345678901" } else { "add 2 8 B buy 1 123456789012" }
  publish(edit desk.feed, [first, "remove 3 8"])
  expected = if is_tie { "{first}\nremove 3 8" } else { "snapshot 3 1\norder 7 A buy 1 1\nready 3" }
  expect desk.lines(reader).join("\n") == expected and expected.size == 38
}

test "a gap is told once to a follower, a reader in a snapshot and a newcomer" {
  var (desk, follower) = followed_feed(1000)
  loading = desk.join()
  _ = desk.lines(loading, 2)
  publish(edit desk.feed, ["remove 3 7", "remove 4 8"])

  readers = [follower, loading, desk.join()]
  for reader in readers { expect desk.lines(reader) == ["stale gap"] }
  publish(edit desk.feed, ["snapshot 9 0"])
  for reader in readers { expect desk.lines(reader).is_empty() }
  publish(edit desk.feed, ["snapshot 9 0", "ready 9"])
  for reader in readers { expect desk.lines(reader) == ["snapshot 9 0", "ready 9"] }
}

test "a snapshot of chosen symbols is followed by their updates from while it was sifted" {
  var (desk, _) = followed_feed(0)
  reader = desk.join(choice_of("A"))
  desk.excerpts.begin_snapshots(desk.feed, [desk.seats[reader].slot])
  expect desk.excerpts.is_any_snapshot_pending()
  publish(edit desk.feed, ["add 2 8 B buy 1 1", "change 3 7 B buy 1 1", "change 4 8 A buy 1 1"])
  _ = desk.lines(reader, 0)
  expect desk.lines(reader)
    == ["snapshot 1 1", "order 7 A buy 1 1", "ready 1", "skip 2", "remove 3 7", "add 4 8 A buy 1 1"]
}

test "a paused reader that has lost its next update only counts the later ones" {
  var (desk, _) = followed_feed(0)
  reader = desk.join(choice_of("A"))
  _ = desk.lines(reader)
  for (sequence, kept) in [(2, 1), (3, 0), (4, 0)] {
    publish(edit desk.feed, ["change {sequence} 7 A buy 1 {sequence}"])
    _ = desk.lines(reader, 0)
    journal = desk.excerpts.journal(desk.seats[reader].slot, desk.feed)
    expect journal.backlog.count() == kept and journal.version == sequence - 1
  }

  expect desk.lines(reader) == ["snapshot 4 1", "order 7 A buy 1 4", "ready 4"]
}

test "a newcomer doesn't take the snapshot that was begun for an earlier reader of its symbols" {
  var (desk, _) = followed_feed(0)
  early = desk.join(choice_of("A Z"))
  desk.excerpts.begin_snapshots(desk.feed, [desk.seats[early].slot])
  publish(edit desk.feed, [each("add 2 8 B buy 1 1", "change 2 7 A buy 1 1", "skip 2")])
  late = desk.join(choice_of("Z A Z"))
  expect desk.seats[late].slot == desk.seats[early].slot

  expect desk.lines(late).is_empty()  // That turn finishes the earlier snapshot.
  expect desk.lines(late) == ["snapshot 2 1", "order 7 A buy 1 1", "ready 2"]
}

test "a paused reader keeps its backlog while others with its symbols read, join and leave" {
  var (desk, _) = followed_feed(1000)
  (paused, keen) = (desk.join(choice_of("A")), desk.join(choice_of("A")))
  for reader in [paused, keen] { _ = desk.lines(reader) }
  changes = List.filled_by(3, at => "change {at + 2} 7 A buy 1 {at}")
  for change in changes {
    publish(edit desk.feed, [change])
    expect desk.lines(desk.join(choice_of("A"))).size == 3
    desk.seats.pop()
    expect desk.lines(keen) == [change]
  }

  expect desk.lines(paused) == changes
}

// The rest is a model: a venue and its traders, which share only text with the code.

type Few = Int where 0 <= it < 4
type Symbol = acme | bolt | zed

type Step =
  | place(Few, Symbol, u8)
  | cancel(Few)
  | skip(Few)
  | lose_update
  | refresh
  | join(Few, List<Symbol>)
  | receive(Few, Few)

data Trader {
  symbols: List<Symbol> = [],
  orders: Map<Text, Text> = Map(),
  sequence: Int? = none,
  is_stale: Bool = false,
}

fn Trader.part_of(self, list: Map<Text, Text>) -> Map<Text, Text> {
  list.filter(
    (_, terms) => @symbols.is_empty() or @symbols.any(symbol => terms.starts_with(symbol.name))
  )
}

fn Trader.take_line(edit self, line: Str, lists: [Map<Text, Text>]) {
  words = line.words().list()
  match words {
    ["stale", _] => self = Trader { symbols: @symbols, is_stale: true }
    ["snapshot", sequence, count] => {
      expect sequence.to_int() is some(at) and count.to_int() == @part_of(lists[at]).size
      self = Trader { symbols: @symbols, is_stale: @is_stale }
    }
    ["order", id, ..] => expect @orders.put(id, words[2..].join(" ")) is none
    ["ready", sequence] => self = Trader { ..self, sequence: sequence.to_int(), is_stale: false }
    ["skip", sequence] => {
      expect @sequence is some(last)
        and sequence.to_int() is some(to)
        and last < to
        and lists[last..=to].all(list => @part_of(list) == @orders)
      @sequence = sequence.to_int()
    }
    [kind, sequence, id, ..] => {
      expect @sequence is some(last) and sequence.to_int() == last + 1
      @sequence = sequence.to_int()
      if kind == "remove" { @orders.swap_remove(id) } else { @orders[id] = words[3..].join(" ") }
    }
    else => panic("an unknown message")
  }

  if @sequence is some(at) { expect @orders == @part_of(lists[at]) }
}

test "every trader's list is the venue's at its sequence number" (steps: List<Step>, far: u8) {
  var desk = Desk { feed: Feed.new(far) }, lists: List<Map<Text, Text>> = [Map()], is_stale = false
  var last_update = 0, traders = List.filled(4, Trader {})
  for _ in traders { _ = desk.join() }
  for step in steps {
    sequence = lists.size
    var orders = copy lists[sequence - 1]
    match step {
      :place(id, symbol, quantity) => {
        terms = "{symbol.name} buy 1 {quantity}"
        kind = if orders.put("{id}", terms) is none { "add" } else { "change" }
        publish(edit desk.feed, ["{kind} {sequence} {id} {terms}"])
        lists.push(orders)
      }
      :cancel(id) => if orders.swap_remove("{id}") is not none {
        publish(edit desk.feed, ["remove {sequence} {id}"])
        lists.push(orders)
      }
      :skip(further) => {
        publish(edit desk.feed, ["skip {sequence + further}"])
        lists.grow_by(further + 1, orders)
      }
      :lose_update => {
        orders["9"] = "acme buy 1 1"
        publish(edit desk.feed, ["change {sequence + 1} 9 acme buy 1 1"])
        lists.grow_by(2, orders)
        is_stale = true
      }
      :refresh => {
        lines = orders.map((id, terms) => "order {id} {terms}\n").join("")
        publish(edit desk.feed, [
          "snapshot {sequence - 1} {orders.size}\n{lines}ready {sequence - 1}",
        ])
        is_stale = false
      }
      :join(who, symbols) => {
        names = symbols.map(symbol => symbol.name).join(" ")
        _ = desk.join(if symbols.is_empty() { none } else { choice_of(names) })
        desk.seats.swap_remove(who)
        traders[who] = Trader { symbols }
      }
      :receive(who, count) => for line in desk.lines(who, count) {
        traders[who].take_line(line, lists)
      }
    }

    if step is not :skip(_) and lists.size > sequence { last_update = lists.size - 1 }
  }

  for who in 0..4 {
    for line in desk.lines(who) { traders[who].take_line(line, lists) }
    expect traders[who].is_stale == is_stale
    trader = traders[who]
    expect is_stale
      or (trader.sequence is some(at)
        and lists[at..].all(list => trader.part_of(list) == trader.orders))
    expect is_stale
      or not trader.symbols.is_empty()
      or (trader.sequence is some(at) and at >= last_update)
  }
}
