// The latest updates, kept once for all readers. A reader's place in them is how many it's behind.
import ./message { Message, Update }

// `offset` is the size of all the updates that were pushed before this one.
data Entry { update: Update, offset: Size }

pub type Backlog { entries: Deque<Entry> = Deque(), end_offset: Size = 0 }
  claim offsets_rise(@entries, @end_offset)
  claim offsets_count_lines(@entries, @end_offset)

spec fn offsets_rise(entries: Deque<Entry>, end_offset: Int) -> Bool {
  every later in 0..entries.size {
    entries[later].offset <= end_offset
      and every earlier in 0..later { entries[earlier].offset <= entries[later].offset }
  }
}

spec fn offsets_count_lines(entries: Deque<Entry>, end_offset: Int) -> Bool {
  every at in 0..entries.size {
    entries[at].offset + Message.update(entries[at].update).line().size
      == if at + 1 < entries.size { entries[at + 1].offset } else { end_offset }
  }
}

pub fn Backlog.new() -> Backlog { Backlog {} }

pub fn Backlog.count(self) -> Size { @entries.size }

// Returns the next update for a reader that's this far behind, unless it has been dropped.
pub fn Backlog.next_update(self, behind: Int) -> read Update? {
  (try @entries.get(@entries.size - behind)).update
}

// Returns the size of that update and all the later ones.
pub fn Backlog.byte_size(self, behind: Int) -> Int? {
  if behind == 0 { return 0 }
  @end_offset - (try @entries.get(@entries.size - behind)).offset
}

// So a backlog's size is that of all the lines that it would take to catch up.
pub proof fn size_counts_lines(backlog: Backlog, behind: Size) {
  claim backlog.byte_size(0) == 0
  claim if backlog.next_update(behind) is some(update) {
    backlog.byte_size(behind - 1) is some(later)
      and backlog.byte_size(behind) is some(all)
      and all == Message.update(update).line().size + later
  }
}

pub fn Backlog.push(edit self, update: Update) {
  claim @count() == (old self).count() + 1
  claim every behind in 1..=@count() {
    @next_update(behind) == if behind == 1 { update } else { (old self).next_update(behind - 1) }
  }

  @entries.push_back(Entry { update, offset: @end_offset })
  @end_offset += update.byte_size()
}

// Drops the oldest updates until the rest fit in `max_bytes`.
pub fn Backlog.trim(edit self, max_bytes: Size) {
  claim @count() <= (old self).count()
  claim every behind in 1..=@count() { @next_update(behind) == (old self).next_update(behind) }
  claim @byte_size(@count()) is some(kept) and kept <= max_bytes

  // An update stays exactly if it fits, along with all the later ones.
  claim every behind in 1..=(old self).count() {
    (old self).byte_size(behind) is some(bytes) and (behind <= @count()) == (bytes <= max_bytes)
  }

  spec all = @entries
  while @entries.first() is some(oldest) and @end_offset - oldest.offset > max_bytes {
    invariant @entries.size <= all.size and offsets_rise(@entries, @end_offset)
    invariant offsets_count_lines(@entries, @end_offset)
    invariant every at in 0..@entries.size { @entries[at] == all[all.size - @entries.size + at] }

    @entries.pop_front()
  }
}

test "the oldest updates go once the rest no longer fit" {
  var backlog = Backlog.new()
  for sequence in 1..=4 { backlog.push(Update { sequence, id: 7, action: :remove }) }

  backlog.trim(33)

  // Each line, such as "remove 1 7", has 11 bytes with its ending.
  expect backlog.next_update(1)?.sequence == 4 and backlog.byte_size(1) == 11
  expect backlog.next_update(3)?.sequence == 2 and backlog.byte_size(3) == 33
  expect backlog.next_update(4) is none and backlog.byte_size(4) is none
  expect backlog.next_update(0) is none and backlog.byte_size(0) == 0
}
