// The latest updates to a list. A reader's place in them is how many it's behind.
import ./blocks { BlockQueue }
import ./message { Message, Sequence, Update }

// This is more than one read of the source brings, and takes under a millisecond to free.
const updates_per_drop = 8192

// `offset` is the size of all the lines before this update's, including its `skip`.
data Entry { update: Update, offset: Size }

// Where its lines begin for a reader that's at `sequence`.
fn Entry.offset_from(self, sequence: Sequence) -> Int { @offset - @update.skip_byte_size(sequence) }

pub type Backlog {
  entries: BlockQueue<Entry> = BlockQueue.new<Entry>(),
  // A line that begins before this has been dropped. That may be just the oldest update's `skip`.
  start_offset: Size = 0,
  end_offset: Size = 0,
}
  claim @start_offset <= (@entries.items.first()?.offset else @end_offset)
  claim offsets_rise(@entries.items, @end_offset)
  claim offsets_count_lines(@entries.items, @end_offset)

spec fn offsets_rise(entries: [Entry], end_offset: Int) -> Bool {
  every later in 0..entries.size {
    entries[later].offset <= end_offset
      and every earlier in 0..later { entries[earlier].offset <= entries[later].offset }
  }
}

spec fn offsets_count_lines(entries: [Entry], end_offset: Int) -> Bool {
  every at in 0..entries.size {
    entries[at].offset + Message.update(entries[at].update).line().size
      == if at + 1 < entries.size {
        entries[at + 1].offset_from(entries[at].update.sequence)
      } else {
        end_offset
      }
  }
}

pub fn Backlog.new() -> Backlog { Backlog {} }

pub fn Backlog.count(self) -> Size { @entries.size }

// Returns the next update for a reader that's this far behind, unless it has been dropped.
pub fn Backlog.next_update(self, behind: Int) -> read Update? {
  (try @entries.get(@entries.size - behind)).update
}

// Returns the size of the lines that such a reader is owed if it's at `sequence`, unless any of
// them has been dropped.
pub fn Backlog.byte_size(self, behind: Int, sequence: Sequence) -> Int? {
  if behind == 0 { return 0 }
  offset = (try @entries.get(@entries.size - behind)).offset_from(sequence)
  if offset < @start_offset { none } else { @end_offset - offset }
}

pub fn Backlog.keeps(self, behind: Int, sequence: Sequence) -> Bool {
  @byte_size(behind, sequence) is not none
}

// So a backlog's size is that of all the lines that it would take to catch up.
pub proof fn size_counts_lines(backlog: Backlog, behind: Size, sequence: Sequence) {
  claim backlog.byte_size(0, sequence) == 0
  claim if behind > 0 and backlog.byte_size(behind, sequence) is some(all) {
    backlog.next_update(behind) is some(update)
      and backlog.byte_size(behind - 1, update.sequence) is some(later)
      and all == update.skip_byte_size(sequence) + Message.update(update).line().size + later
  }
}

pub fn Backlog.push(edit self, update: Update) {
  claim @count() == (old self).count() + 1
  claim every behind in 1..=@count() {
    @next_update(behind) == if behind == 1 { update } else { (old self).next_update(behind - 1) }
  }

  // It drops nothing, even the `skip` that a reader who was current now needs.
  claim every behind: Size, sequence: Sequence {
    if (old self).keeps(behind, sequence)
        and (behind > 0 or sequence >= ((old self).next_update(1)?.sequence else 0)) {
      @keeps(behind + 1, sequence)
    }
  }

  @end_offset += update.skip_byte_size(@next_update(1)?.sequence else 0)
  @entries.push(Entry { update, offset: @end_offset })
  @end_offset += update.byte_size()
}

// A reader's backlog stays exactly if all of it fits.
pub spec fn Backlog.is_trimmed(self, before: Backlog, max_bytes: Int) -> Bool {
  every behind: Size, sequence: Sequence {
    @keeps(behind, sequence)
      == (before.byte_size(behind, sequence) is some(bytes) and bytes <= max_bytes)
  }
}

// Drops the oldest lines until the rest fit in `max_bytes`.
pub fn Backlog.trim(edit self, max_bytes: Size) {
  claim @count() <= (old self).count()
  claim every behind in 1..=@count() { @next_update(behind) == (old self).next_update(behind) }
  claim @byte_size(@count(), Int.max_value()) is some(kept) and kept <= max_bytes
  claim @is_trimmed(old self, max_bytes)

  while @entries.get(0) is some(oldest) and @end_offset - oldest.offset > max_bytes {
    @entries.drop_first()
  }

  @start_offset = max(@start_offset, @end_offset - max_bytes)
}

// Drops some of the oldest updates, but none that a reader who's this far behind needs.
pub fn Backlog.drop_some(edit self, behind: Size) {
  claim @count() <= (old self).count() <= @count() + 8192
  claim every kept in 1..=@count() { @next_update(kept) == (old self).next_update(kept) }
  claim every kept: Size, sequence: Sequence {
    if kept <= behind or @keeps(kept, sequence) {
      @byte_size(kept, sequence) == (old self).byte_size(kept, sequence)
    }
  }

  for _ in 0..min(@count() - behind, updates_per_drop) { @entries.drop_first() }
}

test "the oldest updates go once the rest no longer fit" {
  var backlog = Backlog.new()
  for sequence in 1..=4 { backlog.push(Update { sequence, id: 7, action: :remove }) }

  backlog.trim(33)

  // Each line, such as "remove 1 7", has 11 bytes with its ending.
  expect backlog.next_update(1)?.sequence == 4 and backlog.byte_size(1, 3) == 11
  expect backlog.next_update(3)?.sequence == 2 and backlog.byte_size(3, 1) == 33
  expect backlog.next_update(4) is none and backlog.byte_size(4, 0) is none
  expect backlog.next_update(0) is none and backlog.byte_size(0, 4) == 0
}

test "a skip only counts against a reader that needs it" {
  var backlog = Backlog.new()
  for sequence in [3, 7] { backlog.push(Update { sequence, id: 7, action: :remove }) }

  backlog.trim(36)
  expect backlog.byte_size(2, 1) == "skip 2\nremove 3 7\nskip 6\nremove 7 7\n".size
  backlog.trim(35)
  expect backlog.byte_size(2, 1) is none and backlog.byte_size(2, 2) == 29
  expect backlog.byte_size(1, 5) == 18 and backlog.byte_size(1, 6) == 11
}
