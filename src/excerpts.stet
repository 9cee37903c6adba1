// The excerpts that readers of chosen symbols follow. Readers with the same symbols share one
// excerpt, so an update is picked out and kept once.
import ./choice { Choice }
import ./discards { Discards }
import ./excerpt { Excerpt }
import ./feed { Feed }
import ./journal { Journal, Point, Version }
import ./rota { Rota }
import ./snapshot { Snapshot }

// Names an excerpt. A reader of every symbol has none, and follows the feed itself.
pub type Slot = Size

// One reader's use of an excerpt. If it's owed a snapshot, it has no use for the backlog.
pub data Need { slot: Slot, backlog_from: Version? }

pub type Excerpts { slots: List<Excerpt?> = [] }
  // Only `drop_unneeded` lets go of an excerpt, so none is freed on the spot.
  claim every method except [drop_unneeded] {
    every slot: Slot {
      if (old self).get(slot) is some(before) {
        @get(slot) is some(now) and identical(now.choice, before.choice)
      }
    }
  }

pub fn Excerpts.new() -> Excerpts {
  claim every slot: Slot { result.get(slot) is none }

  Excerpts {}
}

pub fn Excerpts.get(self, slot: Slot?) -> read Excerpt? { try try @slots.get(try slot) }

// The journal that a reader's points and versions belong to.
pub fn Excerpts.journal(self, slot: Slot?, feed: Feed) -> read Journal {
  if @get(slot) is some(excerpt) { excerpt.journal } else { feed.journal }
}

pub spec fn Excerpts.are_following(self, feed: Feed) -> Bool {
  every held in @slots {
    if held is some(excerpt) { excerpt.follows(feed) }
  }
}

pub spec fn Excerpts.have_kept_up(self, feed: Feed) -> Bool {
  every held in @slots {
    if held is some(excerpt) { excerpt.has_kept_up(feed) }
  }
}

// Whether a reader with this slot gets just these symbols.
pub spec fn Excerpts.is_slot_for(self, slot: Slot?, choice: Choice?) -> Bool {
  only = choice else return slot is none
  @get(slot) is some(excerpt) and excerpt.choice.is_like(only)
}

pub spec fn Excerpts.have_same_past(self, earlier: Excerpts) -> Bool {
  @slots.size == earlier.slots.size
    and every slot in 0..@slots.size { @has_same_past_at(slot, earlier) }
}

pub spec fn Excerpts.has_same_past_at(self, slot: Int, earlier: Excerpts) -> Bool {
  match (@slots.get(slot) else none, earlier.slots.get(slot) else none) {
    (some(now), some(before)) => now.has_same_past(before)
    (none, none) => true
    else => false
  }
}

// Whether these are the earlier ones, and perhaps more that have kept up with the feed.
pub spec fn Excerpts.have_grown_from(self, earlier: Excerpts, feed: Feed) -> Bool {
  (if earlier.are_following(feed) { @are_following(feed) })
    and (if earlier.have_kept_up(feed) { @have_kept_up(feed) })
    and every slot: Slot? {
      earlier.get(slot) is none or identical(@get(slot), earlier.get(slot))
    }
}

// Returns the slot for a new reader.
pub fn Excerpts.join(edit self, feed: Feed, take choice: Choice?) -> Slot? {
  claim @is_slot_for(result, old choice) and @have_grown_from(old self, feed)

  only = try take choice
  same = @slots.find_where(held => held is some(excerpt) and excerpt.choice.has_same_symbols(only))
  if same is not none { return same }

  slot = @slots.find_where(held => held is none) else @slots.size
  if slot == @slots.size { @slots.push(none) }
  @slots[slot] = Excerpt.new(feed, only)
  slot
}

// This has to come between a change to the feed and the readers' turns.
pub fn Excerpts.keep_up(edit self, feed: Feed, edit discards: Discards) {
  proved require @are_following(feed)
  claim @have_kept_up(feed)
  claim if (old self).have_kept_up(feed) { @have_same_past(old self) }
  claim every slot: Slot? {
    @journal(slot, feed).continues((old self).journal(slot, feed))
      and identical(@get(slot)?.choice, (old self).get(slot)?.choice)
  }

  for edit held in @slots {
    if edit held is some(excerpt) { excerpt.keep_up(feed, edit discards) }
  }
}

pub fn Excerpts.has_pending_snapshot(self, slot: Slot?) -> Bool {
  @get(slot) is some(excerpt) and excerpt.has_pending_snapshot()
}

pub fn Excerpts.is_any_snapshot_pending(self) -> Bool {
  @slots.any(held => held is some(excerpt) and excerpt.has_pending_snapshot())
}

pub fn Excerpts.begin_snapshots(edit self, feed: Feed, wanted: [Slot?]) {
  proved require @have_kept_up(feed) and not feed.is_stale()
  claim @have_same_past(old self)

  for slot in wanted {
    if slot is some(at) and edit @slots[at] is some(excerpt) { excerpt.begin_snapshot(feed) }
  }
}

pub fn Excerpts.sift(edit self, edit rota: Rota) {
  claim @have_same_past(old self)

  for slot, edit held in @slots {
    edit excerpt = held else continue
    if excerpt.has_pending_snapshot() and not rota.puts_off(slot) { excerpt.sift() }
  }

  rota.end_turn()
}

// Takes each pending snapshot that has been sifted to its end.
pub fn Excerpts.take_snapshots(edit self) -> Map<Slot?, Snapshot> {
  claim @have_same_past(old self)
  claim every slot: Slot? {
    if result.get(slot) is some(taken) {
      @get(slot) is some(excerpt) and taken.is_from(excerpt.journal)
    }
  }

  var finished = Map<Slot?, Snapshot>()
  for slot, edit held in @slots {
    edit excerpt = held else continue
    if take excerpt.take_snapshot() is some(taken) { finished[slot] = taken }
  }

  finished
}

pub fn Excerpts.drop_far_backlogs(edit self, feed: Feed) {
  claim @have_same_past(old self)

  for edit held in @slots {
    if edit held is some(excerpt) { excerpt.drop_far_backlog(feed) }
  }
}

spec fn Excerpts.is_need_met(self, need: Need, earlier: Excerpts) -> Bool {
  (some(from), some(before)) = (need.backlog_from, earlier.get(need.slot)) else return true
  @get(need.slot) is some(now) and every point: Point {
    if point.version >= from {
      now.journal.bytes_after(point) == before.journal.bytes_after(point)
    }
  }
}

// Whether the discards have the backlog of each earlier excerpt that's no longer here.
pub spec fn Excerpts.are_lost_backlogs_in(self, discards: Discards, earlier: Excerpts) -> Bool {
  every slot: Slot {
    if @get(slot) is none and earlier.get(slot) is some(gone) {
      discards.has_backlog(gone.journal.backlog)
    }
  }
}

// Given the needs of all the readers, this lets go of the excerpts and updates that are left over.
pub fn Excerpts.drop_unneeded(edit self, needs: [Need], edit discards: Discards) {
  claim @slots.size == old @slots.size
  claim every slot in 0..@slots.size { @slots[slot] is none or @has_same_past_at(slot, old self) }
  claim every need in needs { @has_same_past_at(need.slot, old self) }

  // However far the others with its symbols have got, no reader loses an update that it asks for.
  claim every need in needs { @is_need_met(need, old self) }

  // Every excerpt that no reader needs is let go.
  claim every slot in 0..@slots.size {
    @slots[slot] is none or any need in needs { need.slot == slot }
  }

  // An excerpt is never freed on the spot.
  claim @are_lost_backlogs_in(discards, old self)
  claim every slot in 0..@slots.size {
    if @slots[slot] is none and (old @slots)[slot] is some(gone) {
      any Excerpt.leave(left, _) returned _ { identical(left, gone) }
    }
  }

  var is_used = List.filled(@slots.size, false)
  var oldest: List<Version?> = List.filled(@slots.size, none)
  for at, need in needs {
    invariant is_used.size == @slots.size and oldest.size == @slots.size
    invariant every earlier in needs[..at] {
      is_used.get(earlier.slot) == true
        and if earlier.backlog_from is some(asked) {
          oldest[earlier.slot] is some(kept) and kept <= asked
        }
    }

    invariant every slot in 0..is_used.size {
      not is_used[slot] or any user in needs { user.slot == slot }
    }

    is_used[need.slot] = true
    from = need.backlog_from else continue
    oldest[need.slot] = min(from, oldest[need.slot] else from)
  }

  for slot, edit held in @slots {
    invariant @slots.size == old @slots.size and every other in 0..@slots.size {
      @has_same_past_at(other, old self) or (@slots[other] is none and not is_used[other])
    }

    invariant every other in 0..slot { is_used[other] or @slots[other] is none }
    invariant @are_lost_backlogs_in(discards, old self)
    invariant every need in needs { @is_need_met(need, old self) }
    invariant every other in 0..@slots.size {
      if @slots[other] is none and (old @slots)[other] is some(gone) {
        any Excerpt.leave(left, _) returned _ { identical(left, gone) }
      }
    }

    if not is_used[slot] and take held.take() is some(unused) { unused.leave(edit discards) }
    if edit held is some(excerpt) { excerpt.drop_unneeded(oldest[slot], edit discards) }
  }
}
