// One reader's place in the feed, which decides the message that it gets next.
import ./choice { Choice }
import ./discards { Discards }
import ./excerpt { Excerpt, Snapshot }
import ./feed { Feed }
import ./journal { Journal, Outage, Point, Version }
import ./message { Message, OrderId, Sequence }
import ./view { View }

pub type Cursor {
  // A reader of every symbol has none.
  pub readonly excerpt: Excerpt?,
  // The latest whole list that the messages so far add up to.
  pub readonly point: Point? = none,
  // The snapshot that it's partway through.
  snapshot: Snapshot? = none,
  // The reader needs to hear of any outage from this version on.
  untold_from: Version,
}
  claim every method { identical(@excerpt?.choice, (old @excerpt)?.choice) }

pub spec fn Cursor.choice(self) -> Choice? { @excerpt?.choice }

pub spec fn Cursor.can_keep_up(self, feed: Feed) -> Bool {
  excerpt = @excerpt else return true
  excerpt.follows(feed)
}

pub spec fn Cursor.has_kept_up(self, feed: Feed) -> Bool {
  excerpt = @excerpt else return true
  excerpt.has_kept_up(feed)
}

pub fn Cursor.new(feed: Feed, take choice: Choice? = none) -> Cursor {
  claim result.describes(View {}, feed) and identical(result.choice(), old choice)

  excerpt = if take choice is some(only) { some(Excerpt.new(feed, only)) } else { none }
  untold_from = excerpt?.journal.version else feed.journal.version
  Cursor { excerpt, untold_from }
}

// The journal that its points and versions belong to.
pub fn Cursor.journal(self, feed: Feed) -> read Journal {
  if @excerpt is some(excerpt) { excerpt.journal } else { feed.journal }
}

pub fn Cursor.is_in_snapshot(self) -> Bool { @snapshot is not none or @is_sifting() }

// Whether its next message is a snapshot that's waiting for `sift`.
pub fn Cursor.is_sifting(self) -> Bool { @excerpt is some(excerpt) and excerpt.is_sifting() }

pub fn Cursor.sift(edit self) {
  claim every seen: View, feed: Feed {
    if (old self).describes(seen, feed) { @describes(seen, feed) }
  }

  if edit @excerpt is some(excerpt) { excerpt.sift() }
}

// This has to come between a change to the feed and `next`.
pub fn Cursor.keep_up(edit self, feed: Feed, edit discards: Discards) {
  proved require @can_keep_up(feed)
  claim @has_kept_up(feed)
  claim if (old self).has_kept_up(feed) { identical(self, old self) }
  claim every seen: View {
    if (old self).describes(seen, feed) { @describes(seen, feed) }
  }

  if edit @excerpt is some(excerpt) { excerpt.keep_up(feed, edit discards) }
}

pub fn Cursor.trim_backlog(edit self, feed: Feed, read_to: Point?, edit discards: Discards) {
  claim @journal(feed).has_same_past((old self).journal(feed))
  claim every seen: View {
    if (old self).describes(seen, feed) { @describes(seen, feed) }
  }

  edit excerpt = @excerpt else return
  if read_to is some(point) { excerpt.drop_read_backlog(point) }
  excerpt.drop_far_backlog(feed)
  if (@snapshot?.point else @point) is some(point) {
    excerpt.drop_broken_backlog(point, edit discards)
  }
}

fn Cursor.untold_outage(self, feed: Feed) -> Outage? {
  outage = try @journal(feed).last_outage
  if outage.version >= @untold_from { outage } else { none }
}

// Returns none if there's nothing to send until the feed changes, or it has finished sifting.
pub fn Cursor.next(edit self, feed: Feed, edit discards: Discards) -> Message? {
  proved require @has_kept_up(feed)
  claim @has_kept_up(feed) and identical(@journal(feed), (old self).journal(feed))
  claim every seen: View {
    if (old self).describes(seen, feed) {
      @describes(if result is some(sent) { seen.after(sent) } else { seen }, feed)
    }
  }

  // It only falls silent when the reader is current, knows that it's stale, or has a snapshot
  // coming.
  claim every seen: View {
    if (old self).describes(seen, feed) and result is none {
      @is_sifting() or seen.is_up_to_date(@journal(feed))
    }
  }

  claim if feed.is_stale() { result is none or result is some(:stale(_)) }

  // A reader that trusts a list from before an outage hears of it next, even if it's over by now.
  claim every seen: View {
    if (old self).describes(seen, feed)
        and not seen.is_stale
        and old @point is some(held)
        and (old self).journal(feed).last_outage is some(outage)
        and held.version <= outage.version {
      result is some(:stale(_))
    }
  }

  // A reader that has a list gets another only if the next update isn't in the backlog.
  claim if result is some(:snapshot(_, _)) and old @point is some(held) {
    (old self).journal(feed).bytes_after(held) is none
  }

  // A skip is only sent if the very next message is an update.
  claim if result is some(:skip(_)) { @has_update_next(feed) }
  claim if (old self).has_update_next(feed) { result is some(:update(_)) }

  // A snapshot that a warning interrupts isn't freed here.
  claim if result is some(:stale(_)) { (old self).has_handed_over(old discards, discards) }

  // The warning goes ahead of everything else, even if a refresh has come since.
  if @untold_outage(feed) is some(outage) {
    @untold_from = outage.version + 1
    @abandon_snapshot(edit discards)
    return :stale(outage.reason)
  }

  if feed.is_stale() { return none }

  // A snapshot is finished even if the updates after it have been dropped. If it were started over,
  // a reader that's slower than the feed would never get a whole list.
  if edit @snapshot is some(snapshot) {
    if snapshot.listing.next() is some(order) { return :order(order) }
    point = snapshot.point
    @point = point
    @snapshot = none
    return :ready(point.sequence)
  }

  if @point is some(point) {
    if point.version == @journal(feed).version { return none }
    if @journal(feed).update_after(point) is some(update) {
      if update.skip_from(point.sequence) is some(sequence) {
        @point = Point { ..point, sequence }
        return :skip(sequence)
      }

      @point = Point { version: point.version + 1, sequence: update.sequence }
      return :update(update)
    }
  }

  snapshot = if edit @excerpt is some(excerpt) {
    try excerpt.next_snapshot(feed)
  } else {
    whole_snapshot(feed)
  }

  heading = Message.snapshot(snapshot.point.sequence, snapshot.order_count)
  @snapshot = snapshot
  heading
}

pub spec fn Cursor.has_update_next(self, feed: Feed) -> Bool {
  @untold_outage(feed) is none
    and not feed.is_stale()
    and @snapshot is none
    and @point is some(point)
    and @journal(feed).update_after(point) is some(update)
    and update.skip_from(point.sequence) is none
}

fn whole_snapshot(feed: Feed) -> Snapshot {
  claim feed.is_stale() or result.is_from(feed.journal)

  point = Point { version: feed.journal.version, sequence: feed.state.sequence }
  Snapshot { point, order_count: feed.state.book.order_count, listing: feed.state.book.listing() }
}

// Whether the discards have gained just the rest of its snapshot, if it's in one.
pub spec fn Cursor.has_handed_over(self, before: Discards, after: Discards) -> Bool {
  snapshot = @snapshot else return identical(after.listings, before.listings)
  identical(after.listings, before.listings + [snapshot.listing])
}

// Whether they've gained that, and then whatever its excerpt had.
pub spec fn Cursor.has_left(self, before: Discards, after: Discards) -> Bool {
  excerpt = @excerpt else return @has_handed_over(before, after)
  excerpt.is_in(after)
    and if @snapshot is some(snapshot) {
      identical(after.listings.get(before.listings.size), some(snapshot.listing))
    }
}

pub fn Cursor.leave(take self, edit discards: Discards) {
  claim (old self).has_left(old discards, discards)

  @abandon_snapshot(edit discards)
  if take @excerpt is some(excerpt) { excerpt.leave(edit discards) }
}

fn Cursor.abandon_snapshot(edit self, edit discards: Discards) {
  if take @snapshot.take() is some(snapshot) { discards.add(take snapshot.listing) }
}

// Whether this cursor is right about what its reader has seen.
pub spec fn Cursor.describes(self, seen: View, feed: Feed) -> Bool {
  not seen.is_confused
    and not seen.has_ended
    and @can_keep_up(feed)
    and @describes_list(seen, @journal(feed))
    and @describes_loading(seen, @journal(feed))
    and @describes_staleness(seen, @journal(feed))
}

spec fn Cursor.describes_list(self, seen: View, journal: Journal) -> Bool {
  point = @point else return seen.list is none
  point.version <= journal.version
    and seen.list is some(list)
    and list.sequence == point.sequence
    and list.is_within(journal.history[point.version])
}

// Each of the snapshot's orders has either been sent or is still to come.
spec fn Cursor.describes_loading(self, seen: View, journal: Journal) -> Bool {
  snapshot = @snapshot else return seen.loading is none
  loading = seen.loading else return false
  span = journal.history.get(snapshot.point.version) else return false
  loading.sequence == snapshot.point.sequence
    and span.first <= loading.sequence <= span.last
    and loading.orders.size() + snapshot.listing.unlisted_count() == seen.promised_orders
    and every id: OrderId {
      if snapshot.listing.unlisted(id) is some(terms) {
        span.orders.get(id) == terms and not loading.orders.has(id)
      } else {
        span.orders.get(id) == loading.orders.get(id)
      }
    }
}

spec fn Cursor.describes_staleness(self, seen: View, journal: Journal) -> Bool {
  if @untold_from > journal.version + 1 { return false }
  outage = journal.last_outage else return not seen.is_stale
  is_untold = outage.version >= @untold_from
  if not is_untold and @snapshot is some(snapshot) and snapshot.point.version <= outage.version {
    return false
  }

  if seen.is_stale or is_untold {
    not (@point is some(point) and point.version >= outage.version)
  } else {
    not journal.is_stale() and not (@point is some(point) and point.version <= outage.version)
  }
}
