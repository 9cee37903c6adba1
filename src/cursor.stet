// One reader's place in the feed, which decides the message that it gets next.
import ./discards { Discards }
import ./journal { Journal, Outage, Point, Version }
import ./message { Message, OrderId, Sequence }
import ./snapshot { Snapshot }
import ./view { View }

// Its points and versions are those of one journal, which is either the feed's or an excerpt's.
pub type Cursor {
  pub readonly joined_at: Point,
  // The latest whole list that the messages so far add up to.
  pub readonly point: Point? = none,
  // The snapshot that it's partway through.
  snapshot: Snapshot? = none,
  // The reader needs to hear of any outage from this version on.
  untold_from: Version,
}
  // It never gets a list from before it joined.
  claim if @point is some(held) { not held.is_before(@joined_at) }
  claim if @snapshot is some(snapshot) { not snapshot.point.is_before(@joined_at) }
  claim every method { @joined_at == old @joined_at }

pub fn Cursor.new(journal: Journal, sequence: Sequence) -> Cursor {
  claim result.describes(View {}, journal)

  Cursor { joined_at: Point { version: journal.version, sequence }, untold_from: journal.version }
}

pub fn Cursor.is_in_snapshot(self) -> Bool { @snapshot is not none }

// Whether the updates that it will need next are still kept.
pub fn Cursor.has_backlog(self, journal: Journal) -> Bool {
  (@snapshot?.point else @point) is some(point) and journal.bytes_after(point) is not none
}

// Whether it has to be offered a snapshot before it can go on.
pub fn Cursor.needs_snapshot(self, journal: Journal) -> Bool {
  not journal.is_stale() and not @is_in_snapshot() and not @has_backlog(journal)
}

// A snapshot that was begun for another reader may be too old for this one.
fn Cursor.accepts(self, offered: Point) -> Bool {
  held = @point else return not offered.is_before(@joined_at)
  offered.version > held.version
}

fn Cursor.untold_outage(self, journal: Journal) -> Outage? {
  outage = try journal.last_outage
  if outage.version >= @untold_from { outage } else { none }
}

// Returns none if there's nothing to send until the feed changes, or it's offered a snapshot.
pub fn Cursor.next(
  edit self,
  journal: Journal,
  offer: read Snapshot?,
  edit discards: Discards,
) -> Message? {
  proved require if offer is some(offered) { offered.is_from(journal) }
  claim every seen: View {
    if (old self).describes(seen, journal) {
      @describes(if result is some(sent) { seen.after(sent) } else { seen }, journal)
    }
  }

  // It only falls silent when the reader is current, knows that it's stale, or needs a snapshot.
  claim every seen: View {
    if (old self).describes(seen, journal) and result is none {
      seen.is_up_to_date(journal)
        or (@needs_snapshot(journal) and not (offer is some(offered) and @accepts(offered.point)))
    }
  }

  claim if journal.is_stale() { result is none or result is some(:stale(_)) }

  // A reader that trusts a list from before an outage hears of it next, even if it's over by now.
  claim every seen: View {
    if (old self).describes(seen, journal)
        and not seen.is_stale
        and old @point is some(held)
        and journal.last_outage is some(outage)
        and held.version <= outage.version {
      result is some(:stale(_))
    }
  }

  // A reader that has a list gets another only if the next update isn't in the backlog.
  claim if result is some(:snapshot(_, _)) and old @point is some(held) {
    journal.bytes_after(held) is none
  }

  // A skip is only sent if the very next message is an update.
  claim if result is some(:skip(_)) { @has_update_next(journal) }
  claim if (old self).has_update_next(journal) { result is some(:update(_)) }

  // A snapshot that a warning interrupts isn't freed here.
  claim if result is some(:stale(_)) { (old self).has_handed_over(old discards, discards) }

  // The warning goes ahead of everything else, even if a refresh has come since.
  if @untold_outage(journal) is some(outage) {
    @untold_from = outage.version + 1
    @abandon_snapshot(edit discards)
    return :stale(outage.reason)
  }

  if journal.is_stale() { return none }

  // A snapshot is finished even if the updates after it have been dropped. If it were started over,
  // a reader that's slower than the feed would never get a whole list.
  if edit @snapshot is some(snapshot) {
    if snapshot.listing.next() is some(order) { return :order(order) }
    point = snapshot.point
    @point = point
    @snapshot = none
    return :ready(point.sequence)
  }

  if @point is some(point) {
    if point.version == journal.version { return none }
    if journal.update_after(point) is some(update) {
      if update.skip_from(point.sequence) is some(sequence) {
        @point = Point { ..point, sequence }
        return :skip(sequence)
      }

      @point = Point { version: point.version + 1, sequence: update.sequence }
      return :update(update)
    }
  }

  offered = try offer
  if not @accepts(offered.point) { return none }
  @snapshot = offered
  :snapshot(offered.point.sequence, offered.order_count)
}

pub spec fn Cursor.has_update_next(self, journal: Journal) -> Bool {
  @untold_outage(journal) is none
    and not journal.is_stale()
    and @snapshot is none
    and @point is some(point)
    and journal.update_after(point) is some(update)
    and update.skip_from(point.sequence) is none
}

// Whether the discards have gained just the rest of its snapshot, if it's in one.
pub spec fn Cursor.has_handed_over(self, before: Discards, after: Discards) -> Bool {
  snapshot = @snapshot else return identical(after.listings, before.listings)
  identical(after.listings, before.listings + [snapshot.listing])
}

pub fn Cursor.leave(take self, edit discards: Discards) {
  claim (old self).has_handed_over(old discards, discards)

  @abandon_snapshot(edit discards)
}

fn Cursor.abandon_snapshot(edit self, edit discards: Discards) {
  if take @snapshot.take() is some(snapshot) { discards.add_listing(take snapshot.listing) }
}

// Whether this cursor is right about what its reader has seen.
pub spec fn Cursor.describes(self, seen: View, journal: Journal) -> Bool {
  not seen.is_confused
    and not seen.has_ended
    and @describes_list(seen, journal)
    and @describes_loading(seen, journal)
    and @describes_staleness(seen, journal)
}

spec fn Cursor.describes_list(self, seen: View, journal: Journal) -> Bool {
  point = @point else return seen.list is none
  point.version <= journal.version
    and seen.list is some(list)
    and list.sequence == point.sequence
    and list.is_within(journal.history[point.version])
}

// Each of the snapshot's orders has either been sent or is still to come.
spec fn Cursor.describes_loading(self, seen: View, journal: Journal) -> Bool {
  snapshot = @snapshot else return seen.loading is none
  loading = seen.loading else return false
  span = journal.history.get(snapshot.point.version) else return false
  loading.sequence == snapshot.point.sequence
    and span.first <= loading.sequence <= span.last
    and loading.orders.size() + snapshot.listing.unlisted_count() == seen.promised_orders
    and every id: OrderId {
      if snapshot.listing.unlisted(id) is some(terms) {
        span.orders.get(id) == terms and not loading.orders.has(id)
      } else {
        span.orders.get(id) == loading.orders.get(id)
      }
    }
}

spec fn Cursor.describes_staleness(self, seen: View, journal: Journal) -> Bool {
  if @untold_from > journal.version + 1 { return false }
  outage = journal.last_outage else return not seen.is_stale
  is_untold = outage.version >= @untold_from
  if not is_untold and @snapshot is some(snapshot) and snapshot.point.version <= outage.version {
    return false
  }

  if seen.is_stale or is_untold {
    not (@point is some(point) and point.version >= outage.version)
  } else {
    not journal.is_stale() and not (@point is some(point) and point.version <= outage.version)
  }
}
