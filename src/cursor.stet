// One reader's place in the feed, which decides the message that it gets next.
import ./book { Listing }
import ./feed { Feed, Outage, Version }
import ./message { Message, Sequence }

// Names the list at one moment.
pub data Point { version: Version, sequence: Sequence }

data Snapshot { point: Point, listing: Listing }

pub type Cursor {
  // The latest whole list that the messages so far add up to.
  pub readonly point: Point? = none,
  // The snapshot that it's partway through.
  snapshot: Snapshot? = none,
  // The reader needs to hear of any outage from this version on.
  untold_from: Version,
}

pub fn Cursor.new(feed: Feed) -> Cursor { Cursor { untold_from: feed.version } }

fn Cursor.untold_outage(self, feed: Feed) -> Outage? {
  outage = try feed.last_outage
  if outage.version >= @untold_from { outage } else { none }
}

// Returns none if there's nothing to send until the feed changes.
pub fn Cursor.next(edit self, feed: Feed) -> Message? {
  // The warning goes ahead of everything else, even if a refresh has come since.
  if @untold_outage(feed) is some(outage) {
    @untold_from = outage.version + 1
    @snapshot = none
    return :stale(outage.reason)
  }

  if feed.is_stale() { return none }

  // A snapshot is finished even if the updates after it have been dropped. If it were started over,
  // a reader that's slower than the feed would never get a whole list.
  if edit @snapshot is some(snapshot) {
    if snapshot.listing.next() is some(order) { return :order(order) }
    point = snapshot.point
    @point = point
    @snapshot = none
    return :ready(point.sequence)
  }

  if @point is some(point) {
    if point.version == feed.version { return none }
    if feed.backlog.next_update(feed.version - point.version) is some(update) {
      @point = Point { version: point.version + 1, sequence: update.sequence }
      return :update(update)
    }
  }

  point = Point { version: feed.version, sequence: feed.state.sequence }
  @snapshot = Snapshot { point, listing: feed.state.book.listing() }
  :snapshot(point.sequence, feed.state.book.order_count)
}
