// The old lists and backlogs that readers have abandoned. Freeing a large one at once would hold up
// the feed, so it's done in slices, between the turns of the event loop.
import ./backlog { Backlog }
import ./book { Listing }

// A burst takes many turns, and its last update waits for a slice at each. So slices are short,
// unless the loop is so busy that they've fallen a second behind having half of its time.
const short_slice = 500us
const long_slice = 4ms
const patience = 1s

pub type Discards {
  pub readonly listings: List<Listing> = [],
  pub readonly backlogs: List<Backlog> = [],
  // A slice that begins after this is a long one.
  next_slice_due: MonotonicTime? = none,
}

pub fn Discards.new() -> Discards { Discards {} }

pub fn Discards.add(edit self, take listing: Listing) {
  claim identical(@listings, old @listings + [old listing])

  @listings.push(listing)
}

pub fn Discards.add_backlog(edit self, take backlog: Backlog) {
  if backlog.count() > 0 { @backlogs.push(backlog) }
}

// A reader leaves at most one of each kind at a time, so such a pair counts as one.
pub fn Discards.count(self) -> Size { max(@listings.size, @backlogs.size) }

// A slice looks at the clock before each piece, and begins none after 4 ms.
spec fn is_within_slice() -> Bool {
  last Clock.monotonic returned now
    and Clock.monotonic.calls[0].result is some(first)
    and now - first < 4ms
}

pub fn Discards.free_slice(edit self) {
  claim before Listing.drop_shard(_) { is_within_slice() }
  claim before Backlog.drop_some(_, _) { is_within_slice() }

  if @count() == 0 { return }
  start = Clock.monotonic()
  due = @next_slice_due else (start + patience)
  slice = if start <= due { short_slice } else { long_slice }

  // The newest goes first, so that short-lived readers' lists, which cost next to nothing to free,
  // don't pile up behind an old one.
  while Clock.monotonic() - start < slice and edit @listings.last() is some(listing) {
    if not listing.drop_shard() { @listings.pop() }
  }

  while edit @backlogs.last() is some(backlog)
      and @listings.is_empty()
      and Clock.monotonic() - start < slice {
    backlog.drop_some(behind: 0)
    if backlog.count() == 0 { @backlogs.pop() }
  }

  @next_slice_due = if @count() == 0 { none } else { due + slice * 2 }
}
