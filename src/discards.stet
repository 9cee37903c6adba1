// The old lists, backlogs and choices that readers have abandoned. Freeing them at once would hold
// up the feed, so it's done in slices, between the turns of the event loop.
import ./backlog { Backlog }
import ./book { Listing }
import ./budget
import ./choice { Choice }

// Freeing is overdue once the loop is so busy that it's this far behind having half of the time.
const patience = 1s

pub type Discards {
  pub readonly listings: List<Listing> = [],
  pub readonly backlogs: List<Backlog> = [],
  pub readonly choices: List<Choice> = [],
  // A slice that begins after this is overdue.
  next_slice_due: MonotonicTime? = none,
}

// Whether all that was set aside earlier still is.
pub spec fn Discards.have_grown_from(self, earlier: Discards) -> Bool {
  earlier.listings.is_prefix_of(@listings)
    and earlier.backlogs.is_prefix_of(@backlogs)
    and earlier.choices.is_prefix_of(@choices)
}

// An empty backlog has nothing to free.
pub spec fn Discards.has_backlog(self, backlog: Backlog) -> Bool {
  backlog.count() == 0 or any held in @backlogs { identical(held, backlog) }
}

pub fn Discards.new() -> Discards { Discards {} }

pub fn Discards.add_listing(edit self, take listing: Listing) {
  claim identical(@listings, old @listings + [old listing])

  @listings.push(listing)
}

pub fn Discards.add_backlog(edit self, take backlog: Backlog) {
  if backlog.count() > 0 { @backlogs.push(backlog) }
}

pub fn Discards.add_choice(edit self, take choice: Choice) { @choices.push(choice) }

// A reader leaves at most one of each kind at a time, so those count as one.
pub fn Discards.count(self) -> Size { max(@listings.size, max(@backlogs.size, @choices.size)) }

pub fn Discards.free_slice(edit self) {
  // It looks at the clock before each piece, and begins none after 4 ms.
  claim never uses Listing.drop_shard except [Discards.free_piece]
  claim before Discards.free_piece(_) {
    last Clock.monotonic returned now
      and Clock.monotonic.calls[0].result is some(first)
      and now - first < 4ms
  }

  if @count() == 0 { return }
  start = Clock.monotonic()
  due = @next_slice_due else (start + patience)
  slice = if start <= due { budget.freeing } else { budget.overdue_freeing }
  while Clock.monotonic() - start < slice and @count() > 0 { @free_piece() }

  @next_slice_due = if @count() == 0 { none } else { due + slice * 2 }
}

// The newest goes first, so that short-lived readers' lists, which cost next to nothing to free,
// don't pile up behind an old one.
fn Discards.free_piece(edit self) {
  claim Listing.drop_shard.calls.size + Backlog.drop_some.calls.size <= 1

  if @choices.pop() is not none { return }
  if edit @listings.last() is some(listing) {
    if not listing.drop_shard() { @listings.pop() }
  } else if edit @backlogs.last() is some(backlog) {
    backlog.drop_some(behind: 0)
    if backlog.count() == 0 { @backlogs.pop() }
  }
}
