// The part of the feed that's in one reader's symbols. It has a journal of its own, so updates to
// other symbols take no room in that reader's backlog, and are no part of its lag.
import ./book { Listing, Sieve }
import ./choice { Choice }
import ./discards { Discards }
import ./feed { Feed }
import ./journal { Journal, Point, Span, Version }
import ./message { Action, OrderId, Terms, Update }

// How long one reader may sift in a turn.
const sifting_time = 1ms

pub data Snapshot { point: Point, order_count: Size, listing: Listing }

// A snapshot that can't be sent until its COUNT is known.
data Draft { point: Point, sieve: Sieve }

data Tally { order_count: Int = 0, byte_size: Int = 0 }

pub type Excerpt {
  pub readonly choice: Choice,
  pub readonly journal: Journal,
  // It has taken in the feed's changes up to here.
  feed_version: Version,
  draft: Draft? = none,
  // The size of its list, less the draft's orders while it's sifted. It's none until a snapshot of
  // that list has begun, and until then the reader has no use for a backlog.
  tally: Tally? = none,
}

spec fn part_of(span: Span, choice: Choice) -> Span {
  Span { ..span, orders: span.orders.filter((_, terms) => choice.includes(terms)) }
}

pub fn Excerpt.new(feed: Feed, take choice: Choice) -> Excerpt {
  var journal = Journal.new(proof_only(part_of(feed.journal.latest(), choice)))
  if feed.stale_reason() is some(reason) { journal.add_outage(reason) }
  Excerpt { choice, journal, feed_version: feed.journal.version }
}

// Takes in the changes to the feed since the last call.
pub fn Excerpt.keep_up(edit self, feed: Feed, edit discards: Discards) {
  for change in feed.changes_since(@feed_version) {
    @feed_version += 1
    match change {
      :update(update, replaced) => @take_update(update, replaced)
      :refresh => {
        discards.add_backlog(@journal.take_backlog())
        @journal.add_refresh(proof_only(part_of(feed.journal.history[@feed_version], @choice)))
        @tally = none
      }
      :outage(reason) => {
        @abandon_list(edit discards)
        @journal.add_outage(reason)
      }
    }
  }
}

fn Excerpt.take_update(edit self, update: Update, replaced: Terms?) {
  (before, after) = (@choice.filter(replaced), @choice.filter(update.terms()))
  action: Action = match (before, after) {
    (none, none) => return
    (none, some(terms)) => :add(terms)
    (some(_), some(terms)) => :change(terms)
    (some(_), none) => :remove
  }

  @journal.add_update(Update { sequence: update.sequence, id: update.id, action })
  if edit @tally is some(tally) {
    tally.order_count += Int(after is not none) - Int(before is not none)
    tally.byte_size += line_size(update.id, after) - line_size(update.id, before)
  }
}

fn line_size(id: OrderId, order: read Terms?) -> Size {
  if order is some(terms) { message.order_byte_size(id, terms) } else { 0 }
}

// Begins a snapshot, and returns none until `sift` has finished it.
pub fn Excerpt.next_snapshot(edit self, feed: Feed) -> Snapshot? {
  if @is_sifting() { return none }
  Draft { point, sieve } = @draft.take() else {
    start = Point { version: @journal.version, sequence: feed.state.sequence }
    @draft = Draft { point: start, sieve: feed.state.book.sieve() }
    @tally = Tally {}
    return none
  }

  Snapshot { point, order_count: sieve.order_count, listing: sieve.into_listing() }
}

pub fn Excerpt.is_sifting(self) -> Bool { @draft is some(draft) and not draft.sieve.is_done() }

pub fn Excerpt.sift(edit self) {
  edit draft = @draft else return
  if draft.sieve.is_done() { return }
  start = Clock.monotonic()
  loop {
    draft.sieve.sift(@choice)
    if draft.sieve.is_done() { break }
    if Clock.monotonic() - start >= sifting_time { return }
  }

  if edit @tally is some(tally) {
    tally.order_count += draft.sieve.order_count
    tally.byte_size += draft.sieve.byte_size
  }
}

// This is the feed's choice between a backlog and a new snapshot, made by the reader's own. It has
// to wait while the snapshot's size is being found.
pub fn Excerpt.drop_far_backlog(edit self, feed: Feed) {
  tally = @tally else return @journal.trim(0)
  if @is_sifting() { return }
  frame_size = message.frame_byte_size(feed.state.sequence, tally.order_count)
  @journal.trim(max(feed.far_bytes, tally.byte_size + frame_size))
}

// Nobody else needs the updates that this reader has read.
pub fn Excerpt.drop_read_backlog(edit self, read_to: Point) { @journal.drop_some_before(read_to) }

// Sets aside all that could take long to free.
pub fn Excerpt.leave(take self, edit discards: Discards) {
  @abandon_list(edit discards)
  discards.add_choice(take @choice)
}

fn Excerpt.abandon_list(edit self, edit discards: Discards) {
  if take @draft.take() is some(draft) { discards.add((take draft.sieve).into_listing()) }
  discards.add_backlog(@journal.take_backlog())
  @tally = none
}
