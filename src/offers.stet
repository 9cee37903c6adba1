// How a snapshot comes to be offered to the readers that need it:
// 1. It waits at the turnstile, which lets all that are waiting begin together.
// 2. It begins. One of the whole list is finished at once, but an excerpt's is left pending.
// 3. The pending ones are sifted, a little in each turn.
// 4. Once it's finished, it's on offer for one turn. A reader that misses it has to ask again.
import ./book { orders_per_step }
import ./budget
import ./excerpts { Excerpts, Slot }
import ./feed { Feed }
import ./journal { Point }
import ./rota { Rota }
import ./snapshot { Snapshot }
import ./turnstile { Inflow, Turnstile }

// The snapshots that readers may take in one turn.
pub type Offers = Map<Slot?, Snapshot>

pub spec fn are_from_their_journals(offers: Offers, feed: Feed, excerpts: Excerpts) -> Bool {
  every slot: Slot? {
    if offers.get(slot) is some(offer) { offer.is_from(excerpts.journal(slot, feed)) }
  }
}

pub type SnapshotMaker {
  turnstile: Turnstile = Turnstile.new(),
  sifting: Rota = Rota.new(budget.sifting),
}

pub fn SnapshotMaker.new() -> SnapshotMaker { SnapshotMaker {} }

// `awaited` has the slot of each reader that's waiting for a snapshot.
pub fn SnapshotMaker.make_offers(
  edit self,
  awaited: [Slot?],
  feed: Feed,
  inflow: Inflow,
  edit excerpts: Excerpts,
) -> Offers {
  proved require excerpts.have_kept_up(feed)
  claim excerpts.have_same_past(old excerpts)
  claim are_from_their_journals(result, feed, excerpts)

  if feed.is_stale() { return Offers() }
  admitted = @admit(awaited, feed, inflow, excerpts)
  excerpts.begin_snapshots(feed, admitted)

  // A small list goes out in the turn that it's wanted. Others are sifted after the readers' turns.
  if not admitted.is_empty() and feed.state.book.order_count <= orders_per_step {
    @sift(edit excerpts)
  }

  var offers = excerpts.take_snapshots()
  if admitted.has(none) { offers[none] = whole_snapshot(feed) }
  offers
}

// Returns the slots whose snapshots begin in this turn.
fn SnapshotMaker.admit(
  edit self,
  awaited: [Slot?],
  feed: Feed,
  inflow: Inflow,
  excerpts: Excerpts,
) -> List<Slot?> {
  waiting = awaited.filter(slot => not excerpts.has_pending_snapshot(slot))
  if waiting.is_empty() { return [] }
  is_any_pending = excerpts.is_any_snapshot_pending()
  if @turnstile.admits(feed, inflow, is_any_pending, Clock.monotonic()) { waiting } else { [] }
}

pub fn whole_snapshot(feed: Feed) -> Snapshot {
  claim feed.is_stale() or result.is_from(feed.journal)

  point = Point { version: feed.journal.version, sequence: feed.state.sequence }
  Snapshot { point, order_count: feed.state.book.order_count, listing: feed.state.book.listing() }
}

pub fn SnapshotMaker.sift(edit self, edit excerpts: Excerpts) {
  claim excerpts.have_same_past(old excerpts)

  excerpts.sift(edit @sifting)
}
