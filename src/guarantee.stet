// The main rule, proved for a whole day: whatever the source sends, whenever a reader joins and
// however slowly it reads. The program doesn't call this. It's the short form of the claim on
// Distributor, which carries the rule to the event loop and its sockets.
import ./choice { Choice, chosen }
import ./cursor { Cursor }
import ./discards { Discards }
import ./excerpt
import ./excerpts { Excerpts, Need, Slot }
import ./feed { Event, Feed }
import ./message { OrderId }
import ./offers { SnapshotMaker }
import ./turnstile { Inflow }
import ./view { Replica, View }

pub type Step = publish(Event) | drop_backlog | deliver(Inflow)

pub fn reader_has_exact_list(
  take morning: Feed,
  choice: Choice?,
  afternoon: [Step],
) -> ProofOnly<Bool> {
  claim result

  var feed = morning, excerpts = Excerpts.new(), discards = Discards.new()
  var snapshots = SnapshotMaker.new()
  slot = excerpts.join(feed, choice)
  var cursor = Cursor.new(excerpts.journal(slot, feed), feed.state.sequence)
  spec var seen = View {}
  for step in afternoon {
    invariant excerpts.are_following(feed) and excerpts.is_slot_for(slot, choice)
    invariant cursor.describes(seen, excerpts.journal(slot, feed))

    match step {
      :publish(event) => feed.apply(event)
      :drop_backlog => {
        feed.drop_far_backlog()
        excerpts.drop_far_backlogs(feed)
        if slot is some(own) {
          need = Need { slot: own, backlog_from: cursor.point?.version }
          excerpts.drop_unneeded([need], edit discards)
        }
      }
      :deliver(inflow) => {
        excerpts.keep_up(feed, edit discards)
        offers = snapshots.make_offers([slot], feed, inflow, edit excerpts)
        journal = excerpts.journal(slot, feed)
        if cursor.next(journal, offers.get(slot), edit discards) is some(sent) {
          spec seen = seen.after(sent)
        }
      }
    }
  }

  proof described_list_is_exact(cursor, seen, feed, excerpts, slot, choice)
  proof_only(
    not seen.is_confused
      and if seen.list is some(list) {
        cursor.point is some(point)
          and list.is_within(excerpts.journal(slot, feed).history[point.version])
          and is_exact(list, feed, choice)
      }
  )
}

// The list has just the chosen orders of one that the feed had at its sequence number.
spec fn is_exact(list: Replica, feed: Feed, choice: Choice?) -> Bool {
  any version in 0..feed.journal.history.size {
    span = feed.journal.history[version]
    span.first <= list.sequence <= span.last
      and every id: OrderId { list.orders.get(id) == chosen(choice, span.orders.get(id)) }
  }
}

// The event loop's claims are about each reader's journal. These two say what they mean for the
// feed.

proof fn described_list_is_exact(
  cursor: Cursor,
  seen: View,
  feed: Feed,
  excerpts: Excerpts,
  slot: Slot?,
  choice: Choice?,
) {
  require excerpts.are_following(feed) and excerpts.is_slot_for(slot, choice)
  require cursor.describes(seen, excerpts.journal(slot, feed))
  claim if seen.list is some(list) { is_exact(list, feed, choice) }

  if excerpts.get(slot) is some(own) and cursor.point is some(point) {
    excerpt.was_chosen(own, feed, point)
  }
}

pub proof fn up_to_date_list_is_the_latest(
  seen: View,
  feed: Feed,
  excerpts: Excerpts,
  slot: Slot?,
  choice: Choice?,
) {
  require excerpts.have_kept_up(feed) and excerpts.is_slot_for(slot, choice)
  claim excerpts.journal(slot, feed).is_stale() == feed.is_stale()
  claim if seen.is_up_to_date(excerpts.journal(slot, feed)) {
    seen.is_stale == feed.is_stale()
      and (seen.is_stale
        or (seen.list is some(list) and every id: OrderId {
          list.orders.get(id) == chosen(choice, feed.state.book.get(id))
        }))
  }
}
