// The main rule, proved for a whole day: whatever the source sends, whenever a reader joins and
// however slowly it reads. The program doesn't call this. It's the short form of the claim on
// Distributor, which carries the rule to the event loop and its sockets.
import ./choice { Choice, chosen }
import ./cursor { Cursor }
import ./discards { Discards }
import ./excerpt
import ./feed { Event, Feed }
import ./message { OrderId }
import ./view { Replica, View }

pub type Step = publish(Event) | drop_far_backlog | sift | deliver

pub fn reader_has_exact_list(
  take morning: Feed,
  choice: Choice?,
  afternoon: [Step],
) -> ProofOnly<Bool> {
  claim result

  var feed = morning, cursor = Cursor.new(feed, choice), discards = Discards.new()
  spec var seen = View {}
  for step in afternoon {
    invariant cursor.describes(seen, feed) and identical(cursor.choice(), choice)

    match step {
      :publish(event) => feed.apply(event)
      :drop_far_backlog => {
        feed.drop_far_backlog()
        cursor.trim_backlog(feed, cursor.point, edit discards)
      }
      :sift => cursor.sift()
      :deliver => {
        cursor.keep_up(feed, edit discards)
        if cursor.next(feed, edit discards) is some(sent) {
          spec seen = seen.after(sent)
        }
      }
    }
  }

  proof described_list_is_exact(cursor, seen, feed)
  proof_only(
    not seen.is_confused
      and if seen.list is some(list) {
        cursor.point is some(point)
          and list.is_within(cursor.journal(feed).history[point.version])
          and is_exact(list, feed, choice)
      }
  )
}

// The list has just the chosen orders of one that the feed had at its sequence number.
spec fn is_exact(list: Replica, feed: Feed, choice: Choice?) -> Bool {
  any version in 0..feed.journal.history.size {
    span = feed.journal.history[version]
    span.first <= list.sequence <= span.last
      and every id: OrderId { list.orders.get(id) == chosen(choice, span.orders.get(id)) }
  }
}

// The event loop's claims are about each reader's journal. These two say what they mean for the
// feed.

proof fn described_list_is_exact(cursor: Cursor, seen: View, feed: Feed) {
  require cursor.describes(seen, feed)
  claim if seen.list is some(list) { is_exact(list, feed, cursor.choice()) }

  if cursor.excerpt is some(own) and cursor.point is some(point) {
    excerpt.was_chosen(own, feed, point)
  }
}

pub proof fn up_to_date_list_is_the_latest(cursor: Cursor, seen: View, feed: Feed) {
  require cursor.has_kept_up(feed) and seen.is_up_to_date(cursor.journal(feed))
  claim seen.is_stale == feed.is_stale()
  claim seen.is_stale
    or (seen.list is some(list) and every id: OrderId {
      list.orders.get(id) == chosen(cursor.choice(), feed.state.book.get(id))
    })
}
