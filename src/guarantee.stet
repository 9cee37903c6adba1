// The main rule, proved for a whole day: whatever the source sends, whenever a reader joins and
// however slowly it reads. The program doesn't call this. It's the short form of the claim on
// Distributor, which carries the rule to the event loop and its sockets.
import ./cursor { Cursor }
import ./discards { Discards }
import ./feed { Event, Feed }
import ./view { View }

pub type Step = publish(Event) | drop_far_backlog | deliver

pub fn reader_has_exact_list(take morning: Feed, afternoon: [Step]) -> ProofOnly<Bool> {
  claim result

  var feed = morning, cursor = Cursor.new(feed), discards = Discards.new()
  spec var seen = View {}
  for step in afternoon {
    invariant cursor.describes(seen, feed)

    match step {
      :publish(event) => feed.apply(event)
      :drop_far_backlog => feed.drop_far_backlog()
      :deliver => if cursor.next(feed, edit discards) is some(sent) {
        spec seen = seen.after(sent)
      }
    }
  }

  proof_only(
    not seen.is_confused
      and if seen.list is some(list) {
        cursor.point is some(point) and list.is_within(feed.journal.history[point.version])
      }
  )
}
