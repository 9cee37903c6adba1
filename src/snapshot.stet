// A list of orders at one point in a journal, ready to be sent. offers.stet says when one is made.
import ./book { Listing }
import ./journal { Journal, Point }
import ./message { OrderId }

pub data Snapshot { point: Point, order_count: Size, listing: Listing }

pub spec fn Snapshot.is_from(self, journal: Journal) -> Bool {
  journal.has_fresh(@point) and @order_count == @listing.unlisted_count() and every id: OrderId {
    @listing.unlisted(id) == journal.history[@point.version].orders.get(id)
  }
}
