// `noon list`. It attaches as any reader does, and leaves once it has its first snapshot. The
// sorting is done here, where it can't hold up the feed.
import error
import io
import net
import ./book { Book }
import ./feed { State }
import ./message { Message, Order, OrderId, Sequence }
import ./source { Source }

const write_bytes = 64 << 10

fn orders_by_id(book: Book) -> List<Order> {
  var orders = List<Order>(), listing = book.listing()
  while listing.next() is some(order) { orders.push(order) }
  orders.sort_by_int(order => order.id)
  orders
}

fn print_snapshot(sequence: Sequence, orders: [Order]) {
  var lines = List<u8>()
  Message.snapshot(sequence, orders.size).write(edit lines)
  for order in orders {
    Message.order(order).write(edit lines)
    if lines.size >= write_bytes {
      io.write_stdout(lines)
      lines.clear()
    }
  }

  Message.ready(sequence).write(edit lines)
  io.write_stdout(lines)
}

// To whoever reads it, a snapshot is the same as a source's refresh.
fn receive(distributor: net.Conn) -> State {
  var source = Source.new()
  while distributor.next() is some(bytes) {
    source.receive(bytes)
    while source.next() is some(event) {
      match event {
        :refresh_start(_) => {}
        :refresh(state) => return state
        :outage(:source) => fail error.other("the feed is stale, so its list can't be trusted")
        :outage(_) | :update(_) | :skip(_) => fail error.other("the answer isn't a snapshot")
      }
    }
  }

  fail error.other("the distributor went away before the end of the list")
}

pub fn print(take distributor: net.Conn) {
  state = receive(distributor)
  Net.close(distributor)
  print_snapshot(state.sequence, orders_by_id(state.book))
}
