// `noon list`. It attaches as any reader does, and leaves once it has its first snapshot. The
// sorting is done here, where it can't hold up the feed.
import error
import io
import net
import unix { Process, ProcessControl }
import ./book { Book }
import ./feed { State }
import ./message { Message, Order, OrderId, Sequence }
import ./output
import ./source { Source }

const buffer_bytes = 64 << 10

// These are the book's orders and no others, each once, with the lowest id first.
spec fn are_by_id(orders: [Order], book: Book) -> Bool {
  (every at in 1..orders.size { orders[at - 1].id < orders[at].id })
    and (every order in orders { book.get(order.id) == order.terms })
    and every id: OrderId {
      book.get(id) is none or any order in orders { order.id == id }
    }
}

fn orders_by_id(book: Book) -> List<Order> {
  claim are_by_id(result, book)

  var orders = List<Order>(), listing = book.listing()
  while listing.next() is some(order) {
    invariant orders.all_distinct(listed => listed.id)
    invariant every listed in orders {
      book.get(listed.id) == listed.terms and listing.unlisted(listed.id) is none
    }

    invariant every id: OrderId {
      listing.unlisted(id) == book.get(id) or any listed in orders { listed.id == id }
    }

    orders.push(order)
  }

  orders.sort_by_int(order => order.id)
  orders
}

spec fn order_lines(orders: [Order]) -> [u8] {
  orders.flat_map(order => Message.order(order).line())
}

fn print_snapshot(sequence: Sequence, orders: [Order]) {
  claim if succeeds {
    io.printed()
      == Message.snapshot(sequence, orders.size).line()
        + order_lines(orders)
        + Message.ready(sequence).line()
  }

  var lines = List<u8>()
  Message.snapshot(sequence, orders.size).write(edit lines)
  for at, order in orders {
    invariant io.printed() is some(out)
      and out + lines == Message.snapshot(sequence, orders.size).line() + order_lines(orders[..at])

    Message.order(order).write(edit lines)
    if lines.size >= buffer_bytes {
      output.print_lines(lines)
      lines.clear()
    }
  }

  Message.ready(sequence).write(edit lines)
  output.print_lines(lines)
}

// To whoever reads it, a snapshot is the same as a source's refresh.
fn receive(distributor: net.Conn) -> State {
  claim if succeeds {
    last Source.next returned some(:refresh(state)) and identical(state, result)
  }

  var source = Source.new()
  while distributor.next() is some(bytes) {
    source.receive(bytes)
    while source.next() is some(event) {
      match event {
        :refresh_start(_) => {}
        :refresh(state) => return state
        :outage(:source) => fail error.other("the feed is stale, so its list can't be trusted")
        :outage(_) | :update(_) | :skip(_) => fail error.other("the answer isn't a snapshot")
      }
    }
  }

  fail error.other("the distributor went away before the end of the list")
}

// A crowd of lists that all sort at once would otherwise keep the feed waiting for a core.
fn give_way() {
  :ok(niceness) = Process.priority() else return
  _ = ProcessControl.nice(min(niceness + 5, 19))
}

pub fn print(take distributor: net.Conn) {
  // Nothing is printed until it has the whole list, and has let go of the distributor.
  claim before io.write_stdout(_) { receive returned _ and Net.close called }

  // All that it prints is that list, once.
  claim never uses Stdout except [print_snapshot]
  claim if succeeds { print_snapshot.calls.size == 1 and print_snapshot returned _ }
  claim before print_snapshot(sequence, orders) {
    last receive returned state and sequence == state.sequence and are_by_id(orders, state.book)
  }

  state = receive(distributor)
  Net.close(distributor)
  give_way()
  print_snapshot(state.sequence, orders_by_id(state.book))
}
