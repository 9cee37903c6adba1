// What a reader makes of the messages that it gets. This is the standard that the cursor's claims
// are judged by, and none of it runs.
import ./feed { State }
import ./journal { Journal, Span }
import ./message { Message, OrderId, Terms, Update }

pub spec data Replica { sequence: Int, orders: SpecMap<OrderId, Terms> }

pub spec data View {
  list: Replica? = none,
  // A snapshot that isn't ready yet.
  loading: Replica? = none,
  // That snapshot's COUNT.
  promised_orders: Int = 0,
  is_stale: Bool = false,
  has_ended: Bool = false,
  // Some message made no sense where it came.
  is_confused: Bool = false,
}

pub spec fn Replica.reproduces(self, state: State) -> Bool {
  @sequence == state.sequence and every id: OrderId { @orders.get(id) == state.book.get(id) }
}

pub spec fn Replica.is_within(self, span: Span) -> Bool {
  span.first <= @sequence <= span.last
    and every id: OrderId { @orders.get(id) == span.orders.get(id) }
}

// The reader has its journal's latest list, or else knows that the feed is stale.
pub spec fn View.is_up_to_date(self, journal: Journal) -> Bool {
  @loading is none
    and @is_stale == journal.is_stale()
    and (@is_stale or (@list is some(list) and list.is_within(journal.latest())))
}

pub spec fn Replica.after(self, update: Update) -> Replica? {
  if update.sequence != @sequence + 1 { return none }
  if (update.action is :add(_)) == @orders.has(update.id) { return none }
  orders = match update.action {
    :add(terms) | :change(terms) => @orders.with_entry(update.id, terms)
    :remove => @orders.without(update.id)
  }

  Replica { sequence: update.sequence, orders }
}

pub spec fn View.after(self, received: Message) -> View {
  confused = View { ..self, is_confused: true }
  if @has_ended { return confused }
  match received {
    :update(update) => {
      if @is_stale or @loading is not none { return confused }
      list = @list else return confused
      updated = list.after(update) else return confused
      View { ..self, list: updated }
    }
    :skip(sequence) => {
      if @is_stale or @loading is not none { return confused }
      list = @list else return confused
      if sequence <= list.sequence { return confused }
      View { ..self, list: Replica { ..list, sequence } }
    }
    :snapshot(sequence, promised_orders) => {
      if @loading is not none { return confused }
      loading = Replica { sequence, orders: SpecMap<OrderId, Terms>() }
      View { ..self, loading, promised_orders }
    }
    :order(order) => {
      loading = @loading else return confused
      if loading.orders.has(order.id) { return confused }
      orders = loading.orders.with_entry(order.id, order.terms)
      View { ..self, loading: Replica { sequence: loading.sequence, orders } }
    }
    :ready(sequence) => {
      loading = @loading else return confused
      if loading.sequence != sequence or loading.orders.size() != @promised_orders {
        return confused
      }

      View { ..self, list: loading, loading: none, is_stale: false }
    }
    :stale(_) => View { ..self, loading: none, is_stale: true }
    :end => if @loading is none { View { ..self, has_ended: true } } else { confused }
  }
}

// A reader that has had these messages, and no others.
pub spec fn View.of(messages: [Message]) -> View {
  last = messages.last() else return View {}
  View.of(messages[..messages.size - 1]).after(last)
}
