// What a reader makes of the messages that it gets. This is the standard that the cursor's claims
// are judged by, and none of it runs.
import ./feed { State }
import ./message { Message, OrderId, Terms, Update }

pub spec data Replica { sequence: Int, orders: SpecMap<OrderId, Terms> }

pub spec data View {
  list: Replica? = none,
  // A snapshot that isn't ready yet.
  loading: Replica? = none,
  is_stale: Bool = false,
  // Some message made no sense where it came.
  is_confused: Bool = false,
}

pub spec fn Replica.reproduces(self, state: State) -> Bool {
  @sequence == state.sequence and every id: OrderId { @orders.get(id) == state.book.get(id) }
}

pub spec fn Replica.after(self, update: Update) -> Replica? {
  if update.sequence != @sequence + 1 { return none }
  if (update.action is :add(_)) == @orders.has(update.id) { return none }
  orders = match update.action {
    :add(terms) | :change(terms) => @orders.with_entry(update.id, terms)
    :remove => @orders.without(update.id)
  }

  Replica { sequence: update.sequence, orders }
}

pub spec fn View.after(self, received: Message) -> View {
  confused = View { ..self, is_confused: true }
  match received {
    :update(update) => {
      if @is_stale or @loading is not none { return confused }
      list = @list else return confused
      updated = list.after(update) else return confused
      View { ..self, list: updated }
    }
    :snapshot(sequence, _) => {
      if @loading is not none { return confused }
      View { ..self, loading: Replica { sequence, orders: SpecMap<OrderId, Terms>() } }
    }
    :order(order) => {
      loading = @loading else return confused
      if loading.orders.has(order.id) { return confused }
      orders = loading.orders.with_entry(order.id, order.terms)
      View { ..self, loading: Replica { sequence: loading.sequence, orders } }
    }
    :ready(sequence) => {
      loading = @loading else return confused
      if loading.sequence != sequence { return confused }
      View { ..self, list: loading, loading: none, is_stale: false }
    }
    :stale(_) => View { ..self, loading: none, is_stale: true }
    :end => self
  }
}
