// What the source's lines mean. This is the standard that Source's claims are judged by, and none
// of it runs.
import ./feed { Event }
import ./message { Message, OrderId, Terms }
import ./view { Replica }

// A line that's damaged or too long is none.
pub type Line = Message?

pub spec data RefreshSoFar { list: Replica, promised_orders: Int }

// The refresh that's under way: a `snapshot`, followed by different orders and nothing else.
pub spec fn refresh_so_far(lines: [Line]) -> RefreshSoFar? {
  match try try lines.last() {
    :snapshot(sequence, promised_orders) => RefreshSoFar {
      list: Replica { sequence, orders: SpecMap<OrderId, Terms>() },
      promised_orders,
    }
    :order(order) => {
      so_far = try refresh_so_far(lines[..lines.size - 1])
      if so_far.list.orders.has(order.id) { return none }
      orders = so_far.list.orders.with_entry(order.id, order.terms)
      RefreshSoFar { ..so_far, list: Replica { ..so_far.list, orders } }
    }
    else => none
  }
}

// The list in the whole refresh that these lines end with, if they do.
pub spec fn whole_refresh(lines: [Line]) -> Replica? {
  :ready(sequence) = try try lines.last() else return none
  RefreshSoFar { list, promised_orders } = try refresh_so_far(lines[..lines.size - 1])
  if list.sequence == sequence and list.orders.size() == promised_orders { list } else { none }
}

// Whether this is the right event for the last of these lines.
pub spec fn last_line_means(lines: [Line], event: Event?) -> Bool {
  line = lines.last() else return false
  was_in_refresh = refresh_so_far(lines[..lines.size - 1]) is not none
  match line {
    some(:update(update)) if not was_in_refresh => event is some(:update(given)) and given == update
    some(:skip(sequence)) if not was_in_refresh => event is some(:skip(given)) and given == sequence
    some(:snapshot(sequence, _)) if not was_in_refresh =>
      event is some(:refresh_start(given)) and given == sequence
    some(:order(_)) if refresh_so_far(lines) is not none => event is none
    some(:ready(_)) if whole_refresh(lines) is some(list) =>
      event is some(:refresh(state)) and list.reproduces(state)
    some(:stale(_)) => event is some(:outage(:source))
    some(:end) if not was_in_refresh => event is none
    else => event is some(:outage(:malformed))
  }
}
