// Facts about the count and the size of a list's orders, for the proofs.
part of book

// A finished sieve's totals are those of any list of the same orders.
pub proof fn sieve_totals(sieve: Sieve, choice: Choice, orders: SpecMap<OrderId, Terms>) {
  require sieve.is_done(), every id: OrderId { sieve.keeps(choice, id) == orders.get(id) }
  claim sieve.order_count == orders.size() and sieve.byte_size == bytes_of(orders)

  shard_totals(sieve.shards, orders)
}

proof fn shard_totals(shards: [Frozen<Shard>], orders: SpecMap<OrderId, Terms>) {
  require are_in_their_shards(shards)
  require every id: OrderId {
    orders.get(id)
      == if shard_of(id) < shards.size { shards[shard_of(id)].orders.get(id) } else { none }
  }

  claim total_count(shards) == orders.size() and total_bytes(shards) == bytes_of(orders)

  if not shards.is_empty() {
    last = shards.size - 1
    earlier = orders.filter((id, _) => shard_of(id) != last)
    shard_totals(shards[..last], earlier)
    totals_add_up(orders, earlier, SpecMap.of(shards[last].orders))
  }
}

proof fn totals_add_up(
  all: SpecMap<OrderId, Terms>,
  left: SpecMap<OrderId, Terms>,
  right: SpecMap<OrderId, Terms>,
) {
  require every id: OrderId {
    if left.has(id) {
      all.get(id) == left.get(id) and not right.has(id)
    } else {
      all.get(id) == right.get(id)
    }
  }

  claim all.size() == left.size() + right.size()
  claim bytes_of(all) == bytes_of(left) + bytes_of(right)
  decreases all.size()

  // Taking one order out of all three lists takes as much from each side.
  if all.size() > 0 {
    id = all.entry_list()[0].key
    bytes_without(all, id)
    bytes_without(left, id)
    bytes_without(right, id)
    totals_add_up(all.without(id), left.without(id), right.without(id))
  }
}

pub proof fn bytes_without(orders: SpecMap<OrderId, Terms>, id: OrderId) {
  claim bytes_of(orders) - bytes_of(orders.without(id))
    == if orders.get(id) is some(terms) {
      Message.order(Order { id, terms }).line().size
    } else {
      0
    }
}

pub proof fn bytes_with(orders: SpecMap<OrderId, Terms>, id: OrderId, terms: Terms) {
  claim bytes_of(orders.with_entry(id, terms)) - bytes_of(orders.without(id))
    == Message.order(Order { id, terms }).line().size

  bytes_without(orders.with_entry(id, terms), id)
}
