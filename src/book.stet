// The list of open orders.
//
// The orders are spread over many shards, which copies of a Book share until one of them changes.
// So a snapshot of a million orders costs one pointer for each shard, and the feed doesn't stop for
// it.
part book_lemmas, sieve

import ./choice { Choice, chosen }
import ./message { Message, Order, OrderId, Terms, Update }
import ./shard { Shard, Tagged }

const shard_bits = 10
pub const shard_count = 1 << shard_bits

pub type Book {
  shards: List<Frozen<Shard>>,
  pub readonly order_count: Size = 0,
  // The size of all the orders' lines in a snapshot.
  pub readonly byte_size: Size = 0,
  pub readonly orders: ProofOnly<SpecMap<OrderId, Terms>> = proof_only(SpecMap<OrderId, Terms>()),
} where shards.size == shard_count
  claim every id: OrderId { @orders.get(id) == @shards[shard_of(id)].orders.get(id) }
  claim are_in_their_shards(@shards)
  claim @order_count == total_count(@shards)
  claim @byte_size == total_bytes(@shards)

// Fibonacci hashing, since a venue's ids often have their low bits in common.
fn shard_of(id: OrderId) -> Size {
  claim result < shard_count

  Int((u64(id) *% 0x9e37_79b9_7f4a_7c15) >> (64 - shard_bits))
}

spec fn are_in_their_shards(shards: [Frozen<Shard>]) -> Bool {
  every index, shard in shards {
    every id, _ in shard.orders { shard_of(id) == index }
  }
}

spec fn total_count(shards: [Frozen<Shard>]) -> Int { shards.sum(shard => shard.orders.size) }

spec fn total_bytes(shards: [Frozen<Shard>]) -> Int {
  shards.sum(shard => line_bytes(shard.orders.entry_list()))
}

spec fn line_bytes(orders: [MapEntry<OrderId, Terms>]) -> Int {
  orders.sum(order => Message.order(Order { id: order.key, terms: order.value }).line().size)
}

pub spec fn bytes_of(orders: SpecMap<OrderId, Terms>) -> Int {
  opaque

  line_bytes(orders.entry_list())
}

pub fn Book.new() -> Book {
  claim result.order_count == 0
  claim every id: OrderId { result.get(id) is none }

  Book { shards: List.filled(shard_count, Frozen.of(Shard.new())) }
}

pub fn Book.get(self, id: OrderId) -> read Terms? { @shards[shard_of(id)].orders.get(id) }

// Only a new order can be added, and only an open one can be changed or removed.
pub fn Book.fits(self, update: Update) -> Bool {
  (update.action is :add(_)) == (@get(update.id) is none)
}

// Gives the order these terms, or closes it if they're none. Returns the terms that it had.
pub fn Book.set_order(edit self, id: OrderId, take order: Tagged?) -> ignorable Tagged? {
  claim result?.terms == (old self).get(id)
  claim every other: OrderId {
    @get(other) == if other == id { (old order)?.terms } else { (old self).get(other) }
  }

  claim @order_count
    == old @order_count + Int(old order is not none) - Int((old self).get(id) is not none)

  @orders = proof_only(
    if order is some(added) { @orders.with_entry(id, added.terms) } else { @orders.without(id) }
  )
  edit shard = @shards[shard_of(id)]
  replaced = if order is some(added) {
    @order_count += 1
    @byte_size += message.order_byte_size(id, added.terms)
    shard.edit_value(orders => orders.put(id, added))
  } else {
    shard.edit_value(orders => orders.remove(id))
  }

  if replaced is some(removed) {
    @order_count -= 1
    @byte_size -= message.order_byte_size(id, removed.terms)
  }

  replaced
}

pub fn Book.has_same_orders(self, other: Book) -> Bool {
  claim result == every id: OrderId { @get(id) == other.get(id) }

  for index, shard in @shards {
    invariant every earlier in 0..index { @shards[earlier].orders == other.shards[earlier].orders }

    if shard.orders != other.shards[index].orders { return false }
  }

  true
}

// Goes through the orders that a Book had at one moment, whatever happens to it afterward. It lets
// go of each shard as it finishes it, starting from the last. A copy costs nothing until it's used,
// so a crowd can all take one in the same turn.
pub type Listing { shards: Frozen<List<Frozen<Shard>>>, listed_in_last: Size = 0 }
  claim are_in_their_shards(@shards.value)
  claim @listed_in_last <= (@shards.value.last()?.orders.size else 0)

pub fn Book.listing(self) -> Listing {
  claim every id: OrderId { result.unlisted(id) == @get(id) }
  claim result.unlisted_count() == @order_count and result.unlisted_bytes() == @byte_size

  Listing { shards: Frozen.of(@shards) }
}

// The order's terms, if it's still to come.
pub spec fn Listing.unlisted(self, id: OrderId) -> Terms? {
  shard = try @shards.value.get(shard_of(id))
  position = try shard.orders.position(id)
  if shard_of(id) == @shards.value.size - 1 and position < @listed_in_last { return none }
  shard.orders.get(id)
}

pub spec fn Listing.unlisted_count(self) -> Int { total_count(@shards.value) - @listed_in_last }

pub spec fn Listing.unlisted_bytes(self) -> Int {
  last = @shards.value.last() else return 0
  total_bytes(@shards.value) - line_bytes(last.orders.entry_list()[..@listed_in_last])
}

pub fn Listing.next(edit self) -> Order? {
  // So the orders that it gives before it runs out add up to the Book's count and size.
  claim (old self).unlisted_count() == if result is none { 0 } else { 1 + @unlisted_count() }
  claim (old self).unlisted_bytes()
    == if result is some(order) { Message.order(order).line().size + @unlisted_bytes() } else { 0 }

  claim if result is some(order) { (old self).unlisted(order.id) == order.terms }
  claim if result is none {
    every id: OrderId { (old self).unlisted(id) is none }
  }

  claim every id: OrderId {
    @unlisted(id) == if result?.id == id { none } else { (old self).unlisted(id) }
  }

  while @shards.value.last() is some(shard) {
    invariant every id: OrderId { @unlisted(id) == (old self).unlisted(id) }

    // A shard is only let go once nothing in it is left to count.
    invariant @unlisted_count() == (old self).unlisted_count()
    invariant @unlisted_bytes() == (old self).unlisted_bytes()

    position = @listed_in_last
    if position < shard.orders.size {
      @listed_in_last += 1
      return Order { id: shard.orders.key_at(position), terms: shard.orders.value_at(position) }
    }

    _ = @drop_shard()
  }

  none
}

// Lets go of one shard, which frees it unless it's shared. Returns false if none was left.
pub fn Listing.drop_shard(edit self) -> Bool {
  claim result == (old @shards.value.size > 0)
    and @shards.value.size == old @shards.value.size - Int(result)

  @listed_in_last = 0
  @shards.edit_value(shards => shards.pop() is not none)
}
