// Picks out the orders in some symbols from those that a Book had at one moment, a few shards at a
// time. An index by symbol would spare that, but every update would pay for it, chosen or not.
part of book

// This is more than a turn can send, so a list that others get in one turn is sifted in one step.
pub const orders_per_step = 8192

// The shards before `sifted` have only the chosen orders, and the totals are of those.
pub type Sieve {
  shards: List<Frozen<Shard>>,
  sifted: Size = 0,
  pub readonly order_count: Size = 0,
  pub readonly byte_size: Size = 0,
} where sifted <= shards.size and shards.size == shard_count
  claim are_in_their_shards(@shards)
  claim @order_count == total_count(@shards[..@sifted])
  claim @byte_size == total_bytes(@shards[..@sifted])

// The order's terms, if it will be there once the sieve is done.
pub spec fn Sieve.keeps(self, choice: Choice, id: OrderId) -> Terms? {
  terms = @shards[shard_of(id)].orders.get(id)
  if shard_of(id) < @sifted { terms } else { chosen(choice, terms) }
}

pub fn Book.sieve(self) -> Sieve {
  claim every choice: Choice, id: OrderId { result.keeps(choice, id) == chosen(choice, @get(id)) }

  Sieve { shards: @shards }
}

pub fn Sieve.is_done(self) -> Bool { @sifted == shard_count }

pub fn Sieve.sift(edit self, choice: Choice) {
  claim every id: OrderId { @keeps(choice, id) == (old self).keeps(choice, id) }
  claim @is_done() or @sifted > old @sifted

  var orders_seen = 0
  while orders_seen < orders_per_step and not @is_done() {
    orders_seen += @shards[@sifted].orders.size
    @sift_shard(choice)
  }
}

fn Sieve.sift_shard(edit self, choice: Choice) {
  proved require not @is_done()
  claim @sifted == old @sifted + 1
  claim every id: OrderId { @keeps(choice, id) == (old self).keeps(choice, id) }

  edit shard = @shards[@sifted]
  kept = shard.value.only(choice)

  // If every order is chosen, the shard can stay shared.
  if kept.orders.size < shard.orders.size { shard = Frozen.of(kept) }
  @order_count += shard.orders.size
  @byte_size += byte_size_of(shard.orders)
  @sifted += 1
}

fn byte_size_of(orders: Map<OrderId, Terms>) -> Size {
  claim result == line_bytes(orders.entry_list())

  var total = 0
  for at in 0..orders.size {
    total += message.order_byte_size(orders.key_at(at), orders.value_at(at))
  }

  total
}

pub fn Sieve.into_listing(take self) -> Listing {
  claim if (old self).is_done() {
    result.unlisted_count() == old @order_count
      and result.unlisted_bytes() == old @byte_size
      and every choice: Choice, id: OrderId { result.unlisted(id) == (old self).keeps(choice, id) }
  }

  Listing { shards: Frozen.of(@shards) }
}
