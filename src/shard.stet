// Some of a Book's orders, with a tag for each. The tags are kept apart from the terms, so that
// they add only two bytes to an order, and can be gone through without waiting for memory.
import xxh
import ./choice { Choice, chosen }
import ./message { OrderId, Terms }

// A hash of a symbol, by which most orders in other symbols are passed over without being read.
pub type Tag = u16

pub fn tag_of(symbol: [u8]) -> Tag { u16.wrap(xxh.xxh64(symbol)) }

pub type Tagged { pub readonly terms: Terms, pub readonly tag: Tag }
  claim @tag == tag_of(@terms.symbol())

pub fn Tagged.of(take terms: Terms) -> Tagged {
  claim result.terms == old terms

  Tagged { tag: tag_of(terms.symbol()), terms }
}

pub type Shard { pub readonly orders: Map<OrderId, Terms> = Map(), tags: List<Tag> = [] }
  claim @tags.size == @orders.size
  claim every at in 0..@orders.size { @tags[at] == tag_of(@orders.value_at(at).symbol()) }

pub fn Shard.new() -> Shard { Shard {} }

// Returns the terms that the order had.
pub fn Shard.put(edit self, id: OrderId, take order: Tagged) -> Tagged? {
  Tagged { terms, tag } = take order
  at = @orders.position(id) else {
    @orders.put(id, terms)
    @tags.push(tag)
    return none
  }

  Tagged { terms: replace(edit @orders.value_at(at), terms), tag: replace(edit @tags[at], tag) }
}

pub fn Shard.remove(edit self, id: OrderId) -> Tagged? {
  at = try @orders.position(id)
  Tagged { terms: try @orders.swap_remove(id), tag: @tags.swap_remove(at) }
}

pub fn Shard.only(self, choice: Choice) -> Shard {
  claim every id: OrderId { result.orders.get(id) == chosen(choice, @orders.get(id)) }
  claim result.orders.size < @orders.size
    or every _, terms in @orders { chosen(choice, terms) is not none }

  var kept = Shard {}
  for at, tag in @tags {
    // It has kept as many as it has seen only if all of those were chosen.
    invariant kept.orders.size <= at
    invariant kept.orders.size < at
      or every seen in 0..at { chosen(choice, @orders.value_at(seen)) is not none }
    invariant every id: OrderId {
      kept.orders.get(id)
        == if @orders.position(id) is some(seen) and seen < at {
          chosen(choice, @orders.get(id))
        } else {
          none
        }
    }

    terms = @orders.value_at(at)
    if choice.includes(terms, tag) { _ = kept.put(@orders.key_at(at), Tagged { terms, tag }) }
  }

  kept
}
