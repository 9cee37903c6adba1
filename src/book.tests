import ./helpers { choice_of, terms_of }

fn Book.set_terms(edit self, id: OrderId, order: Terms?) {
  @set_order(id, order.map(terms => Tagged.of(terms)))
}

fn orders_in(take listing: Listing) -> Map<OrderId, Terms> {
  var orders = Map<OrderId, Terms>()
  while listing.next() is some(order) { expect orders.put(order.id, order.terms) is none }
  orders
}

test "a book agrees with a plain map" (steps: List<(u8, u16?)>) {
  var book = Book.new(), model = Map<OrderId, Terms>()
  for (id, quantity) in steps {
    book.set_terms(id, quantity.map(number => terms_of(number)))
    if quantity is some(number) { model[id] = terms_of(number) } else { model.swap_remove(id) }
    expect book.get(id) == model.get(id)
  }

  expect orders_in(book.listing()) == model
  expect book.order_count == model.size
  expect book.byte_size == model.map((id, terms) => "order {id} {terms.text.value}\n".size).sum()
}

test "a listing isn't disturbed by later changes" {
  var book = Book.new()
  for id in 0..5000 { book.set_terms(id, terms_of(1)) }
  listing = book.listing()
  for id in 0..6000 {
    book.set_terms(id, if id % 2 == 0 { none } else { terms_of(2) })
  }

  orders = orders_in(listing)
  expect orders.size == 5000 and orders.all((id, terms) => id < 5000 and terms == terms_of(1))
}

test "books are the same whatever order they were filled in" {
  var forward = Book.new(), backward = Book.new()
  for id in 0..3000 { forward.set_terms(id, terms_of(id)) }
  for id in reverse 0..3000 { backward.set_terms(id, terms_of(id)) }
  expect forward.has_same_orders(backward)

  backward.set_terms(7, terms_of(8))
  expect not forward.has_same_orders(backward)
}

test "a sieve finds and counts just the orders in the chosen symbols" (steps: List<(u8, u8?)>) {
  symbols = ["A", "a", "AB", "B"]
  var book = Book.new(), expected = Book.new()
  for (id, step) in steps {
    terms = step.map(number => terms_of(number, symbols[number % 4]))
    book.set_terms(id, terms)
    expected.set_terms(id, if step is some(number) and number % 4 is 0 | 3 { terms } else { none })
  }

  var sieve = book.sieve()
  sieve.sift(choice_of("A B C"))
  expect sieve.is_done()
  expect sieve.order_count == expected.order_count and sieve.byte_size == expected.byte_size
  expect orders_in(sieve.into_listing()) == orders_in(expected.listing())
}

test "a large list is sifted in steps, as it was when they began" {
  var book = Book.new()
  for id in 0..20_000 { book.set_terms(id, terms_of(1, "S{id % 10}")) }
  var sieve = book.sieve(), steps = 0
  while not sieve.is_done() {
    for id in 0..100 { book.set_terms(id, terms_of(2, "S1")) }
    sieve.sift(choice_of("S1"))
    steps += 1
  }

  orders = orders_in(sieve.into_listing())
  expect steps == 3 and orders.size == 2000
  expect orders.all((id, terms) => id % 10 == 1 and terms == terms_of(1, "S1"))
}
