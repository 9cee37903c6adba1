// The symbols that a reader has chosen.
import bitset { BitSet }
import ./message { Terms }
import ./shard { Tag, Tagged, tag_of }

pub const max_symbols = 1000
pub const max_symbol_bytes = 64

pub type Symbol = Text
  where is_symbol(it), "must be 1 to 64 printable ASCII characters, with no space"

fn is_symbol(text: Str) -> Bool {
  1 <= text.size <= max_symbol_bytes and text.bytes.all(byte => byte is '!'..='~')
}

// A reader that asks for none gets every symbol.
pub type Symbols = List<Symbol>
  where are_few_enough(it), "can choose at most 1,000 different symbols"

fn are_few_enough(symbols: [Symbol]) -> Bool { Set.of(symbols).size <= max_symbols }

pub type Choice { symbols: Set<List<u8>>, tags: BitSet }
  claim every symbol in @symbols { @tags.has(tag_of(symbol)) }

pub fn Choice.of(symbols: Symbols) -> Choice? {
  claim (result is none) == symbols.is_empty()
  claim if result is some(choice) {
    every terms: Terms {
      (chosen(choice, terms) is not none) == any symbol in symbols { symbol == terms.symbol() }
    }
  }

  if symbols.is_empty() { return none }

  // With a bit above all the tags, a lookup never has to branch on how long the set is.
  var choice = Choice { symbols: Set(), tags: BitSet.of([1 << 16]) }
  for symbol in symbols { choice.add(symbol) }
  choice
}

fn Choice.add(edit self, symbol: [u8]) {
  @tags.add(tag_of(symbol))
  @symbols.add(symbol)
}

pub fn Choice.has_same_symbols(self, other: Choice) -> Bool {
  claim if result { @is_like(other) }

  // The tags are much quicker to compare.
  @tags.key() == other.tags.key() and @symbols == other.symbols
}

pub spec fn Choice.is_like(self, other: Choice) -> Bool {
  every terms: Terms { chosen(self, terms) == chosen(other, terms) }
}

pub inline fn Choice.includes(self, terms: Terms, tag: Tag) -> Bool {
  proved require tag == tag_of(terms.symbol())
  claim result == @symbols.has(terms.symbol())

  @tags.has(tag) and @symbols.has(terms.symbol())
}

pub fn Choice.filter(self, order: read Tagged?) -> read Terms? {
  claim result == chosen(self, order?.terms)

  tagged = try order
  if @includes(tagged.terms, tagged.tag) { tagged.terms } else { none }
}

// What a reader's list has for an order that has these terms in the feed's.
pub spec fn chosen(choice: Choice?, order: Terms?) -> Terms? {
  terms = try order
  if choice is some(only) and not only.symbols.has(terms.symbol()) { none } else { terms }
}
