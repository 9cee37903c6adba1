// The feed's messages, each of which is one line of text. The source and the readers share this
// format, so one distributor can feed another.
part message_lemmas

// This counts the line's ending, and is far longer than any real message.
pub const max_line_bytes = 4096

pub type Natural = Int where 0 <= it
pub type Sequence = Natural
pub type OrderId = Natural

// An order's "SYMBOL SIDE PRICE QUANTITY". It's kept as the source spelled it, so that no price is
// ever rounded, and is shared by the list, the backlog and the snapshots.
pub type Terms { pub readonly text: Frozen<Text> }
  claim @text.value.size <= max_line_bytes and not @text.value.has('\n')

pub fn Terms.symbol(self) -> [u8] { @text.value.bytes.cut(' ').0 }

pub data Order { id: OrderId, terms: Terms }
pub type Action = add(Terms) | change(Terms) | remove
pub data Update { sequence: Sequence, id: OrderId, action: Action }

// Returns the order's terms after the update, or none if it's removed.
pub fn Update.terms(self) -> read Terms? {
  if @action is :add(terms) | :change(terms) { terms } else { none }
}

// Returns the SEQ of the `skip` that has to come first for a reader at `sequence`, if one does.
pub fn Update.skip_from(self, sequence: Sequence) -> Sequence? {
  if @sequence - 1 > sequence { @sequence - 1 } else { none }
}

pub table StaleReason | explanation: LogLine {
  gap                 | "the source's sequence numbers have a gap"
  conflict            | "an update doesn't fit the list"
  malformed           | "the source sent a damaged message or refresh"
  unreadable          | "the source can't be read"
  source              | "the source says that it's stale"
}

pub type Message =
  | update(Update)
  | skip(Sequence)
  | snapshot(sequence: Sequence, orders: Natural)
  | order(Order)
  | ready(Sequence)
  | stale(StaleReason)
  | end

// Reads a line without its ending, and returns none if it isn't a message.
pub fn parse(line: [u8]) -> Message? {
  claim (result is some(:end)) == (line == "end")

  if line == "end" { return :end }
  (kind, some(fields)) = line.cut(' ') else return none
  if kind == "stale" { return :stale(try StaleReason.from_name(try fields.utf8())) }
  if kind == "skip" { return :skip(try fields.parse_digits(10)) }
  if kind == "ready" { return :ready(try fields.parse_digits(10)) }

  (number, rest) = try cut_number(fields)
  if kind == "snapshot" { return :snapshot(number, try rest.parse_digits(10)) }
  if kind == "order" {
    return :order(Order { id: number, terms: try parse_terms(rest) })
  }

  :update(try parse_update(kind, number, rest))
}

fn parse_update(kind: [u8], sequence: Sequence, fields: [u8]) -> Update? {
  if kind == "remove" {
    return Update { sequence, id: try fields.parse_digits(10), action: :remove }
  }

  (id, rest) = try cut_number(fields)
  terms = try parse_terms(rest)
  if kind == "add" { return Update { sequence, id, action: :add(terms) } }
  if kind == "change" { return Update { sequence, id, action: :change(terms) } }
  none
}

fn cut_number(fields: [u8]) -> (Natural, [u8])? {
  (digits, rest) = fields.cut(' ')
  (try digits.parse_digits(10), try rest)
}

pub fn parse_terms(fields: [u8]) -> Terms? {
  claim if result is some(terms) { terms.text.value == fields }

  if fields.size > max_line_bytes { return none }
  (symbol, some(after_symbol)) = fields.cut(' ') else return none
  (side, some(after_side)) = after_symbol.cut(' ') else return none
  (price, some(quantity)) = after_side.cut(' ') else return none
  if symbol.is_empty() or not symbol.all(byte => byte is '!'..='~') { return none }
  if side != "buy" and side != "sell" { return none }
  if not is_decimal(price.strip_prefix("-") else price) or not is_decimal(quantity) { return none }

  prove not price.has('\n')
  text: Text = try fields.utf8()
  Terms { text: Frozen.of(text) }
}

fn is_decimal(field: [u8]) -> Bool {
  claim if result { not field.has('\n') }

  (whole, fraction) = field.cut('.')
  is_digits(whole) and is_digits(fraction else "0")
}

fn is_digits(field: [u8]) -> Bool { not field.is_empty() and field.all(byte => byte.is_digit()) }

// The table of lines in README.md.
spec fn Message.spelling(self) -> [u8] {
  match self {
    :update(Update { sequence, id, action }) => match action {
      :add(terms) => "add {sequence} {id} {terms.text.value}"
      :change(terms) => "change {sequence} {id} {terms.text.value}"
      :remove => "remove {sequence} {id}"
    }
    :skip(sequence) => "skip {sequence}"
    :snapshot(sequence, orders) => "snapshot {sequence} {orders}"
    :order(order) => "order {order.id} {order.terms.text.value}"
    :ready(sequence) => "ready {sequence}"
    :stale(reason) => "stale {reason.name}"
    :end => "end"
  }
}

pub spec fn Message.line(self) -> [u8] {
  opaque

  // Nothing that the source sends can make one message look like two.
  claim result.find('\n') == result.size - 1
  claim 0 < result.size < 2 * max_line_bytes

  @spelling() + "\n"
}

pub spec fn lines_of(messages: [Message]) -> [u8] { messages.flat_map(sent => sent.line()) }

spec fn Message.terms(self) -> Terms? {
  match self {
    :update(update) => update.terms()
    :order(order) => order.terms
    else => none
  }
}

// A line is read as the message that it spells, unless the order's terms are refused.
pub proof fn reads_back(sent: Message, line: [u8]) {
  require line == sent.spelling()
  require if sent.terms() is some(terms) { parse_terms(terms.text.value) is not none }
  claim parse(line) == sent

  if sent is :update(update) { update_reads_back(update, line) }
  if sent is :snapshot(sequence, orders) { snapshot_reads_back(sequence, orders, line) }
  if sent is :order(order) { order_reads_back(order, line) }
}

// Appends the message's line, with its ending.
pub fn Message.write(self, edit out: List<u8>) {
  claim out == old out + @line()

  match self {
    :update(update) => {
      out.extend(update.action.word())
      write_number(edit out, update.sequence)
      write_number(edit out, update.id)
      if update.terms() is some(terms) { write_text(edit out, terms.text.value) }
    }
    :skip(sequence) => {
      out.extend("skip")
      write_number(edit out, sequence)
    }
    :snapshot(sequence, orders) => {
      out.extend("snapshot")
      write_number(edit out, sequence)
      write_number(edit out, orders)
    }
    :order(order) => {
      out.extend("order")
      write_number(edit out, order.id)
      write_text(edit out, order.terms.text.value)
    }
    :ready(sequence) => {
      out.extend("ready")
      write_number(edit out, sequence)
    }
    :stale(reason) => out.extend("stale {reason.name}")
    :end => out.extend("end")
  }

  out.push('\n')
}

fn Action.word(self) -> Str {
  match self {
    :add(_) => "add"
    :change(_) => "change"
    :remove => "remove"
  }
}

fn write_number(edit out: List<u8>, number: Natural) {
  out.push(' ')
  out.extend_number(number, 10)
}

fn write_text(edit out: List<u8>, text: Str) {
  out.push(' ')
  out.extend(text)
}

// The sizes below are what `write` would append. They let a backlog be weighed against a snapshot
// without writing either.

pub fn Update.byte_size(self) -> Size {
  claim result == Message.update(self).line().size

  terms_size = if @terms() is some(terms) { 1 + terms.text.value.size } else { 0 }
  @action.word().size + number_size(@sequence) + number_size(@id) + terms_size + "\n".size
}

pub fn Update.skip_byte_size(self, from: Sequence) -> Size {
  claim result == if @skip_from(from) is some(to) { Message.skip(to).line().size } else { 0 }

  if @skip_from(from) is some(to) { "skip\n".size + number_size(to) } else { 0 }
}

pub fn order_byte_size(id: OrderId, terms: Terms) -> Size {
  claim result == Message.order(Order { id, terms }).line().size

  "order \n".size + number_size(id) + terms.text.value.size
}

// The size of the two lines that begin and end a snapshot.
pub fn frame_byte_size(sequence: Sequence, orders: Natural) -> Size {
  claim result
    == Message.snapshot(sequence, orders).line().size + Message.ready(sequence).line().size

  "snapshot\nready\n".size + 2 * number_size(sequence) + number_size(orders)
}

// This counts the space before the number too.
fn number_size(number: Natural) -> Size {
  claim result == " {number}".size

  exponent = max(number, 1).ilog10()
  proof digit_count(number, exponent)
  exponent + 2
}
