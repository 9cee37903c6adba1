// Steps in the proofs of message.stet's claims.
part of message

proof fn cuts_at_space(line: [u8], word: [u8], rest: [u8]) {
  require line == word + " " + rest, not word.has(' ')
  claim line.cut(' ') == (word, some(rest))
}

proof fn cuts_number(fields: [u8], number: Natural, rest: [u8]) {
  require fields == decimal(number) + " " + rest
  claim cut_number(fields) is some((read_number, after)) and read_number == number and after == rest
}

proof fn update_reads_back(update: Update, line: [u8]) {
  require line == Message.update(update).spelling()
  require if update.terms() is some(terms) { parse_terms(terms.text.value) is not none }
  claim parse(line) == Message.update(update)

  kind = update.action.word()
  rest = if update.terms() is some(terms) {
    decimal(update.id) + " " + terms.text.value
  } else {
    decimal(update.id)
  }

  fields = decimal(update.sequence) + " " + rest
  cuts_at_space(line, kind, fields)
  cuts_number(fields, update.sequence, rest)
  prove parse_update(kind, update.sequence, rest) == update
}

proof fn snapshot_reads_back(sequence: Sequence, orders: Natural, line: [u8]) {
  require line == Message.snapshot(sequence, orders).spelling()
  claim parse(line) == Message.snapshot(sequence, orders)

  fields = decimal(sequence) + " " + decimal(orders)
  cuts_at_space(line, "snapshot", fields)
  cuts_number(fields, sequence, decimal(orders))
}

proof fn order_reads_back(order: Order, line: [u8]) {
  require line == Message.order(order).spelling(), parse_terms(order.terms.text.value) is not none
  claim parse(line) == Message.order(order)

  fields = decimal(order.id) + " " + order.terms.text.value
  cuts_at_space(line, "order", fields)
  cuts_number(fields, order.id, order.terms.text.value)
}

proof fn digit_count(number: Int, exponent: Int) {
  require 0 <= exponent,
    0 <= number < pow10(exponent + 1),
    exponent == 0 or pow10(exponent) <= number
  claim decimal(number).size == exponent + 1

  if exponent > 0 { digit_count(number / 10, exponent - 1) }
}
