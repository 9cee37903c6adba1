fn line_of(message: Message) -> List<u8> {
  var line = List<u8>()
  message.write(edit line)
  line
}

test "a message is passed on as the source spelled it" {
  line = each(
    "add 1 7 ACME buy 10.50 100",
    "change 9223372036854775807 0 CL/MAY sell -37.630000000000000000001 0.5",
    "remove 3 7",
    "skip 5",
    "snapshot 0 12",
    "order 7 ACME buy 10 1",
    "ready 0",
    "stale gap",
    "end",
  )
  expect parse(line) is some(message) and line_of(message) == "{line}\n"
}

test "a damaged line isn't a message" {
  line = each(
    "",
    " ",
    "add",
    "end 1",
    "ready",
    "ready 1 2",
    "skip",
    "skip -1",
    "skip 1 2",
    "stale",
    "stale why",
    "snapshot 1",
    "snapshot 1 -1",
    "remove 1",
    "remove 1 2 3",
    "remove -1 2",
    "remove 9223372036854775808 2",
    "amend 1 7 A buy 1 1",
    "add 1 7 A",
    "add 1 7 A buy",
    "add 1 7 A buy 1",
    "add 1 7 A buy 1 1 1",
    "add 1 7  buy 1 1",
    "add 1 7 É buy 1 1",
    "add 1 7 A hold 1 1",
    "add 1 7 A buy 1.2.3 1",
    "add 1 7 A buy --1 1",
    "add 1 7 A buy 1. 1",
    "add 1 7 A buy .5 1",
    "add 1 7 A buy - 1",
    "add 1 7 A buy 1 -1",
    "add 1 7 A\rB buy 1 1",
    "add 1 7 A buy 1 1remove 2 7",
    "order x A buy 1 1",
  )
  expect parse(line) is none
}

test "an update's size is its line's" (update: Update) {
  expect update.byte_size() == line_of(:update(update)).size
}

test "a snapshot's sizes are its lines'" (order: Order, sequence: Sequence, orders: Natural) {
  expect order_byte_size(order.id, order.terms) == line_of(:order(order)).size
  expect frame_byte_size(sequence, orders)
    == line_of(:snapshot(sequence, orders)).size + line_of(:ready(sequence)).size
}

test "a line with a damaged byte is refused, or stays one line" (position: u8, byte: u8) {
  var line = copy "change 12 7 ACME sell -10.50 100".bytes
  line[Int(position) % line.size] = byte
  if parse(line) is some(message) {
    written = line_of(message)
    expect written.find('\n') == written.size - 1
    expect parse(written[..written.size - 1]) == message
  }
}
