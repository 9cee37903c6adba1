// Turns the source's bytes into events. It gathers a refresh on the side, so that only a complete
// one ever replaces the list.
import streams
import ./book { Book }
import ./feed { Event, State }
import ./message { Message, Natural, max_line_bytes }

data PartialRefresh { state: State, promised_orders: Natural }

// Whether the feed is over, and if so, whether readers may take it for the whole day's.
pub table Phase | label: Str {
  live          | "live"
  ended         | "ended"
  cut_off       | "cut off"
}

pub type Source {
  unread: List<u8> = [],
  lines: streams.LineReader,
  // How much has come since the last line ending.
  unfinished_bytes: Size = 0,
  // That is too much for a line, and `next` has yet to say so.
  has_overrun: Bool = false,
  refresh: PartialRefresh? = none,
  pub readonly phase: Phase = :live,
}

pub fn Source.new() -> Source { Source { lines: streams.LineReader.new(max_line_bytes) } }

pub fn Source.receive(edit self, bytes: [u8]) {
  @unread.extend(bytes)
  @unfinished_bytes = bytes.cut_last('\n').1?.size else (@unfinished_bytes + bytes.size)
  @has_overrun = @unfinished_bytes >= max_line_bytes
}

// Notes that the input has stopped. An unfinished line is never read, since a quantity of 100 could
// have become 10.
pub fn Source.close(edit self) -> Event? {
  if @phase is not :live { return none }
  @phase = :cut_off
  if @unfinished_bytes > 0 { :outage(:malformed) } else { none }
}

// Ends the feed by choice. A line that we stop reading partway through is no fault of the source's.
pub fn Source.stop(edit self) {
  if @phase is :live { @phase = :ended }
}

// Returns none when it needs more bytes, or the feed is over.
pub fn Source.next(edit self) -> Event? {
  while @phase is :live {
    has_line = @lines.next_from_buffer(edit @unread, ended: false) catch _ { return @reject() }
    if not has_line {
      // A LineReader only reports a long line at its ending, which may never come.
      return if replace(edit @has_overrun, false) { @reject() } else { none }
    }

    parsed = message.parse(@lines.line()) else return @reject()
    if take @interpret(parsed) is some(event) { return event }
  }

  none
}

fn Source.interpret(edit self, take parsed: Message) -> Event? {
  match take parsed {
    :update(update) => if @refresh is none { :update(update) } else { @reject() }
    :snapshot(sequence, promised_orders) => {
      is_interruption = @refresh is not none
      @refresh = PartialRefresh { state: State { sequence, book: Book.new() }, promised_orders }
      if is_interruption { :outage(:malformed) } else { :refresh_start(sequence) }
    }
    :order(order) => {
      edit refresh = @refresh else return @reject()
      if refresh.state.book.get(order.id) is not none { return @reject() }
      refresh.state.book.set_order(order.id, order.terms)
      none
    }
    :ready(sequence) => {
      PartialRefresh { state, promised_orders } = @refresh.take() else return @reject()
      is_whole = sequence == state.sequence and state.book.order_count == promised_orders
      if is_whole { :refresh(state) } else { @reject() }
    }
    :stale(_) => {
      @refresh = none
      :outage(:source)
    }
    :end => {
      @phase = :ended
      none
    }
  }
}

// A line that makes no sense may have been an update, so it counts as a gap.
fn Source.reject(edit self) -> Event {
  @refresh = none
  :outage(:malformed)
}
