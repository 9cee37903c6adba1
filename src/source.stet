// Turns the source's bytes into events. It gathers a refresh on the side, so that only a complete
// one ever replaces the list.
import streams
import unix { SignalKind }
import ./book { Book }
import ./feed { Event, State }
import ./heard { Line, refresh_so_far, last_line_means, whole_refresh }
import ./message { Natural, max_line_bytes }
import ./shard { Tagged }

data PartialRefresh { state: State, promised_orders: Natural }

// Whether the feed is over, and if so, whether readers may take it for the whole day's.
pub table Phase | label: Str {
  live          | "live"
  ended         | "ended"
  cut_off       | "cut off"
}

pub type Source {
  unread: List<u8> = [],
  lines: streams.LineReader,
  // How much has come since the last line ending.
  unfinished_bytes: Size = 0,
  // That is too much for a line, and `next` has yet to say so.
  has_overrun: Bool = false,
  refresh: PartialRefresh? = none,
  pub readonly phase: Phase = :live,
  // Every line so far.
  pub readonly heard: ProofOnly<List<Line>> = proof_only([]),
}
  claim if refresh_so_far(@heard) is some(so_far) {
    @refresh is some(refresh)
      and so_far.list.reproduces(refresh.state)
      and so_far.list.orders.size() == refresh.state.book.order_count
      and so_far.promised_orders == refresh.promised_orders
  } else {
    @refresh is none
  }
  // Whichever way the feed finishes, that's final.
  claim every pub method { old @phase is :live or @phase == old @phase }
  // Unless it's stopped, the feed only ends when the source says `end`.
  claim every pub method except [stop] {
    if @phase is :ended and old @phase is :live { message.parse returned some(:end) }
  }
  claim every pub method except [close, stop] { (@phase is :cut_off) == (old @phase is :cut_off) }
  claim every pub method except [next] { @heard == old @heard }

pub fn Source.new() -> Source {
  claim result.phase is :live and result.heard.is_empty()

  Source { lines: streams.LineReader.new(max_line_bytes) }
}

pub fn Source.receive(edit self, bytes: [u8]) {
  @unread.extend(bytes)
  @unfinished_bytes = bytes.cut_last('\n').1?.size else (@unfinished_bytes + bytes.size)
  @has_overrun = @unfinished_bytes >= max_line_bytes
}

// Notes that the input has stopped. An unfinished line is never read, since a quantity of 100 could
// have become 10.
pub fn Source.close(edit self) -> Event? {
  claim @phase is not :live
  claim if old @phase is :live and @unfinished_bytes > 0 {
    result is some(:outage(_))
  } else {
    result is none
  }

  if @phase is not :live { return none }
  @phase = :cut_off
  if @unfinished_bytes > 0 { :outage(:malformed) } else { none }
}

// Finishes the feed at a signal. A line that we stop reading partway through is no fault of the
// source's.
pub fn Source.stop(edit self, signal: SignalKind) {
  claim @phase is not :live
  claim if old @phase is :live { (@phase is :ended) == (signal is :term) }

  if @phase is :live {
    @phase = if signal is :term { :ended } else { :cut_off }
  }
}

// Returns none when it needs more bytes, or the feed is over.
pub fn Source.next(edit self) -> Event? {
  claim (old @heard).is_prefix_of(@heard)
  claim if old @phase is not :live { result is none }
  claim if result is not none {
    @heard.size > old @heard.size and last_line_means(@heard, result)
  }

  // No line is passed over, unless it has no event.
  claim every count in old @heard.size + 1..=@heard.size {
    last_line_means(@heard[..count], if count == @heard.size { result } else { none })
  }

  // Nothing but a whole refresh can replace the list, and so end an outage.
  claim if result is some(:refresh(state)) {
    whole_refresh(@heard) is some(list) and list.reproduces(state)
  }

  claim before Source.interpret(_, line) { line is none or last message.parse returned line }
  claim after message.parse returned line { Source.interpret(line: line) called }
  claim if message.parse returned some(:end) { @phase is :ended }

  while @phase is :live {
    invariant every count in old @heard.size + 1..=@heard.size {
      last_line_means(@heard[..count], none)
    }

    has_line = @lines.next_from_buffer(edit @unread, ended: false) catch _ {
      return @interpret(none)
    }

    if not has_line {
      // A LineReader only reports a long line at its ending, which may never come.
      return if replace(edit @has_overrun, false) { @interpret(none) } else { none }
    }

    if take @interpret(message.parse(@lines.line())) is some(event) { return event }
  }

  none
}

fn Source.interpret(edit self, take line: Line) -> Event? {
  claim @heard == old @heard + [line]
  claim last_line_means(@heard, result)

  // No line puts a refresh aside in silence. Either it replaces the list, or the feed goes stale.
  claim if old @refresh is not none and line is not some(:order(_)) {
    result is some(:refresh(_) | :outage(_))
  }

  @heard = proof_only(@heard + [line])
  parsed = take line else return reject(edit @refresh)
  match take parsed {
    :update(update) => if @refresh is none { :update(update) } else { reject(edit @refresh) }
    :skip(sequence) => if @refresh is none { :skip(sequence) } else { reject(edit @refresh) }
    :snapshot(sequence, promised_orders) => {
      is_interruption = @refresh is not none
      @refresh = PartialRefresh { state: State { sequence, book: Book.new() }, promised_orders }
      if is_interruption { :outage(:malformed) } else { :refresh_start(sequence) }
    }
    :order(order) => {
      edit refresh = @refresh else return reject(edit @refresh)
      if refresh.state.book.get(order.id) is not none { return reject(edit @refresh) }
      refresh.state.book.set_order(order.id, Tagged.of(order.terms))
      none
    }
    :ready(sequence) => {
      PartialRefresh { state, promised_orders } = @refresh.take() else return reject(edit @refresh)
      is_whole = sequence == state.sequence and state.book.order_count == promised_orders
      if is_whole { :refresh(state) } else { reject(edit @refresh) }
    }
    :stale(_) => {
      @refresh = none
      :outage(:source)
    }
    :end => {
      @phase = :ended
      if @refresh is none { none } else { reject(edit @refresh) }
    }
  }
}

// A line that makes no sense may have been an update, so it counts as a gap.
fn reject(edit refresh: PartialRefresh?) -> Event {
  refresh = none
  :outage(:malformed)
}
