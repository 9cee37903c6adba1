// One connection to the distributor. Nothing here ever waits for the other end.
import net
import sockets
import ./choice { Choice }
import ./discards { Discards }
import ./feed { Feed }
import ./gauge { Gauge, unread_charge }
import ./message { lines_of }
import ./progress { Progress }
import ./reader { Reader }
import ./request
import ./source { Phase }

// One turn can send more than one read of the source brings, so a reader can catch up, but a large
// snapshot takes many turns, and the feed moves on between them.
const batches_per_turn = 8

// A burst can fill the socket of a reader that keeps up, but not for longer than this.
const max_burst_time = 250ms

// This decides whom a client shares its time with.
pub type Pace = current | in_burst | catching_up

pub type Role =
  | asking(received: List<u8>)
  | reading(name: Text, reader: Reader)
  | awaiting_status
  | closing  // It's not a reader, or has gone. Nothing will follow what's unsent.

pub type Client {
  pub readonly socket: net.Conn,
  pub readonly role: Role = :asking([]),
  unsent: List<u8> = [],
  // When it last began a turn with nothing left over.
  was_current_at: MonotonicTime = MonotonicTime.distant_past(),
  // All that the socket has accepted.
  pub readonly sent: ProofOnly<List<u8>> = proof_only([]),
}
  // However the socket divides the writes, a reader gets just the lines of its messages.
  claim match @role {
    :asking(_) | :awaiting_status => @sent.is_empty() and @unsent.is_empty()
    :reading(_, reader) => @sent + @unsent == lines_of(reader.messages) and @unsent.size < 32 << 10
    :closing => true
  }
  claim every method except [write_unsent, send_batches, send] { @sent == old @sent }
  claim every method except [receive, send, send_batches, disconnect] {
    (@role is :reading(_, _)) == (old @role is :reading(_, _))
  }
  // A reader is only let go when its connection has closed, and never for being slow.
  claim every pub method {
    not (old @role is :reading(_, _)) or @role is :reading(_, _) or has_seen_close()
  }
  // Only `disconnect` lets one go, so its snapshot is never freed on the spot.
  claim every pub method {
    not (old @role is :reading(_, _)) or @role is :reading(_, _) or Client.disconnect called
  }

spec fn has_seen_close() -> Bool {
  Client.write_unsent returned none
    or any Net.read_some returned answer { answer is :closed | :broken }
}

pub fn Client.new(take socket: net.Conn) -> Client {
  claim result.role is :asking(_)

  Client { socket }
}

// If it's a reader, its messages add up to the feed's list. They only stop once the feed is over
// and it has had all of that, and then they have an `end` unless the feed was cut off.
pub spec fn Client.follows(self, feed: Feed, phase: Phase) -> Bool {
  :reading(_, reader) = @role else return true
  reader.follows(feed)
    and (@has_unsent() or reader.is_accounted_for())
    and reader.seen().has_ended == (reader.has_ended and phase is :ended)
    and if reader.has_ended { phase is not :live and reader.is_up_to_date(feed) }
}

// If it's a reader, it has been sent all that the feed has, or its next batch is on the way.
pub spec fn Client.is_served(self, feed: Feed, phase: Phase) -> Bool {
  :reading(_, reader) = @role else return true
  reader.cursor.has_kept_up(feed)
    and (@has_more() or (reader.is_up_to_date(feed) and (phase is :live or reader.has_ended)))
}

spec fn Client.has_kept_up(self, feed: Feed) -> Bool {
  :reading(_, reader) = @role else return true
  reader.cursor.has_kept_up(feed)
}

pub fn Client.has_unsent(self) -> Bool { not @unsent.is_empty() }

// Whether it needs another turn as soon as its socket has room.
pub fn Client.has_more(self) -> Bool {
  @has_unsent() or (@role is :reading(_, reader) and reader.cursor.is_sifting())
}

pub fn Client.is_in_snapshot(self) -> Bool {
  @role is :reading(_, reader) and reader.cursor.is_in_snapshot()
}

pub fn Client.begin_turn(edit self, now: MonotonicTime) -> Pace {
  claim identical(self, Client { ..old self, was_current_at: @was_current_at })
  claim (result is :current) == not @is_behind()

  if not @is_behind() {
    @was_current_at = now
    return :current
  }

  if @is_in_snapshot() or now - @was_current_at > max_burst_time { :catching_up } else { :in_burst }
}

pub fn Client.is_behind(self) -> Bool { @has_unsent() or @is_in_snapshot() }

pub fn Client.is_finished(self) -> Bool {
  claim if result and @role is :reading(_, reader) {
    reader.has_ended and @sent == lines_of(reader.messages)
  }

  @unsent.is_empty() and (@role is :closing or (@role is :reading(_, reader) and reader.has_ended))
}

pub fn Client.process_id(self) -> Int? {
  if Sockets.peer_credentials(@socket) is :known(peer) { peer.process } else { none }
}

// Reads the client's request, and notices if it has gone. Anything after the request is ignored.
pub fn Client.receive(edit self, feed: Feed, edit discards: Discards) uses Net {
  // This is all that it can call, and it never waits.
  claim never uses Net except [Net.read_some]

  claim every phase: Phase {
    if (old self).follows(feed, phase) { @follows(feed, phase) }
  }

  // A request has to be heard in one read, since at the end of the feed there's no other.
  max_bytes = if @role is :asking(_) { request.max_line_bytes } else { 4096 }
  var bytes = List<u8>()
  bytes.reserve(max_bytes)
  if Net.read_some(@socket, edit bytes, max_bytes) is :closed | :broken {
    return @disconnect(edit discards)
  }

  :asking(earlier) = @role else return
  received = earlier + bytes
  (line, rest) = received.cut('\n')
  if request.is_too_long(line) { return @disconnect(edit discards) }
  if rest is none {
    @role = :asking(received)
    return
  }

  @role = match request.parse(line) {
    some(:attach(name, symbols)) => :reading(name, Reader.new(feed, Choice.of(symbols)))
    some(:status) => :awaiting_status
    none => :closing
  }
}

pub fn Client.answer_status(edit self, report: Str) {
  claim every feed: Feed, phase: Phase {
    if (old self).follows(feed, phase) { @follows(feed, phase) }
  }

  if @role is not :awaiting_status { return }
  @unsent.extend(report)
  @role = :closing
}

// Sends what the socket has room for, up to one turn's worth.
pub fn Client.send(
  edit self,
  feed: Feed,
  phase: Phase,
  is_put_off: Bool,
  edit gauge: Gauge,
  edit discards: Discards,
) {
  // A reader that has taken all its lines so far never has to wait for a later turn.
  proved require @is_behind() or not is_put_off
  proved require @follows(feed, phase)
  claim @follows(feed, phase) and @is_served(feed, phase)
  claim never uses Progress.add_write except [Client.send_batches]
  claim never uses Progress.end_batch except [Client.send_batches]

  // However large a newcomer's snapshot is, the others soon get their turn.
  claim Client.write_unsent.calls.size <= 8

  @check_progress()
  @keep_up(feed, edit discards)
  @refill(feed, phase, edit discards)
  if not is_put_off {
    @sift(feed, phase, edit discards)
    @send_batches(feed, phase, edit gauge, edit discards)
  }

  // This comes last, since a reader isn't far behind on updates that it hasn't been offered.
  @trim_backlog(feed, edit discards)
}

fn Client.keep_up(edit self, feed: Feed, edit discards: Discards) {
  proved require if @role is :reading(_, reader) { reader.follows(feed) }
  claim @has_kept_up(feed)
  claim every phase: Phase {
    if (old self).follows(feed, phase) { @follows(feed, phase) }
  }

  if edit @role is :reading(_, reader) { reader.keep_up(feed, edit discards) }
}

fn Client.sift(edit self, feed: Feed, phase: Phase, edit discards: Discards) {
  proved require @follows(feed, phase) and @is_served(feed, phase)
  claim @follows(feed, phase) and @is_served(feed, phase)

  if edit @role is :reading(_, reader) and reader.cursor.is_sifting() {
    reader.sift()
    @refill(feed, phase, edit discards)
  }
}

fn Client.trim_backlog(edit self, feed: Feed, edit discards: Discards) {
  claim every phase: Phase {
    if (old self).follows(feed, phase) { @follows(feed, phase) }
  }

  claim every phase: Phase {
    if (old self).is_served(feed, phase) { @is_served(feed, phase) }
  }

  if edit @role is :reading(_, reader) { reader.trim_backlog(feed, edit discards) }
}

fn Client.send_batches(
  edit self,
  feed: Feed,
  phase: Phase,
  edit gauge: Gauge,
  edit discards: Discards,
) {
  proved require @follows(feed, phase) and @is_served(feed, phase)
  claim @follows(feed, phase) and @is_served(feed, phase)

  claim not (old @role is :reading(_, _))
    or @role is :reading(_, _)
    or (Client.write_unsent returned none and Client.disconnect called)
  claim Client.write_unsent.calls.size <= 8

  // A write is charged for what the socket took, and a batch only counts once it has all gone.
  claim before Progress.add_write(_, charge) {
    last Client.write_unsent returned some(count)
      and last Gauge.charge_for(size: count) returned charge
  }

  claim before Progress.end_batch(_, _) {
    last Client.write_unsent(client) returned _ and not client.has_unsent()
  }

  for _ in 0..batches_per_turn {
    invariant @follows(feed, phase) and @is_served(feed, phase)

    if @unsent.is_empty() { return }
    count = @write_unsent() else return @disconnect(edit discards)
    if edit @role is :reading(_, reader) and count > 0 {
      reader.add_write(gauge.charge_for(count), ends_batch: @unsent.is_empty())
    }

    if @has_unsent() { return }
    @refill(feed, phase, edit discards)
  }
}

// Returns how many bytes the socket took, or none if the client has gone.
fn Client.write_unsent(edit self) -> Size? {
  claim Net.write_some.calls.size == 1
  claim before Net.write_some(socket, bytes) {
    socket.id() == old @socket.id() and bytes == old @unsent
  }

  claim every Net.write_some returned answer {
    if answer is :sent(count) {
      result == count and @sent == old @sent + (old @unsent)[..count]
    } else {
      result is none and @sent == old @sent
    }
  }

  :sent(count) = Net.write_some(@socket, @unsent) else return none
  @sent = proof_only(@sent + @unsent[..count])
  @unsent.remove_range(0, count)
  count
}

fn Client.refill(edit self, feed: Feed, phase: Phase, edit discards: Discards) {
  proved require @has_kept_up(feed)
  claim if (old self).has_unsent() { @unsent == old @unsent }
  claim if (old self).follows(feed, phase) { @follows(feed, phase) and @is_served(feed, phase) }

  if @has_unsent() { return }
  if edit @role is :reading(_, reader) {
    reader.next_batch(feed, phase, edit @unsent, edit discards)
  }
}

// Asks the kernel how much is still in the socket.
pub fn Client.check_progress(edit self) {
  claim every feed: Feed, phase: Phase {
    if (old self).follows(feed, phase) { @follows(feed, phase) }
  }

  claim before Progress.confirm(_, unread) { last unread_charge returned unread }
  claim before unread_charge(socket) { socket.id() == old @socket.id() }
  claim if @role is :reading(_, reader) and reader.progress.unconfirmed.first() is some(oldest) {
    last unread_charge returned unread and oldest.end_charge + unread > reader.progress.total_charge
  }

  if edit @role is :reading(_, reader) and not reader.progress.unconfirmed.is_empty() {
    reader.confirm(unread_charge(@socket))
  }
}

fn Client.disconnect(edit self, edit discards: Discards) {
  claim if old @role is :reading(_, reader) { reader.cursor.has_left(old discards, discards) }

  @unsent.clear()
  if take replace(edit @role, :closing) is :reading(_, reader) { reader.leave(edit discards) }
}
