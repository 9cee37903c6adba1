// One connection to the distributor. Nothing here ever waits for the other end.
import net
import sockets
import ./choice { Choice }
import ./discards { Discards }
import ./excerpts { Excerpts, Need, Slot }
import ./feed { Feed }
import ./gauge { Gauge, unread_charge }
import ./journal { Journal, Point }
import ./message { lines_of }
import ./progress { Progress }
import ./reader { BatchEnd, Reader }
import ./request
import ./snapshot { Snapshot }
import ./source { Phase }

// One turn can send more than one read of the source brings, so a reader can catch up, but a large
// snapshot takes many turns, and the feed moves on between them.
const batches_per_turn = 8

// A burst can fill the socket of a reader that keeps up, but not for longer than this.
const max_burst_time = 250ms

// This decides whom a client shares its time with.
pub type Pace = current | in_burst | catching_up

pub type Role =
  | asking(received: List<u8>)
  | reading(name: Text, reader: Reader)
  | awaiting_status
  | closing  // It's not a reader, or has gone. Nothing will follow what's unsent.

pub type Client {
  pub readonly socket: net.Conn,
  pub readonly role: Role = :asking([]),
  unsent: List<u8> = [],
  // When it last began a turn as a reader that wasn't behind.
  was_current_at: MonotonicTime = MonotonicTime.distant_past(),
  // All that the socket has accepted.
  pub readonly sent: ProofOnly<List<u8>> = proof_only([]),
}
  // However the socket divides the writes, a reader gets just the lines of its messages.
  claim match @role {
    :asking(_) | :awaiting_status => @sent.is_empty() and @unsent.is_empty()
    :reading(_, reader) => @sent + @unsent == lines_of(reader.messages) and @unsent.size < 32 << 10
    :closing => true
  }
  claim every method except [write_unsent, send_batches, send] { @sent == old @sent }
  claim every method except [receive, send, send_batches, disconnect] {
    (@role is :reading(_, _)) == (old @role is :reading(_, _))
  }
  // It keeps the symbols that it joined with.
  claim every method {
    if old @role is :reading(_, before) and @role is :reading(_, reader) {
      reader.slot == before.slot and identical(reader.choice, before.choice)
    }
  }
  // A reader is only let go when its connection has closed, and never for being slow.
  claim every pub method {
    not (old @role is :reading(_, _)) or @role is :reading(_, _) or has_seen_close()
  }
  // Only `disconnect` lets one go, so its snapshot is never freed on the spot.
  claim every pub method {
    not (old @role is :reading(_, _)) or @role is :reading(_, _) or Client.disconnect called
  }

spec fn has_seen_close() -> Bool {
  Client.write_unsent returned none
    or any Net.read_some returned answer { answer is :closed | :broken }
}

pub fn Client.new(take socket: net.Conn) -> Client {
  claim result.role is :asking(_)

  Client { socket }
}

// If it's a reader, its messages add up to the journal's list. They only stop once the feed is over
// and it has had all of that, and then they have an `end` unless the feed was cut off.
pub spec fn Client.follows(self, journal: Journal, phase: Phase) -> Bool {
  :reading(_, reader) = @role else return true
  reader.follows(journal)
    and (@has_unsent() or reader.is_accounted_for())
    and reader.seen().has_ended == (reader.has_ended and phase is :ended)
    and if reader.has_ended { phase is not :live and reader.is_up_to_date(journal) }
}

// The journal that it follows is the one for the symbols that it chose.
pub spec fn Client.follows_feed(self, feed: Feed, excerpts: Excerpts, phase: Phase) -> Bool {
  :reading(_, reader) = @role else return true
  excerpts.is_slot_for(reader.slot, reader.choice)
    and @follows(excerpts.journal(reader.slot, feed), phase)
    and if reader.has_ended { excerpts.have_kept_up(feed) }
}

// If it's a reader, it has been sent all that the feed has, or its next batch is on the way, or
// it's waiting for a snapshot.
pub spec fn Client.is_served(self, journal: Journal, phase: Phase) -> Bool {
  :reading(_, reader) = @role else return true
  @has_unsent()
    or @awaits_snapshot(journal)
    or (reader.is_up_to_date(journal) and (phase is :live or reader.has_ended))
}

pub fn Client.slot(self) -> Slot? {
  if @role is :reading(_, reader) { reader.slot } else { none }
}

pub fn Client.need(self, journal: Journal) -> Need? {
  if @role is :reading(_, reader) { reader.need(journal) } else { none }
}

pub fn Client.has_unsent(self) -> Bool { not @unsent.is_empty() }

// A reader that's stuck doesn't ask for a snapshot, which would only grow old.
pub fn Client.awaits_snapshot(self, journal: Journal) -> Bool {
  not @has_unsent() and @role is :reading(_, reader) and reader.cursor.needs_snapshot(journal)
}

pub fn Client.is_in_snapshot(self) -> Bool {
  @role is :reading(_, reader) and reader.cursor.is_in_snapshot()
}

pub fn Client.is_behind(self, journal: Journal) -> Bool {
  @role is :reading(_, _) and (@has_unsent() or @awaits_snapshot(journal))
}

pub fn Client.begin_turn(edit self, journal: Journal, now: MonotonicTime) -> Pace {
  claim identical(self, Client { ..old self, was_current_at: @was_current_at })
  claim (result is :current) == not @is_behind(journal)

  if @is_behind(journal) {
    return if now - @was_current_at <= max_burst_time { :in_burst } else { :catching_up }
  }

  if @role is :reading(_, _) { @was_current_at = now }
  :current
}

pub fn Client.is_finished(self) -> Bool {
  claim if result and @role is :reading(_, reader) {
    reader.has_ended and @sent == lines_of(reader.messages)
  }

  @unsent.is_empty() and (@role is :closing or (@role is :reading(_, reader) and reader.has_ended))
}

pub fn Client.process_id(self) -> Int? {
  if Sockets.peer_credentials(@socket) is :known(peer) { peer.process } else { none }
}

// Reads the client's request, and notices if it has gone. Anything after the request is ignored.
pub fn Client.receive(edit self, feed: Feed, edit excerpts: Excerpts, edit discards: Discards)
    uses Net {
  // This is all that it can call, and it never waits.
  claim never uses Net except [Net.read_some]

  claim every phase: Phase {
    if (old self).follows_feed(feed, old excerpts, phase) { @follows_feed(feed, excerpts, phase) }
  }

  // A newcomer makes no other reader's messages wrong.
  claim excerpts.have_grown_from(old excerpts, feed)
  claim every other: Client, phase: Phase {
    if other.follows_feed(feed, old excerpts, phase) { other.follows_feed(feed, excerpts, phase) }
  }

  // A request has to be heard in one read, since at the end of the feed there's no other.
  max_bytes = if @role is :asking(_) { request.max_line_bytes } else { 4096 }
  var bytes = List<u8>()
  bytes.reserve(max_bytes)
  if Net.read_some(@socket, edit bytes, max_bytes) is :closed | :broken {
    return @disconnect(edit discards)
  }

  :asking(earlier) = @role else return
  received = earlier + bytes
  (line, rest) = received.cut('\n')
  if request.is_too_long(line) { return @disconnect(edit discards) }
  if rest is none {
    @role = :asking(received)
    return
  }

  @role = match request.parse(line) {
    some(:attach(name, symbols)) =>
      :reading(name, new_reader(feed, edit excerpts, Choice.of(symbols)))
    some(:status) => :awaiting_status
    none => :closing
  }
}

fn new_reader(feed: Feed, edit excerpts: Excerpts, take choice: Choice?) -> Reader {
  claim result.follows(excerpts.journal(result.slot, feed))
  claim result.cursor.joined_at
    == Point { version: excerpts.journal(result.slot, feed).version, sequence: feed.state.sequence }
  claim result.messages.is_empty() and not result.has_ended
  claim identical(result.choice, old choice) and excerpts.is_slot_for(result.slot, result.choice)
  claim excerpts.have_grown_from(old excerpts, feed)

  spec asked_for = choice
  slot = excerpts.join(feed, choice)
  Reader.new(excerpts.journal(slot, feed), feed.state.sequence, slot, proof_only(asked_for))
}

pub fn Client.answer_status(edit self, report: Str) {
  claim every feed: Feed, excerpts: Excerpts, phase: Phase {
    if (old self).follows_feed(feed, excerpts, phase) { @follows_feed(feed, excerpts, phase) }
  }

  if @role is not :awaiting_status { return }
  @unsent.extend(report)
  @role = :closing
}

// Sends what the socket has room for, up to one turn's worth. A client that's put off to a later
// turn is sent nothing, and only has its next batch made ready.
pub fn Client.send(
  edit self,
  journal: Journal,
  offer: read Snapshot?,
  phase: Phase,
  is_put_off: Bool,
  edit gauge: Gauge,
  edit discards: Discards,
) {
  // A reader that has taken all its lines so far never has to wait for a later turn.
  proved require @is_behind(journal) or not is_put_off
  proved require if offer is some(offered) { offered.is_from(journal) }
  proved require @follows(journal, phase)
  claim @follows(journal, phase) and @is_served(journal, phase)
  claim old @role is :reading(_, _) or not (@role is :reading(_, _))
  claim never uses Progress.add_write except [Client.send_batches]
  claim never uses Progress.end_batch except [Client.send_batches]

  // However large a newcomer's snapshot is, the others soon get their turn.
  claim Client.write_unsent.calls.size <= 8

  @check_progress()
  if is_put_off {
    // The offer won't last, so it's taken now. But there's no time to list its orders for a crowd.
    @refill(journal, offer, phase, edit discards, end: :before_orders)
  } else {
    @refill(journal, offer, phase, edit discards)
    @send_batches(journal, offer, phase, edit gauge, edit discards)
  }
}

fn Client.send_batches(
  edit self,
  journal: Journal,
  offer: read Snapshot?,
  phase: Phase,
  edit gauge: Gauge,
  edit discards: Discards,
) {
  proved require if offer is some(offered) { offered.is_from(journal) }
  proved require @follows(journal, phase) and @is_served(journal, phase)
  claim @follows(journal, phase) and @is_served(journal, phase)

  claim not (old @role is :reading(_, _))
    or @role is :reading(_, _)
    or (Client.write_unsent returned none and Client.disconnect called)
  claim Client.write_unsent.calls.size <= 8

  // A write is charged for what the socket took, and a batch only counts once it has all gone.
  claim before Progress.add_write(_, charge) {
    last Client.write_unsent returned some(count)
      and last Gauge.charge_for(size: count) returned charge
  }

  claim before Progress.end_batch(_, _) {
    last Client.write_unsent(client) returned _ and not client.has_unsent()
  }

  for _ in 0..batches_per_turn {
    invariant @follows(journal, phase) and @is_served(journal, phase)

    if @unsent.is_empty() { return }
    count = @write_unsent() else return @disconnect(edit discards)
    if edit @role is :reading(_, reader) and count > 0 {
      reader.add_write(gauge.charge_for(count), ends_batch: @unsent.is_empty())
    }

    if @has_unsent() { return }
    @refill(journal, offer, phase, edit discards)
  }
}

// Returns how many bytes the socket took, or none if the client has gone.
fn Client.write_unsent(edit self) -> Size? {
  claim Net.write_some.calls.size == 1
  claim before Net.write_some(socket, bytes) {
    socket.id() == old @socket.id() and bytes == old @unsent
  }

  claim every Net.write_some returned answer {
    if answer is :sent(count) {
      result == count and @sent == old @sent + (old @unsent)[..count]
    } else {
      result is none and @sent == old @sent
    }
  }

  :sent(count) = Net.write_some(@socket, @unsent) else return none
  @sent = proof_only(@sent + @unsent[..count])
  @unsent.remove_range(0, count)
  count
}

fn Client.refill(
  edit self,
  journal: Journal,
  offer: read Snapshot?,
  phase: Phase,
  edit discards: Discards,
  end: BatchEnd = :when_full,
) {
  proved require if offer is some(offered) { offered.is_from(journal) }
  claim if (old self).has_unsent() { @unsent == old @unsent }
  claim if (old self).follows(journal, phase) {
    @follows(journal, phase) and @is_served(journal, phase)
  }

  if @has_unsent() { return }
  if edit @role is :reading(_, reader) {
    reader.next_batch(journal, offer, phase, edit @unsent, edit discards, end)
  }
}

// Asks the kernel how much is still in the socket.
pub fn Client.check_progress(edit self) {
  claim every journal: Journal, phase: Phase {
    if (old self).follows(journal, phase) { @follows(journal, phase) }
  }

  claim every feed: Feed, excerpts: Excerpts, phase: Phase {
    if (old self).follows_feed(feed, excerpts, phase) { @follows_feed(feed, excerpts, phase) }
  }

  claim before Progress.confirm(_, unread) { last unread_charge returned unread }
  claim before unread_charge(socket) { socket.id() == old @socket.id() }
  claim if @role is :reading(_, reader) and reader.progress.unconfirmed.first() is some(oldest) {
    last unread_charge returned unread and oldest.end_charge + unread > reader.progress.total_charge
  }

  if edit @role is :reading(_, reader) and not reader.progress.unconfirmed.is_empty() {
    reader.confirm(unread_charge(@socket))
  }
}

fn Client.disconnect(edit self, edit discards: Discards) {
  claim if old @role is :reading(_, reader) {
    reader.cursor.has_handed_over(old discards, discards)
  }

  @unsent.clear()
  if take replace(edit @role, :closing) is :reading(_, reader) { reader.leave(edit discards) }
}

// A journal that only grows can't make a reader's messages wrong.
pub proof fn keeps_following(client: Client, before: Journal, after: Journal, phase: Phase) {
  require client.follows(before, phase) and after.continues(before)
  require if client.role is :reading(_, reader) and reader.has_ended { after.has_same_past(before) }
  claim client.follows(after, phase)
}
