// One connection to the distributor. Nothing here ever waits for the other end.
import net
import sockets
import ./feed { Feed }
import ./gauge { Gauge, unread_charge }
import ./reader { Reader }
import ./request
import ./source { Phase }

// One turn can send more than one read of the source brings, so a reader can catch up, but a large
// snapshot takes many turns, and the feed moves on between them.
const batches_per_turn = 8

pub type Role =
  | asking(received: List<u8>)
  | reading(name: Text, reader: Reader)
  | awaiting_status
  | closing  // Nothing will follow what's unsent.

pub type Client {
  pub readonly socket: net.Conn,
  pub readonly role: Role = :asking([]),
  unsent: List<u8> = [],
}

pub fn Client.new(take socket: net.Conn) -> Client { Client { socket } }

pub fn Client.has_unsent(self) -> Bool { not @unsent.is_empty() }

pub fn Client.is_finished(self) -> Bool { @role is :closing and @unsent.is_empty() }

pub fn Client.process_id(self) -> Int? {
  if Sockets.peer_credentials(@socket) is :known(peer) { peer.process } else { none }
}

// Reads the client's request, and notices if it has gone. Anything after the request is ignored.
pub fn Client.receive(edit self, feed: Feed) {
  var bytes = List<u8>()
  if Net.read_some(@socket, edit bytes, 4096) is :closed | :broken { return @disconnect() }
  :asking(earlier) = @role else return
  received = earlier + bytes
  (line, rest) = received.cut('\n')
  if line.size >= request.max_line_bytes { return @disconnect() }
  if rest is none {
    @role = :asking(received)
    return
  }

  @role = match request.parse(line) {
    some(:attach(name)) => :reading(name, Reader.new(feed))
    some(:status) => :awaiting_status
    none => :closing
  }
}

pub fn Client.answer_status(edit self, report: Str) {
  if @role is not :awaiting_status { return }
  @unsent.extend(report)
  @role = :closing
}

// Sends what the socket has room for, up to one turn's worth.
pub fn Client.send(edit self, feed: Feed, phase: Phase, edit gauge: Gauge) {
  @check_progress()
  @refill(feed, phase)
  for _ in 0..batches_per_turn {
    if @unsent.is_empty() { return }
    :sent(count) = Net.write_some(@socket, @unsent) else return @disconnect()
    if edit @role is :reading(_, reader) and count > 0 {
      reader.add_write(gauge.charge_for(@unsent[..count]), ends_batch: count == @unsent.size)
    }

    @unsent.remove_range(0, count)
    if @has_unsent() { return }
    @refill(feed, phase)
  }
}

fn Client.refill(edit self, feed: Feed, phase: Phase) {
  claim if (old self).has_unsent() { @unsent == old @unsent }

  if @has_unsent() { return }
  if edit @role is :reading(_, reader) {
    reader.next_batch(feed, phase, edit @unsent)
    if reader.has_ended { @role = :closing }
  }
}

// Asks the kernel how much is still in the socket.
pub fn Client.check_progress(edit self) {
  if edit @role is :reading(_, reader) and not reader.progress.unconfirmed.is_empty() {
    reader.confirm(unread_charge(@socket))
  }
}

fn Client.disconnect(edit self) {
  @unsent.clear()
  @role = :closing
}
