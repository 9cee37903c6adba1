// One connection to the distributor. Nothing here ever waits for the other end.
import net
import ./feed { Feed }
import ./reader { Reader }

// One turn can send more than one read of the source brings, so a reader can catch up, but a large
// snapshot takes many turns, and the feed moves on between them.
const batches_per_turn = 8

pub type Client {
  pub readonly socket: net.Conn,
  reader: Reader,
  unsent: List<u8> = [],
  // Nothing will follow what's unsent.
  is_closing: Bool = false,
}

pub fn Client.new(take socket: net.Conn, feed: Feed) -> Client {
  Client { socket, reader: Reader.new(feed) }
}

pub fn Client.has_unsent(self) -> Bool { not @unsent.is_empty() }

pub fn Client.is_finished(self) -> Bool { @is_closing and @unsent.is_empty() }

// Notices whether the client has gone. Anything that it sends is ignored.
pub fn Client.receive(edit self) {
  var bytes = List<u8>()
  if Net.read_some(@socket, edit bytes, 4096) is :closed | :broken { @disconnect() }
}

// Sends what the socket has room for, up to one turn's worth.
pub fn Client.send(edit self, feed: Feed, has_feed_ended: Bool) {
  @check_progress()
  @refill(feed, has_feed_ended)
  for _ in 0..batches_per_turn {
    if @unsent.is_empty() { return }
    :sent(count) = Net.write_some(@socket, @unsent) else return @disconnect()
    @unsent.remove_range(0, count)
    if @has_unsent() { return }
    @refill(feed, has_feed_ended)
  }
}

fn Client.refill(edit self, feed: Feed, has_feed_ended: Bool) {
  claim if (old self).has_unsent() { @unsent == old @unsent }

  if @has_unsent() or @is_closing { return }
  @reader.next_batch(feed, has_feed_ended, edit @unsent)
  @is_closing = @reader.has_ended
}

// Asks the kernel how much is still in the socket (SIOCOUTQ). Its answer may be too high, but never
// too low.
fn Client.check_progress(edit self) {
  if @reader.progress.unconfirmed.is_empty() { return }
  @reader.confirm(Net.unacked_bytes(@socket) + @unsent.size)
}

fn Client.disconnect(edit self) {
  @unsent.clear()
  @is_closing = true
}
