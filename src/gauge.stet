// Measures what's unread in a Unix socket. Linux doesn't tell the sender that in bytes. It charges
// the socket for the memory that holds each write, until all of that write has been read, and
// reports the total (SIOCOUTQ).
import error
import net
import sockets

// A line of 30 bytes may be charged 768, so a charge mustn't be taken for a count of bytes.
pub type Charge = distinct Int

pub fn unread_charge(socket: net.Conn) -> Charge {
  claim any Net.unacked_bytes(asked) returned count {
    asked.id() == socket.id() and result == Charge(count)
  }

  Charge(Net.unacked_bytes(socket))
}

// Finds what this kernel charges for a write of each size, by trying one on a socket of its own.
// Looking at a reader's socket before and after a write wouldn't do, as it may read in between.
pub type Gauge { sender: net.Conn, receiver: net.Conn, charges: Map<Size, Charge> = Map() }
  claim every _, charge in @charges { charge >= 0 }

pub fn Gauge.open() -> Gauge {
  match take Sockets.pair() {
    :ok(sender, receiver) => Gauge { sender, receiver }
    :failed(reason) => fail error.other("can't open a socket to measure lag with: {reason}")
  }
}

pub fn Gauge.charge_for(edit self, size: Size) -> Charge {
  claim result >= 0

  if @charges.get(size) is some(known) { return known }

  is_whole = Net.write_some(@sender, List.filled(size, u8(0))) == :sent(size)
  charge = unread_charge(@sender)
  var discarded = List<u8>()
  while Net.read_some(@receiver, edit discarded, size) is :ok(count) and count > 0 {}

  // A kernel that's short of memory may not take it all. That charge is too low, so the report
  // errs toward behind until the write has been read.
  if is_whole { @charges[size] = charge }
  charge
}
