// The reader's end of the distributor's socket.
import error
import io
import net

// Copies the feed to standard output, in whole lines only. Fails unless it lasts to its `end`.
pub fn print_feed(distributor: net.Conn) {
  var pending = List<u8>()
  while distributor.next() is some(bytes) {
    pending.append(bytes)
    last_ending = pending.find_last('\n') else continue
    lines = pending[..last_ending + 1]
    io.write_stdout(lines)
    if lines == "end\n" or lines.ends_with("\nend\n") { return }
    pending.remove_range(0, last_ending + 1)
  }

  fail error.other("the distributor went away before the end of the feed")
}
