// The client's end of the distributor's socket.
import error
import exec
import io
import net
import ./output
import ./request { Request }

pub fn connect(socket: Path, request: Request) -> net.Conn {
  distributor = net.connect_at(socket)
  distributor.add(request.line())
  distributor
}

pub fn print_status(distributor: net.Conn) {
  var report = List<u8>()
  while distributor.next() is some(bytes) { report.append(bytes) }
  if not report.ends_with("\n") {
    fail error.other("the distributor went away before it answered")
  }

  output.print_lines(report)
}

// All that has come from the distributor so far.
spec fn received() -> [u8] {
  net.Conn.next.calls.flat_map(call => (call.result else none) else [])
}

// Copies the feed to standard output, in whole lines only. Fails unless it lasts to its `end`.
pub fn print_feed(distributor: net.Conn) {
  claim before io.write_stdout(lines) {
    lines.ends_with("\n") and io.printed() is some(out) and (out + lines).is_prefix_of(received())
  }

  claim if succeeds {
    last output.print_lines(lines) returned _ and ("\n" + lines).ends_with("\nend\n")
  }

  var pending = List<u8>()
  while distributor.next() is some(bytes) {
    invariant io.printed() is some(out) and out + pending == received()

    pending.append(bytes)
    last_ending = pending.find_last('\n') else continue
    lines = pending[..last_ending + 1]
    output.print_lines(lines)
    if lines == "end\n" or lines.ends_with("\nend\n") { return }
    pending.remove_range(0, last_ending + 1)
  }

  fail error.other("the distributor went away before the end of the feed")
}

// Turns this process into the command, with the socket as its standard input. No relay is left in
// between to add delay or to hide the command's lag. It only returns if the command can't be run,
// and then with the exit code that a shell would give.
pub fn become_reader(distributor: net.Conn, command: [Text]) -> u8 {
  require not command.is_empty()

  options = exec.Start { input: :conn(distributor.id()), passes_inherited_fds: true }
  failure = exec.replace(exec.any_program(command[0], command[1..]), options)
  io.report(if failure is :missing { 127 } else { 126 }, "noon: can't run {command[0]}: {failure}")
}
