// noon serve SOCKET [--far BYTES] < FEED
// noon attach SOCKET [--name NAME] [--symbol SYMBOL]... [-- COMMAND...]
// noon list SOCKET [--symbol SYMBOL]...
// noon status SOCKET
import cli
import exec { Exec }
import io
import net
import serving
import ./attach
import ./choice { Symbols }
import ./distributor
import ./list
import ./output
import ./signals { with_stop_signals }

// Only `attach` runs a command. Looking at standard input as a stream counts as using programs too.
claim never uses programs except [attach.become_reader, Exec.standard_stream, Exec.foreground]

// Whenever a signal ends a command, its pipe has been given only whole lines.
claim before io.write_stdout(bytes) { output.is_safe_to_write(bytes) }
claim never uses Stdout except [io.write_stdout, cli.read, cli.report]

// Gives each reader a snapshot of a live order feed, and then exactly the updates that follow it.
type Noon =
  | serve(socket: cli.File, Serve)                         // distribute the feed on standard input
  | attach(socket: cli.File, command: List<Text>, Attach)  // run a command on the feed, or print it
  | list(socket: cli.File, ListOptions)                    // print the open orders once, by id
  | status(socket: cli.File)                               // report each reader's lag

data Serve {
  far: Size = 1_048_576,  // a larger backlog gives way to a snapshot, if that's smaller
}

data Attach {
  name: Text?,       // what status calls this reader, in place of its command
  symbols: Symbols,  // follow only the symbols that are named this way
}

data ListOptions {
  symbols: Symbols,  // list only the symbols that are named this way
}

Noon is cli.Cli
Serve is cli.Cli { far as "--far BYTES" }
Attach is cli.Cli { name as "--name NAME", symbols as "--symbol SYMBOL" }
ListOptions is cli.Cli { symbols as "--symbol SYMBOL" }

fn serve(socket: Path, options: Serve) -> u8 {
  _serving = serving.begin()  // Without this, a log that nobody reads would stop the feed.
  listener = net.listen_at(socket)
  outcome = with_stop_signals(queue => distributor.run(listener, options.far, queue))
  match outcome {
    :fresh => 0
    :stale => io.report(1, "noon: the feed ended while it was stale")
    :cut_off => io.report(1, "noon: the feed was cut off")
  }
}

fn run(command: Noon) -> u8 {
  match command {
    :serve(socket, options) => return serve(socket.path(), options)
    :attach(socket, words, options) => {
      name = options.name else if words.is_empty() { "-" } else { words.join(" ") }
      connection = attach.connect(socket.path(), :attach(name, options.symbols))
      if not words.is_empty() { return attach.become_reader(connection, words) }
      attach.print_feed(connection)
    }
    :list(socket, options) =>
      list.print(attach.connect(socket.path(), :attach("list", options.symbols)))
    :status(socket) => attach.print_status(attach.connect(socket.path(), :status))
  }

  0
}

fn main() -> u8 {
  command = cli.read<Noon>("noon") catch e { return cli.report(e) }
  run(command) catch e {
    // This is the code that SIGPIPE gives other tools, as after `| head`.
    if e is io.Error { reason: :closed, .. } { 141 } else { io.report(1, "noon: {e}") }
  }
}
