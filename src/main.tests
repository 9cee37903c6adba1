// These tests run the real main, as several processes on a simulated machine.
import server/scenarios { CommandResult, HostProcess, run_command, start_command, wait }

fn with_distributor(options: Str = "", scene: fn(HostProcess)) {
  scenarios.run(main, autostart: false, () => scene(started("serve feed.sock {options}")))
}

fn started(arguments: Str) -> HostProcess {
  process = start_command(arguments)
  wait(1s)
  process
}

fn publish(server: HostProcess, lines: Str) {
  server.type_text(lines)
  wait(1s)
}

test "each reader gets a snapshot from when it joined, and what follows" with scenarios {
  with_distributor(server => {
    early = started("attach feed.sock")
    publish(server, "add 1 7 A buy 1 1\nchange 2 7 A buy 1 5\n")
    late = started("attach feed.sock")
    publish(server, "remove 3 7\nend\n")
    server.close_input()

    for process in [server, early, late] { expect process.wait_for_exit(1m) == 0 }
    expect early.stdout()
      == "snapshot 0 0\nready 0\nadd 1 7 A buy 1 1\nchange 2 7 A buy 1 5\nremove 3 7\nend\n"
    expect late.stdout() == "snapshot 2 1\norder 7 A buy 1 5\nready 2\nremove 3 7\nend\n"
  })
}

test "a gap marks every reader stale until a refresh" with scenarios {
  with_distributor(server => {
    early = started("attach feed.sock")
    publish(server, "add 1 7 A buy 1 1\nremove 3 7\nadd 4 8 A buy 1 1\n")
    late = started("attach feed.sock")
    expect early.stdout() == "snapshot 0 0\nready 0\nadd 1 7 A buy 1 1\nstale gap\n"
    expect late.stdout() == "stale gap\n"

    refresh = "snapshot 4 1\norder 8 A buy 1 1\nready 4\n"
    publish(server, refresh)
    publish(server, "remove 5 8\n")
    for reader in [early, late] {
      expect reader.stdout().ends_with("stale gap\n{refresh}remove 5 8\n")
    }

    expect server.stderr()
      == "stale after 1: the source's sequence numbers have a gap\nrefreshed at 4\n"
  })
}

test "a source that's cut off in a line leaves its readers stale" with scenarios {
  with_distributor(server => {
    reader = started("attach feed.sock")
    publish(server, "add 1 7 A buy 1 10")
    server.close_input()
    expect server.wait_for_exit(1m) == 1 and reader.wait_for_exit(1m) == 1
    expect reader.stdout() == "snapshot 0 0\nready 0\nstale malformed\n"
  })
}

test "serve fails unless its input has an end" with scenarios {
  update = "add 1 1 ACME buy 10.25 100\n"
  (input, exit_code) = each(
    ("{update}", 1),
    ("{update}end\n", 0),
    ("", 1),
    ("{update}snapshot 1 1\norder 1 ACME buy 10.25 100\n", 1),
  )
  scenarios.run(main, autostart: false, () => {
    server = run_command("serve feed.sock", input: input)
    expect server.exit_code == exit_code and server.stdout == ""
    expect server.stderr.contains("cut off") == (exit_code == 1)
  })
}

test "a reader that dies doesn't disturb another" with scenarios {
  with_distributor(server => {
    (dying, other) = (started("attach feed.sock"), started("attach feed.sock"))
    dying.signal(:kill)
    publish(server, "add 1 7 A buy 1 1\nend\n")
    expect server.wait_for_exit(1m) == 0
    expect other.stdout() == "snapshot 0 0\nready 0\nadd 1 7 A buy 1 1\nend\n"
  })
}

test "attach fails if the distributor dies, or isn't there" with scenarios {
  with_distributor(server => {
    reader = started("attach feed.sock")
    server.signal(:kill)
    expect reader.wait_for_exit(1m) == 1
    expect run_command("attach feed.sock").exit_code == 1
  })
}

test "a second distributor can't take the socket" with scenarios {
  with_distributor(_ => {
    expect run_command("serve feed.sock").exit_code == 1
    expect started("attach feed.sock").stdout() == "snapshot 0 0\nready 0\n"
  })
}

// Returns the report's summary, and each reader's row without its process id or padding.
fn status() -> List<Text> {
  report = run_command("status feed.sock")
  expect report.exit_code == 0
  lines = report.stdout.lines()
  summary: List<Text> = [lines[0]]
  summary + lines[2..].map(line => line.words().list()[1..].join(" "))
}

test "status reports the feed and each reader that's still there" with scenarios {
  with_distributor(server => {
    (ann, _) = (started("attach feed.sock --name ann"), started("attach feed.sock"))
    publish(server, "add 1 7 A buy 1 1\n")
    expect status() == [
      "live at sequence 1: 1 order, 39 bytes as a snapshot",
      "current 1 0 0 1 ann",
      "current 1 0 0 1 -",
    ]

    ann.signal(:kill)
    wait(1s)
    expect status().size == 2

    publish(server, "remove 3 7\n")
    expect status()
      == ["stale (gap) at sequence 1: 1 order, 39 bytes as a snapshot", "stale 1 - - 1 -"]
  })
}

test "a signal ends the feed properly for every reader" with scenarios {
  with_distributor(server => {
    readers = [started("attach feed.sock"), started("attach feed.sock")]
    publish(server, "add 1 7 A buy 1 1\nremo")
    server.signal(:term)
    expect server.wait_for_exit(1s) == 143
    for reader in readers {
      expect reader.wait_for_exit(1s) == 0
      expect reader.stdout() == "snapshot 0 0\nready 0\nadd 1 7 A buy 1 1\nend\n"
    }
  })
}
