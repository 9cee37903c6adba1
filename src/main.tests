// These tests run the real main, as several processes on a simulated machine.
import exec
import unix { SignalKind }
import server/scenarios { CommandResult, HostProcess, run_command, start_command, wait }

with scenarios

fn with_distributor(options: Str = "", scene: fn(HostProcess)) {
  scenarios.run(main, autostart: false, () => {
    // The simulator can't open typed input as a stream. This one has nothing waiting, which is
    // right, since `publish` lets serve take in all that's typed.
    Exec.standard_input = exec.Script { steps: [:sleep(forever)] }
    scene(started("serve feed.sock {options}"))
  })
}

fn started(arguments: Str) -> HostProcess {
  process = start_command(arguments)
  wait(1s)
  process
}

fn publish(server: HostProcess, lines: Str) {
  server.type_text(lines)
  wait(1s)
}

test "each reader gets a snapshot from when it joined, and what follows" {
  with_distributor(server => {
    early = started("attach feed.sock")
    publish(server, "add 1 7 A buy 1 1\nchange 2 7 A buy 1 5\n")
    late = started("attach feed.sock")
    publish(server, "remove 3 7\nend\n")
    server.close_input()

    for process in [server, early, late] { expect process.wait_for_exit(1m) == 0 }
    expect early.stdout()
      == "snapshot 0 0\nready 0\nadd 1 7 A buy 1 1\nchange 2 7 A buy 1 5\nremove 3 7\nend\n"
    expect late.stdout() == "snapshot 2 1\norder 7 A buy 1 5\nready 2\nremove 3 7\nend\n"
  })
}

test "readers get no CR, and no zeros in front of a sequence number or an id" {
  with_distributor(server => {
    reader = started("attach feed.sock")
    publish(server, "add 01 007 A buy 01 010\r\nend\r\n")
    expect server.wait_for_exit(1m) == 0
    expect reader.stdout() == "snapshot 0 0\nready 0\nadd 1 7 A buy 01 010\nend\n"
  })
}

test "ids are numbers, so 007 and 7 are one order" {
  (line, exit_code) = each(("remove 2 7", 0), ("add 2 7 ACME buy 10.25 100", 1))
  scenarios.run(main, autostart: false, () => {
    server = run_command("serve feed.sock", input: "add 1 007 ACME buy 10.25 100\n{line}\nend\n")
    expect server.exit_code == exit_code and server.stdout == ""
    expect server.stderr.contains("stale") == (exit_code == 1)
  })
}

test "serve accepts a skip, unless it doesn't go forward" {
  (lines, exit_code) =
    each(("skip 5\nchange 6 1 ACME buy 10.25 50\nskip 9", 0), ("skip 1\nremove 2 1", 1))
  scenarios.run(main, autostart: false, () => {
    server = run_command("serve feed.sock", input: "add 1 1 ACME buy 10.25 100\n{lines}\nend\n")
    expect server.exit_code == exit_code and server.stdout == ""
    expect server.stderr.contains("gap") == (exit_code == 1)
  })
}

test "the source's skips only reach a reader just before an update" {
  with_distributor(server => {
    reader = started("attach feed.sock")
    for line in ["skip 3", "skip 5", "add 6 1 ACME buy 10 100", "skip 9", "end"] {
      publish(server, "{line}\n")
    }

    expect reader.stdout() == "snapshot 0 0\nready 0\nskip 5\nadd 6 1 ACME buy 10 100\nend\n"
  })
}

test "a gap marks every reader stale until a refresh" {
  with_distributor(server => {
    early = started("attach feed.sock")
    publish(server, "add 1 7 A buy 1 1\nremove 3 7\nadd 4 8 A buy 1 1\n")
    late = started("attach feed.sock")
    expect early.stdout() == "snapshot 0 0\nready 0\nadd 1 7 A buy 1 1\nstale gap\n"
    expect late.stdout() == "stale gap\n"

    refresh = "snapshot 4 1\norder 8 A buy 1 1\nready 4\n"
    publish(server, refresh)
    publish(server, "remove 5 8\n")
    for reader in [early, late] {
      expect reader.stdout().ends_with("stale gap\n{refresh}remove 5 8\n")
    }

    expect server.stderr()
      == "stale after 1: the source's sequence numbers have a gap\nrefreshed at 4\n"
  })
}

test "a current reader gets the updates that came just before a new list" {
  with_distributor(server => {
    reader = started("attach feed.sock")
    lines = "add 1 7 A buy 1 1\nsnapshot 1 0\nready 1\n"
    publish(server, lines)
    expect reader.stdout() == "snapshot 0 0\nready 0\n{lines}"
  })
}

test "a current reader gets all of a burst, even one that's larger than --far" {
  with_distributor("--far 0", server => {
    reader = started("attach feed.sock")
    lines = "add 1 7 A buy 1 1\nremove 2 7\n"
    publish(server, lines)
    expect reader.stdout() == "snapshot 0 0\nready 0\n{lines}"
  })
}

type Few = Int where 0 <= it < 3
type Burst = List<Few> where it.size <= 30
type Bursts = List<Burst> where it.size <= 4

// Each number in a burst is an order, which is removed if it's open, and otherwise added.
test "readers that keep up get every update, whatever --far is" (bursts: Bursts, far: u8) {
  with_distributor("--far {far}", server => {
    readers = [started("attach feed.sock"), started("attach feed.sock")]
    var expected = "snapshot 0 0\nready 0\n", is_open = [false; 3], sequence = 0
    for burst in bursts {
      var lines = ""
      for id in burst {
        sequence += 1
        lines.add(
          if is_open[id] { "remove {sequence} {id}\n" } else { "add {sequence} {id} A buy 1 1\n" }
        )
        is_open[id] = not is_open[id]
      }

      publish(server, lines)
      expected.add(lines)
    }

    for reader in readers { expect reader.stdout() == expected }
  })
}

test "a source that's cut off in a line leaves its readers stale" {
  with_distributor(server => {
    reader = started("attach feed.sock")
    publish(server, "add 1 7 A buy 1 10")
    server.close_input()
    expect server.wait_for_exit(1m) == 1 and reader.wait_for_exit(1m) == 1
    expect reader.stdout() == "snapshot 0 0\nready 0\nstale malformed\n"
  })
}

test "a line makes readers stale once it's too long, even if it never ends" {
  with_distributor(server => {
    reader = started("attach feed.sock")
    publish(server, "add 1 7 A buy 1 ".pad_end(4095, '9'))
    expect reader.stdout() == "snapshot 0 0\nready 0\n"
    publish(server, "9")
    expect reader.stdout() == "snapshot 0 0\nready 0\nstale malformed\n"

    // This `end` is only the tail of that line.
    publish(server, "end\nsnapshot 1 0\nready 1\n")
    expect reader.stdout() == "snapshot 0 0\nready 0\nstale malformed\nsnapshot 1 0\nready 1\n"
  })
}

test "serve fails unless its input has an end" {
  update = "add 1 1 ACME buy 10.25 100\n"
  (input, exit_code) = each(
    ("{update}", 1),
    ("{update}end\n", 0),
    ("", 1),
    ("{update}snapshot 1 1\norder 1 ACME buy 10.25 100\n", 1),
  )
  scenarios.run(main, autostart: false, () => {
    server = run_command("serve feed.sock", input: input)
    expect server.exit_code == exit_code and server.stdout == ""
    expect server.stderr.contains("cut off") == (exit_code == 1)
  })
}

test "an end inside a refresh leaves readers stale" {
  with_distributor(server => {
    reader = started("attach feed.sock {each("", "--symbol ACME")}")
    publish(server, "add 1 1 ACME buy 1 1\nsnapshot 1 2\norder 5 B buy 1 1\nend\n")
    expect reader.stdout() == "snapshot 0 0\nready 0\nadd 1 1 ACME buy 1 1\nstale malformed\nend\n"
    expect server.wait_for_exit(1m) == 1
  })
}

test "serve fails if the end comes inside a refresh, whatever that held so far" {
  update = "add 1 1 ACME buy 1 1\n"
  (input, exit_code) = each(
    ("{update}snapshot 1 2\norder 5 B buy 1 1\nend\n", 1),
    ("{update}snapshot 1 1\norder 1 ACME buy 1 1\nend\n", 1),
    ("snapshot 0 0\nend\n", 1),
    ("{update}snapshot 1 1\norder 5 B buy 1 1\nready 1\nend\n", 0),
  )
  scenarios.run(main, autostart: false, () => {
    server = run_command("serve feed.sock", input: input)
    expect server.exit_code == exit_code and server.stdout == ""
    expect server.stderr.contains("stale") == (exit_code == 1)
  })
}

fn expect_serve(input: Str, exit_code: Int, logged: Str = "") {
  scenarios.run(main, autostart: false, () => {
    server = run_command("serve feed.sock", input: input)
    expect server.exit_code == exit_code and server.stdout == ""
    expect server.stderr.contains(logged)
  })
}

test "a refresh mends a gap, even from an earlier sequence number" {
  refresh = "snapshot 0 1\norder 5 BOLT sell 20 2\nready 0\n"
  expect_serve("add 1 1 ACME buy 10 1\nremove 3 1\n{refresh}remove 1 5\nend\n", 0, "refreshed")
}

test "a refresh can't have one order twice, however its id is spelled" {
  refresh = "snapshot 1 2\norder 5 BOLT sell 20 2\norder 05 BOLT sell 21 2\nready 1\n"
  expect_serve("add 1 1 ACME buy 10 1\n{refresh}end\n", 1, "stale")
}

test "a price can be negative, and a quantity can't" {
  expect_serve("add 1 1 CL/MAY sell -37.63 0.5\r\nremove 2 1\r\nend\r\n", 0)
  expect_serve("add 1 1 CL/MAY sell 37.63 -5\nend\n", 1, "stale")
}

test "neither an update nor a skip mends the source's own stale" {
  expect_serve("add 1 1 ACME buy 10 1\nstale gap\nremove 2 1\nskip 5\nend\n", 1, "stale")
}

test "an end with no line ending is a cut" { expect_serve("add 1 1 ACME buy 10 1\nend", 1, "cut") }

test "a reader that dies doesn't disturb another" {
  with_distributor(server => {
    (dying, other) = (started("attach feed.sock"), started("attach feed.sock"))
    dying.signal(:kill)
    publish(server, "add 1 7 A buy 1 1\nend\n")
    expect server.wait_for_exit(1m) == 0
    expect other.stdout() == "snapshot 0 0\nready 0\nadd 1 7 A buy 1 1\nend\n"
  })
}

test "attach fails if the distributor dies, or isn't there" {
  with_distributor(server => {
    reader = started("attach feed.sock")
    server.signal(:kill)
    expect reader.wait_for_exit(1m) == 1
    expect run_command("attach feed.sock").exit_code == 1
  })
}

test "a second distributor can't take the socket" {
  with_distributor(_ => {
    expect run_command("serve feed.sock").exit_code == 1
    expect started("attach feed.sock").stdout() == "snapshot 0 0\nready 0\n"
  })
}

// Returns the report's summary, and each reader's row without its process id or padding.
fn status() -> List<Text> {
  report = run_command("status feed.sock")
  expect report.exit_code == 0
  lines = report.stdout.lines()
  summary: List<Text> = [lines[0]]
  summary + lines[2..].map(line => line.words().list()[1..].join(" "))
}

test "status reports the feed and each reader that's still there" {
  with_distributor(server => {
    (ann, _) = (started("attach feed.sock --name ann"), started("attach feed.sock"))
    publish(server, "add 1 7 A buy 1 1\n")
    expect status() == [
      "live at sequence 1: 1 order, 39 bytes as a snapshot",
      "current 1 0 0 1 ann",
      "current 1 0 0 1 -",
    ]

    ann.signal(:kill)
    wait(1s)
    expect status().size == 2

    publish(server, "remove 3 7\n")
    expect status()
      == ["stale (gap) at sequence 1: 1 order, 39 bytes as a snapshot", "stale 1 - - 1 -"]
  })
}

test "status fails if nobody is serving the socket" {
  scenarios.run(main, autostart: false, () => {
    report = run_command("status nobody.sock")
    expect report.exit_code == 1 and report.stdout == "" and report.stderr.contains("nobody.sock")
  })
}

test "SIGTERM ends the feed properly for every reader" {
  with_distributor(server => {
    readers = [started("attach feed.sock"), started("attach feed.sock")]
    publish(server, "add 1 7 A buy 1 1\nremo")
    server.signal(:term)
    expect server.wait_for_exit(1s) == 143
    for reader in readers {
      expect reader.wait_for_exit(1s) == 0
      expect reader.stdout() == "snapshot 0 0\nready 0\nadd 1 7 A buy 1 1\nend\n"
    }
  })
}

const moves = """
  add 1 1 ACME buy 10 100
  add 2 2 BOLT sell 20 50
  add 3 3 acme buy 9 10
  change 4 2 ACME sell 20 50
  change 5 1 BOLT buy 10 100
  remove 6 1
  change 7 2 ACME sell 21 50
  remove 8 3

  """

test "a reader gets just the updates to its symbols, as orders move in and out of them" {
  with_distributor(server => {
    ann = started("attach feed.sock --symbol ACME")
    bob = started("attach feed.sock --symbol ACME --symbol BOLT --symbol ACME")
    everything = started("attach feed.sock")
    publish(server, moves)
    late = started("attach feed.sock --symbol ACME")
    quiet = started("attach feed.sock --symbol ZED")
    publish(server, "end\n")

    for process in [server, ann, bob, late, quiet] { expect process.wait_for_exit(1m) == 0 }
    expect ann.stdout() == """
      snapshot 0 0
      ready 0
      add 1 1 ACME buy 10 100
      skip 3
      add 4 2 ACME sell 20 50
      remove 5 1
      skip 6
      change 7 2 ACME sell 21 50
      end

      """
    bobs = moves.replace("add 3 3 acme buy 9 10", "skip 3").replace("remove 8 3\n", "")
    expect bob.stdout() == "snapshot 0 0\nready 0\n{bobs}end\n"
    expect everything.stdout() == "snapshot 0 0\nready 0\n{moves}end\n"
    expect late.stdout() == "snapshot 8 1\norder 2 ACME sell 21 50\nready 8\nend\n"
    expect quiet.stdout() == "snapshot 8 0\nready 8\nend\n"
  })
}

test "a refresh, a gap and a cut reach a reader whose symbols they don't concern" {
  with_distributor(server => {
    reader = started("attach feed.sock --symbol ZED")
    refresh = "snapshot 0 1\norder 7 A buy 1 1\nready 0\n"
    publish(server, refresh)
    publish(server, "remove 1 7\nremove 3 7\n{refresh}")
    publish(server, refresh)  // This one only confirms the list.
    server.close_input()

    empty = "snapshot 0 0\nready 0\n"
    expect reader.wait_for_exit(1m) == 1 and reader.stdout() == "{empty}{empty}stale gap\n{empty}"
  })
}

test "attach and list refuse a bad symbol, or too many, before they connect" {
  command = each("attach", "list")
  many = List.filled_by(1000, number => "S{number}").join(" --symbol ")
  (symbols, exit_code) = each(
    ("ACME --symbol 'BRK B'", 2),
    ("'BRK B'", 2),
    ("''", 2),
    ("É", 2),
    ("{"A".repeat(65)}", 2),
    ("{"A".repeat(64)}", 1),
    ("{many} --symbol ACME", 2),
    ("{many} --symbol S1", 1),
  )
  scenarios.run(main, autostart: false, () => {
    reader = run_command("{command} feed.sock --symbol {symbols}")
    expect reader.exit_code == exit_code and reader.stdout == ""
    expect reader.stderr.contains("symbol") == (exit_code == 2)
  })
}

fn listed(arguments: Str = "feed.sock") -> Text {
  run = run_command("list {arguments}")
  expect run.exit_code == 0 and run.stderr == ""
  run.stdout
}

fn expect_no_list(reason: Str, arguments: Str = "feed.sock") {
  run = run_command("list {arguments}")
  expect run.exit_code == 1 and run.stdout == "" and run.stderr.contains(reason)
}

const morning = """
  add 1 10 ACME buy 10.50 100
  add 2 9 BOLT sell 20 50
  add 3 100 ACME sell 11 5
  add 4 007 ACME buy 10 1
  change 5 9 ACME sell 20 50
  remove 6 100
  add 7 8 BOLT buy 19 2

  """

test "list prints the orders in its symbols by id, while the source is silent" {
  with_distributor(server => {
    expect listed() == "snapshot 0 0\nready 0\n"
    publish(server, morning)
    expect listed() == """
      snapshot 7 4
      order 7 ACME buy 10 1
      order 8 BOLT buy 19 2
      order 9 ACME sell 20 50
      order 10 ACME buy 10.50 100
      ready 7

      """
    expect listed("feed.sock --symbol ACME") == """
      snapshot 7 3
      order 7 ACME buy 10 1
      order 9 ACME sell 20 50
      order 10 ACME buy 10.50 100
      ready 7

      """
    expect listed("feed.sock --symbol ZED") == "snapshot 7 0\nready 7\n"
    publish(server, "skip 12\n")
    expect listed("feed.sock --symbol ZED") == "snapshot 12 0\nready 12\n"
  })
}

test "a saved list can begin another distributor's input" {
  with_distributor(server => {
    publish(server, morning)
    publish(started("serve second.sock"), "{listed()}remove 8 9\n")
    expect listed("second.sock") == """
      snapshot 8 3
      order 7 ACME buy 10 1
      order 8 BOLT buy 19 2
      order 10 ACME buy 10.50 100
      ready 8

      """
  })
}

test "list gives the highest and lowest ids, and the longest line that a source can send" {
  with_distributor(server => {
    longest = "order {Int.max_value()} A buy 1 ".pad_end(4095, '9')
    publish(server, "snapshot 0 2\n{longest}\norder 0 A buy 1 1\nready 0\n")
    expect listed() == "snapshot 0 2\norder 0 A buy 1 1\n{longest}\nready 0\n"
  })
}

test "list fails if nobody is serving the socket" {
  arguments = each("feed.sock", "feed.sock --symbol ACME --symbol BRK.B")
  scenarios.run(main, autostart: false, () => expect_no_list("feed.sock", arguments))
}

test "list fails from a gap until the whole refresh has come" {
  arguments = each("feed.sock", "feed.sock --symbol A")
  with_distributor(server => {
    publish(server, "add 1 7 A buy 1 1\nremove 3 7\n")
    refresh = "snapshot 4 1\norder 8 A buy 1 1\nready 4\n"
    for line in refresh.lines() {
      expect_no_list("stale", arguments)
      publish(server, "{line}\n")
    }

    expect listed(arguments) == refresh
  })
}

test "list doesn't wait for the rest of a refresh that follows no gap" {
  with_distributor(server => {
    publish(server, "add 1 7 A buy 1 1\nsnapshot 1 2\norder 8 A buy 1 1\n")
    expect listed() == "snapshot 1 1\norder 7 A buy 1 1\nready 1\n"
  })
}

// The rest is a model of how a day can finish. Its venue adds and removes one order in turn.

type Step = update | outage | refresh | join
type Day = List<Step> where it.size <= 6
type Leftover = nothing | part_of_a_line | part_of_a_refresh

table Finish   | signal: SignalKind? | has_end: Bool {
  end_line     | none                | true
  closed_input | none                | false
  terminated   | :term               | true
  interrupted  | :int                | false
  hung_up      | :hup                | false
}

data Follower { process: HostProcess, expected: Text }
data Venue { sequence: Int = 0, warning: Text? = none, followers: List<Follower> = [] }

fn Venue.is_stale(self) -> Bool { @warning is not none }

fn Venue.snapshot(self) -> Text {
  count = @sequence % 2
  "snapshot {@sequence} {count}\n{"order 7 A buy 1 1\n".repeat(count)}ready {@sequence}\n"
}

fn Venue.tell_followers(edit self, lines: Str) {
  for edit follower in @followers { follower.expected.add(lines) }
}

fn Venue.go_stale(edit self, reason: Str) {
  if @is_stale() { return }
  warning = "stale {reason}\n"
  @tell_followers(warning)
  @warning = warning
}

fn Venue.take_step(edit self, server: HostProcess, step: Step) {
  match step {
    :update => {
      @sequence += 1
      line = if @sequence % 2 == 1 { "add {@sequence} 7 A buy 1 1" } else { "remove {@sequence} 7" }
      publish(server, "{line}\n")
      if not @is_stale() { @tell_followers("{line}\n") }
    }
    :outage => {
      publish(server, "stale gap\n")
      @go_stale("source")
    }
    :refresh => {
      publish(server, @snapshot())
      if @is_stale() { @tell_followers(@snapshot()) }
      @warning = none
    }
    :join => {
      expected = @warning else @snapshot()
      @followers.push(Follower { process: started("attach feed.sock"), expected })
    }
  }
}

// The latecomers attach while serve is too busy to hear them, and the feed finishes before it does.
fn check_finish(day: [Step], leftover: Leftover, latecomers: Few, finish: Finish) {
  with_distributor(server => {
    var venue = Venue {}
    venue.take_step(server, :join)
    for step in day { venue.take_step(server, step) }

    if leftover is :part_of_a_refresh { publish(server, "snapshot {venue.sequence} 1\n") }
    unfinished = if leftover is :part_of_a_line { "end" } else { "" }
    if latecomers > 0 { server.signal(:stop) }

    // By the time that the latecomers are heard, they're newcomers to a stale feed.
    if finish is :end_line and leftover is :part_of_a_refresh { venue.go_stale("malformed") }
    for _ in 0..latecomers { venue.take_step(server, :join) }
    publish(server, if finish is :end_line { "end\n{unfinished}" } else { unfinished })
    if finish.signal is some(signal) { server.signal(signal) } else { server.close_input() }
    if latecomers > 0 { server.signal(:cont) }

    is_cut_off = not finish.has_end
    if finish is :closed_input and leftover is :part_of_a_line { venue.go_stale("malformed") }
    if not is_cut_off { venue.tell_followers("end\n") }
    for follower in venue.followers {
      exit_code = follower.process.wait_for_exit(1m)
      expect follower.process.stdout() == follower.expected
      expect exit_code == if is_cut_off { 1 } else { 0 }
    }

    expect server.wait_for_exit(1m)
      == if finish.signal is some(signal) {
        128 + signal.number
      } else {
        Int(is_cut_off or venue.is_stale())
      }

    expect server.stderr().contains("cut off") == is_cut_off
    expect server.stderr().contains("the source stopped") == (finish is :closed_input)
  })
}

test "any day's readers get all of it, and an end only if it had one" (
  day: Day,
  leftover: Leftover,
  latecomers: Few,
  finish: Finish,
) {
  check_finish(day, leftover, latecomers, finish)
}

test "a day of one update can finish in every way" {
  check_finish([:update], each(Leftover.all), each(0, 2), each(Finish.all))
}
