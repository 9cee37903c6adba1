// The event loop. It owns the feed, and waits for the source, the readers and newcomers together.
// `take_turns` gives the order of the work in a turn, and budget.stet how long each kind may take.
part distributor_callers, distributor_input, distributor_sending, distributor_stopping

import net
import sockets { SignalQueue }
import tasks
import unix { SignalKind }
import ./book { Book }
import ./budget
import ./client { Client, keeps_following }
import ./discards { Discards }
import ./excerpts { Excerpts, Slot }
import ./feed { Event, Feed }
import ./gauge { Gauge }
import ./offers { Offers, SnapshotMaker, are_from_their_journals }
import ./reader { Reader }
import ./rota { Rota }
import ./source { Phase, Source }
import ./status
import ./turnstile { Inflow }
import ./waiting { WaitingInput }

// How long the loop waits for something to happen while it has lists to free or to sift.
const rest_between_slices = 50us

// How long it waits while a reader is at the turnstile.
const rest_at_turnstile = 1ms

// How the feed finished.
pub type Outcome = fresh | stale | cut_off

type Distributor {
  source: Source,
  // This goes by the read in the latest turn.
  is_source_ahead: Bool = false,
  feed: Feed,
  excerpts: Excerpts = Excerpts.new(),
  snapshots: SnapshotMaker = SnapshotMaker.new(),
  gauge: Gauge,
  discards: Discards = Discards.new(),
  receiving: Rota = Rota.new(budget.receiving),
  in_burst: Rota = Rota.new(budget.in_burst),
  catching_up: Rota = Rota.new(budget.catching_up),
  clients: List<Client> = [],
  // The most that it has had at one time.
  most_clients: Size = 0,
}
  claim all_follow(@clients, @feed, @excerpts, @source.phase)

spec fn all_follow(clients: [Client], feed: Feed, excerpts: Excerpts, phase: Phase) -> Bool {
  excerpts.are_following(feed)
    and every client in clients { client.follows_feed(feed, excerpts, phase) }
}

spec fn all_are_served(clients: [Client], feed: Feed, excerpts: Excerpts, phase: Phase) -> Bool {
  excerpts.have_kept_up(feed) and every client in clients {
    client.is_served(excerpts.journal(client.slot(), feed), phase)
  }
}

spec fn all_have_readers(excerpts: Excerpts, clients: [Client]) -> Bool {
  every slot: Slot {
    excerpts.get(slot) is none or any client in clients { client.slot() == slot }
  }
}

// No reader is owed something that isn't ready to go, and no excerpt is kept for one that has gone.
spec fn Distributor.may_wait(self) -> Bool {
  all_are_served(@clients, @feed, @excerpts, @source.phase)
    and all_have_readers(@excerpts, @clients)
}

// Serves the feed on standard input until it's over and every reader has been sent all of it.
// The first signal finishes the feed early, and the program will then end by that signal.
pub fn run(listener: net.Conn, far_bytes: Size, signals: SignalQueue) -> Outcome {
  // A write that waited for one reader would hold up all the others.
  claim Net.write never called

  // Nothing reaches a client but what its claims account for.
  claim never uses Net.write except [Client.write_unsent, Gauge.charge_for]

  // The feed only changes where those functions' claims say how.
  claim never uses Feed.apply except [Distributor.take_input]
  claim never uses Feed.drop_far_backlog except [Distributor.send_to_all]

  // No snapshot gets around the turnstile.
  claim never uses Book.listing except [SnapshotMaker.make_offers]
  claim never uses Book.sieve except [SnapshotMaker.make_offers]

  // Only the first signal stops the source, and only after the waiting input.
  claim before Source.stop(_, signal) {
    SignalQueue.next.calls.size == 1
      and SignalQueue.next returned some(signal)
      and Distributor.take_waiting_input returned _
  }

  // This is opened now, since by the time of a stop the readers may have taken every descriptor.
  waiting_input = WaitingInput.open()

  var distributor = Distributor {
    source: Source.new(),
    feed: Feed.new(far_bytes),
    gauge: Gauge.open(),
  }

  (_, received) = tasks.race(() => distributor.serve(listener), () => signals.next())
  if received is some(signal) {
    Signals.exit_with_signal(signal)  // This also kills the program if it takes five more seconds.
    distributor.take_waiting_input(waiting_input)
    distributor.stop(signal)
    tasks.limit_waits(grace, () => distributor.serve(listener))
  } else if signals.next(wait: 0s) is some(late) {
    Signals.exit_with_signal(late)
  }

  if distributor.source.phase is :cut_off { return :cut_off }
  if distributor.feed.is_stale() { :stale } else { :fresh }
}

fn Distributor.serve(edit self, listener: net.Conn) {
  proved require @may_wait()
  claim @may_wait()

  @take_turns(listener)

  // Someone may have attached before the feed finished, and not have been heard yet. This is only
  // done once, so that a stream of callers can't put off the exit.
  @hear_waiting_callers(listener)
  @take_turns(listener)
}

fn Distributor.take_turns(edit self, listener: net.Conn) {
  proved require @may_wait()
  claim @may_wait()

  // It takes in all that it reads, and goes on until it's stopped or every reader has finished.
  claim after read_source returned input { was_taken_in(input) }
  claim last is_told_to_stop returned true or last Distributor.is_finished returned true

  while not is_told_to_stop() and not @is_finished() {
    invariant @may_wait()

    sockets = @clients.map(client => client.socket.id())
    backed_up =
      @clients.filter_map(client => if client.has_unsent() { client.socket.id() } else { none })
    (phase, rest) = (@source.phase, @longest_rest())
    @most_clients = max(@most_clients, @clients.size)
    (lists_to_free, most_clients) = (@discards.count(), @most_clients)
    (input, readiness, caller) = tasks.race(
      () => read_source(phase),
      () => wait_for_clients(sockets, backed_up, rest),
      () => next_caller(listener, lists_to_free, most_clients),
    )

    if take caller is :ok(socket) {
      @clients.push(Client.new(socket))
      @accept_waiting(listener, extra_callers_per_turn, patience: 0s)
    }

    if readiness is :ready(indexes) { @receive_from(indexes.filter(index => index < sockets.size)) }

    // This comes first, so that no reader is blamed for updates that it hasn't been offered yet.
    @answer_status_requests()
    @take_input(input)
    @is_source_ahead = looks_like_a_full_pipe(input)
    @send_to_all(@source.phase)
    @discards.free_slice()
  }
}

// A snapshot has to be made even if nothing else happens.
fn Distributor.longest_rest(self) -> Duration? {
  if @excerpts.is_any_snapshot_pending() { return rest_between_slices }
  if @clients.any(client => @awaits_snapshot(client)) { rest_at_turnstile } else { none }
}

fn wait_for_clients(
  sockets: [net.ConnId],
  backed_up: [net.ConnId],
  rest: Duration?,
) -> Net.wait_for_any {
  limit = rest else return Net.wait_for_any(sockets, backed_up)
  tasks.cancel_when(() => Net.wait_for_any(sockets, backed_up), () => { _ = Timer.sleep(limit) })
}

// A client that hasn't asked for anything isn't owed anything.
fn Distributor.is_finished(self) -> Bool {
  claim if result {
    every client in @clients { not (client.role is :reading(_, _)) or client.is_finished() }
  }

  @source.phase is not :live
    and @clients.all(client => client.is_finished() or client.role is :asking(_))
}
