// The event loop. It owns the feed, and waits for the source, the readers and newcomers together.
import net
import sockets { SignalQueue }
import tasks
import unix { SignalKind }
import ./book { Book }
import ./budget
import ./client { Client, keeps_following }
import ./discards { Discards }
import ./excerpts { Excerpts, Slot }
import ./feed { Event, Feed }
import ./gauge { Gauge }
import ./offers { Offers, SnapshotMaker, are_from_their_journals }
import ./reader { Reader }
import ./rota { Rota }
import ./source { Phase, Source }
import ./status
import ./turnstile { Inflow }
import ./waiting { WaitingInput }

const read_bytes = 64 << 10

// This is four times the largest pipe that Linux allows by default. A source that has more to read
// than that is still writing.
const max_waiting_bytes = 4 << 20

// This is as many connections as Linux queues by default.
const max_waiting_callers = 4096

// A crowd that was let in one at a time would be spread over many groups at the turnstile.
const extra_callers_per_turn = 7

// How long the loop waits for something to happen while it has lists to free or to sift.
const rest_between_slices = 50us

// How long it waits while a reader is at the turnstile.
const rest_at_turnstile = 1ms

// How long readers get to catch up when the distributor is told to stop.
const grace = 2s

// How the feed finished.
pub type Outcome = fresh | stale | cut_off

type Distributor {
  source: Source,
  // This goes by the read in the latest turn.
  is_source_ahead: Bool = false,
  feed: Feed,
  excerpts: Excerpts = Excerpts.new(),
  snapshots: SnapshotMaker = SnapshotMaker.new(),
  gauge: Gauge,
  discards: Discards = Discards.new(),
  receiving: Rota = Rota.new(budget.receiving),
  in_burst: Rota = Rota.new(budget.in_burst),
  catching_up: Rota = Rota.new(budget.catching_up),
  clients: List<Client> = [],
  // The most that it has had at one time.
  most_clients: Size = 0,
}
  claim all_follow(@clients, @feed, @excerpts, @source.phase)

spec fn all_follow(clients: [Client], feed: Feed, excerpts: Excerpts, phase: Phase) -> Bool {
  excerpts.are_following(feed)
    and every client in clients { client.follows_feed(feed, excerpts, phase) }
}

spec fn all_are_served(clients: [Client], feed: Feed, excerpts: Excerpts, phase: Phase) -> Bool {
  excerpts.have_kept_up(feed) and every client in clients {
    client.is_served(excerpts.journal(client.slot(), feed), phase)
  }
}

spec fn was_taken_in(input: Stdin.read) -> Bool {
  any Distributor.take_input(_, taken) returned _ { identical(taken, input) }
}

// Serves the feed on standard input until it's over and every reader has been sent all of it.
// The first signal finishes the feed early, and the program will then end by that signal.
pub fn run(listener: net.Conn, far_bytes: Size, signals: SignalQueue) -> Outcome {
  // A write that waited for one reader would hold up all the others.
  claim Net.write never called

  // Nothing reaches a client but what its claims account for.
  claim never uses Net.write except [Client.write_unsent, Gauge.charge_for]

  // The feed only changes where those functions' claims say how.
  claim never uses Feed.apply except [Distributor.take_input]
  claim never uses Feed.drop_far_backlog except [Distributor.send_to_all]

  // No snapshot gets around the turnstile.
  claim never uses Book.listing except [SnapshotMaker.make_offers]
  claim never uses Book.sieve except [SnapshotMaker.make_offers]

  // Only the first signal stops the source, and only after the waiting input.
  claim before Source.stop(_, signal) {
    SignalQueue.next.calls.size == 1
      and SignalQueue.next returned some(signal)
      and Distributor.take_waiting_input returned _
  }

  // This is opened now, since by the time of a stop the readers may have taken every descriptor.
  waiting_input = WaitingInput.open()

  var distributor = Distributor {
    source: Source.new(),
    feed: Feed.new(far_bytes),
    gauge: Gauge.open(),
  }

  (_, received) = tasks.race(() => distributor.serve(listener), () => signals.next())
  if received is some(signal) {
    Signals.exit_with_signal(signal)  // This also kills the program if it takes five more seconds.
    distributor.take_waiting_input(waiting_input)
    distributor.stop(signal)
    tasks.limit_waits(grace, () => distributor.serve(listener))
  } else if signals.next(wait: 0s) is some(late) {
    Signals.exit_with_signal(late)
  }

  if distributor.source.phase is :cut_off { return :cut_off }
  if distributor.feed.is_stale() { :stale } else { :fresh }
}

fn Distributor.stop(edit self, signal: SignalKind) {
  claim all_are_served(@clients, @feed, @excerpts, @source.phase)

  was_live = @source.phase is :live
  @source.stop(signal)
  if was_live and @source.phase is :cut_off {
    Log.line("cut off after {@feed.state.sequence}: interrupted by SIG{signal.name.upper_ascii()}")
  }

  @send_to_all(@source.phase)
}

// A signal cancels the task. This has a name of its own so that a claim can ask about it.
fn is_told_to_stop() -> Bool { tasks.is_canceled() }

fn Distributor.serve(edit self, listener: net.Conn) {
  proved require all_are_served(@clients, @feed, @excerpts, @source.phase)
  claim all_are_served(@clients, @feed, @excerpts, @source.phase)

  @take_turns(listener)

  // Someone may have attached before the feed finished, and not have been heard yet. This is only
  // done once, so that a stream of callers can't put off the exit.
  @hear_waiting_callers(listener)
  @take_turns(listener)
}

fn Distributor.hear_waiting_callers(edit self, listener: net.Conn) {
  claim all_are_served(@clients, @feed, @excerpts, @source.phase)

  @accept_waiting(listener, max_waiting_callers, patience: 1ms)
  for edit client in @clients { client.receive(@feed, edit @excerpts, edit @discards) }
  @answer_status_requests()
  @send_to_all(@source.phase)
}

fn Distributor.accept_waiting(
  edit self,
  listener: net.Conn,
  max_callers: Size,
  patience: Duration,
) {
  for _ in 0..max_callers {
    // A race starts from its last side. So unlike a deadline, this can't give up before it looks.
    (_, caller) = tasks.race(() => tasks.sleep(patience), () => Net.accept(listener))
    :ok(socket) = take caller else break
    @clients.push(Client.new(socket))
  }
}

fn Distributor.take_turns(edit self, listener: net.Conn) {
  // It never waits while a reader is owed something that isn't ready to go.
  proved require all_are_served(@clients, @feed, @excerpts, @source.phase)
  claim all_are_served(@clients, @feed, @excerpts, @source.phase)

  // It takes in all that it reads, and goes on until it's stopped or every reader has finished.
  claim after read_source returned input { was_taken_in(input) }
  claim last is_told_to_stop returned true or last Distributor.is_finished returned true

  while not is_told_to_stop() and not @is_finished() {
    invariant all_are_served(@clients, @feed, @excerpts, @source.phase)

    sockets = @clients.map(client => client.socket.id())
    backed_up =
      @clients.filter_map(client => if client.has_unsent() { client.socket.id() } else { none })
    (phase, rest) = (@source.phase, @longest_rest())
    @most_clients = max(@most_clients, @clients.size)
    (lists_to_free, most_clients) = (@discards.count(), @most_clients)
    (input, readiness, caller) = tasks.race(
      () => read_source(phase),
      () => wait_for_clients(sockets, backed_up, rest),
      () => next_caller(listener, lists_to_free, most_clients),
    )

    if take caller is :ok(socket) {
      @clients.push(Client.new(socket))
      @accept_waiting(listener, extra_callers_per_turn, patience: 0s)
    }

    if readiness is :ready(indexes) { @receive_from(indexes.filter(index => index < sockets.size)) }

    // This comes first, so that no reader is blamed for updates that it hasn't been offered yet.
    @answer_status_requests()
    @take_input(input)
    @is_source_ahead = looks_like_a_full_pipe(input)
    @send_to_all(@source.phase)
    @discards.free_slice()
  }
}

// A snapshot has to be made even if nothing else happens.
fn Distributor.longest_rest(self) -> Duration? {
  if @excerpts.is_any_snapshot_pending() { return rest_between_slices }
  if @clients.any(client => @awaits_snapshot(client)) { rest_at_turnstile } else { none }
}

fn Distributor.awaits_snapshot(self, client: Client) -> Bool {
  client.awaits_snapshot(@excerpts.journal(client.slot(), @feed))
}

fn wait_for_clients(
  sockets: [net.ConnId],
  backed_up: [net.ConnId],
  rest: Duration?,
) -> Net.wait_for_any {
  limit = rest else return Net.wait_for_any(sockets, backed_up)
  tasks.cancel_when(() => Net.wait_for_any(sockets, backed_up), () => { _ = Timer.sleep(limit) })
}

fn Distributor.receive_from(edit self, indexes: [Int]) {
  for index in indexes {
    edit client = @clients[index]

    // Both joining and abandoning a snapshot take time.
    is_costly = client.role is :asking(_) or client.is_in_snapshot()
    if is_costly and @receiving.puts_off(index) { continue }
    client.receive(@feed, edit @excerpts, edit @discards)
  }

  @receiving.end_turn()
}

// While there are lists to free, this soon gives up, so that the loop goes on to the next slice.
fn next_caller(listener: net.Conn, lists_to_free: Size, most_clients: Size) -> Net.accept {
  if lists_to_free == 0 { return Net.accept(listener) }
  if lists_to_free <= most_clients {
    return tasks.cancel_when(
      () => Net.accept(listener),
      () => { _ = Timer.sleep(rest_between_slices) },
    )
  }

  // That's more than if all the readers had left at once. They're coming and going faster than
  // their lists are freed, and memory would grow without limit if newcomers didn't wait.
  _ = Timer.sleep(rest_between_slices)
  :timed_out
}

// A client that hasn't asked for anything isn't owed anything.
fn Distributor.is_finished(self) -> Bool {
  claim if result {
    every client in @clients { not (client.role is :reading(_, _)) or client.is_finished() }
  }

  @source.phase is not :live
    and @clients.all(client => client.is_finished() or client.role is :asking(_))
}

fn read_source(phase: Phase) -> Stdin.read {
  claim if phase is :live { Stdin.read returned result } else { result is :canceled }
  claim Stdin.read.calls.size <= 1

  if phase is :live { return Stdin.read(read_bytes) }
  _ = tasks.sleep(forever)
  :canceled
}

// A source that's ahead keeps its pipe full. Linux leaves part of a page empty when the next write
// doesn't fit in it, so a full pipe may give little more than half of a whole read.
fn looks_like_a_full_pipe(input: Stdin.read) -> Bool {
  input is :ok(bytes) and bytes.size > read_bytes / 2
}

fn Distributor.inflow(self) -> Inflow {
  if @source.phase is not :live { return :over }
  if @is_source_ahead { :ahead } else { :steady }
}

// The source may be dead already, with the end of its input waiting behind the last of its lines.
fn Distributor.take_waiting_input(edit self, waiting_input: WaitingInput) {
  // It only leaves the source live if nothing more is waiting, or if it's still writing.
  claim @source.phase is not :live
    or last WaitingInput.read returned none
    or WaitingInput.read.calls.size == max_waiting_bytes / read_bytes

  claim after WaitingInput.read returned some(input) { was_taken_in(input) }

  for _ in 0..max_waiting_bytes / read_bytes {
    if @source.phase is not :live { return }
    input = waiting_input.read(read_bytes) else return
    @take_input(input)
    @send_to_all(@source.phase)
  }
}

fn Distributor.take_input(edit self, input: Stdin.read) {
  proved require @source.phase is :live or input is :canceled

  // Every event in the input reaches the feed.
  claim if input is :ok(bytes) {
    Source.receive(bytes: bytes) called and last Source.next returned none
  }

  claim Source.receive.calls.size <= 1
  claim after Source.next returned some(event) {
    any Feed.apply(_, applied) returned _ { identical(applied, event) }
  }

  // Nothing else does, so no outage is made up.
  claim before Feed.apply(_, event) {
    if input is :ok(_) {
      last Source.next returned some(heard) and identical(heard, event)
    } else {
      event is :outage(_) and input is :closed | :failed(_) | :malformed
    }
  }

  // Input that has stopped cuts the feed off, and no other does.
  claim (@source.phase is :cut_off)
    == (old @source.phase is :cut_off or input is :closed | :failed(_) | :malformed)

  match input {
    :ok(bytes) => {
      @source.receive(bytes)
      while @source.next() is some(event) { @publish(event) }
    }
    :closed => if @source.close() is some(event) { @publish(event) }
    :failed(_) | :malformed => {
      _ = @source.close()
      @publish(:outage(:unreadable))
    }
    :timed_out | :canceled => return
  }

  // This can't wait for the exit, which a stuck reader can put off for good.
  if @source.phase is :cut_off {
    Log.line("cut off after {@feed.state.sequence}: the source stopped without sending end")
  }
}

fn Distributor.publish(edit self, event: Event) {
  proved require all_follow(@clients, @feed, @excerpts, :live)
  claim all_follow(@clients, @feed, @excerpts, :live)

  // A reader that's keeping up gets every update up to a gap or a refresh. Even if the source has
  // just stopped, the feed isn't over for that reader until it has heard of this event.
  if @feed.may_drop_backlog(event) { @send_to_all(:live) }

  was_stale = @feed.is_stale()
  spec earlier = @feed
  @feed.apply(event)

  // An event only adds to the feed's history, so it can't make a reader's messages wrong.
  prove every reader: Reader {
    if reader.follows(earlier.journal) { reader.follows(@feed.journal) }
  }

  if @feed.is_stale() == was_stale { return }
  if @feed.stale_reason() is some(reason) {
    Log.line("stale after {@feed.state.sequence}: {reason.explanation}")
  } else {
    Log.line("refreshed at {@feed.state.sequence}")
  }
}

fn Distributor.answer_status_requests(edit self) {
  if not @clients.any(client => client.role is :awaiting_status) { return }
  for edit client in @clients { client.check_progress() }
  report = status.report(@feed, @excerpts, @source.phase, @clients)
  for edit client in @clients { client.answer_status(report) }
}

fn Distributor.send_to_all(edit self, phase: Phase) uses Net, Clock {
  proved require phase is :live or phase == @source.phase
  proved require all_follow(@clients, @feed, @excerpts, phase)
  claim all_follow(@clients, @feed, @excerpts, phase)
    and all_are_served(@clients, @feed, @excerpts, phase)

  // These are all that it can call, and none of them waits.
  claim never uses Net except [Net.write_some, Net.read_some, Net.unacked_bytes]

  // Every client has a turn, and only one that's finished is closed.
  claim Client.send.calls.size == old @clients.size
  claim every Client.send(client) returned _ {
    client.is_finished() or any kept in @clients { identical(kept, client) }
  }

  // A reader that has kept up isn't far behind on updates that it hasn't been offered.
  claim before Feed.drop_far_backlog(_) { Client.send.calls.size == old @clients.size }
  claim before Excerpts.drop_far_backlogs(_, _) { Client.send.calls.size == old @clients.size }
  claim Feed.drop_far_backlog called and Excerpts.drop_far_backlogs called

  @keep_up(phase)
  offers = @snapshots.make_offers(@awaited_slots(), @feed, @inflow(), edit @excerpts)
  @give_turns(offers, phase)
  for _, offer in take offers { @discards.add_listing(take offer.listing) }
  @clients.retain(client => not client.is_finished())
  @drop_far_backlogs(phase)
  @drop_unneeded(phase)
  @sift(phase)
}

// The steps of `send_to_all` keep the first of these before the readers' turns, and the second
// after.

spec fn Distributor.has_kept_up(self, phase: Phase) -> Bool {
  (phase is :live or phase == @source.phase)
    and all_follow(@clients, @feed, @excerpts, phase)
    and @excerpts.have_kept_up(@feed)
}

spec fn Distributor.has_served(self, phase: Phase) -> Bool {
  @has_kept_up(phase) and all_are_served(@clients, @feed, @excerpts, phase)
}

fn Distributor.keep_up(edit self, phase: Phase) {
  proved require phase is :live or phase == @source.phase
  proved require all_follow(@clients, @feed, @excerpts, phase)
  claim @has_kept_up(phase)

  @excerpts.keep_up(@feed, edit @discards)
  prove every client in @clients { client.follows_feed(@feed, @excerpts, phase) } by {
    keeps_following(
      client,
      (old @excerpts).journal(client.slot(), @feed),
      @excerpts.journal(client.slot(), @feed),
      phase,
    )
  }
}

fn Distributor.drop_far_backlogs(edit self, phase: Phase) {
  proved require @has_served(phase)
  claim @has_served(phase)

  @feed.drop_far_backlog()
  @feed.forget_changes()
  @excerpts.drop_far_backlogs(@feed)
}

fn Distributor.drop_unneeded(edit self, phase: Phase) {
  proved require @has_served(phase)
  claim @has_served(phase)

  needs = @clients.filter_map(client => client.need(@excerpts.journal(client.slot(), @feed)))
  @excerpts.drop_unneeded(needs, edit @discards)
}

fn Distributor.sift(edit self, phase: Phase) {
  proved require @has_served(phase)
  claim @has_served(phase)

  @snapshots.sift(edit @excerpts)
}

fn Distributor.awaited_slots(self) -> List<Slot?> {
  var slots = List<Slot?>()
  for client in @clients {
    if @awaits_snapshot(client) { slots.push(client.slot()) }
  }

  slots
}

fn Distributor.give_turns(edit self, offers: Offers, phase: Phase) {
  proved require @has_kept_up(phase)
  proved require are_from_their_journals(offers, @feed, @excerpts)
  claim @has_served(phase)
  claim Client.send.calls.size == old @clients.size
  claim every Client.send(client) returned _ {
    any kept in @clients { identical(kept, client) }
  }

  now = Clock.monotonic()
  for index, edit client in @clients {
    journal = @excerpts.journal(client.slot(), @feed)
    is_put_off = match client.begin_turn(journal, now) {
      :current => false
      :in_burst => @in_burst.puts_off(index)
      :catching_up => @catching_up.puts_off(index)
    }

    offer = offers.get(client.slot())
    client.send(journal, offer, phase, is_put_off, edit @gauge, edit @discards)
  }

  @in_burst.end_turn()
  @catching_up.end_turn()
}
