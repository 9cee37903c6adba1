// Accepting connections, and hearing what they ask for.
part of distributor

// This is as many connections as Linux queues by default.
const max_waiting_callers = 4096

// A crowd that was let in one at a time would be spread over many groups at the turnstile.
const extra_callers_per_turn = 7

// While there are lists to free, this soon gives up, so that the loop goes on to the next slice.
fn next_caller(listener: net.Conn, lists_to_free: Size, most_clients: Size) -> Net.accept {
  if lists_to_free == 0 { return Net.accept(listener) }
  if lists_to_free <= most_clients {
    return tasks.cancel_when(
      () => Net.accept(listener),
      () => { _ = Timer.sleep(rest_between_slices) },
    )
  }

  // That's more than if all the readers had left at once. They're coming and going faster than
  // their lists are freed, and memory would grow without limit if newcomers didn't wait.
  _ = Timer.sleep(rest_between_slices)
  :timed_out
}

fn Distributor.hear_waiting_callers(edit self, listener: net.Conn) {
  claim @may_wait()

  @accept_waiting(listener, max_waiting_callers, patience: 1ms)
  for edit client in @clients { client.receive(@feed, edit @excerpts, edit @discards) }
  @answer_status_requests()
  @send_to_all(@source.phase)
}

fn Distributor.accept_waiting(
  edit self,
  listener: net.Conn,
  max_callers: Size,
  patience: Duration,
) {
  for _ in 0..max_callers {
    // A race starts from its last side. So unlike a deadline, this can't give up before it looks.
    (_, caller) = tasks.race(() => tasks.sleep(patience), () => Net.accept(listener))
    :ok(socket) = take caller else break
    @clients.push(Client.new(socket))
  }
}

fn Distributor.receive_from(edit self, indexes: [Int]) {
  for index in indexes {
    edit client = @clients[index]

    // Both joining and abandoning a snapshot take time.
    is_costly = client.role is :asking(_) or client.is_in_snapshot()
    if is_costly and @receiving.puts_off(index) { continue }
    client.receive(@feed, edit @excerpts, edit @discards)
  }

  @receiving.end_turn()
}

fn Distributor.answer_status_requests(edit self) {
  if not @clients.any(client => client.role is :awaiting_status) { return }
  for edit client in @clients { client.check_progress() }
  report = status.report(@feed, @excerpts, @source.phase, @clients)
  for edit client in @clients { client.answer_status(report) }
}
