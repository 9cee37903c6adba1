// Finishing the feed early, at a signal.
part of distributor

// This is four times the largest pipe that Linux allows by default. A source that has more to read
// than that is still writing.
const max_waiting_bytes = 4 << 20

// How long readers get to catch up when the distributor is told to stop.
const grace = 2s

// A signal cancels the task. This has a name of its own so that a claim can ask about it.
fn is_told_to_stop() -> Bool { tasks.is_canceled() }

// The source may be dead already, with the end of its input waiting behind the last of its lines.
fn Distributor.take_waiting_input(edit self, waiting_input: WaitingInput) {
  // It only leaves the source live if nothing more is waiting, or if it's still writing.
  claim @source.phase is not :live
    or last WaitingInput.read returned none
    or WaitingInput.read.calls.size == max_waiting_bytes / read_bytes

  claim after WaitingInput.read returned some(input) { was_taken_in(input) }

  for _ in 0..max_waiting_bytes / read_bytes {
    if @source.phase is not :live { return }
    input = waiting_input.read(read_bytes) else return
    @take_input(input)
    @send_to_all(@source.phase)
  }
}

fn Distributor.stop(edit self, signal: SignalKind) {
  claim @may_wait()

  was_live = @source.phase is :live
  @source.stop(signal)
  if was_live and @source.phase is :cut_off {
    Log.line("cut off after {@feed.state.sequence}: interrupted by SIG{signal.name.upper_ascii()}")
  }

  @send_to_all(@source.phase)
}
