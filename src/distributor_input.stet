// Reading the source, and applying its events to the feed.
part of distributor

const read_bytes = 64 << 10

spec fn was_taken_in(input: Stdin.read) -> Bool {
  any Distributor.take_input(_, taken) returned _ { identical(taken, input) }
}

fn read_source(phase: Phase) -> Stdin.read {
  claim if phase is :live { Stdin.read returned result } else { result is :canceled }
  claim Stdin.read.calls.size <= 1

  if phase is :live { return Stdin.read(read_bytes) }
  _ = tasks.sleep(forever)
  :canceled
}

// A source that's ahead keeps its pipe full. Linux leaves part of a page empty when the next write
// doesn't fit in it, so a full pipe may give little more than half of a whole read.
fn looks_like_a_full_pipe(input: Stdin.read) -> Bool {
  input is :ok(bytes) and bytes.size > read_bytes / 2
}

fn Distributor.inflow(self) -> Inflow {
  if @source.phase is not :live { return :over }
  if @is_source_ahead { :ahead } else { :steady }
}

fn Distributor.take_input(edit self, input: Stdin.read) {
  proved require @source.phase is :live or input is :canceled

  // Every event in the input reaches the feed.
  claim if input is :ok(bytes) {
    Source.receive(bytes: bytes) called and last Source.next returned none
  }

  claim Source.receive.calls.size <= 1
  claim after Source.next returned some(event) {
    any Feed.apply(_, applied) returned _ { identical(applied, event) }
  }

  // Nothing else does, so no outage is made up.
  claim before Feed.apply(_, event) {
    if input is :ok(_) {
      last Source.next returned some(heard) and identical(heard, event)
    } else {
      event is :outage(_) and input is :closed | :failed(_) | :malformed
    }
  }

  // Input that has stopped cuts the feed off, and no other does.
  claim (@source.phase is :cut_off)
    == (old @source.phase is :cut_off or input is :closed | :failed(_) | :malformed)

  match input {
    :ok(bytes) => {
      @source.receive(bytes)
      while @source.next() is some(event) { @publish(event) }
    }
    :closed => if @source.close() is some(event) { @publish(event) }
    :failed(_) | :malformed => {
      _ = @source.close()
      @publish(:outage(:unreadable))
    }
    :timed_out | :canceled => return
  }

  // This can't wait for the exit, which a stuck reader can put off for good.
  if @source.phase is :cut_off {
    Log.line("cut off after {@feed.state.sequence}: the source stopped without sending end")
  }
}

fn Distributor.publish(edit self, event: Event) {
  proved require all_follow(@clients, @feed, @excerpts, :live)
  claim all_follow(@clients, @feed, @excerpts, :live)

  // A reader that's keeping up gets every update up to a gap or a refresh. Even if the source has
  // just stopped, the feed isn't over for that reader until it has heard of this event.
  if @feed.may_drop_backlog(event) { @send_to_all(:live) }

  was_stale = @feed.is_stale()
  spec earlier = @feed
  @feed.apply(event)

  // An event only adds to the feed's history, so it can't make a reader's messages wrong.
  prove every reader: Reader {
    if reader.follows(earlier.journal) { reader.follows(@feed.journal) }
  }

  if @feed.is_stale() == was_stale { return }
  if @feed.stale_reason() is some(reason) {
    Log.line("stale after {@feed.state.sequence}: {reason.explanation}")
  } else {
    Log.line("refreshed at {@feed.state.sequence}")
  }
}
