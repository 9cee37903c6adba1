// What the distributor knows: the list, the updates that led to it, and whether it can be trusted.
// The feed knows nothing of its readers, so none of them can hold it up.
import ./book { Book }
import ./journal { Journal, Span, Version }
import ./message { Message, OrderId, Sequence, StaleReason, Update }
import ./shard { Tagged }

// The list at one sequence number.
pub data State { sequence: Sequence, book: Book }

pub type Event =
  | update(Update)
  | skip(Sequence)
  | refresh_start(Sequence)
  | refresh(State)
  | outage(StaleReason)

// An update, with the order's terms on either side of it.
pub data Edit { sequence: Sequence, id: OrderId, before: Tagged?, after: Tagged? }

// What led from one version to the next.
pub type Change = update(Edit) | refresh | outage(StaleReason)

pub spec fn Change.leads(self, before: Span, after: Span) -> Bool {
  match self {
    :update(done) => not before.is_stale
      and not after.is_stale
      and done.sequence == before.last + 1
      and after.first == done.sequence
      and done.before?.terms == before.orders.get(done.id)
      and every id: OrderId {
        after.orders.get(id)
          == if id == done.id { done.after?.terms } else { before.orders.get(id) }
      }
    :refresh => not after.is_stale
    :outage(_) => identical(after, Span { ..before, is_stale: true })
  }
}

pub type Feed {
  pub readonly state: State,
  pub readonly journal: Journal,
  // A reader is far behind when its backlog is larger than this.
  pub readonly far_bytes: Size,
  // The latest changes, which are kept until every reader has had a turn.
  pub readonly recent: List<Change> = [],
}
  claim @journal.latest().last == @state.sequence
  claim every id: OrderId { @journal.latest().orders.get(id) == @state.book.get(id) }
  claim @recent.size <= @journal.version
  claim every at in 0..@recent.size {
    version = @journal.version - @recent.size + at
    @recent[at].leads(@journal.history[version], @journal.history[version + 1])
  }

pub spec fn State.span(self) -> Span {
  Span { first: @sequence, last: @sequence, orders: @book.orders }
}

// What an update means.
pub spec fn leads_to(before: State, update: Update, after: State) -> Bool {
  update.sequence == before.sequence + 1
    and after.sequence == update.sequence
    and (update.action is :add(_)) == (before.book.get(update.id) is none)
    and every id: OrderId {
      after.book.get(id) == if id == update.id { update.terms() } else { before.book.get(id) }
    }
}

// The list starts empty, at sequence number 0.
pub fn Feed.new(far_bytes: Size) -> Feed {
  claim result.state.sequence == 0 and every id: OrderId { result.state.book.get(id) is none }
  claim not result.is_stale() and result.far_bytes == far_bytes

  state = State { sequence: 0, book: Book.new() }
  Feed { state, journal: Journal.new(proof_only(state.span())), far_bytes }
}

pub fn Feed.stale_reason(self) -> StaleReason? { @journal.stale_reason() }

pub fn Feed.is_stale(self) -> Bool { @journal.is_stale() }

pub fn State.snapshot_byte_size(self) -> Size {
  claim result
    == Message.snapshot(@sequence, @book.order_count).line().size
      + @book.listing().unlisted_bytes()
      + Message.ready(@sequence).line().size

  @book.byte_size + message.frame_byte_size(@sequence, @book.order_count)
}

// Returns why the update can't come next, or none if it can.
fn State.refusal(self, update: Update) -> StaleReason? {
  if update.sequence - 1 != @sequence { return :gap }
  if not @book.fits(update) { return :conflict }
  none
}

pub fn Feed.may_drop_backlog(self, event: Event) -> Bool {
  @journal.backlog.count() > 0 and match event {
    :update(update) => @state.refusal(update) is not none
    :skip(sequence) => sequence <= @state.sequence
    :refresh_start(_) | :refresh(_) | :outage(_) => true
  }
}

pub fn Feed.apply(edit self, event: Event) {
  claim @journal.continues(old @journal) and @far_bytes == old @far_bytes
  claim @recent.size - old @recent.size == @journal.version - old @journal.version

  // A gap makes the feed stale, and only a refresh ends that.
  claim if event is :update(update) {
    @is_stale()
      == ((old self).is_stale()
        or update.sequence != old @state.sequence + 1
        or (update.action is :add(_)) != ((old @state.book).get(update.id) is none))
  }

  claim if event is :skip(sequence) {
    @is_stale() == ((old self).is_stale() or sequence <= old @state.sequence)
  }

  claim if event is :refresh_start(sequence) {
    @is_stale() == ((old self).is_stale() or sequence != old @state.sequence)
  }

  claim if event is :outage(_) { @is_stale() }
  claim if @is_stale() or event is :refresh_start(_) { identical(@state, old @state) }

  claim if event is :update(update) and not @is_stale() { leads_to(old @state, update, @state) }
  claim if event is :refresh(fresh) {
    not @is_stale()
      and @state.sequence == fresh.sequence
      and every id: OrderId { @state.book.get(id) == fresh.book.get(id) }
  }

  // A skip only moves the sequence number, so it's no part of anyone's lag.
  claim if event is :skip(sequence) and not @is_stale() {
    identical(@state, State { ..old @state, sequence })
      and @journal.version == old @journal.version
      and identical(@journal.backlog, old @journal.backlog)
  }

  // An update only adds to the backlog.
  claim if event is :update(_) and not @is_stale() {
    @journal.backlog.count() == (old @journal.backlog).count() + 1
  }

  // A refresh that only confirms the list costs no reader its backlog, or a new snapshot.
  claim if event is :refresh_start(_) and not @is_stale() { identical(self, old self) }
  claim if event is :refresh(fresh)
      and not (old self).is_stale()
      and fresh.sequence == old @state.sequence
      and every id: OrderId { fresh.book.get(id) == (old @state.book).get(id) } {
    identical(self, old self)
  }

  // The distributor has warning of any other event that could take a backlog away.
  claim if (old @journal.backlog).count() > 0 and not (old self).may_drop_backlog(event) {
    event is :update(_) | :skip(_) and not @is_stale()
  }

  match event {
    :refresh(fresh) => @refresh(fresh)
    :update(_) | :skip(_) | :refresh_start(_) | :outage(_) if @is_stale() => {}
    // A refresh from another point shows that there was a gap, well before it can mend that.
    :refresh_start(sequence) => if sequence != @state.sequence { @begin_outage(:gap) }
    :outage(reason) => @begin_outage(reason)
    :skip(sequence) if sequence <= @state.sequence => @begin_outage(:gap)
    :skip(sequence) => {
      @state.sequence = sequence
      @journal.skip_to(proof_only(sequence))
    }
    :update(update) => if @state.refusal(update) is some(reason) {
      @begin_outage(reason)
    } else {
      @advance(update)
    }
  }
}

fn Feed.advance(edit self, update: Update) {
  proved require not @is_stale() and @state.refusal(update) is none

  @state.sequence = update.sequence
  after = update.terms().map(terms => Tagged.of(terms))
  before = @state.book.set_order(update.id, after)
  @journal.add_update(update)
  @recent.push(:update(Edit { sequence: update.sequence, id: update.id, before, after }))
}

fn Feed.begin_outage(edit self, reason: StaleReason) {
  @journal.add_outage(reason)
  @recent.push(:outage(reason))
}

fn Feed.refresh(edit self, fresh: State) {
  // Many sources send a refresh at intervals. One that only confirms the list needn't cost every
  // reader a snapshot.
  if not @is_stale()
      and fresh.sequence == @state.sequence
      and fresh.book.has_same_orders(@state.book) {
    return
  }

  @state = fresh
  @journal.add_refresh(proof_only(fresh.span()))
  @recent.push(:refresh)
}

pub fn Feed.change_after(self, version: Version) -> read Change {
  proved require 0 < @journal.version - version <= @recent.size
  claim result.leads(@journal.history[version], @journal.history[version + 1])

  @recent[@recent.size - (@journal.version - version)]
}

pub fn Feed.forget_changes(edit self) { @recent.clear() }

// This is the choice between a backlog and a new snapshot. An update is dropped when whoever needs
// it is far behind and a snapshot would be smaller, and a reader that finds it gone gets one.
pub fn Feed.drop_far_backlog(edit self) {
  claim identical(self, Feed { ..old self, journal: @journal })
  claim @journal.has_same_past(old @journal)

  // A backlog is kept exactly if it isn't far or a snapshot would be no smaller.
  claim @journal.backlog.is_trimmed(
    old @journal.backlog,
    max(@far_bytes, @state.snapshot_byte_size()),
  )

  @journal.trim(max(@far_bytes, @state.snapshot_byte_size()))
}
