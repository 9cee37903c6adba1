// The part of the feed that's in some chosen symbols. It has a journal of its own, so updates to
// other symbols take no room in its readers' backlog, and are no part of their lag.
part excerpt_lemmas

import ./book { Sieve, bytes_of }
import ./budget
import ./choice { Choice, chosen }
import ./discards { Discards }
import ./feed { Change, Edit, Feed }
import ./journal { Journal, Point, Span, Version, continues }
import ./message { Action, OrderId, Terms, Update }
import ./snapshot { Snapshot }

// While this many backlogs wait to be freed, an excerpt that's still in use doesn't add its own.
const max_waiting_backlogs = 16

// A snapshot that has begun and hasn't been taken. It can't be until all of it has been sifted,
// since its first line has the COUNT.
data PendingSnapshot { point: Point, sieve: Sieve }

data Tally { order_count: Int = 0, byte_size: Int = 0 }

// An excerpt holds no orders, so it has to learn the size of its list from a snapshot. Its stage
// says how far that has got, and so what it does with its backlog.
type Stage =
  // All its readers need a snapshot that hasn't begun, so it keeps no backlog. It comes back to
  // this at a gap or a new list, or once no reader has a use for the backlog.
  | idle
  // The pending snapshot will give the size, apart from this growth since it began. Until then the
  // whole backlog is kept, as there's nothing to weigh it against.
  | measuring(growth: Tally)
  // The backlog is weighed against this size, which later snapshots leave alone.
  | measured(size: Tally)

pub type Excerpt {
  pub readonly choice: Choice,
  pub readonly journal: Journal,
  // It has taken in the feed's changes up to here.
  feed_version: Version,
  stage: Stage = :idle,
  pending: PendingSnapshot? = none,
  // The feed's history, when it last kept up.
  pub readonly whole: ProofOnly<List<Span>>,
}
  claim @feed_version < @whole.size and is_level(@journal.latest(), @whole[@feed_version], @choice)
  claim every span in @whole { span.first <= span.last }
  claim is_true_to(@journal.history, @whole, @choice)
  claim if @pending is some(pending) {
    @journal.has_fresh(pending.point) and every id: OrderId {
      pending.sieve.keeps(@choice, id) == @journal.history[pending.point.version].orders.get(id)
    }
  }
  claim match @stage {
    :idle => @journal.backlog.count() == 0
    :measuring(growth) => @pending is some(pending)
      and growth.is_growth(@journal.history[pending.point.version], @journal.latest())
    :measured(size) => size.is_size_of(@journal.latest())
  }

spec fn Tally.is_size_of(self, list: Span) -> Bool {
  @order_count == list.orders.size() and @byte_size == bytes_of(list.orders)
}

spec fn Tally.is_growth(self, earlier: Span, later: Span) -> Bool {
  @order_count == later.orders.size() - earlier.orders.size()
    and @byte_size == bytes_of(later.orders) - bytes_of(earlier.orders)
}

pub spec fn is_chosen_from(part: Span, all: Span, choice: Choice) -> Bool {
  every id: OrderId { part.orders.get(id) == chosen(choice, all.orders.get(id)) }
}

spec fn is_level(part: Span, all: Span, choice: Choice) -> Bool {
  part.is_stale == all.is_stale
    and all.first <= part.last <= all.last
    and is_chosen_from(part, all, choice)
}

// Its orders are the chosen ones from a list that the feed had at this sequence number.
pub spec fn was_chosen_at(part: Span, sequence: Int, whole: [Span], choice: Choice) -> Bool {
  any version in 0..whole.size {
    whole[version].first <= sequence <= whole[version].last
      and is_chosen_from(part, whole[version], choice)
  }
}

spec fn is_true_to(parts: [Span], whole: [Span], choice: Choice) -> Bool {
  opaque

  every version in 0..parts.size {
    every sequence in parts[version].first..=parts[version].last {
      was_chosen_at(parts[version], sequence, whole, choice)
    }
  }
}

// The feed still has all the changes that it has yet to take in.
pub spec fn Excerpt.follows(self, feed: Feed) -> Bool {
  continues(feed.journal.history, @whole)
    and feed.journal.version - @feed_version <= feed.recent.size
}

pub spec fn Excerpt.has_kept_up(self, feed: Feed) -> Bool {
  identical(@whole, feed.journal.history)
    and @feed_version == feed.journal.version
    and @journal.latest().last == feed.state.sequence
}

// Whether they differ only in their sifting, and in that this one may keep less backlog.
pub spec fn Excerpt.has_same_past(self, other: Excerpt) -> Bool {
  identical(@choice, other.choice)
    and @journal.has_same_past(other.journal)
    and @feed_version == other.feed_version
    and identical(@whole, other.whole)
}

spec fn part_of(span: Span, choice: Choice) -> Span {
  claim is_chosen_from(result, span, choice)

  orders = span.orders.filter((_, terms) => chosen(choice, terms) is not none)
  Span { first: span.first, last: span.last, orders }
}

pub fn Excerpt.new(feed: Feed, take choice: Choice) -> Excerpt {
  claim result.has_kept_up(feed) and identical(result.choice, old choice)

  var journal = Journal.new(proof_only(part_of(feed.journal.latest(), choice)))
  if feed.stale_reason() is some(reason) { journal.add_outage(reason) }
  Excerpt { choice, journal, feed_version: feed.journal.version, whole: feed.journal.history }
}

// Takes in the changes to the feed since the last call.
pub fn Excerpt.keep_up(edit self, feed: Feed, edit discards: Discards) {
  proved require @follows(feed)
  claim @has_kept_up(feed) and @journal.continues(old @journal)
  claim if (old self).has_kept_up(feed) { identical(self, old self) }

  // It misses no outage, even one that's over by now.
  claim if feed.journal.last_outage is some(outage) and outage.version > old @feed_version {
    @journal.last_outage is some(own) and own.version > old @journal.version
  }

  @whole = feed.journal.history
  while @feed_version < feed.journal.version {
    // Its journal only grows, and the feed still has the changes that are left.
    invariant @follows(feed)
      and identical(@whole, feed.journal.history)
      and @journal.continues(old @journal)
    invariant if feed.journal.last_outage is some(outage)
        and old @feed_version < outage.version <= @feed_version {
      @journal.last_outage is some(own) and own.version > old @journal.version
    }

    @take_change(feed.change_after(@feed_version), edit discards)
  }

  @take_skips()
}

fn Excerpt.take_skips(edit self) {
  claim @journal.continues(old @journal) and @journal.latest().last == @whole[@feed_version].last

  @journal.skip_to(proof_only(@whole[@feed_version].last))
}

fn Excerpt.take_change(edit self, change: Change, edit discards: Discards) {
  proved require @feed_version + 1 < @whole.size
  proved require change.leads(@whole[@feed_version], @whole[@feed_version + 1])
  claim @feed_version == old @feed_version + 1 and @journal.continues(old @journal)
  claim change is :update(_) or @journal.version == old @journal.version + 1

  @take_skips()
  match change {
    :update(update) => @take_update(update)
    :refresh => {
      discards.add_backlog(@journal.take_backlog())
      @feed_version += 1
      @journal.add_refresh(proof_only(part_of(@whole[@feed_version], @choice)))
      @stage = :idle
    }
    :outage(reason) => {
      @abandon_list(edit discards)
      @feed_version += 1
      @journal.add_outage(reason)
    }
  }
}

fn Excerpt.take_update(edit self, update: Edit) {
  proved require @feed_version + 1 < @whole.size
    and @journal.latest().last == @whole[@feed_version].last
  proved require Change.update(update).leads(@whole[@feed_version], @whole[@feed_version + 1])
  claim @feed_version == old @feed_version + 1 and @journal.continues(old @journal)

  // An update that doesn't touch its list leaves its version and its backlog alone.
  claim if (old @journal).latest().orders.get(update.id) is none
      and chosen(@choice, update.after?.terms) is none {
    @journal.version == old @journal.version
      and identical(@journal.backlog, old @journal.backlog)
      and @stage == old @stage
  } else {
    @journal.version == old @journal.version + 1
  }

  @feed_version += 1
  (before, after) = (@choice.filter(update.before), @choice.filter(update.after))
  action: Action = match (before, after) {
    (none, none) => {
      @journal.skip_to(proof_only(update.sequence))
      return
    }
    (none, some(terms)) => :add(terms)
    (some(_), some(terms)) => :change(terms)
    (some(_), none) => :remove
  }

  proof book.bytes_without(@journal.latest().orders, update.id)
  if after is some(terms) {
    proof book.bytes_with(@journal.latest().orders, update.id, terms)
  }

  own = Update { sequence: update.sequence, id: update.id, action }
  if @stage is :idle { @journal.add_unkept_update(own) } else { @journal.add_update(own) }
  proof stays_true(old @journal, @journal, @whole, @feed_version, @choice)
  if edit @stage is :measuring(tally) | :measured(tally) {
    tally.order_count += Int(after is not none) - Int(before is not none)
    tally.byte_size += line_size(update.id, after) - line_size(update.id, before)
  }
}

fn line_size(id: OrderId, order: read Terms?) -> Size {
  if order is some(terms) { message.order_byte_size(id, terms) } else { 0 }
}

// Begins a snapshot for `sift` to finish, unless one is pending.
pub fn Excerpt.begin_snapshot(edit self, feed: Feed) {
  proved require @has_kept_up(feed) and not feed.is_stale()
  claim @has_pending_snapshot() and @has_same_past(old self)

  if @has_pending_snapshot() { return }
  point = Point { version: @journal.version, sequence: feed.state.sequence }
  @pending = PendingSnapshot { point, sieve: feed.state.book.sieve() }
  if @stage is :idle { @stage = :measuring(Tally {}) }
}

pub fn Excerpt.has_pending_snapshot(self) -> Bool { @pending is not none }

pub fn Excerpt.sift(edit self) {
  claim @has_same_past(old self)

  edit pending = @pending else return
  start = Clock.monotonic()
  loop {
    pending.sieve.sift(@choice)
    if pending.sieve.is_done() or Clock.monotonic() - start >= budget.sifting { return }
  }
}

// Returns none until all of it has been sifted.
pub fn Excerpt.take_snapshot(edit self) -> Snapshot? {
  claim @has_same_past(old self)
  claim if result is some(snapshot) { snapshot.is_from(@journal) }

  if not (try @pending).sieve.is_done() { return none }
  PendingSnapshot { point, sieve } = try @pending.take()
  proof book.sieve_totals(sieve, @choice, @journal.history[point.version].orders)
  if @stage is :measuring(growth) {
    @stage = :measured(Tally {
      order_count: sieve.order_count + growth.order_count,
      byte_size: sieve.byte_size + growth.byte_size,
    })
  }

  Snapshot { point, order_count: sieve.order_count, listing: sieve.into_listing() }
}

// This is the feed's choice between a backlog and a new snapshot, made by the excerpt's own sizes.
pub fn Excerpt.drop_far_backlog(edit self, feed: Feed) {
  claim @journal.has_same_past(old @journal)
  claim if @stage is :measured(size) {
    size.is_size_of(@journal.latest())
      and @journal.backlog.is_trimmed(
        old @journal.backlog,
        max(
          feed.far_bytes,
          size.byte_size + message.frame_byte_size(feed.state.sequence, size.order_count),
        ),
      )
  } else {
    identical(@journal, old @journal)
  }

  :measured(size) = @stage else return
  frame_size = message.frame_byte_size(feed.state.sequence, size.order_count)
  @journal.trim(max(feed.far_bytes, size.byte_size + frame_size))
}

// Drops updates from before `needed_from`. If that's none and no snapshot is pending, it goes idle.
pub fn Excerpt.drop_unneeded(edit self, needed_from: Version?, edit discards: Discards) {
  claim @has_same_past(old self) and discards.have_grown_from(old discards)

  // It keeps all that's needed, and all that will follow its pending snapshot.
  claim identical(@pending, old @pending) and (@pending is none or @stage == old @stage)
  claim every point: Point {
    if (needed_from is some(from) and point.version >= from) or @pending?.point == point {
      @journal.bytes_after(point) == (old @journal).bytes_after(point)
    }
  }

  pending_from = @pending?.point.version
  if (needed_from else pending_from) is some(from) {
    @journal.drop_some_before(min(from, pending_from else from))
  } else if discards.backlogs.size < max_waiting_backlogs {
    @abandon_list(edit discards)
  }
}

// Whether the discards end with the list that it was sifting, its backlog and its choice.
pub spec fn Excerpt.is_last_in(self, discards: Discards) -> Bool {
  (if @pending is some(pending) {
    identical(discards.listings.last(), some(pending.sieve.into_listing()))
  })
    and (@journal.backlog.count() == 0
      or identical(discards.backlogs.last(), some(@journal.backlog)))
    and identical(discards.choices.last(), some(@choice))
}

// Sets aside all that could take long to free.
pub fn Excerpt.leave(take self, edit discards: Discards) {
  claim (old self).is_last_in(discards) and discards.have_grown_from(old discards)

  @abandon_list(edit discards)
  discards.add_choice(take @choice)
}

fn Excerpt.abandon_list(edit self, edit discards: Discards) {
  if take @pending.take() is some(pending) {
    discards.add_listing((take pending.sieve).into_listing())
  }

  discards.add_backlog(@journal.take_backlog())
  @stage = :idle
}
