// The changes to a list of orders, as far as a reader needs them to follow it.
import ./backlog { Backlog }
import ./message { OrderId, Sequence, StaleReason, Terms, Update }

// Counts the updates, refreshes and outages so far. Unlike a sequence number, which the source can
// reset by a refresh, it never names two different lists. A `skip` leaves it as it is.
pub type Version = Size

// Names the list at one moment.
pub data Point { version: Version, sequence: Sequence }

pub fn Point.is_before(self, other: Point) -> Bool {
  @version < other.version or (@version == other.version and @sequence < other.sequence)
}

pub data Outage { version: Version, reason: StaleReason }

// One version of the list, and the first and last sequence numbers that it had.
pub spec data Span {
  first: Sequence,
  last: Sequence,
  orders: SpecMap<OrderId, Terms>,
  is_stale: Bool = false,
}

pub type Journal {
  pub readonly version: Version = 0,
  pub readonly last_outage: Outage? = none,
  pub readonly backlog: Backlog = Backlog.new(),
  pub readonly history: ProofOnly<List<Span>>,
}
  claim @history.size == @version + 1
  claim every span in @history { span.first <= span.last }
  claim @history[@version].is_stale == (@last_outage?.version == @version)
  claim @backlog.count() <= @version
  claim every version in @version - @backlog.count()..@version {
    @backlog.next_update(@version - version) is some(update)
      and @history[version].leads_to(update, @history[version + 1])
  }
  // No run of updates leads across an outage, or out of one.
  claim if @last_outage is some(outage) {
    outage.version <= @version
      and @history[outage.version].is_stale
      and (@backlog.count() == 0 or outage.version < @version - @backlog.count())
  }

pub spec fn Span.accepts(self, update: Update) -> Bool {
  not @is_stale
    and update.sequence == @last + 1
    and (update.action is :add(_)) == (@orders.get(update.id) is none)
}

pub spec fn Span.leads_to(self, update: Update, next: Span) -> Bool {
  @accepts(update) and not next.is_stale and next.first == update.sequence and every id: OrderId {
    next.orders.get(id) == if id == update.id { update.terms() } else { @orders.get(id) }
  }
}

spec fn Span.after(self, update: Update) -> Span {
  orders = match update.action {
    :add(terms) | :change(terms) => @orders.with_entry(update.id, terms)
    :remove => @orders.without(update.id)
  }

  Span { first: update.sequence, last: update.sequence, orders }
}

pub spec fn Journal.latest(self) -> Span { @history[@version] }

// Nothing that a reader was told of the earlier one has stopped being true.
pub spec fn continues(later: [Span], earlier: [Span]) -> Bool {
  earlier.size <= later.size and every version in 0..earlier.size {
    identical(later[version].orders, earlier[version].orders)
      and later[version].is_stale == earlier[version].is_stale
      and later[version].first == earlier[version].first
      and later[version].last >= earlier[version].last
  }
}

pub spec fn Journal.continues(self, earlier: Journal) -> Bool {
  continues(@history, earlier.history)
    and (@last_outage == earlier.last_outage
      or (@last_outage is some(outage) and outage.version > earlier.version))
}

// Whether they differ only in that this one may keep less backlog.
pub spec fn Journal.has_same_past(self, other: Journal) -> Bool {
  identical(@history, other.history)
    and @version == other.version
    and @last_outage == other.last_outage
    and every point: Point {
      if other.bytes_after(point) is none { @bytes_after(point) is none }
    }
}

// Whether the list has been at this point since the last outage.
pub spec fn Journal.has_fresh(self, point: Point) -> Bool {
  point.version <= @version
    and @history[point.version].first <= point.sequence <= @history[point.version].last
    and not (@last_outage is some(outage) and outage.version >= point.version)
}

pub fn Journal.new(list: ProofOnly<Span>) -> Journal {
  proved require list.first <= list.last and not list.is_stale

  Journal { history: proof_only([list]) }
}

pub fn Journal.stale_reason(self) -> StaleReason? {
  outage = try @last_outage
  if outage.version == @version { outage.reason } else { none }
}

pub fn Journal.is_stale(self) -> Bool { @stale_reason() is not none }

// The size of the lines that a reader at this point is owed, or none if they're no longer kept.
pub fn Journal.bytes_after(self, point: Point) -> Int? {
  @backlog.byte_size(@version - point.version, point.sequence)
}

pub fn Journal.update_after(self, point: Point) -> Update? {
  _ = try @bytes_after(point)
  @backlog.next_update(@version - point.version)
}

// Only the proofs need this. A reader's `skip` is worked out from the update that follows it.
pub fn Journal.skip_to(edit self, sequence: ProofOnly<Sequence>) {
  proved require sequence >= @latest().last
  claim @continues(old self)

  @history = proof_only(@history.with_item_at(@version, Span { ..@latest(), last: sequence }))
}

pub fn Journal.add_update(edit self, update: Update) {
  proved require @latest().accepts(update)
  claim @continues(old self)

  @history = proof_only(@history + [@latest().after(update)])
  @version += 1
  @backlog.push(update)
}

// Nobody will be sent this update, so it makes a new version without going into the backlog.
pub fn Journal.add_unkept_update(edit self, update: Update) {
  proved require @latest().accepts(update) and @backlog.count() == 0
  claim @continues(old self)

  @history = proof_only(@history + [@latest().after(update)])
  @version += 1
}

pub fn Journal.add_refresh(edit self, list: ProofOnly<Span>) {
  proved require list.first <= list.last and not list.is_stale

  @history = proof_only(@history + [list])
  @version += 1
  @backlog = Backlog.new()
}

pub fn Journal.add_outage(edit self, reason: StaleReason) {
  @history = proof_only(@history + [Span { ..@latest(), is_stale: true }])
  @version += 1
  @backlog = Backlog.new()
  @last_outage = Outage { version: @version, reason }
}

pub fn Journal.trim(edit self, max_bytes: Size) { @backlog.trim(max_bytes) }

pub fn Journal.drop_some_before(edit self, version: Version) {
  @backlog.drop_some(@version - version)
}

pub fn Journal.take_backlog(edit self) -> Backlog { replace(edit @backlog, Backlog.new()) }
