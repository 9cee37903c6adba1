// What the distributor keeps about one reader: what to send it next, and how far behind it is.
import ./choice { Choice }
import ./cursor { Cursor }
import ./discards { Discards }
import ./excerpts { Need, Slot }
import ./gauge { Charge }
import ./journal { Journal, Point, Version }
import ./message { Message, Sequence, lines_of }
import ./progress { Progress }
import ./snapshot { Snapshot }
import ./source { Phase }
import ./view { View }

// With its last line, a batch is under 32 KiB, which Linux puts in a Unix socket whole or not at
// all. So even a distributor that's killed leaves no half message behind. A batch counts as unread
// until all of it is read, so that's also the most that the report of a reader's lag can trail by.
const batch_bytes = 16 << 10

// Where a batch stops, if there's still more to send.
pub type BatchEnd =
  | when_full
  | before_orders  // It also stops just after a snapshot's first line.

pub type Standing = joining | current | behind | stale

pub type Reader {
  pub readonly choice: ProofOnly<Choice?>,
  pub readonly slot: Slot?,
  pub readonly cursor: Cursor,
  pub readonly progress: Progress,
  pub readonly snapshot_count: Size = 0,
  pub readonly has_ended: Bool = false,
  // All the messages in its batches so far.
  pub readonly messages: ProofOnly<List<Message>> = proof_only([]),
}

pub spec fn Reader.seen(self) -> View { View.of(@messages) }

// Whether its messages all made sense, and add up to the feed's list at the cursor's point.
pub spec fn Reader.follows(self, journal: Journal) -> Bool {
  @cursor.describes(View { ..@seen(), has_ended: false }, journal)
    and (@has_ended or not @seen().has_ended)
}

pub spec fn Reader.is_up_to_date(self, journal: Journal) -> Bool { @seen().is_up_to_date(journal) }

// Whether it will be credited with all of its messages, once it has emptied its socket.
pub spec fn Reader.is_accounted_for(self) -> Bool { @progress.last_sent() == @cursor.point }

// It joins `journal`, which is the one for its slot, when the feed is at `sequence`.
pub fn Reader.new(
  journal: Journal,
  sequence: Sequence,
  slot: Slot?,
  choice: ProofOnly<Choice?>,
) -> Reader {
  claim result.follows(journal)
  claim result.cursor.joined_at == Point { version: journal.version, sequence }
  claim result.messages.is_empty() and not result.has_ended
  claim identical(result.choice, choice) and result.slot == slot

  Reader { choice, slot, cursor: Cursor.new(journal, sequence), progress: Progress.new() }
}

// The updates that it has been sent are needed until it has read them, to report their size.
pub fn Reader.need(self, journal: Journal) -> Need? {
  slot = try @slot
  Need { slot, backlog_from: if @cursor.has_backlog(journal) { @read_to() } else { none } }
}

fn Reader.read_to(self) -> Version { @progress.point?.version else @cursor.joined_at.version }

// Fills `batch` with whole messages, if there are any to send.
pub fn Reader.next_batch(
  edit self,
  journal: Journal,
  offer: read Snapshot?,
  phase: Phase,
  edit batch: List<u8>,
  edit discards: Discards,
  end: BatchEnd = :when_full,
) {
  // All of the last batch has to have gone. That's why no change of course, to a snapshot or a
  // warning, can cut a message in half.
  proved require batch.is_empty()

  proved require if offer is some(offered) { offered.is_from(journal) }

  // The batch is the lines of the next messages, and nothing else.
  claim (old @messages).is_prefix_of(@messages)
  claim lines_of(@messages) == lines_of(old @messages) + batch
  claim before Reader.add_message(_, added, _) {
    added is :end or last Cursor.next returned some(added)
  }

  claim batch.is_empty() or batch.ends_with("\n")
  claim batch.size < 32 << 10
  claim if (old self).follows(journal) { @follows(journal) }

  // It only runs dry, or ends, once the reader has been given all that the feed has.
  claim if (old self).follows(journal) and not old @has_ended {
    (if (batch.is_empty() and not @cursor.needs_snapshot(journal)) or @has_ended {
      @is_up_to_date(journal)
    }) and @seen().has_ended == (@has_ended and phase is :ended)
  }

  claim if phase is :live {
    @has_ended == old @has_ended
  } else {
    @has_ended or not batch.is_empty() or @cursor.needs_snapshot(journal)
  }

  claim if old @has_ended { @has_ended and @messages == old @messages }

  claim identical(@progress, old @progress)
  claim if batch.is_empty() { @cursor.point == old @cursor.point }

  // A feed that's live, or was cut off, never looks as if it had ended.
  claim before Message.write(written, _) { written is not :end or phase is :ended }

  // A `skip` comes just before an update, and never otherwise.
  claim every at in old @messages.size..@messages.size {
    if @messages[at] is :skip(_) { at + 1 < @messages.size and @messages[at + 1] is :update(_) }
  }

  if @has_ended { return }
  while @cursor.next(journal, offer, edit discards) is some(next) {
    // Only the update after a `skip` is added to a batch that has 16 KiB, and no line has 8 KiB.
    invariant batch.size < 16 << 10 or (batch.size < 24 << 10 and @cursor.has_update_next(journal))
    invariant every at in old @messages.size..@messages.size {
      if @messages[at] is :skip(_) {
        if at + 1 < @messages.size {
          @messages[at + 1] is :update(_)
        } else {
          @cursor.has_update_next(journal)
        }
      }
    }

    invariant if batch.is_empty() { @cursor.point == old @cursor.point }
    invariant if (old self).follows(journal) { @follows(journal) }

    if next is :snapshot(_, _) { @snapshot_count += 1 }
    @add_message(next, edit batch)

    // If updates shared this batch, the whole snapshot would count as unread until they were read.
    if next is :ready(_) { break }

    if end is :before_orders and next is :snapshot(_, _) { break }

    // A `skip` goes with its update, so that nothing can come between them.
    if batch.size >= batch_bytes and next is not :skip(_) { break }
  }

  if batch.is_empty() and phase is not :live and not @cursor.needs_snapshot(journal) {
    if phase is :ended { @add_message(:end, edit batch) }
    @has_ended = true
  }
}

fn Reader.add_message(edit self, next: Message, edit batch: List<u8>) {
  next.write(edit batch)
  @messages = proof_only(@messages + [next])
}

pub fn Reader.leave(take self, edit discards: Discards) { @cursor.leave(edit discards) }

// Notes that some or all of the latest batch has gone into the socket.
pub fn Reader.add_write(edit self, charge: Charge, ends_batch: Bool) {
  proved require charge >= 0

  // A batch is worth just the list that the messages so far add up to.
  claim every journal: Journal {
    if ends_batch and @follows(journal) {
      @progress.last_sent()?.sequence == @seen().list?.sequence
    }
  }

  @progress.add_write(charge)
  if ends_batch { @progress.end_batch(@cursor.point) }
}

pub fn Reader.confirm(edit self, unread: Charge) { @progress.confirm(unread) }

// How many times its list has changed since the last one that the reader has read.
pub fn Reader.lag(self, journal: Journal) -> Size? {
  if @is_stale(journal) { return none }  // Nobody knows how much a gap hid.
  journal.version - (try @progress.point).version
}

// The size of the lines for those changes, unless they're no longer kept.
pub fn Reader.backlog_bytes(self, journal: Journal) -> Int? {
  if @is_stale(journal) { return none }
  journal.bytes_after(try @progress.point)
}

// A reader stays stale after a refresh, until it has read a list from after it.
fn Reader.is_stale(self, journal: Journal) -> Bool {
  journal.is_stale() or (journal.last_outage is some(outage) and outage.version >= @read_to())
}

pub fn Reader.standing(self, journal: Journal) -> Standing {
  claim if journal.is_stale() { result is :stale }
  claim if journal.last_outage is some(outage) and @progress.point is some(held) {
    (result is :stale) == (journal.is_stale() or held.version <= outage.version)
  }

  claim (result is :current)
    == (not journal.is_stale() and @progress.point?.version == journal.version)

  if @is_stale(journal) { return :stale }
  lag = @lag(journal) else return :joining
  if lag == 0 { :current } else { :behind }
}
