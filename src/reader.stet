// What the distributor keeps about one reader: what to send it next, and how far behind it is.
import ./choice { Choice }
import ./cursor { Cursor }
import ./discards { Discards }
import ./feed { Feed }
import ./gauge { Charge }
import ./journal { Version }
import ./message { Message, lines_of }
import ./progress { Progress }
import ./source { Phase }
import ./view { View }

// With its last line, a batch is under 32 KiB, which Linux puts in a Unix socket whole or not at
// all. So even a distributor that's killed leaves no half message behind. A batch counts as unread
// until all of it is read, so that's also the most that the report of a reader's lag can trail by.
const batch_bytes = 16 << 10

pub type Standing = joining | current | behind | stale

pub type Reader {
  pub readonly cursor: Cursor,
  joined_at: Version,
  pub readonly progress: Progress,
  pub readonly snapshot_count: Size = 0,
  pub readonly has_ended: Bool = false,
  // All the messages in its batches so far.
  pub readonly messages: ProofOnly<List<Message>> = proof_only([]),
}

pub spec fn Reader.seen(self) -> View { View.of(@messages) }

// Whether its messages all made sense, and add up to the feed's list at the cursor's point.
pub spec fn Reader.follows(self, feed: Feed) -> Bool {
  @cursor.describes(View { ..@seen(), has_ended: false }, feed)
    and (@has_ended or not @seen().has_ended)
}

pub spec fn Reader.is_up_to_date(self, feed: Feed) -> Bool {
  @cursor.has_kept_up(feed) and @seen().is_up_to_date(@cursor.journal(feed))
}

// Whether it will be credited with all of its messages, once it has emptied its socket.
pub spec fn Reader.is_accounted_for(self) -> Bool { @progress.last_sent() == @cursor.point }

pub fn Reader.new(feed: Feed, take choice: Choice? = none) -> Reader {
  claim result.follows(feed) and result.messages.is_empty() and not result.has_ended
  claim identical(result.cursor.choice(), old choice)

  cursor = Cursor.new(feed, choice)
  joined_at = cursor.journal(feed).version
  Reader { cursor, joined_at, progress: Progress.new() }
}

pub fn Reader.keep_up(edit self, feed: Feed, edit discards: Discards) {
  proved require @cursor.can_keep_up(feed)

  @cursor.keep_up(feed, edit discards)
}

pub fn Reader.sift(edit self) { @cursor.sift() }

pub fn Reader.trim_backlog(edit self, feed: Feed, edit discards: Discards) {
  @cursor.trim_backlog(feed, @progress.point, edit discards)
}

// Fills `batch` with whole messages, if there are any to send.
pub fn Reader.next_batch(
  edit self,
  feed: Feed,
  phase: Phase,
  edit batch: List<u8>,
  edit discards: Discards,
) {
  // All of the last batch has to have gone. That's why no change of course, to a snapshot or a
  // warning, can cut a message in half.
  proved require batch.is_empty()

  proved require @cursor.has_kept_up(feed)
  claim @cursor.has_kept_up(feed)

  // The batch is the lines of the next messages, and nothing else.
  claim (old @messages).is_prefix_of(@messages)
  claim lines_of(@messages) == lines_of(old @messages) + batch
  claim before Reader.add_message(_, added, _) {
    added is :end or last Cursor.next returned some(added)
  }

  claim batch.is_empty() or batch.ends_with("\n")
  claim batch.size < 32 << 10
  claim if (old self).follows(feed) { @follows(feed) }

  // It only runs dry, or ends, once the reader has been given all that the feed has.
  claim if (old self).follows(feed) and not old @has_ended {
    (if (batch.is_empty() and not @cursor.is_sifting()) or @has_ended { @is_up_to_date(feed) })
      and @seen().has_ended == (@has_ended and phase is :ended)
  }

  claim if phase is :live {
    @has_ended == old @has_ended
  } else {
    @has_ended or not batch.is_empty() or @cursor.is_sifting()
  }

  claim if old @has_ended { @has_ended and @messages == old @messages }

  claim identical(@progress, old @progress)
  claim if batch.is_empty() { @cursor.point == old @cursor.point }

  // A feed that's live, or was cut off, never looks as if it had ended.
  claim before Message.write(written, _) { written is not :end or phase is :ended }

  // A `skip` comes just before an update, and never otherwise.
  claim every at in old @messages.size..@messages.size {
    if @messages[at] is :skip(_) { at + 1 < @messages.size and @messages[at + 1] is :update(_) }
  }

  if @has_ended { return }
  while @cursor.next(feed, edit discards) is some(next) {
    // Only the update after a `skip` is added to a batch that has 16 KiB, and no line has 8 KiB.
    invariant batch.size < 16 << 10 or (batch.size < 24 << 10 and @cursor.has_update_next(feed))
    invariant every at in old @messages.size..@messages.size {
      if @messages[at] is :skip(_) {
        if at + 1 < @messages.size {
          @messages[at + 1] is :update(_)
        } else {
          @cursor.has_update_next(feed)
        }
      }
    }

    invariant if batch.is_empty() { @cursor.point == old @cursor.point }
    invariant if (old self).follows(feed) { @follows(feed) }

    if next is :snapshot(_, _) { @snapshot_count += 1 }
    @add_message(next, edit batch)

    // If updates shared this batch, the whole snapshot would count as unread until they were read.
    if next is :ready(_) { break }

    // A `skip` goes with its update, so that nothing can come between them.
    if batch.size >= batch_bytes and next is not :skip(_) { break }
  }

  if batch.is_empty() and phase is not :live and not @cursor.is_sifting() {
    if phase is :ended { @add_message(:end, edit batch) }
    @has_ended = true
  }
}

fn Reader.add_message(edit self, next: Message, edit batch: List<u8>) {
  next.write(edit batch)
  @messages = proof_only(@messages + [next])
}

pub fn Reader.leave(take self, edit discards: Discards) { @cursor.leave(edit discards) }

// Notes that some or all of the latest batch has gone into the socket.
pub fn Reader.add_write(edit self, charge: Charge, ends_batch: Bool) {
  proved require charge >= 0

  // A batch is worth just the list that the messages so far add up to.
  claim every feed: Feed {
    if ends_batch and @follows(feed) { @progress.last_sent()?.sequence == @seen().list?.sequence }
  }

  @progress.add_write(charge)
  if ends_batch { @progress.end_batch(@cursor.point) }
}

pub fn Reader.confirm(edit self, unread: Charge) { @progress.confirm(unread) }

// How many times its list has changed since the last one that the reader has read.
pub fn Reader.lag(self, feed: Feed) -> Size? {
  if @is_stale(feed) { return none }  // Nobody knows how much a gap hid.
  @cursor.journal(feed).version - (try @progress.point).version
}

// The size of the lines for those changes, unless they're no longer kept.
pub fn Reader.backlog_bytes(self, feed: Feed) -> Int? {
  if @is_stale(feed) { return none }
  @cursor.journal(feed).bytes_after(try @progress.point)
}

// A reader stays stale after a refresh, until it has read a list from after it.
fn Reader.is_stale(self, feed: Feed) -> Bool {
  feed.is_stale()
    or (@cursor.journal(feed).last_outage is some(outage)
      and outage.version >= (@progress.point?.version else @joined_at))
}

pub fn Reader.standing(self, feed: Feed) -> Standing {
  claim if feed.is_stale() { result is :stale }
  claim if @cursor.journal(feed).last_outage is some(outage) and @progress.point is some(held) {
    (result is :stale) == (feed.is_stale() or held.version <= outage.version)
  }

  claim (result is :current)
    == (not feed.is_stale()
      and not @cursor.journal(feed).is_stale()
      and @progress.point?.version == @cursor.journal(feed).version)

  if @is_stale(feed) { return :stale }
  lag = @lag(feed) else return :joining
  if lag == 0 { :current } else { :behind }
}
