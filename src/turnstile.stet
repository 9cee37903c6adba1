// Decides when snapshots may begin. Once one has, the next change to each shard has to copy it. So
// on a busy feed they're begun in groups, and all those in a group share one copy of the list.
// Nothing here depends on how far an earlier group has got.
import ./book { shard_count }
import ./feed { Feed }
import ./journal { Version }

// This is about three times as long as it takes to copy that many orders, and later free them.
const pause_per_million_copies = 200ms

data Group { began_at: MonotonicTime, version: Version }

pub type Turnstile {
  last_group: Group? = none,
  // Whether the source seems to have written more than has been taken in.
  pub is_source_ahead: Bool = false,
}

pub fn Turnstile.new() -> Turnstile { Turnstile {} }

// Whether the readers that are waiting may all begin now.
pub fn Turnstile.admits(edit self, feed: Feed, now: MonotonicTime) -> Bool {
  if @last_group is some(group) {
    pause = pause_after(feed.journal.version - group.version, feed.state.book.order_count)

    // A feed that's still late gets longer to recover, but its source may never let up.
    if now - group.began_at < if @is_source_ahead { pause * 4 } else { pause } { return false }
  }

  @last_group = Group { began_at: now, version: feed.journal.version }
  true
}

// This is next to nothing for a small list or a quiet feed.
fn pause_after(changes: Size, order_count: Size) -> Duration {
  copies = order_count * min(changes, shard_count) / shard_count
  pause_per_million_copies * copies / 1_000_000
}
