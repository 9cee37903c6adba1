// Decides when snapshots may begin. Once one has, the next change to each shard has to copy it. So
// on a busy feed they're begun in groups, and all those in a group share one copy of the list.
// Nothing here depends on how much any reader has read.
import ./book { shard_count }
import ./feed { Feed }
import ./journal { Version }

// This is about three times as long as it takes to copy that many orders, and later free them.
const pause_per_million_copies = 200ms

// If newcomers come faster than their orders can be picked out, old copies mustn't pile up.
const max_held_shards = 2 * shard_count

// `held_shards` is how many old shards the earlier groups may still have been sifting.
data Group { began_at: MonotonicTime, version: Version, held_shards: Size }

// How the source's lines are coming.
pub type Inflow =
  | steady
  | ahead  // The source seems to have written more than has been taken in.
  | over

pub type Turnstile { last_group: Group? = none }

pub fn Turnstile.new() -> Turnstile { Turnstile {} }

// Whether the readers that are waiting may all begin now.
pub fn Turnstile.admits(
  edit self,
  feed: Feed,
  inflow: Inflow,
  is_any_pending: Bool,
  now: MonotonicTime,
) -> Bool {
  // Once the feed is over, no change can cause a copy.
  if inflow is :over { return true }

  var held_shards = 0
  if @last_group is some(group) {
    copied_shards = min(feed.journal.version - group.version, shard_count)
    pause = pause_after(feed.state.book.order_count * copied_shards / shard_count)

    // A feed that's still late gets longer to recover, but its source may never let up.
    if now - group.began_at < if inflow is :ahead { pause * 4 } else { pause } { return false }
    if is_any_pending { held_shards = group.held_shards + copied_shards }
    if held_shards > max_held_shards { return false }
  }

  @last_group = Group { began_at: now, version: feed.journal.version, held_shards }
  true
}

// This is next to nothing for a small list or a quiet feed.
fn pause_after(copied_orders: Size) -> Duration {
  pause_per_million_copies * copied_orders / 1_000_000
}
