// Steps in the proofs about an excerpt.
part of excerpt

// A journal stays true if all that it gains lies within one version of the feed's list.
proof fn stays_true(
  before: Journal,
  after: Journal,
  whole: [Span],
  version: Version,
  choice: Choice,
) {
  require is_true_to(before.history, whole, choice)
  require version < whole.size and is_level(after.latest(), whole[version], choice)
  require before.version <= after.version <= before.version + 1
  require every at in 0..after.version { identical(after.history[at], before.history[at]) }
  require if after.version == before.version {
    identical(after.latest(), Span { ..before.latest(), last: after.latest().last })
      and whole[version].first <= before.latest().last + 1
  } else {
    whole[version].first <= after.latest().first
  }

  claim is_true_to(after.history, whole, choice)
}

// Each list in an excerpt's journal is the chosen part of the feed's, at each of its numbers.
pub proof fn was_chosen(excerpt: Excerpt, feed: Feed, point: Point) {
  require excerpt.follows(feed) and point.version <= excerpt.journal.version
  require excerpt.journal.history[point.version].first
    <= point.sequence
    <= excerpt.journal.history[point.version].last
  claim was_chosen_at(
    excerpt.journal.history[point.version],
    point.sequence,
    feed.journal.history,
    excerpt.choice,
  )
}
