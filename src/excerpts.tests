import ./helpers { choice_of, publish }

test "a choice's backlog is set aside once its last reader has gone, and not before" {
  var feed = Feed.new(1000), excerpts = Excerpts.new(), discards = Discards.new()
  slot = excerpts.join(feed, choice_of("A")) else panic("a choice has a slot")
  excerpts.begin_snapshots(feed, [slot])
  publish(edit feed, ["add 1 7 A buy 1 1", "remove 2 7"])
  excerpts.keep_up(feed, edit discards)

  for readers in [2, 1] {
    excerpts.drop_unneeded(List.filled(readers, Need { slot, backlog_from: 0 }), edit discards)
    expect excerpts.journal(slot, feed).backlog.count() == 2 and discards.count() == 0
  }

  excerpts.drop_unneeded([], edit discards)
  expect excerpts.get(slot) is none and discards.backlogs.map(backlog => backlog.count()) == [2]
}
