// The report on the feed and on each reader's lag.
import unicode
import ./client { Client }
import ./excerpts { Excerpts }
import ./feed { Feed }
import ./source { Phase }

pub fn report(feed: Feed, excerpts: Excerpts, phase: Phase, clients: [Client]) -> Text {
  var rows: List<List<Text>> = [["PID", "STATE", "SEQUENCE", "LAG", "BACKLOG", "SNAPSHOTS", "NAME"]]
  for client in clients {
    :reading(name, reader) = client.role else continue
    journal = excerpts.journal(reader.slot, feed)
    rows.push([
      cell(client.process_id()),
      reader.standing(journal).name,
      cell(reader.progress.point?.sequence),
      cell(reader.lag(journal)),
      cell(reader.backlog_bytes(journal)),
      cell(reader.snapshot_count),
      name,
    ])
  }

  summary(feed, phase) + unicode.format_table(rows, [:left, :left, :right, :right, :right, :right])
}

fn summary(feed: Feed, phase: Phase) -> Text {
  health: Text = if feed.stale_reason() is some(reason) {
    "stale ({reason.name})"
  } else {
    phase.label
  }

  orders = feed.state.book.order_count.with_noun("order", "orders")
  "{health} at sequence {feed.state.sequence}: {orders}, {feed.state.snapshot_byte_size()} bytes as a snapshot\n"
}

fn cell(number: Int?) -> Text {
  if number is some(known) { "{known}" } else { "-" }
}
