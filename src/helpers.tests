import ./feed { Feed }
import ./message { Terms }
import ./source { Source }

pub fn terms_of(quantity: Size) -> Terms {
  message.parse_terms("ACME buy 10 {quantity}") else panic("these terms are valid")
}

// Applies these lines as if the source had sent them. A refresh has to be whole within one call.
pub fn publish(edit feed: Feed, lines: [Str]) {
  var source = Source.new()
  for line in lines { source.receive("{line}\n") }
  while source.next() is some(event) { feed.apply(event) }
  feed.drop_far_backlog()
}
