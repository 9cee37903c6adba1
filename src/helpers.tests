import ./feed { Feed }
import ./source { Source }

// Applies these lines as if the source had sent them. A refresh has to be whole within one call.
pub fn publish(edit feed: Feed, lines: [Str]) {
  var source = Source.new()
  for line in lines { source.receive("{line}\n") }
  while source.next() is some(event) { feed.apply(event) }
}
