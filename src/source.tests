fn describe(event: Event) -> Text {
  match event {
    :update(update) => "update {update.sequence}"
    :skip(sequence) => "skip {sequence}"
    :refresh_start(sequence) => "start {sequence}"
    :refresh(state) => "refresh {state.sequence} of {state.book.order_count}"
    :outage(reason) => reason.name
  }
}

fn events_in(input: Str, chunk_size: Size = 1000) -> Text {
  var source = Source.new(), events = List<Text>()
  for chunk in input.bytes.chunks(chunk_size) {
    source.receive(chunk)
    while source.next() is some(event) { events.push(describe(event)) }
  }

  if source.close() is some(event) { events.push(describe(event)) }
  events.join(", ")
}

const order = "order 7 A buy 1 1\n"

test "it doesn't matter where the reads divide the input" {
  input = "remove 1 7\r\nsnapshot 5 1\n{order}ready 5\nstale gap\nend\nremove 6 7\n"
  expect events_in(input, each(1..20)) == "update 1, start 5, refresh 5 of 1, source"
}

test "a refresh that isn't whole replaces nothing" {
  rest = each(
    "ready 5\n",
    "{order}ready 6\n",
    "{order}{order}ready 5\n",
    "{order}order 8 A buy 1 1\nready 5\n",
    "{order}remove 6 7\nready 5\n",
    "{order}skip 6\nready 5\n",
    "{order}???\nready 5\n",
    "{order}stale gap\nready 5\n",
  )
  events = events_in("snapshot 5 1\n{rest}")
  expect events.ends_with("malformed") and not events.contains("refresh")
}

test "a new refresh can interrupt an unfinished one" {
  expect events_in("snapshot 5 9\n{order}snapshot 6 1\n{order}ready 6\n")
    == "start 5, malformed, refresh 6 of 1"
}

test "a last line with no ending isn't trusted" {
  expect events_in("remove 1 7\nadd 2 7 A buy 1 10") == "update 1, malformed"
}

test "a line over the limit is damage, and reading goes on after it" {
  ending = each("\n", "\r\n")
  longest = "add 1 7 A buy 1 ".pad_end(4096 - ending.size, '9')
  expect events_in("{longest}{ending}{longest}9{ending}remove 2 7\n", each(100, 10_000))
    == "update 1, malformed, update 2"
}

test "a CR is only accepted as part of CR LF" {
  input = each("remove 1 7\r", "remove 1 7\r\r\n", "remove 1 7\rremove 2 8\n", "\r\n")
  expect events_in(input) == "malformed"
}

// The proofs start from whole lines, so this checks how the bytes are divided into those.

type Length = empty | short | just_under | limit | just_over | huge

fn line_of(sequence: Int, length: Length, ending: Str) -> Text {
  size = match length {
    :empty => return ending
    :short => 40
    :just_under => 4095
    :limit => 4096
    :just_over => 4097
    :huge => 10_000
  }

  "add {sequence} 7 A buy 1 ".pad_end(size - ending.size, '9') + ending
}

type Lines = List<(Length, Bool)> where it.size <= 6
type ReadSize = Int where 1 <= it <= 12_000

test "each line that fits is an update, and any other is damage" (
  lines: Lines,
  read_size: ReadSize,
) {
  var input = "", expected = List<Text>()
  for sequence, (length, has_cr) in lines {
    input.add(line_of(sequence, length, if has_cr { "\r\n" } else { "\n" }))
    expected.push(
      if length is :short | :just_under | :limit { "update {sequence}" } else { "malformed" }
    )
  }

  // A long line may be reported at each read, and an outage that follows another changes nothing.
  var events: List<Text> = events_in(input, read_size).split_text(", ").map(event => "{event}")
  events.dedup()
  expected.dedup()
  expect events.join(", ") == expected.join(", ")
}
