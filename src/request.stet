// The one line that a client sends when it connects.
import printf
import ./choice { Symbol, Symbols, max_symbol_bytes, max_symbols }

const max_name_bytes = 100
const max_plain_bytes = "attach \n".size + max_name_bytes
pub const max_line_bytes = "only ".size + max_symbols * (max_symbol_bytes + 1) + max_plain_bytes

pub type Request = attach(name: Text, symbols: Symbols) | status

// Any symbols go first, as in "only ACME BOLT\tattach ann".
pub fn Request.line(self) -> Text {
  :attach(name, symbols) = self else return "status\n"
  plain = "attach {printf.replace_control_chars(name).first_bytes(max_name_bytes)}\n"
  if symbols.is_empty() { plain } else { "only {Set.of(symbols).keys().join(" ")}\t{plain}" }
}

// The line has no ending, and may be unfinished.
pub fn is_too_long(line: [u8]) -> Bool {
  line.size >= if line.starts_with("only ") { max_line_bytes } else { max_plain_bytes }
}

// Reads a line without its ending.
pub fn parse(line: [u8]) -> Request? {
  if line == "status" { return :status }
  rest = line.strip_prefix("only ") else return parse_attach(line, [])
  (words, some(plain)) = rest.cut('\t') else return none
  var symbols = List<Symbol>()
  for word in words.split(' ') {
    if symbols.size == max_symbols { return none }
    symbols.push(try Symbol.of("{try word.utf8()}"))
  }

  parse_attach(plain, try Symbols.of(symbols))
}

fn parse_attach(line: [u8], take symbols: Symbols) -> Request? {
  if is_too_long(line) { return none }
  :attach(try (try line.strip_prefix("attach ")).utf8(), symbols)
}

test "any name and symbols make one line that the distributor accepts" (name: Text, copies: u8) {
  symbols = List.filled_by(each(0, 1, 1000), number => Symbol(number.zero_pad(64)))
  line = Request.attach(name.repeat(copies), Symbols(symbols + symbols)).line()
  (first, rest) = line.cut('\n')
  expect not is_too_long(first) and line.size <= max_line_bytes and rest == ""
  expect parse(first) is some(:attach(_, chosen)) and chosen == symbols
}

test "a damaged choice of symbols is refused" {
  line =
    each("only A", "only \tattach x", "only A  B\tattach x", "only A\tstatus", "only é\tattach x")
  expect parse(line) is none
}
