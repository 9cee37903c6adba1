// The one line that a client sends when it connects.
import printf

const max_name_bytes = 100
pub const max_line_bytes = "attach \n".size + max_name_bytes

pub type Request = attach(name: Text) | status

pub fn Request.line(self) -> Text {
  match self {
    :attach(name) => "attach {printf.replace_control_chars(name).first_bytes(max_name_bytes)}\n"
    :status => "status\n"
  }
}

// Reads a line without its ending.
pub fn parse(line: [u8]) -> Request? {
  if line == "status" { return :status }
  :attach(try (try line.strip_prefix("attach ")).utf8())
}

test "any name makes one line that the distributor accepts" (name: Text, copies: u8) {
  line = Request.attach(name.repeat(copies)).line()
  (first, rest) = line.cut('\n')
  expect line.size <= max_line_bytes and rest == "" and parse(first) is some(:attach(_))
}
