// Standard output, written so that no signal can leave half a line in a pipe.
import io

const pipe_write_bytes = 4096

// Linux puts a write of up to 4,096 bytes (PIPE_BUF) in a pipe whole or not at all. Nothing better
// can be done for a longer line than to write it alone, but `serve` sends none.
pub spec fn is_safe_to_write(bytes: [u8]) -> Bool {
  bytes.ends_with("\n") and (bytes.size <= 4096 or bytes.find('\n') == bytes.size - 1)
}

pub fn print_lines(lines: [u8]) {
  proved require lines.ends_with("\n")
  claim if succeeds { io.printed() == lines }
  claim before io.write_stdout(bytes) {
    is_safe_to_write(bytes) and io.printed() is some(out) and (out + bytes).is_prefix_of(lines)
  }

  var start = 0
  while start < lines.size {
    invariant start <= lines.size and io.printed() == lines[..start]

    end = start + next_write_size(lines[start..])
    io.write_stdout(lines[start..end])
    start = end
  }
}

fn next_write_size(lines: [u8]) -> Size {
  proved require lines.ends_with("\n")
  claim result <= lines.size and is_safe_to_write(lines[..result])

  (lines.first_items(pipe_write_bytes).find_last('\n') else lines.find_or_end('\n')) + 1
}
