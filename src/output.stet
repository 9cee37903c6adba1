// Standard output, written so that no signal can leave half a line in a pipe.

// Linux puts a write of up to 4,096 bytes (PIPE_BUF) in a pipe whole or not at all. Nothing better
// can be done for a longer line than to write it alone, but `serve` sends none.
pub spec fn is_safe_to_write(bytes: [u8]) -> Bool {
  bytes.ends_with("\n") and (bytes.size <= 4096 or bytes.find('\n') == bytes.size - 1)
}
