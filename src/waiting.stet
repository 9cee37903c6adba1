// Reads the standard input that has already arrived. Stdin.read can only do that under a time
// limit, and on a busy machine the time can be up before it has looked.
import exec { Exec }
import net

pub type WaitingInput { stream: net.ConnId? }

pub fn WaitingInput.open() -> WaitingInput {
  WaitingInput { stream: if Exec.standard_stream(:input) is :ok(stream) { stream } else { none } }
}

// Returns none if nothing is waiting, and :malformed if the input can't be read.
pub fn WaitingInput.read(self, max_bytes: Size) -> Stdin.read? {
  proved require max_bytes > 0

  // Only the kernel can say that nothing is waiting.
  claim if result is none {
    Net.read_some returned :ok(0) or Exec.foreground returned :ok(_)
  }

  // Otherwise it passes on what the kernel gave it.
  claim result is not some(:timed_out | :canceled)
  claim every Net.read_some(_, bytes) returned answer {
    match answer {
      :ok(count) => count == 0 or (result is some(:ok(given)) and given == bytes)
      :closed | :broken => result is some(:closed | :malformed)
    }
  }

  stream = @stream else return :malformed

  // The user's own terminal hasn't hung up, and reading it would suspend a background job.
  if Exec.foreground(stream) is :ok(_) { return none }

  var bytes = List<u8>()
  bytes.reserve(max_bytes)
  match Net.read_some(stream, edit bytes, max_bytes) {
    :ok(0) => none
    :ok(_) => :ok(bytes)
    :closed => :closed
    :broken => :malformed
  }
}
