// How far a reader has really read. What was sent to it says too little, since a socket can hold
// thousands of updates that a stuck reader has never seen.
import ./cursor { Point }

// A reader that has read `end_offset` bytes has the list at `point`.
pub data Batch { end_offset: Size, point: Point? }

pub type Progress {
  // The latest list that the reader is known to have.
  pub readonly point: Point? = none,
  pub readonly sent_bytes: Size = 0,
  pub readonly unconfirmed: Deque<Batch> = Deque(),
}

pub fn Progress.new() -> Progress { Progress {} }

pub fn Progress.add_batch(edit self, bytes: Size, point: Point?) {
  @sent_bytes += bytes
  @unconfirmed.push_back(Batch { end_offset: @sent_bytes, point })
}

// Takes in the news that at most this much of what was sent is still unread.
pub fn Progress.confirm(edit self, max_unread_bytes: Size) {
  // The reader gets no credit for a batch that it may not have finished.
  claim @point == old @point or any at in 0..(old @unconfirmed).size {
    (old @unconfirmed)[at].point == @point
      and (old @unconfirmed)[at].end_offset + max_unread_bytes <= @sent_bytes
  }

  spec all = @unconfirmed
  while @unconfirmed.first() is some(batch) and batch.end_offset <= @sent_bytes - max_unread_bytes {
    invariant @unconfirmed.size <= all.size
    invariant every at in 0..@unconfirmed.size {
      @unconfirmed[at] == all[all.size - @unconfirmed.size + at]
    }

    @point = batch.point
    @unconfirmed.pop_front()
  }
}

test "a batch counts once all of it has been read" {
  var progress = Progress.new()
  for version in 1..=3 { progress.add_batch(10, Point { version, sequence: version }) }

  progress.confirm(21)
  expect progress.point is none
  progress.confirm(10)
  expect progress.point?.version == 2

  // The kernel's figure includes its own overhead, so it can exceed all that was sent.
  progress.confirm(768)
  expect progress.point?.version == 2
  progress.confirm(0)
  expect progress.point?.version == 3 and progress.unconfirmed.is_empty()
}
