// How far a reader has really read. What was sent to it says too little, since a socket can hold
// thousands of updates that a stuck reader has never seen.
import ./gauge { Charge }
import ./journal { Point }

// `end_charge` is the charge for all the writes up to the batch's last. A reader that has read
// those has the list at `point`.
pub data Batch { end_charge: Charge, point: Point? }

pub type Progress {
  // The latest list that the reader is known to have.
  pub readonly point: Point? = none,
  pub readonly total_charge: Charge = 0,
  pub readonly unconfirmed: Deque<Batch> = Deque(),
}
  claim charges_rise(@unconfirmed, @total_charge)

spec fn charges_rise(batches: Deque<Batch>, total_charge: Charge) -> Bool {
  every later in 0..batches.size {
    batches[later].end_charge <= total_charge
      and every earlier in 0..later { batches[earlier].end_charge <= batches[later].end_charge }
  }
}

// The list that the reader will have once it has emptied its socket.
pub spec fn Progress.last_sent(self) -> Point? {
  if @unconfirmed.last() is some(batch) { batch.point } else { @point }
}

pub fn Progress.new() -> Progress {
  claim result.point is none and result.unconfirmed.is_empty()

  Progress {}
}

pub fn Progress.add_write(edit self, charge: Charge) {
  proved require charge >= 0
  claim @total_charge == old @total_charge + charge
  claim @point == old @point and @unconfirmed == old @unconfirmed

  @total_charge += charge
}

pub fn Progress.end_batch(edit self, point: Point?) {
  claim @unconfirmed.items()
    == (old @unconfirmed).items() + [Batch { end_charge: @total_charge, point }]
  claim @point == old @point and @total_charge == old @total_charge

  @unconfirmed.push_back(Batch { end_charge: @total_charge, point })
}

// Takes in the news that the socket is still charged this much.
pub fn Progress.confirm(edit self, unread: Charge) {
  // The reader gets no credit for a batch that it may not have finished.
  claim @point == old @point or any at in 0..(old @unconfirmed).size {
    (old @unconfirmed)[at].point == @point
      and (old @unconfirmed)[at].end_charge + unread <= @total_charge
  }

  // It gets credit for every batch that it has finished.
  claim @total_charge == old @total_charge
  claim every at, batch in (old @unconfirmed).items() {
    finished = (old @unconfirmed).size - @unconfirmed.size
    (at < finished) == (batch.end_charge + unread <= @total_charge)
      and (at != finished - 1 or @point == batch.point)
      and (at < finished or @unconfirmed.get(at - finished) == batch)
  }

  claim if @unconfirmed.first() is some(oldest) { oldest.end_charge + unread > @total_charge }
  claim if unread == 0 { @point == (old self).last_sent() }
  claim @last_sent() == (old self).last_sent()

  spec all = @unconfirmed
  while @unconfirmed.first() is some(batch) and batch.end_charge + unread <= @total_charge {
    invariant @unconfirmed.size <= all.size and charges_rise(@unconfirmed, @total_charge)

    // The reader is credited with the last batch that was taken off.
    invariant @point
      == if @unconfirmed.size == all.size {
        old @point
      } else {
        all[all.size - @unconfirmed.size - 1].point
      }

    invariant every at in 0..@unconfirmed.size {
      @unconfirmed[at] == all[all.size - @unconfirmed.size + at]
    }

    @point = batch.point
    @unconfirmed.pop_front()
  }
}

test "a batch counts once all of it has been read" {
  var progress = Progress.new()
  writes = each(1, 2)
  for version in 1..=3 {
    for _ in 0..writes { progress.add_write(Charge(10 / writes)) }
    progress.end_batch(Point { version, sequence: version })
  }

  progress.confirm(21)
  expect progress.point is none
  progress.confirm(10)
  expect progress.point?.version == 2

  // If a write was charged more than was measured, the kernel's figure can exceed the total.
  progress.confirm(768)
  expect progress.point?.version == 2
  progress.confirm(0)
  expect progress.point?.version == 3 and progress.unconfirmed.is_empty()
}
