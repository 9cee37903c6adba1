// A queue that grows a block at a time. A Deque moves all of its items when it's full, and the
// backlogs of paused readers would all do that in the same turn.

const block_size = 512

pub type BlockQueue<T> {
  blocks: Deque<List<T>> = Deque(),
  // How many of the first block's items have been dropped. They're freed along with it.
  dropped: Size = 0,
  pub readonly size: Size = 0,
  pub readonly items: ProofOnly<List<T>> = proof_only([]),
}
  claim @size == @items.size and @dropped < block_size
  claim @blocks.size == (@dropped + @size).ceil_div(block_size)
  claim every at in 0..@blocks.size {
    @blocks[at].size == min(block_size, @dropped + @size - at * block_size)
  }
  claim every at in 0..@blocks.size {
    every slot in 0..@blocks[at].size {
      index = at * block_size + slot - @dropped
      if 0 <= index < @items.size { identical(@blocks[at][slot], @items[index]) }
    }
  }

pub fn BlockQueue.new<T>() -> BlockQueue<T> {
  claim result.items.is_empty()

  BlockQueue {}
}

pub fn BlockQueue.get(self, index: Int) -> read T? {
  claim identical(result, @items.get(index))

  if not 0 <= index < @size { return none }
  position = @dropped + index
  @blocks[position / block_size][position % block_size]
}

pub fn BlockQueue.push(edit self, take item: T) {
  claim identical(@items, old @items + [old item])

  @items = proof_only(@items + [item])
  if (@dropped + @size) % block_size == 0 {
    var block = List<T>()
    block.reserve(block_size)
    @blocks.push_back(block)
  }

  @blocks[@blocks.size - 1].push(item)
  @size += 1
}

pub fn BlockQueue.drop_first(edit self) {
  proved require @size > 0
  claim identical(@items, (old @items)[1..])

  @items = proof_only(@items[1..])
  @size -= 1
  @dropped += 1
  if @dropped == block_size {
    _ = @blocks.pop_front()
    @dropped = 0
    prove every at in 0..@blocks.size { identical(@blocks[at], (old @blocks)[at + 1]) }
  }
}

test "it agrees with a Deque, across blocks" (steps: List<(u8, u8)>) {
  var queue = BlockQueue.new<Int>(), model = Deque<Int>(), next = 0
  for (pushes, drops) in steps {
    for _ in 0..4 * Int(pushes) {
      next += 1
      queue.push(next)
      model.push_back(next)
    }

    for _ in 0..min(4 * Int(drops), model.size) {
      queue.drop_first()
      model.pop_front()
    }

    for index in -1..=model.size { expect queue.get(index) == model.get(index) }
  }
}
