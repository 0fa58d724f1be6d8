// A queue of the controller states that guards carry. Unlike a Deque, it's proved not to allocate.

pub type StateQueue { ring: List<u32>, first: Size = 0, pub readonly size: Size = 0 }
  where first < ring.size, size <= ring.size

pub spec fn StateQueue.capacity(self) -> Int { @ring.size }
pub spec fn StateQueue.items(self) -> [u32] { (@ring[@first..] + @ring[..@first])[..@size] }

pub fn StateQueue.new(capacity: Size) -> StateQueue {
  require capacity > 0
  claim result.capacity() == capacity and result.items() == []

  StateQueue { ring: List.filled(capacity, 0) }
}

pub fn StateQueue.push(edit self, state: u32) {
  proved require @size < @capacity()
  claim @capacity() == (old self).capacity() and @items() == (old self).items() + [state]

  end = @first + @size
  @ring[if end < @ring.size { end } else { end - @ring.size }] = state
  @size += 1
}

pub fn StateQueue.pop(edit self) -> u32 {
  proved require @size > 0
  claim @capacity() == (old self).capacity()
  claim result == (old self).items()[0] and @items() == (old self).items()[1..]

  state = @ring[@first]
  @first = if @first + 1 < @ring.size { @first + 1 } else { 0 }
  @size -= 1
  state
}

pub fn StateQueue.clear(edit self) { @size = 0 }
