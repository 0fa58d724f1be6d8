test "states come out in the order that they went in" (pushes: List<u32?>) {
  capacity = each(1, 2, 4)
  var queue = StateQueue.new(capacity), expected = Deque<u32>()
  for push in pushes {
    if push is some(state) and expected.size < capacity {
      queue.push(state)
      expected.push_back(state)
    } else if expected.pop_front() is some(oldest) {
      expect queue.pop() == oldest
    }

    expect queue.size == expected.size
  }
}
