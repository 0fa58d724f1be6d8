part of band_reader

// A state that's stored takes the place of none that's still waiting.
proof fn state_is_added(states: [u32], place: Int, count: Int, state: u32) {
  require 0 <= place, 0 <= count < states.size

  spec at = (place + count) % states.size

  claim in_order(states.with_item_at(at, state), place, count + 1)
    == in_order(states, place, count) + [state]
}

proof fn state_is_dropped(states: [u32], place: Int, count: Int) {
  require 0 <= place, 0 <= count, states.size > 0
  claim in_order(states, place + 1, count) == in_order(states, place, count + 1)[1..]
}
