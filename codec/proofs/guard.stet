part of guard

// Going back to 0 doesn't change a slot's place in its frame.
pub proof fn place_is_kept(format: Format, index: Int) {
  require 0 <= index
  claim index % number_count(format) % frame_slots(format) == index % frame_slots(format)
}

// Frames' numbers go back to 0 just when the slots' do.
pub proof fn frames_go_round(index: Int, slots: Int, frames: Int) {
  require 0 <= index, 0 < slots, 0 < frames
  claim index % (frames * slots) / slots == index / slots % frames
}

// A frame's numbers all come before those that go back to 0.
pub proof fn frame_fits(format: Format, slot_number: Int) {
  require 0 <= slot_number < number_count(format)
  claim slot_number - slot_number % frame_slots(format) + frame_slots(format)
    <= number_count(format)
}

pub proof fn next_place(format: Format, index: Int) {
  spec place = index % frame_slots(format)

  require 0 <= index

  claim (index + 1) % frame_slots(format)
    == if place + 1 < frame_slots(format) { place + 1 } else { 0 }
}

// The pieces of `a`'s first `count`, and then those of `b`.
pub proof fn piece_of_join(a: [u8], b: [u8], size: Int, count: Int, index: Int) {
  require 0 < size, 0 <= count, count * size <= a.size, 0 <= index
  claim piece(a[..count * size] + b, size, index)
    == if index < count { piece(a, size, index) } else { piece(b, size, index - count) }
}

pub proof fn pieces_of_start(bytes: [u8], size: Int, count: Int) {
  require 0 < size, 0 < count, count * size <= bytes.size
  claim every i in 0..count {
    piece(bytes[..count * size], size, i) == piece(bytes, size, i)
  }

  claim piece(bytes, size, 0) == bytes[..size]
}

// Counting on from a slot's number gives the same as counting from the very first slot.
pub proof fn numbers_count_on(format: Format, index: Int, more: Int) {
  spec count = number_count(format)

  require 0 <= index, 0 <= more

  claim (index % count + more) % count == (index + more) % count
}

pub proof fn next_in_frame(format: Format, index: Int) {
  require 0 <= index, index % frame_slots(format) + 1 < frame_slots(format)
  claim (index + 1) / frame_slots(format) == index / frame_slots(format)
  claim (index + 1) % number_count(format) == index % number_count(format) + 1
}
