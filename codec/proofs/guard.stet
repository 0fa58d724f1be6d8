part of guard

// Going back to 0 doesn't change a slot's place in its frame.
pub proof fn place_is_kept(format: Format, number: Int) {
  require 0 <= number
  claim number % number_count(format) % frame_slots(format) == number % frame_slots(format)

  spec frames = number_count(format) / frame_slots(format)
  prove number % number_count(format)
    == number - number / number_count(format) * frames * frame_slots(format)
}

// A frame's numbers all come before those that go back to 0.
pub proof fn frame_fits(format: Format, number: Int) {
  require 0 <= number < number_count(format)
  claim number - number % frame_slots(format) + frame_slots(format) <= number_count(format)

  prove number / frame_slots(format) < number_count(format) / frame_slots(format)
}

pub proof fn next_place(format: Format, number: Int) {
  spec place = number % frame_slots(format)

  require 0 <= number

  claim (number + 1) % frame_slots(format)
    == if place + 1 < frame_slots(format) { place + 1 } else { 0 }
}
