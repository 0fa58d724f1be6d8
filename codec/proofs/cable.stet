part of cable

pub proof fn first_slot(format: Format) { claim slot_start(format, 0) == 0 }

// From one line to the next is a slot, and after a frame's last, `delay` slots more.
pub proof fn next_slot(format: Format, number: Int) {
  spec row = number % format.height
  spec is_last = row == format.height - 1

  require 0 <= number

  claim (number + 1) % format.height == if is_last { 0 } else { row + 1 }
  claim slot_start(format, number + 1)
    == slot_start(format, number) + if is_last { format.window_bytes() } else { format.slot_bytes }

  prove (number + 1) / format.height == number / format.height + Int(is_last)
  unfold slot_start(format, number)
  unfold slot_start(format, number + 1)
}

pub proof fn slots_are_in_order(format: Format, earlier: Int, later: Int) {
  require 0 <= earlier <= later
  decreases later - earlier
  claim slot_start(format, earlier) <= slot_start(format, later)

  if earlier < later {
    slots_are_in_order(format, earlier, later - 1)
    next_slot(format, later - 1)
  }
}

// Once a line is due, no later byte changes it, or what the next one starts from.
pub proof fn due_line_is_final(cable: [u8], longer: [u8], format: Format, number: Int) {
  require 0 <= number, cable.is_prefix_of(longer), due_at(format, number) <= cable.size
  decreases number
  claim line_on(longer, format, number) == line_on(cable, format, number)
  claim start_of(longer, format, number + 1) == start_of(cable, format, number + 1)

  prove window_of(longer, format, number) == window_of(cable, format, number)

  if number > 0 {
    next_slot(format, number - 1)
    due_line_is_final(cable, longer, format, number - 1)
  }
}

// What's past a line's window plays no part in it.
pub proof fn window_is_enough(window: [u8], longer: [u8], start: LineStart) {
  spec format = start.controller.format

  require window.size == format.window_bytes(), window.is_prefix_of(longer)
  require start.controller.fractions_so_far == 0

  claim read_line(longer, start) == read_line(window, start)

  prove agree_before(window, longer, 8 * window.size)
  if read_line(window, start) is not none {
    reading.groups_are_kept(window, longer, start, format.group_count())
  } else if read_line(longer, start) is not none {
    reading.groups_are_kept(longer, window, start, format.group_count())
  }
}
