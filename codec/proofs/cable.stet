part of cable

pub proof fn first_slot(format: Format) { claim payload_before(format, 0) == 0 }

// From one line to the next is a slot, and after a frame's last, `delay` slots more.
pub proof fn next_slot(format: Format, number: Int) {
  spec row = number % format.height
  spec is_last = row == format.height - 1

  require 0 <= number

  claim (number + 1) % format.height == if is_last { 0 } else { row + 1 }
  claim payload_before(format, number + 1)
    == payload_before(format, number)
      + if is_last { format.payload_window() } else { format.payload_bytes }

  prove (number + 1) / format.height == number / format.height + Int(is_last)
}

pub proof fn slots_are_in_order(format: Format, earlier: Int, later: Int) {
  require 0 <= earlier <= later
  decreases later - earlier
  claim payload_before(format, earlier) <= payload_before(format, later)

  if earlier < later { slots_are_in_order(format, earlier, later - 1) }
}

// Once a line is due, no later byte changes it, or what the next one starts from.
pub proof fn due_line_is_final(cable: [u8], longer: [u8], format: Format, number: Int) {
  require 0 <= number, cable.is_prefix_of(longer), payload_needed(format, number) <= cable.size
  decreases number
  claim line_on(longer, format, number) == line_on(cable, format, number)
  claim start_of(longer, format, number + 1) == start_of(cable, format, number + 1)

  prove window_of(longer, format, number) == window_of(cable, format, number)

  if number > 0 { due_line_is_final(cable, longer, format, number - 1) }
}

// What's past a line's window plays no part in it.
pub proof fn window_is_enough(window: [u8], longer: [u8], start: LineStart) {
  spec format = start.controller.format

  require window.size == format.payload_window(), window.is_prefix_of(longer)
  require start.controller.fractions_so_far == 0

  claim read_line(longer, start) == read_line(window, start)

  if read_line(window, start) is not none {
    reading.groups_are_kept(window, longer, start, format.group_count())
  } else if read_line(longer, start) is not none {
    reading.groups_are_kept(longer, window, start, format.group_count())
  }
}

proof fn window_has_bits(cable: [u8], format: Format, number: Int) {
  claim every at in 0..8 * format.payload_window() {
    bit_at(window_of(cable, format, number), at)
      == bit_at(cable, 8 * payload_before(format, number) + at)
  }
}

// A line reads the same, whatever comes after its last bit.
proof fn line_is_kept(a: [u8], b: [u8], format: Format, number: Int) {
  require 0 <= number
  require line_on(a, format, number) is some(line)
    and agree_before(a, b, 8 * payload_before(format, number) + line.at)
  decreases number
  claim line_on(b, format, number) == line_on(a, format, number)
  claim start_of(b, format, number) == start_of(a, format, number)

  if number % format.height != 0 {
    next_slot(format, number - 1)
    line_is_kept(a, b, format, number - 1)
  }

  if start_of(a, format, number) is some(start) {
    window_has_bits(a, format, number)
    window_has_bits(b, format, number)
    reading.groups_are_kept(
      window_of(a, format, number),
      window_of(b, format, number),
      start,
      format.group_count(),
    )
  }
}

// The encoder's step. Its output starts with the bits that were waiting, and then has one more
// line.
pub proof fn carries_one_more(
  cable: [u8],
  output: [u8],
  format: Format,
  lines: [LineRead],
  start: LineStart,
  line: LineRead,
) {
  spec number = lines.size
  spec sent = payload_before(format, number)
  spec next = if (number + 1) % format.height == 0 {
    frame_start(format)
  } else {
    LineStart { controller: line.controller, above: start.above.next(line.pixels, format) }
  }

  require carries(cable, format, lines, start), read_line(output, start) == line
  require output.size >= format.payload_window()
  require every at in 0..start.controller.level {
    bit_at(output, at) == bit_at(cable, 8 * sent + at)
  }

  claim sent <= cable.size and carries(cable[..sent] + output, format, lines + [line], next)

  unfold carries(cable, format, lines, start)
  longer = cable[..sent] + output
  next_slot(format, number)
  prove every at in 0..8 * sent + start.controller.level { bit_at(cable, at) == bit_at(longer, at) }

  prove every earlier in 0..number {
    line_on(longer, format, earlier) == lines[earlier]
      and start_of(longer, format, earlier) == start_of(cable, format, earlier)
  } by {
    line_is_kept(cable, longer, format, earlier)
  }

  prove start_of(longer, format, number) == start by {
    if number > 0 { line_is_kept(cable, longer, format, number - 1) }
  }

  window_is_enough(window_of(longer, format, number), output, start)
}

// Each line that's due in some of the bytes that were sent is one that the cable carries.
pub proof fn due_line_is_carried(
  cable: [u8],
  format: Format,
  lines: [LineRead],
  next: LineStart,
  arrived: [u8],
  number: Int,
) {
  require carries(cable, format, lines, next), arrived.is_prefix_of(cable)
  require 0 <= number,
    payload_needed(format, number) <= arrived.size <= payload_before(format, lines.size)
  claim number < lines.size and line_on(arrived, format, number) == lines[number]

  if number >= lines.size { slots_are_in_order(format, lines.size, number) }
  due_line_is_final(arrived, cable, format, number)
}

// Within a frame, the slots follow one another.
proof fn slots_in_frame(format: Format, number: Int, back: Int) {
  require 0 <= number, 0 <= back <= number % format.height
  decreases back
  claim back <= number and (number - back) % format.height == number % format.height - back
  claim payload_before(format, number - back)
    == payload_before(format, number) - back * format.payload_bytes

  if back > 0 { slots_in_frame(format, number, back - 1) }
}

// How many lines are due in the bytes that were sent for so many.
pub proof fn lines_due_from(format: Format, sent: Int, due: Int) {
  spec waiting = min(sent % format.height, format.delay())

  require 0 <= sent, are_due(format, due, payload_before(format, sent))

  claim due == sent - waiting

  slots_in_frame(format, sent, waiting)
  if sent > waiting { next_slot(format, sent - waiting - 1) }
  if due < sent - waiting { slots_are_in_order(format, due, sent - waiting - 1) }
  if due > sent - waiting { slots_are_in_order(format, sent - waiting, due - 1) }
}

// Nothing is above a band's first line.
pub proof fn band_starts_afresh(cable: [u8], format: Format, number: Int) {
  spec band_row = number % format.height % format.band_height()

  require 0 <= number
  decreases number

  claim if start_of(cable, format, number) is some(start) {
    start.above.row == band_row and (band_row > 0 or start.above == Above {})
  }

  if number % format.height > 0 {
    band_starts_afresh(cable, format, number - 1)
    next_slot(format, number - 1)
  }
}
