part of cable

pub proof fn first_slot(format: Format) { claim payload_before(format, 0) == 0 }

// From one line to the next is a slot, and after a frame's last, `delay` slots more.
pub proof fn next_slot(format: Format, line_number: Int) {
  spec row = line_number % format.height
  spec is_last = row == format.height - 1

  require 0 <= line_number

  claim (line_number + 1) % format.height == if is_last { 0 } else { row + 1 }
  claim payload_before(format, line_number + 1)
    == payload_before(format, line_number)
      + if is_last { format.payload_window() } else { format.payload_bytes }

  prove (line_number + 1) / format.height == line_number / format.height + Int(is_last)
}

pub proof fn slots_are_in_order(format: Format, earlier: Int, later: Int) {
  require 0 <= earlier <= later
  decreases later - earlier
  claim payload_before(format, earlier) <= payload_before(format, later)

  if earlier < later { slots_are_in_order(format, earlier, later - 1) }
}

// Once a line is due, no later byte changes it, or what the next one starts from.
pub proof fn due_line_is_final(cable: [u8], longer: [u8], format: Format, line_number: Int) {
  require 0 <= line_number,
    cable.is_prefix_of(longer),
    payload_needed(format, line_number) <= cable.size
  decreases line_number
  claim line_on(longer, format, line_number) == line_on(cable, format, line_number)
  claim start_of(longer, format, line_number + 1) == start_of(cable, format, line_number + 1)

  prove window_of(longer, format, line_number) == window_of(cable, format, line_number)

  if line_number > 0 { due_line_is_final(cable, longer, format, line_number - 1) }
}

// What's past a line's window plays no part in it.
pub proof fn window_is_enough(window: [u8], longer: [u8], start: LineStart) {
  spec format = start.controller.format

  require window.size == format.payload_window(), window.is_prefix_of(longer)
  require start.controller.fractions_so_far == 0

  claim read_line(longer, start) == read_line(window, start)

  if read_line(window, start) is not none {
    reading.groups_are_kept(window, longer, start, format.group_count())
  } else if read_line(longer, start) is not none {
    reading.groups_are_kept(longer, window, start, format.group_count())
  }
}

proof fn window_has_bits(cable: [u8], format: Format, line_number: Int) {
  claim every at in 0..8 * format.payload_window() {
    bit_at(window_of(cable, format, line_number), at)
      == bit_at(cable, 8 * payload_before(format, line_number) + at)
  }
}

// A line reads the same, whatever comes after its last bit.
proof fn line_is_kept(a: [u8], b: [u8], format: Format, line_number: Int) {
  require 0 <= line_number
  require line_on(a, format, line_number) is some(line)
    and agree_before(a, b, 8 * payload_before(format, line_number) + line.at)
  decreases line_number
  claim line_on(b, format, line_number) == line_on(a, format, line_number)
  claim start_of(b, format, line_number) == start_of(a, format, line_number)

  if line_number % format.height != 0 {
    next_slot(format, line_number - 1)
    line_is_kept(a, b, format, line_number - 1)
  }

  if start_of(a, format, line_number) is some(start) {
    window_has_bits(a, format, line_number)
    window_has_bits(b, format, line_number)
    reading.groups_are_kept(
      window_of(a, format, line_number),
      window_of(b, format, line_number),
      start,
      format.group_count(),
    )
  }
}

// The encoder's step. Its output starts with the bits that were waiting, and then has one more
// line.
pub proof fn carries_one_more(
  cable: [u8],
  output: [u8],
  format: Format,
  lines: [LineRead],
  start: LineStart,
  line: LineRead,
) {
  spec line_number = lines.size
  spec sent = payload_before(format, line_number)
  spec next = if (line_number + 1) % format.height == 0 {
    frame_start(format)
  } else {
    start.after(line, format)
  }

  require carries(cable, format, lines, start), read_line(output, start) == line
  require output.size >= format.payload_window()
  require every at in 0..start.controller.level {
    bit_at(output, at) == bit_at(cable, 8 * sent + at)
  }

  claim sent <= cable.size and carries(cable[..sent] + output, format, lines + [line], next)

  unfold carries(cable, format, lines, start)
  longer = cable[..sent] + output
  next_slot(format, line_number)
  prove every at in 0..8 * sent + start.controller.level { bit_at(cable, at) == bit_at(longer, at) }

  prove every earlier in 0..line_number {
    line_on(longer, format, earlier) == lines[earlier]
      and start_of(longer, format, earlier) == start_of(cable, format, earlier)
  } by {
    line_is_kept(cable, longer, format, earlier)
  }

  prove start_of(longer, format, line_number) == start by {
    if line_number > 0 { line_is_kept(cable, longer, format, line_number - 1) }
  }

  window_is_enough(window_of(longer, format, line_number), output, start)
}

// Each line that's due in some of the bytes that were sent is one that the cable carries.
pub proof fn due_line_is_carried(
  cable: [u8],
  format: Format,
  lines: [LineRead],
  next: LineStart,
  arrived: [u8],
  line_number: Int,
) {
  require carries(cable, format, lines, next), arrived.is_prefix_of(cable)
  require 0 <= line_number,
    payload_needed(format, line_number) <= arrived.size <= payload_before(format, lines.size)
  claim line_number < lines.size and line_on(arrived, format, line_number) == lines[line_number]

  if line_number >= lines.size { slots_are_in_order(format, lines.size, line_number) }
  due_line_is_final(arrived, cable, format, line_number)
}

// Within a frame, the slots follow one another.
proof fn slots_in_frame(format: Format, line_number: Int, back: Int) {
  require 0 <= line_number, 0 <= back <= line_number % format.height
  decreases back
  claim back <= line_number
    and (line_number - back) % format.height == line_number % format.height - back
  claim payload_before(format, line_number - back)
    == payload_before(format, line_number) - back * format.payload_bytes

  if back > 0 { slots_in_frame(format, line_number, back - 1) }
}

// How many lines are due in the bytes that were sent for so many.
pub proof fn lines_due_from(format: Format, sent: Int, due: Int) {
  spec waiting = min(sent % format.height, format.delay())

  require 0 <= sent, are_due(format, due, payload_before(format, sent))

  claim due == sent - waiting

  slots_in_frame(format, sent, waiting)
  if sent > waiting { next_slot(format, sent - waiting - 1) }
  if due < sent - waiting { slots_are_in_order(format, due, sent - waiting - 1) }
  if due > sent - waiting { slots_are_in_order(format, sent - waiting, due - 1) }
}

// Nothing is above a band's first line.
pub proof fn band_starts_afresh(cable: [u8], format: Format, line_number: Int) {
  spec band_row = line_number % format.height % format.band_height()

  require 0 <= line_number
  decreases line_number

  claim if start_of(cable, format, line_number) is some(start) {
    start.above.row == band_row and (band_row > 0 or start.above == Above {})
  }

  if line_number % format.height > 0 {
    band_starts_afresh(cable, format, line_number - 1)
    next_slot(format, line_number - 1)
  }
}
