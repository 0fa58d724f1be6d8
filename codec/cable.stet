// Where each line is on the cable, and what it is, as FORMAT.md says it. None of this is built.
//
// A cable here is all the slots' payloads so far, with any guards left out. A line's number and a
// slot's index both count from 0 through all of its frames.

part proofs/cable

import cursor/low_bits { bit_at }
import ./bits { agree_before }
import ./controller { Controller }
import ./format { Format }
import ./history { Above }
import ./line { Line }
import ./reading { LineRead, LineStart, read_line }

// The index of the slot that's sent as a line goes in. Each frame has `delay` more slots than
// lines.
pub spec fn slot_index(format: Format, line_number: Int) -> Int {
  opaque

  claim result >= 0 and result >= line_number

  lines = max(line_number, 0)
  lines + lines / format.height * format.delay()
}

// How many bytes of payload come before that slot.
pub spec fn payload_before(format: Format, line_number: Int) -> Int {
  opaque

  claim result >= 0 and result >= line_number

  slot_index(format, line_number) * format.payload_bytes
}

// A line comes out once this many bytes of payload have arrived, which is `delay` slots after its
// own.
pub spec fn payload_needed(format: Format, line_number: Int) -> Int {
  payload_before(format, line_number) + format.payload_window()
}

// Whether just that many lines are due, once so many bytes of payload have arrived.
pub spec fn are_due(format: Format, lines: Int, payload: Int) -> Bool {
  0 <= lines
    and (lines == 0 or payload_needed(format, lines - 1) <= payload)
    and payload < payload_needed(format, lines)
}

// The slots that a line's bits lie in.
pub spec fn window_of(cable: [u8], format: Format, line_number: Int) -> [u8] {
  cable[
    min(payload_before(format, line_number), cable.size)..min(
      payload_needed(format, line_number),
      cable.size,
    )
  ]
}

// A frame starts with an empty buffer, and owes nothing to the one before.
pub spec fn frame_start(format: Format) -> LineStart {
  LineStart { controller: Controller.new(format), above: Above {} }
}

// What a line starts from. It's none if an earlier line of its frame can't be read.
pub spec fn start_of(cable: [u8], format: Format, line_number: Int) -> LineStart? {
  decreases line_number
  claim if result is some(start) {
    start.controller.format == format and start.controller.fractions_so_far == 0
  }

  if line_number <= 0 or line_number % format.height == 0 { return frame_start(format) }

  start = try start_of(cable, format, line_number - 1)
  line = try read_line(window_of(cable, format, line_number - 1), start)
  start.after(line, format)
}

// The line with this number. It's none if it's lost.
pub spec fn line_on(cable: [u8], format: Format, line_number: Int) -> LineRead? {
  read_line(window_of(cable, format, line_number), try start_of(cable, format, line_number))
}

// The number of a line's frame, which goes back to 0 after all the frames whose slots 32 bits can
// count. Only a guarded format has one.
pub spec fn frame_number(format: Format, line_number: Int) -> Int? {
  if not format.is_guarded() { return none }
  line_number / format.height % ((1 << 32) / (format.height + format.delay()))
}

// Whether a caller is given the line's frame and row, and the pixels and settings that were read.
pub spec fn shows(line: Line, read: LineRead, format: Format, line_number: Int) -> Bool {
  line.frame == frame_number(format, line_number)
    and line.row == line_number % format.height
    and line.pixels.size == format.width
    and line.pixels.is_prefix_of(read.pixels)
    and line.groups == read.groups
}

// Whether the cable has these lines, and then what the next one starts from. It includes the bits
// that are waiting in the buffer, and whatever follows those plays no part.
pub spec fn carries(cable: [u8], format: Format, lines: [LineRead], next: LineStart) -> Bool {
  opaque

  sent = payload_before(format, lines.size)
  sent <= cable.size
    and start_of(cable, format, lines.size) == next
    and every line_number, line in lines {
      line_on(cable, format, line_number) == line
        and 8 * payload_before(format, line_number) + line.at <= 8 * sent + next.controller.level
    }
}
