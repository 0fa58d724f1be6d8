// The record that every encoder keeps of what it has sent, and what FORMAT.md says of that record
// if the format is guarded. None of this is built.

part proofs/sent

import ./cable { are_due, frame_number, line_on, payload_before, shows, slot_index }
import ./format { Format }
import ./guard {
  frame_of, frame_slots, is_sealed, number_count, number_of, piece, seed_of, state_of, wraps,
  wraps_all,
}
import ./line { Line }
import ./reading { LineRead }

// The index of the first slot of a line's band.
pub spec fn band_index(format: Format, line_number: Int) -> Int {
  claim line_number < 0 or result >= 0

  slot_index(format, line_number) - line_number % format.height % format.band_height()
}

// How many lines come out before a slot, on a cable that damages nothing.
pub spec fn lines_before(format: Format, index: Int) -> Int {
  slots = frame_slots(format)
  index / slots * format.height + max(index % slots - format.delay(), 0)
}

// How much of the payloads a decoder can use, once so many bytes have arrived. With guards, that's
// only those of whole slots.
pub spec fn payload_in(format: Format, bytes: Int) -> Int {
  if format.is_guarded() { bytes / format.slot_bytes * format.payload_bytes } else { bytes }
}

pub spec data Sent {
  lines: [LineRead] = [],  // as `last_line` gave them
  payloads: [u8] = [],     // with the bits that are still waiting in the buffer
  wire: [u8] = [],         // what `encode` returned, if the format is guarded
}

pub spec fn Sent.slot_count(self, format: Format) -> Int { slot_index(format, @lines.size) }

pub spec fn Sent.slot(self, format: Format, index: Int) -> [u8] {
  piece(@wire, format.slot_bytes, index)
}

// The controller's state in a slot's guard.
pub spec fn Sent.state(self, format: Format, index: Int) -> u32? {
  slot = @slot(format, index)
  if format.is_guarded() and slot.size == format.slot_bytes { some(state_of(slot)) } else { none }
}

// This is true of all that a guarded encoder has sent.
pub spec fn Sent.is_valid(self, format: Format) -> Bool {
  opaque

  format.is_guarded()
    and @has_guards(format)
    and every line_number, line in @lines { line_on(@payloads, format, line_number) == line }
}

// Whether a caller is given the line with this number.
pub spec fn Sent.is_line(self, line_number: Int, line: Line, format: Format) -> Bool {
  0 <= line_number < @lines.size and shows(line, @lines[line_number], format, line_number)
}

pub spec fn Sent.has_line(self, line: Line, format: Format) -> Bool {
  any line_number in 0..@lines.size { @is_line(line_number, line, format) }
}

// Whether what arrived is just what was sent, from the slot at index `switch` on. Any slots before
// that are undamaged too, but may be from other encoders that are in step with this one. So with a
// `switch` of 0, it's one encoder's cable that damages nothing.
pub spec fn Sent.arrives_intact_from(self, arrived: [u8], format: Format, switch: Int) -> Bool {
  opaque

  size = format.slot_bytes
  0 <= switch <= @slot_count(format)
    and arrived.size <= @wire.size
    and (every at in switch * size..arrived.size { arrived[at] == @wire[at] })
    and (every index in 0..min(switch, arrived.size / size) {
      is_slot_at(piece(arrived, size, index), format, index)
    })
}

// Whether a slot is sealed, and has the number that any encoder gives the one at this index.
pub spec fn is_slot_at(slot: [u8], format: Format, index: Int) -> Bool {
  format.is_guarded()
    and slot.size == format.slot_bytes
    and is_sealed(slot, seed_of(format))
    and number_of(slot) == index % number_count(format)
}

// Whether nothing that arrived passes for a slot, at any byte, unless it's the one that was sent
// with its number. It's the check's job to make that all but certain.
pub spec fn Sent.is_all_that_passes(self, arrived: [u8], format: Format) -> Bool {
  opaque

  every end in format.slot_bytes..arrived.size + 1 {
    @is_sent_if_sealed(arrived[end - format.slot_bytes..end], format)
  }
}

pub spec fn Sent.is_sent_if_sealed(self, slot: [u8], format: Format) -> Bool {
  if format.is_guarded() and slot.size == format.slot_bytes and is_sealed(slot, seed_of(format)) {
    number_of(slot) < @slot_count(format) and slot == @slot(format, number_of(slot))
  } else {
    true
  }
}

// Whether the wire is the payloads, each with its guard.
pub spec fn Sent.has_guards(self, format: Format) -> Bool {
  opaque

  count = @slot_count(format)
  @wire.size == count * format.slot_bytes
    and count * format.payload_bytes <= @payloads.size
    and (every index in 0..count { @has_slot(format, index) })
    and (every line_number in 0..@lines.size { @has_state(format, line_number) })
}

pub spec fn Sent.has_slot(self, format: Format, index: Int) -> Bool {
  payload = piece(@payloads, format.payload_bytes, index)
  wraps(@slot(format, index), payload, format, index % number_count(format))
}

// Whether a line's slot has the state that the line before it left.
pub spec fn Sent.has_state(self, format: Format, line_number: Int) -> Bool {
  require 0 <= line_number < @lines.size

  @state(format, slot_index(format, line_number)) == state_after(@lines[..line_number], format)
}

pub spec fn state_after(lines: [LineRead], format: Format) -> u32 {
  if lines.size % format.height == 0 { 0 } else { lines[lines.size - 1].controller.state() }
}
