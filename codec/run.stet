// What a run of sealed slots means, as FORMAT.md says it. None of this is built.

part proofs/run

import ./cable { frame_number, line_on, slot_index, start_of }
import ./controller { Controller }
import ./format { Format }
import ./guard { frame_of, frame_slots, number_count, number_of, state_of }
import ./history { Above }
import ./reading { LineRead, LineStart, read_line }
import ./sent { Sent, band_index, is_slot_at, lines_before, slot_has_frame }

pub spec data Run {
  next_number: Int,              // of the slot that would carry it on
  row: Int,                      // of its next line
  handed_on: LineStart? = none,  // by the line before that, if it was decoded
  payloads: [u8] = [],           // from the next line's slot on
  states: [u32] = [],            // of the same slots
}

// The run that starts at a slot, if that's a band's first.
pub spec fn run_from(slot: [u8], format: Format) -> Run? {
  require format.is_guarded(), slot.size == format.slot_bytes

  row = number_of(slot) % frame_slots(format)
  if row >= format.height or row % format.band_height() != 0 { return none }
  Run { next_number: number_of(slot), row }
}

// The run that a slot carries on or starts, with that slot in it.
pub spec fn run_with(before: Run?, slot: [u8], format: Format) -> Run? {
  require format.is_guarded(), slot.size == format.slot_bytes

  line_number = number_of(slot)
  run = try if before is some(same) and same.next_number == line_number {
    before
  } else {
    run_from(slot, format)
  }

  run.and_slot(slot, format)
}

// The run with one more slot at its end.
pub spec fn Run.and_slot(self, slot: [u8], format: Format) -> Run {
  require format.is_guarded(), slot.size == format.slot_bytes

  Run {
    ..self,
    next_number: @next_number + 1,
    payloads: @payloads + slot[..format.payload_bytes],
    states: @states + [state_of(slot)],
  }
}

// What the next line starts from. A band's first takes nothing from the lines before it.
pub spec fn Run.start(self, format: Format) -> LineStart? {
  if @row % format.band_height() != 0 { return @handed_on }
  LineStart { controller: try Controller.resume(format, try @states.first()), above: Above {} }
}

// The next line, if all of its slots are there and it can be read.
pub spec fn Run.line(self, format: Format) -> LineRead? {
  if @payloads.size < format.payload_window() { return none }
  read_line(@payloads, try @start(format))
}

// What's left once that line has come out. A run ends with its frame.
pub spec fn Run.rest(self, format: Format) -> Run? {
  if @payloads.size < format.payload_window() { return self }
  if @row + 1 == format.height { return none }

  handed_on = if @start(format) is some(start) and @line(format) is some(line) {
    some(start.after(line, format))
  } else {
    none
  }

  Run {
    next_number: @next_number,
    row: @row + 1,
    handed_on,
    payloads: @payloads[format.payload_bytes..],
    states: @states[min(1, @states.size)..],
  }
}

// Whether a run ends just before the slot at `index`, and holds what was sent in those of its slots
// that are at `switch` or later.
pub spec fn Run.matches_sent_up_to(
  self,
  sent: Sent,
  format: Format,
  switch: Int,
  index: Int,
) -> Bool {
  opaque

  place = index % frame_slots(format)
  line_number = index / frame_slots(format) * format.height + @row
  first = index - place + @row
  size = format.payload_bytes
  0 <= index
    and @next_number == index % number_count(format)
    and 0 <= @row < format.height
    and @row <= place <= @row + format.delay()
    and @payloads.size == (place - @row) * size
    and @states.size == place - @row
    and (every at, byte in @payloads {
      first * size + at < switch * size or sent.payloads.get(first * size + at) == byte
    })
    and (every i, state in @states { first + i < switch or sent.state(format, first + i) == state })
    and (@row % format.band_height() == 0
      or first - @row % format.band_height() < switch
      or @handed_on == start_of(sent.payloads, format, line_number))
}

// Whether any run that there is has only slots that were sent with those numbers.
pub spec fn has_only_sent_slots(run: Run?, sent: Sent, format: Format) -> Bool {
  run is not some(found) or found.matches_sent_up_to(sent, format, 0, found.next_number)
}
