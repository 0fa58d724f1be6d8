part of sent

// A line's slot is at its row's place in a frame, and the next line's follows it or the pause.
pub proof fn index_of_line(format: Format, line_number: Int) {
  spec row = line_number % format.height

  require 0 <= line_number

  claim slot_index(format, line_number) % frame_slots(format) == row
  claim slot_index(format, line_number) / frame_slots(format) == line_number / format.height
  claim slot_index(format, line_number + 1)
    == slot_index(format, line_number)
      + if row == format.height - 1 { 1 + format.delay() } else { 1 }

  prove (line_number + 1) / format.height
    == line_number / format.height + Int(row == format.height - 1)
}

// Each slot of a line's frame has that frame's number.
pub proof fn slot_has_frame(format: Format, index: Int, line_number: Int) {
  require format.is_guarded(),
    0 <= index,
    index / frame_slots(format) == line_number / format.height
  claim frame_number(format, line_number) == frame_of(format, u32(index % number_count(format)))

  guard.frames_go_round(index, frame_slots(format), (1 << 32) / frame_slots(format))
}

// The numbers of the slots that are sent for a line follow one another, and give its frame's
// number.
pub proof fn numbers_of_line(format: Format, line_number: Int) {
  spec first = slot_index(format, line_number) % number_count(format)
  spec count = slot_index(format, line_number + 1) - slot_index(format, line_number)

  require format.is_guarded(), 0 <= line_number

  claim first + count <= number_count(format)
  claim (first + count) % number_count(format)
    == slot_index(format, line_number + 1) % number_count(format)
  claim frame_number(format, line_number) == frame_of(format, u32(first))

  index_of_line(format, line_number)
  guard.place_is_kept(format, slot_index(format, line_number))
  slot_has_frame(format, slot_index(format, line_number), line_number)

  // They can't go back to 0 in the middle of a frame.
  guard.frame_fits(format, first)
}

// The encoder's step. `slots` are the payloads that start `output`, each with its guard.
pub proof fn guards_one_more(
  sent: Sent,
  format: Format,
  line: LineRead,
  output: [u8],
  slots: [u8],
) {
  spec first = sent.slot_count(format)
  spec count = slot_index(format, sent.lines.size + 1) - first
  spec size = format.slot_bytes
  spec payload = format.payload_bytes
  spec state = state_after(sent.lines, format)

  require format.is_guarded(), sent.has_guards(format), first * payload <= sent.payloads.size
  require count * payload <= output.size
  require first % number_count(format) + count <= number_count(format)
  require wraps_all(slots, output, format, first % number_count(format), state, count)

  spec next = Sent {
    lines: sent.lines + [line],
    payloads: sent.payloads[..first * payload] + output,
    wire: sent.wire + slots,
  }

  claim next.has_guards(format)

  prove every index in 0..first + count { next.has_slot(format, index) } by {
    guard.piece_of_join(sent.wire, slots, size, first, index)
  }

  prove every line_number in 0..next.lines.size { next.has_state(format, line_number) } by {
    guard.piece_of_join(sent.wire, slots, size, first, slot_index(format, line_number))
  }
}

pub proof fn Sent.slot_is_sealed(self, format: Format, index: Int) {
  spec slot = @slot(format, index)
  spec size = format.slot_bytes
  spec payload = format.payload_bytes

  require @is_valid(format), 0 <= index < @slot_count(format)

  claim format.is_guarded()
    and (index + 1) * size <= @wire.size
    and (index + 1) * payload <= @payloads.size
  claim slot == @wire[index * size..(index + 1) * size] and slot.size == size
  claim guard.is_sealed(slot, guard.seed_of(format))
    and guard.number_of(slot) == index % number_count(format)
  claim slot[..payload] == @payloads[index * payload..(index + 1) * payload]

  prove @has_slot(format, index)
}

// A row of a slot's frame has been coded, if it's no later than that slot.
pub proof fn Sent.line_is_sent(self, format: Format, index: Int, row: Int) {
  spec line_number = index / frame_slots(format) * format.height + row

  require 0 <= index < @slot_count(format),
    0 <= row < format.height,
    row <= index % frame_slots(format)

  claim 0 <= line_number < @lines.size and line_number % format.height == row
  claim slot_index(format, line_number) == index - index % frame_slots(format) + row
}

pub proof fn Sent.intact_with_no_switch(self, arrived: [u8], format: Format) {
  require @is_valid(format), arrived.is_prefix_of(@wire)
  claim @arrives_intact_from(arrived, format, 0)
}

pub proof fn Sent.intact_after_switch(
  self,
  first: Sent,
  arrived: [u8],
  format: Format,
  switch: Int,
) {
  spec size = format.slot_bytes
  spec cut = switch * size

  require @is_valid(format), first.is_valid(format), 0 <= switch
  require cut <= first.wire.size, cut <= @wire.size
  require arrived.is_prefix_of(first.wire[..cut] + @wire[cut..])

  claim @arrives_intact_from(arrived, format, switch)

  prove every index in 0..min(switch, arrived.size / size) {
    is_slot_at(piece(arrived, size, index), format, index)
  } by {
    first.slot_is_sealed(format, index)
  }
}

pub proof fn Sent.intact_in_prefix(self, start: [u8], arrived: [u8], format: Format, switch: Int) {
  spec size = format.slot_bytes

  require start.is_prefix_of(arrived), @arrives_intact_from(arrived, format, switch)

  claim @arrives_intact_from(start, format, switch)

  prove every index in 0..start.size / size {
    piece(start, size, index) == piece(arrived, size, index)
  }
}

pub proof fn Sent.last_slot_is_due(self, arrived: [u8], format: Format, switch: Int, index: Int) {
  require @is_valid(format), @arrives_intact_from(arrived, format, switch), 0 <= index
  require arrived.size == (index + 1) * format.slot_bytes

  spec slot = arrived[arrived.size - format.slot_bytes..]

  claim 0 <= switch and index < @slot_count(format) and is_slot_at(slot, format, index)
  claim index < switch or slot == @slot(format, index)

  prove slot == piece(arrived, format.slot_bytes, index)
  @slot_is_sealed(format, index)
}

pub proof fn Sent.passes_in_prefix(self, start: [u8], arrived: [u8], format: Format) {
  require start.is_prefix_of(arrived), @is_all_that_passes(arrived, format)
  claim @is_all_that_passes(start, format)
}

pub proof fn Sent.last_slot_passes(self, arrived: [u8], format: Format) {
  require @is_all_that_passes(arrived, format), format.slot_bytes <= arrived.size
  claim @is_sent_if_sealed(arrived[arrived.size - format.slot_bytes..arrived.size], format)
}

// A line comes out with each slot of a frame but its first `delay`.
pub proof fn one_more_slot(format: Format, index: Int) {
  spec place = index % frame_slots(format)

  require 0 <= index

  claim lines_before(format, index + 1)
    == lines_before(format, index) + Int(place >= format.delay())
}

// The lines that come out before a slot are just those that are due by then.
pub proof fn lines_before_are_due(format: Format, index: Int) {
  spec lines = lines_before(format, index)
  spec place = index % frame_slots(format)
  spec row = max(place - format.delay(), 0)

  require 0 <= index

  claim are_due(format, lines, index * format.payload_bytes)

  prove lines / format.height == index / frame_slots(format) and lines % format.height == row
  prove slot_index(format, lines) == index - place + row
  if lines > 0 { cable.next_slot(format, lines - 1) }
}

pub proof fn payload_of_lines(format: Format, lines: Int, bytes: Int) {
  require bytes == slot_index(format, lines) * format.slot_bytes
  claim payload_in(format, bytes) == payload_before(format, lines)
}
