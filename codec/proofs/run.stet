part of run

// A band's first slot starts a run from just what the encoder had.
proof fn sent_slot_starts_run(sent: Sent, format: Format, index: Int) {
  spec row = index % frame_slots(format)
  spec number = index / frame_slots(format) * format.height + row
  spec slot = sent.slot(format, index)

  require sent.is_valid(format), 0 <= index < sent.slot_count(format)

  claim slot.size == format.slot_bytes
  claim if row < format.height and row % format.band_height() == 0 {
    run_from(slot, format) is some(run) and run.is_before(sent, format, index)
  } else {
    run_from(slot, format) is none
  }

  sent.slot_is_sealed(format, index)
  guard.place_is_kept(format, index)
  if row < format.height and row % format.band_height() == 0 {
    sent.line_is_sent(format, index, row)
    prove sent.has_state(format, number)
    cable.band_starts_afresh(sent.payloads, format, number)
    if row > 0 {
      prove line_on(sent.payloads, format, number - 1) == sent.lines[number - 1]
    }

    if start_of(sent.payloads, format, number) is some(start) {
      prove state_of(slot) == start.controller.state()
      start.controller.resumes()
    }
  }
}

// The next slot that was sent gives the line that comes out with it, and the run goes on to the end
// of the frame.
proof fn sent_slot_goes_on(sent: Sent, format: Format, index: Int, run: Run) {
  spec place = index % frame_slots(format)
  spec number = index / frame_slots(format) * format.height + run.row
  spec slot = sent.slot(format, index)

  require sent.is_valid(format),
    0 <= index < sent.slot_count(format),
    slot.size == format.slot_bytes
  require run.is_before(sent, format, index)

  spec longer = Run {
    ..run,
    next_number: run.next_number + 1,
    payloads: run.payloads + slot[..format.payload_bytes],
  }

  claim 0 <= number < sent.lines.size and number % format.height == run.row
  claim if place == run.row + format.delay() {
    longer.line(format) == sent.lines[number] and number == lines_before(format, index)
  } else {
    longer.line(format) is none
  }

  claim if longer.rest(format) is some(rest) {
    place + 1 < frame_slots(format)
      and rest.is_before(sent, format, index + 1)
      and rest.row == run.row + Int(place == run.row + format.delay())
  } else {
    place + 1 == frame_slots(format)
  }

  unfold run.is_before(sent, format, index)
  sent.slot_is_sealed(format, index)
  sent.line_is_sent(format, index, run.row)
  prove longer.payloads
    == sent.payloads[slot_start(format, number)..(index + 1) * format.payload_bytes]
  prove (longer.payloads.size < format.payload_window()) == (place < run.row + format.delay())
  prove line_on(sent.payloads, format, number) == sent.lines[number]
  cable.next_slot(format, number)
  guard.next_place(format, index)
  if place + 1 < frame_slots(format) { guard.next_in_frame(format, index) }
}

// What a decoder does with a slot that was sent, given that its run can't be mistaken for another.
pub proof fn sent_slot_is_read(sent: Sent, format: Format, index: Int, before: Run?) {
  spec place = index % frame_slots(format)
  spec slot = sent.slot(format, index)
  spec goes_on = before is some(run) and run.next_number == index % number_count(format)

  require sent.is_valid(format), 0 <= index < sent.slot_count(format)
  require format.is_guarded(), slot.size == format.slot_bytes
  require not goes_on or (before is some(run) and run.is_before(sent, format, index))

  spec longer = run_with(before, slot, format)
  spec number = lines_before(format, index)

  claim if longer is some(run) and run.line(format) is some(line) {
    0 <= number < sent.lines.size
      and line == sent.lines[number]
      and run.row == number % format.height
  }

  claim if longer is some(run) and run.rest(format) is some(rest) {
    rest.is_before(sent, format, index + 1) and rest.next_number == index % number_count(format) + 1
  }

  // From a frame's first slot on, no line is lost.
  claim if place == 0
      or (goes_on and before is some(whole) and whole.row == max(place - format.delay(), 0)) {
    longer is some(run)
      and (run.line(format) is none) == (place < format.delay())
      and if run.rest(format) is some(rest) {
        place + 1 < frame_slots(format) and rest.row == max(place + 1 - format.delay(), 0)
      } else {
        place + 1 == frame_slots(format)
      }
  }

  sent.slot_is_sealed(format, index)
  sent_slot_starts_run(sent, format, index)
  if (if goes_on { before } else { run_from(slot, format) }) is some(run) {
    sent_slot_goes_on(sent, format, index, run)
  }
}
