part of run

// The state in a band's first slot is all that the encoder had as it started that band.
proof fn band_starts_from_state(sent: Sent, format: Format, line_number: Int) {
  require sent.is_valid(format), 0 <= line_number < sent.lines.size
  require line_number % format.height % format.band_height() == 0

  claim sent.state(format, slot_index(format, line_number)) is some(state)
    and Controller.resume(format, state) is some(controller)
    and start_of(sent.payloads, format, line_number) == LineStart { controller, above: Above {} }

  prove sent.has_state(format, line_number)
  prove line_on(sent.payloads, format, line_number) == sent.lines[line_number]

  cable.band_starts_afresh(sent.payloads, format, line_number)
  if line_number % format.height > 0 {
    prove line_on(sent.payloads, format, line_number - 1) == sent.lines[line_number - 1]
  }

  if start_of(sent.payloads, format, line_number) is some(start) {
    prove sent.state(format, slot_index(format, line_number)) == start.controller.state()
    start.controller.resumes()
  }
}

// The next slot gives the line that comes out with it, if that line's band is from the switch on.
// Either way, the run goes on to the end of the frame.
proof fn slot_goes_on(sent: Sent, format: Format, switch: Int, index: Int, slot: [u8], run: Run) {
  spec place = index % frame_slots(format)
  spec line_number = index / frame_slots(format) * format.height + run.row
  spec first = index - place + run.row
  spec size = format.payload_bytes

  require sent.is_valid(format), 0 <= index < sent.slot_count(format)
  require is_slot_at(slot, format, index), index < switch or slot == sent.slot(format, index)
  require run.matches_sent_up_to(sent, format, switch, index)

  spec longer = run.and_slot(slot, format)

  claim 0 <= line_number < sent.lines.size and line_number % format.height == run.row
  claim if place == run.row + format.delay() {
    line_number == lines_before(format, index)
      and (band_index(format, line_number) < switch
        or longer.line(format) == sent.lines[line_number])
  } else {
    longer.line(format) is none
  }

  claim if longer.rest(format) is some(rest) {
    place + 1 < frame_slots(format)
      and rest.matches_sent_up_to(sent, format, switch, index + 1)
      and rest.row == run.row + Int(place == run.row + format.delay())
  } else {
    place + 1 == frame_slots(format)
  }

  sent.slot_is_sealed(format, index)
  sent.line_is_sent(format, index, run.row)
  prove every at, byte in longer.payloads {
    first * size + at < switch * size or sent.payloads.get(first * size + at) == byte
  }

  prove every i, state in longer.states {
    first + i < switch or sent.state(format, first + i) == state
  }

  prove (longer.payloads.size < format.payload_window()) == (place < run.row + format.delay())
  cable.next_slot(format, line_number)

  // Such a line starts from what the encoder had, and has the same bytes, so it reads the same.
  if place == run.row + format.delay() and band_index(format, line_number) >= switch {
    if run.row % format.band_height() == 0 { band_starts_from_state(sent, format, line_number) }
    prove longer.start(format) == start_of(sent.payloads, format, line_number)
    prove longer.payloads == cable.window_of(sent.payloads, format, line_number)
    prove line_on(sent.payloads, format, line_number) == sent.lines[line_number]
  }

  guard.next_place(format, index)
  if place + 1 < frame_slots(format) { guard.next_in_frame(format, index) }
}

// What a decoder does with the slot at this index, given that its run can't be mistaken for
// another.
pub proof fn slot_is_read(
  sent: Sent,
  format: Format,
  switch: Int,
  index: Int,
  slot: [u8],
  before: Run?,
) {
  spec place = index % frame_slots(format)
  spec goes_on = before is some(run) and run.next_number == index % number_count(format)

  require sent.is_valid(format), 0 <= index < sent.slot_count(format)
  require is_slot_at(slot, format, index), index < switch or slot == sent.slot(format, index)
  require not goes_on
    or (before is some(run) and run.matches_sent_up_to(sent, format, switch, index))

  spec longer = run_with(before, slot, format)
  spec line_number = lines_before(format, index)
  spec is_after_switch = band_index(format, line_number) >= switch

  claim if is_after_switch and longer is some(run) and run.line(format) is some(line) {
    0 <= line_number < sent.lines.size
      and line == sent.lines[line_number]
      and run.row == line_number % format.height
      and frame_of(format, number_of(slot)) == frame_number(format, line_number)
  }

  claim if longer is some(run) and run.rest(format) is some(rest) {
    rest.matches_sent_up_to(sent, format, switch, index + 1)
      and rest.next_number == index % number_count(format) + 1
  }

  // If the run is from a frame's first slot on, no line after the switch is lost.
  claim if place == 0
      or (goes_on and before is some(whole) and whole.row == max(place - format.delay(), 0)) {
    longer is some(run)
      and (not is_after_switch or (run.line(format) is none) == (place < format.delay()))
      and if run.rest(format) is some(rest) {
        place + 1 < frame_slots(format) and rest.row == max(place + 1 - format.delay(), 0)
      } else {
        place + 1 == frame_slots(format)
      }
  }

  guard.place_is_kept(format, index)
  slot_has_frame(format, index, line_number)
  if (if goes_on { before } else { run_from(slot, format) }) is some(run) {
    slot_goes_on(sent, format, switch, index, slot, run)
  }
}
