// Decodes lines from a guarded cable's sealed slots.
//
// It reads a run of slots, which starts with a band's first and goes on while their numbers follow
// one another, as far as the end of the frame. A run may have slots of several encoders, so each
// band starts afresh from the state in its own first slot, and owes nothing to the band before.

part proofs/band_reader

import ./cable
import ./controller { Controller }
import ./format { Format }
import ./guard { frame_of, frame_slots, number_of, state_of }
import ./history { History }
import ./line { Group, Line, keeps_limits }
import ./line_reader { decode_groups }
import ./packing { group_reach }
import ./reading { LineStart }
import ./run { Run, run_from, run_with }

pub type BandReader {
  pub readonly format: Format,
  controller: Controller,
  history: History,
  groups: List<Group>,
  window: List<u8>,  // the payloads, from that of the slot that was sent as the next line went in
  states: List<u32>,  // of the same slots, each at its place in the frame, modulo the list's size
  waiting: Size = 0,  // how many slots those are
  next_number: Int? = none,  // of the slot that would carry on the run, if there is one
  is_band_readable: Bool = false,
  last_frame: Int = 0,
} where waiting <= format.delay(), states.size == 1 + format.delay()
  claim @controller.format == @format and @history.format == @format
  claim @groups.size == @format.group_count()
    and @window.size == @format.payload_window() + group_reach
  claim not @is_band_readable or @controller.fractions_so_far == 0
  claim if @next_number is some(slot_number) {
    0 <= slot_number and slot_number % frame_slots(@format) == @history.row + @waiting
  }

pub spec fn BandReader.run(self) -> Run? {
  Run {
    next_number: try @next_number,
    row: @history.row,
    handed_on: line_start(@controller, @history, @is_band_readable),
    payloads: @window[..@waiting * @format.payload_bytes],
    states: in_order(@states, @history.row, @waiting),
  }
}

spec fn line_start(controller: Controller, history: History, is_readable: Bool) -> LineStart? {
  if is_readable { some(LineStart { controller, above: history.lines_above() }) } else { none }
}

// The states of so many slots, from the one at this place in the frame.
spec fn in_order(states: [u32], place: Int, count: Int) -> [u32] {
  opaque

  require 0 <= place, 0 <= count, states.size > 0
  claim result.size == count
  claim every i in 0..count { result[i] == states[(place + i) % states.size] }

  range_list(0, count).map(i => states[(place + i) % states.size])
}

pub fn BandReader.new(format: Format) -> BandReader {
  claim result.format == format and result.run() is none

  BandReader {
    format,
    controller: Controller.new(format),
    history: History.new(format),
    groups: List.filled(format.group_count(), Group {}),
    window: List.filled(format.payload_window() + group_reach, 0),
    states: List.filled(1 + format.delay(), 0),
  }
}

pub fn BandReader.end_run(edit self) { @next_number = none }

// Takes a sealed slot, and returns whether that gave the line from `delay` slots before it.
pub fn BandReader.add(edit self, slot: [u8]) -> Bool {
  require @format.is_guarded(), slot.size == @format.slot_bytes

  spec longer = run_with((old self).run(), slot, old @format)

  // It gives just what the run means.
  claim @format == old @format
    and @run() == if longer is some(run) { run.rest(@format) } else { none }
  claim result == (longer is some(run) and run.line(@format) is not none)
  claim if longer is some(run) and run.line(@format) is some(line) {
    @last_line().row == run.row
      and @last_line().pixels.is_prefix_of(line.pixels)
      and @last_line().groups == line.groups
  }

  claim if result {
    @last_line().row == number_of(slot) % frame_slots(@format) - @format.delay()
      and @last_line().frame == frame_of(@format, number_of(slot))
      and keeps_limits(@last_line().groups, @format)
  }

  slot_number = Int(number_of(slot))
  if @next_number != slot_number and not @start_run(slot) { return false }

  row = @history.row
  prove slot_number % frame_slots(@format) == row + @waiting
  proof guard.next_place(@format, slot_number)
  size = @format.payload_bytes
  filled = @waiting * size
  @window[filled..filled + size].copy_from(slot[..size])
  proof state_is_added(@states, row, @waiting, state_of(slot))
  @states[(row + @waiting) % @states.size] = state_of(slot)
  @next_number = slot_number + 1
  spec payloads = @window[..filled + size]
  spec states = in_order(@states, row, @waiting + 1)
  spec handed_on = line_start(@controller, @history, @is_band_readable)
  spec with_slot = Run { next_number: slot_number + 1, row, handed_on, payloads, states }
  prove longer == with_slot
  prove (payloads.size < @format.payload_window()) == (@waiting < @format.delay())
  if @waiting < @format.delay() {
    @waiting += 1
    return false
  }

  if row % @format.band_height() == 0 {
    resumed = Controller.resume(@format, @states[row % @states.size])
    @is_band_readable = resumed is not none
    if resumed is some(controller) { @controller = controller }
    @history.start_band(row)
  }

  prove with_slot.start(@format) == line_start(@controller, @history, @is_band_readable)
  if @is_band_readable {
    spec start = LineStart { controller: @controller, above: @history.lines_above() }
    proof cable.window_is_enough(payloads, @window, start)
    @is_band_readable = decode_groups(edit @controller, edit @history, edit @groups, @window)
  }

  @last_frame = frame_of(@format, number_of(slot))
  @history.finish_line()
  prove @history.row == if row + 1 < @format.height { row + 1 } else { 0 }
  prove (@history.row + @format.height - 1) % @format.height == row
  @window.copy_items(size, 0, filled)
  proof state_is_dropped(@states, row, @waiting)
  if @history.row == 0 { @next_number = none }
  @is_band_readable
}

// The line that `add` just gave.
pub fn BandReader.last_line(self) -> Line {
  row = (@history.row + @format.height - 1) % @format.height
  Line { row, pixels: @history.last_line(), groups: @groups, frame: @last_frame }
}

// Ends any run, and starts another if the slot is a band's first.
fn BandReader.start_run(edit self, slot: [u8]) -> Bool {
  require @format.is_guarded(), slot.size == @format.slot_bytes
  claim @format == old @format and @run() == run_from(slot, @format)
  claim result == (@run() is not none)

  @end_run()
  row = number_of(slot) % frame_slots(@format)
  if row >= @format.height or row % @format.band_height() != 0 { return false }

  @history.start_band(row)
  (@waiting, @next_number, @is_band_readable) = (0, number_of(slot), false)
  true
}
