// Decodes lines from a guarded cable's sealed slots.
//
// It reads a run of slots, which starts with a band's first and goes on while their numbers follow
// one another, as far as the end of the frame. So each line depends only on slots of its own run.

import ./cable
import ./controller { Controller }
import ./decoder { decode_groups }
import ./format { Format }
import ./guard { frame_slots, number_of, state_of }
import ./history { History }
import ./line { Group, Line, keeps_limits }
import ./packing { group_reach }
import ./reading { LineStart }
import ./run { Run, run_from, run_with }

pub type BandReader {
  pub readonly format: Format,
  controller: Controller,
  history: History,
  groups: List<Group>,
  window: List<u8>,  // the payloads, from that of the slot that was sent as the next line went in
  waiting: Size = 0,  // how many payloads it has
  next_number: Int? = none,  // of the slot that would carry on the run, if there is one
} where waiting <= format.delay()
  claim @controller.format == @format and @history.format == @format
  claim @groups.size == @format.group_count()
    and @window.size == @format.payload_window() + group_reach
  claim if @next_number is some(number) {
    0 <= number
      and number % frame_slots(@format) == @history.row + @waiting
      and @controller.fractions_so_far == 0
  }

pub spec fn BandReader.run(self) -> Run? {
  Run {
    next_number: try @next_number,
    row: @history.row,
    start: LineStart { controller: @controller, above: @history.lines_above() },
    payloads: @window[..@waiting * @format.payload_bytes],
  }
}

pub fn BandReader.new(format: Format) -> BandReader {
  claim result.format == format and result.run() is none

  BandReader {
    format,
    controller: Controller.new(format),
    history: History.new(format),
    groups: List.filled(format.group_count(), Group {}),
    window: List.filled(format.payload_window() + group_reach, 0),
  }
}

pub fn BandReader.end_run(edit self) { @next_number = none }

// Takes a sealed slot, and returns whether that gave the line from `delay` slots before it.
pub fn BandReader.add(edit self, slot: [u8]) -> Bool {
  require @format.is_guarded(), slot.size == @format.slot_bytes

  spec longer = run_with((old self).run(), slot, old @format)

  // It gives just what the run means.
  claim @format == old @format
    and @run() == if longer is some(run) { run.rest(@format) } else { none }
  claim result == (longer is some(run) and run.line(@format) is not none)
  claim if longer is some(run) and run.line(@format) is some(line) {
    @last_line().row == run.row
      and @last_line().pixels.is_prefix_of(line.pixels)
      and @last_line().groups == line.groups
  }

  claim if result {
    @last_line().row == number_of(slot) % frame_slots(@format) - @format.delay()
      and keeps_limits(@last_line().groups, @format)
  }

  number = Int(number_of(slot))
  if @next_number != number and not @start_run(slot) { return false }

  spec row = @history.row
  prove number % frame_slots(@format) == row + @waiting
  proof guard.next_place(@format, number)
  size = @format.payload_bytes
  filled = @waiting * size
  @window[filled..filled + size].copy_from(slot[..size])
  @next_number = number + 1
  spec payloads = @window[..filled + size]
  spec start = LineStart { controller: @controller, above: @history.lines_above() }
  prove longer == Run { next_number: number + 1, row, start, payloads }
  prove (payloads.size < @format.payload_window()) == (@waiting < @format.delay())
  if @waiting < @format.delay() {
    @waiting += 1
    return false
  }

  proof cable.window_is_enough(payloads, @window, start)
  is_decoded = decode_groups(edit @controller, edit @history, edit @groups, @window)
  @history.finish_line()
  prove @history.row == if row + 1 < @format.height { row + 1 } else { 0 }
  prove (@history.row + @format.height - 1) % @format.height == row
  @window.copy_items(size, 0, filled)
  if not is_decoded or @history.row == 0 { @next_number = none }
  is_decoded
}

// The line that `add` just gave.
pub fn BandReader.last_line(self) -> Line {
  row = (@history.row + @format.height - 1) % @format.height
  Line { row, pixels: @history.last_line(), groups: @groups }
}

// Ends any run, and starts another if the slot is a band's first.
fn BandReader.start_run(edit self, slot: [u8]) -> Bool {
  require @format.is_guarded(), slot.size == @format.slot_bytes
  claim @format == old @format and @run() == run_from(slot, @format)
  claim result == (@run() is not none)

  @end_run()
  row = number_of(slot) % frame_slots(@format)
  if row >= @format.height or row % @format.band_height() != 0 { return false }

  @controller = Controller.resume(@format, state_of(slot)) else return false
  @history.start_band(row)
  (@waiting, @next_number) = (0, number_of(slot))
  true
}
