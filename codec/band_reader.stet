// Decodes lines from a guarded cable's sealed slots.
//
// It reads a run of slots, which starts with a band's first and goes on while their numbers follow
// one another, as far as the end of the frame. A run may have slots of several encoders, so each
// band starts afresh from the state in its own first slot, and owes nothing to the band before.

import ./controller { Controller }
import ./format { Format }
import ./guard { frame_of, frame_slots, number_of, state_of }
import ./line { Line, keeps_limits }
import ./line_reader { LineReader }
import ./run { Run, run_from, run_with }
import ./state_queue { StateQueue }

pub type BandReader {
  pub readonly format: Format,
  lines: LineReader,
  states: StateQueue,        // one for each slot whose payload `lines` has
  next_number: Int? = none,  // of the slot that would carry on the run, if there is one
  last_frame: Int = 0,
}
  claim @lines.format == @format and @states.capacity() == 1 + @format.delay()
  claim if @next_number is some(slot_number) {
    0 <= slot_number
      and slot_number % frame_slots(@format) == @lines.row() + @states.size
      and @states.size <= @format.delay()
      and @lines.payloads().size == @states.size * @format.payload_bytes
  }

pub spec fn BandReader.run(self) -> Run? {
  Run {
    next_number: try @next_number,
    row: @lines.row(),
    handed_on: @lines.start(),
    payloads: @lines.payloads(),
    states: @states.items(),
  }
}

// Whether it has given just what a run means with one more slot, and holds what's left of that run.
pub spec fn BandReader.has_added(self, slot: [u8], before: Run?, gave_line: Bool) -> Bool {
  require @format.is_guarded(), slot.size == @format.slot_bytes

  run = run_with(before, slot, @format) else return @run() is none and not gave_line
  line = run.line(@format) else return @run() == run.rest(@format) and not gave_line
  @run() == run.rest(@format)
    and gave_line
    and @last_line().frame == frame_of(@format, number_of(slot))
    and @last_line().row == run.row
    and @last_line().pixels.is_prefix_of(line.pixels)
    and @last_line().groups == line.groups
}

pub fn BandReader.new(format: Format) -> BandReader {
  claim result.format == format and result.run() is none

  BandReader { format, lines: LineReader.new(format), states: StateQueue.new(1 + format.delay()) }
}

pub fn BandReader.end_run(edit self) { @next_number = none }

// Takes a sealed slot, and returns whether that gave the line from `delay` slots before it.
pub fn BandReader.add(edit self, slot: [u8]) -> Bool {
  require @format.is_guarded(), slot.size == @format.slot_bytes
  claim @format == old @format and @has_added(slot, (old self).run(), gave_line: result)
  claim if result {
    @last_line().row == number_of(slot) % frame_slots(@format) - @format.delay()
      and keeps_limits(@last_line().groups, @format)
  }

  slot_number = Int(number_of(slot))
  if @next_number != slot_number and not @start_run(slot) { return false }

  proof guard.next_place(@format, slot_number)
  @lines.store(slot[..@format.payload_bytes])
  @states.push(state_of(slot))
  @next_number = slot_number + 1
  if @lines.bytes_wanted() > 0 { return false }

  state = @states.pop()
  if @lines.row() % @format.band_height() == 0 {
    @lines.start_band(Controller.resume(@format, state))
  }

  is_decoded = @lines.decode_line()
  @last_frame = frame_of(@format, number_of(slot))

  // A run ends with its frame.
  if @lines.row() == 0 { @next_number = none }
  is_decoded
}

// The line that `add` just gave.
pub fn BandReader.last_line(self) -> Line { Line { ..@lines.last_line(), frame: @last_frame } }

// Ends any run, and starts another if the slot is a band's first.
fn BandReader.start_run(edit self, slot: [u8]) -> Bool {
  require @format.is_guarded(), slot.size == @format.slot_bytes
  claim @format == old @format and @run() == run_from(slot, @format)
  claim result == (@run() is not none)

  @end_run()
  row = number_of(slot) % frame_slots(@format)
  if row >= @format.height or row % @format.band_height() != 0 { return false }

  @lines.skip_to(row)
  @states.clear()
  @next_number = number_of(slot)
  true
}
