// The far end of the cable.

import ./controller { Controller }
import ./format { Format, fixed_bits, group_size }
import ./history { History, zone_of }
import ./line { Group, Line, Mode, describe }
import ./packing { group_reach, is_fixed_at, read_fixed, read_predicted }
import ./rounding { add_misses, are_possible, from_top_bits }

// Each line that was sent arrives as one of these. A line is only lost if the bytes were damaged on
// the way, and then so is the rest of its frame.
pub type Received = decoded(Line) | lost(row: Int)

pub type Decoder {
  pub readonly format: Format,
  controller: Controller,
  history: History,
  groups: List<Group>,
  window: List<u8>,  // starts with the slot that was sent as the next line went in
  filled: Size = 0,  // how much of the window has arrived
  is_frame_damaged: Bool = false,
}

pub fn Decoder.new(format: Format) -> Decoder {
  Decoder {
    format,
    controller: Controller.new(format),
    history: History.new(format),
    groups: List.filled(format.group_count(), Group {}),
    window: List.filled(format.window_bytes() + group_reach, 0),
  }
}

// Takes the cable's next bytes, in pieces of any size, and calls `receive` for each line that they
// complete. The first byte that a decoder is given has to be the first of a frame.
pub fn Decoder.decode(edit self, bytes: [u8], receive: fn(Received)) {
  var rest = bytes
  while not rest.is_empty() {
    count = min(rest.size, @format.window_bytes() - @filled)
    @window[@filled..@filled + count].copy_from(rest[..count])
    @filled += count
    rest = rest[count..]
    if @filled < @format.window_bytes() { return }

    row = @history.row
    @decode_line()
    if @is_frame_damaged {
      receive(:lost(row))
    } else {
      receive(:decoded(Line { row, pixels: @history.last_line(), groups: @groups }))
    }
  }
}

// Decodes the line that starts in the window's first slot, and moves the window on.
fn Decoder.decode_line(edit self) {
  row = @history.row
  if row == 0 {
    (@controller, @is_frame_damaged) = (Controller.new(@format), false)
  }

  if not @is_frame_damaged {
    @is_frame_damaged = not decode_groups(edit @controller, edit @history, edit @groups, @window)
  }

  @history.finish_line()

  // The last line's window ends where its frame does.
  @filled = if row == @format.height - 1 { 0 } else { @format.window_bytes() - @format.slot_bytes }
  @window.copy_items(@format.slot_bytes, 0, @filled)
}

// Fills in the current line. Returns false at a group that's too large or has impossible codes.
simd fn decode_groups(
  edit controller: Controller,
  edit history: History,
  edit groups: [Group],
  window: [u8],
) -> Bool {
  depth = history.format.depth
  white = history.format.white()

  // What was left in the buffer from earlier lines went down the cable first.
  var at: Size = controller.level
  for index in 0..groups.size {
    predictions = history.predict(index)
    zone = zone_of(predictions, white)
    plan = controller.plan(zone)

    var mode = Mode.fixed_width, bits = fixed_bits(plan.fixed_width)
    if is_fixed_at(window, at) {
      tops = read_fixed(window, at, plan.fixed_width)
      history.set(index, from_top_bits(tops, depth, plan.fixed_width))
    } else {
      var codes = [u16(0); group_size]
      mode = :predicted
      bits = read_predicted(window, at, plan.max_bits, edit codes) else return false
      if not are_possible(codes, plan.tolerance, white) { return false }
      history.set(index, add_misses(codes, predictions, plan.tolerance, white))
    }

    groups[index] = describe(controller, zone, plan, mode, bits)
    at += bits + controller.advance(bits)
  }

  true
}
