// The far end of the cable.

import ./controller { Controller }
import ./format { Format, fixed_bits, group_size }
import ./history { History, zone_of }
import ./line { Group, Line, Mode, describe, keeps_limits }
import ./packing { group_reach, is_fixed_at, read_fixed, read_predicted }
import ./reading { GroupRead, LineRead, LineStart, read_group, read_groups, read_line }
import ./rounding { add_misses, are_possible, from_top_bits }

// Each line that was sent arrives as one of these. A line is only lost if the bytes were damaged on
// the way, and then so is the rest of its frame.
pub type Received = decoded(Line) | lost(row: Int)

pub type Decoder {
  pub readonly format: Format,
  controller: Controller,
  history: History,
  groups: List<Group>,
  window: List<u8>,  // starts with the slot that was sent as the next line went in
  filled: Size = 0,  // how much of the window has arrived
  is_frame_damaged: Bool = false,
} where filled < format.window_bytes()
  claim @controller.format == @format and @history.format == @format
  claim @groups.size == @format.group_count()
    and @window.size == @format.window_bytes() + group_reach
  claim @is_frame_damaged or @controller.fractions_so_far == 0

pub fn Decoder.new(format: Format) -> Decoder {
  claim never panics
  claim result.bytes_to_next_line() == (1 + format.delay()) * format.slot_bytes

  Decoder {
    format,
    controller: Controller.new(format),
    history: History.new(format),
    groups: List.filled(format.group_count(), Group {}),
    window: List.filled(format.window_bytes() + group_reach, 0),
  }
}

// Takes the cable's next bytes, in pieces of any size, and calls `receive` for each line that they
// complete. The first byte that a decoder is given has to be the first of a frame.
pub fn Decoder.decode(edit self, bytes: [u8], receive: fn(Received)) {
  var rest = bytes
  while not rest.is_empty() {
    decreases rest.size

    wanted = @bytes_to_next_line()
    if rest.size < wanted { return @store(rest) }

    row = @history.row
    @decode_line(rest[..wanted])
    rest = rest[wanted..]
    if @is_frame_damaged {
      receive(:lost(row))
    } else {
      receive(:decoded(Line { row, pixels: @history.last_line(), groups: @groups }))
    }
  }
}

// How many more bytes have to arrive before the next line comes out.
pub fn Decoder.bytes_to_next_line(self) -> Int { @format.window_bytes() - @filled }

fn Decoder.store(edit self, bytes: [u8]) {
  proved require bytes.size < @bytes_to_next_line()
  claim never panics
  claim @bytes_to_next_line() == old @bytes_to_next_line() - bytes.size

  @window[@filled..@filled + bytes.size].copy_from(bytes)
  @filled += bytes.size
}

// Completes the window, decodes the line that starts in its first slot, and moves it on.
fn Decoder.decode_line(edit self, last_bytes: [u8]) {
  proved require last_bytes.size == @bytes_to_next_line()
  claim never panics
  claim terminates
  claim never allocates
  claim @format == old @format and @history.row == (old @history.row + 1) % @format.height

  // The next line comes one slot later, or if it starts a frame, `delay` slots later than that.
  claim @bytes_to_next_line()
    == @format.slot_bytes * if @history.row > 0 { 1 } else { 1 + @format.delay() }

  // Whatever arrived, no group is declared to be worse than the format allows.
  claim @is_frame_damaged or keeps_limits(@groups, @format)

  @window[@filled..@format.window_bytes()].copy_from(last_bytes)
  row = @history.row
  if row == 0 {
    (@controller, @is_frame_damaged) = (Controller.new(@format), false)
  }

  if not @is_frame_damaged {
    @is_frame_damaged = not decode_groups(edit @controller, edit @history, edit @groups, @window)
  }

  @history.finish_line()

  // The last line's window ends where its frame does.
  @filled = if row == @format.height - 1 { 0 } else { @format.window_bytes() - @format.slot_bytes }
  @window.copy_items(@format.slot_bytes, 0, @filled)
}

// Fills in the current line. Returns false at a group that's too large or has impossible codes.
simd fn decode_groups(
  edit controller: Controller,
  edit history: History,
  edit groups: [Group],
  window: [u8],
) -> Bool {
  require controller.format == history.format, groups.size == history.format.group_count()
  proved require window.size == history.format.window_bytes() + group_reach
  proved require controller.fractions_so_far == 0

  spec start = LineStart { controller: old controller, above: (old history).lines_above() }

  // It gives just what the bytes mean.
  claim result == (read_line(window, start) is not none)
  claim if read_line(window, start) is some(line) {
    line.controller == controller
      and line.pixels == history.left_of(history.format.group_count())
      and line.groups == groups
  }

  claim history.lines_above() == start.above
  claim if result {
    controller.fractions_so_far == 0 and keeps_limits(groups, history.format)
  }

  claim controller.format == old controller.format
  claim history.format == old history.format and history.row == old history.row

  depth = history.format.depth
  white = history.format.white()

  // What was left in the buffer from earlier lines went down the cable first.
  var at: Size = controller.level
  for index in 0..groups.size {
    // The controller's level says where the next group starts.
    invariant controller.accounts_for(at, index)
    invariant history.lines_above() == start.above
    invariant read_groups(window, start, index)
      == LineRead { controller, at, pixels: history.left_of(index), groups: groups[..index] }

    spec before = LineRead {
      controller,
      at,
      pixels: history.left_of(index),
      groups: groups[..index],
    }

    proof controller.within_window(at, index)
    predictions = history.predict(index)
    zone = zone_of(predictions, white)
    plan = controller.plan(zone)

    spec group = read_group(window, at, plan, predictions, history.format)
    proof reading.next_group_reads(window, start, index, before, predictions, zone, plan)

    var mode = Mode.fixed_width, bits = fixed_bits(plan.fixed_width)
    if is_fixed_at(window, at) {
      tops = read_fixed(window, at, plan.fixed_width)
      proof reading.fixed_group_reads(
        window,
        at,
        plan,
        predictions,
        history.format,
        tops,
        from_top_bits(tops, depth, plan.fixed_width),
      )
      history.set(index, from_top_bits(tops, depth, plan.fixed_width))
    } else {
      var codes = [u16(0); group_size]
      mode = :predicted
      bits = read_predicted(window, at, plan.max_bits, edit codes) else return false
      if not are_possible(codes, plan.tolerance, white) { return false }
      proof reading.predicted_group_reads(
        window,
        at,
        plan,
        predictions,
        history.format,
        codes,
        bits,
        add_misses(codes, predictions, plan.tolerance, white),
      )
      history.set(index, add_misses(codes, predictions, plan.tolerance, white))
    }

    prove group is some(found)
      and found.mode == mode
      and found.bits == bits
      and history.left_of(index + 1) == before.pixels + found.pixels
    groups[index] = describe(controller, zone, plan, mode, bits)
    at += bits + controller.advance(bits)
  }

  proof controller.line_is_whole(at)
  true
}
