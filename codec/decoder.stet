// The far end of the cable.

import ./bits { bits_at }
import ./cable { are_due, due_at, line_on, shows, slot_start, start_of, window_of }
import ./controller { Controller, GroupBits, Plan }
import ./format { Format, fixed_bits, group_size, zone_bits }
import ./history { History }
import ./line { Group, Line, Mode, describe, keeps_limits }
import ./packing { group_reach, is_fixed_at, read_fixed, read_predicted }
import ./reading { GroupRead, LineRead, LineStart, read_group, read_groups, read_line }
import ./rounding { Lanes, add_misses, all_up_to, are_possible, from_top_bits }
import ./zone { decoded_zone }

// Each line that was sent arrives as one of these. A line is only lost if the bytes were damaged on
// the way, and then so is the rest of its frame.
pub type Received = decoded(Line) | lost(row: Int)

// Whether the caller is given the line that the cable has, or is told that it's lost.
pub spec fn Received.is_line_on(self, bytes: [u8], format: Format, number: Int) -> Bool {
  match self {
    :decoded(line) =>
      line_on(bytes, format, number) is some(read) and shows(line, read, format, number)
    :lost(row) => line_on(bytes, format, number) is none and row == number % format.height
  }
}

// All that a decoder has been given, and how many lines it has handed over.
spec data Progress { bytes: [u8] = [], lines: Int = 0 }

pub type Decoder {
  pub readonly format: Format,
  controller: Controller,
  history: History,
  groups: List<Group>,
  window: List<u8>,  // starts with the slot that was sent as the next line went in
  filled: Size = 0,  // how much of the window has arrived
  is_frame_damaged: Bool = false,
  so_far: ProofOnly<Progress> = proof_only(Progress {}),
} where filled < format.payload_window()
  claim @controller.format == @format and @history.format == @format
  claim @groups.size == @format.group_count()
    and @window.size == @format.payload_window() + group_reach
  claim @is_frame_damaged or @controller.fractions_so_far == 0

  // Each line has been handed over as soon as it was due, and no sooner.
  claim are_due(@format, @so_far.lines, @so_far.bytes.size)

  // The rest of its state is just what the next line needs.
  claim @history.row == @so_far.lines % @format.height
  claim @so_far.bytes.size == slot_start(@format, @so_far.lines) + @filled
  claim @window[..@filled] == @so_far.bytes[@so_far.bytes.size - @filled..]
  claim @history.row == 0
    or start_of(@so_far.bytes, @format, @so_far.lines)
      == if @is_frame_damaged {
        none
      } else {
        some(LineStart { controller: @controller, above: @history.lines_above() })
      }

pub spec fn Decoder.bytes_given(self) -> [u8] { @so_far.bytes }
pub spec fn Decoder.lines_out(self) -> Int { @so_far.lines }

pub fn Decoder.new(format: Format) -> Decoder {
  claim never panics
  claim result.format == format and result.bytes_given() == [] and result.lines_out() == 0
  claim result.bytes_to_next_line() == (1 + format.delay()) * format.payload_bytes

  Decoder {
    format,
    controller: Controller.new(format),
    history: History.new(format),
    groups: List.filled(format.group_count(), Group {}),
    window: List.filled(format.payload_window() + group_reach, 0),
  }
}

// Takes the cable's next bytes, in pieces of any size, and calls `receive` for each line that they
// complete. The first byte that a decoder is given has to be the first of a frame.
pub fn Decoder.decode(edit self, bytes: [u8], receive: fn(Received)) {
  spec all = (old self).bytes_given() + bytes

  claim @format == old @format and @bytes_given() == all

  // It hands over each line that has come due, once and in order, however the bytes are cut up.
  claim are_due(@format, @lines_out(), all.size)
  claim hand_over.calls.size == @lines_out() - (old self).lines_out() except [receive]
  claim before hand_over(received, _) {
    number = (old self).lines_out() + hand_over.calls.size
    due_at(old @format, number) <= all.size and received.is_line_on(all, old @format, number)
  } except [receive]

  var rest = bytes
  while not rest.is_empty() {
    decreases rest.size
    invariant @format == old @format and @so_far.bytes + rest == all
    invariant hand_over.calls.size == @so_far.lines - old @so_far.lines

    wanted = @bytes_to_next_line()
    if rest.size < wanted { return @store(rest) }

    row = @history.row
    @decode_line(rest[..wanted])
    rest = rest[wanted..]
    proof cable.due_line_is_final(@so_far.bytes, all, @format, @so_far.lines - 1)
    if @is_frame_damaged {
      hand_over(:lost(row), receive)
    } else {
      hand_over(:decoded(Line { row, pixels: @history.last_line(), groups: @groups }), receive)
    }
  }
}

// Always call `receive` through this. A claim can name its calls, but not those of a parameter.
fn hand_over(received: Received, receive: fn(Received)) { receive(received) }

// How many more bytes have to arrive before the next line comes out.
pub fn Decoder.bytes_to_next_line(self) -> Int { @format.payload_window() - @filled }

fn Decoder.store(edit self, bytes: [u8]) {
  proved require bytes.size < @bytes_to_next_line()
  claim never panics
  claim @bytes_to_next_line() == old @bytes_to_next_line() - bytes.size
  claim @format == old @format
  claim @so_far == Progress { bytes: old @so_far.bytes + bytes, lines: old @so_far.lines }

  proof if @so_far.lines > 0 {
    cable.due_line_is_final(@so_far.bytes, @so_far.bytes + bytes, @format, @so_far.lines - 1)
  }

  @so_far = proof_only(Progress { bytes: @so_far.bytes + bytes, lines: @so_far.lines })
  @window[@filled..@filled + bytes.size].copy_from(bytes)
  @filled += bytes.size
}

// Completes the window, decodes the line that starts in its first slot, and moves it on.
fn Decoder.decode_line(edit self, last_bytes: [u8]) {
  proved require last_bytes.size == @bytes_to_next_line()

  spec all = old @so_far.bytes + last_bytes
  spec number = old @so_far.lines

  claim never panics
  claim terminates
  claim never allocates
  claim @format == old @format and @history.row == (old @history.row + 1) % @format.height

  // The next line comes one slot later, or if it starts a frame, `delay` slots later than that.
  claim @bytes_to_next_line()
    == @format.payload_bytes * if @history.row > 0 { 1 } else { 1 + @format.delay() }

  // Whatever arrived, no group is declared to be worse than the format allows.
  claim @is_frame_damaged or keeps_limits(@groups, @format)

  // It's left with the line that the cable has.
  claim @so_far == Progress { bytes: all, lines: number + 1 }
  claim @is_frame_damaged == (line_on(all, @format, number) is none)
  claim if line_on(all, @format, number) is some(line) {
    @history.last_line().is_prefix_of(line.pixels) and @groups == line.groups
  }

  proof cable.next_slot(@format, number)
  proof if number > 0 {
    cable.due_line_is_final(@so_far.bytes, all, @format, number - 1)
  }

  @window[@filled..@format.payload_window()].copy_from(last_bytes)
  row = @history.row
  if row == 0 {
    (@controller, @is_frame_damaged) = (Controller.new(@format), false)
  }

  spec start = LineStart { controller: @controller, above: @history.lines_above() }
  prove start_of(all, @format, number) == if @is_frame_damaged { none } else { some(start) }
  if not @is_frame_damaged {
    proof cable.window_is_enough(window_of(all, @format, number), @window, start)
    @is_frame_damaged = not decode_groups(edit @controller, edit @history, edit @groups, @window)
  }

  @history.finish_line()

  // The last line's window ends where its frame does.
  @filled = if row == @format.height - 1 {
    0
  } else {
    @format.payload_window() - @format.payload_bytes
  }

  @window.copy_items(@format.payload_bytes, 0, @filled)
  @so_far = proof_only(Progress { bytes: all, lines: number + 1 })
}

// Fills in the current line. Returns false at a group that's too large or has impossible codes.
pub simd fn decode_groups(
  edit controller: Controller,
  edit history: History,
  edit groups: [Group],
  window: [u8],
) -> Bool {
  require controller.format == history.format, groups.size == history.format.group_count()
  proved require window.size == history.format.payload_window() + group_reach
  proved require controller.fractions_so_far == 0

  spec start = LineStart { controller: old controller, above: (old history).lines_above() }

  // It gives just what the bytes mean.
  claim result == (read_line(window, start) is not none)
  claim if read_line(window, start) is some(line) {
    line.controller == controller
      and line.pixels == history.left_of(history.format.group_count())
      and line.groups == groups
  }

  claim history.lines_above() == start.above
  claim if result {
    controller.fractions_so_far == 0 and keeps_limits(groups, history.format)
  }

  claim controller.format == old controller.format
  claim history.format == old history.format and history.row == old history.row

  format = history.format

  // What was left in the buffer from earlier lines went down the cable first.
  var at: Size = controller.level
  for index in 0..groups.size {
    // The controller's level says where the next group starts.
    invariant controller.accounts_for(at, index)
    invariant keeps_limits(groups[..index], format)

    // The groups so far are what the bytes mean.
    invariant read_groups(window, start, index)
      == LineRead { controller, at, pixels: history.left_of(index), groups: groups[..index] }

    spec before = LineRead {
      controller,
      at,
      pixels: history.left_of(index),
      groups: groups[..index],
    }

    // The group can be read without leaving the window.
    prove (at + zone_bits) / 8 + group_reach <= window.size by {
      controller.within_window(at, index)
    }

    predictions = history.predict(index)
    is_tissue = bits_at(window, at, zone_bits) == 0
    plan = controller.plan(is_tissue)

    proof reading.next_group_reads(window, start, index, before, predictions, plan)
    var pixels = [u16(0); group_size]
    (mode, bits) = get_group(window, at, edit pixels, predictions, plan, format) else return false
    history.set(index, pixels)
    zone = decoded_zone(is_tissue, pixels[0], format.white())
    groups[index] = describe(controller, zone, plan, mode, bits)
    at += bits + controller.advance(bits)
  }

  true
}

// Reads a group into `pixels`, and returns its mode and its size.
inline fn get_group(
  window: [u8],
  at: Size,
  edit pixels: Lanes,
  predictions: Lanes,
  plan: Plan,
  format: Format,
) -> (Mode, GroupBits)? {
  require plan.fixed_width <= format.depth, (at + zone_bits) / 8 + group_reach <= window.size
  proved require all_up_to(predictions, format.white())
  claim if result is some((mode, bits)) {
    read_group(window, at, plan, predictions, format) == GroupRead { mode, bits, pixels }
      and all_up_to(pixels, format.white())
  } else {
    read_group(window, at, plan, predictions, format) is none
  }

  header_at = at + zone_bits
  if is_fixed_at(window, header_at) {
    tops = read_fixed(window, header_at, plan.fixed_width)
    pixels = from_top_bits(tops, format.depth, plan.fixed_width)
    proof reading.fixed_group_reads(window, at, plan, predictions, format, tops, pixels)
    return (:fixed_width, fixed_bits(plan.fixed_width))
  }

  var codes = [u16(0); group_size]
  bits =
    zone_bits + (try read_predicted(window, header_at, plan.max_bits() - zone_bits, edit codes))
  if not are_possible(codes, plan.tolerance, format.white()) { return none }

  pixels = add_misses(codes, predictions, plan.tolerance, format.white())
  (:predicted, bits)
}
