// Decodes a cable that has no guards. It has to start at a frame's first byte, and keep its place.

import ./cable { are_due, line_on, payload_before, payload_needed, start_of, window_of }
import ./controller { Controller }
import ./decoder { decode_groups }
import ./format { Format }
import ./history { History }
import ./line { Group, Line, keeps_limits }
import ./packing { group_reach }
import ./reading { LineStart }
import ./received { Received, hand_over }

// All that a decoder has been given, and how many lines it has handed over.
spec data Progress { bytes: [u8] = [], lines: Int = 0 }

pub type UnguardedDecoder {
  pub readonly format: Format,
  controller: Controller,
  history: History,
  groups: List<Group>,
  window: List<u8>,  // starts with the slot that was sent as the next line went in
  filled: Size = 0,  // how much of the window has arrived
  is_frame_damaged: Bool = false,
  so_far: ProofOnly<Progress> = proof_only(Progress {}),
} where filled < format.payload_window()
  claim not @format.is_guarded()
  claim @controller.format == @format and @history.format == @format
  claim @groups.size == @format.group_count()
    and @window.size == @format.payload_window() + group_reach
  claim @is_frame_damaged or @controller.fractions_so_far == 0

  // Each line has been handed over as soon as it was due, and no sooner.
  claim are_due(@format, @so_far.lines, @so_far.bytes.size)

  // The rest of its state is just what the next line needs.
  claim @history.row == @so_far.lines % @format.height
  claim @so_far.bytes.size == payload_before(@format, @so_far.lines) + @filled
  claim @window[..@filled] == @so_far.bytes[@so_far.bytes.size - @filled..]
  claim @history.row == 0
    or start_of(@so_far.bytes, @format, @so_far.lines)
      == if @is_frame_damaged {
        none
      } else {
        some(LineStart { controller: @controller, above: @history.lines_above() })
      }

pub spec fn UnguardedDecoder.bytes_given(self) -> [u8] { @so_far.bytes }
pub spec fn UnguardedDecoder.lines_out(self) -> Int { @so_far.lines }

pub fn UnguardedDecoder.new(format: Format) -> UnguardedDecoder {
  require not format.is_guarded()
  claim never panics
  claim result.format == format and result.bytes_given() == [] and result.lines_out() == 0
  claim result.bytes_to_next_line() == format.payload_window()

  UnguardedDecoder {
    format,
    controller: Controller.new(format),
    history: History.new(format),
    groups: List.filled(format.group_count(), Group {}),
    window: List.filled(format.payload_window() + group_reach, 0),
  }
}

// Takes the cable's next bytes, in pieces of any size, and calls `receive` for each line that they
// complete. The first byte that a decoder is given has to be the first of a frame.
pub fn UnguardedDecoder.decode(edit self, bytes: [u8], receive: fn(Received)) {
  spec all = (old self).bytes_given() + bytes

  claim @format == old @format and @bytes_given() == all

  // It hands over each line that has come due, once and in order, however the bytes are cut up.
  claim are_due(@format, @lines_out(), all.size)
  claim hand_over.calls.size == @lines_out() - (old self).lines_out() except [receive]
  claim before hand_over(received, _) {
    line_number = (old self).lines_out() + hand_over.calls.size
    payload_needed(old @format, line_number) <= all.size
      and received.is_line_on(all, old @format, line_number)
  } except [receive]

  var rest = bytes
  while not rest.is_empty() {
    decreases rest.size
    invariant @format == old @format and @so_far.bytes + rest == all
    invariant hand_over.calls.size == @so_far.lines - old @so_far.lines

    wanted = @bytes_to_next_line()
    if rest.size < wanted { return @store(rest) }

    row = @history.row
    @decode_line(rest[..wanted])
    rest = rest[wanted..]
    proof cable.due_line_is_final(@so_far.bytes, all, @format, @so_far.lines - 1)
    if @is_frame_damaged {
      hand_over(:lost(row), receive)
    } else {
      hand_over(:decoded(Line { row, pixels: @history.last_line(), groups: @groups }), receive)
    }
  }
}

// How many more bytes have to arrive before the next line comes out.
pub fn UnguardedDecoder.bytes_to_next_line(self) -> Int { @format.payload_window() - @filled }

fn UnguardedDecoder.store(edit self, bytes: [u8]) {
  proved require bytes.size < @bytes_to_next_line()
  claim never panics
  claim @bytes_to_next_line() == old @bytes_to_next_line() - bytes.size
  claim @format == old @format
  claim @so_far == Progress { bytes: old @so_far.bytes + bytes, lines: old @so_far.lines }

  proof if @so_far.lines > 0 {
    cable.due_line_is_final(@so_far.bytes, @so_far.bytes + bytes, @format, @so_far.lines - 1)
  }

  @so_far = proof_only(Progress { bytes: @so_far.bytes + bytes, lines: @so_far.lines })
  @window[@filled..@filled + bytes.size].copy_from(bytes)
  @filled += bytes.size
}

// Completes the window, decodes the line that starts in its first slot, and moves it on.
fn UnguardedDecoder.decode_line(edit self, last_bytes: [u8]) {
  proved require last_bytes.size == @bytes_to_next_line()

  spec all = old @so_far.bytes + last_bytes
  spec line_number = old @so_far.lines

  claim never panics
  claim terminates
  claim never allocates
  claim @format == old @format and @history.row == (old @history.row + 1) % @format.height

  // The next line comes one slot later, or if it starts a frame, `delay` slots later than that.
  claim @bytes_to_next_line()
    == @format.payload_bytes * if @history.row > 0 { 1 } else { 1 + @format.delay() }

  // Whatever arrived, no group is declared to be worse than the format allows.
  claim @is_frame_damaged or keeps_limits(@groups, @format)

  // It's left with the line that the cable has.
  claim @so_far == Progress { bytes: all, lines: line_number + 1 }
  claim @is_frame_damaged == (line_on(all, @format, line_number) is none)
  claim if line_on(all, @format, line_number) is some(line) {
    @history.last_line().is_prefix_of(line.pixels) and @groups == line.groups
  }

  proof cable.next_slot(@format, line_number)
  proof if line_number > 0 {
    cable.due_line_is_final(@so_far.bytes, all, @format, line_number - 1)
  }

  @window[@filled..@format.payload_window()].copy_from(last_bytes)
  row = @history.row
  if row == 0 {
    (@controller, @is_frame_damaged) = (Controller.new(@format), false)
  }

  spec start = LineStart { controller: @controller, above: @history.lines_above() }
  prove start_of(all, @format, line_number) == if @is_frame_damaged { none } else { some(start) }
  if not @is_frame_damaged {
    proof cable.window_is_enough(window_of(all, @format, line_number), @window, start)
    @is_frame_damaged = not decode_groups(edit @controller, edit @history, edit @groups, @window)
  }

  @history.finish_line()

  // The last line's window ends where its frame does.
  @filled = if row == @format.height - 1 {
    0
  } else {
    @format.payload_window() - @format.payload_bytes
  }

  @window.copy_items(@format.payload_bytes, 0, @filled)
  @so_far = proof_only(Progress { bytes: all, lines: line_number + 1 })
}
