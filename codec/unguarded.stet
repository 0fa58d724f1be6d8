// Decodes a cable that has no guards. It has to start at a frame's first byte, and keep its place.

import ./cable { are_due, line_on, payload_before, payload_needed, shows, start_of, window_of }
import ./controller { Controller }
import ./format { Format }
import ./line_reader { LineReader }
import ./received { Received, hand_over }

// All that a decoder has been given, and how many lines it has handed over.
spec data Progress { bytes: [u8] = [], lines: Int = 0 }

pub type UnguardedDecoder {
  pub readonly format: Format,
  reader: LineReader,
  so_far: ProofOnly<Progress> = proof_only(Progress {}),
} where reader.bytes_wanted() > 0
  claim not @format.is_guarded() and @reader.format == @format

  // Each line has been handed over as soon as it was due, and no sooner.
  claim are_due(@format, @so_far.lines, @so_far.bytes.size)

  // The rest of its state is just what the next line needs.
  claim @reader.row() == @so_far.lines % @format.height
  claim @so_far.bytes.size == payload_before(@format, @so_far.lines) + @reader.payloads().size
  claim @reader.payloads() == @so_far.bytes[payload_before(@format, @so_far.lines)..]
  claim @reader.row() == 0 or @reader.start() == start_of(@so_far.bytes, @format, @so_far.lines)

pub spec fn UnguardedDecoder.bytes_given(self) -> [u8] { @so_far.bytes }
pub spec fn UnguardedDecoder.lines_out(self) -> Int { @so_far.lines }

pub fn UnguardedDecoder.new(format: Format) -> UnguardedDecoder {
  require not format.is_guarded()
  claim never panics
  claim result.format == format and result.bytes_given() == [] and result.lines_out() == 0
  claim result.bytes_to_next_line() == format.payload_window()

  UnguardedDecoder { format, reader: LineReader.new(format) }
}

// Takes the cable's next bytes, in pieces of any size, and calls `receive` for each line that they
// complete. The first byte that a decoder is given has to be the first of a frame.
pub fn UnguardedDecoder.decode(edit self, bytes: [u8], receive: fn(Received)) {
  spec all = (old self).bytes_given() + bytes

  claim @format == old @format and @bytes_given() == all

  // It hands over each line that has come due, once and in order, however the bytes are cut up.
  claim are_due(@format, @lines_out(), all.size)
  claim hand_over.calls.size == @lines_out() - (old self).lines_out() except [receive]
  claim before hand_over(received, _) {
    line_number = (old self).lines_out() + hand_over.calls.size
    payload_needed(old @format, line_number) <= all.size
      and received.is_line_on(all, old @format, line_number)
  } except [receive]

  var rest = bytes
  while not rest.is_empty() {
    decreases rest.size
    invariant @format == old @format and @so_far.bytes + rest == all
    invariant hand_over.calls.size == @so_far.lines - old @so_far.lines

    wanted = @bytes_to_next_line()
    if rest.size < wanted { return @store(rest) }

    row = @reader.row()
    is_decoded = @decode_line(rest[..wanted])
    rest = rest[wanted..]
    proof cable.due_line_is_final(@so_far.bytes, all, @format, @so_far.lines - 1)
    if is_decoded {
      hand_over(:decoded(@reader.last_line()), receive)
    } else {
      hand_over(:lost(row), receive)
    }
  }
}

// How many more bytes have to arrive before the next line comes out.
pub fn UnguardedDecoder.bytes_to_next_line(self) -> Int { @reader.bytes_wanted() }

fn UnguardedDecoder.store(edit self, bytes: [u8]) {
  proved require bytes.size < @bytes_to_next_line()
  claim never panics
  claim @bytes_to_next_line() == old @bytes_to_next_line() - bytes.size
  claim @format == old @format
  claim @so_far == Progress { bytes: old @so_far.bytes + bytes, lines: old @so_far.lines }

  proof if @so_far.lines > 0 {
    cable.due_line_is_final(@so_far.bytes, @so_far.bytes + bytes, @format, @so_far.lines - 1)
  }

  @so_far = proof_only(Progress { bytes: @so_far.bytes + bytes, lines: @so_far.lines })
  @reader.store(bytes)
}

// Takes the last bytes that the next line needs, and decodes it. Returns false if it's lost.
fn UnguardedDecoder.decode_line(edit self, last_bytes: [u8]) -> Bool {
  proved require last_bytes.size == @bytes_to_next_line()

  spec all = old @so_far.bytes + last_bytes
  spec line_number = old @so_far.lines

  claim never panics
  claim terminates
  claim never allocates
  claim @format == old @format and @reader.row() == ((old @reader).row() + 1) % @format.height

  // The next line comes one slot later, or if it starts a frame, `delay` slots later than that.
  claim @bytes_to_next_line()
    == @format.payload_bytes * if @reader.row() > 0 { 1 } else { 1 + @format.delay() }

  // It's left with the line that the cable has.
  claim @so_far == Progress { bytes: all, lines: line_number + 1 }
  claim result == (line_on(all, @format, line_number) is not none)
  claim if line_on(all, @format, line_number) is some(line) {
    shows(@reader.last_line(), line, @format, line_number)
  }

  proof cable.next_slot(@format, line_number)
  proof if line_number > 0 {
    cable.due_line_is_final(@so_far.bytes, all, @format, line_number - 1)
  }

  @reader.store(last_bytes)
  prove @reader.payloads() == window_of(all, @format, line_number)

  // A frame is one band, which starts with an empty buffer.
  if @reader.row() == 0 { @reader.start_band(Controller.new(@format)) }
  @so_far = proof_only(Progress { bytes: all, lines: line_number + 1 })
  @reader.decode_line()
}
