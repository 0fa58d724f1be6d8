// The camera's end of the cable.

import ./cable { line_on, payload_before, payload_needed, shows, slot_index }
import ./format { Format }
import ./guard { number_count }
import ./line { Line, has_true_zones, keeps_limits }
import ./line_writer { LineWriter }
import ./packing { group_reach }
import ./reading { LineRead }
import ./rounding { all_up_to, is_within }
import ./sealer { Sealer }
import ./sent { Sent }

pub type BadLine = wrong_width(pixels: Int) | too_bright(x: Int)

BadLine is Shown {
  fn text(self) -> Text {
    match self {
      :wrong_width(pixels) => "the line has {pixels} pixels, which isn't the format's width"
      :too_bright(x) => "pixel {x} has more bits than the format's depth"
    }
  }
}

pub type Encoder {
  pub readonly format: Format,
  writer: LineWriter,
  sealer: Sealer?,   // if the format is guarded
  output: List<u8>,  // the slots that were returned last, and then what's waiting in the buffer
}
  claim @writer.format == @format and @format.is_guarded() == (@sealer is not none)
  claim @output.size == @format.window_bytes() + group_reach
  claim @writer.can_resume(@output[guard_room(@format)..])

  // In a guarded format, it has returned each of the writer's payloads with its guard.
  claim if @sealer is some(sealer) {
    sealer.format == @format
      and sent_by(@writer, @sealer).has_guards(@format)
      and sealer.next_number == slot_index(@format, @writer.lines().size) % number_count(@format)
  }

// Lines are coded this far into the output, so that a slot can be sealed in place.
fn guard_room(format: Format) -> Size { format.slot_bytes - format.payload_bytes }

spec fn sent_by(writer: LineWriter, sealer: Sealer?) -> Sent {
  Sent { lines: writer.lines(), payloads: writer.payloads(), wire: sealer?.wire() else [] }
}

// Each line that it has coded, as `last_line` gave it.
internal spec fn Encoder.lines_coded(self) -> [LineRead] { @writer.lines() }

// All the bytes that it has returned.
internal spec fn Encoder.bytes_sent(self) -> [u8] {
  claim result.size == slot_index(@format, @lines_coded().size) * @format.slot_bytes

  if @sealer is some(sealer) { return sealer.wire() }
  @writer.payloads()[..payload_before(@format, @lines_coded().size)]
}

// All that it has sent.
internal spec fn Encoder.sent(self) -> Sent {
  claim result.lines == @lines_coded()
  claim if @format.is_guarded() { result.is_valid(@format) and result.wire == @bytes_sent() }

  sent_by(@writer, @sealer)
}

// Each line that's due in the bytes that have arrived reads as it was coded.
internal proof fn Encoder.line_reads_back(self, arrived: [u8], line_number: Int) {
  require not @format.is_guarded()
  require arrived.is_prefix_of(@bytes_sent()),
    0 <= line_number,
    payload_needed(@format, line_number) <= arrived.size
  claim line_number < @lines_coded().size
    and line_on(arrived, @format, line_number) == @lines_coded()[line_number]

  @writer.line_reads_back(arrived, line_number)
}

pub fn Encoder.new(format: Format) -> Encoder {
  claim never panics
  claim result.format == format and result.lines_coded() == [] and result.bytes_sent() == []

  proof cable.first_slot(format)
  Encoder {
    format,
    writer: LineWriter.new(format),
    sealer: if format.is_guarded() { some(Sealer.new(format)) } else { none },
    output: List.filled(format.window_bytes() + group_reach, 0),
  }
}

// Codes the next line, and returns the slot that goes down the cable in its time. For a frame's
// last line, the `delay` slots that empty the buffer follow it, and the next line starts a new
// frame. Its claims are on `send_line`, in link.stet.
pub fn Encoder.encode(edit self, pixels: [u16]) -> edit [u8] fails BadLine {
  size = @encode_line(pixels)
  @output[..size]
}

// Returns how many bytes are to be sent.
fn Encoder.encode_line(edit self, pixels: [u16]) -> Size fails BadLine {
  claim never panics
  claim terminates
  claim never allocates

  // It takes every line that the camera could have measured, and nothing else changes it.
  claim succeeds == (pixels.size == @format.width and all_up_to(pixels, @format.white()))
  claim if fails { identical(self, old self) }

  // Each group has room in the buffer and the right zone, and its pixels are within its error.
  claim if succeeds {
    @last_line() is some(line)
      and line.row == (old @writer).row()
      and keeps_limits(line.groups, @format)
      and has_true_zones(line.groups, pixels, @format)
      and every x, pixel in pixels {
        is_within(pixel, line.pixels[x], line.groups[x / 16].max_error)
      }
  }

  claim @format == old @format

  // The cable runs at its fixed rate.
  claim if succeeds {
    result
      == @format.slot_bytes
        * if (old @writer).row() + 1 < @format.height { 1 } else { 1 + @format.delay() }
  }

  claim if succeeds { @writer.row() == ((old @writer).row() + 1) % @format.height }

  // It keeps a record of that line, and of the bytes to send.
  spec line_number = (old self).lines_coded().size

  claim if succeeds {
    @lines_coded().size == line_number + 1
      and (old self).lines_coded().is_prefix_of(@lines_coded())
      and @last_line() is some(line)
      and shows(line, @lines_coded()[line_number], @format, line_number)
  }

  claim if succeeds {
    result <= @output.size and @bytes_sent() == (old self).bytes_sent() + @output[..result]
  }

  check_line(pixels, @format)

  state = @writer.state()
  slots = if @writer.row() == @format.height - 1 { 1 + @format.delay() } else { 1 }
  @writer.write_line(pixels, edit @output[guard_room(@format)..])
  proof sent.index_of_line(@format, line_number)
  proof cable.next_slot(@format, line_number)

  if edit @sealer is some(sealer) {
    spec payloads = @output[guard_room(@format)..]
    proof sent.numbers_of_line(@format, line_number)
    sealer.seal(edit @output, state, slots)
    spec sealed = @output[..slots * @format.slot_bytes]
    spec line = @writer.lines()[line_number]
    proof sent.guards_one_more((old self).sent(), @format, line, payloads, sealed)
  }

  slots * @format.slot_bytes
}

// What the decoder will give for the line that was coded last. It's none before the first.
pub fn Encoder.last_line(self) -> Line? {
  Line { ..try @writer.last_line(), frame: @sealer?.last_frame }
}

// Refuses a line that the camera couldn't have measured.
fn check_line(pixels: [u16], format: Format) fails BadLine {
  if pixels.size != format.width { fail :wrong_width(pixels.size) }
  if first_above(pixels, format.white()) is some(x) { fail :too_bright(x) }
}

simd fn first_above(pixels: [u16], white: u16) -> Int? {
  claim (result is none) == all_up_to(pixels, white)

  var brightest = u16(0)
  for pixel in pixels { brightest = max(brightest, pixel) }
  if brightest <= white { none } else { pixels.find_where(pixel => pixel > white) }
}
