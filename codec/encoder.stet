// The camera's end of the cable.

import ./bits { BitWriter }
import ./controller { Controller }
import ./format { Format, fixed_bits }
import ./history { History, zone_of }
import ./line { Group, Line, Mode, describe }
import ./packing { group_reach, layout_of, put_fixed, put_predicted }
import ./rounding { add_misses, from_top_bits, round_misses, top_bits }

pub type BadLine = wrong_width(pixels: Int) | too_bright(x: Int)

BadLine is Shown {
  fn text(self) -> Text {
    match self {
      :wrong_width(pixels) => "the line has {pixels} pixels, which isn't the format's width"
      :too_bright(x) => "pixel {x} has more bits than the format's depth"
    }
  }
}

pub type Encoder {
  pub readonly format: Format,
  controller: Controller,
  history: History,
  groups: List<Group>,
  output: List<u8>,  // the last line's slot, then what's waiting in the buffer, and then zeros
  last_row: Int? = none,
}

pub fn Encoder.new(format: Format) -> Encoder {
  Encoder {
    format,
    controller: Controller.new(format),
    history: History.new(format),
    groups: List.filled(format.group_count(), Group {}),
    output: List.filled(format.window_bytes() + group_reach, 0),
  }
}

// Codes the next line, and returns the slot that goes down the cable in its time. For a frame's
// last line, the `delay` slots that empty the buffer follow it, and the next line starts a new
// frame.
pub fn Encoder.encode(edit self, pixels: [u16]) -> edit [u8] fails BadLine {
  if pixels.size != @format.width { fail :wrong_width(pixels.size) }
  if first_above(pixels, @format.white()) is some(x) { fail :too_bright(x) }

  row = @history.row
  if row == 0 { @controller = Controller.new(@format) }
  drop_sent(edit @output, @format.slot_bytes, waiting_bits: @controller.level)
  @history.load(pixels)
  encode_groups(edit @controller, edit @history, edit @groups, edit @output)
  @history.finish_line()
  @last_row = row

  size = if row == @format.height - 1 { @format.window_bytes() } else { @format.slot_bytes }
  @output[..size]
}

// What the decoder will give for the line that was coded last. It's none before the first.
pub fn Encoder.last_line(self) -> Line? {
  Line { row: try @last_row, pixels: @history.last_line(), groups: @groups }
}

// Moves the bits that are still waiting to the front, over the slot that has gone.
fn drop_sent(edit output: [u8], slot_bytes: Int, waiting_bits: Int) {
  waiting_bytes = waiting_bits.ceil_div(8)
  output.copy_items(slot_bytes, 0, waiting_bytes)
  output[waiting_bytes..].fill(0)
}

// Codes the current line, and replaces its pixels with those that the decoder will get.
simd fn encode_groups(
  edit controller: Controller,
  edit history: History,
  edit groups: [Group],
  edit output: [u8],
) {
  depth = history.format.depth
  white = history.format.white()
  var writer = BitWriter.resume(output, controller.level)
  for index in 0..groups.size {
    pixels = history.get(index)
    predictions = history.predict(index)
    zone = zone_of(predictions, white)
    plan = controller.plan(zone)
    codes = round_misses(pixels, predictions, plan.tolerance)
    layout = layout_of(codes)

    var mode = Mode.predicted, bits = layout.bits
    if bits <= plan.max_bits {
      put_predicted(edit writer, edit output, codes, layout)
      history.set(index, add_misses(codes, predictions, plan.tolerance, white))
    } else {
      (mode, bits) = (:fixed_width, fixed_bits(plan.fixed_width))
      tops = top_bits(pixels, depth, plan.fixed_width)
      put_fixed(edit writer, edit output, tops, plan.fixed_width)
      history.set(index, from_top_bits(tops, depth, plan.fixed_width))
    }

    groups[index] = describe(controller, zone, plan, mode, bits)
    writer.put_zeros(controller.advance(bits))
  }
}

simd fn first_above(pixels: [u16], white: u16) -> Int? {
  var brightest = u16(0)
  for pixel in pixels { brightest = max(brightest, pixel) }
  if brightest <= white { none } else { pixels.find_where(pixel => pixel > white) }
}
