// Codes lines into the slots' payloads. It knows nothing of guards.

import cursor/low_bits { bit_at }
import ./bits { BitWriter, agree_before, is_zero_from }
import ./cable { carries, line_on, payload_before, payload_needed }
import ./controller { Controller, GroupBits, Plan }
import ./format { Format, fixed_bits, group_size, mark_bits, zone_bits }
import ./history { History }
import ./line { Group, Line, Mode, declared_error, describe, has_true_zones, keeps_limits }
import ./packing { group_reach, layout_of, put_fixed, put_predicted }
import ./reading { GroupRead, LineRead, LineStart, read_group, read_groups, read_line, says_tissue }
import ./rounding {
  Lanes, add_misses, all_up_to, fixed_error, from_top_bits, is_possible, is_within, round_misses,
  top_bits,
}
import ./sent { state_after }
import ./zone { Zone, has_mark, needs_marks, zone_of }

spec data Written { lines: [LineRead] = [], payloads: [u8] = [] }

pub type LineWriter {
  pub readonly format: Format,
  controller: Controller,
  history: History,
  groups: List<Group>,
  last_row: Int? = none,
  so_far: ProofOnly<Written> = proof_only(Written {}),
}
  claim @controller.format == @format and @history.format == @format
  claim @groups.size == @format.group_count() and @controller.fractions_so_far == 0

  // Its payloads read as the lines that it has coded.
  claim @history.row == @so_far.lines.size % @format.height
  claim payload_before(@format, @so_far.lines.size) <= @so_far.payloads.size
  claim carries(@so_far.payloads, @format, @so_far.lines, next_start(@controller, @history))
  claim @controller.state() == state_after(@so_far.lines, @format)

spec fn next_start(controller: Controller, history: History) -> LineStart {
  LineStart { controller, above: history.lines_above() }
}

// Each line that it has coded.
pub spec fn LineWriter.lines(self) -> [LineRead] { @so_far.lines }

// All of their payloads, with the bits that are still waiting in the buffer.
pub spec fn LineWriter.payloads(self) -> [u8] { @so_far.payloads }

// Whether an output is as the writer left it, apart from the payloads that have been sent. In the
// middle of a frame it has one payload, then the bits that are waiting in the buffer, and then
// zeros.
pub spec fn LineWriter.can_resume(self, output: [u8]) -> Bool {
  output.size >= @format.payload_window() + group_reach
    and (@history.row == 0
      or (is_zero_from(output, 8 * @format.payload_bytes + @controller.level)
        and output[@format.payload_bytes..]
          == @payloads()[payload_before(@format, @lines().size)..]))
}

// Each line that's due in the payloads that have arrived reads as it was coded.
pub proof fn LineWriter.line_reads_back(self, arrived: [u8], line_number: Int) {
  require arrived.is_prefix_of(@payloads()[..payload_before(@format, @lines().size)])
  require 0 <= line_number, payload_needed(@format, line_number) <= arrived.size
  claim line_number < @lines().size
    and line_on(arrived, @format, line_number) == @lines()[line_number]

  next = next_start(@controller, @history)
  cable.due_line_is_carried(@payloads(), @format, @lines(), next, arrived, line_number)
}

pub fn LineWriter.new(format: Format) -> LineWriter {
  claim result.format == format and result.lines() == [] and result.payloads() == []

  proof cable.first_slot(format)
  LineWriter {
    format,
    controller: Controller.new(format),
    history: History.new(format),
    groups: List.filled(format.group_count(), Group {}),
  }
}

// The next line's row, and the controller's state as it goes in.
pub fn LineWriter.row(self) -> Int { @history.row }
pub fn LineWriter.state(self) -> u32 { @controller.state() }

// Codes the next line, and leaves its slot's payload at the start of the output. After a frame's
// last line, the payloads of the pause follow that.
pub fn LineWriter.write_line(edit self, pixels: [u16], edit output: [u8]) {
  require pixels.size == @format.width
  proved require all_up_to(pixels, @format.white()), @can_resume(output)

  spec format = old @format
  spec line_number = (old self).lines().size
  spec gone = payload_before(format, line_number)

  claim @format == format and @can_resume(output)
  claim @payloads() == (old self).payloads()[..gone] + output
  claim @lines().size == line_number + 1
    and @lines() == (old self).lines() + [@lines()[line_number]]

  // The new line is the one that `last_line` gives. Each of its groups has room in the buffer and
  // the right zone, and its pixels are within its error.
  claim @last_line() is some(line)
    and line.row == (old self).row()
    and line.pixels.is_prefix_of(@lines()[line_number].pixels)
    and line.groups == @lines()[line_number].groups
    and keeps_limits(line.groups, format)
    and has_true_zones(line.groups, pixels, format)
    and every x, pixel in pixels {
      is_within(pixel, line.pixels[x], line.groups[x / 16].max_error)
    }

  drop_sent(edit output, @format.payload_bytes, waiting_bits: @controller.level)
  @history.load(pixels)
  spec start = next_start(@controller, @history)
  prove every at in 0..@controller.level {
    bit_at(output, at) == bit_at(@so_far.payloads, 8 * gone + at)
  }

  encode_groups(pixels, edit @controller, edit @history, edit @groups, edit output)
  spec line = LineRead {
    controller: @controller,
    at: 8 * format.payload_bytes + @controller.level,
    pixels: @history.left_of(format.group_count()),
    groups: @groups,
  }

  @last_row = @history.row
  @history.finish_line()

  // The pause empties the buffer.
  if @history.row == 0 { @controller = Controller.new(@format) }

  proof cable.next_slot(format, line_number)
  proof cable.carries_one_more(@so_far.payloads, output, format, @so_far.lines, start, line)
  @so_far = proof_only(
    Written { lines: @so_far.lines + [line], payloads: @so_far.payloads[..gone] + output }
  )
}

// The line that was coded last, with no frame number. It's none before the first.
pub fn LineWriter.last_line(self) -> Line? {
  Line { row: try @last_row, pixels: @history.last_line(), groups: @groups }
}

// Moves the bits that are still waiting to the front, over the payload that has gone.
fn drop_sent(edit output: [u8], payload_bytes: Size, waiting_bits: Size) {
  require payload_bytes + waiting_bits.ceil_div(8) <= output.size
  claim every at in 0..waiting_bits {
    bit_at(output, at) == bit_at(old output, 8 * payload_bytes + at)
  }

  claim if waiting_bits == 0 or is_zero_from(old output, 8 * payload_bytes + waiting_bits) {
    is_zero_from(output, waiting_bits)
  }

  waiting_bytes = waiting_bits.ceil_div(8)
  output.copy_items(payload_bytes, 0, waiting_bytes)
  output[waiting_bytes..].fill(0)
  prove every at in 0..8 * waiting_bytes {
    bit_at(output, at) == bit_at(old output, 8 * payload_bytes + at)
  }
}

// Codes the current line, and replaces its pixels with those that the decoder will get.
simd fn encode_groups(
  camera: [u16],
  edit controller: Controller,
  edit history: History,
  edit groups: [Group],
  edit output: [u8],
) {
  require controller.format == history.format, groups.size == history.format.group_count()
  proved require output.size >= history.format.payload_window() + group_reach
  proved require camera.size == history.format.width
  proved require every x, measured in camera { history.pixel(x) == measured }
  proved require controller.fractions_so_far == 0, is_zero_from(output, controller.level)

  spec start = LineStart { controller: old controller, above: (old history).lines_above() }

  // The bits that it adds to the buffer read as the pixels and settings that it's left with.
  claim read_line(output, start) == LineRead {
    controller,
    at: 8 * history.format.payload_bytes + controller.level,
    pixels: history.left_of(history.format.group_count()),
    groups,
  }

  claim agree_before(output, old output, old controller.level)
  claim is_zero_from(output, 8 * history.format.payload_bytes + controller.level)
  claim history.lines_above() == start.above
  claim controller.fractions_so_far == 0
  claim keeps_limits(groups, history.format) and has_true_zones(groups, camera, history.format)
  claim every x in 0..history.format.width {
    is_within((old history).pixel(x), history.pixel(x), groups[x / group_size].max_error)
  }

  claim controller.format == old controller.format
  claim history.format == old history.format and history.row == old history.row

  format = history.format
  has_marks = needs_marks(format)
  var writer = BitWriter.resume(output, controller.level)
  for index in 0..groups.size {
    // The controller's level counts the bits that were really written.
    invariant controller.accounts_for(writer.at, index)
    invariant every x in 0..format.width {
      error = if x / group_size < index { groups[x / group_size].max_error } else { 0 }
      is_within((old history).pixel(x), history.pixel(x), error)
    }

    invariant has_true_zones(groups[..index], camera, format)

    // The writer only adds bits, and those so far read as the groups that it has coded.
    invariant writer.is_at_end(output) and agree_before(output, old output, old controller.level)
    invariant read_groups(output, start, index) == LineRead {
      controller,
      at: writer.at,
      pixels: history.left_of(index),
      groups: groups[..index],
    }

    spec before = LineRead {
      controller,
      at: writer.at,
      pixels: history.left_of(index),
      groups: groups[..index],
    }

    spec written = output

    // The group can be written without leaving the output.
    prove (writer.at + zone_bits) / 8 + group_reach <= output.size by {
      controller.within_window(writer.at, index)
    }

    predictions = history.predict(index)
    first = group_size * index
    zone = zone_of(camera[first..min(first + group_size, camera.size)], format)
    plan = controller.plan(zone is :tissue)
    var pixels = history.get(index)

    // Each call is inlined, so a group with no mark doesn't spend time on one.
    is_marked = has_marks and zone is not :tissue
    (mode, bits) = if is_marked {
      put_group(edit writer, edit output, edit pixels, predictions, zone, true, plan, format)
    } else {
      put_group(edit writer, edit output, edit pixels, predictions, zone, false, plan, format)
    }

    proof reading.groups_are_kept(written, output, start, index)
    proof reading.next_group_reads(output, start, index, before, predictions, plan)
    history.set(index, pixels)
    groups[index] = describe(controller, zone, plan, mode, bits)
    spec group_end = writer
    writer.put_zeros(controller.advance(bits))
    proof group_end.passes_zeros(writer, output)
  }
}

// Writes a group as its misses if the plan has room for them, and otherwise falls back. Replaces
// its pixels with those that the decoder will get, and returns its mode and its size.
inline fn put_group(
  edit writer: BitWriter,
  edit output: [u8],
  edit pixels: Lanes,
  predictions: Lanes,
  zone: Zone,
  is_marked: Bool,
  plan: Plan,
  format: Format,
) -> (Mode, GroupBits) {
  require plan.fixed_width <= format.depth, (writer.at + zone_bits) / 8 + group_reach <= output.size
  proved require all_up_to(pixels, format.white()) and all_up_to(predictions, format.white())
  proved require writer.is_at_end(output), is_marked == has_mark(zone is :tissue, format)
  proved require zone is not :glare or pixels[0] >= format.glare_level
  proved require zone is not :darkness or pixels[0] <= format.dark_level
  proved require plan.tolerance <= format.worst_error()
  proved require fixed_error(format.depth, plan.fixed_width) <= format.worst_error()

  spec at = old writer.at

  claim result.1 <= plan.max_bits() and writer.at == at + result.1
  claim writer.is_at_end(output) and agree_before(output, old output, at)
  claim says_tissue(output, at) == (zone is :tissue)
  claim read_group(output, at, plan, predictions, format)
    == GroupRead { zone, mode: result.0, bits: result.1, pixels }
  claim all_up_to(pixels, format.white())
  claim every i in 0..group_size {
    is_within((old pixels)[i], pixels[i], declared_error(plan, result.0, format.depth))
  }

  writer.put(edit output, u64(zone is not :tissue), zone_bits)
  codes = round_misses(pixels, predictions, plan.tolerance)
  layout = layout_of(codes)
  bits = zone_bits + layout.bits + if is_marked { mark_bits } else { 0 }
  if bits <= plan.max_bits() {
    put_predicted(edit writer, edit output, codes, layout)
    if is_marked {
      spec unmarked = output
      writer.put(edit output, u64(zone is :glare), mark_bits)
      proof packing.predicted_is_kept(unmarked, output, at + zone_bits, layout.bits)
    }

    pixels = add_misses(codes, predictions, plan.tolerance, format.white())
    prove every i in 0..group_size {
      is_possible(codes[i], plan.tolerance, format.white())
        and is_within((old pixels)[i], pixels[i], plan.tolerance)
    } by {
      // This is why a predicted pixel is within its declared error.
      rounding.code_comes_back(
        codes[i],
        (old pixels)[i],
        predictions[i],
        plan.tolerance,
        format.white(),
      )
    }

    return (:predicted, bits)
  }

  tops = top_bits(pixels, format.depth, plan.fixed_width)
  put_fixed(edit writer, edit output, tops, plan.fixed_width, is_marked and zone is :darkness)
  pixels = from_top_bits(tops, format.depth, plan.fixed_width)
  prove every i in 0..group_size {
    tops[i] < 1 << plan.fixed_width
      and is_within((old pixels)[i], pixels[i], fixed_error(format.depth, plan.fixed_width))
  } by {
    // And this is why a fixed-width one is.
    rounding.top_comes_back((old pixels)[i], format.depth, plan.fixed_width)
  }

  (:fixed_width, fixed_bits(plan.fixed_width))
}
