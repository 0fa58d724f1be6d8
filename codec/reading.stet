// What the cable's bytes mean, as FORMAT.md says it. None of this is built.
//
// The decoder is proved to hand over what's read here, and the encoder to write bytes that read as
// it has promised. That's how the two ends are known to agree.

part proofs/reading

import cursor/low_bits { bit_at }
import ./bits { agree_before }
import ./controller { Controller, GroupBits, Plan }
import ./format { Format, fixed_bits, group_size, header_bits, mark_bits, zone_bits }
import ./history { Above, next_predictions }
import ./line { Group, Mode, describe }
import ./packing { field, has_fields, is_dark_fixed, is_fixed, predicted_code, predicted_size }
import ./rounding { Lanes, is_possible, pixel_for_code, pixel_for_top }
import ./zone { Zone, has_mark, zone_shown }

pub spec data GroupRead { zone: Zone, mode: Mode, bits: GroupBits, pixels: [u16] }

// Whether the group that starts at bit `at` says that it's tissue.
pub spec fn says_tissue(window: [u8], at: Int) -> Bool { bit_at(window, at) == 0 }

// The group that starts at bit `at`. It's none if it's too large, or has an impossible header
// or code.
pub spec fn read_group(
  window: [u8],
  at: Int,
  plan: Plan,
  predictions: [u16],
  format: Format,
) -> GroupRead? {
  opaque

  claim if result is some(group) {
    group.pixels.size == group_size
      and zone_bits + header_bits <= group.bits <= plan.max_bits()
      and (group.zone is :tissue) == says_tissue(window, at)
  }

  lanes = range_list(0, group_size)
  header_at = at + zone_bits
  is_tissue = says_tissue(window, at)
  is_marked = has_mark(is_tissue, format)
  if is_fixed(window, header_at) {
    if is_dark_fixed(window, header_at) and not is_marked { return none }

    width = plan.fixed_width
    pixels = lanes.map(
      i => pixel_for_top(field(window, header_at + header_bits, width, i), format.depth, width)
    )
    mark = if is_marked { some(not is_dark_fixed(window, header_at)) } else { none }
    zone = zone_shown(is_tissue, mark, pixels[0], format.white() + 1)
    return GroupRead { zone, mode: :fixed_width, bits: fixed_bits(width), pixels }
  }

  bits = zone_bits + (try predicted_size(window, header_at)) + if is_marked { mark_bits } else { 0 }
  if bits > plan.max_bits() { return none }
  if not every i in 0..group_size {
    is_possible(predicted_code(window, header_at, i), plan.tolerance, format.white())
  } {
    return none
  }

  pixels = lanes.map(
    i => pixel_for_code(
      predicted_code(window, header_at, i),
      predictions.get(i) else 0,
      plan.tolerance,
      format.white(),
    )
  )
  mark = if is_marked { some(bit_at(window, at + bits - 1) == 1) } else { none }
  zone = zone_shown(is_tissue, mark, pixels[0], format.white() + 1)
  GroupRead { zone, mode: :predicted, bits, pixels }
}

// The part of a line that's been read.
pub spec data LineRead {
  controller: Controller,
  at: Int,             // where the next group starts, in bits from the start of the line's slot
  pixels: [u16] = [],  // with those that fill a short last group
  groups: [Group] = [],
}

// Reads one more group.
pub spec fn LineRead.next(self, window: [u8], above: Above) -> LineRead? {
  opaque

  claim if result is some(line) {
    line.controller.format == @controller.format
      and line.at >= @at
      and line.pixels.size == @pixels.size + group_size
      and (line.at - line.controller.level - (@at - @controller.level))
            * @controller.format.group_count()
          + line.controller.fractions_so_far
        == 8 * @controller.format.payload_bytes + @controller.fractions_so_far
  }

  format = @controller.format
  predictions = next_predictions(format, above, @pixels)
  plan = @controller.plan(says_tissue(window, @at))
  group = try read_group(window, @at, plan, predictions, format)
  (controller, zeros) = @controller.after(group.bits)
  LineRead {
    controller,
    at: @at + group.bits + zeros,
    pixels: @pixels + group.pixels,
    groups: @groups + [describe(@controller, group.zone, plan, group.mode, group.bits)],
  }
}

// All that a line depends on, apart from its bytes.
pub spec data LineStart { controller: Controller, above: Above }

// What the frame's next line starts from, once this one has been read.
pub spec fn LineStart.after(self, line: LineRead, format: Format) -> LineStart {
  LineStart { controller: line.controller, above: @above.next(line.pixels, format) }
}

// Reads a line's first so many groups, from a window that starts with the line's slot. What was
// left in the buffer from earlier lines comes first.
pub spec fn read_groups(window: [u8], start: LineStart, count: Int) -> LineRead? {
  decreases count
  claim if result is some(line) {
    line.controller.format == start.controller.format
      and line.at >= start.controller.level
      and line.pixels.size == group_size * max(count, 0)
      and (start.controller.fractions_so_far != 0
        or line.controller.accounts_for(line.at, max(count, 0)))
  }

  if count <= 0 {
    return LineRead { controller: start.controller, at: start.controller.level }
  }

  (try read_groups(window, start, count - 1)).next(window, start.above)
}

pub spec fn read_line(window: [u8], start: LineStart) -> LineRead? {
  spec format = start.controller.format

  // The line ends within its window, where the cable has taken one slot.
  claim if start.controller.fractions_so_far == 0 and result is some(line) {
    line.controller.fractions_so_far == 0
      and line.at == 8 * format.payload_bytes + line.controller.level
      and line.at <= 8 * format.payload_window()
  } by {
    if result is some(line) { line.controller.line_is_whole(line.at) }
  }

  read_groups(window, start, start.controller.format.group_count())
}
