part of reading

// Once a group can't be read, nor can the rest of its line.
pub proof fn damage_lasts(window: [u8], start: LineStart, count: Int, later: Int) {
  require read_groups(window, start, count) is none, count <= later
  decreases later - count
  claim read_groups(window, start, later) is none

  if count < later { damage_lasts(window, start, count, later - 1) }
}

pub proof fn fixed_group_reads(
  window: [u8],
  at: Int,
  plan: Plan,
  predictions: [u16],
  format: Format,
  tops: Lanes,
  pixels: Lanes,
) {
  spec width = plan.fixed_width
  spec is_tissue = says_tissue(window, at)
  spec is_dark = is_dark_fixed(window, at + zone_bits)
  spec mark = if has_mark(is_tissue, format) { some(not is_dark) } else { none }
  spec zone = zone_shown(is_tissue, mark, pixels[0], format.white() + 1)

  require has_mark(is_tissue, format) or not is_dark
  require is_fixed(window, at + zone_bits),
    has_fields(window, at + zone_bits + header_bits, width, tops)
  require every i in 0..group_size {
    if tops[i] < 1 << width { pixels[i] == pixel_for_top(tops[i], format.depth, width) }
  }

  claim read_group(window, at, plan, predictions, format)
    == GroupRead { zone, mode: :fixed_width, bits: fixed_bits(width), pixels }
}

// One step of `read_groups`, in the terms that each end's loop has.
pub proof fn next_group_reads(
  window: [u8],
  start: LineStart,
  index: Int,
  before: LineRead,
  predictions: Lanes,
  plan: Plan,
) {
  spec controller = before.controller
  spec format = controller.format
  spec is_tissue = says_tissue(window, before.at)
  spec found = read_group(window, before.at, plan, predictions, format)

  require 0 <= index < start.controller.format.group_count(),
    read_groups(window, start, index) == before
  require predictions == next_predictions(format, start.above, before.pixels)
  require plan == controller.plan(is_tissue)

  claim if found is none { read_line(window, start) is none }
  claim if found is some(group) {
    controller.allows(group.bits)
      and read_groups(window, start, index + 1) == LineRead {
        controller: controller.after(group.bits).0,
        at: before.at + group.bits + controller.after(group.bits).1,
        pixels: before.pixels + group.pixels,
        groups: before.groups + [describe(controller, group.zone, plan, group.mode, group.bits)],
      }
  }

  if found is none {
    damage_lasts(window, start, index + 1, start.controller.format.group_count())
  }
}

// A group reads the same, whatever comes after it.
proof fn group_is_kept(a: [u8], b: [u8], at: Int, plan: Plan, predictions: [u16], format: Format) {
  spec found = read_group(a, at, plan, predictions, format)

  require 0 <= at, found is some(group) and agree_before(a, b, at + group.bits)

  claim read_group(b, at, plan, predictions, format) == found

  header_at = at + zone_bits
  if is_fixed(a, header_at) {
    packing.fields_are_kept(a, b, header_at + header_bits, plan.fixed_width)
  } else {
    packing.predicted_is_kept(a, b, header_at, predicted_size(a, header_at) else 0)
  }
}

// So do a line's first groups.
pub proof fn groups_are_kept(a: [u8], b: [u8], start: LineStart, count: Int) {
  require read_groups(a, start, count) is some(line) and agree_before(a, b, line.at)
  decreases count
  claim read_groups(b, start, count) == read_groups(a, start, count)

  if count > 0 and read_groups(a, start, count - 1) is some(before) {
    groups_are_kept(a, b, start, count - 1)
    unfold before.next(a, start.above)
    unfold before.next(b, start.above)
    format = before.controller.format
    predictions = next_predictions(format, start.above, before.pixels)
    plan = before.controller.plan(says_tissue(a, before.at))
    group_is_kept(a, b, before.at, plan, predictions, format)
  }
}
