// Rules that compare or combine several calls. Those of the whole link are in codec/link.stet.

import crc
import ./codec/cable { line_on, payload_before, payload_needed, start_of }
import ./codec/controller { Controller, GroupBits }
import ./codec/format { Depth, Format, Mosaic, guard_bytes, max_bytes }
import ./codec/guard { is_sealed }
import ./codec/line { Mode, declared_error }
import ./codec/zone { Zone, has_mark }
import ./thinwire { Decoder, Encoder }

// Tissue's tolerance is never more than glare's or darkness's would have been. If it has any,
// theirs would have been more, unless both are at the worst that the format allows.
pub proof fn tissue_is_loosened_last(controller: Controller) {
  spec tissue = controller.plan(is_tissue: true).tolerance
  spec other = controller.plan(is_tissue: false).tolerance

  claim tissue <= other
  claim tissue == 0 or tissue < other or tissue == controller.format.worst_error()
}

// The error that the next group declares, if it's in that zone and is sent in that mode.
spec fn next_error(controller: Controller, zone: Zone, mode: Mode) -> Int {
  declared_error(controller.plan(zone is :tissue), mode, controller.format.depth)
}

// No group declares more than its tolerance, even if it falls back.
pub proof fn no_group_is_beyond_its_tolerance(controller: Controller, zone: Zone, mode: Mode) {
  claim next_error(controller, zone, mode) <= controller.plan(zone is :tissue).tolerance
}

// Tissue declares no more error than glare or darkness would have in its place, whichever mode each
// is sent in. If it declares any, they'd have declared more, unless it's at the worst that the
// format allows.
pub proof fn tissue_declares_error_last(
  controller: Controller,
  mode: Mode,
  other_zone: Zone,
  other_mode: Mode,
) {
  require other_zone is not :tissue

  spec tissue = next_error(controller, :tissue, mode)
  spec other = next_error(controller, other_zone, other_mode)

  claim tissue <= other
  claim tissue == 0 or tissue < other or tissue == controller.format.worst_error()
}

// Glare and darkness lose precision earlier in time too: tissue never declares more error than a
// group of theirs that came just before it. So the tolerance can't leap from none to the worst for
// all zones at once, which the rules above would allow.
pub proof fn tissue_is_no_worse_than_the_group_before(
  controller: Controller,
  other_zone: Zone,
  other_mode: Mode,
  bits: GroupBits,
  mode: Mode,
) {
  require other_zone is not :tissue, bits <= controller.plan(is_tissue: false).max_bits()

  spec next = controller.after(bits).0

  claim next_error(next, :tissue, mode) <= next_error(controller, other_zone, other_mode)
}

// That holds from one frame to the next too, since a frame's first group declares no error.
pub proof fn a_frame_starts_exact(format: Format, zone: Zone, mode: Mode) {
  claim next_error(cable.frame_start(format).controller, zone, mode) == 0
}

// If the buffer was empty before one group, the next is asked for no error.
pub fn an_empty_buffer_is_exact(empty: Controller, bits: GroupBits, zone: Zone) -> Bool {
  require empty.level == 0, bits <= empty.plan(is_tissue: true).max_bits()
  claim result

  var controller = copy empty
  _ = controller.advance(bits)
  controller.plan(zone is :tissue).tolerance == 0
}

// The default levels put no marks on the cable, however slow it is.
pub proof fn default_levels_have_no_marks(format: Format, is_tissue: Bool) {
  spec range = format.white() + 1

  require 16 * (format.dark_level + 1) == range, 8 * format.glare_level == 7 * range

  claim format.has_default_levels() and not has_mark(is_tissue, format)
}

// With any levels that are allowed, a format is accepted just when it is with none, and has the
// same worst error and delay.
pub fn levels_change_no_promise(
  width: Int,
  height: Int,
  depth: Depth,
  slot: Int,
  buffer: Int,
  mosaic: Mosaic,
  band: Int?,
  dark: Int,
  glare: Int,
) -> Bool {
  require 0 <= dark < glare < 1 << depth
  claim result

  plain = some(Format.new(width, height, depth, slot, buffer, mosaic, band)) catch _ { none }
  leveled = some(
    Format.new(width, height, depth, slot, buffer, mosaic, band, dark, glare)
  ) catch _ {
    none
  }

  plain?.worst_error() == leveled?.worst_error() and plain?.delay() == leveled?.delay()
}

// Coding can't panic, loop forever or allocate, whether the line is taken or refused.
pub fn any_line_is_safe(edit encoder: Encoder, pixels: [u16]) {
  claim never panics
  claim terminates
  claim never allocates

  _ = encoder.encode(pixels)
  _ = encoder.last_line()
}

// Only the caller's own `receive` could make decoding panic, loop forever or allocate.
pub fn any_bytes_are_safe(edit decoder: Decoder, bytes: [u8]) {
  claim never panics
  claim terminates
  claim never allocates

  decoder.decode(bytes, _ => {})
}

// Without guards, a line depends only on its own frame's bytes, so damage ends with the frame that
// it's in.
pub proof fn damage_ends_with_its_frame(
  sent: [u8],
  arrived: [u8],
  format: Format,
  line_number: Int,
) {
  spec first = payload_before(format, line_number - line_number % format.height)

  require 0 <= line_number,
    payload_needed(format, line_number) <= sent.size,
    arrived.size == sent.size
  require every at in first..payload_needed(format, line_number) { arrived[at] == sent[at] }
  decreases line_number

  claim line_on(arrived, format, line_number) == line_on(sent, format, line_number)
  claim start_of(arrived, format, line_number) == start_of(sent, format, line_number)

  prove cable.window_of(arrived, format, line_number) == cable.window_of(sent, format, line_number)
  if line_number % format.height > 0 {
    damage_ends_with_its_frame(sent, arrived, format, line_number - 1)
  }
}

// A slot isn't sealed once any one of its bytes has changed, so a flipped bit is always noticed.
pub proof fn a_changed_byte_is_noticed(slot: [u8], seed: u64, at: Int, byte: u8) {
  require guard_bytes <= slot.size <= max_bytes + guard_bytes, is_sealed(slot, seed)
  require 0 <= at < slot.size, byte != slot[at]
  claim not is_sealed(slot.with_item_at(at, byte), seed)

  end = slot.size - 8
  if at < end { crc.crc64_shows_change(seed, slot[..end], at, byte) }
}
