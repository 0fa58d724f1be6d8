// Rules that compare or combine several calls.

import ./codec/controller { Controller, GroupBits, Zone }
import ./thinwire { Encoder }

// Tissue never has more error than glare or darkness would have had. If it has any, they'd have had
// more, unless both are at the worst that the format allows.
pub proof fn tissue_is_loosened_last(controller: Controller, zone: Zone) {
  require zone is not :tissue

  spec tissue = controller.plan(:tissue).tolerance
  spec other = controller.plan(zone).tolerance

  claim tissue <= other
  claim tissue == 0 or tissue < other or tissue == controller.format.worst_error()
}

// If the buffer was empty before one group, the next is asked for no error.
pub fn an_empty_buffer_is_exact(empty: Controller, bits: GroupBits, zone: Zone) -> Bool {
  require empty.level == 0, bits <= empty.room()
  claim result

  var controller = copy empty
  _ = controller.advance(bits)
  controller.plan(zone).tolerance == 0
}

// Whatever the encoder has seen so far, it takes any line that its camera could measure.
pub fn no_line_is_refused(edit encoder: Encoder, pixels: [u16]) -> Bool {
  require pixels.size == encoder.format.width
  require pixels.all(pixel => pixel < 1 << encoder.format.depth)
  claim never panics
  claim succeeds and result

  encoder.encode(pixels).size % encoder.format.slot_bytes == 0
}
