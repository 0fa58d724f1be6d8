// What each end tells its caller about a line.

import ./controller { Controller, GroupBits, Plan }
import ./format { Depth, Format }
import ./rounding { fixed_error }
import ./zone { Zone, zone_for }

pub type Mode = predicted | fixed_width

// How one group of 16 pixels was coded.
pub data Group {
  zone: Zone = :tissue,
  mode: Mode = :predicted,
  max_error: u16 = 0,    // No pixel of the group is further than this from the camera's.
  bits: u16 = 0,         // its size on the cable
  buffer_bits: u32 = 0,  // what the buffer held once the group was in it
}

// It borrows from the encoder or the decoder, so copy what you need before the next line.
pub data Line {
  row: Int,         // from 0 at the top of each frame
  pixels: [u16],    // as they're decoded
  groups: [Group],  // Pixel x is in group x / 16.

  // In a guarded format, the number of the frame that it was sent in. An encoder counts its frames
  // from 0, and goes back to 0 when its slots' numbers do.
  frame: Int? = none,
}

// Describes a group that's about to go into the buffer.
pub inline fn describe(
  controller: Controller,
  zone: Zone,
  plan: Plan,
  mode: Mode,
  bits: GroupBits,
) -> Group {
  require plan.fixed_width <= controller.format.depth

  // The zone that the caller is told is the one that the error was chosen for.
  proved require plan == controller.plan(zone is :tissue)

  // The rules in proved.stet are about `declared_error`, and this is how it reaches the caller.
  claim result.max_error == declared_error(plan, mode, controller.format.depth)
  claim result.zone == zone and result.mode == mode
  claim result.bits == bits and result.buffer_bits == controller.level + bits

  max_error = u16(declared_error(plan, mode, controller.format.depth))
  Group { zone, mode, max_error, bits: u16(bits), buffer_bits: u32(controller.level + bits) }
}

pub inline fn declared_error(plan: Plan, mode: Mode, depth: Depth) -> Int {
  require plan.fixed_width <= depth

  match mode {
    :predicted => plan.tolerance
    :fixed_width => fixed_error(depth, plan.fixed_width)
  }
}

// Whether each group's zone is that of the pixels that the camera measured in it.
pub spec fn has_true_zones(groups: [Group], camera: [u16], format: Format) -> Bool {
  every index, group in groups {
    measured = camera[min(16 * index, camera.size)..min(16 * index + 16, camera.size)]
    group.zone == zone_for(measured, format)
  }
}

// Whether each group fitted in the buffer, and has no more error than the format allows.
pub spec fn keeps_limits(groups: [Group], format: Format) -> Bool {
  every group in groups {
    group.buffer_bits <= 8 * format.buffer_bytes and group.max_error <= format.worst_error()
  }
}
