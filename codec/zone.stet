// What a group shows. Detail matters least in glare and in darkness.
//
// The encoder judges that from the camera's pixels. It only sends whether the group is tissue,
// since glare and darkness get the same settings, and are too far apart for any error to confuse
// them.

pub type Zone = tissue | glare | darkness

// A group is in glare if all that the camera measured is in the top eighth of the range, and in
// darkness if it's all in the bottom sixteenth.
pub spec fn zone_for(measured: [u16], range: Int) -> Zone {
  opaque

  if every pixel in measured { 8 * pixel >= 7 * range } { return :glare }
  if every pixel in measured { 16 * pixel < range } { :darkness } else { :tissue }
}

// The zone that FORMAT.md gives a group, from its first bit and its first pixel as it's decoded.
pub spec fn zone_shown(is_tissue: Bool, first: Int, range: Int) -> Zone {
  if is_tissue { :tissue } else if 2 * first >= range { :glare } else { :darkness }
}

pub inline fn zone_of(measured: [u16], white: u16) -> Zone {
  claim if white % 16 == 15 { result == zone_for(measured, white + 1) }

  least_glare = white - white / 8
  most_darkness = white / 16
  var least = u16.max_value(), most = u16(0)
  for at, pixel in measured {
    // Each extreme is past its threshold just when all the pixels so far are.
    invariant (least >= least_glare) == every seen in measured[..at] { seen >= least_glare }
    invariant (most <= most_darkness) == every seen in measured[..at] { seen <= most_darkness }

    least = min(least, pixel)
    most = max(most, pixel)
  }

  if least >= least_glare { :glare } else if most <= most_darkness { :darkness } else { :tissue }
}

pub inline fn decoded_zone(is_tissue: Bool, first: u16, white: u16) -> Zone {
  claim result == zone_shown(is_tissue, first, white + 1)

  if is_tissue { :tissue } else if first > white / 2 { :glare } else { :darkness }
}
