// What a group shows. Detail matters least in glare and in darkness.
//
// The encoder judges that from the camera's pixels. Glare and darkness get the same settings, so it
// usually only sends whether the group is tissue, and the decoder tells those two apart by which
// half of the range the first pixel is in. With levels that could make that wrong, each such group
// is *marked* as one or the other.

import ./format { Format }

pub type Zone = tissue | glare | darkness

// A group is in glare if all that the camera measured is at or above the glare level, and in
// darkness if it's all at or below the dark level.
pub spec fn zone_for(measured: [u16], format: Format) -> Zone {
  opaque

  if every pixel in measured { pixel >= format.glare_level } { return :glare }
  if every pixel in measured { pixel <= format.dark_level } { :darkness } else { :tissue }
}

// Whether FORMAT.md gives a group a mark.
pub spec fn has_mark(is_tissue: Bool, format: Format) -> Bool {
  (range, error) = (format.white() + 1, format.worst_error())
  not is_tissue
    and (2 * (format.dark_level + error) >= range or 2 * (format.glare_level - error) < range)
}

// The zone that FORMAT.md gives a group, from its first bit, and then its mark, which is true for
// glare, or else its first pixel as it's decoded.
pub spec fn zone_shown(is_tissue: Bool, mark: Bool?, first: Int, range: Int) -> Zone {
  is_glare = mark else (2 * first >= range)
  if is_tissue { :tissue } else if is_glare { :glare } else { :darkness }
}

pub inline fn zone_of(measured: [u16], format: Format) -> Zone {
  claim result == zone_for(measured, format)

  (dark, glare) = (format.dark_level, format.glare_level)
  var least = u16.max_value(), most = u16(0)
  for at, pixel in measured {
    // Each extreme reaches its level just when all the pixels so far do.
    invariant (least >= glare) == every seen in measured[..at] { seen >= glare }
    invariant (most <= dark) == every seen in measured[..at] { seen <= dark }

    least = min(least, pixel)
    most = max(most, pixel)
  }

  if least >= glare { :glare } else if most <= dark { :darkness } else { :tissue }
}

// Whether darkness could be decoded in the top half of the range, or glare in the bottom half.
pub inline fn needs_marks(format: Format) -> Bool {
  claim result == has_mark(is_tissue: false, format)

  middle = 1 << (format.depth - 1)
  error = format.worst_error()
  format.dark_level + error >= middle or format.glare_level - error < middle
}

pub inline fn decoded_zone(is_tissue: Bool, mark: Bool?, first: u16, white: u16) -> Zone {
  claim result == zone_shown(is_tissue, mark, first, white + 1)

  is_glare = mark else (first > white / 2)
  if is_tissue { :tissue } else if is_glare { :glare } else { :darkness }
}
