// The number that tells a guarded line's frame from the others.

import ./link { film }
import ../thinwire { Decoder, Format }

fn cable_format() -> Format { Format.new(400, 400, 10, 200, 400, band_lines: 16) }

// All that the caller is told about the last line.
fn last_told(cable: [u8]) -> Text {
  var decoder = Decoder.new(cable_format()), told = ""
  decoder.decode(cable, received => { told = "{received}" })
  told
}

test "a frame that's repeated doesn't look like a live one, even of a scene that keeps still" {
  live = film(cable_format(), [:scene(:tunnel), :scene(:tunnel)]).cable
  frozen = concat([live[..403 * 200], live[..403 * 200]])
  expect last_told(frozen) != last_told(live)
}
