// A sensor that doesn't use its whole range, and levels that say where its zones are.

import ./samples { cable_format, line_of_runs, scene_lines, with_levels }
import ./video { Kept, decode_all, film_lines, send_frame, zones_of }
import ../thinwire { Format, Zone }

// The tunnel, from a sensor that reads 64 in total darkness and saturates at 880.
fn lifted_tunnel() -> List<List<u16>> {
  scene_lines(:tunnel, cable_format()).map(line => line.map(pixel => min(pixel + 64, 880)))
}

data Counts { tissue: Int, glare: Int, darkness: Int }

fn counts_of(lines: [Kept]) -> Counts {
  zones = zones_of(lines)
  Counts {
    tissue: zones.count(zone => zone is :tissue),
    glare: zones.count(zone => zone is :glare),
    darkness: zones.count(zone => zone is :darkness),
  }
}

// The mean error of `lines`, in the groups that are tissue in `zoned`.
fn error_in_tissue(camera: [List<u16>], lines: [Kept], zoned: [Kept]) -> F64 {
  var errors = List<Int>()
  for row, line in lines {
    for x, pixel in line.pixels {
      if zoned[row].groups[x / 16].zone is :tissue {
        errors.push((Int(pixel) - camera[row][x]).abs())
      }
    }
  }

  F64(errors.sum()) / F64(errors.size)
}

test "the lifted tunnel is all tissue until it's given levels, together or alone" {
  (dark, glare, counts) = each<(Int?, Int?, Counts)>(
    (127, 800, Counts { tissue: 8959, glare: 176, darkness: 865 }),
    (127, none, Counts { tissue: 9135, glare: 0, darkness: 865 }),
    (none, 800, Counts { tissue: 9824, glare: 176, darkness: 0 }),
    (none, none, Counts { tissue: 10_000, glare: 0, darkness: 0 }),
  )
  band = each(some(16), none)
  format = with_levels(dark, glare, band)
  expect counts_of(send_frame(format, lifted_tunnel())) == counts
  expect format.worst_error() == 64 and format.delay() == if band is none { 2 } else { 3 }
}

test "its tissue then has less error" {
  camera = lifted_tunnel()
  leveled = send_frame(with_levels(127, 800, band_lines: none), camera)
  plain = send_frame(with_levels(none, none, band_lines: none), camera)
  expect error_in_tissue(camera, leveled, leveled) < 0.64
  expect error_in_tissue(camera, plain, leveled).to_fixed(2) == "0.68"
}

test "a pixel at a level is in its zone, and one past it makes its group tissue" {
  pixels = line_of_runs([(127, 31), (128, 1), (800, 31), (799, 1), (100, 1)])
  format = Format.new(65, 1, 10, 40, 400, dark_level: 127, glare_level: 800)
  expect zones_of(send_frame(format, [pixels])) == [:darkness, :tissue, :glare, :tissue, :darkness]
}

test "with levels of black and white, the tunnel's glare is what's saturated" {
  expect counts_of(
    send_frame(with_levels(0, 1023, band_lines: none), scene_lines(:tunnel, cable_format()))
  ) == Counts { tissue: 9906, glare: 94, darkness: 0 }
}

test "marks cost tissue very little" {
  // No pixel reaches either glare level, so these have the same zones, and only the second has
  // marks.
  camera = scene_lines(:tunnel, cable_format()).map(line => line.map(pixel => min(pixel, 570)))
  unmarked = send_frame(with_levels(63, 576, band_lines: none), camera)
  marked = send_frame(with_levels(63, 575, band_lines: none), camera)
  expect zones_of(marked) == zones_of(unmarked) and marked != unmarked
  expect error_in_tissue(camera, marked, marked) < 1.01 * error_in_tissue(camera, unmarked, marked)
}

test "a marked group, worked by hand" {
  (dark, glare, zone, header, mark) =
    each((128, 129, Zone.darkness, u8(14), u8(0)), (126, 127, :glare, 15, 1))
  format = Format.new(16, 1, 8, 17, 68, dark_level: dark, glare_level: glare)

  // Flat gray is a 1 for the zone, a header of 0 and the mark.
  flat = List.filled(16, u16(128))
  expect film_lines(format, [flat]).cable[..2] == [1 + 32 * mark, 0]
  expect send_frame(format, [flat])[0].groups[0].bits == 6
    and zones_of(send_frame(format, [flat])) == [zone]

  // Pixels that are far from it fall back, and then the mark is in the header.
  far = List.filled(16, if zone is :glare { u16(255) } else { 0 })
  expect film_lines(format, [far]).cable[0] % 32 == 1 + 2 * header
  expect send_frame(format, [far])[0].groups[0].bits == 133
    and zones_of(send_frame(format, [far])) == [zone]
}

test "the header for marked darkness loses its line if the group has no mark" {
  // Tissue never has one, and with the default levels nor does darkness.
  (dark, zone_bit) = each((128, u8(0)), (15, 1))
  format = Format.new(16, 1, 8, 17, 68, dark_level: dark)
  cable = [zone_bit + 2 * 14] + List.filled(84, u8(0))
  expect decode_all(format, cable, 85) == [Kept { row: 0 }]
}
