// Damage on a cable that has no guards.

import ./samples { Picture, Setup, cable_format }
import ./video { Kept, decode_all, film, lost_rows }
import ../thinwire { Format, Mode, Zone }

test "an impossible group loses the rest of its frame, and the next frame is whole" {
  // The cable is fast enough that each line starts with its slot.
  format = Format.new(16, 4, 8, 17, 68)
  video = film(format, [:scene(:chart), :scene(:tunnel)])
  var cable = copy video.cable
  cable[17] = (cable[17] & 0xe1) | (14 << 1)
  expect decode_all(format, cable, 5) == video.promised[..1] + lost_rows(1, 3) + video.promised[4..]
}

test "a miss that no pixel could have loses its line" {
  // The first code has six low bits and a high part of 8, so it's 512.
  format = Format.new(16, 1, 8, 17, 68)
  var cable = List.filled(85, u8(0))
  cable[..4].copy_from([0x0e, 0xe0, 0xff, 0x1f])
  expect decode_all(format, cable, 85) == [Kept { row: 0 }]
}

test "damage skips no line, and ends with its frame" (setup: Setup, a: Picture, flips: List<u32>) {
  format = setup.format()
  video = film(format, [a, :scene(:burst)])
  var cable = copy video.cable
  for flip in flips {
    cable[Int(flip) / 8 % (cable.size / 2)] ^= u8(1) << (Int(flip) % 8)
  }

  lines = decode_all(format, cable, 50)
  expect lines.map(line => line.row) == video.promised.map(line => line.row)
  expect lines[format.height..] == video.promised[format.height..]
}

test "any bytes at all give pixels that are in range" (setup: Setup, pattern: List<u8>, first: u8) {
  format = setup.format()
  bytes = [first] + pattern
  size = (format.height + format.delay()) * format.slot_bytes
  lines = decode_all(format, List.filled_by(size, i => bytes[i % bytes.size]), 64)
  expect lines.size == format.height
  expect lines.all(line => line.pixels.all(pixel => pixel <= format.white()))
}

test "a dead cable is decoded as flat gray tissue, with no error declared" {
  gray = List.filled(400, u16(512))
  lines = decode_all(cable_format(band_lines: none), List.filled(80_400, u8(0)), 999)
  expect lines.size == 400
  for row, line in lines {
    expect line.row == row and line.pixels == gray
    expect line.groups.map(group => (group.zone, group.mode, group.max_error))
      == List.filled(25, (Zone.tissue, Mode.predicted, u16(0)))
  }
}
