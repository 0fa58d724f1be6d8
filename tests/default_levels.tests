// With the default levels, the cable has the bytes that it did before a format had levels. Without
// bands, those are also the bytes from before a format had bands.

import crc
import ../scenes { Scene }
import ../thinwire { Encoder, Format }

// A CRC-64 wouldn't do. Each guarded slot ends with its own, which would cancel out the rest of it.
fn checksum_of_three_frames(scene: Scene, format: Format) -> u32 {
  var encoder = Encoder.new(format), sum = u32(0)
  for frame in 0..3 {
    for row in 0..format.height {
      sum = crc.crc32(sum, encoder.encode(scene.line(format, row, frame)))
    }
  }

  sum
}

test "each scene has the bytes that it had, with or without bands, and the levels given or not" {
  (scene, plain_sum, guarded_sum) = each(
    (Scene.tunnel, u32(0x0314_6376), u32(0xa494_31ee)),
    (:chart, 0x2d56_00cc, 0x2e9b_b707),
    (:noise, 0xdd05_9d72, 0x530e_2182),
    (:checkers, 0x37a3_a44b, 0xf453_766a),
    (:burst, 0xddd8_8f23, 0xe68c_244a),
  )
  (dark, glare) = each((some(63), some(896)), (none, none))
  plain = Format.new(400, 400, 10, 200, 400, dark_level: dark, glare_level: glare)
  guarded = Format.new(400, 400, 10, 200, 400, band_lines: 16, dark_level: dark, glare_level: glare)
  expect checksum_of_three_frames(scene, plain) == plain_sum
  expect checksum_of_three_frames(scene, guarded) == guarded_sum
}
