// A format with no bands sends the bytes that it did before there were guarded ones.

import crc
import ../scenes { Scene }
import ../thinwire { Encoder, Format }

test "three frames of each scene have the checksum that they've always had" {
  (scene, expected) = each(
    (Scene.tunnel, u64(0x2d2c_ce6a_e145_146c)),
    (:chart, 0xfb6e_ec64_733e_79ec),
    (:noise, 0xd76d_d24c_0793_9c9d),
    (:checkers, 0x8c6f_a555_2380_2e3b),
    (:burst, 0x353f_f2c4_8317_543a),
  )
  format = Format.new(400, 400, 10, 200, 400)
  var encoder = Encoder.new(format), sum = u64(0)
  for frame in 0..3 {
    for row in 0..400 {
      sum = crc.crc64(sum, encoder.encode(scene.line(format, row, frame)))
    }
  }

  expect sum == expected
}
