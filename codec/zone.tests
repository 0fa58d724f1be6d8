import ./rounding { Lanes }

test "one pixel of tissue makes its whole group tissue" {
  format = Format.new(16, 1, 10, 21, 600)
  expect zone_of([896; 16], format) == :glare and zone_of([63; 16], format) == :darkness
  var bright: Lanes = [1023; 16], dark: Lanes = [0; 16]
  lane = each(0..16)
  bright[lane] = 895
  dark[lane] = 64
  expect zone_of(bright, format) == :tissue and zone_of(dark, format) == :tissue
}

test "groups are marked once the worst error could carry a level across the middle" {
  // The worst error is 64, and the middle is 512.
  (dark, glare, expected) = each((447, 576, false), (448, 576, true), (447, 575, true))
  format = Format.new(400, 400, 10, 200, 400, dark_level: dark, glare_level: glare)
  expect needs_marks(format) == expected
}
