import ./rounding { Lanes }

test "one pixel of tissue makes its whole group tissue" {
  expect zone_of([896; 16], 1023) == :glare and zone_of([63; 16], 1023) == :darkness
  var bright: Lanes = [1023; 16], dark: Lanes = [0; 16]
  lane = each(0..16)
  bright[lane] = 895
  dark[lane] = 64
  expect zone_of(bright, 1023) == :tissue and zone_of(dark, 1023) == :tissue
}
