test "misses are rounded to the nearest step, and numbered from the smallest" {
  pixels: Lanes = [100, 102, 98, 103, 97, 107, 93, 108, 92, 0, 255, 100, 100, 100, 100, 100]
  codes = round_misses(pixels, [100; 16], tolerance: 2)
  expect codes[..11] == [0, 0, 0, 2, 1, 2, 1, 4, 3, 39, 62]
  expect add_misses(codes, [100; 16], 2, 255)[..11]
    == [100, 100, 100, 105, 95, 105, 95, 110, 90, 0, 255]
}

test "a pixel that's rounded past black or white comes back as black or white" {
  for (pixel, prediction) in [(u16(0), u16(5)), (255, 250)] {
    codes = round_misses([pixel; 16], [prediction; 16], 4)
    expect add_misses(codes, [prediction; 16], 4, 255) == [pixel; 16]
  }
}

test "every miss comes back within the tolerance" {
  tolerance = each(0, 1, 3, 48, 768, 1024)
  prediction = each(u16(0), 2000, 4095)
  for start in 0..4096 by 16 {
    var pixels = [u16(0); 16]
    for i in 0..16 { pixels[i] = u16(start + i) }
    codes = round_misses(pixels, [prediction; 16], tolerance)
    expect are_possible(codes, tolerance, 4095)
    for i, decoded in add_misses(codes, [prediction; 16], tolerance, 4095) {
      expect (Int(decoded) - pixels[i]).abs() <= tolerance
    }
  }
}

test "a miss that's wider than the range of a pixel isn't possible" {
  expect are_possible([510; 16], 0, 255) and not are_possible([511; 16], 0, 255)
  expect not are_possible([65_535; 16], 1024, 4095)
}

test "the fixed-width mode gives the middle of a pixel's range" {
  expect top_bits([0b101_0000000; 16], 10, 3) == [0b101; 16]
  expect from_top_bits([0b101; 16], 10, 3) == [0b101_1000000; 16] and fixed_error(10, 3) == 64
  expect from_top_bits(top_bits([777; 16], 10, 10), 10, 10) == [777; 16]
  expect fixed_error(10, 10) == 0
}
