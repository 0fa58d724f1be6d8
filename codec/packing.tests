fn packed(codes: Lanes, at: Size = 0) -> List<u8> {
  var bytes = List.filled(80, u8(0))
  var writer = BitWriter.resume(bytes, at)
  put_predicted(edit writer, edit bytes, codes, layout_of(codes))
  expect writer.at == at + layout_of(codes).bits
  bytes
}

test "a group of zeros is only a header" {
  var codes: Lanes = [9; 16]
  expect read_predicted(packed([0; 16]), 0, 4, edit codes) == 4 and codes == [0; 16]
}

test "a Rice group, worked by hand" {
  // The sum is 35, so there's one low bit. The high parts are 2, 0 and then all 1.
  codes: Lanes = [5, 1, 2, 2, 2, 2, 2, 2, 2, 2, 2, 2, 2, 2, 2, 3]
  expect layout_of(codes) == Layout { low_width: 1, bits: 52 }
  expect packed(codes)[..8] == [0b1100_0010, 0xaa, 0xaa, 0xaa, 0b0011_1010, 0, 0b1000, 0]
}

test "a predicted group reads back, unless it's too large" (numbers: Lanes, start: u8) {
  for width in 1..=10 {
    var codes = numbers, found = [u16(0); 16]
    for edit code in codes { code %= u16(1) << width }
    bytes = packed(codes, start)
    bits = layout_of(codes).bits
    expect not is_fixed_at(bytes, start)
    expect read_predicted(bytes, start, bits, edit found) == bits and found == codes
    if bits > 4 {
      expect read_predicted(bytes, start, bits - 1, edit found) is none
    }
  }
}

test "one large code among zeros makes the longest run of high parts" {
  var codes = [u16(0); 16], found = [u16(0); 16]
  codes[each(0, 7, 15)] = each(u16(31), 63, 8190)
  expect read_predicted(packed(codes, 7), 7, 196, edit found) is not none and found == codes
}

test "a fixed-width group reads back" (numbers: Lanes, width: FixedWidth, start: u8) {
  is_marked_dark = each(false, true)
  var codes = numbers, bytes = [u8(0); 80]
  for edit code in codes { code %= u16(1) << width }
  var writer = BitWriter.resume(bytes, start)
  put_fixed(edit writer, edit bytes, codes, width, is_marked_dark)
  expect writer.at == start + 16 * width + 4
  expect is_fixed_at(bytes, start) and read_fixed(bytes, start, width) == codes
  expect is_dark_fixed_at(bytes, start) == is_marked_dark
}

test "high parts that never end, and low parts that are too wide, are refused" {
  var bytes = [u8(0); 80], codes = [u16(0); 16]
  bytes[..3].copy_from(each([u8(0xf1), 0xff, 0x07], [0xfe, 0xff, 0x0f]))
  expect read_predicted(bytes, 0, 196, edit codes) is none
}
