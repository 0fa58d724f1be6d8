import ./line { Group }
import ../scenes { Scene }
import ../tests/samples { Picture, Setup, cable_format, guarded }
import ../tests/video { film }

test "a flat gray frame is only zeros, and the cable still runs at its rate" {
  var encoder = Encoder.new(Format.new(32, 3, 8, slot_bytes: 6, buffer_bytes: 600))
  for slots in [1, 1, 101, 1] {
    expect encoder.encode([128; 32]) == List.filled(6 * slots, u8(0))
    line = try encoder.last_line()
    expect line.pixels == [128; 32] and line.groups == [Group { bits: 5, buffer_bits: 5 }; 2]
  }
}

test "a group whose misses are too large falls back, worked by hand" {
  // The buffer is empty, so a 0 for tissue and the header are followed by all 8 bits of each pixel.
  var encoder = Encoder.new(Format.new(4, 1, 8, 3, 600))
  expect encoder.last_line() is none
  bytes = encoder.encode([0xfe, 0x01, 0xdc, 0x23])
  expect bytes[..5] == [0xde, 0x3f, 0x80, 0x7b, 0x84] and bytes[15..17] == [0x7b, 0x04]
  expect bytes[17..] == [0; 586]
  line = try encoder.last_line()
  expect line.pixels == [0xfe, 0x01, 0xdc, 0x23]
  expect line.groups == [Group { mode: :fixed_width, bits: 133, buffer_bits: 133 }]
}

test "pure noise falls back, and stays within the buffer and the worst error" {
  format = Format.new(64, 20, 10, 32, 256)
  var encoder = Encoder.new(format), fixed = 0
  for row in 0..20 {
    pixels = Scene.noise.line(format, row)
    _ = encoder.encode(pixels)
    line = try encoder.last_line()
    expect line.groups.all(group => group.buffer_bits <= 8 * 256 and group.max_error <= 64)
    for x, pixel in pixels {
      expect (Int(pixel) - line.pixels[x]).abs() <= line.groups[x / 16].max_error
    }

    fixed += line.groups.count(group => group.mode is :fixed_width)
  }

  // A group of noise stays predicted if by luck that's no larger, but most of the 80 don't.
  expect fixed > 40
}

test "a bad line is refused, and changes nothing" {
  format = Format.new(3, 4, 10, 4, 600)
  var encoder = Encoder.new(format)
  _ = encoder.encode([1, 900, 3])
  var untouched = copy encoder
  expect encoder.encode([]) fails :wrong_width(0)
  expect encoder.encode([1, 2, 3, 4]) fails :wrong_width(4)
  expect encoder.encode([1023, 1024, 65_535]) fails :too_bright(1)
  expect encoder.encode([1023, 0, 7]) == untouched.encode([1023, 0, 7])
  expect encoder.last_line() == untouched.last_line()
}

fn refusal_of(pixels: [u16]) -> Text? {
  var encoder = Encoder.new(cable_format())
  _ = encoder.encode(pixels) catch e { return "{e}" }
  none
}

test "a refusal gives a wrong width, or else the first pixel that's too bright" {
  expect refusal_of([1024; 399]) == "the line has 399 pixels, which isn't the format's width"

  var pixels = [u16(0); 400]
  (pixels[7], pixels[300]) = (1024, 1024)
  expect refusal_of(pixels) == "pixel 7 has more bits than the format's depth"
}

test "writing over the bytes that were returned, or a bad line, changes no later slot" (
  setup: Setup,
  picture: Picture,
) {
  format = if each(false, true) { guarded(setup.format(), band_lines: 6) } else { setup.format() }
  video = film(format, [picture, :scene(:noise)])
  var encoder = Encoder.new(format), cable = List<u8>()
  for pixels in video.camera {
    expect encoder.encode(List.filled(format.width, format.white() + 1)) fails :too_bright(0)
    edit bytes = encoder.encode(pixels)
    cable.extend(bytes)
    bytes.fill(0xff)
  }

  expect cable == video.cable
}

test "the least buffer sends tissue exactly while it's empty, even noise" {
  format = Format.new(400, 400, 10, 200, 256)
  var encoder = Encoder.new(format)
  _ = encoder.encode(Scene.noise.line(format, 0))
  first = (try encoder.last_line()).groups[0]
  expect first.zone == :tissue and first.mode == :fixed_width and first.max_error == 0
}

test "slots are numbered through the frames, and from 0 again after the last whole frame" {
  // A frame has 5 slots, and 2^32 is one more than a multiple of that.
  format = Format.new(16, 3, 8, 36, 40, band_lines: 2)
  var encoder = Encoder.new(format), cable = List<u8>()
  encoder.sealer = sealer.sealer_at(format, 4_294_967_290)
  for line in 0..6 {
    cable.extend(encoder.encode([128; 16]))
    expect encoder.last_line()?.frame == if line < 3 { 858_993_458 } else { 0 }
  }

  numbers = cable.chunks(36).map(slot => slot.load_le32(20))
  expect numbers == List.filled_by(5, i => u32(4_294_967_290 + i)) + [0, 1, 2, 3, 4]
}
