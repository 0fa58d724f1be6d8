// The rules in NOTES.md, checked from the camera to the far end of the cable.

import sim
import ./samples { GuardedSetup, Picture, Setup, cable_format, guarded, least_buffer }
import ./video { Kept, Video, decode_all, film, film_lines }
import ../scenes { Scene }
import ../thinwire { Decoder, Encoder, Format, Group, Height, Received, Width }

fn expect_rules(format: Format, pictures: [Picture], piece_size: Int) {
  expect_rules_of(format, film(format, pictures), piece_size)
}

fn expect_rules_of(format: Format, video: Video, piece_size: Int) {
  lines = decode_all(format, video.cable, piece_size)
  expect lines == video.promised and lines.size == video.camera.size
  expect_tissue_is_favored(lines)
  for i, line in lines {
    expect line.row == i % format.height and line.pixels.size == format.width
    for group in line.groups {
      expect group.buffer_bits <= 8 * format.buffer_bytes
      expect group.max_error <= format.worst_error()
    }

    for index, measured in video.camera[i].chunks(16) {
      zone = line.groups[index].zone
      expect (zone is :glare) == measured.all(pixel => pixel >= format.glare_level)
      expect (zone is :darkness) == measured.all(pixel => pixel <= format.dark_level)
    }

    for x, pixel in line.pixels {
      expect (Int(pixel) - video.camera[i][x]).abs() <= line.groups[x / 16].max_error
      expect pixel <= format.white()
    }
  }
}

// No group of tissue declares more error than a group of glare or darkness just before it.
fn expect_tissue_is_favored(lines: [Kept]) {
  groups = lines.flat_map(line => line.groups)
  for i in 1..groups.size {
    if groups[i].zone is :tissue and groups[i - 1].zone is not :tissue {
      expect groups[i].max_error <= groups[i - 1].max_error
    }
  }
}

test "the rules hold for any format and pictures" (
  setup: Setup,
  a: Picture,
  b: Picture,
  piece: u8,
) {
  expect_rules(setup.format(), [a, b], 1 + Int(piece))
}

test "they hold for any guarded format too" (
  setup: GuardedSetup,
  a: Picture,
  b: Picture,
  piece: u8,
) {
  expect_rules(setup.format(), [a, b], 1 + Int(piece))
}

test "they hold for every scene on the README's cable, with bands of 16" {
  expect_rules(cable_format(), [:scene(each(Scene.all))], 4096)
}

test "they hold for every scene on the slowest cable, with the smallest buffer" {
  (width, depth) = (each(2, 16, 17, 100), each(8, 12))
  slot_bytes = each(19, (21 * width.ceil_div(16)).ceil_div(8))

  // The frame is tall enough for noise to fill the buffer.
  format = Format.new(width, 150, depth, slot_bytes, least_buffer(width, depth, slot_bytes))
  (pictures, piece_size) = (Scene.all.map(scene => Picture.scene(scene)), each(1, 1000))
  expect_rules(format, pictures, piece_size)
  expect_rules(guarded(format, band_lines: 4), pictures, piece_size)
}

test "they hold when noise fills the buffer, with levels that any error could confuse" {
  // With 21 bytes, a full buffer's groups take all of the cable's time, and have no bit to spare.
  (slot_bytes, dark) = (each(21, 37, 64), each(0, 200, 511, 800, 1022))
  buffer_bytes = least_buffer(128, 10, slot_bytes)
  format =
    Format.new(128, 60, 10, slot_bytes, buffer_bytes, dark_level: dark, glare_level: dark + 1)

  // Every other group is noise in darkness, and the rest are noise in glare.
  camera = Picture.scene(:noise).lines(format).map(line => List.filled_by(128, x => {
    u16(if x / 16 % 2 == 0 { line[x] % (dark + 1) } else { 1023 - line[x] % (1023 - dark) })
  }))

  expect_rules_of(format, film_lines(format, camera), 99)
  with_bands = guarded(format, band_lines: 4)
  expect_rules_of(with_bands, film_lines(with_bands, camera), 99)
}

test "a line comes out with the last byte of the slot that's `delay` after its own" (setup: Setup) {
  plain = setup.format()
  format = if each(false, true) { guarded(plain, band_lines: 6) } else { plain }
  var decoder = Decoder.new(format), times = List<Int>()
  for i, byte in film(format, [:scene(:noise), :scene(:chart)]).cable {
    (foretold, count) = (decoder.bytes_to_next_line(), times.size)
    decoder.decode([byte], _ => times.push(i + 1))
    expect (times.size > count) == (foretold == 1)
    expect times.size > count or decoder.bytes_to_next_line() == foretold - 1
  }

  delay = plain.buffer_bytes.ceil_div(plain.slot_bytes)
  expect times == List.filled_by(2 * format.height, i => {
    frame_start = i / format.height * (format.height + delay)
    (frame_start + i % format.height + delay + 1) * format.slot_bytes
  })
}

test "writing over the bytes that were returned, or a bad line, changes no later slot" (
  setup: Setup,
  picture: Picture,
) {
  format = if each(false, true) { guarded(setup.format(), band_lines: 6) } else { setup.format() }
  video = film(format, [picture, :scene(:noise)])
  var encoder = Encoder.new(format), cable = List<u8>()
  for pixels in video.camera {
    expect encoder.encode(List.filled(format.width, format.white() + 1)) fails :too_bright(0)
    edit bytes = encoder.encode(pixels)
    cable.extend(bytes)
    bytes.fill(0xff)
  }

  expect cable == video.cable
}

test "a cable that can carry every bit loses nothing, even of noise" {
  format = Format.new(32, 6, 12, 50, 32)
  video = film(format, [:scene(:noise), :scene(:checkers)])
  expect decode_all(format, video.cable, 7).map(line => line.pixels) == video.camera
}

test "a buffer that's too small to favor tissue is refused, with the least size that would do" {
  least = least_buffer(400, 10, 200)
  expect Format.new(400, 400, 10, 200, each(12, 25, least - 1)) fails :buffer_too_small(least)
  expect least <= 330
}

test "the least buffer that's accepted favors tissue" {
  format = Format.new(400, 400, 10, 200, least_buffer(400, 10, 200))
  expect_tissue_is_favored(film(format, [:scene(each(Scene.chart, :tunnel))]).promised)
}

test "an impossible group loses the rest of its frame, and the next frame is whole" {
  // The cable is fast enough that each line starts with its slot.
  format = Format.new(16, 4, 8, 17, 68)
  video = film(format, [:scene(:chart), :scene(:tunnel)])
  var cable = copy video.cable
  cable[17] = (cable[17] & 0xe1) | (14 << 1)
  expect decode_all(format, cable, 5)
    == video.promised[..1]
      + [Kept { row: 1 }, Kept { row: 2 }, Kept { row: 3 }]
      + video.promised[4..]
}

test "a miss that no pixel could have loses its line" {
  // The first code has six low bits and a high part of 8, so it's 512.
  format = Format.new(16, 1, 8, 17, 68)
  var cable = List.filled(85, u8(0))
  cable[..4].copy_from([0x0e, 0xe0, 0xff, 0x1f])
  expect decode_all(format, cable, 85) == [Kept { row: 0 }]
}

test "damage skips no line, and ends with its frame" (setup: Setup, a: Picture, flips: List<u32>) {
  format = setup.format()
  video = film(format, [a, :scene(:burst)])
  var cable = copy video.cable
  for flip in flips {
    cable[Int(flip) / 8 % (cable.size / 2)] ^= u8(1) << (Int(flip) % 8)
  }

  lines = decode_all(format, cable, 50)
  expect lines.map(line => line.row) == video.promised.map(line => line.row)
  expect lines[format.height..] == video.promised[format.height..]
}

test "any bytes at all give pixels that are in range" (setup: Setup, pattern: List<u8>, first: u8) {
  format = setup.format()
  bytes = [first] + pattern
  size = (format.height + format.delay()) * format.slot_bytes
  lines = decode_all(format, List.filled_by(size, i => bytes[i % bytes.size]), 64)
  expect lines.size == format.height
  expect lines.all(line => line.pixels.all(pixel => pixel <= format.white()))
}

// Neither end allocates after it's made, which is proved.
test "each end holds three lines and the buffer, however tall the picture is" (
  width: Width,
  height: Height,
  extra_slot_bytes: u16,
  extra_buffer_bytes: u16,
) {
  slot_bytes = 3 * width.ceil_div(16) + Int(extra_slot_bytes)
  buffer_bytes = least_buffer(width, 12, slot_bytes) + extra_buffer_bytes
  format = Format.new(width, height, 12, slot_bytes, buffer_bytes)
  limit = 7 * width + format.buffer_bytes + 2 * slot_bytes + 256
  expect 6 * width <= sim.bytes_allocated(() => { _ = Encoder.new(format) }) <= limit
  expect 6 * width <= sim.bytes_allocated(() => { _ = Decoder.new(format) }) <= limit
}

test "with guards, each end holds a few more slots" (
  width: Width,
  height: Height,
  extra_slot_bytes: u16,
  extra_buffer_bytes: u16,
) {
  payload_bytes = 3 * width.ceil_div(16) + Int(extra_slot_bytes)
  buffer_bytes = least_buffer(width, 12, payload_bytes) + extra_buffer_bytes
  format = guarded(Format.new(width, height, 12, payload_bytes, buffer_bytes), band_lines: 16)
  encoder_limit = 7 * width + (format.delay() + 2) * format.slot_bytes + 256
  decoder_limit = 7 * width + buffer_bytes + 4 * format.slot_bytes + 4 * format.delay() + 256
  expect 6 * width <= sim.bytes_allocated(() => { _ = Encoder.new(format) }) <= encoder_limit
  expect 6 * width <= sim.bytes_allocated(() => { _ = Decoder.new(format) }) <= decoder_limit
}

test "a small guarded picture of noise is all decoded" {
  format = Format.new(17, 5, 8, 40, 400, band_lines: 2)
  expect_rules(format, [:scene(:noise), :scene(:noise), :scene(:noise)], 7)
}

test "the rules hold at the limits of a guarded format" {
  set_time_limit(120s)
  (plain, band_lines) = each(
    (Format.new(65_536, 3, 12, 10_752, 20_000), 2),
    (Format.new(2, 65_536, 12, 3, 384), 65_536),
    (Format.new(40, 2, 12, 1 << 24, 1 << 24), 2),
    (Format.new(40, 4, 12, 8, 1 << 24), 2),
  )
  expect_rules(guarded(plain, band_lines), [:scene(:noise)], 1 << 20)
}

test "the rules hold at the limits of a format" {
  set_time_limit(120s)
  expect_rules(Format.new(65_536, 3, 12, 10_752, 20_000), [:scene(:noise)], 4096)
  expect_rules(Format.new(2, 65_536, 12, 3, 384), [:scene(:noise)], 4096)
  expect_rules(Format.new(40, 2, 12, 1 << 24, 1 << 24), [:scene(:noise)], 1 << 20)
  expect_rules(Format.new(40, 4, 12, 8, 1 << 24), [:scene(:noise)], 1 << 20)
}
