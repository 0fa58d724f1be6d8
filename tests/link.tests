// The rules in NOTES.md, checked from the camera to the far end of a cable that damages nothing.

import ./samples { GuardedSetup, Picture, Setup, cable_format, guarded, least_buffer, scene_lines }
import ./video { Kept, Video, decode_all, film, film_lines, send_frame, tunnel }
import ../scenes { Scene }
import ../thinwire { Decoder, Format }

fn expect_rules(format: Format, pictures: [Picture], piece_size: Int) {
  expect_rules_of(format, film(format, pictures), piece_size)
}

fn expect_rules_of(format: Format, video: Video, piece_size: Int) {
  lines = decode_all(format, video.cable, piece_size)
  expect lines == video.promised and lines.size == video.camera.size
  expect_tissue_is_favored(lines)
  for i, line in lines {
    expect line.row == i % format.height and line.pixels.size == format.width
    for group in line.groups {
      expect group.buffer_bits <= 8 * format.buffer_bytes
      expect group.max_error <= format.worst_error()
    }

    for index, measured in video.camera[i].chunks(16) {
      zone = line.groups[index].zone
      expect (zone is :glare) == measured.all(pixel => pixel >= format.glare_level)
      expect (zone is :darkness) == measured.all(pixel => pixel <= format.dark_level)
    }

    for x, pixel in line.pixels {
      expect (Int(pixel) - video.camera[i][x]).abs() <= line.groups[x / 16].max_error
      expect pixel <= format.white()
    }
  }
}

// No group of tissue declares more error than a group of glare or darkness just before it.
fn expect_tissue_is_favored(lines: [Kept]) {
  groups = lines.flat_map(line => line.groups)
  for i in 1..groups.size {
    if groups[i].zone is :tissue and groups[i - 1].zone is not :tissue {
      expect groups[i].max_error <= groups[i - 1].max_error
    }
  }
}

test "the rules hold for any format and pictures" (
  setup: Setup,
  a: Picture,
  b: Picture,
  piece: u8,
) {
  expect_rules(setup.format(), [a, b], 1 + Int(piece))
}

test "they hold for any guarded format too" (
  setup: GuardedSetup,
  a: Picture,
  b: Picture,
  piece: u8,
) {
  expect_rules(setup.format(), [a, b], 1 + Int(piece))
}

test "they hold for every scene on the README's cable, with bands of 16" {
  expect_rules(cable_format(), [:scene(each(Scene.all))], 4096)
}

test "they hold for every scene on the slowest cable, with the smallest buffer" {
  (width, depth) = (each(2, 16, 17, 100), each(8, 12))
  slot_bytes = each(19, (21 * width.ceil_div(16)).ceil_div(8))

  // The frame is tall enough for noise to fill the buffer.
  format = Format.new(width, 150, depth, slot_bytes, least_buffer(width, depth, slot_bytes))
  (pictures, piece_size) = (Scene.all.map(scene => Picture.scene(scene)), each(1, 1000))
  expect_rules(format, pictures, piece_size)
  expect_rules(guarded(format, band_lines: 4), pictures, piece_size)
}

test "they hold when noise fills the buffer, with levels that any error could confuse" {
  // With 21 bytes, a full buffer's groups take all of the cable's time, and have no bit to spare.
  (slot_bytes, dark) = (each(21, 37, 64), each(0, 200, 511, 800, 1022))
  buffer_bytes = least_buffer(128, 10, slot_bytes)
  format =
    Format.new(128, 60, 10, slot_bytes, buffer_bytes, dark_level: dark, glare_level: dark + 1)

  // Every other group is noise in darkness, and the rest are noise in glare.
  camera = Picture.scene(:noise).lines(format).map(line => List.filled_by(128, x => {
    u16(if x / 16 % 2 == 0 { line[x] % (dark + 1) } else { 1023 - line[x] % (1023 - dark) })
  }))

  expect_rules_of(format, film_lines(format, camera), 99)
  with_bands = guarded(format, band_lines: 4)
  expect_rules_of(with_bands, film_lines(with_bands, camera), 99)
}

test "a line comes out with the last byte of the slot that's `delay` after its own" (setup: Setup) {
  plain = setup.format()
  format = if each(false, true) { guarded(plain, band_lines: 6) } else { plain }
  var decoder = Decoder.new(format), times = List<Int>()
  for i, byte in film(format, [:scene(:noise), :scene(:chart)]).cable {
    (foretold, count) = (decoder.bytes_to_next_line(), times.size)
    decoder.decode([byte], _ => times.push(i + 1))
    expect (times.size > count) == (foretold == 1)
    expect times.size > count or decoder.bytes_to_next_line() == foretold - 1
  }

  delay = plain.buffer_bytes.ceil_div(plain.slot_bytes)
  expect times == List.filled_by(2 * format.height, i => {
    frame_start = i / format.height * (format.height + delay)
    (frame_start + i % format.height + delay + 1) * format.slot_bytes
  })
}

test "a cable that can carry every bit loses nothing, even of noise" {
  format = Format.new(32, 6, 12, 50, 32)
  video = film(format, [:scene(:noise), :scene(:checkers)])
  expect decode_all(format, video.cable, 7).map(line => line.pixels) == video.camera
}

test "the least buffer that's accepted favors tissue" {
  format = Format.new(400, 400, 10, 200, least_buffer(400, 10, 200))
  expect_tissue_is_favored(film(format, [:scene(each(Scene.chart, :tunnel))]).promised)
}

test "a small guarded picture of noise is all decoded" {
  format = Format.new(17, 5, 8, 40, 400, band_lines: 2)
  expect_rules(format, [:scene(:noise), :scene(:noise), :scene(:noise)], 7)
}

test "the rules hold at the limits of a guarded format" {
  set_time_limit(120s)
  (plain, band_lines) = each(
    (Format.new(65_536, 3, 12, 10_752, 20_000), 2),
    (Format.new(2, 65_536, 12, 3, 384), 65_536),
    (Format.new(40, 2, 12, 1 << 24, 1 << 24), 2),
    (Format.new(40, 4, 12, 8, 1 << 24), 2),
  )
  expect_rules(guarded(plain, band_lines), [:scene(:noise)], 1 << 20)
}

test "the rules hold at the limits of a format" {
  set_time_limit(120s)
  expect_rules(Format.new(65_536, 3, 12, 10_752, 20_000), [:scene(:noise)], 4096)
  expect_rules(Format.new(2, 65_536, 12, 3, 384), [:scene(:noise)], 4096)
  expect_rules(Format.new(40, 2, 12, 1 << 24, 1 << 24), [:scene(:noise)], 1 << 20)
  expect_rules(Format.new(40, 4, 12, 8, 1 << 24), [:scene(:noise)], 1 << 20)
}

test "a camera that stops in a frame leaves its last `delay` lines on the way" {
  video = tunnel(frames: 2)
  (slots, lines) = each((100, 97), (101, 98))
  expect decode_all(cable_format(), video.cable[..200 * slots], 999) == video.promised[..lines]
}

test "a larger buffer recovers more slowly from a burst of noise" {
  (buffer_bytes, mean_error) = each((400, "0.6"), (4000, "5.0"))
  format = cable_format(band_lines: none, buffer_bytes: buffer_bytes)
  camera = scene_lines(:burst, format)
  lines = send_frame(format, camera)

  // The noise ends with row 219.
  var total = 0
  for row in 230..=233 {
    for x, pixel in lines[row].pixels { total += (Int(pixel) - camera[row][x]).abs() }
  }

  expect (F64(total) / F64(4 * 400)).to_fixed(1) == mean_error
}
