// The tunnel on the README's cable, with bands of 16, and damage at known places.

import random
import ./samples { cable_format, with_levels }
import ./video { Kept, Video, decode_all, line_with_slot, lost_rows, tunnel }
import ../thinwire { Decoder, Format }

// Expects all 1,200 lines, each as it was sent or else lost, and returns the numbers of those lost.
fn lost_of(lines: [Kept], video: Video) -> List<Int> {
  expect lines.size == 1200
  for i, line in lines {
    expect line == video.promised[i] or line == Kept { row: i % 400 }
  }

  numbers(0, 1199).filter(i => lines[i].pixels.is_empty())
}

fn numbers(first: Int, last: Int) -> List<Int> { List.filled_by(last - first + 1, i => first + i) }

test "any flipped bit of a slot loses the rows that need it, and every line is on time" {
  set_time_limit(120s)
  (slot, first_lost, last_lost) = each((100, 97, 111), (96, 93, 111), (402, 399, 399), (0, 0, 15))
  video = tunnel()
  var before = Decoder.new(cable_format()), cable = copy video.cable
  before.decode(cable[..200 * slot], _ => {})
  for bit in 0..1600 {
    (at, mask) = (200 * slot + bit / 8, u8(1) << (bit % 8))
    cable[at] ^= mask
    var decoder = copy before

    // Each is followed into the next band, and one in a hundred to the end of the video.
    for index in slot..if bit % 100 == 99 { 3 * 403 } else { slot + 22 } {
      line = line_with_slot(edit decoder, cable, index) else continue
      (frame, row) = (index / 403, index % 403 - 3)
      is_lost = frame == 0 and first_lost <= row <= last_lost
      expect line == if is_lost { Kept { row } } else { video.promised[400 * frame + row] }
    }

    cable[at] ^= mask
  }
}

test "a short break loses as much as a flipped bit, however the bytes are cut up" {
  video = tunnel()
  (dropped, added) = each((1, 0), (0, 1), (120, 0))
  cable =
    concat([video.cable[..20_050], List.filled(added, u8(0x55)), video.cable[20_050 + dropped..]])
  for piece_size in [1, 7, cable.size] {
    expect lost_of(decode_all(cable_format(), cable, piece_size), video) == numbers(97, 111)
  }
}

test "after a slip of one bit, the picture doesn't return" {
  video = tunnel(frames: 2)
  var cable = copy video.cable
  for at in 20_000..cable.size {
    cable[at] = (video.cable[at] >> 1) | ((video.cable.get(at + 1) else 0) <<% 7)
  }

  expect decode_all(cable_format(), cable, 999)
    == video.promised[..97] + lost_rows(97, 399) + lost_rows(0, 399)
}

test "five slots of added zeros send the rows round once more" {
  video = tunnel(frames: 2)
  cable = concat([video.cable[..200 * 111], [0; 1000], video.cable[200 * 111..]])
  expect decode_all(cable_format(), cable, 999)
    == video.promised[..108] + lost_rows(108, 399) + lost_rows(0, 111) + video.promised[112..]
}

test "a dead cable gives only lost lines" {
  expect decode_all(cable_format(), List.filled(80_600, u8(0)), 999) == lost_rows(0, 399)
}

test "a decoder that joins in the middle of a frame has the picture from the next band" {
  video = tunnel()
  expect lost_of(decode_all(cable_format(), video.cable[30_001..], 999), video) == numbers(0, 159)
}

test "if exactly one frame is dropped, the two halves aren't taken for one frame" {
  video = tunnel()
  cable = concat([video.cable[..20_000], video.cable[20_000 + 403 * 200..]])
  expect lost_of(decode_all(cable_format(), cable, 999), video) == numbers(97, 400 + 111)
}

test "a decoder with another format decodes nothing" {
  (near, far) = each(
    (cable_format(), cable_format(mosaic: :bggr)),
    (cable_format(), cable_format(buffer_bytes: 401)),
    (cable_format(), cable_format(band_lines: 32)),
    (cable_format(), Format.new(399, 400, 10, 200, 400, band_lines: 16)),
    (cable_format(), Format.new(400, 401, 10, 200, 400, band_lines: 16)),
    (cable_format(), Format.new(400, 400, 11, 200, 400, band_lines: 16)),
    (cable_format(), Format.new(400, 400, 10, 199, 400, band_lines: 16)),
    (cable_format(), Format.new(400, 400, 10, 400, 400, band_lines: 16)),
    (cable_format(), with_levels(64, 896, band_lines: 16)),
    (with_levels(63, 895, band_lines: 16), cable_format()),
    (with_levels(127, 800, band_lines: 16), with_levels(126, 800, band_lines: 16)),
    (with_levels(127, 800, band_lines: 16), with_levels(127, 801, band_lines: 16)),
    (cable_format(band_lines: 400), cable_format(band_lines: 402)),
    (cable_format(band_lines: none), cable_format()),
  )
  lines = decode_all(far, tunnel(near).cable, 999)
  expect not lines.is_empty() and lines.all(line => line.pixels.is_empty())
}

test "after a second of random bytes, the video is decoded from its first line" {
  video = tunnel()
  var rng = random.new(7)
  noise = List.filled_by(2_500_001, _ => u8(rng.below(256)))
  lines = decode_all(cable_format(), noise + video.cable, 4096)
  before = lines.size - 1200
  expect lines[..before] == List.filled_by(before, i => Kept { row: i % 400 }) and before % 400 == 0
  expect lines[before..] == video.promised
}

test "a camera that starts again is followed, and the frame that it cut short is ended" {
  video = tunnel()
  lines = decode_all(cable_format(), concat([video.cable[..20_077], video.cable]), 999)
  expect lines[..97] == video.promised[..97]
  expect lines[97..400] == lost_rows(97, 399)
  expect lines[400..] == video.promised
}

test "a frame that a restart cuts short is reported only if one of its rows has come out" {
  video = tunnel()
  (rows_in, rows_out, lost) = each((3, 0, 0), (4, 1, 399))
  cable = concat([video.cable[..(403 + rows_in) * 200], video.cable[..403 * 200]])
  expect decode_all(cable_format(), cable, 999)
    == video.promised[..400 + rows_out]
      + lost_rows(rows_out, rows_out + lost - 1)
      + video.promised[..400]
}
