// The number that tells a guarded line's frame from the others.

import ./model
import ./samples { GuardedSetup, Picture, cable_format }
import ./video { Kept, decode_all, film, lost_rows, tunnel }
import ../thinwire { Decoder }

const frame_bytes = 403 * 200

fn frames_of(lines: [Kept]) -> List<Int?> { lines.map(line => line.frame) }

fn times(count: Size, frame: Int?) -> List<Int?> { List.filled(count, frame) }

// All that the caller is told about the last line.
fn last_told(cable: [u8]) -> Text {
  var decoder = Decoder.new(cable_format()), told = ""
  decoder.decode(cable, received => { told = "{received}" })
  told
}

test "a frame that's repeated doesn't look like a live one, even of a scene that keeps still" {
  live = film(cable_format(), [:scene(:tunnel), :scene(:tunnel)]).cable
  frozen = concat([live[..frame_bytes], live[..frame_bytes]])
  expect last_told(frozen) != last_told(live)
}

test "the repeats of a frame are decoded, and all have its number" {
  video = tunnel()
  var cable = copy video.cable
  for _ in 0..10 { cable.extend(video.cable[2 * frame_bytes..]) }
  lines = decode_all(cable_format(), cable, 999)
  expect frames_of(lines) == times(400, 0) + times(400, 1) + times(4400, 2)
  expect lines[..1200] == video.promised
  expect lines[1200..].chunks(400).all(repeat => repeat == video.promised[800..])
}

test "a new encoder's frame has the number 0" {
  video = tunnel()
  lines = decode_all(cable_format(), concat([video.cable, video.cable[..frame_bytes]]), 999)
  expect frames_of(lines) == times(400, 0) + times(400, 1) + times(400, 2) + times(400, 0)
  expect lines[1200..] == video.promised[..400]
}

test "a decoder that joins late gives the encoder's numbers" {
  video = tunnel()
  lines = decode_all(cable_format(), video.cable[frame_bytes + 100 * 200..], 999)
  expect frames_of(lines) == times(112, none) + times(288, 1) + times(400, 2)
  expect lines == lost_rows(0, 111) + video.promised[512..]
}

test "without bands, no line has a number" {
  format = cable_format(band_lines: none)
  expect frames_of(decode_all(format, tunnel(format).cable, 999)) == times(1200, none)
}

test "frames in any order have their own numbers, which go back to 0 with the slots'" (
  setup: GuardedSetup,
  picture: Picture,
  others: [u32; 2],
) {
  format = setup.format()
  count = 2.pow(32) / (format.height + format.delay())
  (a, b) = (Int(others[0]), Int(others[1]))
  indexes = [count - 1, count, count + 1, a, a, b]
  cable = indexes.flat_map(index => model.encode_frame(format, picture.lines(format), index).cable)
  expect frames_of(decode_all(format, cable, 99))
    == [count - 1, 0, 1, a % count, a % count, b % count].flat_map(
      frame => times(format.height, frame)
    )
}

// README.md's check for a frozen picture.
fn count_warnings(cable: [u8]) -> Int {
  var decoder = Decoder.new(cable_format()), last = (-1, 0), warnings = 0
  decoder.decode(cable, received => {
    if received is :decoded(line) and line.frame is some(frame) {
      if (frame, line.row) <= last { warnings += 1 }
      last = (frame, line.row)
    }
  })

  warnings
}

test "a picture goes back at each repeat, once for a restart, and never for a gap or noise" {
  live = tunnel().cable
  expect count_warnings(live) == 0
  expect count_warnings(concat([live[..20_077], live[frame_bytes + 999..]])) == 0
  expect count_warnings(concat([live[..22_200], [0x55; 1000], live[22_200..]])) == 0
  expect count_warnings(live + live) == 1

  var frozen = copy live
  stuck_bytes = each(frame_bytes, 2 * frame_bytes, 5000)
  for _ in 0..10 { frozen.extend(live[live.size - stuck_bytes..]) }
  expect count_warnings(frozen) == 10
}
