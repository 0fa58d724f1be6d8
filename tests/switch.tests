// A cable that switches between encoders. Unless a test says otherwise, they're in step, so that
// their slots' numbers run on.

import ./samples { GuardedSetup, Picture, cable_format }
import ./video { Kept, decode_all, film, line_with_slot, lost_rows, tunnel }
import ../thinwire { Decoder, Format }

test "after a switch, the rows from the next band on are the second encoder's" {
  (slot, last_of_first, next_band) = each((267, 263, 272), (123, 119, 128), (272, 268, 272))
  format = cable_format()
  (first, second) = (tunnel(format, frames: 1), tunnel(format, frames: 1, first_frame: 1))
  lines = decode_all(format, concat([first.cable[..200 * slot], second.cable[200 * slot..]]), 999)
  expect lines.map(line => line.row) == List.filled_by(400, row => row)
  for row in 0..=last_of_first { expect lines[row] == first.promised[row] }
  for row in next_band..400 { expect lines[row] == second.promised[row] }
}

test "so they are after a switch at any slot of the tunnel, and every line is on time" {
  set_time_limit(120s)
  (band_lines, buffer_bytes, delay) = each((16, 400, 3), (2, 400, 3), (16, 4000, 22))
  format = cable_format(band_lines, buffer_bytes)
  (first, second) = (tunnel(format, frames: 1), tunnel(format, frames: 1, first_frame: 1))
  var before = Decoder.new(format)
  for switch in 1..400 + delay {
    if line_with_slot(edit before, first.cable, switch - 1) is some(line) {
      expect line == first.promised[line.row]
    }

    var decoder = copy before
    for slot in switch..400 + delay {
      if line_with_slot(edit decoder, second.cable, slot) is some(line)
          and line.row / band_lines * band_lines >= switch {
        expect line == second.promised[line.row]
      }
    }
  }
}

test "a line is decoded as sent if one encoder sent all the slots from its band's first on" (
  setup: GuardedSetup,
  pictures: [Picture; 3],
  turns: List<(u8, u8)>,
  piece: u8,
) {
  format = setup.format()
  frame_slots = format.height + format.delay()
  videos = pictures.map(picture => film(format, [picture, picture]))

  // Each turn gives the cable to one of the encoders for some slots.
  var senders = turns.flat_map(((sender, slots)) => List.filled(slots % 40, sender % 3))
  senders.grow_to(2 * frame_slots, 0)
  var decoder = Decoder.new(format), cable = List<u8>(), lines = List<Kept>()
  for slot, sender in senders[..2 * frame_slots] {
    video = videos[sender]
    cable.extend(video.cable[slot * format.slot_bytes..(slot + 1) * format.slot_bytes])
    line = line_with_slot(edit decoder, video.cable, slot) else continue
    band_start = slot - format.delay() - line.row % (2 * setup.half_band)
    if senders[band_start..slot].all(other => other == sender) {
      expect line == video.promised[lines.size]
    }

    lines.push(line)
  }

  expect decode_all(format, cable, 1 + Int(piece)) == lines
}

test "after a switch to an encoder that's further on in its frame, one frame has bands of both" {
  (first, second) = (tunnel(frames: 2), tunnel(frames: 1, first_frame: 1))
  cable = concat([first.cable[..200 * 100], second.cable[200 * 150..200 * 403]])
  lines = decode_all(cable_format(), cable, 999)
  expect lines == first.promised[..97] + lost_rows(97, 159) + second.promised[160..]
  expect lines.all(line => line.pixels.is_empty() or line.frame == 0)
}
