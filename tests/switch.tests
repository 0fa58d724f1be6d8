// A cable that switches between encoders that are in step, so that their slots' numbers run on.

import ./link { Kept, Video, decode_all, film, film_lines, keep }
import ./samples { GuardedSetup, Picture }
import ../scenes { Scene }
import ../thinwire { Decoder, Format }

// A new encoder codes one frame of the tunnel.
fn tunnel(format: Format, frame: Int) -> Video {
  film_lines(format, List.filled_by(400, row => Scene.tunnel.line(format, row, frame)))
}

test "after a switch, the rows from the next band on are the second encoder's" {
  (slot, last_of_first, next_band) = each((267, 263, 272), (123, 119, 128), (272, 268, 272))
  format = Format.new(400, 400, 10, 200, 400, band_lines: 16)
  (first, second) = (tunnel(format, 0), tunnel(format, 1))
  lines = decode_all(format, concat([first.cable[..200 * slot], second.cable[200 * slot..]]), 999)
  expect lines.map(line => line.row) == List.filled_by(400, row => row)
  for row in 0..=last_of_first { expect lines[row] == first.promised[row] }
  for row in next_band..400 { expect lines[row] == second.promised[row] }
}

test "so they are after a switch at any slot of the tunnel, and every line is on time" {
  set_time_limit(120s)
  (band_lines, buffer_bytes, delay) = each((16, 400, 3), (2, 400, 3), (16, 4000, 22))
  format = Format.new(400, 400, 10, 200, buffer_bytes, band_lines: band_lines)
  (first, second) = (tunnel(format, 0), tunnel(format, 1))
  var before = Decoder.new(format)
  for switch in 1..400 + delay {
    if line_with_slot(edit before, first, switch - 1) is some(line) {
      expect line == first.promised[line.row]
    }

    var decoder = copy before
    for slot in switch..400 + delay {
      if line_with_slot(edit decoder, second, slot) is some(line)
          and line.row / band_lines * band_lines >= switch {
        expect line == second.promised[line.row]
      }
    }
  }
}

test "a line is decoded as sent if one encoder sent all the slots from its band's first on" (
  setup: GuardedSetup,
  pictures: [Picture; 3],
  turns: List<(u8, u8)>,
  piece: u8,
) {
  format = setup.format()
  frame_slots = format.height + format.delay()
  videos = pictures.map(picture => film(format, [picture, picture]))

  // Each turn gives the cable to one of the encoders for some slots.
  var senders = turns.flat_map(((sender, slots)) => List.filled(slots % 40, sender % 3))
  senders.grow_to(2 * frame_slots, 0)
  var decoder = Decoder.new(format), cable = List<u8>(), lines = List<Kept>()
  for slot, sender in senders[..2 * frame_slots] {
    video = videos[sender]
    cable.extend(video.cable[slot * format.slot_bytes..(slot + 1) * format.slot_bytes])
    line = line_with_slot(edit decoder, video, slot) else continue
    band_start = slot - format.delay() - line.row % (2 * setup.half_band)
    if senders[band_start..slot].all(other => other == sender) {
      expect line == video.promised[lines.size]
    }

    lines.push(line)
  }

  expect decode_all(format, cable, 1 + Int(piece)) == lines
}

// Gives a decoder one of a video's slots, and expects just the row that's due with its last byte.
fn line_with_slot(edit decoder: Decoder, video: Video, slot: Int) -> Kept? {
  format = copy decoder.format
  (start, end) = (slot * format.slot_bytes, (slot + 1) * format.slot_bytes)
  var lines = List<Kept>()
  decoder.decode(video.cable[start..end - 1], _ => panic("a line came before its slot's last byte"))
  decoder.decode(video.cable[end - 1..end], received => lines.push(keep(received)))
  row = slot % (format.height + format.delay()) - format.delay()
  expect lines.map(line => line.row) == if row < 0 { [] } else { [row] }
  lines.pop()
}
